import ./contract { Tier }
import ./helpers { day, deal, hospital, supply }
import ./model {
  board_from, ladder, model_rates, model_spare, model_spending, model_today, with_only,
}
import ./name { named }
import ./outlook { Outlook }

test "a date isn't a close call for a threshold that the switch leaves alone" {
  var board = hospital()
  board.put_contract(Contract {
    ..deal("Acme", [Tier { threshold: 990, rate: 5 }], category: "Surgery"),
    name: named("Packs"),
  })

  _ = board.add(supply("Packs", 100, 10, 9, category: "Surgery"), day("2027-01-01"))
  outlook = Outlook.of(board)

  // The gloves leave Acme exactly $8,000. The packs are close too, but not for this reason.
  calls = close_calls(outlook.switch(board.products[0], day("2027-01-01")), board.contracts)
  expect calls.map(it => (it.room, it.drop.cost)) == [(0, 400_00)]
}

test "the close calls are the model's" {
  set_time_limit(120s)
  var thinned_shares = 0
  for seed in 0..1000 {
    var board = board_from(u32(seed))
    board.put_contract(ladder())
    for switch in Outlook.of(board).switches(model_today()) {
      ids = [switch.product.id]
      (without, with_it) = (with_only(board, [], ids), with_only(board, ids, ids))
      (before, after) = (model_rates(board, without), model_rates(board, with_it))
      var calls = List<(Contract, Int, Cents)>()
      for at, contract in board.contracts {
        (spending, spare) =
          (model_spending(board, with_it, contract), model_spare(board, with_it, contract))
        if spare * 100 >= spending * 5 { continue }
        takes_spending = spending < model_spending(board, without, contract)
        thins = before[at] == after[at] and spare < model_spare(board, without, contract)
        if takes_spending or thins { calls.push((contract, after[at], spare)) }
        if thins and not takes_spending { thinned_shares += 1 }
      }

      expect close_calls(switch, board.contracts)
          .map(it => (it.drop.contract, it.drop.from.units, it.room))
        == calls
    }
  }

  expect thinned_shares >= 30
}
