import ./contract { Tier }
import ./helpers { day, deal, hospital, supply }
import ./model {
  board_from, ladder, model_rates, model_spare, model_spending, model_today, with_only,
}
import ./name { named }
import ./outlook { Outlook }

test "a date isn't a close call for a threshold that the switch leaves alone" {
  var plan = hospital()
  plan.put_contract(Contract {
    ..deal("Acme", [Tier { threshold: 990, rate: 5 }], category: "Surgery"),
    name: named("Packs"),
  })

  _ = plan.add(supply("Packs", 100, 10, 9, category: "Surgery"), day("2027-01-01"))
  outlook = Outlook.of(plan)

  // The gloves leave Acme exactly $8,000. The packs are close too, but not for this reason.
  calls = close_calls(outlook.switch(plan.products[0], day("2027-01-01")), plan.contracts)
  expect calls.map(it => (it.room, it.drop.cost)) == [(0, 400_00)]
}

test "the close calls are the model's" {
  set_time_limit(120s)
  var thinned_shares = 0
  for seed in 0..1000 {
    var plan = board_from(u32(seed))
    plan.put_contract(ladder())
    for switch in Outlook.of(plan).switches(model_today()) {
      ids = [switch.product.id]
      (without, with_it) = (with_only(plan, [], ids), with_only(plan, ids, ids))
      (before, after) = (model_rates(plan, without), model_rates(plan, with_it))
      var calls = List<(Contract, Int, Cents)>()
      for at, contract in plan.contracts {
        (spending, spare) =
          (model_spending(plan, with_it, contract), model_spare(plan, with_it, contract))
        if spare * 100 >= spending * 5 { continue }
        takes_spending = spending < model_spending(plan, without, contract)
        thins = before[at] == after[at] and spare < model_spare(plan, without, contract)
        if takes_spending or thins { calls.push((contract, after[at], spare)) }
        if thins and not takes_spending { thinned_shares += 1 }
      }

      expect close_calls(switch, plan.contracts)
          .map(it => (it.drop.contract, it.drop.from.units, it.room))
        == calls
    }
  }

  expect thinned_shares >= 30
}
