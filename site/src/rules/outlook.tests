import csv
import ./board { max_products }
import ./contract { Tier }
import ./helpers { board_of, day, deal, supply }
import ./horizon { Horizon, three_year_saving }
import ./model { board_from, dates_of, model_saving, model_today, offered_ids, with_only }
import ./pairs { find_pairs }
import ./statement
import ./timing
import ./warnings { find_warnings }

test "the total and the three-year total match the model" (seed: u32) {
  board = board_from(seed)
  expect board.saving().net() == model_saving(board, dates_of(board))
  expect three_year_saving(board).net() == model_saving(board, dates_of(board), years: 3)
}

test "a card's figure is what its switch adds to the total" (seed: u32) {
  board = board_from(seed)
  switches = Outlook.of(board).switches(model_today())
  expect switches.map(switch => switch.product.id).sorted() == offered_ids(board)
  for switch in switches {
    ids = [switch.product.id]
    made = model_saving(board, with_only(board, ids, ids))
    expect switch.saving.net() == made - model_saving(board, with_only(board, [], ids))
  }
}

test "the forecast is the total with all that's in progress switched" (seed: u32) {
  board = board_from(seed)
  outlook = Outlook.of(board)
  forecast = outlook.forecast(outlook.switches(model_today()))
  ids = board.products.filter(it => it.stage is :on_trial | :approved).map(it => it.id)
  expect outlook.saving_with(forecast).net() == model_saving(board, with_only(board, ids, ids))
}

// The proofs only cover calls that return.
test "no figure overflows with every price, cost, threshold and rate at its limit" {
  set_time_limit(120s)
  (today, billion) = (day("2027-01-01"), 1_000_000_000_00)
  products = List.filled_by(max_products, at => {
    supply("{at}", 1_000_000_000, 1, 1, switching_cost: 1_000_000_000)
  })

  var board = board_of(products, [
    deal("Acme", [Tier { threshold: 99.8, rate: 100 }], basis: :share, category: "Gloves"),
    deal("Cole", [Tier { threshold: 1_000_000_000, rate: 100 }]),
    deal("Bolt", [Tier { threshold: 100, rate: 100 }], basis: :share, category: "Gloves"),
  ])
  board.move(1, :switched, today)
  for id in 2..=max_products { board.move(id, :approved, today) }

  outlook = Outlook.of(board)
  switches = outlook.switches(today)
  expect outlook.saving_with(outlook.forecast(switches)).net() == -500 * billion
  expect three_year_saving(board).net() == -4 * billion
  expect timing.options(outlook, board.products[1])[0].net == -500 * billion
  expect find_warnings(Horizon.of(board), today).size == max_products - 1
  expect find_pairs(outlook, switches).is_empty()
  expect csv.rows(statement.write(board), ',').map(row => row[3]).last() == "-2000000000.00"
}
