import csv
import ./contract { Tier }
import ./helpers { day, deal, plan_of, supply }
import ./horizon { Horizon, three_year_saving }
import ./model { board_from, dates_of, model_saving, model_today, offered_ids, with_only }
import ./pairs { find_pairs }
import ./plan { max_products }
import ./statement
import ./timing
import ./warnings { find_warnings }

test "the total and the three-year total match the model" (seed: u32) {
  plan = board_from(seed)
  expect plan.saving().net() == model_saving(plan, dates_of(plan))
  expect three_year_saving(plan).net() == model_saving(plan, dates_of(plan), years: 3)
}

test "a card's figure is what its switch adds to the total" (seed: u32) {
  plan = board_from(seed)
  switches = Outlook.of(plan).switches(model_today())
  expect switches.map(switch => switch.product.id).sorted() == offered_ids(plan)
  for switch in switches {
    ids = [switch.product.id]
    made = model_saving(plan, with_only(plan, ids, ids))
    expect switch.saving.net() == made - model_saving(plan, with_only(plan, [], ids))
  }
}

test "the forecast is the total with all that's in progress switched" (seed: u32) {
  plan = board_from(seed)
  outlook = Outlook.of(plan)
  forecast = outlook.forecast(outlook.switches(model_today()))
  ids = plan.products.filter(it => it.stage is :on_trial | :approved).map(it => it.id)
  expect outlook.saving_with(forecast).net() == model_saving(plan, with_only(plan, ids, ids))
}

// The proofs only cover calls that return.
test "no figure overflows with every price, cost, threshold and rate at its limit" {
  set_time_limit(120s)
  (today, billion) = (day("2027-01-01"), 1_000_000_000_00)
  products = List.filled_by(max_products, at => {
    supply("{at}", 1_000_000_000, 1, 1, switching_cost: 1_000_000_000)
  })

  var plan = plan_of(products, [
    deal("Acme", [Tier { threshold: 99.8, rate: 100 }], basis: :share, category: "Gloves"),
    deal("Cole", [Tier { threshold: 1_000_000_000, rate: 100 }]),
    deal("Bolt", [Tier { threshold: 100, rate: 100 }], basis: :share, category: "Gloves"),
  ])
  plan.move(1, :switched, today)
  for id in 2..=max_products { plan.move(id, :approved, today) }

  outlook = Outlook.of(plan)
  switches = outlook.switches(today)
  expect outlook.saving_with(outlook.forecast(switches)).net() == -500 * billion
  expect three_year_saving(plan).net() == -4 * billion
  expect timing.options(outlook, plan.products[1])[0].net == -500 * billion
  expect find_warnings(Horizon.of(plan), today).size == max_products - 1
  expect find_pairs(outlook, switches).is_empty()
  expect csv.rows(statement.write(plan), ',').map(row => row[3]).last() == "-2000000000.00"
}
