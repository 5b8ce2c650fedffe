import time
import ./contract { Tier }
import ./helpers { day, deal, plan_of, supply }
import ./model { board_from, dates_of, model_rates, model_today, with_only }
import ./plan { Plan }

fn warnings_of(plan: Plan, today: time.Date) -> List<Warning> {
  outlook = Outlook.of(plan)
  find_warnings(outlook, Outlook.of(plan, offset: 1), outlook.switches(plan.products, today))
}

fn causes(plan: Plan) -> List<(Cause, Cents)> {
  warnings_of(plan, day("2027-01-01")).map(warning => (warning.cause, warning.drop.cost))
}

// Acme sells $10,000 in all, and pays 5% on $8,000 or more.
fn hospital() -> Plan {
  plan_of(
    [
      supply("Gloves", 300, 10, 9), supply("Masks", 170, 10, 9), supply("Caps", 50, 10, 9),
      supply("Gowns", 480, 10, 9),
    ],
    [deal("Acme", [Tier { threshold: 8000, rate: 5 }])],
  )
}

test "a threshold is threatened by a trial, and then lost by its switch" {
  var plan = hospital()
  expect causes(plan).is_empty()
  plan.move(1, :on_trial, day("2027-01-01"))
  expect causes(plan) == [(:by_one("Gloves"), 500_00)]
  plan.move(1, :switched, day("2027-01-01"))
  expect causes(plan) == [(:lost, 500_00)]
}

test "two small switches can lose what neither does alone" {
  var plan = hospital()
  plan.move(3, :approved, day("2027-01-01"))
  plan.move(2, :on_trial, day("2027-01-01"))
  expect causes(plan) == [(:by_several(["Masks", "Caps"]), 500_00)]
}

test "a late switch keeps the threshold this year, and loses it next year" {
  var plan = hospital()
  plan.move(1, :switched, day("2027-10-20"))  // 73 days are a fifth of the year, or $600.
  expect causes(plan) == [(:next_year, 470_00)]
}

test "a thin margin is pointed out with nothing in progress" {
  var plan = hospital()
  plan.move(2, :switched, day("2027-01-01"))
  expect causes(plan) == [(:thin_margin(300_00), 415_00)]
}

test "a warning is given just when the model's rate falls" (seed: u32) {
  plan = board_from(seed)
  warnings = warnings_of(plan, model_today())
  now = model_rates(plan, dates_of(plan))
  pending = plan.products.filter(it => it.stage is :on_trial | :approved)
  ids = pending.map(it => it.id)
  for at, contract in plan.contracts {
    own = warnings.filter(it => it.drop.contract == contract)
    expect own.any(it => it.cause == :lost) == (now[at] < model_rates(plan, Map())[at])
    expect own.any(it => it.cause == :next_year)
      == (model_rates(plan, dates_of(plan), year: 1)[at] < now[at])
    for product in pending {
      alone = model_rates(plan, with_only(plan, [product.id], [product.id]))[at]
      expect own.any(it => it.cause == :by_one(product.name())) == (alone < now[at])
    }

    after_all = model_rates(plan, with_only(plan, ids, ids))[at]
    if after_all < now[at] {
      expect own.any(
        it => it.cause is :by_one(_) | :by_several(_) and it.drop.to.units <= after_all
      )
    }
  }
}
