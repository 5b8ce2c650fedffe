import time
import ./contract { Tier }
import ./helpers { day, deal, plan_of, supply }
import ./model { board_from, model_pairs, model_today }
import ./plan { Plan }

fn pairs_in(plan: Plan, today: time.Date) -> List<(Int, Int, Int, Int, Int)> {
  outlook = Outlook.of(plan)
  find_pairs(outlook, outlook.switches(today)).map(pair => {
    (
      pair.first.id,
      pair.second.id,
      pair.first.alone.net(),
      pair.second.alone.net(),
      pair.together.net(),
    )
  })
}

test "two switches that unlock a rebate are a pair, before, between and after" {
  today = day("2027-01-01")
  var plan = plan_of(
    [
      supply("Pumps", 100, 10, 10, switching_cost: 30),
      supply("Tubes", 100, 10, 10.20),
      supply("Caps", 10, 10, 9),
    ],
    [deal("Bolt", [Tier { threshold: 2000, rate: 5 }])],
  )

  expected = [(1, 2, -30_00, -20_00, 51_00)]
  expect pairs_in(plan, today) == expected
  plan.move(2, :switched, today)
  expect pairs_in(plan, today) == expected
  plan.move(1, :switched, today)
  expect pairs_in(plan, today) == expected
}

test "the pairs are those that trying every two products finds" {
  set_time_limit(120s)
  var pairs_seen = 0
  for seed in 0..3000 {
    plan = board_from(u32(seed))
    expected = model_pairs(plan)
    expect pairs_in(plan, model_today()) == expected
    pairs_seen += expected.size
  }

  expect pairs_seen >= 30
}
