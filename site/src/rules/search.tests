import ./brief { Goal }
import ./contract { Tier }
import ./helpers { day, deal, plan_of, supply }
import ./model {
  board_from, brief_from, model_best, model_considered, model_today, model_total, toggled,
  with_only,
}

fn ids_in(cards: [Candidate]) -> List<Int> {
  cards.filter(card => card.is_picked).map(card => card.product.id).sorted()
}

fn names_in(plan: Plan, brief: Brief) -> List<Text> {
  cards = best_set(plan, brief, day("2027-01-01")) else panic("there's no plan")
  cards.filter(card => card.is_picked).map(card => card.product.details.name.text)
}

test "the set, its dates and each card's effect are the model's" (seed: u32) {
  set_time_limit(120s)
  plan = board_from(seed)
  brief = brief_from(seed, plan)
  found = best_set(plan, brief, model_today())
  expect found.map(cards => ids_in(cards)) == model_best(plan, brief)

  cards = found else return
  best = ids_in(cards)
  expect cards.map(card => card.product.id).sorted() == model_considered(plan, brief)
  for card in cards {
    id = card.product.id
    expect with_only(plan, [id], [id]).get(id) == card.on
    expect card.effect
      == model_total(plan, brief.goal, toggled(best, id)) - model_total(plan, brief.goal, best)
  }
}

test "a tie goes to fewer switches, before it goes to the names" {
  // Acme's rebate survives the loss of $2,000, which is the Wipes or both of the others.
  plan = plan_of(
    [
      supply("Aprons", 100, 10, 8),
      supply("Bibs", 100, 10, 8),
      supply("Wipes", 200, 10, 8),
      supply("Packs", 9600, 10, 20),
    ],
    [deal("Acme", [Tier { threshold: 98_000, rate: 10 }])],
  )
  for goal in Goal.all { expect names_in(plan, Brief { goal }) == ["Wipes"] }
}

test "a tie then goes to the names that come first, whatever their case or accents" {
  names = ["Zinc tape", "gauze", "Éponges", "Foam", "aprons"]
  plan = plan_of(names.map(name => supply(name, 100, 10, 9)), [])
  expect names_in(plan, Brief { at_most: 2 }) == ["aprons", "Éponges"]
  expect names_in(plan, Brief { at_most: 4 }) == ["aprons", "Éponges", "Foam", "gauze"]
}

test "a switch that saves nothing isn't picked, and an empty board has an empty plan" {
  expect names_in(plan_of([supply("Gloves", 100, 10, 10)], []), Brief {}).is_empty()
  expect names_in(plan_of([], []), Brief {}).is_empty()
}
