import random
import ./brief { Goal }
import ./contract { Tier }
import ./helpers { board_of, day, deal, supply }
import ./model {
  board_from, brief_from, model_best, model_considered, model_keeps, model_today, model_total,
  toggled, with_only,
}

fn ids_in(cards: [Candidate]) -> List<Int> {
  cards.filter(card => card.is_picked).map(card => card.product.id).sorted()
}

fn names_in(board: Board, brief: Brief) -> List<Text> {
  cards = best_set(board, brief, day("2027-01-01")) else panic("there's no plan")
  cards.filter(card => card.is_picked).map(card => card.product.details.name.text)
}

test "the set, its dates and each card's effect are the model's" (seed: u32) {
  set_time_limit(120s)
  board = board_from(seed)
  brief = brief_from(seed, board)
  found = best_set(board, brief, model_today())
  expect found.map(cards => ids_in(cards)) == model_best(board, brief)

  cards = found else return
  best = ids_in(cards)
  expect cards.map(card => card.product.id).sorted() == model_considered(board, brief)
  for card in cards {
    id = card.product.id
    expect with_only(board, [id], [id]).get(id) == card.on
    expect card.effect
      == model_total(board, brief.goal, toggled(best, id)) - model_total(board, brief.goal, best)
  }
}

// A board with more open cards than can all be tried, and choices for it.
fn crowded(seed: u32) -> (Board, Brief) {
  board = board_from(seed, products: 42)
  (board, Brief { ..brief_from(seed, board), scope: :every_offer })
}

test "with many cards, no change to one or two is better, and nor is switching them all" {
  set_time_limit(300s)
  var inexact = 0
  for seed in u32(0)..12 {
    (board, brief) = crowded(seed)
    if not is_exact(board.products, brief) { inexact += 1 }
    best = ids_in(best_set(board, brief, model_today()) else continue)
    expect model_keeps(board, brief, best)

    considered = model_considered(board, brief)
    var rivals: List<List<Int>> = [considered.filter(id => brief.wishes.get(id) != :leave_out)]
    for at, id in considered {
      rivals.push(toggled(best, id))
      for other in considered[..at] { rivals.push(toggled(toggled(best, id), other)) }
    }

    total = model_total(board, brief.goal, best)
    for rival in rivals.filter(set => model_keeps(board, brief, set)) {
      expect (model_total(board, brief.goal, rival), -rival.size) <= (total, -best.size)
    }
  }

  expect inexact >= 10
}

test "the set is the same in whatever order the cards were moved" (seed: u32) {
  set_time_limit(120s)
  (board, brief) = if seed % 4 == 0 {
    crowded(seed)
  } else {
    (board_from(seed), brief_from(seed, board_from(seed)))
  }

  var shuffled = copy board, ids = board.products.map(it => it.id), rng = random.new(seed)
  rng.shuffle(edit ids)
  for id in ids { shuffled.reorder(id, none) }
  expect best_set(shuffled, brief, model_today()) == best_set(board, brief, model_today())
}

// Three cards that only pay all together, and others that lose money whatever else is switched.
fn trio_among(others: Size) -> Board {
  board_of(
    ["Caps", "Gowns", "Masks"].map(name => supply(name, 1000, 10, 10.50, category: "Apparel"))
      + List.filled_by(others, at => supply("Item {at}", 1000, 10, 12)),
    [deal("Bolt", [Tier { threshold: 30_000, rate: 10 }], category: "Apparel")],
  )
}

test "three that only pay together are found among 16 cards with a limit, or more without one" {
  expect names_in(trio_among(13), Brief { at_most: 3 }) == ["Caps", "Gowns", "Masks"]
  expect names_in(trio_among(30), Brief {}) == ["Caps", "Gowns", "Masks"]
}

test "a tie goes to fewer switches, before it goes to the names" {
  // Acme's rebate survives the loss of $2,000, which is the Wipes or both of the others.
  board = board_of(
    [
      supply("Aprons", 100, 10, 8),
      supply("Bibs", 100, 10, 8),
      supply("Wipes", 200, 10, 8),
      supply("Packs", 9600, 10, 20),
    ],
    [deal("Acme", [Tier { threshold: 98_000, rate: 10 }])],
  )
  for goal in Goal.all { expect names_in(board, Brief { goal }) == ["Wipes"] }
}

test "a tie then goes to the names that come first, whatever their case or accents" {
  names = ["Zinc tape", "gauze", "Éponges", "Foam", "aprons"]
  board = board_of(names.map(name => supply(name, 100, 10, 9)), [])
  expect names_in(board, Brief { at_most: 2 }) == ["aprons", "Éponges"]
  expect names_in(board, Brief { at_most: 4 }) == ["aprons", "Éponges", "Foam", "gauze"]
}

test "the names settle a tie among more than 16 cards too" {
  board = board_of(List.filled_by(20, at => supply("Item {20 - at}", 100, 10, 9)), [])
  expect names_in(board, Brief { at_most: 3 }) == ["Item 1", "Item 10", "Item 11"]
}

test "a switch that saves nothing isn't picked, and an empty board has an empty plan" {
  expect names_in(board_of([supply("Gloves", 100, 10, 10)], []), Brief {}).is_empty()
  expect names_in(board_of([], []), Brief {}).is_empty()
}
