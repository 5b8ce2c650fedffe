import json
import time
import ./board { Board }
import ./contract { Tier }
import ./details { Details, Offer }
import ./helpers { board_of, day, deal, hospital, supply }
import ./model {
  as_fall, board_from, dates_of, ladder, model_falls, model_losses, model_rates, model_spare,
  model_spending, model_today, with_only,
}
import ./name { named }

fn warnings_of(board: Board, today: time.Date) -> List<Warning> {
  find_warnings(Horizon.of(board), today)
}

fn causes(board: Board) -> List<(Cause, Cents)> {
  warnings_of(board, day("2027-01-01")).map(warning => (warning.cause, warning.drop.cost))
}

test "a threshold is threatened by a trial, and then lost by its switch" {
  var board = hospital()
  expect causes(board).is_empty()
  board.move(1, :on_trial, day("2027-01-01"))
  expect causes(board) == [(:by_one(:this_year, 1, "Gloves"), 500_00)]
  board.move(1, :switched, day("2027-01-01"))
  expect causes(board) == [(:lost, 500_00)]
}

test "two small switches can lose what neither does alone" {
  var board = hospital()
  board.move(3, :approved, day("2027-01-01"))
  board.move(2, :on_trial, day("2027-01-01"))
  expect causes(board) == [(:by_several(:this_year, ["Masks", "Caps"]), 500_00)]
}

// The same product, bought from Bolt now and offered by Acme.
fn coming_to_acme(details: Details) -> Details {
  offer = details.offer.map(it => Offer { ..it, supplier: named("Acme") })
  Details { ..details, supplier: named("Bolt"), offer }
}

test "a trial that would bring spending back doesn't hide the risk, since it may fail" {
  var board = board_of(
    [
      supply("Gloves", 1500, 10, 9),
      supply("Masks", 1500, 10, 9),
      supply("Gowns", 7000, 10, 9),
      coming_to_acme(supply("Caps", 1900, 11, 10)),
    ],
    [deal("Acme", [Tier { threshold: 80_000, rate: 10 }])],
  )
  board.move(1, :approved, day("2027-01-01"))
  board.move(2, :approved, day("2027-01-01"))
  board.move(4, :on_trial, day("2027-01-01"))
  expect causes(board) == [(:by_several(:this_year, ["Gloves", "Masks"]), 10_000_00)]
}

test "a share is put at risk by a rival's higher price, and not by its lower one" {
  rival = Details { ..supply("Masks", 100, 10, 19), supplier: named("Cole") }
  cheaper = Details { ..supply("Caps", 100, 10, 2), supplier: named("Cole") }
  var board = board_of(
    [supply("Gloves", 100, 10, 10), rival, cheaper, supply("Gowns", 700, 10, 10)],
    [deal("Acme", [Tier { threshold: 68, rate: 10 }], basis: :share, category: "Gloves")],
  )
  for id in 1..=3 { board.move(id, :on_trial, day("2027-01-01")) }

  // Acme would have $7,000 of $10,900, or 64%. With the caps too, it's $7,000 of $10,100, or 69%.
  expect causes(board) == [(:by_several(:this_year, ["Gloves", "Masks"]), 800_00)]
}

test "a share is at risk if nothing would be spent in its category" {
  free = ["Gloves", "Masks"].map(name => supply(name, 100, 10, 0))
  var board = board_of(free + [supply("Gowns", 100, 10, 10, category: "Apparel")], [
    deal(
      "Acme",
      [Tier { threshold: 0, rate: 10 }],
      basis: :share,
      category: "Gloves",
      is_bundled: true,
    ),
  ])
  for id in 1..=2 { board.move(id, :on_trial, day("2027-01-01")) }
  expect causes(board) == [(:by_several(:this_year, ["Gloves", "Masks"]), 300_00)]
}

test "a late switch keeps the threshold this year, and loses it next year" {
  var board = hospital()
  board.move(1, :switched, day("2027-10-20"))  // 73 days are a fifth of the year, or $600.
  expect causes(board) == [(:goes_next_year, 470_00)]
}

test "one card's risk doesn't hide another's later one, even if a file gave them one name" {
  var board = hospital()
  board.move(1, :approved, day("2027-01-01"))
  board.move(4, :approved, day("2028-01-01"))
  edited = json.encode(board).replace("Gowns", "Gloves").replace("gowns", "gloves")
  expect causes(json.decode<Board>(edited))
    == [(:by_one(:this_year, 1, "Gloves"), 500_00), (:by_one(:next_year, 4, "Gloves"), 500_00)]
}

test "a thin margin is pointed out with nothing in progress" {
  var board = hospital()
  board.move(2, :switched, day("2027-01-01"))
  expect causes(board) == [(:thin_margin(300_00), 415_00)]
}

test "a warning is given just when the model's rate falls" (seed: u32) {
  board = board_from(seed)
  warnings = warnings_of(board, model_today())
  now = model_rates(board, dates_of(board))
  pending = board.products.filter(it => it.stage is :on_trial | :approved)
  for at, contract in board.contracts {
    own = warnings.filter(it => it.drop.contract == contract)
    expect own.any(it => it.cause == :lost) == (now[at] < model_rates(board, Map())[at])
    expect own.any(it => it.cause == :goes_next_year)
      == (model_rates(board, dates_of(board), year: 1)[at] < now[at])
    expect own.any(it => it.cause == :goes_year_after_next)
      == (model_rates(board, dates_of(board), year: 2)[at]
        < model_rates(board, dates_of(board), year: 1)[at])
    for product in pending {
      alone = model_rates(board, with_only(board, [product.id], [product.id]))[at]
      expect own.any(it => it.cause == :by_one(:this_year, product.id, product.name()))
        == (alone < now[at])
    }
  }
}

fn subsets(ids: [Int]) -> List<List<Int>> {
  var found: List<List<Int>> = [[]]
  for id in ids { found.append(found.map(others => others + [id])) }
  found
}

// A risk's year, and the products that it names.
fn risk_of(warning: Warning) -> (When, List<Text>)? {
  match warning.cause {
    :by_one(when, _, name) => (when, [name])
    :by_several(when, names) => (when, names)
    else => none
  }
}

test "the worst that any of the switches in progress can do together gets its warning" {
  set_time_limit(120s)
  when = each(When.all)
  var groups_seen = 0
  for seed in 0..2000 {
    board = board_from(u32(seed))
    warnings = warnings_of(board, model_today())
    pending = board.products.filter(it => it.stage is :on_trial | :approved).map(it => it.id)
    outcomes =
      subsets(pending).map(ids => model_rates(board, with_only(board, ids, ids), year: Int(when)))
    for at, contract in board.contracts {
      own = warnings.filter(it => it.drop.contract == contract)
      earlier = own.filter(it => risk_of(it) is some((year, _)) and Int(year) < Int(when))
      risks = own.filter(it => risk_of(it) is some((year, _)) and year == when)
      worst = outcomes.map(rates => rates[at]).min() else panic("there's always the empty set")
      warned = risks.map(it => it.drop.to.units).min() else outcomes[0][at]
      is_repeat = earlier.any(it => it.drop.to.units <= worst)
      expect warned == worst or is_repeat

      // A group is only named if nothing else that's shown falls as low.
      for group in risks.filter(it => it.cause is :by_several(_, _)) {
        expect (earlier + risks).count(it => it.drop.to <= group.drop.to) == 1
        groups_seen += 1
      }
    }
  }

  expect groups_seen >= if when == :this_year { 30 } else { 5 }
}

test "a card's risks are those of the model, with no repeats" {
  set_time_limit(120s)
  for seed in 0..1000 {
    board = board_from(u32(seed))
    warnings = warnings_of(board, model_today())
    for product in board.products {
      ids = if product.stage is :on_trial | :approved { [product.id][..] } else { [] }
      risks = warnings.filter_map(it => {
        :by_one(when, id, _) = it.cause else return none
        if id == product.id { some(as_fall(it.drop, when)) } else { none }
      })

      expect risks.sorted_by(it => (it.year, it.contract.name.text[..]))
        == model_losses(board, dates_of(board), with_only(board, ids, ids))
    }
  }
}

test "switching the products that a warning names does just what it says" {
  set_time_limit(120s)
  for seed in 0..2000 {
    board = board_from(u32(seed))
    for warning in warnings_of(board, model_today()) {
      (when, names) = risk_of(warning) else continue
      ids = board.products
        .filter(it => it.stage is :on_trial | :approved and names.has(it.name()))
        .map(it => it.id)
      expect ids.size == names.size
      expect model_falls(board, dates_of(board), with_only(board, ids, ids), Int(when))
        .has(as_fall(warning.drop, when))
    }
  }
}

test "a tier is close just when the model says so, whatever comes in the later years" {
  set_time_limit(120s)
  var with_later_warnings = 0
  for seed in 0..1000 {
    var board = board_from(u32(seed))
    board.put_contract(ladder())
    (warnings, dates) = (warnings_of(board, model_today()), dates_of(board))
    for contract in board.contracts {
      own = warnings.filter(it => it.drop.contract == contract and it.cause != :lost)
      is_hidden = own.any(it => it.cause == :goes_next_year or risk_of(it) is some((:this_year, _)))
      spare = model_spare(board, dates, contract)
      is_close = spare * 100 < model_spending(board, dates, contract) * 5 and not is_hidden
      expect own.any(it => it.cause == :thin_margin(spare)) == is_close
      if is_close and own.size > 1 { with_later_warnings += 1 }
    }
  }

  expect with_later_warnings >= 30
}
