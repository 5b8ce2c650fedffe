// A slow, plain model of the year's costs, which shares no sums with the page, and small generated
// boards to compare it on. Their thresholds sit where a switch or two will cross them.
import random
import time { Date }
import ./board { Board }
import ./brief { Brief, Goal, Scope, Wish }
import ./contract { Basis, Contract, Tier }
import ./details { Details, Offer }
import ./drop { Drop }
import ./helpers { approval_of, day, deal, first_day }
import ./horizon { When }
import ./money { Amount, Percent, Usd }
import ./name { Name, named }
import ./product { Stage }

// A page test's clock starts on this day too.
pub fn model_today() -> Date { day("2027-03-01") }

// Years that are under way, begin today, are still to come or are over, with and without
// February 29.
const first_days: List<Text> = [
  "2027-01-01", "2027-02-10", "2027-03-01", "2027-03-01", "2026-12-31", "2026-07-15", "2027-05-31",
  "2028-02-29", "2026-02-01",
]

// Some boards have only round numbers, so that thresholds are met exactly and savings tie.
data Dice { rng: random.Rng, is_round: Bool }

fn Dice.pick<T: Copy>(edit self, choices: [T]) -> T { choices[@rng.below(choices.size)] }

fn Dice.is_one_in(edit self, times: Int) -> Bool { @rng.below(times) == 0 }

// On a round board, it's a whole number of steps above `from`.
fn Dice.number(edit self, from: Int, to: Int, step: Int) -> Int {
  above = @rng.below(to - from)
  from + if @is_round { above / step * step } else { above }
}

fn Dice.cents(edit self, from: Int, to: Int, step: Int) -> Amount {
  Amount.of(Usd.units(@number(from, to, step))) else panic("that's in range")
}

fn Dice.spelling(edit self, names: [Str]) -> Name {
  name = @pick(names)
  named(if @is_one_in(4) { " {name.upper_ascii()}" } else { name })
}

fn Dice.category(edit self) -> Name { @spelling(["Gloves", "Gloves", "Gowns"]) }

// Makes a board that has up to three contracts. Its ids have a gap, and its cards are out of their
// order.
pub fn board_from(seed: u32, products: Size = 7) -> Board {
  var dice = Dice { rng: random.new(seed), is_round: seed % 3 == 0 }
  var board = Board("Generated", first_day(dice.pick(first_days)))
  for at in 0..=products { add_product(edit board, edit dice, at) }
  board.reorder(1 + dice.rng.below(8), 1)
  board.reorder(1 + dice.rng.below(8), none)
  board.remove(1 + dice.rng.below(8))
  for at in 0..dice.pick([0, 1, 1, 2, 2, 2, 3, 3, 3]) {
    board.put_contract(some_contract(edit dice, at, spending: products / 7 * 2000_00))
  }

  board
}

fn add_product(edit board: Board, edit dice: Dice, at: Int) {
  details = some_details(edit dice, at)
  on = board.year().day(dice.pick([-30, 0, 0, 0, 45, 200, 364, 365, 400, 800]))
  id = board.add(details, on)
  if details.offer is none { return }

  stage = dice.pick(Stage.all)
  if stage != :switched and dice.is_one_in(8) {
    // It was recorded on a device whose clock is ahead.
    board.approve(id, approval_of(details, on: "2027-04-01"), day("2027-04-01"))
  } else if stage.needs_approval or dice.is_one_in(2) {
    board.approve(id, approval_of(details), model_today())
  }

  board.move(id, stage, on)
}

fn some_details(edit dice: Dice, at: Int) -> Details {
  offer = Offer {
    supplier: dice.spelling(["Bolt", "Bolt", "Bolt", "Acme", "Cole"]),
    item: named("Item {at}"),
    price: if dice.is_one_in(20) { 0 } else { dice.cents(9_00, 11_01, 1_00) },
    switching_cost: dice.cents(0, 40_00, 20_00),
  }

  Details {
    name: named("Product {at}"),
    category: dice.category(),
    quantity: if dice.is_one_in(20) { 0 } else { dice.number(100, 140, 40) },
    unit: "",
    supplier: dice.spelling(["Acme", "Acme", "Acme", "Acme", "Bolt", "Cole"]),
    price: dice.cents(10_00, 10_60, 1_00),
    offer: if dice.is_one_in(7) { none } else { offer },
  }
}

// Its tiers are about `spending` apart, if they're in dollars.
fn some_contract(edit dice: Dice, at: Int, spending: Int) -> Contract {
  basis = dice.pick(Basis.all)
  (span, step) = if basis == :share { (33_00, 25_00) } else { (spending, 1000_00) }
  tiers = List.filled_by(1 + dice.rng.below(3), level => Tier {
    threshold: dice.cents(level * span, (level + 1) * span, step),
    rate: Percent.of(dice.cents(level * 10_00, (level + 1) * 10_00, 2_50))
      else panic("that's in range"),
  })

  Contract {
    name: named("Contract {at}"),
    supplier: dice.spelling(["Acme", "Acme", "Bolt", "Bolt", "Cole"]),
    basis,
    category: if basis == :share or dice.is_one_in(2) { dice.category() } else { none },
    is_bundled: dice.is_one_in(2),
    tiers,
  }
}

data Invoice { supplier: Text, category: Text, cents: Int }

// The day on which each switched product is switched, by its id.
pub type Dates = Map<Int, Date>

pub fn dates_of(board: Board) -> Dates {
  Map.of(board.products.filter(it => it.stage == :switched), it => (it.id, it.switch_on))
}

// The generated names differ only in their case.
fn plain(name: Name) -> Text { name.text.lower_ascii() }

fn anniversary(first: Date, years: Int) -> Date {
  Date.of(first.year + years, first.month, first.day) else day("{first.year + years}-02-28")
}

// `year` is 0 for the contract year, and 1 for the next.
fn invoices(board: Board, dates: Dates, year: Int) -> List<Invoice> {
  var calendar = anniversary(board.first_day, year).through(anniversary(board.first_day, year + 1))
  _ = calendar.pop()
  var found = List<Invoice>()
  for product in board.products {
    it = product.details
    var moved = 0
    if dates.get(product.id) is some(on) and it.offer is some(offer) {
      moved = it.quantity * calendar.count(each_day => each_day >= on) / calendar.size
      cents = moved * offer.price.units
      found.push(Invoice { supplier: plain(offer.supplier), category: plain(it.category), cents })
    }

    cents = (it.quantity - moved) * it.price.units
    found.push(Invoice { supplier: plain(it.supplier), category: plain(it.category), cents })
  }

  found
}

// Returns a contract's rate, in hundredths of a percent, and its rebate.
fn earned(contract: Contract, bills: [Invoice]) -> (Int, Int) {
  category =
    bills.filter(bill => contract.category is none or contract.category.map(plain) == bill.category)
  ours = category.filter(bill => bill.supplier == plain(contract.supplier)).sum(bill => bill.cents)
  everyone = category.sum(bill => bill.cents)
  measure = if contract.basis == :spend {
    ours
  } else if everyone == 0 {
    -1
  } else {
    ours * 10_000 / everyone
  }

  rate = contract.tiers.last_where(tier => tier.threshold.units <= measure)?.rate.units else 0
  all_ours = bills.filter(bill => bill.supplier == plain(contract.supplier)).sum(bill => bill.cents)
  base = if contract.is_bundled { all_ours } else { ours }
  (rate, (base * rate * 2 / 10_000 + 1) / 2)
}

pub fn model_rates(board: Board, dates: Dates, year: Int = 0) -> List<Int> {
  bills = invoices(board, dates, year)
  board.contracts.map(contract => earned(contract, bills).0)
}

pub fn model_rebates(board: Board, dates: Dates, year: Int = 0) -> List<Int> {
  bills = invoices(board, dates, year)
  board.contracts.map(contract => earned(contract, bills).1)
}

// A contract's rate falling in one of the years, and how much less it pays.
pub data Fall { contract: Contract, year: Int, from: Int, to: Int, cost: Int }

// Puts a drop that the rules found in that form, so that the two can be compared.
pub fn as_fall(drop: Drop, when: When) -> Fall {
  Fall {
    contract: drop.contract,
    year: Int(when),
    from: drop.from.units,
    to: drop.to.units,
    cost: drop.cost,
  }
}

// Each rate that's lower with the second set of switches than with the first.
pub fn model_falls(board: Board, from: Dates, to: Dates, year: Int) -> List<Fall> {
  (before, after) = (invoices(board, from, year), invoices(board, to, year))
  board.contracts
    .map(contract => {
      (was, now) = (earned(contract, before), earned(contract, after))
      Fall { contract, year, from: was.0, to: now.0, cost: was.1 - now.1 }
    })
    .filter(fall => fall.to < fall.from)
}

// Those of all three years, but for one where an earlier year's falls as low.
pub fn model_losses(board: Board, from: Dates, to: Dates) -> List<Fall> {
  falls = [0, 1, 2].flat_map(year => model_falls(board, from, to, year))
  falls.filter(fall => {
    not falls.any(it => it.contract == fall.contract and it.year < fall.year and it.to <= fall.to)
  })
}

// What this year's invoices would have under a contract, with its supplier.
pub fn model_spending(board: Board, dates: Dates, contract: Contract) -> Int {
  invoices(board, dates, 0)
    .filter(bill => contract.category is none or contract.category.map(plain) == bill.category)
    .filter(bill => bill.supplier == plain(contract.supplier))
    .sum(bill => bill.cents)
}

// The most of that which could go to a rival with the rate as it is, found by trying amounts.
pub fn model_spare(board: Board, dates: Dates, contract: Contract) -> Int {
  bills = invoices(board, dates, 0)
  category = contract.category.map(plain) else ""
  var kept = 0, lost = model_spending(board, dates, contract) + 1
  while lost - kept > 1 {
    cents = (kept + lost) / 2
    moved = bills + [
      Invoice { supplier: plain(contract.supplier), category, cents: -cents },
      Invoice { supplier: "a rival", category, cents },
    ]
    if earned(contract, moved).0 == earned(contract, bills).0 { kept = cents } else { lost = cents }
  }

  kept
}

fn year_cost(board: Board, dates: Dates, year: Int) -> Int {
  bills = invoices(board, dates, year)
  bills.sum(bill => bill.cents) - board.contracts.sum(contract => earned(contract, bills).1)
}

pub fn model_saving(board: Board, dates: Dates, years: Int = 1) -> Int {
  var total = 0
  for year in 0..years {
    total += year_cost(board, Map(), year) - year_cost(board, dates, year)
  }

  for product in board.products {
    if dates.has(product.id) { total -= product.details.offer?.switching_cost.units else 0 }
  }

  total
}

// The dates, with just these of the given products switched, each on the day that's expected.
pub fn with_only(board: Board, switched: [Int], among: [Int]) -> Dates {
  var dates = dates_of(board)
  for product in board.products {
    if not among.has(product.id) { continue }
    _ = dates.swap_remove(product.id)
    if not switched.has(product.id) { continue }
    var on = product.switch_on
    if product.stage != :switched {
      if on < model_today() { on = model_today() }
      if product.approval is some(approval) and on < approval.on { on = approval.on }
    }

    dates[product.id] = on
  }

  dates
}

// The ids of the products that could be switched, in order.
pub fn offered_ids(board: Board) -> List<Int> {
  board.products.filter(it => it.details.offer is not none).map(it => it.id).sorted()
}

// Each pair's two ids, its figures for each alone, and its figure for both.
pub fn model_pairs(board: Board) -> List<(Int, Int, Int, Int, Int)> {
  var found = List<(Int, Int, Int, Int, Int)>()
  ids = offered_ids(board)
  for at, second in ids {
    for first in ids[..at] {
      both = [first, second]
      neither = model_saving(board, with_only(board, [], both))
      first_alone = model_saving(board, with_only(board, [first], both)) - neither
      second_alone = model_saving(board, with_only(board, [second], both)) - neither
      together = model_saving(board, with_only(board, both, both)) - neither
      if first_alone <= 0 and second_alone <= 0 and together > 0 {
        found.push((first, second, first_alone, second_alone, together))
      }
    }
  }

  found.sorted_by(pair => -pair.4)
}

// Some choices for the best plan, which may name cards that aren't considered.
pub fn brief_from(seed: u32, board: Board) -> Brief {
  var dice = Dice { rng: random.new(Int(seed) + 1), is_round: false }
  var brief = Brief {
    goal: dice.pick(Goal.all),
    scope: dice.pick([Scope.every_offer, :every_offer, :in_progress, :approved_only]),
    at_most: if dice.is_one_in(2) { dice.rng.below(board.products.size / 2 + 1) } else { none },
  }

  for id in board.products.map(it => it.id).sorted() {
    if dice.is_one_in(4) { brief.wishes[id] = dice.pick(Wish.all) }
  }

  brief
}

pub fn model_considered(board: Board, brief: Brief) -> List<Int> {
  columns: List<Stage> = match brief.scope {
    :every_offer => [:staying, :on_trial, :approved]
    :in_progress => [:on_trial, :approved]
    :approved_only => [:approved]
  }

  offered_ids(board).filter(id => board.products.any(it => it.id == id and columns.has(it.stage)))
}

pub fn model_keeps(board: Board, brief: Brief, set: [Int]) -> Bool {
  considered = model_considered(board, brief)
  set.size <= (brief.at_most else set.size)
    and set.all(id => considered.has(id) and brief.wishes.get(id) != :leave_out)
    and considered.all(id => set.has(id) or brief.wishes.get(id) != :include)
}

// The whole board's total for the goal, with these switched too.
pub fn model_total(board: Board, goal: Goal, set: [Int]) -> Int {
  model_saving(board, with_only(board, set, set), years: if goal == :this_year { 1 } else { 3 })
}

// The better of two sets has the lower rank.
pub fn model_rank(board: Board, goal: Goal, set: [Int]) -> (Int, Int, List<Text>) {
  names = board.products.filter(it => set.has(it.id)).map(it => plain(it.details.name))
  (-model_total(board, goal, set), set.size, names.sorted())
}

pub fn model_best(board: Board, brief: Brief) -> List<Int>? {
  var sets: List<List<Int>> = [[]]
  for id in model_considered(board, brief) { sets = sets + sets.map(set => set + [id]) }
  sets
    .filter(set => model_keeps(board, brief, set))
    .min_by(set => model_rank(board, brief.goal, set))
}

pub fn toggled(set: [Int], id: Int) -> List<Int> {
  if set.has(id) { set.filter(it => it != id) } else { set + [id] }
}

// A share with a tier every five points, so that most boards are close to one.
pub fn ladder() -> Contract {
  tiers = List.filled_by(19, at => {
    level = Percent.of(Usd.units(5_00 * (at + 1))) else panic("that's in range")
    Tier { threshold: level, rate: level }
  })

  deal("Acme", tiers, basis: :share, category: "Gloves")
}
