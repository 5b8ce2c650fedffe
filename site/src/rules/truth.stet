// What a year really costs, said as plainly as it can be. Every figure is claimed to follow from
// this. It's never run, and it calls none of the code that it judges, so keep it that way: a slip
// in a helper that both used would change both.
import time { Date, epoch_day }
import ./choice { Choice }
import ./contract { Contract, Tier }
import ./name { Name }
import ./product { Product }
import ./year { Year }

// How many of the year's days fall on or after this one.
pub spec fn days_left(year: Year, day: Date) -> Int {
  range_list(epoch_day(year.starts), epoch_day(year.next_starts)).count(it => it >= epoch_day(day))
}

pub spec fn units_moved(choice: Choice, year: Year) -> Int {
  (some(day), some(_)) = (choice.switched_on, choice.details.offer) else return 0
  days = epoch_day(year.next_starts) - epoch_day(year.starts)
  choice.details.quantity * days_left(year, day) / days
}

pub spec fn paid_as_before(choice: Choice, year: Year) -> Int {
  (choice.details.quantity - units_moved(choice, year)) * choice.details.price.units
}

pub spec fn paid_for_replacement(choice: Choice, year: Year) -> Int {
  offer = choice.details.offer else return 0
  units_moved(choice, year) * offer.price.units
}

pub spec fn paid(choice: Choice, year: Year) -> Int {
  paid_as_before(choice, year) + paid_for_replacement(choice, year)
}

pub spec fn paid_to(supplier: Name, choice: Choice, year: Year) -> Int {
  is_old = choice.details.supplier.key == supplier.key
  is_new = choice.details.offer is some(offer) and offer.supplier.key == supplier.key
  (if is_old { paid_as_before(choice, year) } else { 0 })
    + (if is_new { paid_for_replacement(choice, year) } else { 0 })
}

pub spec fn switching_cost(choice: Choice) -> Int {
  (some(_), some(offer)) = (choice.switched_on, choice.details.offer) else return 0
  offer.switching_cost.units
}

pub spec fn is_under(contract: Contract, choice: Choice) -> Bool {
  if contract.category is some(category) { category.key == choice.details.category.key }
}

// What one product adds to the supplier's sales in the contract's category.
pub spec fn counted(contract: Contract, choice: Choice, year: Year) -> Int {
  if is_under(contract, choice) { paid_to(contract.supplier, choice, year) } else { 0 }
}

// What it adds to everyone's sales in that category.
pub spec fn whole(contract: Contract, choice: Choice, year: Year) -> Int {
  if is_under(contract, choice) { paid(choice, year) } else { 0 }
}

// What it adds to the spending that the rebate is paid on.
pub spec fn rebated(contract: Contract, choice: Choice, year: Year) -> Int {
  if contract.is_bundled or is_under(contract, choice) {
    paid_to(contract.supplier, choice, year)
  } else {
    0
  }
}

// Shares and rates are in hundredths of a percent.
pub spec fn meets(contract: Contract, tier: Tier, ours: Int, everyone: Int) -> Bool {
  match contract.basis {
    :spend => ours >= tier.threshold.units
    :share => everyone > 0 and ours * 10_000 >= tier.threshold.units * everyone
  }
}

// The rate of the highest tier that's met.
pub spec fn rate_at(contract: Contract, ours: Int, everyone: Int) -> Int {
  tier = contract.tiers.last_where(it => meets(contract, it, ours, everyone)) else return 0
  tier.rate.units
}

// It's rounded to the nearest cent, and half a cent goes up.
pub spec fn rebate_at(contract: Contract, ours: Int, everyone: Int, paid_on: Int) -> Int {
  (paid_on * rate_at(contract, ours, everyone) + 5_000).floor_div(10_000)
}

// From here on, a board is just a choice for each of its products, which is all that a cost needs.

pub spec fn all_counted(contract: Contract, board: [Choice], year: Year) -> Int {
  board.sum(choice => counted(contract, choice, year))
}

pub spec fn all_whole(contract: Contract, board: [Choice], year: Year) -> Int {
  board.sum(choice => whole(contract, choice, year))
}

pub spec fn all_rebated(contract: Contract, board: [Choice], year: Year) -> Int {
  board.sum(choice => rebated(contract, choice, year))
}

pub spec fn is_met(contract: Contract, tier: Tier, board: [Choice], year: Year) -> Bool {
  meets(contract, tier, all_counted(contract, board, year), all_whole(contract, board, year))
}

pub spec fn rate(contract: Contract, board: [Choice], year: Year) -> Int {
  rate_at(contract, all_counted(contract, board, year), all_whole(contract, board, year))
}

pub spec fn rebate(contract: Contract, board: [Choice], year: Year) -> Int {
  rebate_at(
    contract,
    all_counted(contract, board, year),
    all_whole(contract, board, year),
    all_rebated(contract, board, year),
  )
}

pub spec fn invoices(board: [Choice], year: Year) -> Int { board.sum(choice => paid(choice, year)) }

pub spec fn switching_costs(board: [Choice]) -> Int { board.sum(choice => switching_cost(choice)) }

pub spec fn rebates(board: [Choice], contracts: [Contract], year: Year) -> Int {
  contracts.sum(contract => rebate(contract, board, year))
}

// The money that leaves the hospital in a year, less the money that comes back.
pub spec fn cost(board: [Choice], contracts: [Contract], year: Year) -> Int {
  invoices(board, year) + switching_costs(board) - rebates(board, contracts, year)
}

pub spec fn unswitched(board: [Choice]) -> [Choice] {
  board.map(choice => Choice { details: choice.details, switched_on: none })
}

// These are the boards that the page asks about.

pub spec fn as_it_stands(product: Product) -> Choice {
  choice_of(product, if product.stage == :switched { some(product.switch_on) } else { none })
}

pub spec fn choice_of(product: Product, on: Date?) -> Choice {
  Choice { details: product.details, switched_on: on }
}

pub spec fn board(products: [Product]) -> [Choice] { products.map(it => as_it_stands(it)) }

// With this product switched on that day, or with none, not switched.
pub spec fn board_with(products: [Product], id: Int, on: Date?) -> [Choice] {
  products.map(it => if it.id == id { choice_of(it, on) } else { as_it_stands(it) })
}

pub spec fn board_with_two(
  products: [Product],
  id: Int,
  on: Date?,
  other: Int,
  other_on: Date?,
) -> [Choice] {
  products.map(it => {
    if it.id == id {
      choice_of(it, on)
    } else if it.id == other {
      choice_of(it, other_on)
    } else {
      as_it_stands(it)
    }
  })
}

// A switch that's still to be made is on its planned day, but not before today or its approval.
pub spec fn expected_day(product: Product, today: Date) -> Date {
  if product.stage == :switched { return product.switch_on }
  day = if product.switch_on < today { today } else { product.switch_on }
  if product.approval is some(approval) and day < approval.on { approval.on } else { day }
}

pub spec fn goes_ahead(product: Product, dropped: [Int]) -> Bool {
  (product.stage == :on_trial or product.stage == :approved) and not dropped.has(product.id)
}

// With everything that's on trial or approved switched too, but for the products that are dropped.
pub spec fn board_ahead(products: [Product], today: Date, dropped: [Int]) -> [Choice] {
  products.map(it => {
    if goes_ahead(it, dropped) { choice_of(it, expected_day(it, today)) } else { as_it_stands(it) }
  })
}

// With these products switched too, each on the day that's expected.
pub spec fn board_with_all(products: [Product], ids: [Int], today: Date) -> [Choice] {
  products.map(it => picked_or_not(it, ids.has(it.id), today))
}

pub spec fn picked_or_not(product: Product, is_picked: Bool, today: Date) -> Choice {
  if is_picked { choice_of(product, expected_day(product, today)) } else { as_it_stands(product) }
}

// Invoices and rebates count in each of the years, and switching costs once.
pub spec fn cost_over(board: [Choice], contracts: [Contract], years: [Year]) -> Int {
  switching_costs(board)
    + years.sum(year => invoices(board, year) - rebates(board, contracts, year))
}
