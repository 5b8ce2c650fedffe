// The true saving: what a year costs with no switches, less what it costs with them.
import time { Date }
import ./choice { Choice }
import ./contract { Contract, Tally }
import ./details { Details }
import ./line { Line }
import ./money { Cents }
import ./truth
import ./year { Year }

part proofs/saving

// Only this file can make a Saving, so none can be reported that leaves out one of its parts.
pub type Saving {
  pub readonly prices: Cents,
  pub readonly rebates: Cents,
  pub readonly switching_costs: Cents,
}

pub fn Saving.net(self) -> Cents { @prices + @rebates - @switching_costs }

// Each of its parts is exactly what changes from one board to the other.
pub spec fn Saving.is_between(
  self,
  before: [Choice],
  after: [Choice],
  contracts: [Contract],
  year: Year,
) -> Bool {
  @prices == truth.invoices(before, year) - truth.invoices(after, year)
    and @rebates == truth.rebates(after, contracts, year) - truth.rebates(before, contracts, year)
    and @switching_costs == truth.switching_costs(after) - truth.switching_costs(before)
}

// Such a saving is exactly how much better off the hospital is, to the cent.
pub proof fn net_is_true(
  saving: Saving,
  before: [Choice],
  after: [Choice],
  contracts: [Contract],
  year: Year,
) {
  require saving.is_between(before, after, contracts, year)

  claim if saving.net() returns net {
    net == truth.cost(before, contracts, year) - truth.cost(after, contracts, year)
  }
}

// A year's purchases, added up. There's a tally for each contract, in the contracts' order.
pub data Books { invoices: Cents, switching_costs: Cents, tallies: List<Tally> }

pub spec fn Books.are_for(self, board: [Choice], contracts: [Contract], year: Year) -> Bool {
  @invoices == truth.invoices(board, year)
    and @switching_costs == truth.switching_costs(board)
    and @tallies.size == contracts.size
    and every at, contract in contracts { @tallies[at].is_for(contract, board, year) }
}

pub fn Books.of(board: [Choice], contracts: [Contract], year: Year) -> Books {
  claim result.are_for(board, contracts, year)

  lines = board.map(choice => choice.line(year))
  prove every contract in contracts {
    if contract.tally(lines) returns tally { tally.is_for(contract, board, year) }
  } by {
    lines_add_up(lines, board, contract, year)
  }

  proof invoices_add_up(lines, board, year)
  Books {
    invoices: lines.sum(line => line.spend()),
    switching_costs: lines.sum(line => line.switching_cost),
    tallies: contracts.map(contract => contract.tally(lines)),
  }
}

// These books are what changes when a product is switched on this day.
pub spec fn Books.are_change(
  self,
  details: Details,
  on: Date,
  contracts: [Contract],
  year: Year,
) -> Bool {
  (from, to) = (Choice { details, switched_on: none }, Choice { details, switched_on: on })
  @invoices == truth.paid(to, year) - truth.paid(from, year)
    and @switching_costs == truth.switching_cost(to)
    and @tallies.size == contracts.size
    and every at, contract in contracts { @tallies[at].is_change(contract, from, to, year) }
}

// The difference that switching one product on this day makes to a year's books.
pub fn Books.change(details: Details, on: Date, contracts: [Contract], year: Year) -> Books {
  claim result.are_change(details, on, contracts, year)

  choice = Choice { details, switched_on: on }
  Books.of([choice], contracts, year).minus(Books.of([choice.undone()], contracts, year))
}

pub spec fn Books.are_sum(self, books: Books, change: Books, times: Int) -> Bool {
  @invoices == books.invoices + times * change.invoices
    and @switching_costs == books.switching_costs + times * change.switching_costs
    and @tallies.size == books.tallies.size
    and @tallies.size <= change.tallies.size
    and every at, tally in @tallies { tally.is_sum(books.tallies[at], change.tallies[at], times) }
}

// Books are only sums, so one switch can be tried by adding its difference to them.
pub fn Books.plus(self, change: Books, times: Int = 1) -> Books {
  claim result.are_sum(self, change, times)

  Books {
    invoices: @invoices + times * change.invoices,
    switching_costs: @switching_costs + times * change.switching_costs,
    tallies: List.filled_by(@tallies.size, at => @tallies[at].plus(change.tallies[at], times)),
  }
}

pub fn Books.minus(self, change: Books) -> Books { @plus(change, times: -1) }

pub fn Books.rebates(self, contracts: [Contract]) -> Cents {
  claim result == rebates_on(@tallies, contracts)

  var total = 0
  for at, contract in contracts { total += contract.rebate(@tallies[at]) }

  total
}

pub spec fn rebates_on(tallies: [Tally], contracts: [Contract]) -> Int {
  last = contracts.last() else return 0
  at = contracts.size - 1
  rebates_on(tallies, contracts[..at])
    + if at < tallies.size { rebate_on(last, tallies[at]) } else { 0 }
}

pub spec fn rebate_on(contract: Contract, tally: Tally) -> Int {
  truth.rebate_at(contract, tally.counted, tally.whole, tally.rebated)
}

pub spec fn Saving.is_from(self, before: Books, after: Books, contracts: [Contract]) -> Bool {
  @prices == before.invoices - after.invoices
    and @rebates == rebates_on(after.tallies, contracts) - rebates_on(before.tallies, contracts)
    and @switching_costs == after.switching_costs - before.switching_costs
}

pub fn Saving.between(before: Books, after: Books, contracts: [Contract]) -> Saving {
  claim result.is_from(before, after, contracts)

  Saving {
    prices: before.invoices - after.invoices,
    rebates: after.rebates(contracts) - before.rebates(contracts),
    switching_costs: after.switching_costs - before.switching_costs,
  }
}

// Prices and rebates count in each of the years, and switching costs once.
pub spec fn Saving.is_over(
  self,
  before: [Choice],
  after: [Choice],
  contracts: [Contract],
  years: [Year],
) -> Bool {
  @prices == years.sum(year => truth.invoices(before, year) - truth.invoices(after, year))
    and @rebates == years.sum(
      year => truth.rebates(after, contracts, year) - truth.rebates(before, contracts, year)
    )
    and @switching_costs == truth.switching_costs(after) - truth.switching_costs(before)
}

// Adds a later year. A switch is paid for once, so that year's switching costs are these again.
pub fn Saving.and_later(self, later: Saving) -> Saving {
  Saving { ..self, prices: @prices + later.prices, rebates: @rebates + later.rebates }
}

pub fn undone(board: [Choice]) -> List<Choice> {
  claim identical(result, truth.unswitched(board))

  board.map(choice => choice.undone())
}

pub fn Saving.of(choices: [Choice], contracts: [Contract], year: Year) -> Saving {
  claim result.is_between(truth.unswitched(choices), choices, contracts, year)
  claim result.switching_costs == truth.switching_costs(choices)

  // Nothing is claimed for doing nothing.
  claim if choices.all(choice => choice.switched_on is none) { result.net() == 0 }

  before = Books.of(undone(choices), contracts, year)
  after = Books.of(choices, contracts, year)

  // Both sets of books are true, and so are the rebates that are worked out from them.
  proof {
    rebates_add_up(before, truth.unswitched(choices), contracts, year)
    rebates_add_up(after, choices, contracts, year)
  }

  Saving.between(before, after, contracts)
}

pub proof fn order_is_ignored(one: [Choice], other: [Choice], contracts: [Contract], year: Year) {
  require is_permutation(one, other)

  claim if Saving.of(one, contracts, year) returns first {
    if Saving.of(other, contracts, year) returns second { first == second }
  }

  cost_ignores_order(one, other, contracts, year)
  cost_ignores_order(truth.unswitched(one), truth.unswitched(other), contracts, year)
}
