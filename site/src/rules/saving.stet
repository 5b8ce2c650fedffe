// The true saving: what a year costs with no switches, less what it costs with them.
import ./choice { Choice }
import ./contract { Contract, Tally }
import ./line { Line }
import ./money { Cents }
import ./year { Year }

part proofs/saving

// Only this file can make a Saving, so none can be reported that leaves out one of its parts.
pub type Saving {
  pub readonly prices: Cents,
  pub readonly rebates: Cents,
  pub readonly switching_costs: Cents,
}

pub fn Saving.net(self) -> Cents { @prices + @rebates - @switching_costs }

// A year's purchases, added up. There's a tally for each contract, in the contracts' order.
pub data Books { invoices: Cents, switching_costs: Cents, tallies: List<Tally> }

pub fn Books.of(lines: [Line], contracts: [Contract]) -> Books {
  Books {
    invoices: lines.sum(line => line.spend()),
    switching_costs: lines.sum(line => line.switching_cost),
    tallies: contracts.map(contract => contract.tally(lines)),
  }
}

// Books are only sums, so one switch can be tried by adding its difference to them.
pub fn Books.plus(self, change: Books, times: Int = 1) -> Books {
  Books {
    invoices: @invoices + times * change.invoices,
    switching_costs: @switching_costs + times * change.switching_costs,
    tallies: List.filled_by(@tallies.size, at => @tallies[at].plus(change.tallies[at], times)),
  }
}

pub fn Books.minus(self, change: Books) -> Books { @plus(change, times: -1) }

fn Books.rebates(self, contracts: [Contract]) -> Cents {
  claim result == rebates_on(@tallies, contracts)

  var total = 0
  for at, contract in contracts { total += contract.rebate(@tallies[at]) }

  total
}

spec fn rebates_on(tallies: [Tally], contracts: [Contract]) -> Int {
  last = contracts.last() else return 0
  at = contracts.size - 1
  rebates_on(tallies, contracts[..at])
    + if at < tallies.size { last.rebate(tallies[at]) } else { 0 }
}

pub fn Saving.between(before: Books, after: Books, contracts: [Contract]) -> Saving {
  Saving {
    prices: before.invoices - after.invoices,
    rebates: after.rebates(contracts) - before.rebates(contracts),
    switching_costs: after.switching_costs - before.switching_costs,
  }
}

// Adds a later year. A switch is paid for once, so that year's switching costs are these again.
pub fn Saving.and_later(self, later: Saving) -> Saving {
  Saving { ..self, prices: @prices + later.prices, rebates: @rebates + later.rebates }
}

pub fn lines_with_switches(choices: [Choice], year: Year) -> List<Line> {
  choices.map(choice => choice.line(year))
}

pub fn lines_without_switches(choices: [Choice], year: Year) -> List<Line> {
  choices.map(choice => choice.undone().line(year))
}

// The money that leaves the hospital in a year, less the money that comes back.
pub spec fn true_cost(lines: [Line], contracts: [Contract]) -> Int {
  lines.sum(line => line.spend())
    + lines.sum(line => line.switching_cost)
    - contracts.sum(contract => contract.rebate(contract.tally(lines)))
}

pub fn Saving.of(choices: [Choice], contracts: [Contract], year: Year) -> Saving {
  spec with_switches = lines_with_switches(choices, year)
  spec without_switches = lines_without_switches(choices, year)

  // The saving is exactly how much better off the hospital is, to the cent.
  claim result.net() == true_cost(without_switches, contracts) - true_cost(with_switches, contracts)

  // Its parts are what they're called, which leaves the rebates as the rest.
  claim result.prices
    == without_switches.sum(line => line.spend()) - with_switches.sum(line => line.spend())
  claim result.switching_costs == with_switches.sum(line => line.switching_cost)

  // Nothing is claimed for doing nothing.
  claim if choices.all(choice => choice.switched_on is none) { result.net() == 0 }

  before = Books.of(lines_without_switches(choices, year), contracts)
  after = Books.of(lines_with_switches(choices, year), contracts)
  proof rebates_add_up(without_switches, before.tallies, contracts)
  proof rebates_add_up(with_switches, after.tallies, contracts)
  Saving.between(before, after, contracts)
}

pub proof fn order_is_ignored(one: [Choice], other: [Choice], contracts: [Contract], year: Year) {
  require is_permutation(one, other)

  claim if Saving.of(one, contracts, year) returns first {
    if Saving.of(other, contracts, year) returns second { first == second }
  }

  books_ignore_order(lines_with_switches(one, year), lines_with_switches(other, year), contracts)
  books_ignore_order(
    lines_without_switches(one, year),
    lines_without_switches(other, year),
    contracts,
  )
}

// Changing one line and adding everything up again gives the same books as adding its difference.
// The figures on the cards, the forecast and the pairs all take that short cut.
pub proof fn differences_add_up(
  lines: [Line],
  at: Size,
  line: Line,
  changed: [Line],
  contracts: [Contract],
) {
  require at < lines.size and identical(changed, lines.with_item_at(at, line))

  claim if Books.of(lines, contracts)
      .plus(Books.of([line], contracts).minus(Books.of([lines[at]], contracts))) returns short {
    if Books.of(changed, contracts) returns long { short == long }
  }
}
