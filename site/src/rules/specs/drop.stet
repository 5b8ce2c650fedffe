// What the claims about a drop mean.
part of drop

// The rate really falls from one board and year to the other, and these are the figures.
pub spec fn Drop.is_between(
  self,
  contract: Contract,
  before: [Choice],
  year: Year,
  after: [Choice],
  later: Year,
) -> Bool {
  identical(@contract, contract)
    and @to < @from
    and @from.units == truth.rate(contract, before, year)
    and @to.units == truth.rate(contract, after, later)
    and @cost == truth.rebate(contract, before, year) - truth.rebate(contract, after, later)
}

// The same, from one tally to the other.
pub spec fn Drop.is_from(self, contract: Contract, before: Tally, after: Tally) -> Bool {
  identical(@contract, contract)
    and @to < @from
    and @from.units == rate_on(contract, before)
    and @to.units == rate_on(contract, after)
    and @cost == rebate_on(contract, before) - rebate_on(contract, after)
}

pub spec fn rate_on(contract: Contract, tally: Tally) -> Int {
  truth.rate_at(contract, tally.counted, tally.whole)
}

// The rate is kept if `room` goes to a rival, and falls with one cent more.
pub spec fn Drop.is_close(self, room: Cents, contract: Contract, ours: Int, everyone: Int) -> Bool {
  identical(@contract, contract)
    and 0 <= room * 20 < ours
    and @from.units == truth.rate_at(contract, ours, everyone)
    and @from.units == truth.rate_at(contract, ours - room, everyone)
    and @to.units == truth.rate_at(contract, ours - room - 1, everyone)
    and @to < @from
}
