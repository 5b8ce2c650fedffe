// A rebate contract, and what it pays on a year's purchases.
import ./choice { Choice }
import ./line { Line }
import ./money { Amount, Cents, Percent, hundred_percent, percent_of }
import ./name { Name }
import ./truth
import ./year { Year }

pub type Basis = spend | share

// The threshold is in dollars for a contract on spending, and in percent for one on share.
pub data Tier { threshold: Amount, rate: Percent }

pub data Contract {
  name: Name,
  supplier: Name,
  basis: Basis,
  // The category that's measured. With none, all that's bought from the supplier counts.
  category: Name?,
  // A bundled rebate is earned in one category, and paid on all that's bought from the supplier.
  is_bundled: Bool,
  tiers: List<Tier>,
}
  where basis == :spend or category is not none and are_shares(tiers),
    "a share needs a category, and is at most 100%",
    are_rising(tiers), "each tier needs a higher threshold and rebate than the one before"

pub fn are_rising(tiers: [Tier]) -> Bool {
  claim if result {
    every later in 0..tiers.size {
      every earlier in 0..later {
        tiers[earlier].threshold < tiers[later].threshold
          and tiers[earlier].rate < tiers[later].rate
      }
    }
  }

  for at in 1..tiers.size {
    if tiers[at].threshold <= tiers[at - 1].threshold { return false }
    if tiers[at].rate <= tiers[at - 1].rate { return false }
  }

  not tiers.is_empty()
}

pub fn are_shares(tiers: [Tier]) -> Bool { tiers.all(tier => tier.threshold <= 100) }

// All that a contract needs to know about a year's purchases.
pub data Tally {
  counted: Cents,  // Spent with its supplier, in its category.
  whole: Cents,    // Spent with anyone, in its category.
  rebated: Cents,  // What its rebate is paid on.
}

pub spec fn Tally.is_for(self, contract: Contract, board: [Choice], year: Year) -> Bool {
  @counted == truth.all_counted(contract, board, year)
    and @whole == truth.all_whole(contract, board, year)
    and @rebated == truth.all_rebated(contract, board, year)
}

pub spec fn Tally.is_change(
  self,
  contract: Contract,
  from: Choice,
  to: Choice,
  year: Year,
) -> Bool {
  @counted == truth.counted(contract, to, year) - truth.counted(contract, from, year)
    and @whole == truth.whole(contract, to, year) - truth.whole(contract, from, year)
    and @rebated == truth.rebated(contract, to, year) - truth.rebated(contract, from, year)
}

pub spec fn Tally.is_sum(self, tally: Tally, change: Tally, times: Int) -> Bool {
  @counted == tally.counted + times * change.counted
    and @whole == tally.whole + times * change.whole
    and @rebated == tally.rebated + times * change.rebated
}

pub fn Tally.plus(self, change: Tally, times: Int) -> Tally {
  Tally {
    counted: @counted + times * change.counted,
    whole: @whole + times * change.whole,
    rebated: @rebated + times * change.rebated,
  }
}

// A proof can't add up calls that might overflow, so these say the same in numbers that can't.
pub spec fn Contract.exact_counted(self, line: Line) -> Int {
  if @covers(line.category) { line.exact_spend_with(@supplier) } else { 0 }
}

pub spec fn Contract.exact_whole(self, line: Line) -> Int {
  if @covers(line.category) { line.kept.amount + line.moved.amount } else { 0 }
}

pub spec fn Contract.exact_rebated(self, line: Line) -> Int {
  if @is_bundled { line.exact_spend_with(@supplier) } else { @exact_counted(line) }
}

pub fn Contract.tally(self, lines: [Line]) -> Tally {
  claim result.counted == lines.sum(line => @exact_counted(line))
  claim result.whole == lines.sum(line => @exact_whole(line))
  claim result.rebated == lines.sum(line => @exact_rebated(line))

  Tally {
    counted: lines.sum(line => @counted(line)),
    whole: lines.sum(line => @whole(line)),
    rebated: lines.sum(line => @rebated(line)),
  }
}

pub fn Contract.covers(self, category: Name) -> Bool {
  if @category is some(own) { own.matches(category) } else { true }
}

pub fn Contract.counted(self, line: Line) -> Cents {
  if @covers(line.category) { line.spend_with(@supplier) } else { 0 }
}

pub fn Contract.whole(self, line: Line) -> Cents {
  if @covers(line.category) { line.spend() } else { 0 }
}

pub fn Contract.rebated(self, line: Line) -> Cents {
  if @is_bundled { line.spend_with(@supplier) } else { @counted(line) }
}

// Meeting a threshold exactly is enough. A share is compared without dividing, so 79.999% isn't
// 80%, and there's no share of a category in which nothing is bought.
pub fn Contract.reaches(self, tier: Tier, tally: Tally) -> Bool {
  claim result == truth.meets(self, tier, tally.counted, tally.whole)

  match @basis {
    :spend => tally.counted >= tier.threshold.units
    :share =>
      tally.whole > 0 and tally.counted * hundred_percent >= tier.threshold.units * tally.whole
  }
}

// The best rate among the tiers that are reached.
pub fn Contract.rate(self, tally: Tally) -> Percent {
  claim result.units == truth.rate_at(self, tally.counted, tally.whole)
  claim every tier in @tiers {
    if @reaches(tier, tally) { result >= tier.rate }
  }

  claim result == 0 or any tier in @tiers { @reaches(tier, tally) and result == tier.rate }

  var best: Percent = 0
  for tier in @tiers {
    if @reaches(tier, tally) and tier.rate > best { best = tier.rate }
  }

  best
}

// The rate is paid from the first dollar, which is why a missed threshold costs so much.
pub fn Contract.rebate(self, tally: Tally) -> Cents {
  claim result == truth.rebate_at(self, tally.counted, tally.whole, tally.rebated)

  // It's within half a cent of the exact amount.
  spec error = result * hundred_percent - tally.rebated * @rate(tally).units
  claim -hundred_percent < 2 * error <= hundred_percent

  // No rebate is counted unless a threshold is met, and none is more than what was spent.
  claim if result != 0 {
    any tier in @tiers { @reaches(tier, tally) }
  }

  claim if tally.rebated >= 0 { 0 <= result <= tally.rebated }

  percent_of(tally.rebated, @rate(tally))
}

// The highest tier that's reached.
pub fn Contract.tier(self, tally: Tally) -> Tier? {
  @tiers.last_where(tier => @reaches(tier, tally))
}

// How much spending can move to another supplier, at the same price, before this tier is lost. If
// it's negative, that much has to move to this supplier to reach it.
pub fn Contract.room(self, tier: Tier, tally: Tally) -> Cents {
  claim if @basis == :spend or tally.whole > 0 {
    @reaches(tier, Tally { ..tally, counted: tally.counted - result })
      and not @reaches(tier, Tally { ..tally, counted: tally.counted - result - 1 })
  }

  needed = match @basis {
    :spend => tier.threshold.units
    :share => (tier.threshold.units * tally.whole).ceil_div(hundred_percent)
  }

  tally.counted - needed
}

// Where a tally stands, in the units of the thresholds. A share is rounded down, so that it never
// looks as if it meets a threshold that it misses.
pub fn Contract.measure(self, tally: Tally) -> Int {
  claim if @basis == :spend or tally.whole > 0 {
    every tier in @tiers { (result >= tier.threshold.units) == @reaches(tier, tally) }
  }

  match @basis {
    :spend => tally.counted
    :share => if tally.whole > 0 {
      (tally.counted * hundred_percent).floor_div(tally.whole)
    } else {
      0
    }
  }
}
