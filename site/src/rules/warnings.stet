// Thresholds that have been lost, or are about to be.
import time { Date }
import ./choice { Choice }
import ./close_call { CloseCall }
import ./contract { Contract, Tally, Tier }
import ./drop { Drop, drop_between, rate_on }
import ./horizon { Horizon, When }
import ./money { Cents, hundred_percent }
import ./outlook {
  Outlook, Switch, added_counted, added_rebated, added_whole, switch_differs, tally_ahead,
  unchanged,
}
import ./product { Product }
import ./saving { rebate_on }
import ./truth
import ./year { Year }

part proofs/warnings

pub type Cause =
  | lost  // By the switches that have been made.
  // In that year, if this product, which is on trial or approved, is switched.
  | by_one(when: When, id: Int, product: Text)
  // In that year, if all of these are, though none of them does it alone.
  | by_several(when: When, products: List<Text>)
  | next_year                 // By the switches that have been made, when more of them count.
  | year_after_next           // Likewise, from next year's rate.
  | thin_margin(room: Cents)  // If this much more spending moves.

pub data Warning { cause: Cause, drop: Drop }

// What a warning says is so.
spec fn Warning.is_true(self, contract: Contract, horizon: Horizon, today: Date) -> Bool {
  (outlook, next_year) = (horizon.this_year, horizon.next_year.year)
  (now, year) = (truth.board(outlook.products), outlook.year)
  match @cause {
    :lost => @drop.is_between(contract, truth.unswitched(now), year, now, year)
    :next_year => @drop.is_between(contract, now, year, now, next_year)
    :year_after_next =>
      @drop.is_between(contract, now, next_year, now, horizon.year_after_next.year)
    :by_one(when, _, _) | :by_several(when, _) =>
      @is_true_risk(contract, horizon.outlook(when), when, today)
    :thin_margin(room) => @drop.is_close(
      room,
      contract,
      truth.all_counted(contract, now, year),
      truth.all_whole(contract, now, year),
    )
  }
}

spec fn Warning.is_true_risk(
  self,
  contract: Contract,
  outlook: Outlook,
  when: When,
  today: Date,
) -> Bool {
  (now, year) = (truth.board(outlook.products), outlook.year)
  match @cause {
    :by_one(said, id, name) => said == when and any product in outlook.products {
      with_it = truth.board_with(outlook.products, id, truth.expected_day(product, today))
      product.id == id
        and product.details.name.text == name
        and truth.goes_ahead(product, [])
        and @drop.is_between(contract, now, year, with_it, year)
    }
    :by_several(said, names) => said == when and any dropped: [Int] {
      are_names_of(names, outlook.products, dropped)
        and @drop.is_between(
          contract,
          now,
          year,
          truth.board_ahead(outlook.products, today, dropped),
          year,
        )
    }
    else => false
  }
}

// These are the names of the pending switches that aren't dropped.
spec fn are_names_of(names: [Text], products: [Product], dropped: [Int]) -> Bool {
  (every it in products {
    if truth.goes_ahead(it, dropped) { names.has(it.details.name.text) }
  })
    and every name in names {
      any it in products {
        truth.goes_ahead(it, dropped) and it.details.name.text == name
      }
    }
}

// The contract has a warning if its rate has fallen, falls in a later year, or would fall if a
// twentieth of its spending went to a rival.
spec fn are_enough(warnings: [Warning], contract: Contract, horizon: Horizon) -> Bool {
  (outlook, next_year) = (horizon.this_year, horizon.next_year.year)
  (now, year) = (truth.board(outlook.products), outlook.year)
  (ours, everyone) = (truth.all_counted(contract, now, year), truth.all_whole(contract, now, year))
  rate = truth.rate(contract, now, year)
  (if rate < truth.rate(contract, truth.unswitched(now), year) {
    any it in warnings { it.cause == :lost and identical(it.drop.contract, contract) }
  })
    and (if truth.rate(contract, now, next_year) < rate {
      any it in warnings {
        it.cause == :next_year and identical(it.drop.contract, contract)
      }
    })
    and (if truth.rate(contract, now, horizon.year_after_next.year)
        < truth.rate(contract, now, next_year) {
          any it in warnings {
            it.cause == :year_after_next and identical(it.drop.contract, contract)
          }
        })
    and (if ours > 0 and truth.rate_at(contract, ours - ours.ceil_div(20), everyone) < rate {
      any it in warnings {
        it.cause is not :lost | :year_after_next and identical(it.drop.contract, contract)
      }
    })
}

// Whichever of the pending switches are made and whichever are dropped, a rate that would fall in
// this outlook's year has a warning that goes as low, for that year or an earlier one.
spec fn cover_risks(
  warnings: [Warning],
  contract: Contract,
  outlook: Outlook,
  when: When,
  today: Date,
) -> Bool {
  every dropped: [Int] {
    rate = truth.rate(contract, truth.board_ahead(outlook.products, today, dropped), outlook.year)
    if rate < truth.rate(contract, truth.board(outlook.products), outlook.year) {
      any it in warnings { it.is_risk_to(contract, when) and it.drop.to.units <= rate }
    }
  }
}

spec fn cover_years(
  warnings: [Warning],
  contract: Contract,
  horizon: Horizon,
  today: Date,
) -> Bool {
  cover_risks(warnings, contract, horizon.this_year, :this_year, today)
    and cover_risks(warnings, contract, horizon.next_year, :next_year, today)
    and cover_risks(warnings, contract, horizon.year_after_next, :year_after_next, today)
}

// It's a risk to this contract, in that year or an earlier one.
spec fn Warning.is_risk_to(self, contract: Contract, latest: When) -> Bool {
  @cause is :by_one(when, _, _) | :by_several(when, _)
    and when.offset <= latest.offset
    and identical(@drop.contract, contract)
}

// Lists every contract's warnings, with what's already lost first, and then by what's at stake.
pub fn find_warnings(horizon: Horizon, today: Date) -> List<Warning> {
  spec contracts = horizon.this_year.contracts
  claim every warning in result { warning.is_true(warning.drop.contract, horizon, today) }
  claim every contract in contracts { are_enough(result, contract, horizon) }
  claim every contract in contracts { cover_years(result, contract, horizon, today) }

  this_year = risks_in(horizon.this_year, :this_year, today)
  next_year = risks_in(horizon.next_year, :next_year, today)
  year_after = risks_in(horizon.year_after_next, :year_after_next, today)
  var warnings = List<Warning>()
  for at in 0..horizon.this_year.contracts.size {
    invariant every done in 0..at { are_enough(warnings, contracts[done], horizon) }
    invariant every done in 0..at { cover_years(warnings, contracts[done], horizon, today) }

    first = warnings_for(at, horizon, this_year[at])
    second = with_later(first, next_year[at])
    own = with_later(second, year_after[at])
    proof {
      later_is_covered(first, next_year[at], second, contracts[at], horizon, :next_year, today)
      later_is_covered(second, year_after[at], own, contracts[at], horizon, :year_after_next, today)
    }

    warnings.append(own)
  }

  warnings.sort_by(warning => (warning.cause != :lost, -warning.drop.cost))
  warnings
}

// Whichever of the pending switches are made and whichever are dropped, a tier that would be lost
// in any of the years has a warning that it's at risk by then.
pub proof fn risk_is_warned(
  horizon: Horizon,
  when: When,
  today: Date,
  dropped: [Int],
  at: Size,
  tier: Tier,
) {
  spec outlook = horizon.outlook(when)

  require at < outlook.contracts.size and outlook.contracts[at].tiers.has(tier) and tier.rate > 0

  spec contract = outlook.contracts[at]
  spec ahead = truth.board_ahead(outlook.products, today, dropped)

  require truth.is_met(contract, tier, truth.board(outlook.products), outlook.year)
  require not truth.is_met(contract, tier, ahead, outlook.year)

  claim if find_warnings(horizon, today) returns warnings {
    any it in warnings { it.is_risk_to(contract, when) and it.drop.to < tier.rate }
  }

  (now, year) = (truth.board(outlook.products), outlook.year)
  rate_follows_tier(
    contract,
    tier,
    truth.all_counted(contract, now, year),
    truth.all_whole(contract, now, year),
  )
  rate_follows_tier(
    contract,
    tier,
    truth.all_counted(contract, ahead, year),
    truth.all_whole(contract, ahead, year),
  )
}

// If the switched cards lower a contract's rate in any of the years, it's lost or going.
pub proof fn loss_is_warned(horizon: Horizon, when: When, today: Date, contract: Contract) {
  spec now = truth.board(horizon.this_year.products)
  spec year = horizon.outlook(when).year

  require any own in horizon.this_year.contracts { identical(own, contract) }
  require truth.rate(contract, now, year) < truth.rate(contract, truth.unswitched(now), year)

  claim if find_warnings(horizon, today) returns warnings {
    any it in warnings {
      it.cause is :lost | :next_year | :year_after_next and identical(it.drop.contract, contract)
    }
  }

  years_are_alike(contract, now, year, horizon.this_year.year)
}

// One contract's warnings, but for the later years' risks. `risks` are this year's.
fn warnings_for(at: Size, horizon: Horizon, risks: [Warning]) -> List<Warning> {
  proved require at < horizon.this_year.contracts.size
  spec own = horizon.this_year.contracts[at]
  claim every today: Date {
    if are_true(risks, own, horizon, today) { are_true(result, own, horizon, today) }
  }

  claim if every risk in risks { risk.is_by(:this_year) } {
    every it in result { it.is_by(:this_year) }
  }

  claim every risk in risks {
    any it in result { identical(it, risk) }
  }

  claim if every risk in risks { risk.is_risk_to(own, :this_year) } {
    are_enough(result, own, horizon)
  }

  (contract, now) = (horizon.this_year.contracts[at], horizon.this_year.now.tallies[at])
  (next, last) = (horizon.next_year.now.tallies[at], horizon.year_after_next.now.tallies[at])
  var warnings = List<Warning>()
  if drop_between(contract, horizon.this_year.before.tallies[at], now) is some(drop) {
    warnings.push(Warning { cause: :lost, drop })
  }

  spec start = warnings.size
  warnings.extend(risks)
  if drop_between(contract, now, next) is some(drop) {
    warnings.push(Warning { cause: :next_year, drop })
  } else if risks.is_empty() and CloseCall.of(contract, now) is some(call) {
    warnings.push(Warning { cause: :thin_margin(call.room), drop: call.drop })
  }

  if drop_between(contract, next, last) is some(drop) {
    warnings.push(Warning { cause: :year_after_next, drop })
  }

  prove if risks.size > 0 { identical(warnings[start], risks[0]) }
  warnings
}

// Adds a later year's risks to one contract's warnings, but for those that say nothing new.
fn with_later(shown: [Warning], risks: [Warning]) -> List<Warning> {
  shown + risks.filter(risk => not shown.any(earlier => risk.repeats(earlier)))
}

// One card's risk only repeats that card's, and a group's repeats any risk that falls as low.
fn Warning.repeats(self, earlier: Warning) -> Bool {
  is_alike = match @cause {
    :by_one(_, id, _) => earlier.cause is :by_one(_, other, _) and other == id
    else => earlier.cause is :by_one(_, _, _) | :by_several(_, _)
  }

  is_alike and earlier.drop.to <= @drop.to
}

// What's at risk in one year, for each contract in turn.
fn risks_in(outlook: Outlook, when: When, today: Date) -> List<List<Warning>> {
  claim result.size == outlook.contracts.size
  claim every at, contract in outlook.contracts {
    every risk in result[at] { risk.is_true_risk(contract, outlook, when, today) }
  }

  claim every at, contract in outlook.contracts {
    cover_risks(result[at], contract, outlook, when, today)
  }

  switches = outlook.switches(today)
  pending = switches.filter(it => it.product.is_in_progress()).sorted_by(it => it.product.id)
  var risks = List<List<Warning>>()
  for at, contract in outlook.contracts {
    threats = threats_to(contract, at, outlook.now.tallies[at], pending, when)
    proof {
      threats_are_true(threats, at, outlook, pending, switches, when, today)
      only_pending_count(threats, contract, at, outlook.now.tallies[at], pending, switches)
      risks_are_covered(threats, at, outlook, switches, when, today)
    }

    risks.push(threats)
  }

  risks
}

// A tier is at risk if it would be lost by making some of the pending switches. Any of the others
// may fall through, so none of them is counted on to make up for it.
fn threats_to(
  contract: Contract,
  at: Size,
  now: Tally,
  pending: [Switch],
  when: When,
) -> List<Warning> {
  proved require every switch in pending { truth.goes_ahead(switch.product, []) }
  claim cover_dangers(result, contract, at, now, pending)
  claim every warning in result { warning.is_threat(contract, at, now, pending, when) }

  var threats = List<Warning>(), lowest = contract.rate(now)
  for switch in pending {
    invariant covers(threats, contract, now, lowest.units)

    drop = drop_between(contract, now, now.plus(switch.change.tallies[at], 1)) else continue
    threats.push(Warning { cause: :by_one(when, switch.product.id, switch.product.name()), drop })
    if drop.to < lowest { lowest = drop.to }
  }

  if worst_group(contract, at, now, pending, when) is some(warning) and warning.drop.to < lowest {
    threats.push(warning)
  }

  threats
}

// The ways to lose a tier. There's no share of a category in which nothing is spent.
type Danger = falls_below(Tier) | nothing_spent

fn Danger.is_brought_nearer(self, contract: Contract, change: Tally) -> Bool {
  match (self, contract.basis) {
    (:falls_below(_), :spend) => change.counted < 0
    (:falls_below(tier), :share) =>
      change.counted * hundred_percent < tier.threshold.units * change.whole
    (:nothing_spent, basis) => basis == :share and change.whole < 0
  }
}

// The switches that each bring this danger nearer, by name, and the tally once they're all made.
fn Danger.group(
  self,
  contract: Contract,
  at: Size,
  now: Tally,
  pending: [Switch],
) -> (List<Text>, Tally) {
  proved require every switch in pending { truth.goes_ahead(switch.product, []) }
  claim result.1.counted == now.counted + @counted(contract, at, pending)
  claim result.1.whole == now.whole + @whole(contract, at, pending)
  claim result.1.rebated == now.rebated + @rebated(contract, at, pending)
  claim result.0 == @names(contract, at, pending)

  var names = List<Text>(), after = now
  for switch in pending {
    change = switch.change.tallies[at]
    if not @is_brought_nearer(contract, change) { continue }
    names.push(switch.product.name())
    after = after.plus(change, 1)
  }

  (names, after)
}

// The switches that leave the lowest rate. Changes add up, so no group comes nearer to a danger
// than all of those that each bring it nearer, and no other group has to be tried.
fn worst_group(
  contract: Contract,
  at: Size,
  now: Tally,
  pending: [Switch],
  when: When,
) -> Warning? {
  proved require every switch in pending { truth.goes_ahead(switch.product, []) }
  claim if result is some(warning) { warning.is_group(contract, at, now, pending, when) }
  claim every danger in dangers_to(contract) {
    rate_left(result, contract, now) <= danger.rate(contract, at, now, pending)
  }

  dangers = contract.tiers.map(tier => Danger.falls_below(tier)) + [Danger.nothing_spent]
  var worst: Warning? = none
  for danger in dangers {
    invariant if worst is some(warning) { warning.is_group(contract, at, now, pending, when) }

    (names, after) = danger.group(contract, at, now, pending)
    drop = drop_between(contract, now, after) else continue
    if worst is some(so_far) and so_far.drop.to <= drop.to { continue }
    worst = Warning { cause: :by_several(when, names), drop }
  }

  worst
}
