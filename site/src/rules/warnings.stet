// Thresholds that have been lost, or are about to be.
import time { Date }
import ./choice { Choice }
import ./contract { Contract, Tally, Tier }
import ./horizon { Horizon, When }
import ./money { Cents, Percent, hundred_percent }
import ./outlook {
  Outlook, Switch, added_counted, added_whole, one_switch, switch_differs, tally_ahead, unchanged,
}
import ./product { Product }
import ./saving { rebate_on }
import ./truth
import ./year { Year }

part proofs/warnings

// A contract's rate before and after some change, and how much less it then pays.
pub data Drop { contract: Contract, from: Percent, to: Percent, cost: Cents }

// The rate really falls from one board and year to the other, and these are the figures.
spec fn Drop.is_between(
  self,
  contract: Contract,
  before: [Choice],
  year: Year,
  after: [Choice],
  later: Year,
) -> Bool {
  identical(@contract, contract)
    and @to < @from
    and @from.units == truth.rate(contract, before, year)
    and @to.units == truth.rate(contract, after, later)
    and @cost == truth.rebate(contract, before, year) - truth.rebate(contract, after, later)
}

fn drop_between(contract: Contract, before: Tally, after: Tally) -> Drop? {
  claim (result is not none) == (contract.rate(after) < contract.rate(before))
  claim (result is not none) == (rate_on(contract, after) < rate_on(contract, before))
  claim if result is some(drop) { drop.is_from(contract, before, after) }

  (from, to) = (contract.rate(before), contract.rate(after))
  if to >= from { return none }
  Drop { contract, from, to, cost: contract.rebate(before) - contract.rebate(after) }
}

// The contracts whose rates are lower with this switch than without it.
fn drops_caused(outlook: Outlook, switch: Switch) -> List<Drop> {
  spec year = outlook.year
  spec without = truth.board_with(outlook.products, switch.product.id, none)
  spec with_it = truth.board_with(outlook.products, switch.product.id, switch.on)
  claim if outlook.has_priced(switch) {
    every contract in outlook.contracts {
      if truth.rate(contract, with_it, year) < truth.rate(contract, without, year) {
        any drop in result { drop.is_between(contract, without, year, with_it, year) }
      }
    }
  }

  claim if outlook.has_priced(switch) {
    every drop in result { drop.is_between(drop.contract, without, year, with_it, year) }
  }

  (before, after) = (switch.without, switch.books_with())
  prove if outlook.has_priced(switch) { after.are_for(with_it, outlook.contracts, year) } by {
    one_switch(outlook, switch.product, switch.on, switch.change, before, after)
  }

  var drops = List<Drop>()
  for at, contract in outlook.contracts {
    if drop_between(contract, before.tallies[at], after.tallies[at]) is some(drop) {
      drops.push(drop)
    }
  }

  drops
}

// A tier that one switch loses, and the year in which it does.
pub data Loss { when: When, drop: Drop }

// What a card and its date dialog flag. A later year's loss is left out if an earlier one for that
// contract falls as low.
pub fn tiers_lost(horizon: Horizon, product: Product, on: Date) -> List<Loss> {
  spec without = truth.board_with(horizon.this_year.products, product.id, none)
  spec with_it = truth.board_with(horizon.this_year.products, product.id, on)
  claim if horizon.this_year.has(product) {
    every loss in result {
      year = horizon.outlook(loss.when).year
      loss.drop.is_between(loss.drop.contract, without, year, with_it, year)
    }
  }

  // A rate never falls before a flag says so, or further than one says.
  claim if horizon.this_year.has(product) {
    every when: When {
      year = horizon.outlook(when).year
      every contract in horizon.this_year.contracts {
        rate = truth.rate(contract, with_it, year)
        if rate < truth.rate(contract, without, year) {
          any loss in result {
            loss.drop.contract == contract
              and loss.when.offset <= when.offset
              and loss.drop.to.units <= rate
          }
        }
      }
    }
  }

  claim every loss in result {
    every earlier in result {
      if earlier.when.offset < loss.when.offset and earlier.drop.contract == loss.drop.contract {
        loss.drop.to < earlier.drop.to
      }
    }
  }

  var losses = List<Loss>()
  for when in When.all {
    outlook = horizon.outlook(when)
    drops = drops_caused(outlook, outlook.switch(product, on)).filter(
      drop => not losses.any(it => it.drop.contract == drop.contract and it.drop.to <= drop.to)
    )
    losses.append(drops.map(drop => Loss { when, drop }))
  }

  losses
}

pub type Cause =
  | lost  // By the switches that have been made.
  | by_one(product: Text)  // If this product, which is on trial or approved, is switched.
  | by_several(products: List<Text>)  // If all of these are, though none of them does it alone.
  | next_year  // By the switches that have been made, when more of them count.
  | year_after_next  // Likewise, from next year's rate.
  | thin_margin(room: Cents)  // If this much more spending moves.

pub data Warning { cause: Cause, drop: Drop }

// A threshold is close when less than a twentieth of the spending that meets it is spare.
const close_fraction = 20

// What a warning says is so. The figures for a group are only tested.
spec fn Warning.is_true(self, contract: Contract, horizon: Horizon, switches: [Switch]) -> Bool {
  (outlook, next_year) = (horizon.this_year, horizon.next_year.year)
  (now, year) = (truth.board(outlook.products), outlook.year)
  match @cause {
    :lost => @drop.is_between(contract, truth.unswitched(now), year, now, year)
    :next_year => @drop.is_between(contract, now, year, now, next_year)
    :year_after_next =>
      @drop.is_between(contract, now, next_year, now, horizon.year_after_next.year)
    :by_one(_) => any switch in switches { @is_about(switch, contract, outlook) }
    :by_several(_) => identical(@drop.contract, contract)
      and @drop.to < @drop.from
      and @drop.from.units == truth.rate(contract, now, year)
    :thin_margin(room) => @drop.is_close(
      room,
      contract,
      truth.all_counted(contract, now, year),
      truth.all_whole(contract, now, year),
    )
  }
}

spec fn Warning.is_about(self, switch: Switch, contract: Contract, outlook: Outlook) -> Bool {
  with_it = truth.board_with(outlook.products, switch.product.id, switch.on)
  truth.goes_ahead(switch.product, [])
    and @cause is :by_one(name)
    and name == switch.product.details.name.text
    and @drop.is_between(
      contract,
      truth.board(outlook.products),
      outlook.year,
      with_it,
      outlook.year,
    )
}

// The rate is kept if `room` goes to a rival, and falls with one cent more.
spec fn Drop.is_close(self, room: Cents, contract: Contract, ours: Int, everyone: Int) -> Bool {
  identical(@contract, contract)
    and 0 <= room * 20 < ours
    and @from.units == truth.rate_at(contract, ours, everyone)
    and @from.units == truth.rate_at(contract, ours - room, everyone)
    and @to.units == truth.rate_at(contract, ours - room - 1, everyone)
    and @to < @from
}

// The contract has a warning if its rate has fallen, falls in a later year, or would fall if a
// twentieth of its spending went to a rival.
spec fn are_enough(warnings: [Warning], contract: Contract, horizon: Horizon) -> Bool {
  (outlook, next_year) = (horizon.this_year, horizon.next_year.year)
  (now, year) = (truth.board(outlook.products), outlook.year)
  (ours, everyone) = (truth.all_counted(contract, now, year), truth.all_whole(contract, now, year))
  rate = truth.rate(contract, now, year)
  (if rate < truth.rate(contract, truth.unswitched(now), year) {
    any it in warnings { it.cause == :lost and identical(it.drop.contract, contract) }
  })
    and (if truth.rate(contract, now, next_year) < rate {
      any it in warnings {
        it.cause == :next_year and identical(it.drop.contract, contract)
      }
    })
    and (if truth.rate(contract, now, horizon.year_after_next.year)
        < truth.rate(contract, now, next_year) {
          any it in warnings {
            it.cause == :year_after_next and identical(it.drop.contract, contract)
          }
        })
    and (if ours > 0 and truth.rate_at(contract, ours - ours.ceil_div(20), everyone) < rate {
      any it in warnings {
        it.cause is not :lost | :year_after_next and identical(it.drop.contract, contract)
      }
    })
}

// Lists every contract's warnings, with what's already lost first, and then by what's at stake.
pub fn find_warnings(horizon: Horizon, switches: [Switch]) -> List<Warning> {
  spec is_one_plan = horizon.this_year.has_priced_all(switches)
  claim if is_one_plan {
    every warning in result { warning.is_true(warning.drop.contract, horizon, switches) }
  }

  claim if is_one_plan {
    every contract in horizon.this_year.contracts { are_enough(result, contract, horizon) }
  }

  // `risk_is_warned`, below, says what follows from this.
  claim every at, contract in horizon.this_year.contracts {
    cover_dangers(result, contract, at, horizon.this_year.now.tallies[at], switches)
  }

  pending = switches.filter(it => it.product.is_in_progress()).sorted_by(it => it.product.id)
  prove every switch in pending {
    truth.goes_ahead(switch.product, []) and any it in switches { identical(it, switch) }
  }

  var warnings = List<Warning>()
  for at in 0..horizon.this_year.contracts.size {
    invariant if is_one_plan {
      every warning in warnings { warning.is_true(warning.drop.contract, horizon, pending) }
    }

    invariant if is_one_plan {
      every done in 0..at {
        are_enough(warnings, horizon.this_year.contracts[done], horizon)
      }
    }

    warnings.append(warnings_for(at, horizon, pending))
  }

  prove every at, contract in horizon.this_year.contracts {
    cover_dangers(warnings, contract, at, horizon.this_year.now.tallies[at], switches)
  } by {
    only_pending_count(warnings, contract, at, horizon.this_year.now.tallies[at], pending, switches)
  }

  warnings.sort_by(warning => (warning.cause != :lost, -warning.drop.cost))
  warnings
}

// Whichever of the pending switches are made and whichever are dropped, a tier that would be lost
// has a warning that it's at risk.
pub proof fn risk_is_warned(
  horizon: Horizon,
  switches: [Switch],
  today: Date,
  dropped: [Int],
  at: Size,
  tier: Tier,
) {
  require horizon.this_year.lists(switches, today)
  require at < horizon.this_year.contracts.size
    and horizon.this_year.contracts[at].tiers.has(tier)
    and tier.rate > 0

  spec contract = horizon.this_year.contracts[at]
  spec ahead = truth.board_ahead(horizon.this_year.products, today, dropped)

  require truth.is_met(
    contract,
    tier,
    truth.board(horizon.this_year.products),
    horizon.this_year.year,
  )
  require not truth.is_met(contract, tier, ahead, horizon.this_year.year)

  claim if find_warnings(horizon, switches) returns warnings {
    any it in warnings { it.is_risk_to(contract) and it.drop.to < tier.rate }
  }

  tally_ahead(
    switches, horizon.this_year.products, today, horizon.this_year.contracts,
    horizon.this_year.year, at, dropped,
  )
  some_danger_is_met(contract, at, horizon.this_year.now.tallies[at], switches, dropped, tier)
}

spec fn Warning.is_risk_to(self, contract: Contract) -> Bool {
  @cause is :by_one(_) | :by_several(_) and identical(@drop.contract, contract)
}

fn warnings_for(at: Size, horizon: Horizon, pending: [Switch]) -> List<Warning> {
  proved require at < horizon.this_year.contracts.size
  proved require every switch in pending { truth.goes_ahead(switch.product, []) }
  spec own = horizon.this_year.contracts[at]
  spec is_one_plan = every switch in pending { horizon.this_year.has_priced(switch) }
  claim if is_one_plan {
    every warning in result {
      warning.is_true(own, horizon, pending) and identical(warning.drop.contract, own)
    }
  }

  claim if is_one_plan { are_enough(result, own, horizon) }
  claim cover_dangers(result, own, at, horizon.this_year.now.tallies[at], pending)

  (contract, now) = (horizon.this_year.contracts[at], horizon.this_year.now.tallies[at])
  var warnings = List<Warning>()
  if drop_between(contract, horizon.this_year.before.tallies[at], now) is some(drop) {
    warnings.push(Warning { cause: :lost, drop })
  }

  var threats = threats_to(contract, at, now, pending)
  prove if is_one_plan {
    every warning in threats {
      warning.is_true(own, horizon, pending) and warning.is_risk_to(own)
    }
  } by {
    threats_are_true(threats, at, horizon, pending)
  }

  if drop_between(contract, now, horizon.next_year.now.tallies[at]) is some(drop) {
    threats.push(Warning { cause: :next_year, drop })
  }

  if threats.is_empty() and thin_margin(contract, now) is some(warning) { threats.push(warning) }
  spec start = warnings.size
  warnings.extend(threats)
  prove if is_one_plan and threats.size > 0 {
    warnings[start].cause != :lost and identical(warnings[start].drop.contract, own)
  }

  (next, last) = (horizon.next_year.now.tallies[at], horizon.year_after_next.now.tallies[at])
  if drop_between(contract, next, last) is some(drop) {
    warnings.push(Warning { cause: :year_after_next, drop })
  }

  warnings
}

// A tier is at risk if it would be lost by making some of the pending switches. Any of the others
// may fall through, so none of them is counted on to make up for it.
fn threats_to(contract: Contract, at: Size, now: Tally, pending: [Switch]) -> List<Warning> {
  proved require every switch in pending { truth.goes_ahead(switch.product, []) }
  claim cover_dangers(result, contract, at, now, pending)
  claim every warning in result { warning.is_threat(contract, at, now, pending) }

  var threats = List<Warning>(), lowest = contract.rate(now)
  for switch in pending {
    invariant covers(threats, contract, now, lowest.units)

    drop = drop_between(contract, now, now.plus(switch.change.tallies[at], 1)) else continue
    threats.push(Warning { cause: :by_one(switch.product.name()), drop })
    if drop.to < lowest { lowest = drop.to }
  }

  if worst_group(contract, at, now, pending) is some(warning) and warning.drop.to < lowest {
    threats.push(warning)
  }

  threats
}

// The ways to lose a tier. There's no share of a category in which nothing is spent.
type Danger = falls_below(Tier) | nothing_spent

fn Danger.is_brought_nearer(self, contract: Contract, change: Tally) -> Bool {
  match (self, contract.basis) {
    (:falls_below(_), :spend) => change.counted < 0
    (:falls_below(tier), :share) =>
      change.counted * hundred_percent < tier.threshold.units * change.whole
    (:nothing_spent, basis) => basis == :share and change.whole < 0
  }
}

// The switches that each bring this danger nearer, by name, and the tally once they're all made.
fn Danger.group(
  self,
  contract: Contract,
  at: Size,
  now: Tally,
  pending: [Switch],
) -> (List<Text>, Tally) {
  proved require every switch in pending { truth.goes_ahead(switch.product, []) }
  claim result.1.counted == now.counted + @counted(contract, at, pending)
  claim result.1.whole == now.whole + @whole(contract, at, pending)

  var names = List<Text>(), after = now
  for switch in pending {
    change = switch.change.tallies[at]
    if not @is_brought_nearer(contract, change) { continue }
    names.push(switch.product.name())
    after = after.plus(change, 1)
  }

  (names, after)
}

// The switches that leave the lowest rate. Changes add up, so no group comes nearer to a danger
// than all of those that each bring it nearer, and no other group has to be tried.
fn worst_group(contract: Contract, at: Size, now: Tally, pending: [Switch]) -> Warning? {
  proved require every switch in pending { truth.goes_ahead(switch.product, []) }
  claim if result is some(warning) { warning.is_group(contract, now) }
  claim every danger in dangers_to(contract) {
    rate_left(result, contract, now) <= danger.rate(contract, at, now, pending)
  }

  dangers = contract.tiers.map(tier => Danger.falls_below(tier)) + [Danger.nothing_spent]
  var worst: Warning? = none
  for index, danger in dangers {
    invariant if worst is some(warning) { warning.is_group(contract, now) }
    invariant every done in dangers[..index] {
      rate_left(worst, contract, now) <= done.rate(contract, at, now, pending)
    }

    (names, after) = danger.group(contract, at, now, pending)
    drop = drop_between(contract, now, after) else continue
    if worst is some(so_far) and so_far.drop.to <= drop.to { continue }
    worst = Warning { cause: :by_several(names), drop }
  }

  worst
}

// The thresholds that this switch would leave only just met, by taking spending from their supplier
// or by thinning a share. Yearly quantities are estimates, so a date that's best on paper may be
// one to keep clear of.
pub fn close_calls(switch: Switch, contracts: [Contract]) -> List<Warning> {
  books = switch.books_with()
  var warnings = List<Warning>()
  for at, contract in contracts {
    (before, after) = (switch.without.tallies[at], books.tallies[at])
    if after.counted >= before.counted and not is_thinner(contract, before, after) { continue }
    if thin_margin(contract, after) is some(warning) { warnings.push(warning) }
  }

  warnings
}

// The same tier is met, with less to spare.
fn is_thinner(contract: Contract, before: Tally, after: Tally) -> Bool {
  tier = contract.tier(after) else return false
  contract.tier(before) == tier and contract.room(tier, after) < contract.room(tier, before)
}

fn thin_margin(contract: Contract, now: Tally) -> Warning? {
  spec moved = now.counted.ceil_div(20)
  claim if result is some(warning) {
    warning.cause is :thin_margin(room)
      and warning.drop.is_close(room, contract, now.counted, now.whole)
  }

  claim if now.counted > 0
      and truth.rate_at(contract, now.counted - moved, now.whole) < rate_on(contract, now) {
    result is not none
  }

  room = contract.room(try contract.tier(now), now)
  if room * close_fraction >= now.counted { return none }
  just_under = Tally { ..now, counted: now.counted - room - 1, rebated: now.rebated - room - 1 }
  Warning { cause: :thin_margin(room), drop: try drop_between(contract, now, just_under) }
}
