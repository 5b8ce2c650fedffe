// Thresholds that have been lost, or are about to be.
import time { Date }
import ./choice { Choice }
import ./contract { Contract, Tally, Tier }
import ./horizon { Horizon, When }
import ./money { Cents, Percent, hundred_percent }
import ./outlook {
  Outlook, Switch, added_counted, added_rebated, added_whole, one_switch, switch_differs,
  tally_ahead, unchanged,
}
import ./product { Product }
import ./saving { Books, rebate_on }
import ./truth
import ./year { Year }

part proofs/warnings

// A contract's rate before and after some change, and how much less it then pays.
pub data Drop { contract: Contract, from: Percent, to: Percent, cost: Cents }

// The rate really falls from one board and year to the other, and these are the figures.
spec fn Drop.is_between(
  self,
  contract: Contract,
  before: [Choice],
  year: Year,
  after: [Choice],
  later: Year,
) -> Bool {
  identical(@contract, contract)
    and @to < @from
    and @from.units == truth.rate(contract, before, year)
    and @to.units == truth.rate(contract, after, later)
    and @cost == truth.rebate(contract, before, year) - truth.rebate(contract, after, later)
}

fn drop_between(contract: Contract, before: Tally, after: Tally) -> Drop? {
  claim (result is not none) == (contract.rate(after) < contract.rate(before))
  claim (result is not none) == (rate_on(contract, after) < rate_on(contract, before))
  claim if result is some(drop) { drop.is_from(contract, before, after) }

  (from, to) = (contract.rate(before), contract.rate(after))
  if to >= from { return none }
  Drop { contract, from, to, cost: contract.rebate(before) - contract.rebate(after) }
}

// The contracts whose rates are lower with this switch than without it.
fn drops_caused(outlook: Outlook, switch: Switch) -> List<Drop> {
  spec year = outlook.year
  spec without = truth.board_with(outlook.products, switch.product.id, none)
  spec with_it = truth.board_with(outlook.products, switch.product.id, switch.on)
  claim if outlook.has_priced(switch) {
    every contract in outlook.contracts {
      if truth.rate(contract, with_it, year) < truth.rate(contract, without, year) {
        any drop in result { drop.is_between(contract, without, year, with_it, year) }
      }
    }
  }

  claim if outlook.has_priced(switch) {
    every drop in result { drop.is_between(drop.contract, without, year, with_it, year) }
  }

  (before, after) = (switch.without, switch.books_with())
  prove if outlook.has_priced(switch) { after.are_for(with_it, outlook.contracts, year) } by {
    one_switch(outlook, switch.product, switch.on, switch.change, before, after)
  }

  drops_between(outlook.contracts, before, after)
}

fn drops_between(contracts: [Contract], before: Books, after: Books) -> List<Drop> {
  require before.tallies.size >= contracts.size and after.tallies.size >= contracts.size
  claim every drop in result {
    any at, contract in contracts {
      drop.is_from(contract, before.tallies[at], after.tallies[at])
    }
  }

  claim every at, contract in contracts {
    (was, now) = (before.tallies[at], after.tallies[at])
    if rate_on(contract, now) < rate_on(contract, was) {
      any drop in result { drop.is_from(contract, was, now) }
    }
  }

  var drops = List<Drop>()
  for at, contract in contracts {
    if drop_between(contract, before.tallies[at], after.tallies[at]) is some(drop) {
      drops.push(drop)
    }
  }

  drops
}

// A tier that a switch or a set of them loses, and the year in which it does.
pub data Loss { when: When, drop: Drop }

// What a card and its date dialog flag. A later year's loss is left out if an earlier one for that
// contract falls as low.
pub fn tiers_lost(horizon: Horizon, product: Product, on: Date) -> List<Loss> {
  spec without = truth.board_with(horizon.this_year.products, product.id, none)
  spec with_it = truth.board_with(horizon.this_year.products, product.id, on)
  claim if horizon.this_year.has(product) { are_real(result, horizon, without, with_it) }

  // A rate never falls before a flag says so, or further than one says.
  claim if horizon.this_year.has(product) {
    every when: When { cover_losses(result, horizon, when, without, with_it) }
  }

  claim has_no_repeats(result)

  var losses = List<Loss>()
  for years_done, when in When.all {
    invariant if horizon.this_year.has(product) { are_real(losses, horizon, without, with_it) }
    invariant if horizon.this_year.has(product) {
      every done: When {
        if done.offset < years_done { cover_losses(losses, horizon, done, without, with_it) }
      }
    }

    outlook = horizon.outlook(when)
    drops = drops_caused(outlook, outlook.switch(product, on))
    losses = with_losses(losses, drops, when)
  }

  losses
}

// The same flags, for going from the board as it stands to another.
pub fn tiers_lost_with(horizon: Horizon, board: [Choice]) -> List<Loss> {
  spec now = truth.board(horizon.this_year.products)
  claim are_losses(result, horizon, now, board)

  var losses = List<Loss>()
  for years_done, when in When.all {
    invariant are_real(losses, horizon, now, board)
    invariant every done: When {
      if done.offset < years_done { cover_losses(losses, horizon, done, now, board) }
    }

    outlook = horizon.outlook(when)
    losses = with_losses(losses, drops_with(outlook, board), when)
  }

  losses
}

fn drops_with(outlook: Outlook, board: [Choice]) -> List<Drop> {
  spec year = outlook.year
  spec now = truth.board(outlook.products)
  claim every drop in result { drop.is_between(drop.contract, now, year, board, year) }
  claim every contract in outlook.contracts {
    if truth.rate(contract, board, year) < truth.rate(contract, now, year) {
      any drop in result { drop.is_between(contract, now, year, board, year) }
    }
  }

  drops_between(outlook.contracts, outlook.now, Books.of(board, outlook.contracts, outlook.year))
}

// Adds a later year's drops, but for those that say nothing new.
fn with_losses(earlier: [Loss], drops: [Drop], when: When) -> List<Loss> {
  proved require has_no_repeats(earlier) and every it in earlier { it.when.offset < when.offset }
  claim has_no_repeats(result)
  claim every loss in earlier {
    any it in result { identical(it, loss) }
  }

  claim every loss in result {
    (any it in earlier { identical(it, loss) })
      or loss.when == when and any drop in drops { identical(drop, loss.drop) }
  }

  claim every drop in drops {
    any it in result {
      it.drop.contract == drop.contract and it.when.offset <= when.offset and it.drop.to <= drop.to
    }
  }

  earlier
    + drops
      .filter(
        drop => not earlier.any(it => it.drop.contract == drop.contract and it.drop.to <= drop.to)
      )
      .map(drop => Loss { when, drop })
}

// Every flag is true, no fall lacks one, and none repeats another.
pub spec fn are_losses(losses: [Loss], horizon: Horizon, from: [Choice], to: [Choice]) -> Bool {
  are_real(losses, horizon, from, to)
    and (every when: When { cover_losses(losses, horizon, when, from, to) })
    and has_no_repeats(losses)
}

spec fn are_real(losses: [Loss], horizon: Horizon, without: [Choice], with_it: [Choice]) -> Bool {
  every loss in losses {
    year = horizon.outlook(loss.when).year
    loss.drop.is_between(loss.drop.contract, without, year, with_it, year)
  }
}

spec fn cover_losses(
  losses: [Loss],
  horizon: Horizon,
  when: When,
  without: [Choice],
  with_it: [Choice],
) -> Bool {
  year = horizon.outlook(when).year
  every contract in horizon.this_year.contracts {
    rate = truth.rate(contract, with_it, year)
    if rate < truth.rate(contract, without, year) {
      any it in losses {
        it.drop.contract == contract and it.when.offset <= when.offset and it.drop.to.units <= rate
      }
    }
  }
}

spec fn has_no_repeats(losses: [Loss]) -> Bool {
  every loss in losses {
    every earlier in losses {
      if earlier.when.offset < loss.when.offset and earlier.drop.contract == loss.drop.contract {
        loss.drop.to < earlier.drop.to
      }
    }
  }
}

pub type Cause =
  | lost  // By the switches that have been made.
  // In that year, if this product, which is on trial or approved, is switched.
  | by_one(when: When, id: Int, product: Text)
  // In that year, if all of these are, though none of them does it alone.
  | by_several(when: When, products: List<Text>)
  | next_year                 // By the switches that have been made, when more of them count.
  | year_after_next           // Likewise, from next year's rate.
  | thin_margin(room: Cents)  // If this much more spending moves.

pub data Warning { cause: Cause, drop: Drop }

// A threshold is close when less than a twentieth of the spending that meets it is spare.
const close_fraction = 20

// What a warning says is so.
spec fn Warning.is_true(self, contract: Contract, horizon: Horizon, today: Date) -> Bool {
  (outlook, next_year) = (horizon.this_year, horizon.next_year.year)
  (now, year) = (truth.board(outlook.products), outlook.year)
  match @cause {
    :lost => @drop.is_between(contract, truth.unswitched(now), year, now, year)
    :next_year => @drop.is_between(contract, now, year, now, next_year)
    :year_after_next =>
      @drop.is_between(contract, now, next_year, now, horizon.year_after_next.year)
    :by_one(when, _, _) | :by_several(when, _) =>
      @is_true_risk(contract, horizon.outlook(when), when, today)
    :thin_margin(room) => @drop.is_close(
      room,
      contract,
      truth.all_counted(contract, now, year),
      truth.all_whole(contract, now, year),
    )
  }
}

spec fn Warning.is_true_risk(
  self,
  contract: Contract,
  outlook: Outlook,
  when: When,
  today: Date,
) -> Bool {
  (now, year) = (truth.board(outlook.products), outlook.year)
  match @cause {
    :by_one(said, id, name) => said == when and any product in outlook.products {
      with_it = truth.board_with(outlook.products, id, truth.expected_day(product, today))
      product.id == id
        and product.details.name.text == name
        and truth.goes_ahead(product, [])
        and @drop.is_between(contract, now, year, with_it, year)
    }
    :by_several(said, names) => said == when and any dropped: [Int] {
      are_names_of(names, outlook.products, dropped)
        and @drop.is_between(
          contract,
          now,
          year,
          truth.board_ahead(outlook.products, today, dropped),
          year,
        )
    }
    else => false
  }
}

// These are the names of the pending switches that aren't dropped.
spec fn are_names_of(names: [Text], products: [Product], dropped: [Int]) -> Bool {
  (every it in products {
    if truth.goes_ahead(it, dropped) { names.has(it.details.name.text) }
  })
    and every name in names {
      any it in products {
        truth.goes_ahead(it, dropped) and it.details.name.text == name
      }
    }
}

// The rate is kept if `room` goes to a rival, and falls with one cent more.
spec fn Drop.is_close(self, room: Cents, contract: Contract, ours: Int, everyone: Int) -> Bool {
  identical(@contract, contract)
    and 0 <= room * 20 < ours
    and @from.units == truth.rate_at(contract, ours, everyone)
    and @from.units == truth.rate_at(contract, ours - room, everyone)
    and @to.units == truth.rate_at(contract, ours - room - 1, everyone)
    and @to < @from
}

// The contract has a warning if its rate has fallen, falls in a later year, or would fall if a
// twentieth of its spending went to a rival.
spec fn are_enough(warnings: [Warning], contract: Contract, horizon: Horizon) -> Bool {
  (outlook, next_year) = (horizon.this_year, horizon.next_year.year)
  (now, year) = (truth.board(outlook.products), outlook.year)
  (ours, everyone) = (truth.all_counted(contract, now, year), truth.all_whole(contract, now, year))
  rate = truth.rate(contract, now, year)
  (if rate < truth.rate(contract, truth.unswitched(now), year) {
    any it in warnings { it.cause == :lost and identical(it.drop.contract, contract) }
  })
    and (if truth.rate(contract, now, next_year) < rate {
      any it in warnings {
        it.cause == :next_year and identical(it.drop.contract, contract)
      }
    })
    and (if truth.rate(contract, now, horizon.year_after_next.year)
        < truth.rate(contract, now, next_year) {
          any it in warnings {
            it.cause == :year_after_next and identical(it.drop.contract, contract)
          }
        })
    and (if ours > 0 and truth.rate_at(contract, ours - ours.ceil_div(20), everyone) < rate {
      any it in warnings {
        it.cause is not :lost | :year_after_next and identical(it.drop.contract, contract)
      }
    })
}

// Whichever of the pending switches are made and whichever are dropped, a rate that would fall in
// this outlook's year has a warning that goes as low, for that year or an earlier one.
spec fn cover_risks(
  warnings: [Warning],
  contract: Contract,
  outlook: Outlook,
  when: When,
  today: Date,
) -> Bool {
  every dropped: [Int] {
    rate = truth.rate(contract, truth.board_ahead(outlook.products, today, dropped), outlook.year)
    if rate < truth.rate(contract, truth.board(outlook.products), outlook.year) {
      any it in warnings { it.is_risk_to(contract, when) and it.drop.to.units <= rate }
    }
  }
}

spec fn cover_years(
  warnings: [Warning],
  contract: Contract,
  horizon: Horizon,
  today: Date,
) -> Bool {
  cover_risks(warnings, contract, horizon.this_year, :this_year, today)
    and cover_risks(warnings, contract, horizon.next_year, :next_year, today)
    and cover_risks(warnings, contract, horizon.year_after_next, :year_after_next, today)
}

// It's a risk to this contract, in that year or an earlier one.
spec fn Warning.is_risk_to(self, contract: Contract, latest: When) -> Bool {
  @cause is :by_one(when, _, _) | :by_several(when, _)
    and when.offset <= latest.offset
    and identical(@drop.contract, contract)
}

// Lists every contract's warnings, with what's already lost first, and then by what's at stake.
pub fn find_warnings(horizon: Horizon, today: Date) -> List<Warning> {
  spec contracts = horizon.this_year.contracts
  claim every warning in result { warning.is_true(warning.drop.contract, horizon, today) }
  claim every contract in contracts { are_enough(result, contract, horizon) }
  claim every contract in contracts { cover_years(result, contract, horizon, today) }

  this_year = risks_in(horizon.this_year, :this_year, today)
  next_year = risks_in(horizon.next_year, :next_year, today)
  year_after = risks_in(horizon.year_after_next, :year_after_next, today)
  var warnings = List<Warning>()
  for at in 0..horizon.this_year.contracts.size {
    invariant every done in 0..at { are_enough(warnings, contracts[done], horizon) }
    invariant every done in 0..at { cover_years(warnings, contracts[done], horizon, today) }

    first = warnings_for(at, horizon, this_year[at])
    second = with_later(first, next_year[at])
    own = with_later(second, year_after[at])
    proof {
      later_is_covered(first, next_year[at], second, contracts[at], horizon, :next_year, today)
      later_is_covered(second, year_after[at], own, contracts[at], horizon, :year_after_next, today)
    }

    warnings.append(own)
  }

  warnings.sort_by(warning => (warning.cause != :lost, -warning.drop.cost))
  warnings
}

// Whichever of the pending switches are made and whichever are dropped, a tier that would be lost
// in any of the years has a warning that it's at risk by then.
pub proof fn risk_is_warned(
  horizon: Horizon,
  when: When,
  today: Date,
  dropped: [Int],
  at: Size,
  tier: Tier,
) {
  spec outlook = horizon.outlook(when)

  require at < outlook.contracts.size and outlook.contracts[at].tiers.has(tier) and tier.rate > 0

  spec contract = outlook.contracts[at]
  spec ahead = truth.board_ahead(outlook.products, today, dropped)

  require truth.is_met(contract, tier, truth.board(outlook.products), outlook.year)
  require not truth.is_met(contract, tier, ahead, outlook.year)

  claim if find_warnings(horizon, today) returns warnings {
    any it in warnings { it.is_risk_to(contract, when) and it.drop.to < tier.rate }
  }

  (now, year) = (truth.board(outlook.products), outlook.year)
  rate_follows_tier(
    contract,
    tier,
    truth.all_counted(contract, now, year),
    truth.all_whole(contract, now, year),
  )
  rate_follows_tier(
    contract,
    tier,
    truth.all_counted(contract, ahead, year),
    truth.all_whole(contract, ahead, year),
  )
}

// If the switched cards lower a contract's rate in any of the years, it's lost or going.
pub proof fn loss_is_warned(horizon: Horizon, when: When, today: Date, contract: Contract) {
  spec now = truth.board(horizon.this_year.products)
  spec year = horizon.outlook(when).year

  require any own in horizon.this_year.contracts { identical(own, contract) }
  require truth.rate(contract, now, year) < truth.rate(contract, truth.unswitched(now), year)

  claim if find_warnings(horizon, today) returns warnings {
    any it in warnings {
      it.cause is :lost | :next_year | :year_after_next and identical(it.drop.contract, contract)
    }
  }

  years_are_alike(contract, now, year, horizon.this_year.year)
}

// One contract's warnings, but for the later years' risks. `risks` are this year's.
fn warnings_for(at: Size, horizon: Horizon, risks: [Warning]) -> List<Warning> {
  proved require at < horizon.this_year.contracts.size
  spec own = horizon.this_year.contracts[at]
  claim every today: Date {
    if are_true(risks, own, horizon, today) { are_true(result, own, horizon, today) }
  }

  claim if every risk in risks { risk.is_by(:this_year) } {
    every it in result { it.is_by(:this_year) }
  }

  claim every risk in risks {
    any it in result { identical(it, risk) }
  }

  claim if every risk in risks { risk.is_risk_to(own, :this_year) } {
    are_enough(result, own, horizon)
  }

  (contract, now) = (horizon.this_year.contracts[at], horizon.this_year.now.tallies[at])
  (next, last) = (horizon.next_year.now.tallies[at], horizon.year_after_next.now.tallies[at])
  var warnings = List<Warning>()
  if drop_between(contract, horizon.this_year.before.tallies[at], now) is some(drop) {
    warnings.push(Warning { cause: :lost, drop })
  }

  spec start = warnings.size
  warnings.extend(risks)
  if drop_between(contract, now, next) is some(drop) {
    warnings.push(Warning { cause: :next_year, drop })
  } else if risks.is_empty() and thin_margin(contract, now) is some(warning) {
    warnings.push(warning)
  }

  if drop_between(contract, next, last) is some(drop) {
    warnings.push(Warning { cause: :year_after_next, drop })
  }

  prove if risks.size > 0 { identical(warnings[start], risks[0]) }
  warnings
}

// Adds a later year's risks to one contract's warnings, but for those that say nothing new.
fn with_later(shown: [Warning], risks: [Warning]) -> List<Warning> {
  shown + risks.filter(risk => not shown.any(earlier => risk.repeats(earlier)))
}

// One card's risk only repeats that card's, and a group's repeats any risk that falls as low.
fn Warning.repeats(self, earlier: Warning) -> Bool {
  is_alike = match @cause {
    :by_one(_, id, _) => earlier.cause is :by_one(_, other, _) and other == id
    else => earlier.cause is :by_one(_, _, _) | :by_several(_, _)
  }

  is_alike and earlier.drop.to <= @drop.to
}

// What's at risk in one year, for each contract in turn.
fn risks_in(outlook: Outlook, when: When, today: Date) -> List<List<Warning>> {
  claim result.size == outlook.contracts.size
  claim every at, contract in outlook.contracts {
    every risk in result[at] { risk.is_true_risk(contract, outlook, when, today) }
  }

  claim every at, contract in outlook.contracts {
    cover_risks(result[at], contract, outlook, when, today)
  }

  switches = outlook.switches(today)
  pending = switches.filter(it => it.product.is_in_progress()).sorted_by(it => it.product.id)
  var risks = List<List<Warning>>()
  for at, contract in outlook.contracts {
    threats = threats_to(contract, at, outlook.now.tallies[at], pending, when)
    proof {
      threats_are_true(threats, at, outlook, pending, switches, when, today)
      only_pending_count(threats, contract, at, outlook.now.tallies[at], pending, switches)
      risks_are_covered(threats, at, outlook, switches, when, today)
    }

    risks.push(threats)
  }

  risks
}

// A tier is at risk if it would be lost by making some of the pending switches. Any of the others
// may fall through, so none of them is counted on to make up for it.
fn threats_to(
  contract: Contract,
  at: Size,
  now: Tally,
  pending: [Switch],
  when: When,
) -> List<Warning> {
  proved require every switch in pending { truth.goes_ahead(switch.product, []) }
  claim cover_dangers(result, contract, at, now, pending)
  claim every warning in result { warning.is_threat(contract, at, now, pending, when) }

  var threats = List<Warning>(), lowest = contract.rate(now)
  for switch in pending {
    invariant covers(threats, contract, now, lowest.units)

    drop = drop_between(contract, now, now.plus(switch.change.tallies[at], 1)) else continue
    threats.push(Warning { cause: :by_one(when, switch.product.id, switch.product.name()), drop })
    if drop.to < lowest { lowest = drop.to }
  }

  if worst_group(contract, at, now, pending, when) is some(warning) and warning.drop.to < lowest {
    threats.push(warning)
  }

  threats
}

// The ways to lose a tier. There's no share of a category in which nothing is spent.
type Danger = falls_below(Tier) | nothing_spent

fn Danger.is_brought_nearer(self, contract: Contract, change: Tally) -> Bool {
  match (self, contract.basis) {
    (:falls_below(_), :spend) => change.counted < 0
    (:falls_below(tier), :share) =>
      change.counted * hundred_percent < tier.threshold.units * change.whole
    (:nothing_spent, basis) => basis == :share and change.whole < 0
  }
}

// The switches that each bring this danger nearer, by name, and the tally once they're all made.
fn Danger.group(
  self,
  contract: Contract,
  at: Size,
  now: Tally,
  pending: [Switch],
) -> (List<Text>, Tally) {
  proved require every switch in pending { truth.goes_ahead(switch.product, []) }
  claim result.1.counted == now.counted + @counted(contract, at, pending)
  claim result.1.whole == now.whole + @whole(contract, at, pending)
  claim result.1.rebated == now.rebated + @rebated(contract, at, pending)
  claim result.0 == @names(contract, at, pending)

  var names = List<Text>(), after = now
  for switch in pending {
    change = switch.change.tallies[at]
    if not @is_brought_nearer(contract, change) { continue }
    names.push(switch.product.name())
    after = after.plus(change, 1)
  }

  (names, after)
}

// The switches that leave the lowest rate. Changes add up, so no group comes nearer to a danger
// than all of those that each bring it nearer, and no other group has to be tried.
fn worst_group(
  contract: Contract,
  at: Size,
  now: Tally,
  pending: [Switch],
  when: When,
) -> Warning? {
  proved require every switch in pending { truth.goes_ahead(switch.product, []) }
  claim if result is some(warning) { warning.is_group(contract, at, now, pending, when) }
  claim every danger in dangers_to(contract) {
    rate_left(result, contract, now) <= danger.rate(contract, at, now, pending)
  }

  dangers = contract.tiers.map(tier => Danger.falls_below(tier)) + [Danger.nothing_spent]
  var worst: Warning? = none
  for danger in dangers {
    invariant if worst is some(warning) { warning.is_group(contract, at, now, pending, when) }

    (names, after) = danger.group(contract, at, now, pending)
    drop = drop_between(contract, now, after) else continue
    if worst is some(so_far) and so_far.drop.to <= drop.to { continue }
    worst = Warning { cause: :by_several(when, names), drop }
  }

  worst
}

// The thresholds that this switch would leave only just met, by taking spending from their supplier
// or by thinning a share. Yearly quantities are estimates, so a date that's best on paper may be
// one to keep clear of.
pub fn close_calls(switch: Switch, contracts: [Contract]) -> List<Warning> {
  books = switch.books_with()
  var warnings = List<Warning>()
  for at, contract in contracts {
    (before, after) = (switch.without.tallies[at], books.tallies[at])
    if after.counted >= before.counted and not is_thinner(contract, before, after) { continue }
    if thin_margin(contract, after) is some(warning) { warnings.push(warning) }
  }

  warnings
}

// The same tier is met, with less to spare.
fn is_thinner(contract: Contract, before: Tally, after: Tally) -> Bool {
  tier = contract.tier(after) else return false
  contract.tier(before) == tier and contract.room(tier, after) < contract.room(tier, before)
}

fn thin_margin(contract: Contract, now: Tally) -> Warning? {
  spec moved = now.counted.ceil_div(20)
  claim if result is some(warning) {
    warning.cause is :thin_margin(room)
      and warning.drop.is_close(room, contract, now.counted, now.whole)
  }

  claim if now.counted > 0
      and truth.rate_at(contract, now.counted - moved, now.whole) < rate_on(contract, now) {
    result is not none
  }

  room = contract.room(try contract.tier(now), now)
  if room * close_fraction >= now.counted { return none }
  just_under = Tally { ..now, counted: now.counted - room - 1, rebated: now.rebated - room - 1 }
  Warning { cause: :thin_margin(room), drop: try drop_between(contract, now, just_under) }
}
