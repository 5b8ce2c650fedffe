// Thresholds that have been lost, or are about to be.
import ./contract { Contract, Tally, Tier }
import ./money { Cents, Percent, hundred_percent }
import ./outlook { Outlook, Switch }

// A contract's rate before and after some change, and how much less it then pays.
pub data Drop { contract: Contract, from: Percent, to: Percent, cost: Cents }

fn drop_between(contract: Contract, before: Tally, after: Tally) -> Drop? {
  claim (result is not none) == (contract.rate(after) < contract.rate(before))

  (from, to) = (contract.rate(before), contract.rate(after))
  if to >= from { return none }
  Drop { contract, from, to, cost: contract.rebate(before) - contract.rebate(after) }
}

// The contracts whose rates are lower with this switch than without it.
pub fn drops_caused(switch: Switch, contracts: [Contract]) -> List<Drop> {
  (before, after) = (switch.without, switch.books_with())
  var drops = List<Drop>()
  for at, contract in contracts {
    if drop_between(contract, before.tallies[at], after.tallies[at]) is some(drop) {
      drops.push(drop)
    }
  }

  drops
}

pub type Cause =
  | lost  // By the switches that have been made.
  | by_one(product: Text)  // If this product, which is on trial or approved, is switched.
  | by_several(products: List<Text>)  // If all of these are, though none of them does it alone.
  | next_year  // Once the switches that have been made count for a whole year.
  | thin_margin(room: Cents)  // If this much more spending moves.

pub data Warning { cause: Cause, drop: Drop }

// A threshold is close when less than a twentieth of the spending that meets it is spare.
const close_fraction = 20

// Lists every contract's warnings, with what's already lost first, and then by what's at stake.
pub fn find_warnings(outlook: Outlook, next_year: Outlook, switches: [Switch]) -> List<Warning> {
  pending = switches.filter(it => it.product.is_in_progress()).sorted_by(it => it.product.id)
  var warnings = List<Warning>()
  for at, contract in outlook.contracts {
    now = outlook.now.tallies[at]
    if drop_between(contract, outlook.before.tallies[at], now) is some(drop) {
      warnings.push(Warning { cause: :lost, drop })
    }

    var threats = threats_to(contract, at, now, pending)
    if drop_between(contract, now, next_year.now.tallies[at]) is some(drop) {
      threats.push(Warning { cause: :next_year, drop })
    }

    if threats.is_empty() and thin_margin(contract, now) is some(warning) { threats.push(warning) }
    warnings.append(threats)
  }

  warnings.sort_by(warning => (warning.cause != :lost, -warning.drop.cost))
  warnings
}

// A tier is at risk if it would be lost by making some of the pending switches. Any of the others
// may fall through, so none of them is counted on to make up for it.
fn threats_to(contract: Contract, at: Size, now: Tally, pending: [Switch]) -> List<Warning> {
  var threats = List<Warning>(), lowest = contract.rate(now)
  for switch in pending {
    drop = drop_between(contract, now, now.plus(switch.change.tallies[at], 1)) else continue
    threats.push(Warning { cause: :by_one(switch.product.name()), drop })
    if drop.to < lowest { lowest = drop.to }
  }

  if worst_group(contract, at, now, pending) is some(warning) and warning.drop.to < lowest {
    threats.push(warning)
  }

  threats
}

// The ways to lose a tier. There's no share of a category in which nothing is spent.
type Danger = falls_below(Tier) | nothing_spent

fn Danger.is_brought_nearer(self, contract: Contract, change: Tally) -> Bool {
  match (self, contract.basis) {
    (:falls_below(_), :spend) => change.counted < 0
    (:falls_below(tier), :share) =>
      change.counted * hundred_percent < tier.threshold.units * change.whole
    (:nothing_spent, basis) => basis == :share and change.whole < 0
  }
}

// The switches that leave the lowest rate. Changes add up, so no group comes nearer to a danger
// than all of those that each bring it nearer, and no other group has to be tried.
fn worst_group(contract: Contract, at: Size, now: Tally, pending: [Switch]) -> Warning? {
  var worst: Warning? = none
  for danger in contract.tiers.map(tier => Danger.falls_below(tier)) + [Danger.nothing_spent] {
    group = pending.filter(it => danger.is_brought_nearer(contract, it.change.tallies[at]))
    var after = now
    for switch in group { after = after.plus(switch.change.tallies[at], 1) }
    drop = drop_between(contract, now, after) else continue
    if worst is some(so_far) and so_far.drop.to <= drop.to { continue }
    worst = Warning { cause: :by_several(group.map(it => Text(it.product.name()))), drop }
  }

  worst
}

// The thresholds that this switch would take spending from, and leave only just met. Yearly
// quantities are estimates, so a date that's best on paper may be one to keep clear of.
pub fn close_calls(switch: Switch, contracts: [Contract]) -> List<Warning> {
  after = switch.books_with()
  var warnings = List<Warning>()
  for at, contract in contracts {
    if switch.change.tallies[at].counted >= 0 { continue }
    if thin_margin(contract, after.tallies[at]) is some(warning) { warnings.push(warning) }
  }

  warnings
}

fn thin_margin(contract: Contract, now: Tally) -> Warning? {
  room = contract.room(try contract.tier(now), now)
  if room * close_fraction >= now.counted { return none }
  just_under = Tally { ..now, counted: now.counted - room - 1, rebated: now.rebated - room - 1 }
  Warning { cause: :thin_margin(room), drop: try drop_between(contract, now, just_under) }
}
