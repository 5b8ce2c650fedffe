// Thresholds that have been lost, or are about to be.
import ./contract { Contract, Tally }
import ./money { Cents, Percent }
import ./outlook { Outlook, Switch }

// A contract's rate before and after some change, and how much less it then pays.
pub data Drop { contract: Contract, from: Percent, to: Percent, cost: Cents }

fn drop_between(contract: Contract, before: Tally, after: Tally) -> Drop? {
  claim (result is not none) == (contract.rate(after) < contract.rate(before))

  (from, to) = (contract.rate(before), contract.rate(after))
  if to >= from { return none }
  Drop { contract, from, to, cost: contract.rebate(before) - contract.rebate(after) }
}

// The contracts whose rates are lower with this switch than without it.
pub fn drops_caused(switch: Switch, contracts: [Contract]) -> List<Drop> {
  (before, after) = (switch.without, switch.books_with())
  var drops = List<Drop>()
  for at, contract in contracts {
    if drop_between(contract, before.tallies[at], after.tallies[at]) is some(drop) {
      drops.push(drop)
    }
  }

  drops
}

pub type Cause =
  | lost  // By the switches that have been made.
  | by_one(product: Text)  // If this product, which is on trial or approved, is switched.
  | by_several(products: List<Text>)  // If all of these are, though none of them does it alone.
  | next_year  // Once the switches that have been made count for a whole year.
  | thin_margin(room: Cents)  // If this much more spending moves.

pub data Warning { cause: Cause, drop: Drop }

// A threshold is close when less than a twentieth of the spending that meets it is spare.
const close_fraction = 20

// Lists every contract's warnings, with what's already lost first, and then by what's at stake.
pub fn find_warnings(outlook: Outlook, next_year: Outlook, switches: [Switch]) -> List<Warning> {
  pending = switches.filter(it => it.product.is_in_progress()).sorted_by(it => it.product.id)
  var warnings = List<Warning>()
  for at, contract in outlook.contracts {
    now = outlook.now.tallies[at]
    if drop_between(contract, outlook.before.tallies[at], now) is some(drop) {
      warnings.push(Warning { cause: :lost, drop })
    }

    var threats =
      threats_to(contract, now, pending.map(it => (it.product.name(), it.change.tallies[at])))
    if drop_between(contract, now, next_year.now.tallies[at]) is some(drop) {
      threats.push(Warning { cause: :next_year, drop })
    }

    if threats.is_empty() and thin_margin(contract, now) is some(warning) { threats.push(warning) }
    warnings.append(threats)
  }

  warnings.sort_by(warning => (warning.cause != :lost, -warning.drop.cost))
  warnings
}

// Each of `changes` is a product's name, and what its switch would do to this contract's tally.
fn threats_to(contract: Contract, now: Tally, changes: [(Str, Tally)]) -> List<Warning> {
  var threats = List<Warning>(), after_all = now, lowest = contract.rate(now)
  for (name, change) in changes {
    after_all = after_all.plus(change, 1)
    drop = drop_between(contract, now, now.plus(change, 1)) else continue
    threats.push(Warning { cause: :by_one(name), drop })
    if drop.to < lowest { lowest = drop.to }
  }

  if drop_between(contract, now, after_all) is some(drop) and drop.to < lowest {
    involved = changes.filter(
      ((_, change)) => change.counted != 0 or contract.basis == :share and change.whole != 0
    )
    threats.push(Warning { cause: :by_several(involved.map(((name, _)) => Text(name))), drop })
  }

  threats
}

// The thresholds that this switch would take spending from, and leave only just met. Yearly
// quantities are estimates, so a date that's best on paper may be one to keep clear of.
pub fn close_calls(switch: Switch, contracts: [Contract]) -> List<Warning> {
  after = switch.books_with()
  var warnings = List<Warning>()
  for at, contract in contracts {
    if switch.change.tallies[at].counted >= 0 { continue }
    if thin_margin(contract, after.tallies[at]) is some(warning) { warnings.push(warning) }
  }

  warnings
}

fn thin_margin(contract: Contract, now: Tally) -> Warning? {
  room = contract.room(try contract.tier(now), now)
  if room * close_fraction >= now.counted { return none }
  just_under = Tally { ..now, counted: now.counted - room - 1, rebated: now.rebated - room - 1 }
  Warning { cause: :thin_margin(room), drop: try drop_between(contract, now, just_under) }
}
