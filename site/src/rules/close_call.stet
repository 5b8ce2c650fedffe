// Tiers that are only just met.
import ./contract { Contract, Tally }
import ./drop { Drop, drop_between, rate_on }
import ./money { Cents }
import ./outlook { Switch }
import ./truth

// The spending that a tier can spare, and what's lost if any more than that moves.
pub data CloseCall { room: Cents, drop: Drop }

// A threshold is close when less than a twentieth of the spending that meets it is spare.
const close_fraction = 20

// It's none unless the contract's tier is close.
pub fn CloseCall.of(contract: Contract, now: Tally) -> CloseCall? {
  spec moved = now.counted.ceil_div(20)
  claim if result is some(call) {
    call.drop.is_close(call.room, contract, now.counted, now.whole)
  }

  claim if now.counted > 0
      and truth.rate_at(contract, now.counted - moved, now.whole) < rate_on(contract, now) {
    result is not none
  }

  room = contract.room(try contract.tier(now), now)
  if room * close_fraction >= now.counted { return none }
  just_under = Tally { ..now, counted: now.counted - room - 1, rebated: now.rebated - room - 1 }
  CloseCall { room, drop: try drop_between(contract, now, just_under) }
}

// The thresholds that this switch would leave only just met, by taking spending from their supplier
// or by thinning a share. Yearly quantities are estimates, so a date that's best on paper may be
// one to keep clear of.
pub fn close_calls(switch: Switch, contracts: [Contract]) -> List<CloseCall> {
  books = switch.books_with()
  var calls = List<CloseCall>()
  for at, contract in contracts {
    (before, after) = (switch.without.tallies[at], books.tallies[at])
    if after.counted >= before.counted and not is_thinner(contract, before, after) { continue }
    if CloseCall.of(contract, after) is some(call) { calls.push(call) }
  }

  calls
}

// The same tier is met, with less to spare.
fn is_thinner(contract: Contract, before: Tally, after: Tally) -> Bool {
  tier = contract.tier(after) else return false
  contract.tier(before) == tier and contract.room(tier, after) < contract.room(tier, before)
}
