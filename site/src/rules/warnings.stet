// The warnings beside the board, of tiers that have been lost or are about to be.
import time { Date }
import ./choice { Choice }
import ./close_call { CloseCall }
import ./contract { Contract, Tally, Tier }
import ./drop { Drop, drop_between, rate_on }
import ./horizon { Horizon, When }
import ./money { Cents, hundred_percent }
import ./outlook {
  Outlook, Switch, added_counted, added_rebated, added_whole, switch_differs, tally_ahead,
  unchanged,
}
import ./product { Product }
import ./saving { rebate_on }
import ./truth
import ./year { Year }

part risks, specs/warnings, proofs/warnings, proofs/risks

pub type Cause =
  | lost  // By the switches that have been made.
  // In that year, if this product, which is on trial or approved, is switched.
  | by_one(when: When, id: Int, product: Text)
  // In that year, if all of these are, though none of them does it alone.
  | by_several(when: When, products: List<Text>)
  | goes_next_year            // By the switches that have been made, when more of them count.
  | goes_year_after_next      // Likewise, from next year's rate.
  | thin_margin(room: Cents)  // If this much more spending moves.

pub data Warning { cause: Cause, drop: Drop }

// Lists every contract's warnings, with what's already lost first, and then by what's at stake.
pub fn find_warnings(horizon: Horizon, today: Date) -> List<Warning> {
  spec contracts = horizon.this_year.contracts
  claim every warning in result { warning.is_true(warning.drop.contract, horizon, today) }
  claim every contract in contracts { are_enough(result, contract, horizon) }
  claim every contract in contracts { cover_years(result, contract, horizon, today) }

  this_year = risks_in(horizon.this_year, :this_year, today)
  next_year = risks_in(horizon.next_year, :next_year, today)
  year_after = risks_in(horizon.year_after_next, :year_after_next, today)
  var warnings = List<Warning>()
  for at in 0..horizon.this_year.contracts.size {
    invariant every done in 0..at { are_enough(warnings, contracts[done], horizon) }
    invariant every done in 0..at { cover_years(warnings, contracts[done], horizon, today) }

    first = warnings_for(at, horizon, this_year[at])
    second = with_later(first, next_year[at])
    own = with_later(second, year_after[at])
    proof {
      later_is_covered(first, next_year[at], second, contracts[at], horizon, :next_year, today)
      later_is_covered(second, year_after[at], own, contracts[at], horizon, :year_after_next, today)
    }

    warnings.append(own)
  }

  warnings.sort_by(warning => (warning.cause != :lost, -warning.drop.cost))
  warnings
}

// One contract's warnings, but for the later years' risks. `risks` are this year's.
fn warnings_for(at: Size, horizon: Horizon, risks: [Warning]) -> List<Warning> {
  proved require at < horizon.this_year.contracts.size
  spec own = horizon.this_year.contracts[at]
  claim every today: Date {
    if are_true(risks, own, horizon, today) { are_true(result, own, horizon, today) }
  }

  claim if every risk in risks { risk.is_by(:this_year) } {
    every it in result { it.is_by(:this_year) }
  }

  claim every risk in risks {
    any it in result { identical(it, risk) }
  }

  claim if every risk in risks { risk.is_risk_to(own, :this_year) } {
    are_enough(result, own, horizon)
  }

  (contract, now) = (horizon.this_year.contracts[at], horizon.this_year.now.tallies[at])
  (next, last) = (horizon.next_year.now.tallies[at], horizon.year_after_next.now.tallies[at])
  var warnings = List<Warning>()
  if drop_between(contract, horizon.this_year.before.tallies[at], now) is some(drop) {
    warnings.push(Warning { cause: :lost, drop })
  }

  spec start = warnings.size
  warnings.extend(risks)
  if drop_between(contract, now, next) is some(drop) {
    warnings.push(Warning { cause: :goes_next_year, drop })
  } else if risks.is_empty() and CloseCall.of(contract, now) is some(call) {
    warnings.push(Warning { cause: :thin_margin(call.room), drop: call.drop })
  }

  if drop_between(contract, next, last) is some(drop) {
    warnings.push(Warning { cause: :goes_year_after_next, drop })
  }

  prove if risks.size > 0 { identical(warnings[start], risks[0]) }
  warnings
}

// Adds a later year's risks to one contract's warnings, but for those that say nothing new.
fn with_later(shown: [Warning], risks: [Warning]) -> List<Warning> {
  shown + risks.filter(risk => not shown.any(earlier => risk.repeats(earlier)))
}

// One card's risk only repeats that card's, and a group's repeats any risk that falls as low.
fn Warning.repeats(self, earlier: Warning) -> Bool {
  is_alike = match @cause {
    :by_one(_, id, _) => earlier.cause is :by_one(_, other, _) and other == id
    else => earlier.cause is :by_one(_, _, _) | :by_several(_, _)
  }

  is_alike and earlier.drop.to <= @drop.to
}
