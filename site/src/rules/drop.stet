// A fall in a contract's rate, which is what every flag, warning and close call is about.
import ./choice { Choice }
import ./contract { Contract, Tally }
import ./money { Cents, Percent }
import ./saving { rebate_on }
import ./truth
import ./year { Year }

part specs/drop

// A contract's rate before and after some change, and how much less it then pays.
pub data Drop { contract: Contract, from: Percent, to: Percent, cost: Cents }

pub fn drop_between(contract: Contract, before: Tally, after: Tally) -> Drop? {
  claim (result is not none) == (contract.rate(after) < contract.rate(before))
  claim (result is not none) == (rate_on(contract, after) < rate_on(contract, before))
  claim if result is some(drop) { drop.is_from(contract, before, after) }

  (from, to) = (contract.rate(before), contract.rate(after))
  if to >= from { return none }
  Drop { contract, from, to, cost: contract.rebate(before) - contract.rebate(after) }
}
