// A contract as it's being entered, when any of its parts may be missing.
import ./contract { Basis, Contract, Tier, are_rising, are_shares }
import ./mistake { Mistake }
import ./money { Amount, Percent }
import ./name { Name }

// The id only tells the form's rows apart.
pub data TierDraft { key id: Int, threshold: Amount? = none, rate: Percent? = none }

pub data ContractDraft {
  name: Text = "",
  supplier: Text = "",
  basis: Basis = :spend,
  category: Text = "",
  is_bundled: Bool = false,
  tiers: List<TierDraft> = [TierDraft { id: 0 }],
}

pub fn ContractDraft.of(contract: Contract) -> ContractDraft {
  ContractDraft {
    name: contract.name.text,
    supplier: contract.supplier.text,
    basis: contract.basis,
    category: contract.category?.text else "",
    is_bundled: contract.is_bundled,
    tiers: List.filled_by(contract.tiers.size, id => {
      TierDraft { id, threshold: contract.tiers[id].threshold, rate: contract.tiers[id].rate }
    }),
  }
}

pub fn ContractDraft.finish(self) -> Contract {
  name = Name.of(@name) else fail Mistake("Give the contract a name.")
  supplier = Name.of(@supplier) else fail Mistake("Name the supplier.")
  category = Name.of(@category)
  if @basis == :share and category is none {
    fail Mistake("Name the category that the share is of.")
  }

  tiers = @finished_tiers()
  if tiers.is_empty() { fail Mistake("Give at least one tier.") }
  if @basis == :share and not are_shares(tiers) { fail Mistake("A share can't be over 100%.") }
  if not are_rising(tiers) {
    fail Mistake("Each tier needs its own threshold, and a higher one has to pay more.")
  }

  Contract {
    name,
    supplier,
    basis: @basis,
    category,
    is_bundled: @is_bundled and category is not none,
    tiers,
  }
}

// Tiers may be entered in any order, and a row that's left blank is ignored.
fn ContractDraft.finished_tiers(self) -> List<Tier> {
  var tiers = List<Tier>()
  for tier in @tiers {
    match (tier.threshold, tier.rate) {
      (some(threshold), some(rate)) => tiers.push(Tier { threshold, rate })
      (none, none) => {}
      else => fail Mistake("Each tier needs both a threshold and a rebate.")
    }
  }

  tiers.sort_by(tier => tier.threshold.units)
  tiers
}
