// What it takes for a list of flags to be right.
part of losses

// Every flag is true, no fall lacks one, and none repeats another.
pub spec fn are_losses(losses: [Loss], horizon: Horizon, from: [Choice], to: [Choice]) -> Bool {
  are_real(losses, horizon, from, to)
    and (every when: When { cover_losses(losses, horizon, when, from, to) })
    and has_no_repeats(losses)
}

spec fn are_real(losses: [Loss], horizon: Horizon, without: [Choice], with_it: [Choice]) -> Bool {
  every loss in losses {
    year = horizon.outlook(loss.when).year
    loss.drop.is_between(loss.drop.contract, without, year, with_it, year)
  }
}

// A rate never falls before a flag says so, or further than one says.
spec fn cover_losses(
  losses: [Loss],
  horizon: Horizon,
  when: When,
  without: [Choice],
  with_it: [Choice],
) -> Bool {
  year = horizon.outlook(when).year
  every contract in horizon.this_year.contracts {
    rate = truth.rate(contract, with_it, year)
    if rate < truth.rate(contract, without, year) {
      any it in losses {
        it.drop.contract == contract and it.when.offset <= when.offset and it.drop.to.units <= rate
      }
    }
  }
}

spec fn has_no_repeats(losses: [Loss]) -> Bool {
  every loss in losses {
    every earlier in losses {
      if earlier.when.offset < loss.when.offset and earlier.drop.contract == loss.drop.contract {
        loss.drop.to < earlier.drop.to
      }
    }
  }
}

// These are the true books of those two boards, in this outlook's year.
spec fn Shift.is_between(self, from: [Choice], to: [Choice], outlook: Outlook) -> Bool {
  @before.are_for(from, outlook.contracts, outlook.year)
    and @after.are_for(to, outlook.contracts, outlook.year)
}
