part of warnings

spec fn are_true(warnings: [Warning], contract: Contract, horizon: Horizon, today: Date) -> Bool {
  every warning in warnings {
    identical(warning.drop.contract, contract) and warning.is_true(contract, horizon, today)
  }
}

spec fn Warning.is_by(self, latest: When) -> Bool {
  if @cause is :by_one(when, _, _) | :by_several(when, _) { when.offset <= latest.offset }
}

// A risk is only left out for one that falls as low, and no later.
proof fn later_is_covered(
  shown: [Warning],
  risks: [Warning],
  all: [Warning],
  contract: Contract,
  horizon: Horizon,
  when: When,
  today: Date,
) {
  require identical(
    all,
    shown + risks.filter(risk => not shown.any(earlier => risk.repeats(earlier))),
  )
  require are_true(shown, contract, horizon, today) and every it in shown { it.is_by(when) }
  require every risk in risks {
    risk.is_true_risk(contract, horizon.outlook(when), when, today)
  }

  require cover_risks(risks, contract, horizon.outlook(when), when, today)

  claim are_true(all, contract, horizon, today) and every it in all { it.is_by(when) }
  claim cover_risks(all, contract, horizon.outlook(when), when, today)

  prove every risk in risks {
    any it in all { it.is_risk_to(contract, when) and it.drop.to <= risk.drop.to }
  }
}

// With nothing switched, every year has the same purchases.
proof fn years_are_alike(contract: Contract, board: [Choice], one: Year, other: Year) {
  spec before = truth.unswitched(board)

  claim truth.all_counted(contract, before, one) == truth.all_counted(contract, before, other)
  claim truth.all_whole(contract, before, one) == truth.all_whole(contract, before, other)
}
