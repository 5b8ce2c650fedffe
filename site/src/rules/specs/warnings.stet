// What it takes for the warnings to be true and complete, and two promises that follow from that.
part of warnings

// What a warning says is so.
spec fn Warning.is_true(self, contract: Contract, horizon: Horizon, today: Date) -> Bool {
  (outlook, next_year) = (horizon.this_year, horizon.next_year.year)
  (now, year) = (truth.board(outlook.products), outlook.year)
  match @cause {
    :lost => @drop.is_between(contract, truth.unswitched(now), year, now, year)
    :goes_next_year => @drop.is_between(contract, now, year, now, next_year)
    :goes_year_after_next =>
      @drop.is_between(contract, now, next_year, now, horizon.year_after_next.year)
    :by_one(when, _, _) | :by_several(when, _) =>
      @is_true_risk(contract, horizon.outlook(when), when, today)
    :thin_margin(room) => @drop.is_close(
      room,
      contract,
      truth.all_counted(contract, now, year),
      truth.all_whole(contract, now, year),
    )
  }
}

spec fn Warning.is_true_risk(
  self,
  contract: Contract,
  outlook: Outlook,
  when: When,
  today: Date,
) -> Bool {
  (now, year) = (truth.board(outlook.products), outlook.year)
  match @cause {
    :by_one(said, id, name) => said == when and any product in outlook.products {
      with_it = truth.board_with(outlook.products, id, truth.expected_day(product, today))
      product.id == id
        and product.details.name.text == name
        and truth.goes_ahead(product, [])
        and @drop.is_between(contract, now, year, with_it, year)
    }
    :by_several(said, names) => said == when and any dropped: [Int] {
      are_names_of(names, outlook.products, dropped)
        and @drop.is_between(
          contract,
          now,
          year,
          truth.board_ahead(outlook.products, today, dropped),
          year,
        )
    }
    else => false
  }
}

// These are the names of the pending switches that aren't dropped.
spec fn are_names_of(names: [Text], products: [Product], dropped: [Int]) -> Bool {
  (every it in products {
    if truth.goes_ahead(it, dropped) { names.has(it.details.name.text) }
  })
    and every name in names {
      any it in products {
        truth.goes_ahead(it, dropped) and it.details.name.text == name
      }
    }
}

// The contract has a warning if its rate has fallen, falls in a later year, or would fall if a
// twentieth of its spending went to a rival.
spec fn are_enough(warnings: [Warning], contract: Contract, horizon: Horizon) -> Bool {
  (outlook, next_year) = (horizon.this_year, horizon.next_year.year)
  (now, year) = (truth.board(outlook.products), outlook.year)
  (ours, everyone) = (truth.all_counted(contract, now, year), truth.all_whole(contract, now, year))
  rate = truth.rate(contract, now, year)
  (if rate < truth.rate(contract, truth.unswitched(now), year) {
    any it in warnings { it.cause == :lost and identical(it.drop.contract, contract) }
  })
    and (if truth.rate(contract, now, next_year) < rate {
      any it in warnings {
        it.cause == :goes_next_year and identical(it.drop.contract, contract)
      }
    })
    and (if truth.rate(contract, now, horizon.year_after_next.year)
        < truth.rate(contract, now, next_year) {
          any it in warnings {
            it.cause == :goes_year_after_next and identical(it.drop.contract, contract)
          }
        })
    and (if ours > 0 and truth.rate_at(contract, ours - ours.ceil_div(20), everyone) < rate {
      any it in warnings {
        it.cause is not :lost | :goes_year_after_next and identical(it.drop.contract, contract)
      }
    })
}

// Whichever of the pending switches are made and whichever are dropped, a rate that would fall in
// this outlook's year has a warning that goes as low, for that year or an earlier one.
spec fn cover_risks(
  warnings: [Warning],
  contract: Contract,
  outlook: Outlook,
  when: When,
  today: Date,
) -> Bool {
  every dropped: [Int] {
    rate = truth.rate(contract, truth.board_ahead(outlook.products, today, dropped), outlook.year)
    if rate < truth.rate(contract, truth.board(outlook.products), outlook.year) {
      any it in warnings { it.is_risk_to(contract, when) and it.drop.to.units <= rate }
    }
  }
}

spec fn cover_years(
  warnings: [Warning],
  contract: Contract,
  horizon: Horizon,
  today: Date,
) -> Bool {
  cover_risks(warnings, contract, horizon.this_year, :this_year, today)
    and cover_risks(warnings, contract, horizon.next_year, :next_year, today)
    and cover_risks(warnings, contract, horizon.year_after_next, :year_after_next, today)
}

// It's a risk to this contract, in that year or an earlier one.
spec fn Warning.is_risk_to(self, contract: Contract, latest: When) -> Bool {
  @cause is :by_one(when, _, _) | :by_several(when, _)
    and when.offset <= latest.offset
    and identical(@drop.contract, contract)
}

// Whichever of the pending switches are made and whichever are dropped, a tier that would be lost
// in any of the years has a warning that it's at risk by then.
pub proof fn risk_is_warned(
  horizon: Horizon,
  when: When,
  today: Date,
  dropped: [Int],
  at: Size,
  tier: Tier,
) {
  spec outlook = horizon.outlook(when)

  require at < outlook.contracts.size and outlook.contracts[at].tiers.has(tier) and tier.rate > 0

  spec contract = outlook.contracts[at]
  spec ahead = truth.board_ahead(outlook.products, today, dropped)

  require truth.is_met(contract, tier, truth.board(outlook.products), outlook.year)
  require not truth.is_met(contract, tier, ahead, outlook.year)

  claim if find_warnings(horizon, today) returns warnings {
    any it in warnings { it.is_risk_to(contract, when) and it.drop.to < tier.rate }
  }

  (now, year) = (truth.board(outlook.products), outlook.year)
  rate_follows_tier(
    contract,
    tier,
    truth.all_counted(contract, now, year),
    truth.all_whole(contract, now, year),
  )
  rate_follows_tier(
    contract,
    tier,
    truth.all_counted(contract, ahead, year),
    truth.all_whole(contract, ahead, year),
  )
}

// If the switched cards lower a contract's rate in any of the years, it's lost or going.
pub proof fn loss_is_warned(horizon: Horizon, when: When, today: Date, contract: Contract) {
  spec now = truth.board(horizon.this_year.products)
  spec year = horizon.outlook(when).year

  require any own in horizon.this_year.contracts { identical(own, contract) }
  require truth.rate(contract, now, year) < truth.rate(contract, truth.unswitched(now), year)

  claim if find_warnings(horizon, today) returns warnings {
    any it in warnings {
      it.cause is :lost | :goes_next_year | :goes_year_after_next
        and identical(it.drop.contract, contract)
    }
  }

  years_are_alike(contract, now, year, horizon.this_year.year)
}
