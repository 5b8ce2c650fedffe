part of warnings

spec fn Warning.is_group(
  self,
  contract: Contract,
  at: Int,
  now: Tally,
  pending: [Switch],
  when: When,
) -> Bool {
  any danger in dangers_to(contract) { @is_group_for(danger, contract, at, now, pending, when) }
}

spec fn Warning.is_group_for(
  self,
  danger: Danger,
  contract: Contract,
  at: Int,
  now: Tally,
  pending: [Switch],
  when: When,
) -> Bool {
  ours = now.counted + danger.counted(contract, at, pending)
  everyone = now.whole + danger.whole(contract, at, pending)
  paid_on = now.rebated + danger.rebated(contract, at, pending)
  @cause is :by_several(said, names)
    and said == when
    and names == danger.names(contract, at, pending)
    and identical(@drop.contract, contract)
    and @drop.to < @drop.from
    and @drop.from.units == rate_on(contract, now)
    and @drop.to.units == truth.rate_at(contract, ours, everyone)
    and @drop.cost == rebate_on(contract, now) - truth.rebate_at(contract, ours, everyone, paid_on)
}

spec fn Warning.is_single(
  self,
  contract: Contract,
  now: Tally,
  switch: Switch,
  change: Tally,
  when: When,
) -> Bool {
  (ours, everyone) = (now.counted + change.counted, now.whole + change.whole)
  @cause is :by_one(said, id, name)
    and said == when
    and id == switch.product.id
    and name == switch.product.details.name.text
    and identical(@drop.contract, contract)
    and @drop.to < @drop.from
    and @drop.from.units == rate_on(contract, now)
    and @drop.to.units == truth.rate_at(contract, ours, everyone)
    and @drop.cost
      == rebate_on(contract, now)
        - truth.rebate_at(contract, ours, everyone, now.rebated + change.rebated)
}

spec fn Warning.is_threat(
  self,
  contract: Contract,
  at: Int,
  now: Tally,
  pending: [Switch],
  when: When,
) -> Bool {
  @is_group(contract, at, now, pending, when)
    or any switch in pending { @is_single(contract, now, switch, switch.tally(at), when) }
}

proof fn threats_are_true(
  threats: [Warning],
  at: Size,
  outlook: Outlook,
  pending: [Switch],
  switches: [Switch],
  when: When,
  today: Date,
) {
  require at < outlook.contracts.size
  require outlook.lists(switches, today) and outlook.has_priced_all(switches)
  require is_permutation(pending, switches.filter(it => it.product.is_in_progress()))

  spec contract = outlook.contracts[at]
  spec now = outlook.now.tallies[at]

  require every switch in pending {
    truth.goes_ahead(switch.product, [])
      and outlook.has_priced(switch)
      and switch.on == truth.expected_day(switch.product, today)
  }

  require every warning in threats { warning.is_threat(contract, at, now, pending, when) }

  claim every warning in threats { warning.is_true_risk(contract, outlook, when, today) }

  prove every warning in threats {
    every switch in pending {
      if warning.is_single(contract, now, switch, switch.tally(at), when) {
        warning.is_true_risk(contract, outlook, when, today)
      }
    }
  } by {
    single_is_true(warning, switch, at, outlook, when, today)
  }

  prove every warning in threats {
    every danger in dangers_to(contract) {
      if warning.is_group_for(danger, contract, at, now, pending, when) {
        warning.is_true_risk(contract, outlook, when, today)
      }
    }
  } by {
    group_is_true(warning, danger, at, outlook, pending, switches, when, today)
  }
}

proof fn single_is_true(
  warning: Warning,
  switch: Switch,
  at: Size,
  outlook: Outlook,
  when: When,
  today: Date,
) {
  require at < outlook.contracts.size and outlook.has_priced(switch)
  require truth.goes_ahead(switch.product, [])
    and switch.on == truth.expected_day(switch.product, today)

  spec contract = outlook.contracts[at]
  spec with_it = truth.board_with(outlook.products, switch.product.id, switch.on)
  spec is_single =
    warning.is_single(contract, outlook.now.tallies[at], switch, switch.tally(at), when)

  claim if is_single { warning.is_true_risk(contract, outlook, when, today) }

  unchanged(outlook, switch.product)
  switch_differs(outlook, switch.product, switch.on, switch.change)
  prove if is_single {
    warning.drop.is_between(
      contract,
      truth.board(outlook.products),
      outlook.year,
      with_it,
      outlook.year,
    )
  }
}

// A danger's group is what goes ahead if all the other switches are dropped.
proof fn group_is_true(
  warning: Warning,
  danger: Danger,
  at: Size,
  outlook: Outlook,
  pending: [Switch],
  switches: [Switch],
  when: When,
  today: Date,
) {
  require at < outlook.contracts.size
  require outlook.lists(switches, today) and outlook.has_priced_all(switches)
  require is_permutation(pending, switches.filter(it => it.product.is_in_progress()))

  spec contract = outlook.contracts[at]
  spec dropped = switches.filter(it => not danger.has(contract, at, it)).map(it => it.product.id)

  claim if warning.is_group_for(danger, contract, at, outlook.now.tallies[at], pending, when) {
    warning.is_true_risk(contract, outlook, when, today)
  }

  others_are_dropped(danger, contract, at, switches, dropped)
  group_adds_up(danger, contract, at, pending, switches, dropped)
  group_is_named(danger, contract, at, outlook.products, pending, switches, dropped)
  tally_ahead(switches, outlook.products, today, outlook.contracts, outlook.year, at, dropped)
}

proof fn others_are_dropped(
  danger: Danger,
  contract: Contract,
  at: Int,
  switches: [Switch],
  dropped: [Int],
) {
  require dropped
    == switches.filter(it => not danger.has(contract, at, it)).map(it => it.product.id)
  require every later in 0..switches.size {
    every earlier in 0..later { switches[earlier].product.id != switches[later].product.id }
  }

  claim every it in switches {
    truth.goes_ahead(it.product, dropped) == danger.has(contract, at, it)
  }
}

proof fn group_adds_up(
  danger: Danger,
  contract: Contract,
  at: Int,
  pending: [Switch],
  switches: [Switch],
  dropped: [Int],
) {
  require is_permutation(pending, switches.filter(it => it.product.is_in_progress()))
  require every it in switches {
    truth.goes_ahead(it.product, dropped) == danger.has(contract, at, it)
  }

  claim danger.counted(contract, at, pending) == added_counted(switches, at, dropped)
  claim danger.whole(contract, at, pending) == added_whole(switches, at, dropped)
  claim danger.rebated(contract, at, pending) == added_rebated(switches, at, dropped)

  // Neither their order nor the switches that aren't pending change a sum.
  prove danger.counted(contract, at, pending) == danger.counted(contract, at, switches)
}

proof fn group_is_named(
  danger: Danger,
  contract: Contract,
  at: Int,
  products: [Product],
  pending: [Switch],
  switches: [Switch],
  dropped: [Int],
) {
  spec offered = products.filter(product => product.details.offer is not none)

  require switches.size == offered.size
    and every index, it in switches { identical(it.product, offered[index]) }
  require is_permutation(pending, switches.filter(it => it.product.is_in_progress()))
  require every it in switches {
    truth.goes_ahead(it.product, dropped) == danger.has(contract, at, it)
  }

  claim are_names_of(danger.names(contract, at, pending), products, dropped)

  prove every it in pending {
    any switch in switches { identical(switch, it) }
  }

  prove every it in switches {
    any product in products { identical(product, it.product) }
  }

  prove every product in products {
    if truth.goes_ahead(product, dropped) {
      any it in switches { identical(it.product, product) }
    }
  }

  prove every switch in switches {
    if danger.has(contract, at, switch) {
      any it in pending { identical(it, switch) }
    }
  }
}

spec fn dangers_to(contract: Contract) -> [Danger] {
  contract.tiers.map(tier => Danger.falls_below(tier)) + [Danger.nothing_spent]
}

spec fn Danger.has(self, contract: Contract, at: Int, switch: Switch) -> Bool {
  change = switch.tally(at)
  truth.goes_ahead(switch.product, []) and match self {
    :falls_below(tier) => if contract.basis == :spend {
      change.counted < 0
    } else {
      change.counted * 10_000 < tier.threshold.units * change.whole
    }
    :nothing_spent => contract.basis == :share and change.whole < 0
  }
}

spec fn Danger.counted(self, contract: Contract, at: Int, switches: [Switch]) -> Int {
  switches.sum(it => if @has(contract, at, it) { it.tally(at).counted } else { 0 })
}

spec fn Danger.whole(self, contract: Contract, at: Int, switches: [Switch]) -> Int {
  switches.sum(it => if @has(contract, at, it) { it.tally(at).whole } else { 0 })
}

spec fn Danger.rebated(self, contract: Contract, at: Int, switches: [Switch]) -> Int {
  switches.sum(it => if @has(contract, at, it) { it.tally(at).rebated } else { 0 })
}

spec fn Danger.names(self, contract: Contract, at: Int, switches: [Switch]) -> [Text] {
  switches.filter(it => @has(contract, at, it)).map(it => it.product.details.name.text)
}

// The rate once all of this danger's group are switched.
spec fn Danger.rate(self, contract: Contract, at: Int, now: Tally, switches: [Switch]) -> Int {
  truth.rate_at(
    contract,
    now.counted + @counted(contract, at, switches),
    now.whole + @whole(contract, at, switches),
  )
}

spec fn rate_left(worst: Warning?, contract: Contract, now: Tally) -> Int {
  if worst is some(warning) { warning.drop.to.units } else { rate_on(contract, now) }
}

// If this rate is a fall, one of the warnings goes at least as low.
spec fn covers(warnings: [Warning], contract: Contract, now: Tally, rate: Int) -> Bool {
  rate >= rate_on(contract, now) or any it in warnings { it.drop.to.units <= rate }
}

spec fn cover_dangers(
  warnings: [Warning],
  contract: Contract,
  at: Int,
  now: Tally,
  switches: [Switch],
) -> Bool {
  every danger in dangers_to(contract) {
    covers(warnings, contract, now, danger.rate(contract, at, now, switches))
  }
}

proof fn only_pending_count(
  warnings: [Warning],
  contract: Contract,
  at: Int,
  now: Tally,
  pending: [Switch],
  switches: [Switch],
) {
  require is_permutation(pending, switches.filter(it => it.product.is_in_progress()))
  require cover_dangers(warnings, contract, at, now, pending)

  claim cover_dangers(warnings, contract, at, now, switches)

  prove every danger in dangers_to(contract) {
    danger.counted(contract, at, pending) == danger.counted(contract, at, switches)
      and danger.whole(contract, at, pending) == danger.whole(contract, at, switches)
  }
}

// No choice of switches comes nearer to a danger than its own group does.
proof fn group_is_worst(
  contract: Contract,
  at: Int,
  switches: [Switch],
  dropped: [Int],
  tier: Tier,
) {
  spec below = Danger.falls_below(tier)
  spec counted = added_counted(switches, at, dropped)
  spec whole = added_whole(switches, at, dropped)
  spec share = tier.threshold.units

  claim if contract.basis == :spend { below.counted(contract, at, switches) <= counted }
  claim if contract.basis == :share {
    below.counted(contract, at, switches) * 10_000 - share * below.whole(contract, at, switches)
      <= counted * 10_000 - share * whole
  }

  claim if contract.basis == :share { Danger.nothing_spent.whole(contract, at, switches) <= whole }

  if switches.size > 0 {
    group_is_worst(contract, at, switches[..switches.size - 1], dropped, tier)
  }
}

// Tiers rise, so a contract pays at least a tier's rate just when that tier is met.
proof fn rate_follows_tier(contract: Contract, tier: Tier, ours: Int, everyone: Int) {
  require contract.tiers.has(tier) and tier.rate > 0

  claim truth.meets(contract, tier, ours, everyone)
    == (truth.rate_at(contract, ours, everyone) >= tier.rate.units)
}

proof fn some_danger_is_met(
  contract: Contract,
  at: Int,
  now: Tally,
  switches: [Switch],
  dropped: [Int],
  tier: Tier,
) {
  spec below = Danger.falls_below(tier)
  spec empty = Danger.nothing_spent

  require contract.tiers.has(tier) and tier.rate > 0
  require truth.meets(contract, tier, now.counted, now.whole)
  require not truth.meets(
    contract,
    tier,
    now.counted + added_counted(switches, at, dropped),
    now.whole + added_whole(switches, at, dropped),
  )

  claim tier.rate.units <= rate_on(contract, now)
  claim any danger in dangers_to(contract) {
    danger.rate(contract, at, now, switches) < tier.rate.units
  }

  group_is_worst(contract, at, switches, dropped, tier)
  rate_follows_tier(
    contract,
    tier,
    now.counted + below.counted(contract, at, switches),
    now.whole + below.whole(contract, at, switches),
  )
  rate_follows_tier(
    contract,
    tier,
    now.counted + empty.counted(contract, at, switches),
    now.whole + empty.whole(contract, at, switches),
  )
  prove dangers_to(contract).has(below) and dangers_to(contract).has(empty)
}

// Any choice of switches that lowers the rate misses the first tier that pays more than it leaves.
proof fn some_danger_is_as_low(
  contract: Contract,
  at: Int,
  now: Tally,
  switches: [Switch],
  dropped: [Int],
) {
  spec ours = now.counted + added_counted(switches, at, dropped)
  spec everyone = now.whole + added_whole(switches, at, dropped)
  spec rate = truth.rate_at(contract, ours, everyone)

  claim if rate < rate_on(contract, now) {
    any danger in dangers_to(contract) { danger.rate(contract, at, now, switches) <= rate }
  }

  if rate < rate_on(contract, now)
      and contract.tiers.first_where(it => it.rate.units > rate) is some(tier) {
    some_danger_is_met(contract, at, now, switches, dropped, tier)
  }
}

proof fn risks_are_covered(
  threats: [Warning],
  at: Size,
  outlook: Outlook,
  switches: [Switch],
  when: When,
  today: Date,
) {
  require at < outlook.contracts.size and outlook.lists(switches, today)

  spec contract = outlook.contracts[at]
  spec now = outlook.now.tallies[at]

  require every threat in threats { threat.is_true_risk(contract, outlook, when, today) }
  require cover_dangers(threats, contract, at, now, switches)

  claim cover_risks(threats, contract, outlook, when, today)

  prove every dropped: [Int] {
    ahead = truth.board_ahead(outlook.products, today, dropped)
    covers(threats, contract, now, truth.rate(contract, ahead, outlook.year))
  } by {
    tally_ahead(switches, outlook.products, today, outlook.contracts, outlook.year, at, dropped)
    some_danger_is_as_low(contract, at, now, switches, dropped)
  }
}
