// The warnings of tiers that the cards on trial or approved put at risk.
part of warnings

// What's at risk in one year, for each contract in turn.
fn risks_in(outlook: Outlook, when: When, today: Date) -> List<List<Warning>> {
  claim result.size == outlook.contracts.size
  claim every at, contract in outlook.contracts {
    every risk in result[at] { risk.is_true_risk(contract, outlook, when, today) }
  }

  claim every at, contract in outlook.contracts {
    cover_risks(result[at], contract, outlook, when, today)
  }

  switches = outlook.switches(today)
  pending = switches.filter(it => it.product.is_in_progress()).sorted_by(it => it.product.id)
  var risks = List<List<Warning>>()
  for at, contract in outlook.contracts {
    threats = threats_to(contract, at, outlook.now.tallies[at], pending, when)
    proof {
      threats_are_true(threats, at, outlook, pending, switches, when, today)
      only_pending_count(threats, contract, at, outlook.now.tallies[at], pending, switches)
      risks_are_covered(threats, at, outlook, switches, when, today)
    }

    risks.push(threats)
  }

  risks
}

// A tier is at risk if it would be lost by making some of the pending switches. Any of the others
// may fall through, so none of them is counted on to make up for it.
fn threats_to(
  contract: Contract,
  at: Size,
  now: Tally,
  pending: [Switch],
  when: When,
) -> List<Warning> {
  proved require every switch in pending { truth.goes_ahead(switch.product, []) }
  claim cover_dangers(result, contract, at, now, pending)
  claim every warning in result { warning.is_threat(contract, at, now, pending, when) }

  var threats = List<Warning>(), lowest = contract.rate(now)
  for switch in pending {
    invariant covers(threats, contract, now, lowest.units)

    drop = drop_between(contract, now, now.plus(switch.change.tallies[at], 1)) else continue
    threats.push(Warning { cause: :by_one(when, switch.product.id, switch.product.name()), drop })
    if drop.to < lowest { lowest = drop.to }
  }

  if worst_group(contract, at, now, pending, when) is some(warning) and warning.drop.to < lowest {
    threats.push(warning)
  }

  threats
}

// The ways to lose a tier. There's no share of a category in which nothing is spent.
type Danger = falls_below(Tier) | nothing_spent

fn Danger.is_brought_nearer(self, contract: Contract, change: Tally) -> Bool {
  match (self, contract.basis) {
    (:falls_below(_), :spend) => change.counted < 0
    (:falls_below(tier), :share) =>
      change.counted * hundred_percent < tier.threshold.units * change.whole
    (:nothing_spent, basis) => basis == :share and change.whole < 0
  }
}

// The switches that each bring this danger nearer, by name, and the tally once they're all made.
fn Danger.group(
  self,
  contract: Contract,
  at: Size,
  now: Tally,
  pending: [Switch],
) -> (List<Text>, Tally) {
  proved require every switch in pending { truth.goes_ahead(switch.product, []) }
  claim result.1.counted == now.counted + @counted(contract, at, pending)
  claim result.1.whole == now.whole + @whole(contract, at, pending)
  claim result.1.rebated == now.rebated + @rebated(contract, at, pending)
  claim result.0 == @names(contract, at, pending)

  var names = List<Text>(), after = now
  for switch in pending {
    change = switch.change.tallies[at]
    if not @is_brought_nearer(contract, change) { continue }
    names.push(switch.product.name())
    after = after.plus(change, 1)
  }

  (names, after)
}

// The switches that leave the lowest rate. Changes add up, so no group comes nearer to a danger
// than all of those that each bring it nearer, and no other group has to be tried.
fn worst_group(
  contract: Contract,
  at: Size,
  now: Tally,
  pending: [Switch],
  when: When,
) -> Warning? {
  proved require every switch in pending { truth.goes_ahead(switch.product, []) }
  claim if result is some(warning) { warning.is_group(contract, at, now, pending, when) }
  claim every danger in dangers_to(contract) {
    rate_left(result, contract, now) <= danger.rate(contract, at, now, pending)
  }

  dangers = contract.tiers.map(tier => Danger.falls_below(tier)) + [Danger.nothing_spent]
  var worst: Warning? = none
  for danger in dangers {
    invariant if worst is some(warning) { warning.is_group(contract, at, now, pending, when) }

    (names, after) = danger.group(contract, at, now, pending)
    drop = drop_between(contract, now, after) else continue
    if worst is some(so_far) and so_far.drop.to <= drop.to { continue }
    worst = Warning { cause: :by_several(when, names), drop }
  }

  worst
}
