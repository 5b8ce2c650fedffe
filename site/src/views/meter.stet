// Where each contract stands against its thresholds.
import ../rules/contract { Contract, Tally, Tier }
import ../rules/money { dollars, hundred_percent, percent }
import ../session
import ./columns
import ./figures { Signed }
import ./words { level }

pub view Meters() {
  <section aria-label="Contracts">
    <h2>"Rebates this year"</h2>
    for at, contract in session.board.contracts key at { <Standing contract={contract} at={at}/> }
    if session.board.contracts.is_empty() {
      <p class="status-line">"There are no contracts yet, so no rebates are counted."</p>
    } else {
      <Legend/>
    }
  </section>
}

view Standing(contract: Contract, at: Size) {
  live before = session.horizon.this_year.before.tallies[at]
  live now = (columns.preview else session.horizon.this_year.now).tallies[at]

  <div class="standing">
    <header>
      <h3>{contract.name.text}</h3>
      <b>{dollars(contract.rebate(@now))}</b>
    </header>
    <Meter contract={contract} before={@before} now={@now} forecast={session.forecast.tallies[at]}/>
    <p class="status-line">
      <span>{status(contract, @now)}</span>
      <span tabindex="0" data-tip="The change since before any switch">
        <Signed amount={contract.rebate(@now) - contract.rebate(@before)}/>
      </span>
    </p>
  </div>
}

fn status(contract: Contract, now: Tally) -> Text {
  if contract.basis == :share and now.whole == 0 { return "Nothing is bought in its category" }
  if contract.tier(now) is some(tier) {
    return "Pays {percent(tier.rate.units)}, with {dollars(contract.room(tier, now))} to spare"
  }

  lowest = contract.tiers[0]
  "{dollars(-contract.room(lowest, now))} short of the {percent(lowest.rate.units)} tier"
}

pub view Meter(contract: Contract, before: Tally, now: Tally, forecast: Tally) {
  live scale = scale_for(contract, [before, now, forecast])
  live has_dropped = contract.rate(now) < contract.rate(before)
  live reading = level(contract, contract.measure(now))
  live labels = labels_for(contract, @scale)

  <div
    class="meter"
    role="img"
    aria-label="{contract.name.text} stands at {@reading}"
    style.--top-row="{@labels.map(label => label.row).max() else 0}"
  >
    <div class="track">
      <div class="was" style.width="{place(contract.measure(before), @scale)}%"></div>
      <div
        class="now"
        class.dropped={@has_dropped}
        class.unmet={contract.tier(now) is none}
        style.width="{place(contract.measure(now), @scale)}%"
      ></div>
    </div>
    for at, label in @labels key at {
      <div
        class="tick"
        class.reached={contract.reaches(label.tier, now)}
        style.left="{label.left}%"
      >
        <span style.--row="{label.row}">{label.text}</span>
      </div>
    }
    <div class="ahead" style.left="{place(contract.measure(forecast), @scale)}%"></div>
  </div>
}

// A tier's rate, over its tick. Rows count upward from 0.
data Label { tier: Tier, text: Text, left: F64, row: Int }

// About how much of the narrowest meter one character takes, in percent.
const character_width = 3.6

// A label goes above any that it would run into, so the rates of close tiers climb like steps.
fn labels_for(contract: Contract, scale: Int) -> List<Label> {
  var labels = List<Label>()
  for tier in contract.tiers {
    (text, left) = (percent(tier.rate.units), place(tier.threshold.units, scale))
    in_the_way = labels.filter(earlier => {
      left - earlier.left < F64(text.size + earlier.text.size + 1) * character_width / 2.0
    })

    row = in_the_way.map(earlier => earlier.row + 1).max() else 0
    labels.push(Label { tier, text, left, row })
  }

  labels
}

// The level at a meter's right end.
fn scale_for(contract: Contract, tallies: [Tally]) -> Int {
  if contract.basis == :share { return hundred_percent }
  levels = tallies.map(tally => tally.counted) + contract.tiers.map(tier => tier.threshold.units)
  highest = levels.max() else 0
  highest + highest / 10 + 1
}

// How far along a meter a level is, in percent.
fn place(units: Int, scale: Int) -> F64 { (F64(units) * 1000.0 / F64(scale)).round() / 10.0 }

pub view Legend() {
  <p class="legend" aria-hidden="true">
    <span><i class="now"></i>"Now"</span>
    <span><i class="was"></i>"Before any switch"</span>
    <span><i class="ahead"></i>"If all goes ahead"</span>
  </p>
}
