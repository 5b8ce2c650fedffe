import editing { Draft }
import icons { Icon }
import locale
import time { Date }
import ../popups
import ../rules/board { save_date }
import ../rules/close_call { close_calls }
import ../rules/landing { Landing }
import ../rules/losses { tiers_lost }
import ../rules/mistake { Mistake }
import ../rules/money { dollars, percent }
import ../rules/product { Product }
import ../rules/timing { best_from, options }
import ../session
import ./figures { LostTiers, Span }
import ./form { DateInput, FormDialog }
import ./timing_chart { TimingChart }

const date_advice = "Give the date of the switch."

// Asks for the date of a switch. With a landing it makes the switch, and otherwise it only redates.
// Its figures follow the board, and not the product as it was seen.
pub view TimingDialog(seen: Product, landing: Landing?) {
  var switch_on = Draft.of(seen.expected_on(session.today))
  var problem: Text? = none

  live card = session.card_for(seen)
  live all_options = if @card is some(card) { options(session.horizon.this_year, card) } else { [] }
  live title = if landing is none { "Date for {seen.name()}" } else { "Switch {seen.name()}" }

  fn save(seen: Product, landing: Landing?) {
    day = @switch_on.value() else fail Mistake(date_advice)
    if landing is none and seen.stage != :switched and day < session.today {
      fail Mistake("A planned date can't be in the past.")
    }

    session.change(board => save_date(edit board, seen, landing, day))
    popups.close()
  }

  <FormDialog
    class="roomy"
    title={@title}
    problem={@problem}
    on.submit={save(seen, landing) catch error { @problem = "{error}" }}
  >
    <div class="when">
      <label>
        "Date of the switch"
        <DateInput autofocus day={edit @switch_on} on.refuse={@problem = date_advice}/>
      </label>
      if best_from(@all_options, session.today) is some(best) {
        <button type="button" on.click={@switch_on.set(best.day)}>
          "Best for this year: {locale.date(best.day, style: :month_and_day)}"
        </button>
      }
    </div>
    if @card is some(card) {
      <TimingChart
        options={@all_options}
        chosen={@switch_on.value()}
        today={session.today}
        on.choose={@switch_on.set(value)}
      />
      if @switch_on.value() is some(day) { <Consequences product={card} day={day}/> }
    }
    view buttons() {
      <button class="primary">
        if landing is none { "Save date" } else { "Switch" }
      </button>
    }
  </FormDialog>
}

view Consequences(product: Product, day: Date) {
  live this_year = session.horizon.this_year.switch(product, day)
  live three_years = session.horizon.saving_from(product, day)
  live losses = tiers_lost(session.horizon, product, day)

  <div class="consequences">
    <Span title="This contract year" saving={@this_year.saving}/>
    <Span title="Three years in all" saving={@three_years}/>
  </div>
  <LostTiers losses={@losses.filter(it => it.when == :this_year)}/>
  for at, call in close_calls(@this_year, session.board.contracts) key at {
    <p class="flag close">
      <Icon name={icons.gauge}/>
      "Keeps the {percent(call.drop.from.units)} tier of {call.drop.contract.name.text} with only {dollars(call.room)} to spare"
    </p>
  }
  <LostTiers losses={@losses.filter(it => it.when != :this_year)}/>
  if day >= session.horizon.this_year.year.next_starts {
    <small class="muted">
      "That's after this contract year, which still bears the switching cost."
    </small>
  }
}
