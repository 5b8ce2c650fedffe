// The warnings and the pairs, beside the board.
import icons { Icon }
import ../rules/money { dollars, percent }
import ../rules/pairs { Pair }
import ../rules/warnings { Warning }
import ../session
import ./figures { Signed }
import ./words { in_year, some_of }

const shown_at_first = 4

pub view Warnings() {
  var limit = shown_at_first

  <section aria-label="Thresholds">
    <h2>"Thresholds"</h2>
    for at, warning in session.warnings[..min(@limit, session.warnings.size)] key at {
      <div class="note warning-note" class.lost={warning.cause == :lost}>
        <Icon
          name={if warning.cause == :lost { icons.trending_down } else { icons.triangle_alert }}
        />
        <div><b>{headline(warning)}</b><p>{explanation(warning)}</p></div>
      </div>
    }
    if session.warnings.is_empty() { <p class="calm">"No threshold is lost, or close to it."</p> }
    <ShowMore hidden={session.warnings.size - @limit} limit={edit @limit}/>
  </section>
}

fn headline(warning: Warning) -> Text {
  verdict = match warning.cause {
    :lost => "is lost"
    :by_one(when, _, _) | :by_several(when, _) => "is at risk{in_year(when)}"
    :goes_next_year => "goes next year"
    :goes_year_after_next => "goes the year after next"
    :thin_margin(_) => "is close"
  }

  "{warning.drop.contract.name.text}: {percent(warning.drop.from.units)} {verdict}"
}

fn explanation(warning: Warning) -> Text {
  drop = warning.drop
  fall = if drop.to == 0 { "nothing" } else { percent(drop.to.units) }

  // A lower rate can still pay more, if more is bought from the supplier.
  less = if drop.cost >= 0 { "{dollars(drop.cost)} less" } else { "{dollars(-drop.cost)} more" }
  match warning.cause {
    :lost => "After the switches so far it pays {fall}, which is {less}."
    :by_one(when, _, product) =>
      "Switch {product} as planned and{in_year(when)} it pays {fall}, which is {less}."
    :by_several(when, products) => "Switch {some_of(products, :conjunction)} as planned and{in_year(when)} it pays {fall}, which is {less}."
    :goes_next_year => "Next year it pays {fall}, which is {less} than this year."
    :goes_year_after_next => "The year after next it pays {fall}, which is {less} than next year."
    :thin_margin(room) =>
      "There's {dollars(room)} to spare. Past that it pays {fall}, which is {less}."
  }
}

pub view Pairs() {
  var limit = shown_at_first

  <section aria-label="Only pay together">
    <h2>"Only pay together"</h2>
    for at, pair in session.pairs[..min(@limit, session.pairs.size)] key at {
      <PairNote pair={pair}/>
    }
    if session.pairs.is_empty() {
      <p class="calm">"There's no such pair on the planned dates."</p>
    }
    <ShowMore hidden={session.pairs.size - @limit} limit={edit @limit}/>
  </section>
}

view PairNote(pair: Pair) {
  <div class="note pair-note">
    <Icon name={icons.link}/>
    <div>
      <b>"{pair.first.name} + {pair.second.name}"</b>
      <dl>
        <div>
          <dt>"{pair.first.name} alone"</dt><dd><Signed amount={pair.first.alone.net()}/></dd>
        </div>
        <div>
          <dt>"{pair.second.name} alone"</dt><dd><Signed amount={pair.second.alone.net()}/></dd>
        </div>
        <div class="both"><dt>"Together"</dt><dd><Signed amount={pair.together.net()}/></dd></div>
      </dl>
      if progress(pair) is some(text) { <p>{text}</p> }
    </div>
  </div>
}

fn progress(pair: Pair) -> Text? {
  match (pair.first.is_made, pair.second.is_made) {
    (true, true) => "Both are switched. Keep them that way."
    (true, false) => "Switch {pair.second.name} to finish the pair."
    (false, true) => "Switch {pair.first.name} to finish the pair."
    (false, false) => none
  }
}

view ShowMore(hidden: Int, edit limit: Int) {
  if hidden > 0 {
    <button class="link" on.click={@limit += 20}>"Show more ({hidden} hidden)"</button>
  }
}
