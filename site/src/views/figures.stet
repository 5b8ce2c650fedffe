// The small pieces that show money.
import icons { Icon }
import ../rules/losses { Loss }
import ../rules/money { Cents, percent, signed }
import ../rules/saving { Saving }
import ./words { in_year }

pub view Signed(amount: Cents) {
  <span class="signed" class.gain={amount > 0} class.loss={amount < 0}>{signed(amount)}</span>
}

// The three parts that add up to a saving.
pub view Parts(saving: Saving) {
  <dl class="parts">
    <div><dt>"Prices"</dt><dd>{signed(saving.prices)}</dd></div>
    <div><dt>"Rebates"</dt><dd>{signed(saving.rebates)}</dd></div>
    <div><dt>"Switching"</dt><dd>{signed(-saving.switching_costs)}</dd></div>
  </dl>
}

// A saving over some span of time, with its parts.
pub view Span(title: Str, saving: Saving) {
  <div class="span">
    <p>{title}<Signed amount={saving.net()}/></p>
    <Parts saving={saving}/>
  </div>
}

pub view LostTiers(losses: [Loss]) {
  for at, loss in losses key at {
    <p class="flag loses">
      <Icon name={icons.triangle_alert}/>
      "Loses the {percent(loss.drop.from.units)} tier of {loss.drop.contract.name.text}{in_year(loss.when)}"
    </p>
  }
}
