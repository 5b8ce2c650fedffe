// The small pieces that show money.
import ../rules/money { Cents, signed }
import ../rules/saving { Saving }

pub view Signed(amount: Cents) {
  <span class="signed" class.gain={amount > 0} class.loss={amount < 0}>{signed(amount)}</span>
}

// The three parts that add up to a saving.
pub view Parts(saving: Saving) {
  <dl class="parts">
    <div><dt>"Prices"</dt><dd>{signed(saving.prices)}</dd></div>
    <div><dt>"Rebates"</dt><dd>{signed(saving.rebates)}</dd></div>
    <div><dt>"Switching"</dt><dd>{signed(-saving.switching_costs)}</dd></div>
  </dl>
}
