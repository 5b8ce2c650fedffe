import ../popups
import ../rules/horizon { three_year_saving }
import ../rules/money { signed }
import ../session
import ./columns
import ./figures { Signed }

// The board's total, and the sum that gives it.
pub view Summary() {
  live total = session.board.saving()
  live saving = if columns.preview is some(books) {
    session.horizon.this_year.saving_with(books)
  } else {
    @total
  }

  <section class="summary" class.previewing={columns.preview is not none} aria-label="Savings">
    <dl class="sum">
      <div class="total">
        <dt>
          if columns.preview is none {
            "True saving this contract year"
          } else {
            "If you drop it here"
          }
        </dt>
        <dd><Signed amount={@saving.net()}/></dd>
      </div>
      <div class="part"><dt>"Price changes"</dt><dd>{signed(@saving.prices)}</dd></div>
      <div class="part"><dt>"Rebate changes"</dt><dd>{signed(@saving.rebates)}</dd></div>
      <div class="part"><dt>"Switching costs"</dt><dd>{signed(-@saving.switching_costs)}</dd></div>
    </dl>
    <footer>
      <dl class="outlook">
        <div>
          <dt>"If all that's on trial or approved goes ahead"</dt>
          <dd>{signed(session.horizon.this_year.saving_with(session.forecast).net())}</dd>
        </div>
        <div>
          <dt>"What's switched, over three years"</dt>
          <dd>{signed(three_year_saving(session.board).net())}</dd>
        </div>
      </dl>
      <button class="link" on.click={popups.show(:help)}>"How it's worked out"</button>
    </footer>
  </section>
}
