import icons { Icon }
import extra/sortable
import ../moves
import ../popups
import ../rules/landing { Landing }
import ../rules/product { Stage }
import ../rules/saving { Books }
import ../session
import ./card { Card }

live columns = Stage.all.map(stage => session.board.products.filter(it => it.stage == stage))

live board = sortable.board(
  @columns,
  product => product.id,
  product => product.details.name.text,
  on.move: moves.ask(value.id, Landing { stage: Stage.all[value.to.list], before: value.before }),
)

// The books as they'd be if the card that's being dragged were dropped where it is. It's none
// unless that would change them.
pub live preview: Books? = if @board.planned is some(move)
    and session.switches.first_where(it => it.product.id == move.id) is some(switch) {
  session.horizon.this_year.preview(switch, Stage.all[move.to.list])
} else {
  none
}

table hint(stage: Stage) -> Str {
  :staying  => "Bought as before"
  :on_trial => "Being tried by clinicians"
  :approved => "Cleared by clinicians"
  :switched => "Counts toward the saving"
}

pub view Columns() {
  <div class="board">
    for at, stage in Stage.all key stage {
      <section class="column" data-stage={stage.name}>
        <header>
          <h2>{stage.label}</h2>
          <span class="count">{@columns[at].size}</span>
          <small>{hint(stage)}</small>
        </header>
        <sortable.Column board={@board} index={at} label={stage.label} class="cards">
          view row(product) { <Card product={product}/> }
        </sortable.Column>
      </section>
    }
  </div>
}

// What an empty board shows in place of its columns.
pub view Welcome() {
  <div class="empty welcome">
    <Icon name={icons.package_open}/>
    <h2>"Start with what you buy"</h2>
    <p>
      "Add the products that you might switch, and the rest of what you buy from the same suppliers, since that counts toward their thresholds. Then add your contracts."
    </p>
    <div class="row">
      <button on.click={popups.show(:new_product)}>"Add a product"</button>
      <button on.click={popups.show(:import_products)}>"Import a CSV file"</button>
      <button on.click={popups.show(:contract(none))}>"Add a contract"</button>
    </div>
  </div>
}
