import extra/sortable
import ../moves { Landing }
import ../rules/product { Stage }
import ../session
import ./card { Card }

live columns = Stage.all.map(stage => session.plan.products.filter(it => it.stage == stage))

live board = sortable.board(
  @columns,
  product => product.id,
  product => product.details.name.text,
  on.move: moves.ask(value.id, Landing { stage: Stage.all[value.to.list], before: value.before }),
)

table hint(stage: Stage) -> Str {
  :staying  => "Bought as before"
  :on_trial => "Being tried by clinicians"
  :approved => "Cleared by clinicians"
  :switched => "Counts toward the saving"
}

pub view Board() {
  <div class="board">
    for at, stage in Stage.all key stage {
      <section class="column" data-stage={stage.name}>
        <header>
          <h2>{stage.label}</h2>
          <span class="count">{@columns[at].size}</span>
          <small>{hint(stage)}</small>
        </header>
        <sortable.Column board={@board} index={at} label={stage.label} class="cards">
          view row(product) { <Card product={product}/> }
        </sortable.Column>
      </section>
    }
  </div>
}
