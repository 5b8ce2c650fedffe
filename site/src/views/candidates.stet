// The cards that the best plan considers, each with the buyer's wish for it.
import fields
import extra/data_table { DataTable }
import ../planning
import ../rules/brief { Wish }
import ../rules/money { Cents }
import ../rules/product { Product }
import ../rules/search { Candidate }
import ../session
import ./figures { Signed }

// A card has no effect while there's no plan.
data Row { id: Int, name: Text, stage: Text, is_picked: Bool, effect: Cents? }
Row is fields.Fields

fn row_for(product: Product, cards: [Candidate]) -> Row {
  card = cards.first_where(it => it.product.id == product.id)
  Row {
    id: product.id,
    name: product.name(),
    stage: product.stage.label,
    is_picked: card?.is_picked else false,
    effect: card?.effect,
  }
}

live columns = [
  data_table.column("name", "Product", cell_class: "card-top"),
  data_table.column("stage", "Stage"),
  data_table.column("wish", "Your choice", has_data: false),
  data_table.column("effect", "Change to the total", searchable: false),
]

pub view Candidates(cards: [Candidate], is_stale: Bool) {
  live rows = session.board.products
    .filter(product => planning.brief.considers(product))
    .map(product => row_for(product, cards))
  live table = data_table.table(@rows, row => "{row.id}", @columns, default_sort: "name")

  <DataTable table={@table} label="Cards considered" empty="There are no such cards to switch.">
    view cell(row, field) {
      match field {
        "name" => <b>{row.name}</b>
        "wish" => <WishField id={row.id} name={row.name}/>
        "effect" => if row.effect is some(effect) {
          <span class="effect" aria-busy={is_stale}>
            <small class="muted">
              if row.is_picked { "If dropped " } else { "If added " }
            </small>
            <Signed amount={effect}/>
          </span>
        }
        else => "{@table.cell_text(row, field)}"
      }
    }
  </DataTable>
  <small class="muted">
    "Each change is to the goal's total, if that card alone were added to the plan or dropped from it, even where your choices forbid that."
  </small>
}

view WishField(id: Int, name: Str) {
  live chosen = planning.brief.wishes.get(id) else Wish.open

  <select aria-label="Choice for {name}" value={@chosen} on.change={planning.set_wish(id, value)}>
    for wish in Wish.all key wish { <option value={wish.name}>{wish.label}</option> }
  </select>
}
