import editing { Draft }
import ../popups
import ../rules/board { Problem }
import ../rules/details { Quantity }
import ../rules/mistake { Mistake }
import ../rules/name { Name }
import ../rules/product { Product }
import ../session
import ./form { FormDialog }
import ./numbers { QuantityInput }

pub view SplitDialog(seen: Product) {
  var new_name = ""
  var new_quantity = Draft<Quantity?>.blank()
  var problem: Text? = none

  live wrong_quantity = Problem.not_a_part(seen.details.quantity)

  fn split(seen: Product) {
    name = Name.of(@new_name) else fail Mistake("Give the new card a name.")
    quantity = @new_quantity.value() else fail @wrong_quantity
    session.change(board => board.split(seen, name, quantity))
    popups.close()
  }

  <FormDialog
    title="Split {seen.name()}"
    problem={@problem}
    on.submit={split(seen) catch error { @problem = "{error}" }}
  >
    <label>"New card's name" <input autofocus value={edit @new_name}/></label>
    <label>
      "New card's yearly quantity"
      <QuantityInput
        id="split-quantity"
        draft={edit @new_quantity}
        on.refusal={if value { @problem = "{@wrong_quantity}" }}
      />
    </label>
    <small class="muted">
      "The old card keeps the rest of its {seen.details.quantity.with_commas()} a year. Any switching cost is shared by quantity."
    </small>
    if session.card_for(seen) is some(card) and card.approval is not none {
      <ApprovalWarning product={card}/>
    }
    view buttons() { <button class="primary">"Split product"</button> }
  </FormDialog>
}

view ApprovalWarning(product: Product) {
  <p class="alert warning" role="status">
    "The approval stays with the old card. The new one goes under {product.stage_for_split().label}, and needs its own."
    if product.stage == :switched { " Its share leaves the total until it's switched too." }
  </p>
}
