import editing { Draft }
import ../popups
import ../rules/details { Quantity }
import ../rules/money { Amount }
import ../rules/product { Product }
import ../rules/product_draft { OfferDraft, ProductDraft }
import ../session
import ./form { FormDialog, NameField }
import ./numbers { Advice, AmountInput, QuantityInput, all_read }

// Edits a product, or adds one if it's given none.
pub view ProductDialog(seen: Product?) {
  var draft = Draft.of(seen.map(it => ProductDraft.of(it.details)) else ProductDraft {})
  var problem: Text? = none

  live suppliers = session.board.suppliers()
  live voids_approval = seen is some(it)
    and session.card_for(it) is some(card)
    and @draft.value() is some(typed)
    and would_void(card, typed)

  fn save(seen: Product?) {
    details = all_read(@draft.value()).finish()
    today = copy session.today
    session.change(board => match seen {
      some(it) => board.revise(it, details)
      none => _ = board.add(details, today)
    })

    popups.close()
  }

  <FormDialog
    class="roomy"
    title={if seen is none { "Add a product" } else { "Edit product" }}
    problem={@problem}
    on.submit={save(seen) catch error { @problem = "{error}" }}
  >
    <div class="fields">
      <label>"Name" <input autofocus placeholder="Exam gloves" value={edit @draft.name}/></label>
      <NameField label="Category" entry={edit @draft.category} known={session.board.categories()}/>
    </div>
    <div class="fields">
      <QuantityField quantity={edit @draft.quantity}/>
      <label>"Unit (optional)" <input placeholder="box" value={edit @draft.unit}/></label>
    </div>
    <div class="fields">
      <NameField label="Current supplier" entry={edit @draft.supplier} known={@suppliers}/>
      <AmountField id="price" label="Current price per unit ($)" amount={edit @draft.price}/>
    </div>
    <fieldset>
      <legend>
        <label>
          <input type="checkbox" checked={edit @draft.offer}/>"A replacement is on offer"
        </label>
      </legend>
      if @draft.offer.is_on() {
        <OfferFields draft={edit @draft.offer} suppliers={@suppliers}/>
      } else {
        <small class="muted">
          "It can't be switched, but its spending counts toward thresholds."
        </small>
      }
    </fieldset>
    if @voids_approval {
      <p class="alert warning" role="status">
        "The approval on record is for another product or replacement. Saving withdraws it, along with any switch."
      </p>
    }
    view buttons() { <button class="primary">"Save product"</button> }
  </FormDialog>
}

view OfferFields(edit draft: Draft<OfferDraft?>, suppliers: [Text]) {
  <div class="fields">
    <NameField label="New supplier" entry={edit @draft.supplier} known={suppliers}/>
    <label>"Replacement item" <input value={edit @draft.item}/></label>
  </div>
  <div class="fields">
    <AmountField id="new-price" label="New price per unit ($)" amount={edit @draft.price}/>
    <AmountField
      id="switching-cost"
      label="Switching cost ($)"
      placeholder="Training, stock written off"
      amount={edit @draft.switching_cost}
    />
  </div>
}

const quantity_advice =
  "Enter a whole number, such as 1,200, with no unit. It can be from 0 to 1,000,000,000."

view QuantityField(edit quantity: Draft<Quantity?>) {
  var is_refused = false

  <label>
    "Yearly quantity"
    <QuantityInput
      id="quantity"
      aria-label="Yearly quantity"
      draft={edit @quantity}
      on.refusal={@is_refused = value}
    />
    if @is_refused { <Advice text={quantity_advice}/> }
  </label>
}

const amount_advice = "Enter dollars and whole cents, such as 8.40, with no $ sign and at most two decimal places. It can be from 0 to 1,000,000,000."

view AmountField(id: HtmlName, label: Str, edit amount: Draft<Amount?>, ...AmountInput) {
  var is_refused = false

  <label>
    {label}
    <AmountInput
      id={id}
      aria-label={label}
      draft={edit @amount}
      on.refusal={@is_refused = value}
      ...
    />
    if @is_refused { <Advice text={amount_advice}/> }
  </label>
}

fn would_void(product: Product, draft: ProductDraft) -> Bool {
  details = draft.finish() catch _ { return false }
  product.would_lose_approval(details)
}
