import editing { Draft }
import icons { Icon }
import locale
import widgets/dialog
import ../popups
import ../rules/board { SignOff, record_approval }
import ../rules/landing { Landing }
import ../rules/mistake { Mistake }
import ../rules/name { Name }
import ../rules/product { Approval, Product, Refusal }
import ../session
import ./form { DateInput, FormDialog }

const date_advice = "Give the date of the approval."

// Shows a product's approval, or asks for one.
pub view ApprovalDialog(seen: Product, landing: Landing?) {
  if seen.approval is some(approval) {
    <Recorded seen={seen} approval={approval}/>
  } else {
    <ApprovalForm seen={seen} landing={landing}/>
  }
}

view Subject(product: Product) {
  if product.details.offer is some(offer) {
    <p class="subject">
      <Icon name={icons.stethoscope}/>
      <span>
        <b>{offer.item.text}</b>" from {offer.supplier.text}, in place of {product.name()}"
      </span>
    </p>
  }
}

view ApprovalForm(seen: Product, landing: Landing?) {
  var approver = ""
  var approved_on = Draft.of(session.today)
  var reference = ""
  var problem: Text? = none

  fn record(seen: Product) {
    by = Name.of(@approver) else fail Refusal.no_approver
    day = @approved_on.value() else fail Mistake(date_advice)
    sign_off = SignOff { by, on: day, reference: @reference.trim() }
    (before, today) = (landing?.before, copy session.today)
    card = session.change(board => record_approval(edit board, seen, sign_off, before, today))
    if landing?.stage == :switched { popups.show(:timing(card, landing)) } else { popups.close() }
  }

  <FormDialog
    title="Record the clinical approval"
    problem={@problem}
    on.submit={record(seen) catch error { @problem = "{error}" }}
  >
    <Subject product={seen}/>
    <label>
      "Approved by"
      <input autofocus placeholder="A clinician or a committee" value={edit @approver}/>
    </label>
    <div class="fields">
      <label>
        "Date of approval" <DateInput day={edit @approved_on} on.refuse={@problem = date_advice}/>
      </label>
      <label>
        "Reference (optional)" <input placeholder="Minute or form number" value={edit @reference}/>
      </label>
    </div>
    view buttons() {
      <button class="primary">"Record approval"</button>
    }
  </FormDialog>
}

view Recorded(seen: Product, approval: Approval) {
  var problem: Text? = none

  live card = session.card_for(seen)

  fn withdraw(seen: Product) {
    session.change(board => board.withdraw_approval(seen))
    popups.close()
  }

  <dialog.Dialog aria-label="Clinical approval" on.close={popups.close()}>
    <form on.submit={popups.close()}>
      <h2>"Clinical approval"</h2>
      <Subject product={seen}/>
      <p class="record">
        "Approved by {approval.by.text} on {locale.date(approval.on)}."
        if not approval.reference.is_empty() { " Reference: {approval.reference}" }
      </p>
      if @problem is some(text) {
        <p class="alert danger" role="alert">{text}</p>
      } else if @card?.approval != approval {
        <p class="alert warning" role="status">
          "Another tab has changed this since you opened it."
        </p>
      } else if @card?.stage.needs_approval == true {
        <small class="muted">"Withdrawing it puts the product back on trial."</small>
      }
      <footer>
        <button
          type="button"
          class="danger"
          on.click={withdraw(seen) catch error { @problem = "{error}" }}
        >
          "Withdraw approval"
        </button>
        <button autofocus>"Close"</button>
      </footer>
    </form>
  </dialog.Dialog>
}
