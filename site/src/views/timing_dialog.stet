import time { Date }
import ../moves { Landing }
import ../popups
import ../rules/product { Product }
import ../session
import ./figures { Parts, Signed }
import ./form { FormDialog, Mistake }

// Asks for the date of a switch. With a landing it makes the switch, and otherwise it only redates.
pub view TimingDialog(product: Product, landing: Landing?) {
  var switch_on: Date? = product.expected_on(session.today)
  var problem: Text? = none

  live title = if landing is none {
    "When is {product.name()} switched?"
  } else {
    "Switch {product.name()}"
  }

  fn save() {
    day = @switch_on else fail Mistake("Give the date of the switch.")
    (id, stage, place) = (product.id, product.stage, copy landing)
    session.change(plan => match place {
      some(it) => it.apply(edit plan, id, switch_on: day)
      none => plan.move(id, stage, day)
    })

    popups.close()
  }

  <FormDialog
    title={@title}
    problem={@problem}
    on.submit={save() catch error { @problem = "{error}" }}
  >
    <label>"Date of the switch" <input type="date" autofocus value={edit @switch_on}/></label>
    if @switch_on is some(day) {
      switch = session.outlook.switch(product, day)
      <p class="net"><Signed amount={switch.saving.net()}/></p>
      <Parts saving={switch.saving}/>
    }
    view buttons() {
      <button class="primary">
        if landing is none { "Save date" } else { "Switch" }
      </button>
    }
  </FormDialog>
}
