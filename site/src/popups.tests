import json
import test_tabs { BrowserTab, css, open_tab }
import ./rules/details { Details }
import ./rules/helpers { approval_of, day, plan_of, supply }
import ./rules/name { named }
import ./rules/plan { Plan }
import ./testing/boards { clinic, open_clinic }
import ./testing/steps { alerts, cards, pick }

with test_tabs

const changed = "Another tab has changed this since you opened it. Cancel, and open it again."
const gone = "That has been removed, perhaps in another tab."

test "an edit is kept, and refused, if another tab renames its product" {
  (tab, other) = (open_tab("/"), open_tab("/"))
  pick(tab, "Saline flushes", "Edit")
  tab.type("New price per unit ($)", "9.00")
  pick(other, "Saline flushes", "Edit")
  other.type("Name", "Saline flushes 10 mL")
  other.click("Save product")
  expect tab.value("New price per unit ($)") == "9.00"

  tab.click("Save product")
  expect alerts(tab) == [changed] and tab.value("New price per unit ($)") == "9.00"
  expect other.texts(css("#product-2 :is(h3, .route)"))
    == ["Saline flushes 10 mL", "Corvane $13.20 → Lumen $10.10"]
}

test "an approval is kept, and refused, if another tab removes its product, and stays closed" {
  (tab, other) = (open_tab("/"), open_tab("/"))
  pick(tab, "IV start kits", "Move to Approved")
  tab.type("Approved by", "Infusion committee")
  pick(other, "IV start kits", "Remove")
  expect tab.count(css("dialog")) == 1
  tab.click("Record approval")
  expect alerts(tab) == [gone] and tab.value("Approved by") == "Infusion committee"

  tab.click("Cancel")
  other.click("Undo")
  for each_tab in [tab, other] {
    expect cards(each_tab, "on_trial").has("IV start kits") and each_tab.count(css("dialog")) == 0
    expect each_tab.count(css("#product-7 .approval")) == 0
  }
}

// Each form that's about one product on the clinic's board, and something to type in it.
table Form | product: Str | save: Str         | field: Str               | text: Str {
  details  | "Pumps"      | "Save product"    | "New price per unit ($)" | "9.00"
  date     | "Gloves"     | "Save date"       | "Date of the switch"     | "2027-05-01"
  switch   | "Gloves"     | "Switch"          | "Date of the switch"     | "2027-05-01"
  approval | "Pumps"      | "Record approval" | "Approved by"            | "Infusion committee"
  split    | "Pumps"      | "Split product"   | "New card's name"        | "Pumps East"
}

fn Form.fill_in(self, tab: BrowserTab) {
  match self {
    :details => pick(tab, @product, "Edit")
    :date => tab.click("Change the date for {@product}")
    :switch => pick(tab, @product, "Move to Switched")
    :approval => pick(tab, @product, "Move to Approved")
    :split => {
      pick(tab, @product, "Split")
      tab.type("New card's yearly quantity", "100")
    }
  }

  tab.type(@field, @text)
}

// What another tab may do to that product.
type Change = rename | recapitalize | remove | open_another_board | reprice | redate | switch

fn Change.apply(self, edit plan: Plan, name: Str) {
  card = copy (plan.product_named(named(name)) else panic("it's on the board"))
  (id, was) = (card.id, card.details)
  match self {
    :rename => plan.revise(id, was, Details { ..was, name: named("{name} XL") })
    :recapitalize => plan.revise(id, was, Details { ..was, name: named(name.upper_ascii()) })
    :remove => plan.remove(id)
    :open_another_board => plan = plan_of([supply("Gowns", 5, 2, 3), supply("Caps", 5, 2, 3)], [])
    :reprice => plan.revise(id, was, Details { ..was, price: 30 })
    :redate => plan.redate(id, day("2027-09-01"))
    :switch => {
      if card.approval is none { plan.approve(id, approval_of(was), day("2027-03-01")) }
      plan.move(id, :switched, day("2027-09-01"))
    }
  }
}

table refusal(form: Form, change: Change) -> Str? {
  _                  | :remove            => gone
  _                  | :rename or :recapitalize or :open_another_board => changed
  :details or :split | :reprice           => changed
  :date or :switch   | :redate or :switch => changed
  :approval          | :switch            => "This product already has an approval."
  else                                    => none
}

// The form's text, as the board now has it.
fn Form.saved_in(self, plan: Plan) -> Text? {
  card = try plan.product_named(named(@product))
  match self {
    :details => card.details.offer?.price.text()
    :date | :switch => "{card.switch_on}"
    :approval => card.approval?.by.text
    :split => plan.product_named(named(@text))?.name()
  }
}

test "whatever another tab does to its product, a form saves what was typed, or keeps it and says why" {
  set_time_limit(300s)
  tab = open_clinic()
  for form in Form.all {
    for change in Change.all {
      var plan = clinic()
      tab.store(:local, "plan", json.encode(plan))
      form.fill_in(tab)
      change.apply(edit plan, form.product)
      tab.store(:local, "plan", json.encode(plan))
      expect tab.value(form.field) == form.text

      tab.click(form.save)
      saved = json.decode<Plan>(tab.stored(:local, "plan") else "")
      if refusal(form, change) is some(reason) {
        expect alerts(tab) == [reason] and tab.value(form.field) == form.text and saved == plan
        tab.click("Cancel")
      } else {
        expect form.saved_in(saved) == form.text
        (theirs, now) =
          (plan.product_named(named(form.product)), saved.product_named(named(form.product)))
        expect if change == :reprice {
          now?.details == theirs?.details
        } else {
          now?.switch_on == theirs?.switch_on
        }
      }

      // It stays closed, even when its product is as it was.
      tab.store(:local, "plan", json.encode(clinic()))
      expect tab.count(css("dialog")) == 0
    }
  }
}

test "an approval on show isn't withdrawn once another tab has changed it, or renamed or removed its card" {
  tab = open_clinic()
  var (renamed, removed, approved_again) = (clinic(), clinic(), clinic())
  Change.recapitalize.apply(edit renamed, "Gloves")
  removed.remove(1)
  approved_again.withdraw_approval(1)
  approved_again.approve(1, approval_of(clinic().products[0].details), day("2027-03-01"))
  for (plan, reason) in [(renamed, changed), (removed, gone), (approved_again, changed)] {
    tab.store(:local, "plan", json.encode(clinic()))
    tab.click("Approval of Gloves")
    expect tab.count(css("dialog .warning")) == 0
    tab.store(:local, "plan", json.encode(plan))
    expect tab.count(css("dialog .warning")) == 1
    tab.click("Withdraw approval")
    expect alerts(tab) == [reason] and tab.stored(:local, "plan") == json.encode(plan)
    tab.click("Close")
  }
}

test "a date form's figures follow the board, and go with its product" {
  tab = open_clinic()
  tab.click("Change the date for Gloves")
  var plan = clinic()
  Change.reprice.apply(edit plan, "Gloves")
  tab.store(:local, "plan", json.encode(plan))

  // Each of 3,660 boxes now saves $21.
  expect tab.texts(css(".span dd"))[0] == "+$76,860.00"
  plan.remove(1)
  tab.store(:local, "plan", json.encode(plan))
  expect tab.count(css("dialog :is(.span, figure)")) == 0 and tab.is_visible("Save date")
}

test "a form that was refused is accepted once the other tab has undone its change" {
  (tab, other) = (open_tab("/"), open_tab("/"))
  pick(tab, "Saline flushes", "Edit")
  tab.type("New price per unit ($)", "9.00")
  pick(other, "Saline flushes", "Remove")
  tab.click("Save product")
  expect alerts(tab) == [gone]

  other.click("Undo")
  tab.click("Save product")
  expect tab.count(css("dialog")) == 0 and tab.texts(css("#product-2 .signed")) == ["+$18,599.90"]
}

test "a contract's form is kept, and refused, if another tab removes the contract" {
  (tab, other) = (open_tab("/"), open_tab("/"))
  tab.click("Contracts")
  tab.click("Edit Corvane IV loyalty")
  tab.type("Rebate 2", "7")
  other.click("Contracts")
  other.click("Remove Corvane IV loyalty")
  tab.click("Save contract")
  expect alerts(tab) == [gone] and tab.value("Rebate 2") == "7"
  for each_tab in [tab, other] {
    expect each_tab.texts(css(".contract h2")) == ["Northstar portfolio", "Verano wound care"]
  }
}
