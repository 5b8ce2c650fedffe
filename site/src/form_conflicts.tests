// What each form does when another tab changes the board while it's open. The first two tests try
// the forms alike, and the rest are grouped by form.
import json
import test_tabs { css, open_tab }
import ./rules/board { Board }
import ./rules/details { Details }
import ./rules/helpers { approval_of, board_of, day, supply }
import ./rules/name { named }
import ./rules/product { Stage }
import ./testing/boards { clinic, open_clinic }
import ./testing/forms { Form }
import ./testing/steps { alerts, cards, pick, quantity_of, split_off, switch, totals }

with test_tabs

const changed = "Another tab has changed this since you opened it. Cancel, and open it again."
const gone = "That has been removed, perhaps in another tab."

// Each form that's about one product, a card to open it for, one of its fields and text for that.
const entries: List<(Form, Text, Text, Text)> = [
  (:product, "Pumps", "New price per unit ($)", "9.00"),
  (:split, "Pumps", "New card's name", "Pumps East"),
  (:approval, "Pumps", "Approved by", "Infusion committee"),
  (:date, "Gloves", "Date of the switch", "2027-05-01"),
  (:switch, "Gloves", "Date of the switch", "2027-05-01"),
]

// What another tab may do to that product.
type Change = rename | recapitalize | remove | open_another_board | reprice | redate | switch

fn Change.apply(self, edit board: Board, name: Str) {
  card = copy (board.product_named(named(name)) else panic("it's on the board"))
  (id, was) = (card.id, card.details)
  match self {
    :rename => board.revise(card, Details { ..was, name: named("{name} XL") })
    :recapitalize => board.revise(card, Details { ..was, name: named(name.upper_ascii()) })
    :remove => board.remove(id)
    :open_another_board => board = board_of([supply("Gowns", 5, 2, 3), supply("Caps", 5, 2, 3)], [])
    :reprice => board.revise(card, Details { ..was, price: 30 })
    :redate => board.redate(id, day("2027-09-01"))
    :switch => {
      if card.approval is none { board.approve(id, approval_of(was), day("2027-03-01")) }
      board.move(id, :switched, day("2027-09-01"))
    }
  }
}

table refusal(form: Form, change: Change) -> Str? {
  _                  | :remove            => gone
  _                  | :rename or :recapitalize or :open_another_board => changed
  :product or :split | :reprice           => changed
  :date or :switch   | :redate or :switch => changed
  :approval          | :switch            => "This product already has an approval."
  else                                    => none
}

// What the board now has in place of that field.
fn saved_by(form: Form, board: Board, product: Str, text: Str) -> Text? {
  card = try board.product_named(named(product))
  match form {
    :product => card.details.offer?.price.text()
    :split => board.product_named(named(text))?.name()
    :approval => card.approval?.by.text
    :date | :switch => "{card.switch_on}"
    :contract | :heading => none
  }
}

test "whatever another tab does to its product, a form saves what was typed, or keeps it and says why" {
  set_time_limit(300s)
  tab = open_clinic()
  for (form, product, field, text) in entries {
    for change in Change.all {
      var board = clinic()
      tab.store(:local, "plan", json.encode(board))
      form.open(tab, card: product)
      tab.type(field, text)
      change.apply(edit board, product)
      tab.store(:local, "plan", json.encode(board))
      expect tab.value(field) == text

      tab.click(form.save)
      saved = json.decode<Board>(tab.stored(:local, "plan") else "")
      if refusal(form, change) is some(reason) {
        expect alerts(tab) == [reason] and tab.value(field) == text and saved == board
        tab.click("Cancel")
      } else {
        expect saved_by(form, saved, product, text) == text
        (theirs, now) = (board.product_named(named(product)), saved.product_named(named(product)))
        expect if change == :reprice {
          now?.details == theirs?.details
        } else {
          now?.switch_on == theirs?.switch_on
        }
      }

      // It stays closed, even when its product is as it was.
      tab.store(:local, "plan", json.encode(clinic()))
      expect tab.count(css("dialog")) == 0
    }
  }
}

// A form, and a field and text for each of two tabs.
const rival_edits: List<(Form, Text, Text, Text, Text)> = [
  (:product, "Yearly quantity", "12", "Replacement item", "Latex"),
  (:contract, "Name", "Renamed", "Rebate 2", "12.25"),
  (:heading, "Name", "Renamed", "Contract year starts", "2027-01-01"),
]

test "when two tabs save one form, the first edit stands and the second can be made again" {
  set_time_limit(120s)
  for (form, field, text, other_field, other_text) in rival_edits {
    (tab, other) = (open_clinic(), open_tab("/"))
    form.open(tab)
    form.open(other)
    tab.type(field, text)
    other.type(other_field, other_text)
    other.click(form.save)
    saved = other.stored(:local, "plan")
    tab.click(form.save)
    expect other.stored(:local, "plan") == saved and alerts(tab).size == 1

    tab.click("Cancel")
    form.open(tab)
    tab.type(field, text)
    tab.click(form.save)
    form.open(other)
    expect other.value(field) == text and other.value(other_field) == other_text
    tab.close()
    other.close()
  }
}

// The form that edits a product.

test "a form that was left open doesn't put back a price that another tab has changed" {
  tab = open_clinic()
  switch(tab, "Gloves")
  pick(tab, "Gloves", "Edit")
  other = open_tab("/")
  pick(other, "Gloves", "Edit")
  other.type("New price per unit ($)", "7")
  other.click("Save product")
  tab.type("Unit (optional)", "case")
  tab.click("Save product")
  expect totals(other)[0] == "+$1,748.00"
  expect alerts(tab) == [changed]
  expect tab.value("Unit (optional)") == "case"
}

test "a product's form can still be saved after another tab has moved its card" {
  tab = open_clinic()
  pick(tab, "Gloves", "Edit")
  other = open_tab("/")
  switch(other, "Gloves")
  tab.type("New price per unit ($)", "7")
  tab.click("Save product")
  expect totals(other)[0] == "+$1,748.00"
}

test "an edit is kept, and refused, if another tab renames its product" {
  (tab, other) = (open_tab("/"), open_tab("/"))
  pick(tab, "Saline flushes", "Edit")
  tab.type("New price per unit ($)", "9.00")
  pick(other, "Saline flushes", "Edit")
  other.type("Name", "Saline flushes 10 mL")
  other.click("Save product")
  expect tab.value("New price per unit ($)") == "9.00"

  tab.click("Save product")
  expect alerts(tab) == [changed] and tab.value("New price per unit ($)") == "9.00"
  expect other.texts(css("#product-2 :is(h3, .route)"))
    == ["Saline flushes 10 mL", "Corvane $13.20 → Lumen $10.10"]
}

test "a form that was refused is accepted once the other tab has undone its change" {
  (tab, other) = (open_tab("/"), open_tab("/"))
  pick(tab, "Saline flushes", "Edit")
  tab.type("New price per unit ($)", "9.00")
  pick(other, "Saline flushes", "Remove")
  tab.click("Save product")
  expect alerts(tab) == [gone]

  other.click("Undo")
  tab.click("Save product")
  expect tab.count(css("dialog")) == 0 and tab.texts(css("#product-2 .signed")) == ["+$18,599.90"]
}

test "a form is kept, and refused, if another tab opens a board where its id is another product" {
  tab = open_clinic()
  pick(tab, "Gloves", "Edit")
  expect tab.value("Name") == "Gloves"
  gowns = json.encode(board_of([supply("Gowns", 1, 2, 3)], []))
  tab.store(:local, "plan", gowns)
  tab.click("Save product")
  expect tab.value("Name") == "Gloves" and tab.stored(:local, "plan") == gowns
  expect alerts(tab) == [changed]
}

// The form that splits one.

test "a split is refused if another tab has edited the product, even if that renamed it" {
  set_time_limit(120s)
  for (field, text, name, quantity) in [
    ("Yearly quantity", "9000", "Saline flushes", "9000"),
    ("Name", "Flushes", "Flushes", "14000"),
  ] {
    (tab, other) = (open_tab("/", browser: field), open_tab("/", browser: field))
    Form.split.open(tab, card: "Saline flushes")
    tab.type("New card's yearly quantity", "8000")
    pick(other, "Saline flushes", "Edit")
    other.type(field, text)
    other.click("Save product")
    saved = other.stored(:local, "plan")

    tab.click("Split product")
    expect alerts(tab) == [changed]
    expect tab.value("New card's name") == "North"
    expect tab.value("New card's yearly quantity") == "8000" and tab.stored(:local, "plan") == saved
    tab.click("Cancel")
    expect cards(tab, "staying").size == 6 and quantity_of(tab, name) == quantity
  }
}

test "a split's form stays to say so if another tab has removed the product" {
  (tab, other) = (open_clinic(), open_tab("/"))
  Form.split.open(tab, card: "Pumps")
  pick(other, "Pumps", "Remove")
  tab.click("Split product")
  expect alerts(tab) == [gone]
  expect tab.value("New card's name") == "North"
    and tab.value("New card's yearly quantity") == "100"
  expect cards(other, "staying") == ["Tubes", "Packs"]
}

test "a card that another tab has switched meanwhile is split as it now stands" {
  (tab, other) = (open_clinic(), open_tab("/"))
  Form.split.open(tab, card: "Pumps")
  expect tab.count(css("dialog .warning")) == 0
  switch(other, "Pumps", on: "2027-05-01")
  expect tab.count(css("dialog .warning")) == 1
  tab.click("Split product")
  expect cards(other, "switched") == ["Pumps"] and cards(other, "on_trial") == ["North"]
  expect other.texts(css("#product-5 footer")) == ["May 1, 2027"]
}

test "when two tabs split one card, only the first split is made" {
  (tab, other) = (open_clinic(), open_tab("/"))
  Form.split.open(tab, card: "Pumps")
  split_off(other, "Pumps", "Pumps West", "100")
  tab.click("Split product")
  expect alerts(tab) == [changed]
  expect cards(other, "staying") == ["Pumps", "Pumps West", "Tubes", "Packs"]
}

// The form that records an approval, and the dialog that withdraws one.

test "an approval is kept, and refused, if another tab removes its product, and stays closed" {
  (tab, other) = (open_tab("/"), open_tab("/"))
  pick(tab, "IV start kits", "Move to Approved")
  tab.type("Approved by", "Infusion committee")
  pick(other, "IV start kits", "Remove")
  expect tab.count(css("dialog")) == 1
  tab.click("Record approval")
  expect alerts(tab) == [gone] and tab.value("Approved by") == "Infusion committee"

  tab.click("Cancel")
  other.click("Undo")
  for each_tab in [tab, other] {
    expect cards(each_tab, "on_trial").has("IV start kits") and each_tab.count(css("dialog")) == 0
    expect each_tab.count(css("#product-7 .approval")) == 0
  }
}

test "an approval isn't recorded for a replacement that another tab put in meanwhile" {
  tab = open_clinic()
  pick(tab, "Pumps", "Move to Approved")
  tab.type("Approved by", "Dr. Lund")
  other = open_tab("/")
  pick(other, "Pumps", "Edit")
  other.type("Replacement item", "Untested pumps")
  other.click("Save product")
  tab.click("Record approval")
  expect alerts(tab) == ["The replacement has changed since this approval was begun."]
  expect cards(other, "approved") == ["Gloves"]
}

test "an approval on show isn't withdrawn once another tab has changed it, or renamed or removed its card" {
  tab = open_clinic()
  var (renamed, removed, approved_again) = (clinic(), clinic(), clinic())
  Change.recapitalize.apply(edit renamed, "Gloves")
  removed.remove(1)
  approved_again.withdraw_approval(clinic().products[0])
  approved_again.approve(1, approval_of(clinic().products[0].details), day("2027-03-01"))
  for (board, reason) in [(renamed, changed), (removed, gone), (approved_again, changed)] {
    tab.store(:local, "plan", json.encode(clinic()))
    tab.click("Approval of Gloves")
    expect tab.count(css("dialog .warning")) == 0
    tab.store(:local, "plan", json.encode(board))
    expect tab.count(css("dialog .warning")) == 1
    tab.click("Withdraw approval")
    expect alerts(tab) == [reason] and tab.stored(:local, "plan") == json.encode(board)
    tab.click("Close")
  }
}

// The date form, for "Save date" and for "Switch".

test "a form that was left open doesn't change the date of a switch that another tab has made" {
  set_time_limit(120s)
  for form in [Form.date, Form.switch] {
    (tab, other) = (open_tab("/", browser: form.name), open_tab("/", browser: form.name))
    form.open(tab, card: "Exam gloves")
    switch(other, "Exam gloves", on: "2028-01-01")
    tab.click(form.save)
    expect totals(other)[0] == "+$24,500.54"
    expect other.texts(css("#product-9 footer button"))[0] == "Jan 1, 2028"
    expect alerts(tab) == [changed]
  }
}

test "another tab's change to another card doesn't stop a date" {
  (tab, other) = (open_tab("/"), open_tab("/"))
  tab.click("Change the date for Exam gloves")
  pick(other, "Saline flushes", "Move to On trial")
  tab.type("Date of the switch", "2027-05-01")
  tab.click("Save date")
  expect other.texts(css("#product-9 footer button"))[0] == "May 1, 2027"
  expect cards(tab, "on_trial").has("Saline flushes") and tab.count(css("dialog")) == 0
}

test "a form is refused if just the column or just the date has changed, though it hasn't heard" {
  (stage, on) = each((Stage.on_trial, "2027-03-01"), (Stage.approved, "2027-06-01"))
  tab = open_clinic()
  Form.date.open(tab)
  var board = clinic()
  board.move(1, stage, day(on))
  tab.store(:local, "plan", json.encode(board), is_heard: false)
  tab.type("Date of the switch", "2027-05-01")
  tab.click("Save date")
  expect alerts(tab) == [changed]
  expect tab.value("Date of the switch") == "2027-05-01"
  expect tab.stored(:local, "plan") == json.encode(board)
}

test "an approval that's withdrawn in another tab stops a switch that was under way" {
  tab = open_clinic()
  pick(tab, "Gloves", "Move to Switched")
  other = open_tab("/")
  other.click("Approval of Gloves")
  other.click("Withdraw approval")
  tab.click("Switch")
  expect alerts(tab) == ["This product's clinical approval has to be recorded first."]
  expect cards(tab, "switched").is_empty() and cards(other, "switched").is_empty()
}

test "a date form's figures follow the board, and go with its product" {
  tab = open_clinic()
  tab.click("Change the date for Gloves")
  var board = clinic()
  Change.reprice.apply(edit board, "Gloves")
  tab.store(:local, "plan", json.encode(board))

  // Each of 3,660 boxes now saves $21.
  expect tab.texts(css(".span dd"))[0] == "+$76,860.00"
  board.remove(1)
  tab.store(:local, "plan", json.encode(board))
  expect tab.count(css("dialog :is(.span, figure)")) == 0 and tab.is_visible("Save date")
}

// The form that edits a contract.

test "a contract's form is kept, and refused, if another tab removes the contract" {
  (tab, other) = (open_tab("/"), open_tab("/"))
  tab.click("Contracts")
  tab.click("Edit Corvane IV loyalty")
  tab.type("Rebate 2", "7")
  other.click("Contracts")
  other.click("Remove Corvane IV loyalty")
  tab.click("Save contract")
  expect alerts(tab) == [gone] and tab.value("Rebate 2") == "7"
  for each_tab in [tab, other] {
    expect each_tab.texts(css(".contract h2")) == ["Northstar portfolio", "Verano wound care"]
  }
}
