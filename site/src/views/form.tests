// What every form does with a number or a date that it can't read.
import test_tabs { css, open_blank_tab }
import ../testing/boards { open_clinic }
import ../testing/forms { Form }
import ../testing/steps { alerts, pick }

with test_tabs

const has_offer = "A replacement is on offer"

// Clicks that open its lists, or add or hide its fields. They leave it as it was.
table other_clicks(form: Form) -> List<Text> {
  :product  => ["Category", "Name", has_offer, has_offer, "New supplier", "Name"]
  :contract => ["Supplier", "Name", "Add a tier", "Add a tier", "Remove tier 3"]
  :split    => ["New card's name"]
  :approval => ["Approved by", "Reference (optional)"]
  :heading  => ["Name"]
  else      => []
}

const far_date = "20277-01-01"

// A form, one of its fields, text that the field can't read, and how its advice starts.
const entries: List<(Form, Text, Text, Text)> = [
  (:product, "Yearly quantity", "12 boxes", "Enter a whole number"),
  (:product, "Current price per unit ($)", "$8.40", "Enter dollars"),
  (:product, "New price per unit ($)", "0.0745", "Enter dollars"),
  (:product, "Switching cost ($)", "-1", "Enter dollars"),
  (:contract, "Threshold 1", "50k", "Enter the threshold"),
  (:contract, "Rebate 2", "101", "Enter the rebate"),
  (:split, "New card's yearly quantity", "half", "The quantity must be"),
  (:approval, "Date of approval", far_date, "Give the date of the approval."),
  (:date, "Date of the switch", far_date, "Give the date of the switch."),
  (:switch, "Date of the switch", far_date, "Give the date of the switch."),
  (:heading, "Contract year starts", far_date, "Give the day that"),
]

test "text that can't be read outlasts any click, and stops its form with its field's advice" {
  set_time_limit(240s)
  for (form, field, text, advice) in entries {
    tab = open_clinic()
    saved = tab.stored(:local, "plan")
    form.open(tab)
    tab.type(field, text)
    for control in other_clicks(form) + [css("dialog h2"), form.save] { tab.click(control) }
    expect tab.value(field) == text and not tab.screen().contains("This page has changed")
    expect alerts(tab) is [said] and said.starts_with(advice)
    expect tab.stored(:local, "plan") == saved
    tab.close()
  }
}

test "a date that's half typed stays so, and is refused with its field's advice" {
  set_time_limit(120s)
  for (form, field, _, advice) in entries.filter(it => it.2 == far_date) {
    tab = open_clinic()
    form.open(tab)
    tab.press_in(field, "backspace")
    for control in other_clicks(form) + [form.save, css("dialog h2")] { tab.click(control) }
    expect alerts(tab) is [said] and said.starts_with(advice)

    // It has no value, but an empty field would be valid.
    expect tab.count(css("dialog input:invalid")) == 1
    tab.close()
  }
}

test "an offer that's unticked doesn't stop the save, whatever its fields had" {
  tab = open_clinic()
  pick(tab, "Pumps", "Edit")
  tab.type("New price per unit ($)", "$8.40")
  tab.click(has_offer)
  tab.click("Save product")
  expect tab.texts(css("#product-2 .route")) == ["Acme · $7,320.00 a year"]

  pick(tab, "Pumps", "Edit")
  tab.click(has_offer)
  tab.click("Save product")
  expect alerts(tab) == ["Name the new supplier."]
  tab.type("New price per unit ($)", "$8.40")
  tab.click(has_offer)
  tab.click("Save product")
  expect tab.count(css("dialog")) == 0
}

test "a tier is only ignored if both of its fields are blank" {
  tab = open_clinic()
  Form.contract.open(tab)
  for field in ["Threshold 1", "Rebate 1"] { tab.type(field, "n/a") }
  tab.click("Save contract")
  expect alerts(tab).size == 2
  tab.type("Threshold 1", "")
  tab.type("Rebate 1", " ")
  tab.click("Save contract")
  expect tab.texts(css(".contract:first-child .tiers li")) == ["10% from $80,000"]
}

test "a number is read with the decimal mark of the browser's language" {
  tab = open_blank_tab()
  tab.set_language("de")
  tab.visit("/")
  pick(tab, "Sutures", "Edit")
  tab.type("Yearly quantity", "1200")
  tab.type("Current price per unit ($)", "8,40")
  tab.click("Save product")
  expect tab.texts(css("#product-4 .route")) == ["Northstar · $10,080.00 a year"]
}
