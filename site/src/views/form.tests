import test_tabs { BrowserTab, css }
import ../clinic { alerts, from_file_menu, open_clinic, pick }

with test_tabs

// Each form that reads a number or a date.
table Form | save: Str {
  product  | "Save product"
  contract | "Save contract"
  split    | "Split product"
  approval | "Record approval"
  date     | "Save date"
  switch   | "Switch"
  heading  | "Save"
}

// Opens it, and fills in what it needs to be saved.
fn Form.open(self, tab: BrowserTab) {
  match self {
    :product => pick(tab, "Gloves", "Edit")
    :contract => {
      tab.click("Contracts")
      tab.click("Edit Acme deal")
    }
    :split => {
      pick(tab, "Gloves", "Split")
      tab.type("New card's name", "Gloves East")
    }
    :approval => {
      pick(tab, "Pumps", "Move to Approved")
      tab.type("Approved by", "Dr. Lund")
    }
    :date => tab.click("Change the date for Gloves")
    :switch => pick(tab, "Gloves", "Move to Switched")
    :heading => from_file_menu(tab, "Name and contract year…")
  }
}

const has_offer = "A replacement is on offer"

// Clicks that open its lists, or add or hide its fields. They leave it as it was.
table other_clicks(form: Form) -> List<Text> {
  :product  => ["Category", "Name", has_offer, has_offer, "New supplier", "Name"]
  :contract => ["Supplier", "Name", "Add a tier", "Add a tier", "Remove tier 3"]
  :split    => ["New card's name"]
  :approval => ["Approved by", "Reference (optional)"]
  :heading  => ["Name"]
  else      => []
}

// A form, one of its fields, text that the field can't read, and how its advice starts.
const entries: List<(Form, Text, Text, Text)> = [
  (:product, "Yearly quantity", "12 boxes", "Enter a whole number"),
  (:product, "Current price per unit ($)", "$8.40", "Enter dollars"),
  (:product, "New price per unit ($)", "0.0745", "Enter dollars"),
  (:product, "Switching cost ($)", "-1", "Enter dollars"),
  (:contract, "Threshold 1", "50k", "Enter the threshold"),
  (:contract, "Rebate 2", "101", "Enter the rebate"),
  (:split, "New card's yearly quantity", "half", "The quantity must be"),
  (:approval, "Date of approval", "20277-01-01", "Give the date of the approval."),
  (:date, "Date of the switch", "20277-01-01", "Give the date of the switch."),
  (:switch, "Date of the switch", "20277-01-01", "Give the date of the switch."),
  (:heading, "Contract year starts", "20277-01-01", "Give the day that"),
]

test "text that can't be read outlasts any click, and stops its form with its field's advice" {
  set_time_limit(240s)
  for (form, field, text, advice) in entries {
    tab = open_clinic()
    saved = tab.stored(:local, "plan")
    form.open(tab)
    tab.type(field, text)
    for control in other_clicks(form) + [css("dialog h2"), form.save] { tab.click(control) }
    expect tab.value(field) == text and not tab.screen().contains("This page has changed")
    expect alerts(tab) is [said] and said.starts_with(advice)
    expect tab.stored(:local, "plan") == saved
    tab.close()
  }
}
