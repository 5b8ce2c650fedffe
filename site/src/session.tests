import test_tabs { BrowserTab, css, open_tab, wait }
import ./testing/boards { open_clinic }
import ./testing/steps { alerts, cards, from_file_menu, pick, switch, totals }

with test_tabs

test "a switch is undone and redone in one step, by button or by keys" {
  tab = open_clinic()
  expect tab.is_disabled("Undo")
  switch(tab, "Gloves")
  tab.click("Undo")
  expect cards(tab, "approved") == ["Gloves"] and tab.is_disabled("Undo")
  tab.press("control+shift+z")
  expect totals(tab)[0] == "−$5,572.00" and tab.is_disabled("Redo")
  tab.press("control+z")
  tab.reload()
  expect totals(tab)[0] == "$0.00"
}

test "a change that's refused leaves nothing to undo" {
  tab = open_clinic()
  switch(tab, "Gloves", on: "2027-01-01")
  tab.click("Cancel")
  expect tab.is_disabled("Undo")
}

test "two tabs work on one board, and Undo can't erase the other's work" {
  tab = open_clinic()
  other = open_tab("/")
  pick(tab, "Pumps", "Move to On trial")
  pick(other, "Tubes", "Move to On trial")
  expect cards(tab, "on_trial") == ["Pumps", "Tubes"] and tab.is_disabled("Undo")
  other.click("Undo")
  expect cards(tab, "on_trial") == ["Pumps"]
}

test "a planned date slips along with the calendar" {
  tab = open_clinic()
  wait(16h)
  expect tab.texts(css("#product-2 footer")) == ["Mar 2, 2027"]
}

test "a form that was left open doesn't put back a price that another tab has changed" {
  tab = open_clinic()
  switch(tab, "Gloves")
  pick(tab, "Gloves", "Edit")
  other = open_tab("/")
  pick(other, "Gloves", "Edit")
  other.type("New price per unit ($)", "7")
  other.click("Save product")
  tab.type("Unit (optional)", "case")
  tab.click("Save product")
  expect totals(other)[0] == "+$1,748.00"
  expect alerts(tab)
    == ["Another tab has changed this since you opened it. Cancel, and open it again."]
  expect tab.value("Unit (optional)") == "case"
}

// Each form that edits something, with its button and two changes that can be made in it.
table Form | save: Str       | field: Str        | text: Str | other_field: Str       | other_text: Str {
  product  | "Save product"  | "Yearly quantity" | "12"      | "Replacement item"     | "Latex"
  contract | "Save contract" | "Name"            | "Renamed" | "Rebate 2"             | "12.25"
  heading  | "Save"          | "Name"            | "Renamed" | "Contract year starts" | "2027-01-01"
}

fn Form.open(self, tab: BrowserTab) {
  match self {
    :product => pick(tab, "Gloves", "Edit")
    :contract => {
      tab.click("Contracts")
      tab.click(css(".contract:first-child [data-tip=Edit]"))
    }
    :heading => from_file_menu(tab, "Name and contract year…")
  }
}

test "when two tabs save one form, the first edit stands and the second can be made again" {
  set_time_limit(120s)
  for form in Form.all {
    (tab, other) = (open_clinic(), open_tab("/"))
    form.open(tab)
    form.open(other)
    tab.type(form.field, form.text)
    other.type(form.other_field, form.other_text)
    other.click(form.save)
    saved = other.stored(:local, "plan")
    tab.click(form.save)
    expect other.stored(:local, "plan") == saved and alerts(tab).size == 1

    tab.click("Cancel")
    form.open(tab)
    tab.type(form.field, form.text)
    tab.click(form.save)
    form.open(other)
    expect other.value(form.field) == form.text and other.value(form.other_field) == form.other_text
    tab.close()
    other.close()
  }
}

test "a product's form can still be saved after another tab has moved its card" {
  tab = open_clinic()
  pick(tab, "Gloves", "Edit")
  other = open_tab("/")
  switch(other, "Gloves")
  tab.type("New price per unit ($)", "7")
  tab.click("Save product")
  expect totals(other)[0] == "+$1,748.00"
}
