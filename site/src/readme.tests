// The worked example in README.md, step by step. If one changes, change the other.
import test_tabs { BrowserTab, css, open_blank_tab, wait }
import ./testing/steps { cards, from_file_menu, pick, totals }

with test_tabs

fn fill_in(tab: BrowserTab, entries: [(Str, Str)]) {
  for (field, text) in entries { tab.type(field, text) }
}

test "the README's gloves lose $5,500, on whatever day it's followed" {
  set_time_limit(120s)

  // The clock starts on March 1, 2027. The date form's first value shows that it has moved on.
  (days_later, today) =
    each((0, "2027-03-01"), (305, "2027-12-31"), (365, "2028-02-29"), (472, "2028-06-15"))

  tab = open_blank_tab()
  wait(24h * days_later)
  tab.visit("/")
  from_file_menu(tab, "Start an empty board…")
  fill_in(tab, [("Name", "Hillside"), ("Contract year starts", today)])
  tab.click("Start")

  tab.click("Add product")
  fill_in(tab, [
    ("Name", "Gloves"),
    ("Category", "Gloves"),
    ("Yearly quantity", "10000"),
    ("Current supplier", "Acme"),
    ("Current price per unit ($)", "10"),
    ("New supplier", "Bolt"),
    ("Replacement item", "Nitrile gloves"),
    ("New price per unit ($)", "9"),
    ("Switching cost ($)", "500"),
  ])
  tab.click("Save product")
  expect tab.texts(css("#product-1 .signed")) == ["+$9,500.00"]

  tab.click("Add product")
  fill_in(tab, [
    ("Name", "Packs"),
    ("Category", "Surgery"),
    ("Yearly quantity", "1000"),
    ("Current supplier", "Acme"),
    ("Current price per unit ($)", "200"),
  ])
  tab.click("A replacement is on offer")
  tab.click("Save product")

  tab.click("Contracts")
  tab.click("Add contract")
  fill_in(tab, [
    ("Name", "Acme rebate"),
    ("Supplier", "Acme"),
    ("Threshold 1", "250000"),
    ("Rebate 1", "5"),
  ])
  tab.click("Save contract")

  tab.click("Board")
  expect tab.texts(css("#product-1 :is(.signed, .loses)"))
    == ["−$5,500.00", "Loses the 5% tier of Acme rebate"]

  pick(tab, "Gloves", "Move to Switched")
  tab.type("Approved by", "Dr. Lund")
  tab.click("Record approval")
  expect tab.value("Date of the switch") == today
  tab.click("Switch")
  expect cards(tab, "switched") == ["Gloves"]
  expect totals(tab) == ["−$5,500.00", "+$10,000.00", "−$15,000.00", "−$500.00"]
  expect tab.texts(css(".warning-note b")) == ["Acme rebate: 5% is lost"]

  tab.click("Undo")
  expect cards(tab, "approved") == ["Gloves"] and totals(tab)[0] == "$0.00"
}
