// A name that doesn't show, wherever one is typed or imported.
import test_tabs { css, open_tab }
import ./rules/price_list
import ./testing/steps { alerts, cards, give_file, pick, switch, totals }

with test_tabs

const unseen = "\u{200b}"

test "an approval by a zero-width space is refused" {
  tab = open_tab("/")
  pick(tab, "IV start kits", "Move to Switched")
  tab.type("Approved by", unseen)
  tab.click("Record approval")
  expect alerts(tab) == ["Say who gave the approval."]
  expect cards(tab, "on_trial").has("IV start kits")
}

test "a zero-width space is refused as a product's name, in its form and in a file" {
  tab = open_tab("/")
  pick(tab, "Sutures", "Edit")
  tab.type("Name", unseen)
  tab.click("Save product")
  expect alerts(tab) == ["Give the product a name."]
  tab.click("Cancel")

  tab.click("Products")
  tab.click("Import CSV")
  give_file(tab, "prices.csv", "{price_list.headings.join(",")}\n{unseen},Surgery,1,,Cole,5,,,,")
  expect alerts(tab) == ["Line 2: Give the product a name."]
}

test "a zero-width space as a contract's category means all categories" {
  tab = open_tab("/")
  tab.click("Contracts")
  tab.click("Edit Northstar portfolio")
  tab.type("Category", unseen)
  expect tab.count(css("dialog [type=checkbox]")) == 0
  tab.click("Save contract")
  tab.click("Board")
  expect totals(tab)[0] == "+$25,766.80"
}

test "a board that was saved with an approval by a zero-width space still opens" {
  tab = open_tab("/")
  switch(tab, "IV start kits", on: "2027-04-01")
  saved = tab.stored(:local, "plan") else ""
  expect saved.contains("Dr. Lund")
  tab.store(:local, "plan", saved.replace("Dr. Lund", unseen))
  tab.reload()
  expect totals(tab)[0] == "+$33,940.11" and cards(tab, "switched").has("IV start kits")
}
