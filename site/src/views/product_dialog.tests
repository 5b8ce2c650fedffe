import test_tabs { BrowserTab, css, open_tab }
import ../rules/contract { Tier }
import ../rules/helpers { board_of, deal }
import ../testing/boards { open_clinic, open_with }
import ../testing/steps { alerts, cards, pick, switch, totals }

with test_tabs

fn fill_in_masks(tab: BrowserTab) {
  tab.click("Add product")
  for (field, text) in [
    ("Name", "Masks"),
    ("Category", "Apparel"),
    ("Yearly quantity", "1,000"),
    ("Current supplier", " ACME"),
    ("Current price per unit ($)", "5.25"),
    ("New supplier", "Cole"),
    ("Replacement item", "Earloop"),
    ("New price per unit ($)", "4"),
  ] {
    tab.type(field, text)
  }
}

test "a new product counts toward its supplier's contract, however that's spelled" {
  tab = open_clinic()
  fill_in_masks(tab)
  tab.click("Save product")
  expect alerts(tab) == ["Give the switching cost, even if it's 0."]
  tab.type("Switching cost ($)", "100")
  tab.click("Save product")
  expect tab.texts(css("#product-5 :is(h3, .signed, dd)"))
    == ["Masks", "+$625.00", "+$1,250.00", "−$525.00", "−$100.00"]
}

test "a supplier that's pasted with a no-break space still loses its rebate" {
  tab = open_with(board_of([], [deal("Acme Medical", [Tier { threshold: 5_000, rate: 10 }])]))
  fill_in_masks(tab)
  tab.type("Current supplier", "Acme\u{a0}Medical")
  tab.type("Switching cost ($)", "0")
  tab.click("Save product")
  expect tab.texts(css(".standing b")) == ["$525.00"]
  expect tab.texts(css("#product-1 .loses")) == ["Loses the 10% tier of Acme Medical deal"]
}

test "a name that's taken, a fraction of a cent and an absurd total are refused" {
  tab = open_clinic()
  fill_in_masks(tab)
  tab.type("Switching cost ($)", "0")
  tab.type("Name", "gloves")
  tab.click("Save product")
  expect alerts(tab) == ["“gloves” is already on the board."]

  tab.type("Name", "Masks")
  tab.type("Yearly quantity", "1000000000")
  tab.click("Save product")
  expect alerts(tab)
    == ["That comes to over $1,000,000,000 a year. Check the quantity and the prices."]

  tab.type("Yearly quantity", "10")
  tab.type("New price per unit ($)", "4.0051")
  tab.click("Save product")
  tab.click("Cancel")
  expect cards(tab, "staying") == ["Pumps", "Tubes", "Packs"]
}

test "a price that's refused says what form is wanted, until it's put right" {
  set_time_limit(120s)
  tab = open_clinic()
  fill_in_masks(tab)
  tab.type("Switching cost ($)", "0")
  for field in ["Current price per unit ($)", "New price per unit ($)", "Switching cost ($)"] {
    for text in ["0.0745", "$8.40", "-1"] {
      tab.type(field, text)
      tab.click("Save product")
      expect tab.value(field) == text and tab.is_focused(field)
      expect alerts(tab) == [
        "Enter dollars and whole cents, such as 8.40, with no $ sign and at most two decimal places. It can be from 0 to 1,000,000,000.",
      ]
    }

    tab.type(field, "8.40")
    expect alerts(tab).is_empty()
  }

  tab.click("Save product")
  expect tab.texts(css("#product-5 .route")) == ["ACME $8.40 → Cole $8.40"]
}

test "a quantity that's refused says what form is wanted, until it's put right" {
  tab = open_clinic()
  pick(tab, "Packs", "Edit")
  for text in ["2.5", "12 boxes", "-1", "1000000001"] {
    tab.type("Yearly quantity", text)
    tab.click("Save product")
    expect tab.value("Yearly quantity") == text and tab.is_focused("Yearly quantity")
    expect alerts(tab)
      == ["Enter a whole number, such as 1,200, with no unit. It can be from 0 to 1,000,000,000."]
  }

  tab.type("Yearly quantity", "1,200")
  expect alerts(tab).is_empty()
  tab.click("Save product")
  expect tab.texts(css("#product-4 .route")) == ["Acme · $58,512.00 a year"]
}

test "a new price keeps a switch, and a new replacement warns and then undoes it" {
  tab = open_clinic()
  switch(tab, "Gloves")
  pick(tab, "Gloves", "Edit")
  tab.type("New price per unit ($)", "7")
  expect tab.count(css("dialog .warning")) == 0
  tab.click("Save product")
  expect totals(tab) == ["+$1,748.00", "+$10,980.00", "−$8,732.00", "−$500.00"]

  pick(tab, "Gloves", "Edit")
  tab.type("Replacement item", "Latex gloves")
  expect tab.count(css("dialog .warning")) == 1
  tab.click("Save product")
  expect cards(tab, "on_trial") == ["Gloves"] and totals(tab)[0] == "$0.00"
}

test "a removed product stops counting, and Undo brings it back" {
  tab = open_clinic()
  pick(tab, "Packs", "Remove")
  expect tab.texts(css(".standing b")) == ["$1,024.80", "$0.00"]
  tab.click("Undo")
  expect tab.texts(css(".standing b")) == ["$10,000.00", "$0.00"]
}

test "numbers that can't be read are kept when a supplier is clicked, and stop the save" {
  tab = open_tab("/")
  pick(tab, "Saline flushes", "Edit")
  tab.type("Yearly quantity", "1,200 boxes")
  tab.click("Current supplier")
  tab.type("Current price per unit ($)", "$8.40")
  tab.click("New supplier")
  expect tab.value("Yearly quantity") == "1,200 boxes"
  expect tab.value("Current price per unit ($)") == "$8.40"
  expect not tab.screen().contains("This page has changed")

  tab.click("Save product")
  expect alerts(tab) == [quantity_advice, amount_advice]
  tab.click("Cancel")
  expect tab.is_disabled("Undo")
}
