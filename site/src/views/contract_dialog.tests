import test_tabs { BrowserTab, css, open_tab }
import ../testing/boards { open_clinic }
import ../testing/steps { alerts, switch, totals }

with test_tabs

fn save(tab: BrowserTab, entries: [(Str, Str)]) -> List<Text> {
  for (field, text) in entries { tab.type(field, text) }
  tab.click("Save contract")
  alerts(tab)
}

test "a bundled rebate from the new supplier makes the gloves pay" {
  tab = open_clinic()
  switch(tab, "Gloves")
  switch(tab, "Pumps")
  tab.click("Contracts")
  tab.click("Add contract")
  tab.type("Rebate depends on", "Share of a category")
  expect save(tab, [("Name", "Glove bonus"), ("Supplier", "bolt")])
    == ["Name the category that the share is of."]
  expect save(tab, [("Category", "Gloves")]) == ["Give at least one tier."]
  expect save(tab, [("Threshold 1", "101")]) == ["Each tier needs both a threshold and a rebate."]
  expect save(tab, [("Rebate 1", "20")]) == ["A share can't be over 100%."]
  tab.click("It's paid on everything from this supplier, and not just this category")
  expect save(tab, [("Threshold 1", "100")]).is_empty()

  // Acme pays 2% of $56,080 in place of $10,000, and Bolt pays 20% of $32,940 + $7,320.
  tab.click("Board")
  expect totals(tab) == ["+$2,233.60", "+$3,660.00", "−$826.40", "−$600.00"]
}

test "tiers are put in order, and have to pay more as they rise" {
  tab = open_clinic()
  tab.click("Contracts")
  tab.click("Edit Acme deal")
  tab.click("Add a tier")
  tab.click("Add a tier")
  expect save(tab, [("Threshold 3", "60,000"), ("Rebate 3", "1")])
    == ["Each tier needs its own threshold, and a higher one has to pay more."]
  tab.click("Remove tier 1")
  expect save(tab, [("Name", "Bolt deal")]) == ["“Bolt deal” is already on the board."]
  expect save(tab, [("Name", "Acme 2027")]).is_empty()
  expect tab.texts(css(".contract h2")) == ["Acme 2027", "Bolt deal"]
  expect tab.texts(css(".tiers li"))
    == ["1% from $60,000", "10% from $80,000", "25% from 90% share"]
}

test "a contract that matches no product says so, and can be removed" {
  tab = open_clinic()
  tab.click("Contracts")
  expect tab.count(css(".contract .warning")) == 0
  tab.click("Edit Bolt deal")
  expect save(tab, [("Category", "Infusoin")]).is_empty()
  expect tab.count(css(".contract .warning")) == 1
  tab.click("Remove Acme deal")
  tab.click("Remove Bolt deal")
  expect tab.is_visible("No contracts yet")
}

test "a threshold or a rebate that's refused says what form is wanted, until it's put right" {
  set_time_limit(120s)
  tab = open_clinic()
  tab.click("Contracts")
  for (contract, field, with_sign, example, advice) in [
    (
      "Acme deal",
      "Threshold 2",
      "$80,000",
      "80,000",
      "Enter the threshold in dollars, such as 80,000, with no $ sign and at most two decimal places. It can be from 0 to 1,000,000,000.",
    ),
    (
      "Acme deal",
      "Rebate 1",
      "2.5%",
      "2.5",
      "Enter the rebate as a percentage, such as 2.5, with no % sign and at most two decimal places. It can be from 0 to 100.",
    ),
    (
      "Bolt deal",
      "Threshold 1",
      "80%",
      "80",
      "Enter the threshold as a percentage, such as 80, with no % sign and at most two decimal places. It can be from 0 to 100.",
    ),
  ] {
    tab.click("Edit {contract}")
    for text in [with_sign, "0.0745", "-1", "1000000001"] {
      expect save(tab, [(field, text)]) == [advice]
      expect tab.value(field) == text and tab.is_focused(field)
    }

    tab.type(field, example)
    expect alerts(tab).is_empty() and save(tab, []).is_empty()
  }

  expect tab.texts(css(".tiers li"))
    == ["2.5% from $50,000", "10% from $80,000", "25% from 80% share"]
}

test "a tier that can't be read is kept when another is added, and stops the save" {
  tab = open_tab("/")
  tab.click("Contracts")
  tab.click("Edit Northstar portfolio")
  tab.type("Threshold 2", "$2,100,000")
  tab.type("Rebate 2", "4.5%")
  tab.click("Add a tier")
  tab.type("Threshold 3", "3,000,000")
  tab.type("Rebate 3", "5")
  expect tab.value("Threshold 2") == "$2,100,000" and tab.value("Rebate 2") == "4.5%"
  expect save(tab, []) == [threshold_advice(:spend), rate_advice]
  expect tab.stored(:local, "plan") is none

  tab.click("Add a tier")
  expect save(tab, [("Threshold 2", "2,100,000"), ("Rebate 2", "4.5")]).is_empty()
  expect tab.texts(css(".contract:first-child .tiers li"))
    == ["1.5% from $1,400,000", "4.5% from $2,100,000", "5% from $3,000,000"]
  tab.click("Board")
  expect totals(tab)[0] == "+$24,775.77"
  expect tab.texts(css("#product-9 :is(.signed, .loses)"))
    == ["−$38,146.22", "Loses the 4.5% tier of Northstar portfolio"]
}

test "a refused threshold keeps its text and its advice when the tier above it is removed" {
  tab = open_tab("/")
  tab.click("Contracts")
  tab.click("Edit Northstar portfolio")
  expect save(tab, [("Threshold 2", "$2,100,000")]) == [threshold_advice(:spend)]
  tab.click("Remove tier 1")
  expect tab.value("Threshold 1") == "$2,100,000" and alerts(tab) == [threshold_advice(:spend)]
  expect save(tab, []) == [threshold_advice(:spend)] and tab.is_focused("Threshold 1")

  tab.type("Threshold 1", "2,100,000")
  expect alerts(tab).is_empty() and save(tab, []).is_empty()
  expect tab.texts(css(".contract:first-child .tiers li")) == ["4% from $2,100,000"]
  tab.click("Board")
  expect tab.texts(css("#product-9 .signed")) == ["−$55,770.75"]
}
