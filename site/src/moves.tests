import test_tabs { BrowserTab, css, wait }
import ./testing/boards { open_clinic }
import ./testing/steps { alerts, cards, pick, switch, totals }

with test_tabs

const nothing_saved: List<Text> = ["$0.00", "$0.00", "$0.00", "$0.00"]

fn drag(tab: BrowserTab, product: Str, stage: Str) {
  tab.drag(css("h3", text: product), css("[data-stage={stage}] ul"))
  wait(1s)
}

test "dragging the gloves to Switched asks for a date, and then counts the lost rebate" {
  tab = open_clinic()
  drag(tab, "Gloves", "switched")
  expect totals(tab) == nothing_saved
  tab.click("Switch")

  // Acme's 10% of $100,000 becomes 2% of $63,400.
  expected: List<Text> = ["−$5,572.00", "+$3,660.00", "−$8,732.00", "−$500.00"]
  expect totals(tab) == expected and cards(tab, "switched") == ["Gloves"]
  tab.reload()
  expect totals(tab) == expected

  drag(tab, "Gloves", "staying")
  expect totals(tab) == nothing_saved and cards(tab, "switched").is_empty()
}

test "a card can be moved by the keys" {
  tab = open_clinic()
  tab.press_in("Move Tubes", "space")
  for key in ["up", "space"] { tab.press(key) }
  expect cards(tab, "staying") == ["Tubes", "Pumps", "Packs"]
  for key in ["space", "right", "space"] { tab.press(key) }
  expect cards(tab, "on_trial") == ["Tubes"]
}

test "a product with no approval stays put unless one is recorded" {
  tab = open_clinic()
  drag(tab, "Pumps", "switched")
  tab.click("Record approval")
  expect alerts(tab) == ["Say who gave the approval."]
  tab.type("Approved by", "Dr. Lund")
  tab.type("Date of approval", "2027-03-02")
  tab.click("Record approval")
  expect alerts(tab) == ["An approval can't be dated in the future."]
  tab.press("escape")
  expect cards(tab, "staying") == ["Pumps", "Tubes", "Packs"] and totals(tab) == nothing_saved
}

test "an approval is kept when the switch that asked for it is canceled" {
  tab = open_clinic()
  pick(tab, "Pumps", "Move to Switched")
  tab.type("Approved by", "Dr. Lund")
  tab.type("Reference (optional)", "VAC-7")
  tab.click("Record approval")
  tab.click("Cancel")
  expect cards(tab, "approved") == ["Gloves", "Pumps"] and totals(tab) == nothing_saved
  tab.click("Approval of Pumps")
  expect tab.texts(css(".record")) == ["Approved by Dr. Lund on Mar 1, 2027. Reference: VAC-7"]
}

test "a switch needs a date, and not one before its approval" {
  tab = open_clinic()
  switch(tab, "Gloves", on: "")
  expect alerts(tab) == ["Give the date of the switch."]
  tab.type("Date of the switch", "2027-02-14")
  tab.click("Switch")
  expect alerts(tab) == ["A switch can't be dated before its clinical approval."]
  expect cards(tab, "switched").is_empty()
}

test "a later date keeps the rebate" {
  tab = open_clinic()
  switch(tab, "Gloves")
  tab.click("Change the date for Gloves")
  tab.type("Date of the switch", "2027-08-14")
  tab.click("Save date")

  // 200 days are left, so 2,000 boxes move and Acme keeps exactly $80,000. The next year has 365
  // days and no such luck: each of the two that follow loses $8,732 − $3,660.
  expect totals(tab) == ["−$500.00", "+$2,000.00", "−$2,000.00", "−$500.00"]
  expect tab.texts(css(".outlook dd")) == ["−$500.00", "−$10,644.00"]
}

test "withdrawing an approval takes its switch out of the total" {
  tab = open_clinic()
  switch(tab, "Gloves")
  tab.click("Approval of Gloves")
  tab.click("Withdraw approval")
  expect cards(tab, "on_trial") == ["Gloves"] and totals(tab) == nothing_saved
}

test "a product with no replacement can't leave Staying" {
  tab = open_clinic()
  drag(tab, "Packs", "on_trial")
  expect tab.is_visible("This product has no replacement on offer. Edit it to add one.")
  expect cards(tab, "on_trial").is_empty()
}

test "the order of the moves doesn't change the total" {
  set_time_limit(120s)
  for order in [
    ["Gloves", "Pumps", "Tubes"],
    ["Tubes", "Gloves", "Pumps"],
    ["Pumps", "Tubes", "Gloves"],
  ] {
    tab = open_clinic()
    for product in order { switch(tab, product) }

    // Acme's $10,000 is gone, and Bolt pays 25% of $15,006.
    expect totals(tab) == ["−$3,554.50", "+$3,294.00", "−$6,248.50", "−$600.00"]
    tab.close()
  }
}

test "an approval keeps the day that's given, and allows a switch from then" {
  tab = open_clinic()
  pick(tab, "Pumps", "Move to Switched")
  tab.type("Approved by", "Dr. Lund")
  tab.type("Date of approval", "2027-02-03")
  tab.click("Record approval")
  tab.type("Date of the switch", "2027-02-03")
  tab.click("Switch")
  expect cards(tab, "switched") == ["Pumps"]
  tab.click("Approval of Pumps")
  expect tab.texts(css(".record")) == ["Approved by Dr. Lund on Feb 3, 2027."]
}
