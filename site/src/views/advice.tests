import test_tabs { BrowserTab, css }
import ../clinic { open_clinic, pick, switch }

with test_tabs

fn warnings(tab: BrowserTab) -> List<Text> { tab.texts(css(".warning-note :is(b, p)")) }

test "a threshold is at risk, then lost, then put off until next year" {
  tab = open_clinic()
  expect warnings(tab) == [
    "Acme deal: 10% is at risk",
    "Switch Gloves as planned and it pays 2%, which is $8,732.00 less.",
  ]

  switch(tab, "Gloves")
  expect warnings(tab)
    == ["Acme deal: 10% is lost", "After the switches so far it pays 2%, which is $8,732.00 less."]

  tab.click("Change the date for Gloves")
  tab.type("Date of the switch", "2027-08-14")
  tab.click("Save date")
  expect warnings(tab) == [
    "Acme deal: 10% goes next year",
    "Once the switches run for a whole year it pays 2%, which is $6,732.00 less than this year.",
  ]

  pick(tab, "Gloves", "Move to Staying")
  expect warnings(tab).is_empty() and tab.is_visible("No threshold is lost, or close to it.")
}

test "a pair is pointed out, and followed until both halves are switched" {
  tab = open_clinic()

  // Each alone loses 10% of $7,320 from Acme. Together they win 25% of $15,006 from Bolt.
  figures: List<Text> = ["−$832.00", "−$1,098.00", "+$1,821.50"]
  expect tab.texts(css(".pair-note dt")) == ["Pumps alone", "Tubes alone", "Together"]
  expect tab.texts(css(".pair-note dd")) == figures
  expect tab.texts(css(".flag.pairs")) == ["Pays together with Tubes", "Pays together with Pumps"]

  switch(tab, "Tubes")
  expect tab.texts(css(".pair-note p")) == ["Switch Pumps to finish the pair."]
  switch(tab, "Pumps")
  expect tab.texts(css(".pair-note p")) == ["Both are switched. Keep them that way."]
  expect tab.texts(css(".pair-note dd")) == figures
  expect tab.texts(css(".total dd")) == ["+$1,821.50"]
}

test "a card shows what its own switch adds, given the others" {
  tab = open_clinic()
  expect tab.texts(css("#product-2 :is(.signed, dd)"))
    == ["−$832.00", "$0.00", "−$732.00", "−$100.00"]
  switch(tab, "Tubes")
  expect tab.texts(css("#product-2 :is(.signed, dd)"))
    == ["+$2,919.50", "$0.00", "+$3,019.50", "−$100.00"]
}

test "a threshold can be close, or at risk from two switches together" {
  set_time_limit(120s)
  tab = open_clinic()
  pick(tab, "Gloves", "Move to Staying")
  tab.click("Contracts")
  tab.click("Edit Acme deal")
  tab.type("Threshold 2", "90000")
  tab.click("Save contract")
  tab.click("Board")
  pick(tab, "Pumps", "Move to On trial")
  pick(tab, "Tubes", "Move to On trial")

  // Acme would pay 2% of $85,360.
  expect warnings(tab) == [
    "Acme deal: 10% is at risk",
    "Switch Pumps and Tubes as planned and it pays 2%, which is $8,292.80 less.",
  ]

  // It pays $9,268 now, and would pay 2% of $89,999.99.
  pick(tab, "Tubes", "Move to Staying")
  switch(tab, "Pumps")
  expect warnings(tab) == [
    "Acme deal: 10% is close",
    "There's $2,680.00 to spare. Past that it pays 2%, which is $7,468.00 less.",
  ]
}
