import test_tabs { BrowserTab, css, open_tab }
import ../rules/contract { Tier }
import ../rules/helpers { day, deal }
import ../testing/boards { clinic, open_clinic, open_with, ward }
import ../testing/steps { switch, totals }

with test_tabs

fn working(tab: BrowserTab, contract: Int) -> List<Text> {
  cells = tab.texts(css(".contract:nth-child({contract}) tbody :is(th, td)"))
  cells.chunks(5).map(row => row.join(" | "))
}

test "each contract shows its terms and its working" {
  tab = open_clinic()

  // Half the year is left, so half the tubes move.
  switch(tab, "Tubes", on: "2027-08-31")
  tab.click("Contracts")
  expect tab.texts(css(".terms")) == [
    "Earned by all spending with Acme, and paid on it.",
    "Earned by Bolt's share of the spending on Infusion. Paid on what's bought from Bolt in that category.",
  ]
  expect tab.texts(css(".tiers li"))
    == ["2% from $50,000", "10% from $80,000", "25% from 90% share"]
  expect tab.texts(css(".tiers .success")) == ["10% from $80,000"]
  expect working(tab, 1) == [
    "Before any switch | $100,000.00 | 10% | $100,000.00 | $10,000.00",
    "Now | $96,340.00 | 10% | $96,340.00 | $9,634.00",
    "If all goes ahead | $59,740.00 | 2% | $59,740.00 | $1,194.80",
    "Next year, as switched | $92,680.00 | 10% | $92,680.00 | $9,268.00",
    "The year after next, as switched | $92,680.00 | 10% | $92,680.00 | $9,268.00",
  ]

  // $3,843 of $14,823 is 25.9259%, which is rounded down.
  expect working(tab, 2)[1] == "Now | 25.92% | 0% | $3,843.00 | $0.00"
}

test "a switch that's dated two years ahead shows only in the last row" {
  tab = open_with(ward())
  switch(tab, "Gloves", on: "2029-03-01")
  tab.click("Contracts")
  expect working(tab, 1)[3..] == [
    "Next year, as switched | $100,000.00 | 10% | $100,000.00 | $10,000.00",
    "The year after next, as switched | $63,400.00 | 0% | $63,400.00 | $0.00",
  ]
}

test "no figure is cut off when two contracts are side by side" {
  tab = open_tab("/")
  tab.resize(1280, 800)
  tab.click("Contracts")
  sheet = tab.bounding_box(css(".contract:first-child"))
  table = tab.bounding_box(css(".contract:first-child table"))
  expect sheet.width < 640.0 and table.x + table.width < sheet.x + sheet.width - 9.0
}

test "a bundled contract is measured on its category, and paid on everything" {
  var board = clinic()
  bundled =
    deal("Acme", [Tier { threshold: 30_000, rate: 3 }], category: "Gloves", is_bundled: true)
  board.put_contract(bundled, seen: board.contracts[0])
  tab = open_with(board)
  tab.click("Contracts")
  expect tab.texts(css(".terms"))[0]
    == "Earned by spending with Acme on Gloves. Paid on what's bought from Acme in every category."
  expect working(tab, 1)[1] == "Now | $36,600.00 | 3% | $100,000.00 | $3,000.00"
}

test "removing the second contract leaves the first as it was, and its rebate in the total" {
  var board = ward()
  board.put_contract(deal("Bolt", [Tier { threshold: 1000, rate: 5 }]))
  board.move(1, :switched, day("2027-03-01"))
  tab = open_with(board)
  expect totals(tab)[0] == "−$1,216.00"

  tab.click("Contracts")
  tab.click("Remove Bolt deal")
  expect tab.texts(css(".contract :is(h2, .terms, .tiers li)"))
    == ["Acme deal", "Earned by all spending with Acme, and paid on it.", "10% from $80,000"]
  tab.click("Board")
  expect totals(tab)[0] == "−$2,680.00"
}
