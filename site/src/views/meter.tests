import test_tabs { BrowserTab, css }
import ../rules/contract { Tier }
import ../rules/helpers { board_of, deal, supply }
import ../testing/boards { open_clinic, open_with }
import ../testing/steps { cards, switch, totals }

with test_tabs

fn standings(tab: BrowserTab) -> List<Text> {
  tab.texts(css(".standing :is(b, .status-line > span)"))
}

fn style(tab: BrowserTab, contract: Int, part: Str) -> Text {
  tab.attribute(css(".standing:nth-of-type({contract}) {part}"), "style") else ""
}

test "every contract is recalculated after a switch" {
  tab = open_clinic()
  expect standings(tab) == [
    "$10,000.00", "Pays 10%, with $20,000.00 to spare", "$0.00",
    "$0.00", "$13,176.00 short of the 25% tier", "$0.00",
  ]

  // Bolt gets $7,686 of a category that's now $15,006, and needs 90% of that, or $13,505.40.
  switch(tab, "Tubes")
  expect standings(tab) == [
    "$9,268.00", "Pays 10%, with $12,680.00 to spare", "−$732.00",
    "$0.00", "$5,819.40 short of the 25% tier", "$0.00",
  ]

  // Acme's meter runs to $110,000, and the gloves would take it down to $56,080.
  expect style(tab, 1, ".was") == "width: 90.9%;" and style(tab, 1, ".now") == "width: 84.3%;"
  expect style(tab, 1, ".ahead") == "left: 51%;"
    and style(tab, 1, ".tick + .tick") == "left: 72.7%;"
  expect style(tab, 2, ".now") == "width: 51.2%;" and style(tab, 2, ".tick") == "left: 90%;"
}

test "a card that's held over Switched shows what would happen, until it's put back" {
  tab = open_clinic()
  tab.press_in("Move Gloves", "space")
  tab.press("right")
  expect tab.is_visible("If you drop it here") and totals(tab)[0] == "−$5,572.00"
  expect standings(tab)[..3] == ["$1,268.00", "Pays 2%, with $13,400.00 to spare", "−$8,732.00"]

  tab.press("escape")
  expect not tab.is_visible("If you drop it here") and totals(tab)[0] == "$0.00"
  expect cards(tab, "approved") == ["Gloves"] and standings(tab)[0] == "$10,000.00"
}

test "a lost tier turns its meter red, and holding the card over Approved shows it coming back" {
  tab = open_clinic()
  expect tab.count(css(".dropped")) == 0
  switch(tab, "Gloves")
  expect tab.count(css(".standing:nth-of-type(1) .dropped")) == 1
  expect tab.texts(css(".tick.reached")) == ["2%"]

  tab.press_in("Move Gloves", "space")
  tab.press("left")
  expect totals(tab)[0] == "$0.00" and tab.count(css(".dropped")) == 0
  expect tab.texts(css(".tick.reached")) == ["2%", "10%"]
}

test "the labels of close tiers keep clear of each other, and of what's above the meter" {
  set_time_limit(120s)
  tiers: List<Tier> = [
    Tier { threshold: 1_250_000, rate: 1 },
    Tier { threshold: 1_600_000, rate: 1.25 },
    Tier { threshold: 2_000_000, rate: 10.25 },
    Tier { threshold: 2_050_000, rate: 10.5 },
    Tier { threshold: 2_100_000, rate: 20.75 },
  ]
  tab = open_with(board_of([supply("Gloves", 206_000, 10, 9)], [deal("Acme", tiers)]))
  for width in [1280, 320] {
    tab.resize(width, 800)
    for (screen, above) in [("Contracts", ".tiers"), ("Board", ".standing header")] {
      tab.click(screen)
      expect tab.texts(css(".tick span")) == ["1%", "1.25%", "10.25%", "10.5%", "20.75%"]
      boxes = tab.bounding_boxes(css(".tick span, {above}"))
      for at, box in boxes { expect not boxes[..at].any(other => other.overlaps(box)) }
    }
  }
}
