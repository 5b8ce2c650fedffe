import test_tabs { BrowserTab, css, open_tab }
import ../rules/contract { Contract, Tier }
import ../rules/details { Details, Offer }
import ../rules/helpers { board_of, day, deal, start_year, supply }
import ../rules/money { Amount }
import ../rules/name { named }
import ../testing/boards { clinic, open_clinic, open_with, ward }
import ../testing/steps { alerts, switch, totals }

with test_tabs

fn open_gloves() -> BrowserTab {
  tab = open_clinic()
  tab.click("Change the date for Gloves")
  tab
}

fn figures(tab: BrowserTab) -> List<Text> { tab.texts(css(".span :is(.signed, dd)")) }

test "the dialog shows this year and three years, and the tier that goes" {
  tab = open_gloves()
  expect figures(tab) == [
    "−$5,572.00", "+$3,660.00", "−$8,732.00", "−$500.00",
    "−$15,716.00", "+$10,980.00", "−$26,196.00", "−$500.00",
  ]
  expect tab.texts(css("dialog .flag")) == ["Loses the 10% tier of Acme deal"]

  tab.type("Date of the switch", "2027-08-14")
  expect figures(tab)[0] == "−$500.00" and figures(tab)[4] == "−$10,644.00"
  expect tab.texts(css("dialog .flag")) == [
    "Keeps the 10% tier of Acme deal with only $0.00 to spare",
    "Loses the 10% tier of Acme deal next year",
  ]

  tab.type("Date of the switch", "2027-12-01")
  expect tab.texts(css("dialog .flag")) == ["Loses the 10% tier of Acme deal next year"]
}

test "the best date is the first that keeps the tier, and planning it switches nothing" {
  tab = open_gloves()
  tab.click("Best for this year: Aug 14")
  expect tab.value("Date of the switch") == "2027-08-14"
  tab.click("Save date")
  expect tab.texts(css("#product-1 .signed")) == ["−$500.00"] and totals(tab)[0] == "$0.00"
}

test "the chart has its cliff between August 13 and 14" {
  tab = open_gloves()

  // On August 13, 2,010 boxes move, and Acme pays 2% of $79,900: 2,010 − 8,402 − 500.
  expect tab.texts(css(".range")) == ["−$6,892.00 to −$500.00"]
  outline = tab.attribute(css(".losses"), "points") else ""
  expect outline.starts_with("0,0 0,113.2 ") and outline.contains(" 271.2,140 272.9,10.2 ")

  tab.point_at(css("figure svg"), 272.9, 70.0)
  tab.pointer_down()
  tab.pointer_up()
  tab.point_at(css("figure svg"), 500.0, 70.0)
  expect tab.value("Date of the switch") == "2027-08-14"
  expect tab.attribute(css("figure circle"), "cy") == "10.2"
}

test "a switch can't be planned for yesterday" {
  tab = open_gloves()
  tab.type("Date of the switch", "2027-02-28")
  tab.click("Save date")
  expect alerts(tab) == ["A planned date can't be in the past."]
}

test "a switch that has been made can be given the earlier day that it really happened" {
  tab = open_clinic()
  switch(tab, "Gloves")
  tab.click("Change the date for Gloves")
  tab.type("Date of the switch", "2027-02-20")
  tab.click("Save date")
  expect alerts(tab).is_empty()
  expect tab.texts(css("#product-1 footer button"))[0] == "Feb 20, 2027"
}

test "neither the date that's offered nor the best one has passed" {
  var board = clinic()
  start_year(edit board, "2026-07-01")
  board.redate(1, day("2027-02-16"))
  tab = open_with(board)
  tab.click("Change the date for Gloves")
  expect tab.value("Date of the switch") == "2027-03-01"

  // Every day since the middle of December would have done as well.
  expect tab.is_visible("Best for this year: Mar 1")
}

test "a rate that falls this year, and further next year, is flagged for both" {
  tab = open_clinic()
  for product in ["Pumps", "Tubes"] { switch(tab, product) }
  tab.click("Change the date for Gloves")

  // Acme keeps $67,060 this year, which earns 2%, and $48,760 next year, which earns nothing.
  tab.type("Date of the switch", "2027-08-31")
  expect tab.texts(css("dialog .flag"))
    == ["Loses the 10% tier of Acme deal", "Loses the 10% tier of Acme deal next year"]
}

test "a card and its dialog flag a tier once, for the first year that loses it" {
  for (on, flag) in [
    ("2027-03-01", "Loses the 10% tier of Acme deal"),
    ("2027-11-01", "Loses the 10% tier of Acme deal next year"),
    ("2028-11-01", "Loses the 10% tier of Acme deal the year after next"),
  ] {
    var board = ward()
    board.move(1, :approved, day(on))
    tab = open_with(board)
    expect tab.texts(css("#product-1 .flag")) == [flag]
    tab.click("Change the date for Gloves")
    expect tab.texts(css("dialog .flag")) == [flag]

    // This one only loses it in the fourth year.
    tab.type("Date of the switch", "2029-11-01")
    expect tab.texts(css("dialog .flag")).is_empty()
    tab.close()
  }
}

// Acme has $81,000 of a category, and needs 80%. Cole offers the 1,000 masks that Bolt sells.
fn flags_for_masks(price: Amount, offered: Amount) -> List<Text> {
  masks = supply("Masks", 1000, price, offered)
  offer = masks.offer.map(it => Offer { ..it, supplier: named("Cole") })
  share = deal("Acme", [Tier { threshold: 80, rate: 10 }], basis: :share, category: "Gloves")
  var board = board_of(
    [
      Details { ..supply("Packs", 8100, 10, 0), offer: none },
      Details { ..masks, supplier: named("Bolt"), offer },
    ],
    [Contract { ..share, name: named("Acme share") }],
  )
  start_year(edit board, "2027-03-01")
  tab = open_with(board)
  tab.click("Change the date for Masks")
  tab.type("Date of the switch", "2027-03-01")
  flags = tab.texts(css("dialog .flag"))
  tab.close()
  flags
}

test "a share that a rival's dearer replacement thins is a close call" {
  expect flags_for_masks(10, 19)
    == ["Keeps the 10% tier of Acme share with only $1,000.00 to spare"]
}

test "a close share isn't flagged if the switch leaves as much to spare, or wins its tier" {
  prices: List<Amount> = [19, 20, 30]
  for price in prices { expect flags_for_masks(price, 19).is_empty() }
}

test "the year's last day moves some units, and the next day only bears the switching cost" {
  tab = open_tab("/")
  tab.click("Change the date for Exam gloves")
  for (on, this_year, three_years, is_after) in [
    ("2028-02-29", "−$6,412.81", "−$38,824.31", false),
    ("2028-03-01", "−$6,500.00", "−$38,911.50", true),
  ] {
    tab.type("Date of the switch", on)
    expect tab.texts(css(".span .signed")) == [this_year, three_years]
    expect tab.texts(css("dialog .flag")) == ["Loses the 4% tier of Northstar portfolio next year"]
    expect tab.is_visible("That's after this contract year, which still bears the switching cost.")
      == is_after
  }
}
