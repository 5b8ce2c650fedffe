import test_tabs { BrowserTab, css }
import ../rules/contract { Contract, Tier }
import ../rules/details { Details, Offer }
import ../rules/helpers { day, deal, supply }
import ../rules/name { named }
import ../testing/boards { clinic, open_clinic, open_with, ward }
import ../testing/steps { pick, switch }

with test_tabs

fn warnings(tab: BrowserTab) -> List<Text> { tab.texts(css(".warning-note :is(b, p)")) }

test "a threshold is at risk, then lost, then put off until next year" {
  tab = open_clinic()
  expect warnings(tab) == [
    "Acme deal: 10% is at risk",
    "Switch Gloves as planned and it pays 2%, which is $8,732.00 less.",
  ]

  switch(tab, "Gloves")
  expect warnings(tab)
    == ["Acme deal: 10% is lost", "After the switches so far it pays 2%, which is $8,732.00 less."]

  tab.click("Change the date for Gloves")
  tab.type("Date of the switch", "2027-08-14")
  tab.click("Save date")
  expect warnings(tab) == [
    "Acme deal: 10% goes next year",
    "Next year it pays 2%, which is $6,732.00 less than this year.",
  ]

  pick(tab, "Gloves", "Move to Staying")
  expect warnings(tab).is_empty() and tab.is_visible("No threshold is lost, or close to it.")
}

test "a switch that's partway through next year isn't said to have run for all of it" {
  tab = open_clinic()
  for product in ["Pumps", "Tubes"] { switch(tab, product) }
  switch(tab, "Gloves", on: "2028-09-01")

  // Acme keeps $67,220 next year, which earns 2%. A whole year leaves it earning nothing.
  expect warnings(tab) == [
    "Acme deal: 10% goes next year",
    "Next year it pays 2%, which is $7,191.60 less than this year.",
    "Acme deal: 2% goes the year after next",
    "The year after next it pays nothing, which is $1,344.40 less than next year.",
  ]
}

test "a switch that's made late in next year loses its tier the year after" {
  var board = ward()
  board.move(1, :switched, day("2028-11-01"))
  tab = open_with(board)
  expect tab.texts(css(".outlook dd"))[1] == "−$1,477.00"
  expect warnings(tab) == [
    "Acme deal: 10% goes the year after next",
    "The year after next it pays nothing, which is $8,797.00 less than next year.",
  ]
}

test "a switch that's planned late is a risk to next year, which goes once it's switched" {
  var board = ward()
  board.move(1, :approved, day("2027-11-01"))
  tab = open_with(board)
  flags: List<Text> = ["Loses the 10% tier of Acme deal next year"]
  expect tab.texts(css("#product-1 .signed")) == ["+$1,210.00"]
  expect tab.texts(css("#product-1 .flag")) == flags
  expect warnings(tab) == [
    "Acme deal: 10% is at risk next year",
    "Switch Gloves as planned and next year it pays nothing, which is $10,000.00 less.",
  ]

  switch(tab, "Gloves", on: "2027-11-01")
  expect tab.texts(css("#product-1 .flag")) == flags
  expect warnings(tab) == [
    "Acme deal: 10% goes next year",
    "Next year it pays nothing, which is $8,790.00 less than this year.",
  ]
}

fn warnings_if_approved_for(on: Str) -> List<Text> {
  var board = ward()
  board.move(1, :approved, day(on))
  tab = open_with(board)
  shown = warnings(tab)
  tab.close()
  shown
}

test "a risk is given once, for its first year, and not beyond the third" {
  expect warnings_if_approved_for("2027-03-01") == [
    "Acme deal: 10% is at risk",
    "Switch Gloves as planned and it pays nothing, which is $10,000.00 less.",
  ]
  expect warnings_if_approved_for("2028-11-01") == [
    "Acme deal: 10% is at risk the year after next",
    "Switch Gloves as planned and the year after next it pays nothing, which is $10,000.00 less.",
  ]
  expect warnings_if_approved_for("2029-11-01").is_empty()
}

test "two late switches are a risk to next year, though neither card is flagged" {
  var board = ward(offered: [("Gloves", 1500), ("Masks", 1500)])
  board.move(1, :approved, day("2027-11-01"))
  board.move(2, :on_trial, day("2027-11-01"))
  tab = open_with(board)
  expect tab.count(css(".product .flag")) == 0
  expect warnings(tab) == [
    "Acme deal: 10% is at risk next year",
    "Switch Gloves and Masks as planned and next year it pays nothing, which is $10,000.00 less.",
  ]
}

test "a later year's risk takes its place by amount, and doesn't hide that a tier is close" {
  var board = ward(offered: [("Gloves", 1700), ("Masks", 1000)])
  board.move(1, :switched, day("2027-03-01"))
  board.move(2, :approved, day("2028-03-01"))
  expect warnings(open_with(board)) == [
    "Acme deal: 10% is close",
    "There's $3,000.00 to spare. Past that it pays nothing, which is $8,300.00 less.",
    "Acme deal: 10% is at risk next year",
    "Switch Masks as planned and next year it pays nothing, which is $8,300.00 less.",
  ]

  board.put_contract(Contract {
    ..deal("Acme", [Tier { threshold: 90_000, rate: 1 }]),
    name: named("A"),
  })

  board.put_contract(Contract {
    ..deal("Acme", [Tier { threshold: 75_000, rate: 20 }]),
    name: named("B"),
  })

  expect open_with(board).texts(css(".warning-note b")) == [
    "A: 1% is lost",
    "B: 20% is at risk next year",
    "Acme deal: 10% is close",
    "Acme deal: 10% is at risk next year",
  ]
}

test "a pair is pointed out, and followed until both halves are switched" {
  tab = open_clinic()

  // Each alone loses 10% of $7,320 from Acme. Together they win 25% of $15,006 from Bolt.
  figures: List<Text> = ["−$832.00", "−$1,098.00", "+$1,821.50"]
  expect tab.texts(css(".pair-note dt")) == ["Pumps alone", "Tubes alone", "Together"]
  expect tab.texts(css(".pair-note dd")) == figures
  expect tab.texts(css(".flag.pairs")) == ["Pays together with Tubes", "Pays together with Pumps"]

  switch(tab, "Tubes")
  expect tab.texts(css(".pair-note p")) == ["Switch Pumps to finish the pair."]
  switch(tab, "Pumps")
  expect tab.texts(css(".pair-note p")) == ["Both are switched. Keep them that way."]
  expect tab.texts(css(".pair-note dd")) == figures
  expect tab.texts(css(".total dd")) == ["+$1,821.50"]
  pick(tab, "Tubes", "Move to Approved")
  expect tab.texts(css(".pair-note p")) == ["Switch Tubes to finish the pair."]
}

test "a card shows what its own switch adds, given the others" {
  tab = open_clinic()
  expect tab.count(css("#product-2 .loss")) == 1 and tab.count(css("#product-2 .gain")) == 0
  expect tab.texts(css("#product-2 :is(.signed, dd)"))
    == ["−$832.00", "$0.00", "−$732.00", "−$100.00"]
  switch(tab, "Tubes")
  expect tab.texts(css("#product-2 :is(.signed, dd)"))
    == ["+$2,919.50", "$0.00", "+$3,019.50", "−$100.00"]
  expect tab.count(css("#product-2 .loss")) == 0 and tab.count(css("#product-2 .gain")) == 1
}

test "a threshold can be close, or at risk from two switches together" {
  set_time_limit(120s)
  tab = open_clinic()
  pick(tab, "Gloves", "Move to Staying")
  tab.click("Contracts")
  tab.click("Edit Acme deal")
  tab.type("Threshold 2", "90000")
  tab.click("Save contract")
  tab.click("Board")
  pick(tab, "Pumps", "Move to On trial")
  pick(tab, "Tubes", "Move to On trial")

  // Acme would pay 2% of $85,360.
  expect warnings(tab) == [
    "Acme deal: 10% is at risk",
    "Switch Pumps and Tubes as planned and it pays 2%, which is $8,292.80 less.",
  ]

  // It pays $9,268 now, and would pay 2% of $89,999.99.
  pick(tab, "Tubes", "Move to Staying")
  switch(tab, "Pumps")
  expect warnings(tab) == [
    "Acme deal: 10% is close",
    "There's $2,680.00 to spare. Past that it pays 2%, which is $7,468.00 less.",
  ]
}

test "what's lost comes first, then the most that's at stake, and the rest can be shown" {
  var board = clinic()
  for (name, tier) in [
    ("A", Tier { threshold: 70_000, rate: 3 }),
    ("B", Tier { threshold: 99_000, rate: 1 }),
    ("C", Tier { threshold: 70_000, rate: 20 }),
    ("D", Tier { threshold: 70_000, rate: 2 }),
  ] {
    board.put_contract(Contract { ..deal("Acme", [tier]), name: named(name) })
  }

  tab = open_with(board)
  switch(tab, "Pumps")
  first: List<Text> = [
    "B: 1% is lost",
    "C: 20% is at risk",
    "Acme deal: 10% is at risk",
    "A: 3% is at risk",
  ]
  expect tab.texts(css(".warning-note b")) == first
  tab.click("Show more (1 hidden)")
  expect tab.texts(css(".warning-note b")) == first + ["D: 2% is at risk"]
}

test "a lower rate that pays more says so" {
  var board = clinic()
  board.remove_contract(named("Acme deal"))
  tiers: List<Tier> = [Tier { threshold: 0, rate: 9 }, Tier { threshold: 90, rate: 10 }]
  board.put_contract(
    deal("Bolt", tiers, basis: :share, category: "Apparel", is_bundled: true),
    seen: board.contracts[0],
  )
  for (name, quantity) in [("Masks", 100), ("Caps", 50)] {
    details = Details {
      ..supply(name, quantity, 10, 10, category: "Apparel"),
      supplier: named("Bolt"),
    }

    _ = board.add(
      Details {
        ..details,
        offer: details.offer.map(it => Offer { ..it, supplier: named("Cole") }),
      },
      day("2027-03-01"),
    )
  }

  tab = open_with(board)
  for product in ["Caps", "Gloves"] { switch(tab, product) }

  // Bolt paid 10% of $1,500. It has lost a third of the apparel, and pays 9% of $1,000 + $32,940.
  expect warnings(tab)
    == ["Bolt deal: 10% is lost", "After the switches so far it pays 9%, which is $2,904.60 more."]
}
