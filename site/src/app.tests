import test_tabs { css, open_blank_tab, open_tab }
import ./testing/boards { open_clinic }
import ./testing/steps { alerts, from_file_menu, pick, switch, totals }

with test_tabs

test "a first visit shows the example, with gloves that are cheaper but lose money" {
  tab = open_tab("/")

  // Gowns save 2,900 × $8.30 and masks 9,500 × $1.35, and Northstar's 4% is lost on $198,205.
  expect tab.texts(css(".sum dd")) == ["+$25,766.80", "+$36,895.00", "−$7,928.20", "−$3,200.00"]
  expect tab.texts(css("[data-stage=approved] h3")) == ["Exam gloves", "Film dressings"]
  expect tab.texts(css("[data-stage=approved] .loses"))
    == ["Loses the 4% tier of Northstar portfolio"]
}

test "an empty board can be started, and the example loaded again" {
  tab = open_tab("/")
  tab.click("Start your own board")
  tab.click("Start")
  expect alerts(tab) == ["Give the board a name."]
  tab.type("Name", "Hillside")
  tab.type("Contract year starts", "2027-01-01")
  tab.click("Start")
  tab.reload()
  expect tab.is_visible("Hillside · Jan 1, 2027 to Dec 31, 2027")
  expect tab.is_visible("Start with what you buy") and not tab.is_visible("Start your own board")
  expect totals(tab) == ["$0.00", "$0.00", "$0.00", "$0.00"]

  from_file_menu(tab, "Load the example…")
  tab.click("Load it")
  expect totals(tab)[0] == "+$25,766.80"
}

test "another contract year changes how much of a switch counts, and one that's over says so" {
  tab = open_clinic()
  switch(tab, "Gloves")
  from_file_menu(tab, "Name and contract year…")
  tab.type("Contract year starts", "2026-05-13")
  tab.click("Save")

  // The 73 days from March 1 to May 12 are a fifth of that year, or 732 boxes.
  expect totals(tab) == ["−$500.00", "+$732.00", "−$732.00", "−$500.00"]
  expect not tab.is_visible("Change the year")
  from_file_menu(tab, "Name and contract year…")
  tab.type("Contract year starts", "2026-03-01")
  tab.click("Save")
  expect tab.is_visible("Change the year")
}

test "a saved board that can't be read is reported" {
  tab = open_blank_tab()
  tab.store(:local, "plan", `{"title":`)
  tab.visit("/")
  expect tab.has_text(css("[role=alert].notice"), "can't be read")
}

test "every screen fits a phone" {
  tab = open_tab("/")
  tab.resize(360, 740)
  for screen in ["Best plan", "Products", "Contracts", "Board"] {
    tab.click(screen)
    expect not tab.overflows_horizontally(css("html"))
  }

  tab.click("Change the date for Surgical gloves")
  expect not tab.overflows_horizontally(css("dialog"))
}

test "every tooltip can be reached by the keys" {
  tab = open_clinic()
  for screen in ["Board", "Products", "Contracts"] {
    tab.click(screen)
    expect tab.count(css("[data-tip]")) > 0
    expect tab.texts(css("[data-tip]:not(button, input, a[href], [tabindex='0'])")).is_empty()
  }
}

test "clicking and typing at random breaks nothing" {
  set_time_limit(180s)
  tab = open_clinic()
  tab.run_random_steps(80)
}

test "the forecast counts what's on trial or approved, and the cards show what's bought" {
  tab = open_clinic()
  expect tab.texts(css(".outlook dd")) == ["−$5,572.00", "$0.00"]
  expect tab.texts(css(".count")) == ["3", "0", "1", "0"]
  expect tab.texts(css(".route"))[1..]
    == ["Acme $10.00 → Bolt $10.50", "Acme · $48,760.00 a year", "Acme $10.00 → Bolt $9.00"]

  // With the tubes too, Acme pays 2% of $56,080, and the prices fall by $3,660 − $366.
  pick(tab, "Tubes", "Move to On trial")
  expect tab.texts(css(".outlook dd")) == ["−$6,084.40", "$0.00"]
}
