import json
import test_tabs { BrowserTab, css, open_tab, wait }
import ../rules/board { Board }
import ../rules/contract { Contract, Tier }
import ../rules/details { Details }
import ../rules/helpers { board_of, day, deal, start_year, supply }
import ../testing/boards { open_with, rivals, ward }
import ../testing/steps {
  cards, choose, effects, pick, picked, plan_figures, switch, to_best_plan, totals,
}

with test_tabs

fn offered(tab: BrowserTab) -> List<Text> { tab.texts(css(".proposal button")) }

// A board whose year starts today, and whose products all have their approvals.
fn from_today(products: [Details], contracts: [Contract] = []) -> Board {
  var board = board_of(products, contracts)
  start_year(edit board, "2027-03-01")
  board
}

const four: List<Text> = ["Film dressings", "Foam dressings", "IV start kits", "Saline flushes"]

test "the example's best plan switches all six cards, and loses two tiers" {
  tab = to_best_plan(open_tab("/"))
  expect tab.texts(css(".picked li > *")).join(" | ")
    == [
      "Exam gloves | Apr 1, 2027",
      "Film dressings | Apr 1, 2027",
      "Foam dressings | Needs approval | Apr 1, 2027",
      "IV start kits | Needs approval | Apr 1, 2027",
      "Saline flushes | Needs approval | Apr 1, 2027",
      "Surgical gloves | Needs approval | Apr 1, 2027",
    ].join(" | ")
  expect plan_figures(tab) == ["+$43,308.18", "+$213,652.28", "+$129,951.88"]
  expect tab.texts(css(".span dd"))
    == ["+$148,923.40", "−$75,315.22", "−$30,300.00", "+$467,513.40", "−$223,561.12", "−$30,300.00"]
  expect tab.texts(css(".loses"))
    == ["Loses the 4% tier of Northstar portfolio", "Loses the 6% tier of Corvane IV loyalty"]
  expect effects(tab).has("Surgical gloves If dropped −$10,833.66") and effects(tab).size == 6
}

test "the goal of this year leaves out the exam gloves, and so can the buyer" {
  tab = to_best_plan(open_tab("/"))
  choose(tab, "Goal", "This year")
  expect picked(tab) == four and plan_figures(tab) == ["+$48,569.12", "+$185,601.72", "+$22,802.32"]
  expect effects(tab)[0] == "Exam gloves If added −$2,486.60"

  choose(tab, "Goal", "Three years")
  choose(tab, "Choice for Exam gloves", "Leave out")
  expect picked(tab) == four and effects(tab)[0] == "Exam gloves If added +$17,216.90"
}

test "only the chosen columns are considered, even if a card from another was included" {
  tab = to_best_plan(open_tab("/"))
  choose(tab, "Choice for Saline flushes", "Include")
  choose(tab, "Cards", "On trial and approved")
  expect picked(tab) == ["Exam gloves", "Film dressings", "Foam dressings", "IV start kits"]
  expect plan_figures(tab)[1] == "+$166,505.95" and effects(tab).size == 4

  choose(tab, "Cards", "Approved only")
  expect tab.is_visible("The plan is to switch nothing more.") and picked(tab).is_empty()
  expect plan_figures(tab) == ["+$25,766.80", "+$83,700.40", "$0.00"] and effects(tab).size == 2
  expect offered(tab).is_empty()
}

test "the limit counts the cards that are included, and there's no plan if they're too many" {
  tab = to_best_plan(open_tab("/"))
  choose(tab, "At most", "2")
  expect picked(tab) == ["IV start kits", "Saline flushes"]
    and plan_figures(tab)[1] == "+$156,534.38"

  choose(tab, "At most", "3")
  choose(tab, "Choice for Exam gloves", "Include")
  expect picked(tab) == ["Exam gloves", "Film dressings", "Foam dressings"]
  expect plan_figures(tab)[1] == "+$129,984.64"

  choose(tab, "At most", "0")
  expect tab.texts(css(".proposal [role=alert]"))
    == ["There's no plan, since you've included 1 card and allowed at most 0."]
  expect plan_figures(tab).is_empty() and picked(tab).is_empty()
  choose(tab, "Choice for Exam gloves", "Open")
  expect tab.is_visible("The plan is to switch nothing more.")

  choose(tab, "At most", "2.5")
  expect plan_figures(tab).is_empty() and tab.has_text(css(".proposal"), "has to be a whole number")
}

test "of two cards that tie, the first by name is picked, whichever is on top" {
  for on_top in [1, 2] {
    var board = rivals()
    board.reorder(3 - on_top, none)
    tab = to_best_plan(open_with(board))
    expect picked(tab) == ["Gloves"] and plan_figures(tab)[1] == "+$4,500.00"
    expect effects(tab) == ["Gloves If dropped −$4,500.00", "Masks If added −$16,500.00"]
    tab.close()
  }
}

test "with 17 open cards it may not be the best plan, and with 16 it is" {
  tab = to_best_plan(
    open_with(from_today(List.filled_by(17, at => supply("Item {at}", 100, 10, 9))))
  )
  expect picked(tab).size == 17 and plan_figures(tab)[1] == "+$5,100.00"
  expect tab.is_visible("This may not be the best plan.")

  choose(tab, "Choice for Item 3", "Leave out")
  expect picked(tab).size == 16 and not picked(tab).has("Item 3")
  expect plan_figures(tab)[1] == "+$4,800.00"
    and not tab.is_visible("This may not be the best plan.")
}

test "a tier that the plan loses in a later year is flagged, whatever the goal" {
  var board = ward()
  board.redate(1, day("2028-01-01"))
  tab = to_best_plan(open_with(board))
  choose(tab, "Goal", "This year")
  expect tab.texts(css(".loses")) == ["Loses the 10% tier of Acme deal next year"]
}

test "the plan follows another tab's changes, and the calendar" {
  set_time_limit(120s)
  tab = to_best_plan(open_with(rivals()))
  choose(tab, "Cards", "Approved only")
  other = open_tab("/")
  pick(other, "Gloves", "Move to On trial")
  wait(1s)
  expect picked(tab) == ["Masks"] and tab.texts(css(".day")) == ["Mar 1, 2027"]
  wait(16h)
  expect tab.texts(css(".day")) == ["Mar 2, 2027"]

  switch(other, "Masks")
  wait(1s)
  expect picked(tab).is_empty() and plan_figures(tab) == ["+$1,500.00", "+$4,500.00", "$0.00"]
}

test "an answer is marked while it's out of date, and the last of several quick choices wins" {
  tab = to_best_plan(open_tab("/"))
  expect not tab.is_visible("Working it out…") and tab.count(css("[aria-busy=true]")) == 0
  tab.type("At most", "1")
  expect tab.is_visible("Working it out…") and tab.count(css("[aria-busy=true]")) == 7
  expect tab.is_disabled("Start the trials")
  choose(tab, "At most", "2")
  expect picked(tab) == ["IV start kits", "Saline flushes"]
    and not tab.is_visible("Working it out…")
}

test "starting the trials moves only the staying cards that need approval, and is one step" {
  tab = to_best_plan(open_tab("/"))
  expect offered(tab) == ["Start the trials"]
  tab.click("Start the trials")
  expect cards(tab, "on_trial")
    == ["Surgical gloves", "Saline flushes", "IV start kits", "Foam dressings"]
  expect cards(tab, "staying") == ["Procedure packs", "Sutures", "Pump sets", "Gauze sponges"]
  expect cards(tab, "approved") == ["Exam gloves", "Film dressings"]
  expect totals(tab)[0] == "+$25,766.80"

  // The same cards still need approval, and there's no trial left to start.
  expect picked(to_best_plan(tab)).size == 6 and offered(tab).is_empty()
  tab.click("Board")
  tab.click("Undo")
  expect cards(tab, "staying")[..2] == ["Surgical gloves", "Saline flushes"]
  expect tab.is_disabled("Undo")
}

test "making the switches leaves the card that isn't in the plan" {
  tab = to_best_plan(open_with(rivals()))
  expect offered(tab) == ["Make these switches"]
  tab.click("Make these switches")
  expect cards(tab, "switched") == ["Gloves"] and cards(tab, "approved") == ["Masks"]
  expect totals(tab)[0] == "+$1,500.00"
}

test "three cards that only pay together are switched from today, and undone in one step" {
  names: List<Text> = ["Caps", "Gowns", "Masks"]
  var board = from_today(names.map(name => supply(name, 1000, 10, 10.50)), [
    deal("Bolt", [Tier { threshold: 30_000, rate: 10 }]),
  ])
  for id in 1..=3 { board.move(id, :approved, day("2027-02-01")) }
  tab = to_best_plan(open_with(board))
  expect picked(tab) == names and tab.texts(css(".day")).all(it => it == "Mar 1, 2027")
  expect plan_figures(tab) == ["+$1,650.00", "+$4,950.00", "+$4,950.00"]

  tab.click("Make these switches")
  expect cards(tab, "switched") == names
  expect tab.texts(css(".product footer :first-child:is(button)"))
    == List.filled(3, Text("Mar 1, 2027"))
  expect totals(tab)[0] == "+$1,650.00" and tab.texts(css(".outlook dd"))[1] == "+$4,950.00"
  tab.click("Undo")
  expect tab.stored(:local, "plan") == json.encode(board) and tab.is_disabled("Undo")
}

test "nothing is switched if another tab has just changed the board" {
  tab = to_best_plan(open_with(rivals()))
  var changed = rivals()
  changed.move(1, :switched, day("2027-03-01"))
  tab.store(:local, "plan", json.encode(changed), is_heard: false)
  tab.click("Make these switches")
  expect tab.is_visible(
    "The board has changed since that plan was worked out, so nothing was moved."
  )
  expect tab.stored(:local, "plan") == json.encode(changed)
  wait(100ms)
  expect tab.is_visible("The plan is to switch nothing more.")
}

test "a plan's switches can't be made while the next plan is being worked out" {
  tab = to_best_plan(open_tab("/"))
  choose(tab, "Cards", "Approved only")
  choose(tab, "Choice for Exam gloves", "Include")
  tab.type("At most", "1")
  expect tab.is_visible("Working it out…") and tab.is_disabled("Make these switches")
  wait(100ms)
  expect not tab.is_visible("Working it out…") and tab.is_enabled("Make these switches")
  expect picked(tab) == ["Exam gloves"] and plan_figures(tab)[..2] == ["−$568.67", "+$24,953.43"]
}
