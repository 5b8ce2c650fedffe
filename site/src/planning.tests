import json
import test_tabs { BrowserTab, open_tab, wait }
import ./rules/helpers { day, supply }
import ./testing/boards { open_with, rivals, ward }
import ./testing/steps {
  choose, effects, from_file_menu, pick, picked, plan_figures, split_off, to_best_plan,
}

with test_tabs

// The three choices, and that for the product whose id is 1, unless another is named.
fn choices(tab: BrowserTab, product: Str = "Masks") -> List<Text> {
  wait(100ms)
  ["Goal", "Cards", "At most", "Choice for {product}"].map(field => tab.value(field))
}

fn with_choices_made() -> BrowserTab {
  tab = to_best_plan(open_with(rivals()))
  choose(tab, "Goal", "This year")
  choose(tab, "Cards", "Approved only")
  choose(tab, "At most", "1")
  choose(tab, "Choice for Masks", "Include")
  tab
}

fn load_example(tab: BrowserTab) {
  from_file_menu(tab, "Load the example…")
  tab.click("Load it")
}

const made: List<Text> = ["this_year", "approved_only", "1", "include"]
const defaults: List<Text> = ["three_years", "every_offer", "", "open"]

test "the choices outlast changes to the board, but aren't saved, and go with a reload" {
  set_time_limit(120s)
  tab = with_choices_made()
  expect tab.stored(:local, "plan") == json.encode(rivals()) and tab.is_disabled("Undo")
  expect tab.stored_keys(:local) == ["plan"]

  tab.click("Board")
  pick(tab, "Masks", "Remove")
  tab.click("Undo")
  expect choices(to_best_plan(tab)) == made

  tab.reload()
  expect choices(to_best_plan(tab)) == defaults
}

test "the choices go when another board is opened, and when that's undone" {
  set_time_limit(120s)
  tab = with_choices_made()
  load_example(tab)
  expect choices(tab, product: "Surgical gloves") == defaults

  choose(tab, "Choice for Surgical gloves", "Leave out")
  tab.click("Undo")
  expect choices(tab) == defaults
}

test "the choices go when another tab opens a board, but not when it changes this one" {
  set_time_limit(120s)
  (tab, other) = (with_choices_made(), open_tab("/"))
  pick(other, "Gloves", "Move to On trial")
  expect choices(tab) == made
  load_example(other)
  expect choices(tab, product: "Surgical gloves") == defaults
}

test "a product doesn't inherit the choice for one whose adding was undone" {
  tab = to_best_plan(open_with(rivals()))
  for name in ["Caps", "Gowns"] {
    var board = rivals()
    _ = board.add(supply(name, 100, 10, 9), day("2027-03-01"))
    tab.store(:local, "plan", json.encode(board))
    expect choices(tab, product: name) == defaults
    choose(tab, "Choice for {name}", "Include")
    tab.store(:local, "plan", json.encode(rivals()))
    wait(100ms)
  }
}

test "a card that's split keeps its choice, and the new one is open" {
  set_time_limit(120s)
  tab = to_best_plan(open_with(ward()))
  expect tab.is_visible("The plan is to switch nothing more.")
  choose(tab, "Choice for Gloves", "Leave out")
  tab.click("Board")
  split_off(tab, "Gloves", "Gloves East", "2000")
  expect picked(to_best_plan(tab)) == ["Gloves East"] and plan_figures(tab)[1] == "+$6,000.00"
  expect tab.value("Choice for Gloves") == "leave_out"
  expect tab.value("Choice for Gloves East") == "open"
  expect effects(tab)[0] == "Gloves If added −$14,040.00"

  // The next card to be split off gets the id of one that was undone, but not its choice.
  choose(tab, "Choice for Gloves East", "Include")
  tab.click("Board")
  tab.click("Undo")
  split_off(tab, "Gloves", "Gloves West", "1000")
  expect to_best_plan(tab).value("Choice for Gloves West") == "open"
  expect tab.value("Choice for Gloves") == "leave_out"
}
