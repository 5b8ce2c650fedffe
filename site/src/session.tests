import test_tabs { css, open_tab, wait }
import ./testing/boards { open_clinic }
import ./testing/steps { cards, pick, switch, totals }

with test_tabs

test "a switch is undone and redone in one step, by button or by keys" {
  tab = open_clinic()
  expect tab.is_disabled("Undo")
  switch(tab, "Gloves")
  tab.click("Undo")
  expect cards(tab, "approved") == ["Gloves"] and tab.is_disabled("Undo")
  tab.press("control+shift+z")
  expect totals(tab)[0] == "−$5,572.00" and tab.is_disabled("Redo")
  tab.press("control+z")
  tab.reload()
  expect totals(tab)[0] == "$0.00"
}

test "a change that's refused leaves nothing to undo" {
  tab = open_clinic()
  switch(tab, "Gloves", on: "2027-01-01")
  tab.click("Cancel")
  expect tab.is_disabled("Undo")
}

test "two tabs work on one board, and Undo can't erase the other's work" {
  tab = open_clinic()
  other = open_tab("/")
  pick(tab, "Pumps", "Move to On trial")
  pick(other, "Tubes", "Move to On trial")
  expect cards(tab, "on_trial") == ["Pumps", "Tubes"] and tab.is_disabled("Undo")
  other.click("Undo")
  expect cards(tab, "on_trial") == ["Pumps"]
}

test "a planned date slips along with the calendar" {
  tab = open_clinic()
  wait(16h)
  expect tab.texts(css("#product-2 footer")) == ["Mar 2, 2027"]
}
