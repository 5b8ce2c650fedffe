import test_tabs { BrowserTab, css, open_tab }
import ../rules/helpers { day }
import ../testing/boards { open_with, ward }
import ../testing/steps { alerts, from_file_menu, totals }

with test_tabs

fn notes_for(tab: BrowserTab, starts: Str) -> List<Text> {
  tab.type("Contract year starts", starts)
  tab.texts(css("dialog [role=status]"))
}

const one = "1 switch dated before this day will be counted again, with its switching cost."

test "a later year says that a switch will be counted again, and can still be saved" {
  var board = ward()
  board.move(1, :switched, day("2027-11-01"))
  tab = open_with(board)
  from_file_menu(tab, "Name and contract year…")
  expect notes_for(tab, "2027-11-01").is_empty()
  expect notes_for(tab, "").is_empty()
  expect notes_for(tab, "2028-03-01") == [one]
  tab.click("Save")
  expect totals(tab)[0] == "−$2,680.00"
}

test "only switched cards are counted, and only when the year is moved on" {
  var board = ward(offered: [("Gloves", 100), ("Masks", 100), ("Caps", 100)])
  board.move(1, :switched, day("2027-01-01"))
  board.move(2, :switched, day("2027-11-01"))
  board.move(3, :approved, day("2027-04-01"))
  tab = open_with(board)
  from_file_menu(tab, "Name and contract year…")
  for starts in ["2027-03-01", "2027-02-28"] { expect notes_for(tab, starts).is_empty() }
  expect notes_for(tab, "2027-03-02") == [one]
  expect notes_for(tab, "2027-11-02")
    == ["2 switches dated before this day will be counted again, with their switching costs."]
}

test "an empty board has nothing to count again" {
  var board = ward()
  board.move(1, :switched, day("2027-11-01"))
  tab = open_with(board)
  from_file_menu(tab, "Start an empty board…")
  expect notes_for(tab, "2028-03-01").is_empty()
}

test "a year before 1900 or after 2999 is refused, and leaves nothing to undo" {
  tab = open_tab("/")
  from_file_menu(tab, "Name and contract year…")
  tab.type("Contract year starts", each("1899-12-31", "3000-01-01"))
  tab.click("Save")
  expect alerts(tab) == ["That date's year looks wrong."]
  tab.click("Cancel")
  expect tab.is_disabled("Undo")
}
