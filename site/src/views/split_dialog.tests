import test_tabs { BrowserTab, css, open_tab }
import ../rules/helpers { board_of, supply }
import ../testing/boards { open_clinic, open_with }
import ../testing/steps { alerts, cards, pick, quantity_of, split_off, switch, totals }

with test_tabs

const name_field = "New card's name"
const quantity_field = "New card's yearly quantity"

fn submit(tab: BrowserTab, name: Str, quantity: Str) {
  tab.type(name_field, name)
  tab.type(quantity_field, quantity)
  tab.click("Split product")
}

fn typed(tab: BrowserTab) -> List<Text> { [tab.value(name_field), tab.value(quantity_field)] }

// A card's figure, and then its prices, rebates and switching cost.
fn figures(tab: BrowserTab, id: Int) -> List<Text> {
  tab.texts(css("#product-{id} :is(.signed, dd)"))
}

test "8,000 of the saline flushes keep their tier, and one Undo takes the split back" {
  tab = open_tab("/")
  before = cards(tab, "staying")
  split_off(tab, "Saline flushes", "Saline flushes North", "8,000")
  expect cards(tab, "staying") == before[..2] + ["Saline flushes North"] + before[2..]
  expect tab.texts(css("#product-13 :is(.route, footer)"))
    == ["Corvane $13.20 → Lumen $10.10", "Apr 1, 2027"]
  expect figures(tab, 13) == ["+$16,042.04", "+$22,698.20", "−$5,799.02", "−$857.14"]
  expect figures(tab, 2) is ["+$12,030.37", _, _, "−$642.86"]
  expect quantity_of(tab, "Saline flushes") == "6000" and totals(tab)[0] == "+$25,766.80"
  expect tab.count(css(":is(#product-2, #product-13) .loses")) == 0

  tab.click("Undo")
  expect cards(tab, "staying") == before and tab.is_disabled("Undo")
  expect quantity_of(tab, "Saline flushes") == "14000" and figures(tab, 2)[0] == "+$4,504.50"
  expect tab.count(css("#product-2 .loses")) == 1
}

test "a card on trial is split within its column, and a reload shows the same" {
  tab = open_tab("/")
  split_off(tab, "IV start kits", "IV start kits East", "10000")
  for _ in 0..2 {
    expect cards(tab, "on_trial") == ["IV start kits", "IV start kits East", "Foam dressings"]
    expect figures(tab, 13) is ["+$2,150.91", _, _, "−$1,263.16"]
    expect figures(tab, 7) is ["+$6,022.40", _, _, "−$3,536.84"]
    tab.reload()
  }
}

test "a product with no offer is split without changing a rebate" {
  tab = open_tab("/")
  split_off(tab, "Sutures", "Sutures West", "1200")
  expect tab.texts(css(":is(#product-4, #product-13) .route"))
    == ["Northstar · $266,250.00 a year", "Northstar · $106,500.00 a year"]
  expect tab.texts(css(".standing b"))[0] == "$94,486.00"
}

test "a wrong quantity or name is refused with the reason, and what was typed is kept" {
  set_time_limit(120s)
  tab = open_tab("/")
  before = cards(tab, "staying")
  pick(tab, "Saline flushes", "Split")
  for (quantity, name, reason) in [
    ("0", "", "Give the new card a name."),
    ("14000", "saline FLUSHES", "“saline FLUSHES” is already on the board."),
    ("14001", "Sutures", "“Sutures” is already on the board."),
    ("2.5", " ", "Give the new card a name."),
    ("", "Pump  sets ", "“Pump sets” is already on the board."),
    ("-1", "\u{a0}", "Give the new card a name."),
    ("8,00", "\u{200b}", "Give the new card a name."),
  ] {
    submit(tab, "North", quantity)
    expect alerts(tab)
      == ["The quantity must be a whole number from 1 to 13,999, so that each card has at least 1."]
    expect typed(tab) == ["North", quantity]
    submit(tab, name, "8000")
    expect alerts(tab) == [reason] and typed(tab) == [name, "8000"]
  }

  tab.click("Cancel")
  expect cards(tab, "staying") == before and tab.is_disabled("Undo")
  expect tab.stored(:local, "plan") is none
}

test "a card that's left with 1 can't be split again" {
  tab = open_tab("/")
  split_off(tab, "Saline flushes", "North", "13999")
  tab.click("More for Saline flushes")
  expect tab.texts(css("[role=menuitem]"))[3..] == ["Edit", "Remove"]
}

test "a quantity of 2 is split from the table too, and the odd cent goes to the new card" {
  tab = open_with(board_of([supply("Caps", 2, 10, 8, switching_cost: 100.01)], []))
  tab.click("Products")
  split_off(tab, "Caps", "Caps East", "1")
  tab.click("Board")
  expect figures(tab, 2)[3] == "−$50.01" and figures(tab, 1)[3] == "−$50.00"
}

test "what's split off a switched card leaves the total, until it has its own approval" {
  tab = open_clinic()
  switch(tab, "Gloves")
  pick(tab, "Gloves", "Split")
  expect tab.texts(css("dialog .warning")) == [
    "The approval stays with the old card. The new one goes under On trial, and needs its own. Its share leaves the total until it's switched too.",
  ]

  // The half that's still switched leaves Acme $81,700, which keeps its 10%.
  submit(tab, "Gloves East", "1830")
  expect cards(tab, "switched") == ["Gloves"] and cards(tab, "on_trial") == ["Gloves East"]
  expect totals(tab) == ["−$250.00", "+$1,830.00", "−$1,830.00", "−$250.00"]
  expect not tab.is_visible("Approval of Gloves East")

  switch(tab, "Gloves East")
  expect tab.is_visible("Approval of Gloves East") and totals(tab)[0] == "−$5,572.00"
}

test "what's split off an approved card goes on trial, and the total stays" {
  tab = open_tab("/")
  pick(tab, "Exam gloves", "Split")
  expect tab.texts(css("dialog .warning"))
    == ["The approval stays with the old card. The new one goes under On trial, and needs its own."]

  submit(tab, "Exam gloves East", "13,000")
  expect cards(tab, "on_trial").has("Exam gloves East")
  expect cards(tab, "approved") == ["Exam gloves", "Film dressings"]
  expect totals(tab)[0] == "+$25,766.80"
}

test "a quantity that can't be read is refused first, and that's said until the next try" {
  tab = open_tab("/")
  pick(tab, "Saline flushes", "Split")
  submit(tab, "", "half")
  reason = "The quantity must be a whole number from 1 to 13,999, so that each card has at least 1."
  expect alerts(tab) == [reason] and tab.is_focused(quantity_field)
  tab.type(quantity_field, "100")
  expect alerts(tab) == [reason]
  tab.click("Split product")
  expect alerts(tab) == ["Give the new card a name."]
}
