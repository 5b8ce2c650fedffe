import json
import test_tabs { BrowserTab, css, open_tab, wait }
import ../rules/details { Details }
import ../rules/helpers { board_of, pasted, supply }
import ../rules/name { named }
import ../rules/price_list
import ../testing/boards { clinic, open_clinic, open_with }
import ../testing/steps { give_file, last_download, pick, switch }

with test_tabs

test "the table lists each product, and sorts by its true saving" {
  tab = open_clinic()
  tab.click("Products")
  expect tab.texts(css("tbody tr:nth-child(1) td"))[..10] == [
    "Gloves", "Gloves", "Approved", "Acme", "3,660 box", "$10.00", "$36,600.00",
    "Bolt Bolt's Gloves", "$9.00", "−$5,572.00",
  ]

  switch(tab, "Tubes")
  tab.click(css("th button", showing: "True saving"))
  expect tab.texts(css("tbody b")) == ["Gloves", "Tubes", "Pumps", "Packs"]
  expect tab.texts(css("tbody .signed")) == ["−$4,986.40", "−$1,098.00", "+$2,919.50"]
}

const entry = "label:has([type=checkbox])"

// A filter's entries, each with its count.
fn entries(tab: BrowserTab, filter: Str) -> List<Text> {
  tab.click("Filter by {filter}")
  texts = tab.texts(css(entry))
  tab.press("escape")
  texts
}

// Ticks or unticks the entry that has this text, and returns the products that are then listed.
fn toggle(tab: BrowserTab, filter: Str, text: Str) -> List<Text> {
  tab.click(css("button[aria-label^='Filter by {filter}']"))
  tab.click(css(entry, showing: text))
  tab.press("escape")
  tab.texts(css("tbody b"))
}

test "a filter has one entry for a name, and each product keeps its spelling" {
  tab = open_tab("/")
  pick(tab, "Sutures", "Edit")
  tab.type("Current supplier", "NORTHSTAR")
  tab.click("Save product")
  tab.click("Products")
  tab.click("Import CSV")
  give_file(
    tab,
    "drapes.csv",
    "{price_list.headings.join(",")}\nDrapes,SURGERY,100,box,Cole,5.00,,,,",
  )
  expect entries(tab, "Supplier") == ["Cole 1", "Corvane 3", "Northstar 8", "Verano 1"]
  shown = toggle(tab, "Supplier", "Northstar")
  expect shown.size == 8 and shown.last() == "Sutures"
  expect tab.texts(css("tbody tr:last-child td"))[3] == "NORTHSTAR"

  expect toggle(tab, "Supplier", "Northstar").size == 13
  expect entries(tab, "Category")
    == ["Apparel 2", "Gloves 2", "IV therapy 3", "Surgery 3", "Wound care 3"]
  expect tab.texts(css("tbody tr:first-child td"))[..2] == ["Drapes", "SURGERY"]
  tab.click("Export CSV")
  exported = last_download(tab).replace("\"", "")
  expect exported.contains("Sutures,Surgery,4200,box,NORTHSTAR,")
  expect exported.contains("Drapes,SURGERY,")
}

test "each filter's entries are the names that differ, however they were pasted" {
  set_time_limit(120s)

  // These have 4, 3 and 2 products, which tells their entries apart.
  names = [("Acme Medical", 4), ("Acme Médical", 3), ("Acme, Inc.", 2)]
  var products = List<Details>()
  for (name, count) in names {
    for at in 0..count {
      spelling = pasted(name, u32(products.size))
      details = supply("{name} {at}", 1, 1, 1, category: spelling)
      products.push(Details { ..details, supplier: named(spelling) })
    }
  }

  tab = open_with(board_of(products, []))
  tab.click("Products")
  for filter in ["Supplier", "Category"] {
    expect entries(tab, filter).size == names.size
    for (name, count) in names {
      expect toggle(tab, filter, "{count}") == List.filled_by(count, at => "{name} {at}")
      expect toggle(tab, filter, "{count}").size == products.size
    }
  }
}

test "an entry stays ticked when the spelling that it showed goes, and the search finds its name" {
  tab = open_clinic()
  tab.click("Products")
  pick(tab, "Gloves", "Edit")
  tab.type("Current supplier", "ACME")
  tab.click("Save product")
  pick(tab, "Packs", "Edit")
  tab.type("Current supplier", "Cole")
  tab.click("Save product")
  expect toggle(tab, "Supplier", "ACME") == ["Gloves", "Pumps", "Tubes"]
  pick(tab, "Gloves", "Remove")
  expect tab.texts(css("tbody b")) == ["Pumps", "Tubes"]
  expect toggle(tab, "Supplier", "Acme") == ["Packs", "Pumps", "Tubes"]

  tab.type("Search", "COLE")
  wait(1s)
  expect tab.texts(css("tbody b")) == ["Packs"]
}

test "an older board's category that doesn't show has its entry" {
  tab = open_clinic()
  tab.store(:local, "plan", json.encode(clinic()).replace("Infusion", "\u{200b}"))
  tab.click("Products")
  expect toggle(tab, "Category", "2") == ["Pumps", "Tubes"]
}
