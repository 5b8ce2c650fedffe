import csv
import test_tabs { css, open_tab }
import ./testing/boards { open_clinic }
import ./testing/steps { alerts, cards, from_file_menu, give_file, last_download, switch, totals }

with test_tabs

test "an edited export updates prices, adds products and voids a changed approval, in one step" {
  tab = open_clinic()
  switch(tab, "Gloves")
  switch(tab, "Pumps")
  tab.click("Products")
  tab.click("Export CSV")
  edited =
    last_download(tab).replace("9.00,500.00", "7.00,500.00").replace("Bolt's Pumps", "Other pumps")
  tab.click("Import CSV")
  give_file(tab, "prices.csv", "{edited}Masks,Apparel,10,box,Cole,1,,,,\r\n")
  expect tab.is_visible("Added 1 product and updated 4.")
  expect tab.is_visible("Withdrew 1 approval, since the replacement changed.")

  tab.click("Board")
  expect totals(tab)[0] == "+$1,748.00" and cards(tab, "on_trial") == ["Pumps"]
  tab.click("Undo")
  expect cards(tab, "switched") == ["Gloves", "Pumps"] and not cards(tab, "staying").has("Masks")
}

test "an import with one bad row changes nothing" {
  tab = open_clinic()
  tab.click("Products")
  tab.click("Export CSV")
  tab.click("Import CSV")
  give_file(
    tab,
    "prices.csv",
    "{last_download(tab)}Masks,Apparel,10,box,Cole,1,,,,\r\nCaps,,1,,Cole,1,,,,",
  )
  expect alerts(tab) == ["Line 7: Give the product a category."]
  tab.click("Cancel")
  expect tab.is_disabled("Undo") and tab.count(css("tbody tr")) == 4
}

test "an import that would overfill the board changes nothing" {
  tab = open_clinic()
  tab.click("Products")
  tab.click("Export CSV")
  tab.click("Import CSV")
  rows = List.filled_by(497, at => "Item {at},Other,1,,Cole,1,,,,")
  give_file(tab, "prices.csv", "{last_download(tab)}{rows.join("\n")}")
  expect alerts(tab) == ["A board holds up to 500 products."]
  tab.click("Cancel")
  expect tab.is_disabled("Undo") and tab.count(css("tbody tr")) == 4
}

test "a board that's saved to a file opens in another browser, unless an approval was cut out" {
  tab = open_clinic()
  switch(tab, "Gloves")
  from_file_menu(tab, "Save to a file")
  saved = last_download(tab)

  other = open_tab("/", browser: "laptop")
  from_file_menu(other, "Open a saved board…")
  give_file(other, "forged.json", saved.replace(`"approval":`, `"note":`))
  expect alerts(other)
    == ["That isn't a saved board, or it's been changed so that it breaks the board's rules."]
  give_file(other, "board.json", saved)
  expect totals(other)[0] == "−$5,572.00" and cards(other, "switched") == ["Gloves"]
}

test "the statement shows every line of the total" {
  tab = open_clinic()
  switch(tab, "Gloves", on: "2027-08-31")
  from_file_menu(tab, "Download a savings statement")
  expect csv.rows(last_download(tab), ',')[1..].map(row => row.join(" | ")) == [
    "Price change | Gloves | 1,830 from Bolt at $9.00 in place of $10.00, from 2027-08-31 | 1830.00",
    "Switching cost | Gloves | Approved by Dr. Okafor on 2027-02-15 | -500.00",
    "Rebate change | Acme deal | Was 10% of $100,000.00, and is now 10% of $81,700.00 | -1830.00",
    "Rebate change | Bolt deal | Was 0% of $0.00, and is now 0% of $0.00 | 0.00",
    "True saving | Clinic | 2027-03-01 to 2028-02-29 | -500.00",
  ]
}

test "a file that isn't UTF-8 is refused, and leaves nothing to undo" {
  tab = open_tab("/")
  tab.click("Products")
  tab.click("Import CSV")
  sheet = concat(["{price_list.headings.join(",")}\nCr", [u8(0xe8)], "me,Skin,1,,Cole,5,,,,"])
  tab.add_file("prices.csv", "text/csv", sheet)
  tab.drop_files(css(".drop-zone"), ["prices.csv"])
  expect alerts(tab) == ["That file isn't UTF-8 text. From Excel, save a sheet as “CSV UTF-8”."]
  tab.click("Cancel")
  expect tab.is_disabled("Undo")
}
