import test_tabs { css }
import ../clinic { open_clinic, switch }

with test_tabs

test "the table lists each product, and sorts by its true saving" {
  tab = open_clinic()
  tab.click("Products")
  expect tab.texts(css("tbody tr:nth-child(1) td"))[..10] == [
    "Gloves", "Gloves", "Approved", "Acme", "3,660 box", "$10.00", "$36,600.00",
    "Bolt Bolt's Gloves", "$9.00", "−$5,572.00",
  ]

  switch(tab, "Tubes")
  tab.click(css("th button", showing: "True saving"))
  expect tab.texts(css("tbody b")) == ["Gloves", "Tubes", "Pumps", "Packs"]
  expect tab.texts(css("tbody .signed")) == ["−$4,986.40", "−$1,098.00", "+$2,919.50"]
}
