import test_tabs { css, open_tab }

with test_tabs

test "a first visit shows the example, with gloves that are cheaper but lose money" {
  tab = open_tab("/")

  // Gowns save 2,900 × $8.30 and masks 9,500 × $1.35, and Northstar's 4% is lost on $198,205.
  expect tab.texts(css(".sum dd")) == ["+$25,766.80", "+$36,895.00", "−$7,928.20", "−$3,200.00"]
  expect tab.texts(css("[data-stage=approved] h3")) == ["Exam gloves", "Film dressings"]
  expect tab.texts(css("[data-stage=approved] .loses"))
    == ["Loses the 4% tier of Northstar portfolio"]
}
