import test_tabs { css, open_tab }
import ./clinic { alerts, cards, pick }

with test_tabs

const changed = "Another tab has changed this since you opened it. Cancel, and open it again."
const gone = "That has been removed, perhaps in another tab."

test "an edit is kept, and refused, if another tab renames its product" {
  (tab, other) = (open_tab("/"), open_tab("/"))
  pick(tab, "Saline flushes", "Edit")
  tab.type("New price per unit ($)", "9.00")
  pick(other, "Saline flushes", "Edit")
  other.type("Name", "Saline flushes 10 mL")
  other.click("Save product")
  expect tab.value("New price per unit ($)") == "9.00"

  tab.click("Save product")
  expect alerts(tab) == [changed] and tab.value("New price per unit ($)") == "9.00"
  expect other.texts(css("#product-2 :is(h3, .route)"))
    == ["Saline flushes 10 mL", "Corvane $13.20 → Lumen $10.10"]
}

test "an approval is kept, and refused, if another tab removes its product, and stays closed" {
  (tab, other) = (open_tab("/"), open_tab("/"))
  pick(tab, "IV start kits", "Move to Approved")
  tab.type("Approved by", "Infusion committee")
  pick(other, "IV start kits", "Remove")
  expect tab.count(css("dialog")) == 1
  tab.click("Record approval")
  expect alerts(tab) == [gone] and tab.value("Approved by") == "Infusion committee"

  tab.click("Cancel")
  other.click("Undo")
  for each_tab in [tab, other] {
    expect cards(each_tab, "on_trial").has("IV start kits") and each_tab.count(css("dialog")) == 0
    expect each_tab.count(css("#product-7 .approval")) == 0
  }
}
