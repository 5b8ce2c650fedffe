// What the page tests share for doing something on the page, or reading it back.
import test_tabs { BrowserTab, css, wait }

// The true saving, and then its prices, rebates and switching costs.
pub fn totals(tab: BrowserTab) -> List<Text> { tab.texts(css(".sum dd")) }

pub fn cards(tab: BrowserTab, stage: Str) -> List<Text> {
  tab.texts(css("[data-stage={stage}] h3"))
}

pub fn alerts(tab: BrowserTab) -> List<Text> { tab.texts(css("dialog [role=alert]")) }

pub fn pick(tab: BrowserTab, product: Str, item: Str) {
  tab.click("More for {product}")
  tab.click(css("[role=menuitem]", text: item))
}

// Switches a product, and records its approval on the way if that's asked for.
pub fn switch(tab: BrowserTab, product: Str, on: Str = "2027-03-01") {
  pick(tab, product, "Move to Switched")
  if tab.is_visible("Approved by") {
    tab.type("Approved by", "Dr. Lund")
    tab.click("Record approval")
  }

  tab.type("Date of the switch", on)
  tab.click("Switch")
}

pub fn split_off(tab: BrowserTab, product: Str, name: Str, quantity: Str) {
  pick(tab, product, "Split")
  tab.type("New card's name", name)
  tab.type("New card's yearly quantity", quantity)
  tab.click("Split product")
}

pub fn quantity_of(tab: BrowserTab, product: Str) -> Text {
  pick(tab, product, "Edit")
  quantity = tab.value("Yearly quantity")
  tab.click("Cancel")
  quantity
}

pub fn from_file_menu(tab: BrowserTab, item: Str) {
  tab.click("File")
  tab.click(item)
}

pub fn give_file(tab: BrowserTab, name: Str, text: Str) {
  tab.add_file(name, "text/plain", text.bytes)
  tab.drop_files(css(".drop-zone"), [name])
}

pub fn last_download(tab: BrowserTab) -> Text { tab.downloads().last()?.text() else "" }

// The rest are for the Best plan screen, whose answers take a moment.

pub fn to_best_plan(tab: BrowserTab) -> BrowserTab {
  tab.click("Best plan")
  wait(100ms)
  tab
}

pub fn choose(tab: BrowserTab, field: Str, option: Str) {
  tab.type(field, option)
  wait(100ms)
}

pub fn picked(tab: BrowserTab) -> List<Text> { tab.texts(css(".picked b")) }

// The totals for this year and for three years, and then the gain.
pub fn plan_figures(tab: BrowserTab) -> List<Text> {
  tab.texts(css(".span .signed")) + tab.texts(css(".plan-gain .signed"))
}

pub fn effects(tab: BrowserTab) -> List<Text> {
  tab.texts(css("tbody :is(b, .effect > *)")).chunks(3).map(row => row.join(" "))
}
