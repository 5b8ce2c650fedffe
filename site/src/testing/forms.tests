// Each form that edits the board, for the tests that try one thing on all of them.
import test_tabs { BrowserTab, css }
import ./steps { from_file_menu, pick }

// `card` is a product on the clinic's board that it can be opened for, if it's about one.
pub table Form | save: Str         | card: Str {
  product      | "Save product"    | "Gloves"
  split        | "Split product"   | "Gloves"
  approval     | "Record approval" | "Pumps"
  date         | "Save date"       | "Gloves"
  switch       | "Switch"          | "Gloves"
  contract     | "Save contract"   | ""
  heading      | "Save"            | ""
}

// Opens it, and fills in what it needs to be saved. The contract is the board's first.
pub fn Form.open(self, tab: BrowserTab, card: Str? = none) {
  product = card else @card
  match self {
    :product => pick(tab, product, "Edit")
    :split => {
      pick(tab, product, "Split")
      tab.type("New card's name", "North")
      tab.type("New card's yearly quantity", "100")
    }
    :approval => {
      pick(tab, product, "Move to Approved")
      tab.type("Approved by", "Dr. Lund")
    }
    :date => tab.click("Change the date for {product}")
    :switch => pick(tab, product, "Move to Switched")
    :contract => {
      tab.click("Contracts")
      tab.click(css(".contract:first-child [data-tip=Edit]"))
    }
    :heading => from_file_menu(tab, "Name and contract year…")
  }
}
