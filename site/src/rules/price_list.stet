// Products as the rows of a spreadsheet. A row has no stage and no approval, so an import can't
// switch anything.
import csv
import time { Date }
import unicode
import ./board { Board }
import ./details { Details, Quantity }
import ./mistake { Mistake }
import ./money { Amount, Usd }
import ./name { as_seen, shows }
import ./product { Product }
import ./product_draft { OfferDraft, ProductDraft }

pub const headings: List<Text> = [
  "Name", "Category", "Yearly quantity", "Unit", "Supplier", "Price",
  "New supplier", "Replacement item", "New price", "Switching cost",
]

pub fn write(products: [Details]) -> Text {
  var sheet = csv.Writer.for_people(',')
  sheet.write_row(headings)
  for it in products {
    sheet.write_row([
      it.name.text, it.category.text, "{it.quantity}", it.unit, it.supplier.text, it.price.text(),
      it.offer?.supplier.text else "", it.offer?.item.text else "",
      it.offer?.price.text() else "", it.offer?.switching_cost.text() else "",
    ])
  }

  sheet.take_text()
}

pub fn read(text: Str) -> List<Details> {
  var rows = csv.named_reader(text, ',')
  rows.rename_columns(name => as_seen(name).lower_ascii())
  if headings.first_where(heading => not rows.names.has(heading.lower_ascii())) is some(missing) {
    fail Mistake("The file has no column called “{missing}”.")
  }

  var products = List<Details>(), names = Set<Text>()
  while rows.next() {
    if not rows.row.any(cell => shows(cell)) { continue }
    details = read_row(rows) catch mistake { fail Mistake("Line {rows.line}: {mistake}") }
    if not names.add(details.name.key) {
      fail Mistake("Line {rows.line}: “{details.name.text}” is in the file twice.")
    }

    products.push(details)
  }

  if products.is_empty() { fail Mistake("The file has no products in it.") }
  products
}

fn read_row(row: csv.Reader) -> Details {
  draft = ProductDraft {
    name: cell(row, "name"),
    category: cell(row, "category"),
    quantity: quantity(cell(row, "yearly quantity")),
    unit: cell(row, "unit"),
    supplier: cell(row, "supplier"),
    price: amount(cell(row, "price")),
    offer: read_offer(row),
  }

  draft.finish()
}

// A row whose four cells are blank has none.
fn read_offer(row: csv.Reader) -> OfferDraft? {
  offer = OfferDraft {
    supplier: cell(row, "new supplier"),
    item: cell(row, "replacement item"),
    price: amount(cell(row, "new price")),
    switching_cost: amount(cell(row, "switching cost")),
  }

  if offer == (OfferDraft {}) { none } else { offer }
}

fn cell(row: csv.Reader, column: Str) -> Text {
  text = csv.unescape_formula(row.get(column) else panic("the columns were checked"))
  if shows(text) { unicode.trim(text) } else { "" }
}

fn quantity(text: Str) -> Quantity? {
  if text.is_empty() { return none }
  if ungrouped(text).to_int() is some(number) and Quantity.of(number) is some(valid) {
    return valid
  }

  fail Mistake("“{text}” isn't a whole quantity from 0 to 1,000,000,000.")
}

fn amount(text: Str) -> Amount? {
  if text.is_empty() { return none }
  digits = ungrouped(text.strip_prefix("$") else text)
  if Usd.read(digits) is some(number) and Amount.of(number) is some(valid) { return valid }
  fail Mistake("“{text}” isn't an amount in dollars and whole cents, such as 8.40.")
}

// Takes out commas only if they mark thousands, so that 8,40 and 0,071 are refused.
fn ungrouped(number: Str) -> Text {
  plain = number.replace(",", "")
  is_grouped = plain.with_commas() == number and number.bytes.first() is some('1'..='9')
  if is_grouped { plain } else { number }
}

pub data Merged { added: Int = 0, updated: Int = 0, approvals_lost: Int = 0 }

// All that these rows may have done to a board.
spec fn is_merged(board: Board, was: Board, rows: [Details]) -> Bool {
  board.has_terms_of(was)
    and board.products.size >= was.products.size
    and every at, product in board.products {
      if at < was.products.size {
        is_updated(product, was.products[at], rows)
      } else {
        product.stage == :staying and product.approval is none
      }
    }
}

// A card is only changed by a row that has its name, and only set back by one that has another
// replacement.
spec fn is_updated(product: Product, was: Product, rows: [Details]) -> Bool {
  name = was.details.name.key
  product.details.name.key == name
    and (identical(product, was) or any row in rows { row.name.key == name })
    and (product.stands_as(was) and product.details.substitution() == was.details.substitution()
      or product.is_set_back(was) and any row in rows {
        row.name.key == name and row.substitution() != was.details.substitution()
      })
}

// Updates the products that have the same names, and adds the rest.
pub fn merge(edit board: Board, products: [Details], today: Date) -> Merged {
  // An import never approves or switches anything, or changes a date.
  claim is_merged(board, old board, products)

  var merged = Merged {}
  for details in products {
    invariant is_merged(board, old board, products)

    if board.product_named(details.name) is some(known) {
      if known.would_lose_approval(details) { merged.approvals_lost += 1 }
      board.revise(known, details)
      merged.updated += 1
    } else {
      _ = board.add(details, today)
      merged.added += 1
    }
  }

  merged
}
