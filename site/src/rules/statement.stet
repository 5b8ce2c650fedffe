// The total, line by line, for whoever has to check it.
import csv
import ./board { Board }
import ./money { Cents, Usd, dollars, percent }
import ./outlook { Outlook }
import ./product { Product }
import ./truth
import ./year { Year }

data Entry { kind: Text, item: Text, note: Text, amount: Cents }

// Rebates are listed by contract and not by product, which is why these add up to the total.
fn entries(board: Board) -> List<Entry> {
  spec year = Year(board.first_day)
  spec now = truth.board(board.products)
  spec unswitched = truth.unswitched(now)
  claim result.sum(entry => entry.amount)
    == truth.cost(unswitched, board.contracts, year) - truth.cost(now, board.contracts, year)

  // It ends with each contract's change.
  claim result.size >= board.contracts.size
  claim every at, contract in board.contracts {
    entry = result[result.size - board.contracts.size + at]
    entry.item == contract.name.text
      and entry.amount
        == truth.rebate(contract, now, year) - truth.rebate(contract, unswitched, year)
  }

  outlook = Outlook.of(board)
  by_name = board.products.sorted_by(product => product.details.name.key)
  var found = by_name.flat_map(product => product_entries(product, outlook.year))
  proof own_savings_add_up(board.products, year)
  spec start = found.size
  for at, contract in board.contracts {
    invariant found.size == start + at
    invariant found.sum(entry => entry.amount)
      == by_name.sum(product => own_saving(product, year))
        + truth.rebates(now, board.contracts[..at], year)
        - truth.rebates(unswitched, board.contracts[..at], year)
    invariant every done in 0..at {
      found[start + done].item == board.contracts[done].name.text
        and found[start + done].amount
          == truth.rebate(board.contracts[done], now, year)
            - truth.rebate(board.contracts[done], unswitched, year)
    }

    (before, now) = (outlook.before.tallies[at], outlook.now.tallies[at])
    was = "{percent(contract.rate(before).units)} of {dollars(before.rebated)}"
    note = "Was {was}, and is now {percent(contract.rate(now).units)} of {dollars(now.rebated)}"
    amount = contract.rebate(now) - contract.rebate(before)
    found.push(Entry { kind: "Rebate change", item: contract.name.text, note, amount })
  }

  found
}

fn product_entries(product: Product, year: Year) -> List<Entry> {
  spec choice = truth.as_it_stands(product)
  spec price_change = truth.paid(truth.choice_of(product, none), year) - truth.paid(choice, year)
  claim result.size == if product.stage == :switched { 2 } else { 0 }
  claim if result.size == 2 {
    result[0].amount == price_change and result[1].amount == -truth.switching_cost(choice)
  }

  claim result.sum(entry => entry.amount) == own_saving(product, year)

  if product.stage != :switched { return [] }
  details = product.details
  (some(offer), some(approval)) = (details.offer, product.approval) else panic("it's switched")
  units = year.units_from(product.switch_on, details.quantity).with_commas()
  prices = "{dollars(offer.price.units)} in place of {dollars(details.price.units)}"
  line = product.choice().line(year)
  [
    Entry {
      kind: "Price change",
      item: product.name(),
      note: "{units} from {offer.supplier.text} at {prices}, from {product.switch_on}",
      amount: details.yearly_spend() - line.spend(),
    },
    Entry {
      kind: "Switching cost",
      item: product.name(),
      note: "Approved by {approval.by.text} on {approval.on} {approval.reference}".trim(),
      amount: -line.switching_cost,
    },
  ]
}

// What a product saves before any rebate.
spec fn own_saving(product: Product, year: Year) -> Int {
  choice = truth.as_it_stands(product)
  truth.paid(truth.choice_of(product, none), year)
    - truth.paid(choice, year)
    - truth.switching_cost(choice)
}

proof fn own_savings_add_up(products: [Product], year: Year) {
  spec board = truth.board(products)
  spec unswitched = truth.unswitched(board)
  claim truth.switching_costs(unswitched) == 0
  claim products.sum(product => own_saving(product, year))
    == truth.invoices(unswitched, year) - truth.invoices(board, year) - truth.switching_costs(board)

  if products.size > 0 { own_savings_add_up(products[..products.size - 1], year) }
}

pub fn write(board: Board) -> Text {
  year = board.year()
  note = "{year.starts} to {year.last_day()}"
  total = Entry { kind: "True saving", item: board.title, note, amount: board.saving().net() }

  var sheet = csv.Writer.for_people(',')
  sheet.write_row(["Kind", "Item", "Note", "Amount"])
  for entry in entries(board) + [total] {
    sheet.write_row([entry.kind, entry.item, entry.note, Usd.units(entry.amount).text()])
  }

  sheet.take_text()
}
