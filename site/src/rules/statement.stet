// The total, line by line, for whoever has to check it.
import csv
import ./money { Cents, Usd, dollars, percent }
import ./outlook { Outlook }
import ./plan { Plan }
import ./product { Product }
import ./year { Year }

data Entry { kind: Text, item: Text, note: Text, amount: Cents }

// Rebates are listed by contract and not by product, which is why these add up to the total.
fn entries(plan: Plan) -> List<Entry> {
  outlook = Outlook.of(plan)
  by_name = plan.products.sorted_by(product => product.details.name.key)
  var found = by_name.flat_map(product => product_entries(product, outlook.year))
  for at, contract in plan.contracts {
    (before, now) = (outlook.before.tallies[at], outlook.now.tallies[at])
    was = "{percent(contract.rate(before).units)} of {dollars(before.rebated)}"
    note = "Was {was}, and is now {percent(contract.rate(now).units)} of {dollars(now.rebated)}"
    amount = contract.rebate(now) - contract.rebate(before)
    found.push(Entry { kind: "Rebate change", item: contract.name.text, note, amount })
  }

  found
}

fn product_entries(product: Product, year: Year) -> List<Entry> {
  if product.stage != :switched { return [] }
  details = product.details
  (some(offer), some(approval)) = (details.offer, product.approval) else panic("it's switched")
  units = year.units_from(product.switch_on, details.quantity).with_commas()
  prices = "{dollars(offer.price.units)} in place of {dollars(details.price.units)}"
  line = product.choice().line(year)
  [
    Entry {
      kind: "Price change",
      item: product.name(),
      note: "{units} from {offer.supplier.text} at {prices}, from {product.switch_on}",
      amount: details.yearly_spend() - line.spend(),
    },
    Entry {
      kind: "Switching cost",
      item: product.name(),
      note: "Approved by {approval.by.text} on {approval.on} {approval.reference}".trim(),
      amount: -line.switching_cost,
    },
  ]
}

pub fn write(plan: Plan) -> Text {
  year = plan.year()
  note = "{year.starts} to {year.last_day()}"
  total = Entry { kind: "True saving", item: plan.title, note, amount: plan.saving().net() }

  var sheet = csv.Writer.for_people(',')
  sheet.write_row(["Kind", "Item", "Note", "Amount"])
  for entry in entries(plan) + [total] {
    sheet.write_row([entry.kind, entry.item, entry.note, Usd.units(entry.amount).text()])
  }

  sheet.take_text()
}
