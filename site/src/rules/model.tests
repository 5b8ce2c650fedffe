// A slow, plain model of the year's costs, which shares no sums with the page, and small generated
// boards to compare it on. Their thresholds sit where a switch or two will cross them.
import random
import time { Date }
import ./contract { Basis, Contract, Tier }
import ./details { Details, Offer }
import ./helpers { day, plan_of }
import ./money { Amount, Percent, Usd }
import ./name { named }
import ./plan { Plan }
import ./product { Stage }

pub type Supplier = acme | bolt
pub type Category = gloves | gowns

pub fn model_today() -> Date { day("2027-01-20") }

// Makes a board of six products and up to three contracts.
pub fn board_from(seed: u32) -> Plan {
  var dice = random.new(seed)
  products = List.filled_by(6, at => some_product(edit dice, at))
  contracts = List.filled_by(1 + dice.below(3), at => some_contract(edit dice, at))
  var plan = plan_of(products, contracts)
  for id in 1..=6 {
    on = plan.year().day([-30, 0, 0, 45, 200, 400][dice.below(6)])
    plan.move(id, Stage.all[dice.below(4)], on)
  }

  plan
}

fn cents(edit dice: random.Rng, from: Int, to: Int) -> Amount {
  Amount.of(Usd.units(from + dice.below(to - from))) else panic("that's in range")
}

fn some_product(edit dice: random.Rng, at: Int) -> Details {
  (old_supplier, new_supplier) =
    [("acme", "bolt"), ("acme", "bolt"), ("bolt", "acme"), ("acme", "acme")][dice.below(4)]
  Details {
    name: named("Product {at}"),
    category: named(Category.all[dice.below(2)].name),
    quantity: 80 + dice.below(40),
    unit: "",
    supplier: named(old_supplier),
    price: cents(edit dice, 9_50, 10_50),
    offer: Offer {
      supplier: named(new_supplier),
      item: named("Item {at}"),
      price: cents(edit dice, 9_00, 11_00),
      switching_cost: cents(edit dice, 0, 40_00),
    },
  }
}

fn some_contract(edit dice: random.Rng, at: Int) -> Contract {
  basis = Basis.all[dice.below(2)]
  step = if basis == :share { 50_00 } else { 2500_00 }
  tiers = List.filled_by(1 + dice.below(2), level => Tier {
    threshold: cents(edit dice, level * step, (level + 1) * step),
    rate: Percent.of(cents(edit dice, level * 10_00 + 1, (level + 1) * 10_00))
      else panic("that's in range"),
  })

  has_category = basis == :share or dice.below(2) == 0
  Contract {
    name: named("Contract {at}"),
    supplier: named(Supplier.all[dice.below(2)].name),
    basis,
    category: if has_category { named(Category.all[dice.below(2)].name) } else { none },
    is_bundled: dice.below(2) == 0,
    tiers,
  }
}

data Invoice { supplier: Text, category: Text, cents: Int }

// The day on which each switched product is switched, by its id.
pub type Dates = Map<Int, Date>

pub fn dates_of(plan: Plan) -> Dates {
  Map.of(plan.products.filter(it => it.stage == :switched), it => (it.id, it.switch_on))
}

fn invoices(plan: Plan, dates: Dates, year: Int) -> List<Invoice> {
  calendar = day("{year}-01-01").through(day("{year}-12-31"))
  var found = List<Invoice>()
  for product in plan.products {
    it = product.details
    var moved = 0
    if dates.get(product.id) is some(on) and it.offer is some(offer) {
      moved = it.quantity * calendar.count(each_day => each_day >= on) / calendar.size
      cents = moved * offer.price.units
      found.push(Invoice { supplier: offer.supplier.text, category: it.category.text, cents })
    }

    cents = (it.quantity - moved) * it.price.units
    found.push(Invoice { supplier: it.supplier.text, category: it.category.text, cents })
  }

  found
}

// Returns a contract's rate, in hundredths of a percent, and its rebate.
fn earned(contract: Contract, bills: [Invoice]) -> (Int, Int) {
  category =
    bills.filter(bill => contract.category is none or contract.category?.text == bill.category)
  ours = category.filter(bill => bill.supplier == contract.supplier.text).sum(bill => bill.cents)
  everyone = category.sum(bill => bill.cents)
  measure = if contract.basis == :spend {
    ours
  } else if everyone == 0 {
    -1
  } else {
    ours * 10_000 / everyone
  }

  rate = contract.tiers.last_where(tier => tier.threshold.units <= measure)?.rate.units else 0
  all_ours = bills.filter(bill => bill.supplier == contract.supplier.text).sum(bill => bill.cents)
  base = if contract.is_bundled { all_ours } else { ours }
  (rate, (base * rate * 2 / 10_000 + 1) / 2)
}

pub fn model_rates(plan: Plan, dates: Dates, year: Int = 2027) -> List<Int> {
  bills = invoices(plan, dates, year)
  plan.contracts.map(contract => earned(contract, bills).0)
}

fn year_cost(plan: Plan, dates: Dates, year: Int) -> Int {
  bills = invoices(plan, dates, year)
  bills.sum(bill => bill.cents) - plan.contracts.sum(contract => earned(contract, bills).1)
}

pub fn model_saving(plan: Plan, dates: Dates, years: Int = 1) -> Int {
  var total = 0
  for year in 2027..2027 + years {
    total += year_cost(plan, Map(), year) - year_cost(plan, dates, year)
  }

  for product in plan.products {
    if dates.has(product.id) { total -= product.details.offer?.switching_cost.units else 0 }
  }

  total
}

// The dates, with just these of the given products switched, each on the day that's expected.
pub fn with_only(plan: Plan, switched: [Int], among: [Int]) -> Dates {
  var dates = dates_of(plan)
  for product in plan.products {
    if not among.has(product.id) { continue }
    _ = dates.swap_remove(product.id)
    if not switched.has(product.id) { continue }
    has_slipped = product.stage != :switched and product.switch_on < model_today()
    dates[product.id] = if has_slipped { model_today() } else { product.switch_on }
  }

  dates
}
