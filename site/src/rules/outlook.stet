// Where a plan stands, and what each further switch would do to it.
import time { Date }
import ./choice { Choice }
import ./contract { Contract }
import ./details { Details }
import ./plan { Plan }
import ./product { Product }
import ./saving { Books, Saving, undone }
import ./year { Year }

// One year's books, before any switch and with the switches that have been made.
pub data Outlook { year: Year, contracts: List<Contract>, before: Books, now: Books }

// `offset` looks that many years ahead, with the same prices, quantities and contracts.
pub fn Outlook.of(plan: Plan, offset: u8 = 0) -> Outlook {
  year = Year(plan.first_day, offset: offset)
  choices = plan.choices()
  Outlook {
    year,
    contracts: plan.contracts,
    before: Books.of(undone(choices), plan.contracts, year),
    now: Books.of(choices, plan.contracts, year),
  }
}

// The plan's saving over its first three years, which shows up a loss that a late date only delays.
pub fn three_year_saving(plan: Plan) -> Saving {
  var total = plan.saving()
  for offset in [u8(1), 2] {
    total = total.and_later(
      Saving.of(plan.choices(), plan.contracts, Year(plan.first_day, offset: offset))
    )
  }

  total
}

// The difference that switching one product on this day makes to the books.
pub fn Outlook.change(self, details: Details, on: Date) -> Books {
  choice = Choice { details, switched_on: on }
  switched = Books.of([choice], @contracts, @year)
  switched.minus(Books.of([choice.undone()], @contracts, @year))
}

// A switch that has been made or could be, and what it adds to the total with every other card left
// where it is. Thresholds are shared, so these figures needn't add up to the total.
pub data Switch { product: Product, on: Date, change: Books, without: Books, saving: Saving }

pub fn Switch.is_made(self) -> Bool { @product.stage == :switched }

pub fn Switch.books_with(self) -> Books { @without.plus(@change) }

pub fn Outlook.switch(self, product: Product, on: Date) -> Switch {
  without = if product.stage == :switched {
    @now.minus(@change(product.details, product.switch_on))
  } else {
    @now
  }

  change = @change(product.details, on)
  saving = Saving.between(without, without.plus(change), @contracts)
  Switch { product, on, change, without, saving }
}

// There's a switch for each product that has an offer.
pub fn Outlook.switches(self, products: [Product], today: Date) -> List<Switch> {
  offered = products.filter(product => product.details.offer is not none)
  offered.map(product => @switch(product, product.expected_on(today)))
}

// The books if everything that's on trial or approved is switched too.
pub fn Outlook.forecast(self, switches: [Switch]) -> Books {
  var books = copy @now
  for switch in switches {
    if switch.product.is_in_progress() { books = books.plus(switch.change) }
  }

  books
}

pub fn Outlook.saving_with(self, books: Books) -> Saving {
  Saving.between(@before, books, @contracts)
}
