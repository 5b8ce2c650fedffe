// Where a board stands, and what each further switch would do to it.
import time { Date }
import ./board { Board }
import ./choice { Choice }
import ./contract { Contract, Tally }
import ./details { Details }
import ./product { Product, Stage }
import ./saving { Books, Saving, rebates_add_up, undone }
import ./truth
import ./year { Year }

part proofs/outlook

// One year's books, before any switch and with the switches that have been made.
pub type Outlook {
  pub readonly year: Year,
  pub readonly products: List<Product>,
  pub readonly contracts: List<Contract>,
  pub readonly before: Books,
  pub readonly now: Books,
}
  claim @before.are_for(truth.unswitched(truth.board(@products)), @contracts, @year)
  claim @now.are_for(truth.board(@products), @contracts, @year)
  claim every later in 0..@products.size {
    every earlier in 0..later { @products[earlier].id != @products[later].id }
  }

// `offset` looks that many years ahead, with the same prices, quantities and contracts.
pub fn Outlook.of(board: Board, offset: u8 = 0) -> Outlook {
  claim identical(result.products, board.products) and identical(result.contracts, board.contracts)
  claim result.year == Year(board.first_day, offset: offset)

  year = Year(board.first_day, offset: offset)
  choices = board.choices()
  Outlook {
    year,
    products: board.products,
    contracts: board.contracts,
    before: Books.of(undone(choices), board.contracts, year),
    now: Books.of(choices, board.contracts, year),
  }
}

// The difference that switching one product on this day makes to the books.
pub fn Outlook.change(self, details: Details, on: Date) -> Books {
  claim result.are_change(details, on, @contracts, @year)

  Books.change(details, on, @contracts, @year)
}

// A switch that has been made or could be, and what it adds to the total with every other card left
// where it is. Thresholds are shared, so these figures needn't add up to the total.
pub data Switch { product: Product, on: Date, change: Books, without: Books, saving: Saving }

pub fn Switch.is_made(self) -> Bool { @product.stage == :switched }

pub fn Switch.books_with(self) -> Books { @without.plus(@change) }

pub spec fn Outlook.has_board_of(self, other: Outlook) -> Bool {
  identical(@products, other.products) and identical(@contracts, other.contracts)
}

pub spec fn Outlook.has(self, product: Product) -> Bool {
  any own in @products { identical(own, product) }
}

// The switch's figure is the true saving from the board without it to the board with it.
pub spec fn Outlook.has_priced(self, switch: Switch) -> Bool {
  without = truth.board_with(@products, switch.product.id, none)
  with_it = truth.board_with(@products, switch.product.id, switch.on)
  @has(switch.product)
    and switch.saving.is_between(without, with_it, @contracts, @year)
    and switch.without.are_for(without, @contracts, @year)
    and switch.change.are_change(switch.product.details, switch.on, @contracts, @year)
}

pub fn Outlook.switch(self, product: Product, on: Date) -> Switch {
  claim identical(result.product, product) and result.on == on
  claim if @has(product) { @has_priced(result) }

  without = if product.stage == :switched {
    @now.minus(@change(product.details, product.switch_on))
  } else {
    @now
  }

  change = @change(product.details, on)
  with_it = without.plus(change)
  saving = Saving.between(without, with_it, @contracts)

  // The books without it are today's, less its own change if it has been made.
  prove if @has(product) {
    without.are_for(truth.board_with(@products, product.id, none), @contracts, @year)
  } by {
    if product.stage == :switched {
      one_switch(
        self,
        product,
        product.switch_on,
        @change(product.details, product.switch_on),
        without,
        @now,
      )
    }

    unchanged(self, product)
  }

  // Adding its change gives the books with it, and true books give true rebates.
  prove if @has(product) {
    saving.is_between(
      truth.board_with(@products, product.id, none),
      truth.board_with(@products, product.id, on),
      @contracts,
      @year,
    )
  } by {
    one_switch(self, product, on, change, without, with_it)
    rebates_add_up(without, truth.board_with(@products, product.id, none), @contracts, @year)
    rebates_add_up(with_it, truth.board_with(@products, product.id, on), @contracts, @year)
  }

  Switch { product, on, change, without, saving }
}

// There's a switch for each product that has an offer, on the day that it's expected.
pub spec fn Outlook.lists(self, switches: [Switch], today: Date) -> Bool {
  offered = @products.filter(product => product.details.offer is not none)
  switches.size == offered.size and every at, switch in switches {
    identical(switch.product, offered[at])
      and switch.on == truth.expected_day(switch.product, today)
      and @has_priced(switch)
  }
}

// What a search needs to know of such a list, whatever the day.
pub spec fn Outlook.has_priced_all(self, switches: [Switch]) -> Bool {
  (every switch in switches {
    @has_priced(switch)
      and (switch.product.stage != :switched or switch.on == switch.product.switch_on)
  })
    and every later in 0..switches.size {
      every earlier in 0..later { switches[earlier].product.id != switches[later].product.id }
    }
}

pub fn Outlook.switches(self, today: Date) -> List<Switch> {
  claim @lists(result, today) and @has_priced_all(result)

  offered = @products.filter(product => product.details.offer is not none)
  offered.map(product => @switch(product, product.expected_on(today)))
}

// The books if this card were put in that column. It's none unless that would change the total.
pub fn Outlook.preview(self, switch: Switch, stage: Stage) -> Books? {
  spec on = if stage == :switched { some(switch.on) } else { none }
  spec board = truth.board_with(@products, switch.product.id, on)
  claim (result is none) == ((stage == :switched) == (switch.product.stage == :switched))
  claim if @has_priced(switch) and result is some(books) { books.are_for(board, @contracts, @year) }

  if (stage == :switched) == switch.is_made() { return none }
  if stage != :switched { return switch.without }
  books = switch.books_with()
  prove if @has_priced(switch) { books.are_for(board, @contracts, @year) } by {
    one_switch(self, switch.product, switch.on, switch.change, switch.without, books)
  }

  books
}

// The books if everything that's on trial or approved is switched too.
pub fn Outlook.forecast(self, switches: [Switch]) -> Books {
  claim every today: Date {
    if @lists(switches, today) {
      result.are_for(truth.board_ahead(@products, today, []), @contracts, @year)
    }
  }

  var books = copy @now
  for at, switch in switches {
    invariant are_ahead(books, @now, switches[..at])

    if switch.product.is_in_progress() { books = books.plus(switch.change) }
  }

  prove every today: Date {
    if @lists(switches, today) {
      books.are_for(truth.board_ahead(@products, today, []), @contracts, @year)
    }
  } by {
    all_ahead(self, switches, today, books)
  }

  books
}

// What the total would be with these books, such as a preview's or the forecast's.
pub fn Outlook.saving_with(self, books: Books) -> Saving {
  Saving.between(@before, books, @contracts)
}

pub proof fn saving_with_is_true(outlook: Outlook, books: Books, board: [Choice]) {
  spec before = truth.unswitched(truth.board(outlook.products))

  require books.are_for(board, outlook.contracts, outlook.year)

  claim if outlook.saving_with(books) returns saving {
    saving.is_between(before, board, outlook.contracts, outlook.year)
  }

  // True books give true rebates, on both sides.
  rebates_add_up(outlook.before, before, outlook.contracts, outlook.year)
  rebates_add_up(books, board, outlook.contracts, outlook.year)
}
