// The three years that the totals count, and that the warnings cover.
import time { Date }
import ./board { Board }
import ./choice { Choice }
import ./outlook { Outlook }
import ./product { Product }
import ./saving { Saving }
import ./truth
import ./year { FirstDay, Year }

pub table When    | offset: u8 {
  this_year       | 0
  next_year       | 1
  year_after_next | 2
}

// One board's outlook for each of those years.
pub type Horizon {
  pub readonly this_year: Outlook,
  pub readonly next_year: Outlook,
  pub readonly year_after_next: Outlook,
}
  claim @next_year.has_board_of(@this_year) and @year_after_next.has_board_of(@this_year)

pub fn Horizon.of(board: Board) -> Horizon {
  claim identical(result.this_year.products, board.products)
  claim identical(result.this_year.contracts, board.contracts)
  claim result.outlook(:this_year).year == Year(board.first_day)
  claim result.outlook(:next_year).year == Year(board.first_day, offset: 1)
  claim result.outlook(:year_after_next).year == Year(board.first_day, offset: 2)

  Horizon {
    this_year: Outlook.of(board),
    next_year: Outlook.of(board, offset: 1),
    year_after_next: Outlook.of(board, offset: 2),
  }
}

pub fn Horizon.outlook(self, when: When) -> read Outlook {
  match when {
    :this_year => @this_year
    :next_year => @next_year
    :year_after_next => @year_after_next
  }
}

// What a switch adds over the three years.
pub fn Horizon.saving_from(self, product: Product, on: Date) -> Saving {
  spec without = truth.board_with(@this_year.products, product.id, none)
  spec with_it = truth.board_with(@this_year.products, product.id, on)
  spec years = [@this_year.year, @next_year.year, @year_after_next.year]
  claim if @this_year.has(product) {
    result.is_over(without, with_it, @this_year.contracts, years)
  }

  @this_year.switch(product, on).saving
    .and_later(@next_year.switch(product, on).saving)
    .and_later(@year_after_next.switch(product, on).saving)
}

// The years that a three-year total is claimed to be for.
pub spec fn three_years_from(first_day: FirstDay) -> [Year] {
  [Year(first_day), Year(first_day, offset: 1), Year(first_day, offset: 2)]
}

// A board's saving over its first three years, which shows up a loss that a late date only delays.
pub fn three_year_saving(board: Board) -> Saving {
  spec now = truth.board(board.products)
  spec years = three_years_from(board.first_day)
  claim result.is_over(truth.unswitched(now), now, board.contracts, years)

  three_years_with(board, board.choices())
}

// The same, with these choices in place of the board's own.
pub fn three_years_with(board: Board, choices: [Choice]) -> Saving {
  spec years = three_years_from(board.first_day)
  claim result.is_over(truth.unswitched(choices), choices, board.contracts, years)

  // A sum over the years is the sum of each one's.
  prove identical(years, [years[0]] + [years[1]] + [years[2]])
  Saving.of(choices, board.contracts, board.year())
    .and_later(Saving.of(choices, board.contracts, Year(board.first_day, offset: 1)))
    .and_later(Saving.of(choices, board.contracts, Year(board.first_day, offset: 2)))
}
