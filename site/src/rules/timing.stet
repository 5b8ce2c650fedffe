// How much a switch's date matters.
import time { Date, epoch_day }
import ./money { Cents }
import ./outlook { Outlook }
import ./product { Product }
import ./truth

pub data Option { day: Date, net: Cents }

// What the switch would add to this year's total, for each day of the year that it could be made
// on.
pub fn options(outlook: Outlook, product: Product) -> List<Option> {
  spec year = outlook.year
  spec without = truth.board_with(outlook.products, product.id, none)
  claim result.size == epoch_day(year.next_starts) - epoch_day(year.starts)
  claim every at, option in result { epoch_day(option.day) == epoch_day(year.starts) + at }
  claim if outlook.has(product) {
    every option in result {
      with_it = truth.board_with(outlook.products, product.id, option.day)
      option.net
        == truth.cost(without, outlook.contracts, year)
          - truth.cost(with_it, outlook.contracts, year)
    }
  }

  List.filled_by(outlook.year.days(), index => {
    day = outlook.year.day(index)
    Option { day, net: outlook.switch(product, day).saving.net() }
  })
}

// The best of the days that are still to come. A tie goes to the sooner day.
pub fn best_from(options: [Option], today: Date) -> Option? {
  claim (result is none) == options.all(option => option.day < today)
  claim if result is some(best) {
    options.has(best)
      and best.day >= today
      and every option in options { option.day < today or option.net <= best.net }
  }

  var best: Option? = none
  for option in options {
    if option.day < today { continue }
    if best is some(so_far) and so_far.net >= option.net { continue }
    best = option
  }

  best
}
