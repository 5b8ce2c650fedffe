part of pairs

spec fn are_real(pairs: [Pair], outlook: Outlook, switches: [Switch]) -> Bool {
  every pair in pairs {
    any first in switches {
      any second in switches {
        first.product.id != second.product.id and pair.is_for(outlook, first, second)
      }
    }
  }
}

spec fn has_all(pairs: [Pair], outlook: Outlook, firsts: [Switch], second: Switch) -> Bool {
  every first in firsts {
    if only_pay_together(outlook, first, second) { has_pair(pairs, first, second) }
  }
}

spec fn are_two(outlook: Outlook, first: Switch, second: Switch) -> Bool {
  first.product.id != second.product.id
    and outlook.has_priced(first)
    and outlook.has_priced(second)
    and (first.product.stage != :switched or first.on == first.product.switch_on)
    and (second.product.stage != :switched or second.on == second.product.switch_on)
}

// A card's own figure is measured with the other card as it stands.
proof fn cards_are_corners(outlook: Outlook, first: Switch, second: Switch) {
  spec products = outlook.products
  spec has_first = first.product.stage == :switched
  spec has_second = second.product.stage == :switched

  require are_two(outlook, first, second)

  claim identical(
    truth.board_with(products, first.product.id, none),
    board(outlook, first, false, second, has_second),
  )
  claim identical(
    truth.board_with(products, first.product.id, first.on),
    board(outlook, first, true, second, has_second),
  )
  claim identical(
    truth.board_with(products, second.product.id, none),
    board(outlook, first, has_first, second, false),
  )
  claim identical(
    truth.board_with(products, second.product.id, second.on),
    board(outlook, first, has_first, second, true),
  )
}

proof fn first_differs(outlook: Outlook, first: Switch, second: Switch) {
  spec off = board(outlook, first, false, second, false)
  spec made = board(outlook, first, true, second, false)

  require are_two(outlook, first, second)

  claim first.change.are_between(off, made, outlook.contracts, outlook.year)

  if outlook.products.find_where(it => it.id == first.product.id) is some(at) {
    one_choice(
      off, made, at, first.product.details, first.on, outlook.contracts, outlook.year, first.change,
    )
  }
}

proof fn second_differs(outlook: Outlook, first: Switch, has_first: Bool, second: Switch) {
  spec off = board(outlook, first, has_first, second, false)
  spec made = board(outlook, first, has_first, second, true)

  require are_two(outlook, first, second)

  claim second.change.are_between(off, made, outlook.contracts, outlook.year)

  if outlook.products.find_where(it => it.id == second.product.id) is some(at) {
    one_choice(
      off, made, at, second.product.details, second.on, outlook.contracts, outlook.year,
      second.change,
    )
  }
}

proof fn without_either(outlook: Outlook, first: Switch, second: Switch, neither: Books) {
  require are_two(outlook, first, second)
  require if second.product.stage == :switched {
    neither.are_sum(first.without, second.change, -1)
  } else {
    identical(neither, first.without)
  }

  claim neither.are_for(
    board(outlook, first, false, second, false),
    outlook.contracts,
    outlook.year,
  )

  cards_are_corners(outlook, first, second)
  second_differs(outlook, first, false, second)
}

// The books are for this board, and so they come to its cost.
spec fn are_true(books: Books, outlook: Outlook, choices: [Choice]) -> Bool {
  books.are_for(choices, outlook.contracts, outlook.year)
    and saving.rebates_on(books.tallies, outlook.contracts)
      == truth.rebates(choices, outlook.contracts, outlook.year)
}

proof fn add_first(
  outlook: Outlook,
  first: Switch,
  second: Switch,
  neither: Books,
  only_first: Books,
) {
  spec off = board(outlook, first, false, second, false)
  spec made = board(outlook, first, true, second, false)
  spec is_known =
    are_two(outlook, first, second) and neither.are_for(off, outlook.contracts, outlook.year)

  require only_first.are_sum(neither, first.change, 1)

  claim if is_known {
    are_true(neither, outlook, off) and are_true(only_first, outlook, made)
  }

  if is_known {
    first_differs(outlook, first, second)
    rebates_add_up(only_first, made, outlook.contracts, outlook.year)
  }
}

proof fn add_second(
  outlook: Outlook,
  first: Switch,
  has_first: Bool,
  second: Switch,
  before: Books,
  after: Books,
) {
  spec off = board(outlook, first, has_first, second, false)
  spec made = board(outlook, first, has_first, second, true)
  spec is_known =
    are_two(outlook, first, second) and before.are_for(off, outlook.contracts, outlook.year)

  require after.are_sum(before, second.change, 1)

  claim if is_known { are_true(after, outlook, made) }

  if is_known {
    second_differs(outlook, first, has_first, second)
    rebates_add_up(after, made, outlook.contracts, outlook.year)
  }
}

spec fn gains(saving: Saving) -> Bool { saving.prices + saving.rebates > saving.switching_costs }

spec fn share_a_contract(first: Switch, second: Switch) -> Bool {
  any at in 0..first.change.tallies.size {
    first.tally(at) != untouched and second.tally(at) != untouched
  }
}

spec fn may_pair(first: Switch, second: Switch) -> Bool {
  gains(first.saving) == (second.product.stage == :switched)
    and gains(second.saving) == (first.product.stage == :switched)
    and share_a_contract(first, second)
}

proof fn short_cut_misses_nothing(outlook: Outlook, first: Switch, second: Switch) {
  spec neither = board(outlook, first, false, second, false)
  spec only_first = board(outlook, first, true, second, false)
  spec only_second = board(outlook, first, false, second, true)
  spec both = board(outlook, first, true, second, true)

  require are_two(outlook, first, second) and only_pay_together(outlook, first, second)

  claim may_pair(first, second)

  cards_are_corners(outlook, first, second)
  if not share_a_contract(first, second) {
    first_differs(outlook, first, second)
    second_differs(outlook, first, false, second)
    second_differs(outlook, first, true, second)
    prove every at, contract in outlook.contracts {
      first.tally(at) == untouched or second.tally(at) == untouched
    }

    rebates_are_separate(neither, only_first, only_second, both, outlook.contracts, outlook.year)
  }
}

// If no contract feels both switches, their rebates together are just those of each alone.
proof fn rebates_are_separate(
  neither: [Choice],
  first: [Choice],
  second: [Choice],
  both: [Choice],
  contracts: [Contract],
  year: Year,
) {
  require every contract in contracts {
    truth.rebate(contract, both, year) + truth.rebate(contract, neither, year)
      == truth.rebate(contract, first, year) + truth.rebate(contract, second, year)
  }

  claim truth.rebates(both, contracts, year) + truth.rebates(neither, contracts, year)
    == truth.rebates(first, contracts, year) + truth.rebates(second, contracts, year)

  if contracts.size > 0 {
    rebates_are_separate(neither, first, second, both, contracts[..contracts.size - 1], year)
  }
}
