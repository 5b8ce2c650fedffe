part of search

// The search knows a set as a yes or a no for each product, in the order of their names.

spec fn flip(picks: [Bool], at: Int) -> [Bool] {
  if 0 <= at < picks.size { picks.with_item_at(at, not picks[at]) } else { picks }
}

spec fn size_of(picks: [Bool]) -> Int { picks.count(it => it) }

spec fn differs_only_in(picks: [Bool], other: [Bool], open: [Size]) -> Bool {
  picks.size == other.size and every at in 0..picks.size { open.has(at) or picks[at] == other[at] }
}

spec fn differs_in_two(picks: [Bool], other: [Bool], first: Int, second: Int) -> Bool {
  picks.size == other.size
    and every at in 0..picks.size { at == first or at == second or picks[at] == other[at] }
}

spec fn Search.board(self, picks: [Bool]) -> [Choice] {
  range_list(0, @products.size)
    .map(at => truth.picked_or_not(@products[at], at < picks.size and picks[at], @today))
}

spec fn Search.true_cost(self, picks: [Bool]) -> Int {
  opaque
  truth.cost_over(@board(picks), @contracts, @years)
}

spec fn are_changes(
  changes: [Books],
  product: Product,
  today: Date,
  contracts: [Contract],
  years: [Year],
) -> Bool {
  changes.size == years.size and every at, year in years {
    changes[at].are_change(product.details, truth.expected_day(product, today), contracts, year)
  }
}

spec fn are_books_for(
  books: [Books],
  board: [Choice],
  contracts: [Contract],
  years: [Year],
) -> Bool {
  opaque
  books.size == years.size and every at, year in years { books[at].are_for(board, contracts, year) }
}

spec fn Search.has_priced(self, trial: Trial) -> Bool {
  trial.picks.size == @products.size
    and trial.size == size_of(trial.picks)
    and trial.cost == @true_cost(trial.picks)
    and are_books_for(trial.books, @board(trial.picks), @contracts, @years)
}

spec fn running_costs(books: [Books], contracts: [Contract]) -> Int {
  books.sum(it => it.invoices - rebates_on(it.tallies, contracts))
}

proof fn costs_add_up(books: [Books], board: [Choice], contracts: [Contract], years: [Year]) {
  require books.size == years.size
    and every at, year in years { books[at].are_for(board, contracts, year) }

  claim running_costs(books, contracts)
    == years.sum(year => truth.invoices(board, year) - truth.rebates(board, contracts, year))

  if books.size > 0 {
    rebates_add_up(books[books.size - 1], board, contracts, years[years.size - 1])
    costs_add_up(books[..books.size - 1], board, contracts, years[..years.size - 1])
  }
}

// Adding a card's change to the books, or taking it away, is the same as adding them up again.
proof fn one_flip(
  search: Search,
  picks: [Bool],
  at: Size,
  year: Year,
  books: Books,
  change: Books,
  after: Books,
) {
  require picks.size == search.products.size and at < picks.size

  spec product = search.products[at]
  spec on = truth.expected_day(product, search.today)

  require product.stage != :switched
    and change.are_change(product.details, on, search.contracts, year)
  require books.are_for(search.board(picks), search.contracts, year)
  require after.are_sum(books, change, if picks[at] { -1 } else { 1 })

  claim after.are_for(search.board(flip(picks, at)), search.contracts, year)

  (before, flipped) = (search.board(picks), search.board(flip(picks, at)))
  if picks[at] {
    one_choice(flipped, before, at, product.details, on, search.contracts, year, change)
  } else {
    one_choice(before, flipped, at, product.details, on, search.contracts, year, change)
  }
}

spec fn Trial.is_as_good_as(self, cost: Int, size: Int) -> Bool {
  @cost < cost or @cost == cost and @size <= size
}

// That set is over the limit, or else it's no better.
spec fn Search.holds_against(self, trial: Trial, picks: [Bool], brief: Brief) -> Bool {
  if brief.is_within_limit(size_of(picks)) {
    trial.is_as_good_as(@true_cost(picks), size_of(picks))
  }
}

spec fn Search.is_movable(self, at: Int) -> Bool {
  0 <= at < @products.size and @products[at].stage != :switched
}

spec fn Search.are_movable(self, open: [Size]) -> Bool {
  every later in 0..open.size {
    @is_movable(open[later]) and every earlier in 0..later { open[earlier] < open[later] }
  }
}

spec fn Search.are_open(self, open: [Size], brief: Brief) -> Bool {
  @are_movable(open) and every at, product in @products {
    open.has(at) == (brief.may_pick(product) and not brief.must_pick(product))
  }
}

spec fn Search.allows(self, picks: [Bool], brief: Brief) -> Bool {
  picks.size == @products.size
    and every at, product in @products { brief.allows(product, picks[at]) }
}

// It's within the limit, and no worse than the set that it came from by changing these cards.
spec fn Search.is_step(self, trial: Trial, from: Trial, open: [Size], brief: Brief) -> Bool {
  @has_priced(trial)
    and brief.is_within_limit(trial.size)
    and differs_only_in(trial.picks, from.picks, open)
    and trial.is_as_good_as(from.cost, from.size)
}

// Nothing is gained by changing this card, alone or with one of the others.
spec fn Search.is_settled(self, trial: Trial, at: Int, others: [Size], brief: Brief) -> Bool {
  @holds_against(trial, flip(trial.picks, at), brief) and every other in others {
    @holds_against(trial, flip(flip(trial.picks, at), other), brief)
  }
}

spec fn Search.is_best_nearby(self, trial: Trial, brief: Brief) -> Bool {
  every picks: [Bool] {
    every first in 0..@products.size {
      every second in 0..@products.size {
        if @allows(picks, brief) and differs_in_two(picks, trial.picks, first, second) {
          @holds_against(trial, picks, brief)
        }
      }
    }
  }
}

proof fn settled_is_best_nearby(search: Search, trial: Trial, open: [Size], brief: Brief) {
  require search.has_priced(trial)
    and search.allows(trial.picks, brief)
    and search.are_open(open, brief)
  require every index, at in open { search.is_settled(trial, at, open[index + 1..], brief) }

  claim search.is_best_nearby(trial, brief)

  prove every picks: [Bool] {
    every first in 0..search.products.size {
      every second in 0..search.products.size {
        if search.allows(picks, brief) and differs_in_two(picks, trial.picks, first, second) {
          search.holds_against(trial, picks, brief)
        }
      }
    }
  } by {
    two_changes(search, trial, open, brief, picks, min(first, second), max(first, second))
  }
}

proof fn two_changes(
  search: Search,
  trial: Trial,
  open: [Size],
  brief: Brief,
  picks: [Bool],
  first: Size,
  second: Size,
) {
  require search.has_priced(trial)
    and search.allows(trial.picks, brief)
    and search.are_open(open, brief)
  require every index, at in open { search.is_settled(trial, at, open[index + 1..], brief) }
  require first <= second < search.products.size
  require search.allows(picks, brief) and differs_in_two(picks, trial.picks, first, second)

  claim search.holds_against(trial, picks, brief)

  has_first = picks[first] != trial.picks[first]
  has_second = first < second and picks[second] != trial.picks[second]
  if has_first and has_second {
    prove picks == flip(flip(trial.picks, first), second)
  } else if has_first {
    // With one change, it doesn't matter which card comes first.
    prove picks == flip(trial.picks, first) and open.has(first)
  } else if has_second {
    prove picks == flip(trial.picks, second) and open.has(second)
  }
}

spec fn Search.is_answer(self, best: Trial, brief: Brief) -> Bool {
  @has_priced(best)
    and @allows(best.picks, brief)
    and brief.is_within_limit(best.size)
    and @is_best_nearby(best, brief)
    and @holds_against(best, @products.map(product => brief.may_pick(product)), brief)
    and @holds_against(best, @products.map(product => brief.must_pick(product)), brief)
    and if @products.count(it => brief.may_pick(it) and not brief.must_pick(it)) <= 16 {
      every picks: [Bool] {
        if @allows(picks, brief) { @holds_against(best, picks, brief) }
      }
    }
}

spec fn Search.is_card(self, card: Candidate, best: Trial, at: Int) -> Bool {
  0 <= at < @products.size
    and at < best.picks.size
    and identical(card.product, @products[at])
    and card.on == truth.expected_day(card.product, @today)
    and card.is_picked == best.picks[at]
    and card.effect == best.cost - @true_cost(flip(best.picks, at))
}

// These are the cards that are considered, among that many of the products.
spec fn Search.lists(self, cards: [Candidate], best: Trial, brief: Brief, done: Int) -> Bool {
  (every card in cards {
    brief.is_about(card.product) and any at in 0..done { @is_card(card, best, at) }
  })
    and every at, product in @products {
      if at < done and brief.is_about(product) {
        any card in cards { @is_card(card, best, at) }
      }
    }
}

// The rest carries all that over to the board's own order, and to sets of ids.

spec fn Search.is_for(self, board: Board) -> Bool {
  is_permutation(@products, board.products) and identical(@contracts, board.contracts)
}

spec fn Search.picks(self, ids: [Int]) -> [Bool] { @products.map(it => ids.has(it.id)) }

proof fn same_set(search: Search, board: Board, brief: Brief, ids: [Int]) {
  require search.is_for(board)

  spec picks = search.picks(ids)

  claim search.true_cost(picks) == cost_with(ids, board, search.years, search.today)
  claim size_of(picks) == board.products.count(it => ids.has(it.id))
  claim brief.is_kept_by(ids, board.products)
    == (search.allows(picks, brief) and brief.is_within_limit(size_of(picks)))

  sorted = truth.board_with_all(search.products, ids, search.today)
  choices = truth.board_with_all(board.products, ids, search.today)
  years_ignore_order(sorted, choices, board.contracts, search.years)
}

proof fn years_ignore_order(one: [Choice], other: [Choice], contracts: [Contract], years: [Year]) {
  require is_permutation(one, other)

  claim truth.cost_over(one, contracts, years) == truth.cost_over(other, contracts, years)

  if years.last() is some(last) {
    cost_ignores_order(one, other, contracts, last)
    years_ignore_order(one, other, contracts, years[..years.size - 1])
  }
}

proof fn ids_differ(search: Search, board: Board) {
  require search.is_for(board)

  claim every later in 0..search.products.size {
    every earlier in 0..later { search.products[earlier].id != search.products[later].id }
  }
}

proof fn cards_are_picks(
  search: Search,
  board: Board,
  brief: Brief,
  best: Trial,
  cards: [Candidate],
) {
  require search.is_for(board) and search.allows(best.picks, brief)
  require search.lists(cards, best, brief, search.products.size)

  claim search.picks(picked_ids(cards)) == best.picks
  claim are_considered(cards, board, brief, search.today)

  ids_differ(search, board)
  prove every at, product in search.products { picked_ids(cards).has(product.id) == best.picks[at] }
}

proof fn effects_are_true(
  search: Search,
  board: Board,
  brief: Brief,
  best: Trial,
  cards: [Candidate],
) {
  require search.is_for(board)
    and search.has_priced(best)
    and search.picks(picked_ids(cards)) == best.picks
  require search.lists(cards, best, brief, search.products.size)

  claim have_true_effects(cards, board, search.years, search.today)

  ids = picked_ids(cards)
  ids_differ(search, board)
  same_set(search, board, brief, ids)
  prove every at, product in search.products {
    search.true_cost(flip(best.picks, at))
      == cost_with(added_or_dropped(ids, product.id), board, search.years, search.today)
  } by {
    prove search.picks(added_or_dropped(ids, product.id)) == flip(best.picks, at)
    same_set(search, board, brief, added_or_dropped(ids, product.id))
  }
}

proof fn answer_is_best(search: Search, board: Board, brief: Brief, best: Trial, ids: [Int]) {
  require search.is_for(board) and search.is_answer(best, brief) and search.picks(ids) == best.picks

  claim is_best(ids, board, brief, search.years, search.today)

  same_set(search, board, brief, ids)
  prove every other: [Int] {
    if is_rival(other, ids, board.products, brief) {
      is_unbeaten_by(ids, other, board, brief, search.years, search.today)
    }
  } by {
    same_set(search, board, brief, other)
    holds_against_rival(search, board, brief, best, ids, other)
  }
}

proof fn holds_against_rival(
  search: Search,
  board: Board,
  brief: Brief,
  best: Trial,
  ids: [Int],
  other: [Int],
) {
  require search.is_for(board) and search.is_answer(best, brief) and search.picks(ids) == best.picks
  require is_rival(other, ids, board.products, brief)

  spec picks = search.picks(other)

  claim if search.allows(picks, brief) { search.holds_against(best, picks, brief) }

  prove is_rival(other, ids, search.products, brief)
  if search.products.count(it => other.has(it.id) != ids.has(it.id)) <= 2 {
    first = search.products.find_where(it => other.has(it.id) != ids.has(it.id))
    last = search.products.find_last_where(it => other.has(it.id) != ids.has(it.id))
    if first is some(one) and last is some(two) {
      prove every at in one + 1..two { picks[at] == best.picks[at] } by {
        three_differ(search.products, ids, other, one, at, two)
      }

      prove differs_in_two(picks, best.picks, one, two)
    } else {
      prove picks == best.picks
    }
  }
}

proof fn three_differ(
  products: [Product],
  ids: [Int],
  other: [Int],
  first: Size,
  second: Size,
  third: Size,
) {
  require first < second < third < products.size

  claim if every at in [first, second, third] {
    other.has(products[at].id) != ids.has(products[at].id)
  } {
    products.count(it => other.has(it.id) != ids.has(it.id)) >= 3
  }
}

// No two products have one id, so there's only one way to sort them.
proof fn one_order(one: Board, other: Board, sorted: [Product], also_sorted: [Product]) {
  require is_permutation(one.products, other.products)
  require is_permutation(sorted, one.products) and is_permutation(also_sorted, other.products)
  require every at in 1..sorted.size { sorted[at - 1].id <= sorted[at].id }
  require every at in 1..also_sorted.size { also_sorted[at - 1].id <= also_sorted[at].id }

  claim identical(sorted, also_sorted)

  permutation_sorted(sorted, also_sorted, (a, b) => a.id < b.id)
}
