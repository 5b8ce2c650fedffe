// Finds the set of switches that leaves the lowest cost.
import time { Date }
import ./board { Board }
import ./brief { Brief }
import ./choice { Choice }
import ./contract { Contract }
import ./money { Cents }
import ./outlook { one_choice }
import ./product { Product }
import ./saving { Books, cost_ignores_order, rebates_add_up, rebates_on }
import ./truth
import ./year { Year }

part proofs/search

// Each open card doubles the number of sets. Up to this many, all of them are tried.
pub const most_for_exact = 16

pub fn is_exact(products: [Product], brief: Brief) -> Bool {
  claim result == (products.count(it => brief.may_pick(it) and not brief.must_pick(it)) <= 16)

  brief.count(products, :open) <= most_for_exact
}

// A card that's considered, and how the goal's total changes if it alone is added or dropped.
pub data Candidate { product: Product, on: Date, is_picked: Bool, effect: Cents }

pub spec fn picked_ids(cards: [Candidate]) -> [Int] {
  cards.filter(card => card.is_picked).map(card => card.product.id)
}

// What the goal's years really cost, with these products switched too.
pub spec fn cost_with(ids: [Int], board: Board, years: [Year], today: Date) -> Int {
  opaque
  truth.cost_over(truth.board_with_all(board.products, ids, today), board.contracts, years)
}

// If the other set keeps her choices, it saves less, or as much with no fewer switches.
pub spec fn is_unbeaten_by(
  ids: [Int],
  other: [Int],
  board: Board,
  brief: Brief,
  years: [Year],
  today: Date,
) -> Bool {
  (cost, other_cost) = (cost_with(ids, board, years, today), cost_with(other, board, years, today))
  if brief.is_kept_by(other, board.products) {
    cost < other_cost
      or cost == other_cost
        and board.products.count(it => ids.has(it.id))
          <= board.products.count(it => other.has(it.id))
  }
}

// A plan is always at least as good as these sets: any at all, if up to 16 cards are open, and
// otherwise those that differ by one or two cards, and those that have every open card or none.
pub spec fn is_rival(other: [Int], ids: [Int], products: [Product], brief: Brief) -> Bool {
  products.count(it => brief.may_pick(it) and not brief.must_pick(it)) <= 16
    or products.count(it => other.has(it.id) != ids.has(it.id)) <= 2
    or (every it in products { other.has(it.id) == brief.may_pick(it) })
    or every it in products { other.has(it.id) == brief.must_pick(it) }
}

pub spec fn is_best(ids: [Int], board: Board, brief: Brief, years: [Year], today: Date) -> Bool {
  brief.is_kept_by(ids, board.products) and every other: [Int] {
    if is_rival(other, ids, board.products, brief) {
      is_unbeaten_by(ids, other, board, brief, years, today)
    }
  }
}

// These are just the cards that are considered, each on the day that its own figure assumes.
pub spec fn are_considered(cards: [Candidate], board: Board, brief: Brief, today: Date) -> Bool {
  (every card in cards {
    brief.is_about(card.product)
      and card.on == truth.expected_day(card.product, today)
      and card.is_picked == picked_ids(cards).has(card.product.id)
      and any product in board.products { identical(product, card.product) }
  })
    and every product in board.products {
      if brief.is_about(product) {
        any card in cards { identical(card.product, product) }
      }
    }
}

pub spec fn have_true_effects(
  cards: [Candidate],
  board: Board,
  years: [Year],
  today: Date,
) -> Bool {
  ids = picked_ids(cards)
  every card in cards {
    card.effect
      == cost_with(ids, board, years, today)
        - cost_with(added_or_dropped(ids, card.product.id), board, years, today)
  }
}

pub spec fn added_or_dropped(ids: [Int], id: Int) -> [Int] {
  if ids.has(id) { ids.filter(it => it != id) } else { ids + [id] }
}

// Lists the cards that are considered, by name, with the best set picked. It's none if more are
// included than there's room for.
pub fn best_set(board: Board, brief: Brief, today: Date) -> List<Candidate>? {
  spec goal = brief.goal.years(board.first_day)
  claim (result is none)
    == not brief.is_within_limit(board.products.count(it => brief.must_pick(it)))
  claim if result is some(cards) { are_considered(cards, board, brief, today) }
  claim if result is some(cards) { is_best(picked_ids(cards), board, brief, goal, today) }
  claim if result is some(cards) { have_true_effects(cards, board, goal, today) }

  search = Search(
    by_name(by_id(board.products)),
    board.contracts,
    brief.goal.years(board.first_day),
    today,
  )
  best = try search.best(brief)
  cards = search.candidates(best, brief)
  proof {
    cards_are_picks(search, board, brief, best, cards)
    answer_is_best(search, board, brief, best, picked_ids(cards))
    effects_are_true(search, board, brief, best, cards)
  }

  cards
}

// Unless she includes a card, the plan never costs more than doing nothing.
pub proof fn never_worse(ids: [Int], board: Board, brief: Brief, years: [Year], today: Date) {
  require is_best(ids, board, brief, years, today)

  claim if not board.products.any(it => brief.must_pick(it)) {
    truth.cost_over(truth.board_with_all(board.products, ids, today), board.contracts, years)
      <= truth.cost_over(truth.board(board.products), board.contracts, years)
  }

  if not board.products.any(it => brief.must_pick(it)) {
    prove identical(truth.board_with_all(board.products, [], today), truth.board(board.products))
    prove brief.is_kept_by([], board.products) and is_rival([], ids, board.products, brief)
  }
}

// The same cards give the same plan, in whatever order they were moved.
pub proof fn order_is_ignored(one: Board, other: Board, brief: Brief, today: Date) {
  require identical(one.first_day, other.first_day) and identical(one.contracts, other.contracts)
  require is_permutation(one.products, other.products)

  claim if best_set(one, brief, today) returns first {
    if best_set(other, brief, today) returns second { identical(first, second) }
  }

  if by_id(one.products) returns sorted and by_id(other.products) returns also_sorted {
    one_order(one, other, sorted, also_sorted)
  }
}

// The search never sees the order of the cards on the board, even if two have the same name.
fn by_id(products: [Product]) -> List<Product> {
  claim is_permutation(result, products)
  claim every at in 1..result.size { result[at - 1].id <= result[at].id }

  products.sorted_by(product => product.id)
}

fn by_name(products: [Product]) -> List<Product> {
  claim is_permutation(result, products)

  products.sorted_by(product => product.details.name.alphabetical())
}

// `changes` has what each product's switch does to each year's books.
type Search {
  products: List<Product>,
  contracts: List<Contract>,
  years: List<Year>,
  today: Date,
  changes: List<List<Books>>,
}
  claim @years.size > 0 and @changes.size == @products.size
  claim every at, product in @products {
    are_changes(@changes[at], product, @today, @contracts, @years)
  }

fn Search.new(products: [Product], contracts: [Contract], years: [Year], today: Date) -> Search {
  proved require years.size > 0
  claim identical(result.products, products) and identical(result.contracts, contracts)
  claim identical(result.years, years) and result.today == today

  changes = products.map(product => {
    years.map(year => Books.change(product.details, product.expected_on(today), contracts, year))
  })

  Search { products, contracts, years, today, changes }
}

// One set of switches, as a yes or a no for each product, with each year's books and their cost.
data Trial { picks: List<Bool>, size: Int, books: List<Books>, cost: Cents }

fn Search.trial(self, take picks: List<Bool>) -> Trial {
  proved require picks.size == @products.size
  claim @has_priced(result) and result.picks == picks

  board = List.filled_by(picks.size, at => @products[at].choice_if(picks[at], @today))
  books = @years.map(year => Books.of(board, @contracts, year))
  prove identical(board, @board(picks))
  proof costs_add_up(books, @board(picks), @contracts, @years)
  Trial { size: picks.count(it => it), cost: @cost(books), picks, books }
}

// The same set, with one card added or dropped.
fn Search.flipped(self, trial: Trial, at: Size) -> Trial {
  proved require @has_priced(trial) and at < @products.size and @products[at].stage != :switched
  claim @has_priced(result) and result.picks == flip(trial.picks, at)
  claim result.size == trial.size + if trial.picks[at] { -1 } else { 1 }

  times = if trial.picks[at] { -1 } else { 1 }
  books = List.filled_by(@years.size, year => trial.books[year].plus(@changes[at][year], times))
  var picks = copy trial.picks
  picks[at] = not picks[at]
  prove every index, year in @years { books[index].are_for(@board(picks), @contracts, year) } by {
    one_flip(self, trial.picks, at, year, trial.books[index], @changes[at][index], books[index])
  }

  proof costs_add_up(books, @board(picks), @contracts, @years)
  Trial { picks, size: trial.size + times, cost: @cost(books), books }
}

// A switch is paid for once, though each year's books have its cost.
fn Search.cost(self, books: [Books]) -> Cents {
  proved require books.size > 0
  claim result == books[0].switching_costs + running_costs(books, @contracts)

  var total = books[0].switching_costs
  for it in books { total += it.invoices - it.rebates(@contracts) }

  total
}

fn is_better(one: Trial, other: Trial) -> Bool {
  claim if result {
    one.is_as_good_as(other.cost, other.size)
  } else {
    other.is_as_good_as(one.cost, one.size)
  }

  if one.cost != other.cost { return one.cost < other.cost }
  if one.size != other.size { return one.size < other.size }

  // The products are in the order of their names, so the first that's in only one set settles it.
  for at, is_picked in one.picks {
    if is_picked != other.picks[at] { return is_picked }
  }

  false
}

fn Search.open(self, brief: Brief) -> List<Size> {
  claim @are_open(result, brief)

  var open = List<Size>()
  for at, product in @products {
    if brief.wish(product) == :open { open.push(at) }
  }

  open
}

fn Search.best(self, brief: Brief) -> Trial? {
  spec needed = @products.count(product => brief.must_pick(product))
  claim (result is none) == not brief.is_within_limit(needed)
  claim if result is some(best) { @is_answer(best, brief) }

  fewest = @trial(@products.map(product => brief.wish(product) == :include))
  if not brief.has_room_for(fewest.size) { return none }
  open = @open(brief)
  prove every picks: [Bool] {
    @allows(picks, brief) == differs_only_in(picks, fewest.picks, open)
  }

  if is_exact(@products, brief) { return @best_of_all(fewest, open, brief) }

  from_fewest = @improved(fewest, open, brief)
  proof settled_is_best_nearby(self, from_fewest, open, brief)

  // Starting again from every card can find three or more that only pay together.
  most = @trial(@products.map(product => brief.wish(product) != :leave_out))
  if not brief.has_room_for(most.size) { return from_fewest }
  from_most = @improved(most, open, brief)
  proof settled_is_best_nearby(self, from_most, open, brief)
  if is_better(from_most, from_fewest) { from_most } else { from_fewest }
}

// Tries every way of adding some of these cards.
fn Search.best_of_all(self, take trial: Trial, open: [Size], brief: Brief) -> Trial {
  proved require @has_priced(trial) and brief.is_within_limit(trial.size) and @are_movable(open)
  proved require every at in open { not trial.picks[at] }
  claim @has_priced(result) and brief.is_within_limit(result.size)
  claim differs_only_in(result.picks, trial.picks, open)
  claim every picks: [Bool] {
    if differs_only_in(picks, trial.picks, open) { @holds_against(result, picks, brief) }
  }

  if open.is_empty() or not brief.has_room_for(trial.size + 1) { return trial }

  with_it = @best_of_all(@flipped(trial, open[0]), open[1..], brief)
  without = @best_of_all(trial, open[1..], brief)
  if is_better(with_it, without) { with_it } else { without }
}

// Changes one or two cards at a time, until no such change is better.
fn Search.improved(self, take start: Trial, open: [Size], brief: Brief) -> Trial {
  proved require @has_priced(start) and brief.is_within_limit(start.size) and @are_movable(open)
  claim @is_step(result, start, open, brief)
  claim every index, at in open { @is_settled(result, at, open[index + 1..], brief) }

  var best = start
  loop {
    invariant @is_step(best, old start, open, brief)

    var has_changed = false
    for index, at in open {
      invariant has_changed
        or every done in 0..index { @is_settled(best, open[done], open[done + 1..], brief) }

      best = @best_change(best, at, open[index + 1..], brief) else continue
      has_changed = true
    }

    if not has_changed { return best }
  }
}

// The best change to this card, alone or with one of the others. It's none unless one is better.
fn Search.best_change(self, trial: Trial, at: Size, others: [Size], brief: Brief) -> Trial? {
  proved require @has_priced(trial)
    and @is_movable(at)
    and every other in others { @is_movable(other) }
  claim if result is some(best) {
    @is_step(best, trial, [at] + others, brief)
  } else {
    @is_settled(trial, at, others, brief)
  }

  alone = @flipped(trial, at)
  var best: Trial? = none
  if brief.has_room_for(alone.size) and is_better(alone, trial) { best = alone }
  for index, other in others {
    invariant if best is some(found) {
      @is_step(found, trial, [at] + others, brief)
    } else {
      @is_settled(trial, at, others[..index], brief)
    }

    if not brief.has_room_for(alone.size + if alone.picks[other] { -1 } else { 1 }) { continue }
    both = @flipped(alone, other)
    if is_better(both, best else trial) { best = both }
  }

  best
}

fn Search.candidates(self, best: Trial, brief: Brief) -> List<Candidate> {
  proved require @has_priced(best)
  claim @lists(result, best, brief, @products.size)

  var cards = List<Candidate>()
  for at, product in @products {
    invariant @lists(cards, best, brief, at)

    if not brief.considers(product) { continue }
    effect = best.cost - @flipped(best, at).cost
    cards.push(Candidate {
      product,
      on: product.expected_on(@today),
      is_picked: best.picks[at],
      effect,
    })
  }

  cards
}
