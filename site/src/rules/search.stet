// Finds the set of switches that leaves the lowest cost.
import time { Date }
import ./brief { Brief }
import ./contract { Contract }
import ./money { Cents }
import ./plan { Plan }
import ./product { Product }
import ./saving { Books }
import ./year { Year }

// Each open card doubles the number of sets. Up to this many, all of them are tried.
pub const most_for_exact = 16

pub fn is_exact(products: [Product], brief: Brief) -> Bool {
  brief.count(products, :open) <= most_for_exact
}

// A card that's considered, and how the goal's total changes if it alone is added or dropped.
pub data Candidate { product: Product, on: Date, is_picked: Bool, effect: Cents }

// Lists the cards that are considered, by name, with the best set picked. It's none if more are
// included than there's room for.
pub fn best_set(plan: Plan, brief: Brief, today: Date) -> List<Candidate>? {
  search = Search(by_name(plan.products), plan.contracts, brief.goal.years(plan.first_day), today)
  search.candidates(try search.best(brief), brief)
}

// The search never sees the order of the cards on the board.
pub fn by_name(products: [Product]) -> List<Product> {
  products.sorted_by(product => (product.details.name.alphabetical(), product.id))
}

// `changes` has what each product's switch does to each year's books.
type Search {
  products: List<Product>,
  contracts: List<Contract>,
  years: List<Year>,
  today: Date,
  changes: List<List<Books>>,
}

fn Search.new(products: [Product], contracts: [Contract], years: [Year], today: Date) -> Search {
  changes = products.map(product => {
    years.map(year => Books.change(product.details, product.expected_on(today), contracts, year))
  })

  Search { products, contracts, years, today, changes }
}

// One set of switches, as a yes or a no for each product, with each year's books and their cost.
data Trial { picks: List<Bool>, size: Int, books: List<Books>, cost: Cents }

fn Search.trial(self, take picks: List<Bool>) -> Trial {
  board = List.filled_by(picks.size, at => @products[at].choice_if(picks[at], @today))
  books = @years.map(year => Books.of(board, @contracts, year))
  Trial { size: picks.count(it => it), cost: @cost(books), picks, books }
}

// The same set, with one card added or dropped.
fn Search.flipped(self, trial: Trial, at: Size) -> Trial {
  times = if trial.picks[at] { -1 } else { 1 }
  books = List.filled_by(@years.size, year => trial.books[year].plus(@changes[at][year], times))
  var picks = copy trial.picks
  picks[at] = not picks[at]
  Trial { picks, size: trial.size + times, cost: @cost(books), books }
}

// A switch is paid for once, though each year's books have its cost.
fn Search.cost(self, books: [Books]) -> Cents {
  var total = books[0].switching_costs
  for it in books { total += it.invoices - it.rebates(@contracts) }

  total
}

fn Search.is_better(self, one: Trial, other: Trial) -> Bool {
  if one.cost != other.cost { return one.cost < other.cost }
  if one.size != other.size { return one.size < other.size }
  @names(one.picks) < @names(other.picks)
}

fn Search.names(self, picks: [Bool]) -> List<(Text, Text)> {
  @positions(at => picks[at]).map(at => @products[at].details.name.alphabetical())
}

fn Search.positions(self, is_wanted: fn(Size) -> Bool) -> List<Size> {
  var found = List<Size>()
  for at in 0..@products.size {
    if is_wanted(at) { found.push(at) }
  }

  found
}

fn Search.best(self, brief: Brief) -> Trial? {
  fewest = @trial(@products.map(product => brief.wish(product) == :include))
  if not brief.has_room_for(fewest.size) { return none }
  open = @positions(at => brief.wish(@products[at]) == :open)
  if is_exact(@products, brief) { return @best_of_all(fewest, open, brief) }

  // Starting from every card finds groups of three or more that only pay together.
  from_fewest = @improved(fewest, open, brief)
  most = @trial(@products.map(product => brief.wish(product) != :leave_out))
  if not brief.has_room_for(most.size) { return from_fewest }
  from_most = @improved(most, open, brief)
  if @is_better(from_most, from_fewest) { from_most } else { from_fewest }
}

// Tries every way of adding some of these cards.
fn Search.best_of_all(self, take trial: Trial, open: [Size], brief: Brief) -> Trial {
  if open.is_empty() or not brief.has_room_for(trial.size + 1) { return trial }
  with_it = @best_of_all(@flipped(trial, open[0]), open[1..], brief)
  without = @best_of_all(trial, open[1..], brief)
  if @is_better(with_it, without) { with_it } else { without }
}

// Changes one or two cards at a time, until no such change is better.
fn Search.improved(self, take start: Trial, open: [Size], brief: Brief) -> Trial {
  var best = start
  loop {
    var has_changed = false
    for index, at in open {
      best = @best_change(best, at, open[index + 1..], brief) else continue
      has_changed = true
    }

    if not has_changed { return best }
  }
}

// The best change to this card, alone or with one of the others. It's none unless one is better.
fn Search.best_change(self, trial: Trial, at: Size, others: [Size], brief: Brief) -> Trial? {
  alone = @flipped(trial, at)
  var best: Trial? = none
  if brief.has_room_for(alone.size) and @is_better(alone, trial) { best = alone }
  for other in others {
    if not brief.has_room_for(alone.size + if alone.picks[other] { -1 } else { 1 }) { continue }
    both = @flipped(alone, other)
    if @is_better(both, best else trial) { best = both }
  }

  best
}

fn Search.candidates(self, best: Trial, brief: Brief) -> List<Candidate> {
  @positions(at => brief.considers(@products[at])).map(at => Candidate {
    product: @products[at],
    on: @products[at].expected_on(@today),
    is_picked: best.picks[at],
    effect: best.cost - @flipped(best, at).cost,
  })
}
