// What the buyer asks of the best plan.
import unicode
import ./mistake { Mistake }
import ./product { Product, Stage }
import ./year { FirstDay, Year }

pub table Goal | label: Str {
  three_years  | "Three years"
  this_year    | "This year"
}

pub fn Goal.years(self, first_day: FirstDay) -> List<Year> {
  match self {
    :three_years => [Year(first_day), Year(first_day, offset: 1), Year(first_day, offset: 2)]
    :this_year => [Year(first_day)]
  }
}

pub table Scope | label: Str {
  every_offer   | "Every offer"
  in_progress   | "On trial and approved"
  approved_only | "Approved only"
}

table takes_in(scope: Scope, stage: Stage) -> Bool {
  :every_offer                 | :staying  => true
  :every_offer or :in_progress | :on_trial => true
  _                            | :approved => true
  _                            | _         => false
}

pub table Wish | label: Str {
  open         | "Open"
  include      | "Include"
  leave_out    | "Leave out"
}

pub data Brief {
  goal: Goal = :three_years,
  scope: Scope = :every_offer,
  // These are by the products' ids. One for a card that isn't considered waits until it is.
  wishes: Map<Int, Wish> = Map(),
  // The limit on new switches, counting those that are included.
  at_most: Int? = none,
}

// The claims judge a plan by these, which call none of the code below.
pub spec fn Brief.is_about(self, product: Product) -> Bool {
  product.details.offer is not none and match @scope {
    :every_offer => product.stage != :switched
    :in_progress => product.stage == :on_trial or product.stage == :approved
    :approved_only => product.stage == :approved
  }
}

pub spec fn Brief.must_pick(self, product: Product) -> Bool {
  @is_about(product) and @wishes.get(product.id) == :include
}

pub spec fn Brief.may_pick(self, product: Product) -> Bool {
  @is_about(product) and @wishes.get(product.id) != :leave_out
}

pub spec fn Brief.allows(self, product: Product, is_picked: Bool) -> Bool {
  if is_picked { @may_pick(product) } else { not @must_pick(product) }
}

pub spec fn Brief.is_within_limit(self, switches: Int) -> Bool {
  if @at_most is some(limit) { switches <= limit }
}

// Switching the products that have these ids keeps all of her choices.
pub spec fn Brief.is_kept_by(self, ids: [Int], products: [Product]) -> Bool {
  (every product in products { @allows(product, ids.has(product.id)) })
    and @is_within_limit(products.count(product => ids.has(product.id)))
}

pub fn Brief.considers(self, product: Product) -> Bool {
  claim result == @is_about(product)

  product.details.offer is not none and takes_in(@scope, product.stage)
}

pub fn Brief.wish(self, product: Product) -> Wish {
  claim (result == :include) == @must_pick(product)
  claim (result != :leave_out) == @may_pick(product)

  if @considers(product) { @wishes.get(product.id) else :open } else { :leave_out }
}

pub fn Brief.count(self, products: [Product], wish: Wish) -> Int {
  products.count(product => @wish(product) == wish)
}

pub fn Brief.has_room_for(self, switches: Int) -> Bool {
  if @at_most is some(limit) { switches <= limit } else { true }
}

// A blank is no limit, and nor is a number that's too large to hold.
pub fn read_limit(typed: Str) -> Int? {
  digits = unicode.trim(typed)
  if not digits.bytes.all(byte => byte.is_digit()) {
    fail Mistake("“At most” has to be a whole number from 0, such as 3, or else blank.")
  }

  digits.to_int()
}

expect read_limit(" 0 ") == 0 and read_limit("12") == 12 and read_limit(" ") is none
expect read_limit("99999999999999999999") is none
expect read_limit(each("-1", "2.5", "two", "1e3")) fails Mistake { .. }
