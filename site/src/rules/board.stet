// Everything on one board. This is the value that's saved, undone and put in a file.
import json { Json }
import time { Date }
import ./choice { Choice }
import ./contract { Contract }
import ./details { Details, Quantity }
import ./landing { Landing }
import ./name { Name, distinct_texts, shows }
import ./product { Approval, Product, Refusal, Stage }
import ./saving { Saving }
import ./truth
import ./year { FirstDay, Year }

part edits

pub const max_products = 500

pub type Problem =
  | gone
  | changed
  | proposal_outdated
  | full
  | name_taken(name: Text)
  | not_a_part(whole: Quantity)

pub Problem is Shown {
  fn text(self) -> Text {
    match self {
      :gone => "That has been removed, perhaps in another tab."
      :changed => "Another tab has changed this since you opened it. Cancel, and open it again."
      :proposal_outdated =>
        "The board has changed since that plan was worked out, so nothing was moved."
      :full => "A board holds up to {max_products} products."
      :name_taken(name) => "“{name}” is already on the board."
      :not_a_part(whole) => "The quantity must be a whole number from 1 to {(whole - 1).with_commas()}, so that each card has at least 1."
    }
  }
}

// A board's name, and the day that its contract year starts.
pub data Heading { title: Text, first_day: FirstDay }

pub type Board {
  pub readonly title: Text,
  pub readonly first_day: FirstDay,
  // These are in the order of their cards.
  pub readonly products: List<Product>,
  pub readonly contracts: List<Contract>,
  pub readonly next_id: Int,
}
  claim @products.size <= max_products
  claim every product in @products { product.id < @next_id }
  // allow(slow-guard): the first claim has already limited the list's size.
  claim every later in 0..@products.size {
    every earlier in 0..later { @products[earlier].id != @products[later].id }
  }
  // A contract that was entered twice would pay twice.
  // allow(slow-guard): a hospital group has tens of contracts.
  claim every later in 0..@contracts.size {
    every earlier in 0..later { not @contracts[earlier].name.matches(@contracts[later].name) }
  }
  // There's one way to approve a product and one to switch it, whatever methods are added later.
  claim every method except [approve] { has_no_new_approval(@products, old @products) }
  claim every method except [move, redate] { has_no_new_switch(@products, old @products) }

pub Board is Json {
  is_saved = true
  version = 2

  fn upgrade(take old: BoardV1) -> Board {
    var contracts = List<Contract>()
    for contract in old.contracts {
      var name = copy contract.name
      while contracts.any(other => other.name.matches(name)) { name = name.again() }
      contracts.push(Contract { ..contract, name })
    }

    Board {
      title: old.title,
      first_day: old.first_day,
      products: old.products,
      contracts,
      next_id: old.next_id,
    }
  }
}

// Two of its contracts may have names that differ only by an odd space or an invisible mark.
type BoardV1 {
  title: Text,
  first_day: FirstDay,
  products: List<Product>,
  contracts: List<Contract>,
  next_id: Int,
}
  claim @products.size <= max_products
  claim every product in @products { product.id < @next_id }
  // allow(slow-guard): the first claim has already limited the list's size.
  claim every later in 0..@products.size {
    every earlier in 0..later { @products[earlier].id != @products[later].id }
  }

pub BoardV1 is Json

pub spec fn Board.has_terms_of(self, was: Board) -> Bool {
  @title == was.title and @first_day == was.first_day and identical(@contracts, was.contracts)
}

// Nothing is different but the card that has this id.
pub spec fn Board.differs_only_in(self, was: Board, id: Int) -> Bool {
  @has_terms_of(was)
    and @products.size == was.products.size
    and every at, product in was.products { product.id == id or identical(@products[at], product) }
}

spec fn has_no_new_approval(now: [Product], was: [Product]) -> Bool {
  every product in now {
    product.approval is none or any earlier in was {
      earlier.id == product.id and identical(earlier.approval, product.approval)
    }
  }
}

spec fn has_no_new_switch(now: [Product], was: [Product]) -> Bool {
  every product in now {
    product.stage != :switched or any earlier in was {
      earlier.id == product.id
        and earlier.stage == :switched
        and earlier.switch_on == product.switch_on
    }
  }
}

pub fn Board.new(title: Str, first_day: FirstDay) -> Board {
  Board { title, first_day, products: [], contracts: [], next_id: 1 }
}

pub fn Board.heading(self) -> Heading { Heading { title: @title, first_day: @first_day } }

// Moving the year on doesn't start afresh. This is how many switches would be counted again, if the
// year started on this day.
pub fn Board.counted_again(self, starts: Date) -> Int {
  spec earlier = truth.board(@products).count(it => it.switched_on is some(day) and day < starts)
  claim result == (if starts > @first_day { earlier } else { 0 })

  if starts <= @first_day { return 0 }
  @products.count(product => product.stage == :switched and product.switch_on < starts)
}

pub fn Board.year(self) -> Year { Year(@first_day) }

pub fn Board.choices(self) -> List<Choice> {
  claim identical(result, truth.board(@products))

  @products.map(product => product.choice())
}

// The board's total, for the contract year.
pub fn Board.saving(self) -> Saving {
  spec now = truth.board(@products)
  claim result.is_between(truth.unswitched(now), now, @contracts, Year(@first_day))

  Saving.of(@choices(), @contracts, @year())
}

pub proof fn same_choices_give_same_total(one: Board, other: Board) {
  require identical(one.first_day, other.first_day) and identical(one.contracts, other.contracts)
  require is_permutation(one.choices(), other.choices())

  claim if one.saving() returns first {
    if other.saving() returns second { first == second }
  }

  if one.year() returns year {
    saving.order_is_ignored(one.choices(), other.choices(), one.contracts, year)
  }
}

pub fn Board.product(self, id: Int) -> read Product? {
  @products.first_where(product => product.id == id)
}

pub fn Board.product_named(self, name: Name) -> read Product? {
  @products.first_where(product => product.details.name.matches(name))
}

pub fn Board.suppliers(self) -> List<Text> {
  distinct_texts(
    @products.map(product => product.details.supplier)
      + @products.filter_map(product => product.details.offer?.supplier)
      + @contracts.map(contract => contract.supplier)
  )
}

pub fn Board.categories(self) -> List<Text> {
  distinct_texts(
    @products.map(product => product.details.category)
      + @contracts.filter_map(contract => contract.category)
  )
}

// Whether anything is bought or offered that this contract would count. If not, a name in it is
// probably misspelled.
pub fn Board.has_products_for(self, contract: Contract) -> Bool {
  @products.any(product => {
    details = product.details
    is_offered = details.offer is some(offer) and offer.supplier.matches(contract.supplier)
    contract.covers(details.category)
      and (is_offered or details.supplier.matches(contract.supplier))
  })
}

// Another tab may have removed a product that this one still shows.
fn Board.position(self, id: Int) -> Size {
  @products.find_where(product => product.id == id) else fail Problem.gone
}

pub fn Board.add(edit self, details: Details, switch_on: Date) -> Int {
  claim if fails { identical(self, old self) }
  claim @has_terms_of(old self)
  claim if succeeds {
    identical(@products, old @products + [Product(result, details, switch_on)])
  }

  if @products.size >= max_products { fail Problem.full }
  if @product_named(details.name) is not none { fail Problem.name_taken(details.name.text) }
  @products.push(Product(@next_id, details, switch_on))
  @next_id += 1
  @next_id - 1
}

pub fn Board.remove(edit self, id: Int) {
  claim @has_terms_of(old self)
  claim identical(@products, (old @products).filter(product => product.id != id))

  _ = @products.remove(@position(id))
}

pub fn Board.approve(edit self, id: Int, approval: Approval, today: Date) {
  claim if fails { identical(self, old self) }
  claim @differs_only_in(old self, id)
  claim if succeeds {
    every at, product in old @products {
      if product.id == id {
        @products[at].is_approved(product, approval) and approval.on <= today
      }
    }
  }

  // No approval is recorded without a name that shows.
  claim if succeeds { shows(approval.by.text) }

  @products[@position(id)].approve(approval, today)
}

pub fn Board.move(edit self, id: Int, stage: Stage, switch_on: Date) {
  // A move sets one card's stage and date, and leaves no other trace.
  claim if fails { identical(self, old self) }
  claim identical(self, Board { ..old self, products: @products })
  claim @products.size == old @products.size
  claim if succeeds {
    every at, product in old @products {
      if product.id == id {
        @products[at].is_moved(product, stage, switch_on)
      } else {
        identical(@products[at], product)
      }
    }
  }

  // An approved product is never held back, from the day of its approval on.
  spec is_cleared = any product in old @products {
    product.id == id and product.approval is some(approval) and approval.on <= switch_on
  }

  claim if is_cleared { never fails }

  @products[@position(id)].move(stage, switch_on)
}

pub fn Board.redate(edit self, id: Int, switch_on: Date) {
  claim if fails { identical(self, old self) }
  claim @differs_only_in(old self, id)
  claim if succeeds {
    every at, product in old @products {
      if product.id == id { @products[at].is_moved(product, product.stage, switch_on) }
    }
  }

  @move(id, @products[@position(id)].stage, switch_on)
}

// Puts a card just before another, or last.
pub fn Board.reorder(edit self, id: Int, before: Int?) {
  claim is_permutation(@products, old @products)
  claim identical(self, Board { ..old self, products: @products })

  product = @products.remove(@position(id))
  at = @products.find_where(other => other.id == before) else @products.size
  @products.insert(at, product)
}

pub fn Board.remove_contract(edit self, name: Name) {
  claim identical(self, Board { ..old self, contracts: @contracts })

  // The contract of that name goes, and the others keep their terms and their order.
  claim identical(@contracts, (old @contracts).filter(contract => contract.name.key != name.key))
  claim succeeds == (old @contracts).any(contract => contract.name.key == name.key)

  _ = @contracts.remove(@contract_position(name))
}

fn Board.contract_position(self, name: Name) -> Size {
  @contracts.find_where(contract => contract.name.matches(name)) else fail Problem.gone
}
