// What the forms save. Another tab may have changed the board since a form opened, so each of these
// is given `seen`, which is the product, contract or heading as it was then. A form is refused if
// that has gone, or has changed in a way that matters to it:
//
//   revise, split      any of the product's details, but not its column, date or approval
//   save_date          its name, column or date
//   record_approval    its name or its replacement, or it has been given an approval
//   withdraw_approval  its name or its approval
//   put_contract       any of the contract's terms
//   set_heading        the board's name or year
part of board

// The card that a form was opened for, as it now stands. It has to have its name as well as its id,
// since another tab may have renamed it, or opened a board on which that id is another product.
pub fn Board.card_for(self, seen: Product) -> Product {
  claim succeeds == any product in @products {
    product.id == seen.id and product.details.name == seen.details.name
  }

  claim if succeeds {
    result.id == seen.id and any product in @products { identical(product, result) }
  }

  card = @products[@position(seen.id)]
  if card.details.name != seen.details.name { fail Problem.changed }
  card
}

pub fn Board.revise(edit self, seen: Product, details: Details) {
  claim if fails { identical(self, old self) }
  claim @differs_only_in(old self, seen.id)
  claim if succeeds {
    every at, product in old @products {
      if product.id == seen.id {
        product.details == seen.details and @products[at].is_revised(product, details)
      }
    }
  }

  at = @position(seen.id)
  if @products[at].details != seen.details { fail Problem.changed }
  if @product_named(details.name) is some(other) and other.id != seen.id {
    fail Problem.name_taken(details.name.text)
  }

  @products[at].revise(details)
}

// Gives some of a product's quantity to a new card, which comes just after it.
pub fn Board.split(edit self, seen: Product, name: Name, quantity: Quantity) {
  spec was = old @products
  claim succeeds
    == (was.size < 500
      and 1 <= quantity < seen.details.quantity
      and (any product in was { product.id == seen.id and product.details == seen.details })
      and every product in was { product.details.name.key != name.key })

  claim if fails { identical(self, old self) }
  claim @has_terms_of(old self)
  claim if succeeds {
    @products.size == was.size + 1 and every at, product in was {
      if product.id == seen.id {
        added = @products[at + 1]
        product.is_split_into(@products[at], added)
          and added.details.name == name
          and added.details.quantity == quantity
      }
    }
  }

  // Every other card is just as it was, and in the same order.
  claim if succeeds {
    every at, product in was {
      if product.id == seen.id {
        identical(@products[..at], was[..at]) and identical(@products[at + 2..], was[at + 1..])
      }
    }
  }

  at = @position(seen.id)
  if @products[at].details != seen.details { fail Problem.changed }
  if @products.size >= max_products { fail Problem.full }
  if @product_named(name) is not none { fail Problem.name_taken(name.text) }
  if not (1 <= quantity < seen.details.quantity) { fail Problem.not_a_part(seen.details.quantity) }

  added = @products[at].split_off(@next_id, name, quantity)
  @products.insert(at + 1, added)
  @next_id += 1
}

// With a landing it puts the card down there, and otherwise it only redates it. It isn't a method,
// since no method but `move` and `redate` may make a switch.
pub fn save_date(edit board: Board, seen: Product, landing: Landing?, day: Date) {
  spec was = old board
  spec is_as_seen = any product in was.products {
    product.id == seen.id
      and product.details.name == seen.details.name
      and product.stage == seen.stage
      and product.switch_on == seen.switch_on
  }

  // It never writes over a column or a date that has been set since, or dates a renamed product.
  claim if succeeds { is_as_seen }
  claim if fails { identical(board, was) }

  // That card gets the date, and every other card is just as it was.
  spec stage = landing?.stage else seen.stage
  claim board.has_terms_of(was) and board.products.size == was.products.size
  claim if succeeds {
    every product in was.products {
      if product.id == seen.id {
        any now in board.products { now.is_moved(product, stage, day) }
      } else {
        any now in board.products { identical(now, product) }
      }
    }
  }

  // Nothing that has happened to another card stops it.
  spec is_untouched = any product in was.products { identical(product, seen) }
  claim if is_untouched and seen.refusal(stage, day) is none { never fails }

  card = board.card_for(seen)
  if card.stage != seen.stage or card.switch_on != seen.switch_on {
    // If it has lost its approval, then opening the form again wouldn't help.
    if landing is some(it) and card.refusal(it.stage, day) is some(refusal) { fail refusal }
    fail Problem.changed
  }

  match landing {
    some(it) => it.apply(edit board, seen.id, switch_on: day)
    none => board.redate(seen.id, day)
  }
}

// An approval as it's entered, which doesn't say what it's for.
pub data SignOff { by: Name, on: Date, reference: Text }

// Approves the replacement that was seen, puts the card under Approved, above the one whose id is
// `before`, and returns it. It isn't a method, since no method but `approve` may add an approval.
pub fn record_approval(
  edit board: Board,
  seen: Product,
  sign_off: SignOff,
  before: Int?,
  today: Date,
) -> Product {
  // It never approves a renamed product or another replacement, or writes over an approval.
  claim if succeeds {
    any product in old board.products {
      product.id == seen.id
        and product.details.name == seen.details.name
        and product.details.substitution() == seen.details.substitution()
        and product.approval is none
    }
  }

  covers = seen.details.substitution() else fail Refusal.no_offer
  approval = Approval { by: sign_off.by, on: sign_off.on, reference: sign_off.reference, covers }
  id = board.card_for(seen).id
  board.approve(id, approval, today)
  Landing { stage: :approved, before }.apply(edit board, id)
  board.card_for(seen)
}

pub fn Board.withdraw_approval(edit self, seen: Product) {
  claim succeeds == any product in old @products {
    product.id == seen.id
      and product.details.name == seen.details.name
      and product.approval == seen.approval
  }

  claim if fails { identical(self, old self) }
  claim @differs_only_in(old self, seen.id)
  claim if succeeds {
    every at, product in old @products {
      if product.id == seen.id { @products[at].is_withdrawn(product) }
    }
  }

  if @card_for(seen).approval != seen.approval { fail Problem.changed }
  @products[@position(seen.id)].withdraw_approval()
}

// Adds a contract, or puts it in place of the one that was seen.
pub fn Board.put_contract(edit self, contract: Contract, seen: Contract? = none) {
  claim identical(self, Board { ..old self, contracts: @contracts })
  claim if fails { identical(self, old self) } else { @contracts.has(contract) }

  // No terms are lost but those that were seen.
  claim every at, was in old @contracts { seen == was or identical(@contracts[at], was) }

  at = if seen is some(it) { @contract_position(it.name) } else { @contracts.size }
  if seen is not none and @contracts[at] != seen { fail Problem.changed }
  if @contracts.find_where(other => other.name.matches(contract.name)) is some(found)
      and found != at {
    fail Problem.name_taken(contract.name.text)
  }

  if at < @contracts.size { @contracts[at] = contract } else { @contracts.push(contract) }
}

pub fn Board.set_heading(edit self, seen: Heading, heading: Heading) {
  claim succeeds == (old @title == seen.title and old @first_day == seen.first_day)
  claim if fails { identical(self, old self) }
  claim if succeeds {
    identical(self, Board { ..old self, title: heading.title, first_day: heading.first_day })
  }

  if @heading() != seen { fail Problem.changed }
  (@title, @first_day) = (heading.title, heading.first_day)
}
