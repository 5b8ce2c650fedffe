// Where a card is put down, whether by dragging, by the keys or from its menu.
import time { Date }
import ./plan { Plan, Problem }
import ./product { Product, Stage }
import ./truth

// The column that a card is going to, and the card that it will be above.
pub data Landing { stage: Stage, before: Int? }

// The card keeps its date unless it's given another.
pub fn Landing.apply(self, edit plan: Plan, id: Int, switch_on: Date? = none) {
  spec was = old plan
  claim if fails { identical(plan, was) }
  claim plan.has_terms_of(was) and plan.products.size == was.products.size

  // That card gets its stage and date, and every other card is just as it was.
  claim if succeeds {
    every product in was.products {
      if product.id == id {
        any now in plan.products {
          now.is_moved(product, @stage, switch_on else product.switch_on)
        }
      } else {
        any now in plan.products { identical(now, product) }
      }
    }
  }

  // So the choices are those that its figure and its preview were worked out for, in some order.
  claim if succeeds {
    every product in was.products {
      on = if @stage == :switched { some(switch_on else product.switch_on) } else { none }
      product.id != id
        or is_permutation(truth.board(plan.products), truth.board_with(was.products, id, on))
    }
  }

  // An approved product is never held back, from the day of its approval on.
  spec is_cleared = any product in was.products {
    product.id == id
      and product.approval is some(approval)
      and approval.on <= (switch_on else product.switch_on)
  }

  claim if is_cleared { never fails }

  planned = plan.product(id)?.switch_on else fail Problem.gone
  plan.move(id, @stage, switch_on else planned)
  spec made_on = if @stage == :switched { some(switch_on else planned) } else { none }
  prove identical(truth.board(plan.products), truth.board_with(was.products, id, made_on))
  spec moved = plan.products
  plan.reorder(id, @before)
  proof board_follows_cards(plan.products, moved)
}

// What the date form does, given its card as it was `seen` when the form opened. With a landing it
// puts the card down there, and otherwise it only redates it.
pub fn save_date(edit plan: Plan, seen: Product, landing: Landing?, day: Date) {
  spec was = old plan
  spec is_as_seen = any product in was.products {
    product.id == seen.id
      and product.details.name == seen.details.name
      and product.stage == seen.stage
      and product.switch_on == seen.switch_on
  }

  // It never writes over a column or a date that has been set since, or dates a renamed product.
  claim if succeeds { is_as_seen }
  claim if fails { identical(plan, was) }

  // That card gets the date, and every other card is just as it was.
  spec stage = landing?.stage else seen.stage
  claim plan.has_terms_of(was) and plan.products.size == was.products.size
  claim if succeeds {
    every product in was.products {
      if product.id == seen.id {
        any now in plan.products { now.is_moved(product, stage, day) }
      } else {
        any now in plan.products { identical(now, product) }
      }
    }
  }

  // Nothing that has happened to another card stops it.
  spec is_untouched = any product in was.products { identical(product, seen) }
  claim if is_untouched and seen.refusal(stage, day) is none { never fails }

  card = plan.card_for(seen)
  if card.stage != seen.stage or card.switch_on != seen.switch_on {
    // If it has lost its approval, then opening the form again wouldn't help.
    if landing is some(it) and card.refusal(it.stage, day) is some(refusal) { fail refusal }
    fail Problem.changed
  }

  match landing {
    some(it) => it.apply(edit plan, seen.id, switch_on: day)
    none => plan.redate(seen.id, day)
  }
}

proof fn board_follows_cards(one: [Product], other: [Product]) {
  require is_permutation(one, other)

  claim is_permutation(truth.board(one), truth.board(other))
}
