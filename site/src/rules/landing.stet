// Where a card is put down, whether by dragging, by the keys or from its menu.
import time { Date }
import ./board { Board, Problem }
import ./product { Product, Stage }
import ./truth

// The column that a card is going to, and the card that it will be above.
pub data Landing { stage: Stage, before: Int? }

// The card keeps its date unless it's given another.
pub fn Landing.apply(self, edit board: Board, id: Int, switch_on: Date? = none) {
  spec was = old board
  claim if fails { identical(board, was) }
  claim board.has_terms_of(was) and board.products.size == was.products.size

  // That card gets its stage and date, and every other card is just as it was.
  claim if succeeds {
    every product in was.products {
      if product.id == id {
        any now in board.products {
          now.is_moved(product, @stage, switch_on else product.switch_on)
        }
      } else {
        any now in board.products { identical(now, product) }
      }
    }
  }

  // So the choices are those that its figure and its preview were worked out for, in some order.
  claim if succeeds {
    every product in was.products {
      on = if @stage == :switched { some(switch_on else product.switch_on) } else { none }
      product.id != id
        or is_permutation(truth.board(board.products), truth.board_with(was.products, id, on))
    }
  }

  // An approved product is never held back, from the day of its approval on.
  spec is_cleared = any product in was.products {
    product.id == id
      and product.approval is some(approval)
      and approval.on <= (switch_on else product.switch_on)
  }

  claim if is_cleared { never fails }

  planned = board.product(id)?.switch_on else fail Problem.gone
  board.move(id, @stage, switch_on else planned)
  spec made_on = if @stage == :switched { some(switch_on else planned) } else { none }
  prove identical(truth.board(board.products), truth.board_with(was.products, id, made_on))
  spec moved = board.products
  board.reorder(id, @before)
  proof board_follows_cards(board.products, moved)
}

proof fn board_follows_cards(one: [Product], other: [Product]) {
  require is_permutation(one, other)

  claim is_permutation(truth.board(one), truth.board(other))
}
