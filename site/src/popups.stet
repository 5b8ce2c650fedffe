// Which dialog is open. There's one at a time.
import ./rules/contract { Contract }
import ./rules/landing { Landing }
import ./rules/product { Product }

// A dialog that has a landing was opened by moving a card, and finishes that move.
pub type Popup =
  | approval(id: Int, landing: Landing?)
  | timing(id: Int, landing: Landing?)
  | new_product
  | product(id: Int)
  | split(original: Product)
  | contract(original: Contract?)
  | import_products
  | open_board
  | new_board
  | settings
  | help

pub var current: Popup? = none

pub fn show(popup: Popup) { @current = popup }

pub fn close() { @current = none }
