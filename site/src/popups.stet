// Which dialog is open. There's one at a time.
import ./rules/contract { Contract }
import ./rules/landing { Landing }
import ./rules/product { Product }

// A dialog holds its product or contract as that was when it opened, so that nothing another tab
// does can close it or start it over. One that has a landing was opened by moving a card, and
// finishes that move.
pub type Popup =
  | approval(original: Product, landing: Landing?)
  | timing(original: Product, landing: Landing?)
  | new_product
  | product(original: Product)
  | split(original: Product)
  | contract(original: Contract?)
  | import_products
  | open_board
  | new_board
  | settings
  | help

pub var current: Popup? = none

pub fn show(popup: Popup) { @current = popup }

pub fn close() { @current = none }
