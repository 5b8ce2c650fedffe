// Which dialog is open. There's one at a time.
import ./rules/contract { Contract }
import ./rules/landing { Landing }
import ./rules/product { Product }

// `seen` is a dialog's product or contract as that was when it opened, so that nothing another tab
// does can close it or start it over. One that has a landing was opened by moving a card, and
// finishes that move.
pub type Popup =
  | approval(seen: Product, landing: Landing?)
  | timing(seen: Product, landing: Landing?)
  | new_product
  | product(seen: Product)
  | split(seen: Product)
  | contract(seen: Contract?)
  | import_products
  | open_board
  | new_board
  | settings
  | help

pub var current: Popup? = none

pub fn show(popup: Popup) { @current = popup }

pub fn close() { @current = none }
