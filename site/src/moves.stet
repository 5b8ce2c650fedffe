// What happens when a card is moved, whether by dragging, by the keys or from its menu.
import ./popups
import ./rules/landing { Landing }
import ./session

// Moves a card, or opens the dialog that asks for what the move still needs.
pub fn ask(id: Int, landing: Landing) {
  product = copy (session.board.product(id) else return)
  match product.refusal(landing.stage, product.expected_on(session.today)) {
    some(:not_approved) => popups.show(:approval(product, landing))
    none if landing.stage == :switched and product.stage != :switched =>
      popups.show(:timing(product, landing))
    else => session.change_or_warn(board => landing.apply(edit board, id))
  }
}
