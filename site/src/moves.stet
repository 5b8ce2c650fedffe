// What happens when a card is moved, whether by dragging, by the keys or from its menu.
import time { Date }
import ./popups
import ./rules/plan { Plan, Problem }
import ./rules/product { Stage }
import ./session

// The column that a card is going to, and the card that it will be above.
pub data Landing { stage: Stage, before: Int? }

// The card keeps its date unless it's given another.
pub fn Landing.apply(self, edit plan: Plan, id: Int, switch_on: Date? = none) {
  planned = plan.product(id)?.switch_on else fail Problem.gone
  plan.move(id, @stage, switch_on else planned)
  plan.reorder(id, @before)
}

// Moves a card, or opens the dialog that asks for what the move still needs.
pub fn ask(id: Int, landing: Landing) {
  product = copy (session.plan.product(id) else return)
  match product.refusal(landing.stage, product.expected_on(session.today)) {
    some(:not_approved) => popups.show(:approval(id, landing))
    none if landing.stage == :switched and product.stage != :switched =>
      popups.show(:timing(id, landing))
    else => session.change_or_warn(plan => landing.apply(edit plan, id))
  }
}
