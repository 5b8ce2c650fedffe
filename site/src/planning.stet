// What the buyer has asked of the best plan. It's never saved.
import ./rules/brief { Brief, Goal, Scope, Wish }
import ./session

// Its limit is kept apart, as it was typed.
pub var brief = Brief {}
pub var at_most = ""

pub fn set_goal(goal: Goal) { @brief.goal = goal }

pub fn set_scope(scope: Scope) { @brief.scope = scope }

pub fn set_wish(id: Int, wish: Wish) { @brief.wishes[id] = wish }

pub fn set_at_most(typed: Str) { @at_most = typed }

task start_afresh {
  restart on session.board_number

  (@brief, @at_most) = (Brief {}, "")
}

// If adding a product is undone, the next one gets its id, and mustn't get its wish too.
task forget_freed_ids {
  restart on session.board.next_id

  next_id = session.board.next_id
  @brief.wishes.retain((id, _) => id < next_id)
}
