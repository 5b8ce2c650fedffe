// The board that's open, and all that's worked out from it.
import locale
import storage
import time { Date }
import extra/undo { History }
import widgets/toasts
import ./example { example }
import ./rules/board { Board, Problem }
import ./rules/horizon { Horizon }
import ./rules/pairs { find_pairs, partners_in }
import ./rules/product { Product, Refusal }
import ./rules/warnings { find_warnings }

fn local_today() -> Date { locale.local_date(Clock.now()) else time.date(Clock.now()) }

pub var today = local_today()
var first_board = example(local_today())

data Step { board: Board, board_number: Int }

var history = History<Step>.new(max_steps: 100)

// Undoing past another tab's change would erase it, so the history ends there. The slot's name is
// the one that browsers already have their boards under.
live store = storage.slot("plan", @first_board, on.outside_change: @history.clear())

// A board has no id, so this is how every tab can tell that another one has been opened.
live numbering = storage.slot("board_number", 0)

pub live board_number: Int = @numbering.value
pub live board: Board = @store.value
pub live is_first_visit = @store.found is none
pub live is_unreadable = @store.is_unreadable
pub live can_undo = @history.can_undo()
pub live can_redo = @history.can_redo()
pub live horizon = Horizon.of(@board)
pub live switches = @horizon.this_year.switches(@today)
pub live forecast = @horizon.this_year.forecast(@switches)
pub live warnings = find_warnings(@horizon, @today)
pub live pairs = find_pairs(@horizon.this_year, @switches)
pub live partners = partners_in(@pairs)

// For a dialog to show. It's none once the product has been renamed or removed.
pub fn card_for(seen: Product) -> Product? {
  @board.card_for(seen) catch _ { return none }
}

// Every change goes through here. It's made to the newest saved board, whole or not at all.
// `make_change` can't read a view's parameters or vars, so a form passes `seen` to its handler.
pub fn change<R: Owned, E>(make_change: pure fn(edit Board) -> R fails E) -> R fails E {
  (before, answer) = @store.change(board => {
    before = copy board
    (before, make_change(edit board))
  })

  if before != @store.value {
    @history.record(Step { board: before, board_number: @board_number })
  }

  answer
}

// Makes a change that has no form to show a refusal in.
pub fn change_or_warn(make_change: pure fn(edit Board) fails Problem | Refusal) {
  change(make_change) catch error { toasts.show("{error}", kind: :warning) }
}

// Puts another board in this one's place, as a step that can be undone.
pub fn replace_board(other: Board) {
  change(board => board = other)
  @numbering.change(number => number += 1)
}

pub fn undo() {
  var step = newest_step()
  if @history.undo(edit step) { restore(step) }
}

pub fn redo() {
  var step = newest_step()
  if @history.redo(edit step) { restore(step) }
}

fn newest_step() -> Step {
  @store.read_again()
  Step { board: @store.value, board_number: @board_number }
}

fn restore(step: Step) {
  @store.set(step.board)
  if step.board_number != @board_number { @numbering.set(step.board_number) }
}

// A board may be left open overnight.
task follow_calendar {
  loop {
    await sleep(1m)
    @today = local_today()
  }
}
