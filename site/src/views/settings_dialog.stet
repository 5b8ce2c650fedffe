import editing { Draft }
import time { Date }
import ../popups
import ../rules/board { Board, Heading }
import ../rules/mistake { Mistake }
import ../rules/name { Name }
import ../rules/year { FirstDay }
import ../session
import ./form { DateInput, FormDialog }

const date_advice = "Give the day that the contract year starts."

// Names a board and sets its year. With `is_new`, it's an empty one in place of the current one.
pub view SettingsDialog(is_new: Bool) {
  var title = if is_new { "" } else { copy session.board.title }
  var starts = Draft<Date>.of(session.board.first_day)
  var seen = session.board.heading()
  var problem: Text? = none

  live counted_again = if not is_new and @starts.value() is some(day) {
    session.board.counted_again(day)
  } else {
    0
  }

  fn save(seen: Heading) {
    name = Name.of(@title) else fail Mistake("Give the board a name.")
    day = @starts.value() else fail Mistake(date_advice)
    first_day = FirstDay.of(day) else fail Mistake("That date's year looks wrong.")
    if is_new {
      session.replace_board(Board(name.text, first_day))
    } else {
      session.change(board => board.set_heading(seen, Heading { title: name.text, first_day }))
    }

    popups.close()
  }

  <FormDialog
    title={if is_new { "Start an empty board" } else { "Name and contract year" }}
    problem={@problem}
    on.submit={save(@seen) catch error { @problem = "{error}" }}
  >
    <label>"Name" <input autofocus placeholder="Your hospital group" value={edit @title}/></label>
    <label>
      "Contract year starts"
      <DateInput
        aria-label="Contract year starts"
        day={edit @starts}
        on.refuse={@problem = date_advice}
      />
      <small>"Every contract is measured over the twelve months from this day."</small>
    </label>
    if @counted_again > 0 {
      <p class="alert warning" role="status">
        if @counted_again == 1 {
          "1 switch dated before this day will be counted again, with its switching cost."
        } else {
          "{@counted_again} switches dated before this day will be counted again, with their switching costs."
        }
      </p>
    }
    if is_new and not session.is_first_visit {
      <p class="alert warning">
        "This takes the place of “{session.board.title}”. To keep that, cancel and save it to a file first."
      </p>
    }
    view buttons() {
      <button class="primary">
        if is_new { "Start" } else { "Save" }
      </button>
    }
  </FormDialog>
}
