// What someone needs to know before they trust the figures.
import locale
import ../popups
import ../session

pub view Notices() {
  live year = session.horizon.this_year.year

  if session.is_unreadable {
    <p class="notice problem" role="alert">
      "The board that this browser saved can't be read, so this is the example. If you saved yours to a file, open that."
    </p>
  } else if session.is_first_visit {
    <p class="notice">
      <span>
        <b>"This is an example."</b>
        " Drag Exam gloves to Switched, and see what the cheaper price really costs."
      </span>
      <button class="link" on.click={popups.show(:new_board)}>"Start your own board"</button>
    </p>
  }
  if session.today >= @year.next_starts {
    <p class="notice problem">
      "The contract year ended on {locale.date(@year.last_day())}, so a switch from today can't save anything in it."
      <button class="link" on.click={popups.show(:settings)}>"Change the year"</button>
    </p>
  }
}
