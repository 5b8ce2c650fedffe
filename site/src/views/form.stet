// What the dialogs' forms have in common. Each ties its numbers and dates to a Draft, which holds
// whatever is typed. A plain var can't, so its field would be emptied when the page next changed.
import editing { Draft }
import text_search
import time { Date }
import widgets/combobox { Combobox }
import widgets/dialog
import ../popups

// A click outside doesn't close it, since that would lose what's been typed.
pub view FormDialog(
  title: Str,
  problem: Text?,
  on.submit,
  children: view(),
  buttons: view(),
  ...dialog,
) {
  <dialog.AlertDialog aria-label={title} on.close={popups.close()} ...>
    <form on.submit={on.submit()}>
      <h2>{title}</h2>
      children()
      if problem is some(text) { <p class="alert danger" role="alert">{text}</p> }
      <footer>
        <button type="button" on.click={popups.close()}>"Cancel"</button>
        buttons()
      </footer>
    </form>
  </dialog.AlertDialog>
}

// A field for a supplier or a category. It offers those on the board, since a contract only finds
// its products if they use the same name.
pub view NameField(label: Str, edit entry: Draft<Text>, known: [Text], hint: Str = "") {
  live text = @entry.text()
  live matches = known.filter(name => text_search.contains(name, @text.trim()) and name != @text)

  <label>
    {label}
    <Combobox
      aria-label={label}
      text={@text}
      options={@matches}
      no_options=""
      placeholder={hint}
      on.input={@entry.set(value)}
      on.pick={@entry.set(value)}
    >
      view row(name) { {name} }
    </Combobox>
  </label>
}

// A form's one date. If that's half typed, the browser stops the form, and `on.refuse` is called in
// place of its message.
pub view DateInput(edit day: Draft<Date>, on.refuse, ...input) {
  <input
    id="form-date"
    type="date"
    value={edit @day}
    on.invalid.prevent={
      on.refuse()
      Window.focus("form-date")
    }
    ...
  />
}
