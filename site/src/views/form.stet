// What the dialogs' forms have in common.
import text_search
import widgets/combobox { Combobox }
import widgets/dialog
import ../popups

// A click outside doesn't close it, since that would lose what's been typed.
pub view FormDialog(
  title: Str,
  problem: Text?,
  on.submit,
  children: view(),
  buttons: view(),
  ...dialog,
) {
  <dialog.AlertDialog aria-label={title} on.close={popups.close()} ...>
    <form on.submit={on.submit()}>
      <h2>{title}</h2>
      children()
      if problem is some(text) { <p class="alert danger" role="alert">{text}</p> }
      <footer>
        <button type="button" on.click={popups.close()}>"Cancel"</button>
        buttons()
      </footer>
    </form>
  </dialog.AlertDialog>
}

// A field for a supplier or a category. It offers those on the board, since a contract only finds
// its products if they use the same name.
pub view NameField(label: Str, edit text: Text, known: [Text], hint: Str = "") {
  live matches = known.filter(name => text_search.contains(name, @text.trim()) and name != @text)

  <label>
    {label}
    <Combobox
      aria-label={label}
      text={@text}
      options={@matches}
      no_options=""
      placeholder={hint}
      on.input={@text = value}
      on.pick={@text = value}
    >
      view row(name) { {name} }
    </Combobox>
  </label>
}

// Text that a number's field can't read stops the form before it's sent, and the browser would only
// say that it isn't valid. So the field calls this in its place, and shows Advice until it's
// edited.
pub fn refuse(field: HtmlName, edit is_refused: Bool) {
  is_refused = true
  Window.focus(field)
}

pub view Advice(text: Str) { <small class="danger" role="alert">{text}</small> }
