// What the dialogs' forms have in common.
import widgets/dialog
import ../popups

// Something that has to be put right before a form can be saved.
pub type Mistake { advice: Text }

pub fn Mistake.new(advice: Str) -> Mistake { Mistake { advice } }

pub Mistake is Shown {
  fn text(self) -> Text { @advice }
}

// A click outside doesn't close it, since that would lose what's been typed.
pub view FormDialog(
  title: Str,
  problem: Text?,
  on.submit,
  children: view(),
  buttons: view(),
  ...dialog,
) {
  <dialog.AlertDialog aria-label={title} on.close={popups.close()} ...>
    <form on.submit={on.submit()}>
      <h2>{title}</h2>
      children()
      if problem is some(text) { <p class="alert danger" role="alert">{text}</p> }
      <footer>
        <button type="button" on.click={popups.close()}>"Cancel"</button>
        buttons()
      </footer>
    </form>
  </dialog.AlertDialog>
}
