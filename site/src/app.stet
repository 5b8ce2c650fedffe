import icons { Icon }
import locale
import widgets/dialog
import widgets/shortcuts
import widgets/toasts
import widgets/tooltips
import ./popups
import ./session
import ./views/advice { Pairs, Warnings }
import ./views/board { Board }
import ./views/meter { Meters }
import ./views/open_popup { OpenPopup }
import ./views/summary { Summary }

type Command = undo | redo

const commands: List<shortcuts.Command<Command>> = [
  shortcuts.Command { id: :undo, label: "Undo", keys: "mod+z" },
  shortcuts.Command { id: :redo, label: "Redo", keys: "mod+shift+z" },
]

fn run(command: Command) {
  match command {
    :undo => session.undo()
    :redo => session.redo()
  }
}

view Page() {
  var listener = shortcuts.Listener()
  live year = session.plan.year()

  <div
    class="app"
    on.keydown={if @listener.press(event, commands) is some(command) { run(command) }}
  >
    <header class="top">
      <span class="logo"><Icon name={icons.arrow_right_left}/></span>
      <hgroup>
        <h1>"Supplier Conversion Board"</h1>
        <p>
          "{session.plan.title} · {locale.date(@year.starts)} to {locale.date(@year.last_day())}"
        </p>
      </hgroup>
      <div class="tools">
        <button
          class="ghost icon"
          aria-label="Undo"
          data-tip="Undo"
          disabled={not session.can_undo}
          on.click={session.undo()}
        >
          <Icon name={icons.undo_2}/>
        </button>
        <button
          class="ghost icon"
          aria-label="Redo"
          data-tip="Redo"
          disabled={not session.can_redo}
          on.click={session.redo()}
        >
          <Icon name={icons.redo_2}/>
        </button>
        <button class="primary" on.click={popups.show(:new_product)}>
          <Icon name={icons.plus}/>"Add product"
        </button>
      </div>
    </header>
    <main class="workspace">
      <div class="stack"><Summary/><Board/></div>
      <aside class="rail"><Warnings/><Pairs/><Meters/></aside>
    </main>
    <OpenPopup/>
    <dialog.ConfirmDialog/>
    <toasts.ToastList/>
    <tooltips.Tooltips/>
  </div>
}
