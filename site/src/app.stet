import widgets/dialog
import widgets/shortcuts
import widgets/tabs
import widgets/toasts
import widgets/tooltips
import ./session
import ./views/advice { Pairs, Warnings }
import ./views/best_plan { BestPlan }
import ./views/columns { Columns, Welcome }
import ./views/contracts { Contracts }
import ./views/meter { Meters }
import ./views/notices { Notices }
import ./views/open_popup { OpenPopup }
import ./views/products { Products }
import ./views/summary { Summary }
import ./views/top_bar { Screen, TopBar }

type Command = undo | redo

const commands: List<shortcuts.Command<Command>> = [
  shortcuts.Command { id: :undo, label: "Undo", keys: "mod+z" },
  shortcuts.Command { id: :redo, label: "Redo", keys: "mod+shift+z" },
]

fn run(command: Command) {
  match command {
    :undo => session.undo()
    :redo => session.redo()
  }
}

view Page() {
  var listener = shortcuts.Listener()
  var screen = Screen.board

  <div
    class="app"
    on.keydown={if @listener.press(event, commands) is some(command) { run(command) }}
  >
    <TopBar screen={edit @screen}/>
    <main>
      <tabs.Panel id="screens" class="stack">
        <Notices/>
        match @screen {
          :board => <Workspace/>
          :best_plan => <BestPlan on.act={@screen = :board}/>
          :products => <Products/>
          :contracts => <Contracts/>
        }
      </tabs.Panel>
    </main>
    <OpenPopup/>
    <dialog.ConfirmDialog/>
    <toasts.ToastList/>
    <tooltips.Tooltips/>
  </div>
}

view Workspace() {
  <div class="workspace">
    <div class="stack">
      <Summary/>
      if session.board.products.is_empty() { <Welcome/> } else { <Columns/> }
    </div>
    <aside class="rail"><Warnings/><Pairs/><Meters/></aside>
  </div>
}
