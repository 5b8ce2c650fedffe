import icons { Icon }
import locale
import widgets/dialog
import widgets/menus { Menu, MenuItem }
import widgets/tabs
import ../example { example }
import ../files
import ../popups
import ../session

pub table Screen | label: Str {
  board          | "Board"
  best_plan      | "Best plan"
  products       | "Products"
  contracts      | "Contracts"
}

pub view TopBar(edit screen: Screen) {
  live year = session.board.year()

  <header class="top">
    <span class="logo"><Icon name={icons.arrow_right_left}/></span>
    <hgroup>
      <h1>"Supplier Conversion Board"</h1>
      <p>
        "{session.board.title} · "
        <span>"{locale.date(@year.starts)} to {locale.date(@year.last_day())}"</span>
      </p>
    </hgroup>
    <tabs.Tabs
      id="screens"
      aria-label="Screens"
      items={Screen.all}
      selected={@screen}
      on.select={@screen = value}
    >
      view label(tab) { {tab.label} }
    </tabs.Tabs>
    <div class="tools">
      <History/>
      <FileMenu/>
      if @screen == :contracts {
        <button class="primary" on.click={popups.show(:contract(none))}>
          <Icon name={icons.plus}/>"Add contract"
        </button>
      } else {
        <button class="primary" on.click={popups.show(:new_product)}>
          <Icon name={icons.plus}/>"Add product"
        </button>
      }
    </div>
  </header>
}

view History() {
  <button
    class="ghost icon"
    aria-label="Undo"
    data-tip="Undo"
    disabled={not session.can_undo}
    on.click={session.undo()}
  >
    <Icon name={icons.undo_2}/>
  </button>
  <button
    class="ghost icon"
    aria-label="Redo"
    data-tip="Redo"
    disabled={not session.can_redo}
    on.click={session.redo()}
  >
    <Icon name={icons.redo_2}/>
  </button>
}

view FileMenu() {
  action show_example() {
    skip if running

    detail = "It takes the place of the board that's here now."
    if await dialog.confirm("Load the example?", detail: detail, accept: "Load it") {
      session.replace_board(example(session.today))
    }
  }

  <Menu class="ghost">
    view label() { "File"<Icon name={icons.chevron_down}/> }
    <MenuItem on.click={popups.show(:settings)}>"Name and contract year…"</MenuItem>
    <MenuItem on.click={files.download_board()}>"Save to a file"</MenuItem>
    <MenuItem on.click={popups.show(:open_board)}>"Open a saved board…"</MenuItem>
    <MenuItem on.click={files.download_statement()}>"Download a savings statement"</MenuItem>
    <hr/>
    <MenuItem on.click={popups.show(:new_board)}>"Start an empty board…"</MenuItem>
    <MenuItem on.click={show_example()}>"Load the example…"</MenuItem>
  </Menu>
}
