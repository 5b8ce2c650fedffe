import icons { Icon }
import uploads
import ../files
import ../popups
import ../rules/price_list
import ./form { FormDialog }

pub view ImportDialog() {
  var problem: Text? = none

  fn use(text: Str) {
    files.import_products(text)
    popups.close()
  }

  <FormDialog title="Import products" problem={@problem} on.submit={}>
    <p>
      "Use a CSV file with these columns: {price_list.headings.join(", ")}. Leave the last four blank for a product that has no replacement."
    </p>
    <p>
      "A product that's already on the board is updated, and the others are added under Staying."
    </p>
    <Chooser
      accept=".csv,text/csv"
      problem={edit @problem}
      on.read={use(value) catch error { @problem = "{error}" }}
    />
    view buttons() {
      <button type="button" on.click={files.download_products()}>
        "Download one to start from"
      </button>
    }
  </FormDialog>
}

pub view OpenDialog() {
  var problem: Text? = none

  fn use(text: Str) {
    files.open_board(text)
    popups.close()
  }

  <FormDialog title="Open a saved board" problem={@problem} on.submit={}>
    <p>
      "It takes the place of the board that's here now. Undo brings that back until you reload."
    </p>
    <Chooser
      accept=".json,application/json"
      problem={edit @problem}
      on.read={use(value) catch error { @problem = "{error}" }}
    />
  </FormDialog>
}

view Chooser(accept: Str, edit problem: Text?, on.read: Text) {
  action read(chosen: List<File>) {
    skip if running

    file = chosen.first() else return
    if await Files.read_text(file) is some(text) {
      await on.read(text)
    } else {
      @problem = "That file isn't UTF-8 text. From Excel, save a sheet as “CSV UTF-8”."
    }
  }

  <uploads.DropZone class="empty" on.files={read(value)}>
    <Icon name={icons.file_up}/>
    <p>"Drop the file here, or"</p>
    <uploads.FileButton class="primary" accept={accept} multiple={false} on.files={read(value)}>
      "Choose a file"
    </uploads.FileButton>
  </uploads.DropZone>
}
