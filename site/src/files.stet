// The files that the page writes and reads.
import browser
import json
import widgets/toasts
import ./rules/board { Board }
import ./rules/mistake { Mistake }
import ./rules/price_list
import ./rules/statement
import ./session

// Excel reads a CSV file as UTF-8 only if it starts with a byte-order mark.
fn download_sheet(name: Str, text: Str) { Files.download(File(["\u{feff}{text}"], name)) }

pub fn download_statement() {
  download_sheet("savings-{session.today}.csv", statement.write(session.board))
}

pub fn download_products() {
  download_sheet("products.csv", price_list.write(session.board.products.map(it => it.details)))
}

pub fn import_products(text: Str) {
  (products, today) = (price_list.read(text), copy session.today)
  merged = session.change(board => price_list.merge(edit board, products, today))
  toasts.show(
    "Added {merged.added.with_noun("product", "products")} and updated {merged.updated}.",
    kind: :success,
  )
  if merged.approvals_lost > 0 {
    lost = merged.approvals_lost.with_noun("approval", "approvals")
    toasts.show("Withdrew {lost}, since the replacement changed.", kind: :warning, duration: 0s)
  }
}

pub fn download_board() {
  Files.download(File([json.encode(session.board)], "conversion-board-{session.today}.json"))
}

pub fn open_board(text: Str) {
  board = json.try_decode<Board>(text) else fail Mistake(
    "That isn't a saved board, or it's been changed so that it breaks the board's rules."
  )
  session.replace_board(board)
  toasts.show("Opened {board.title}.", kind: :success)
}
