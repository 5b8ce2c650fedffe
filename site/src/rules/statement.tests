import ./model { board_from, dates_of, model_rebates, model_saving }

test "a statement's entries add up to the true saving" (seed: u32) {
  board = board_from(seed)
  expect entries(board).sum(entry => entry.amount) == model_saving(board, dates_of(board))
}

test "the written statement has the model's rebates, and adds up to its last line" (seed: u32) {
  board = board_from(seed)
  rows = csv.rows(write(board), ',')[1..].map(row => {
    (row[0], (Usd.read(row[3]) else panic("that isn't an amount")).units)
  })

  total = model_saving(board, dates_of(board))
  expect rows.last() == ("True saving", total)
  expect rows[..rows.size - 1].sum(row => row.1) == total

  (before, now) = (model_rebates(board, Map()), model_rebates(board, dates_of(board)))
  expect rows.filter(row => row.0 == "Rebate change").map(row => row.1)
    == List.filled_by(now.size, at => now[at] - before[at])
}
