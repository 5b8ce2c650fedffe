import time
import ./board { Board }
import ./contract { Tier }
import ./helpers { board_of, day, deal, supply }
import ./model { board_from, model_pairs, model_today }

fn pairs_in(board: Board, today: time.Date) -> List<(Int, Int, Int, Int, Int)> {
  outlook = Outlook.of(board)
  find_pairs(outlook, outlook.switches(today)).map(pair => {
    (
      pair.first.id,
      pair.second.id,
      pair.first.alone.net(),
      pair.second.alone.net(),
      pair.together.net(),
    )
  })
}

test "two switches that unlock a rebate are a pair, before, between and after" {
  today = day("2027-01-01")
  var board = board_of(
    [
      supply("Pumps", 100, 10, 10, switching_cost: 30),
      supply("Tubes", 100, 10, 10.20),
      supply("Caps", 10, 10, 9),
    ],
    [deal("Bolt", [Tier { threshold: 2000, rate: 5 }])],
  )

  expected = [(1, 2, -30_00, -20_00, 51_00)]
  expect pairs_in(board, today) == expected
  board.move(2, :switched, today)
  expect pairs_in(board, today) == expected
  board.move(1, :switched, today)
  expect pairs_in(board, today) == expected
}

test "the pairs are those that trying every two products finds" {
  set_time_limit(120s)
  var pairs_seen = 0
  for seed in 0..3000 {
    board = board_from(u32(seed))
    expected = model_pairs(board)
    expect pairs_in(board, model_today()) == expected
    pairs_seen += expected.size
  }

  expect pairs_seen >= 30
}
