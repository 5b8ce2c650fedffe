import ./model { as_fall, board_from, model_losses, model_today, with_only }

test "each switch's flags are the model's, in all three years" {
  set_time_limit(120s)
  var seen = [0, 0, 0]
  for seed in 0..500 {
    board = board_from(u32(seed))
    horizon = Horizon.of(board)
    for switch in horizon.this_year.switches(model_today()) {
      ids = [switch.product.id]
      losses = tiers_lost(horizon, switch.product, switch.on)
      expect losses.map(it => as_fall(it.drop, it.when))
        == model_losses(board, with_only(board, [], ids), with_only(board, ids, ids))
      for loss in losses { seen[Int(loss.when)] += 1 }
    }
  }

  expect seen.all(count => count >= 30)
}
