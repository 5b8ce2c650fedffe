import ./model {
  board_from, brief_from, dates_of, model_losses, model_today, model_total, with_only,
}

test "a plan's totals, gain and flags are the model's" (seed: u32) {
  set_time_limit(120s)
  board = board_from(seed)
  brief = brief_from(seed, board)
  proposal = Proposal.of(board, brief, model_today()) else return
  ids = proposal.picked().map(card => card.product.id)
  expect proposal.is_exact
  expect proposal.this_year.net() == model_total(board, :this_year, ids)
  expect proposal.three_years.net() == model_total(board, :three_years, ids)
  expect proposal.gain == model_total(board, brief.goal, ids) - model_total(board, brief.goal, [])

  falls = model_losses(board, dates_of(board), with_only(board, ids, ids))
  expect proposal.losses.map(it => (it.drop.contract, Int(it.when.offset), it.drop.from.units))
    == falls.map(it => (it.contract, it.year, it.from))
}

test "a plan is made whole, with the totals that it promised, or not at all" (seed: u32) {
  set_time_limit(120s)
  was = board_from(seed)
  proposal = Proposal.of(was, brief_from(seed, was), model_today()) else return
  ids = proposal.picked().map(card => card.product.id)
  var board = copy was
  if was.products.any(it => ids.has(it.id) and it.approval is none) {
    expect proposal.make_switches(edit board) fails Refusal.not_approved
    expect board == was
    return
  }

  proposal.make_switches(edit board)
  expect dates_of(board) == with_only(was, ids, ids)
  expect board.saving() == proposal.this_year and three_year_saving(board) == proposal.three_years
  for at, product in was.products { expect ids.has(product.id) or board.products[at] == product }
}

test "starting the trials changes nothing but some cards' columns" (seed: u32) {
  set_time_limit(120s)
  was = board_from(seed)
  proposal = Proposal.of(was, brief_from(seed, was), model_today()) else return
  var board = copy was, wanted = copy was
  proposal.start_trials(edit board)
  for it in was.products {
    is_picked = proposal.picked().any(card => card.product.id == it.id)
    if is_picked and it.stage == :staying and it.approval is none {
      wanted.move(it.id, :on_trial, it.switch_on)
    }
  }

  expect board == wanted
}
