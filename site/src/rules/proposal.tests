import ./model {
  board_from, brief_from, dates_of, model_losses, model_today, model_total, with_only,
}

test "a plan's totals, gain and flags are the model's" (seed: u32) {
  set_time_limit(120s)
  plan = board_from(seed)
  brief = brief_from(seed, plan)
  proposal = Proposal.of(plan, brief, model_today()) else return
  ids = proposal.picked().map(card => card.product.id)
  expect proposal.is_exact
  expect proposal.this_year.net() == model_total(plan, :this_year, ids)
  expect proposal.three_years.net() == model_total(plan, :three_years, ids)
  expect proposal.gain == model_total(plan, brief.goal, ids) - model_total(plan, brief.goal, [])

  falls = model_losses(plan, dates_of(plan), with_only(plan, ids, ids))
  expect proposal.losses.map(it => (it.drop.contract, Int(it.when.offset), it.drop.from.units))
    == falls.map(it => (it.contract, it.year, it.from))
}
