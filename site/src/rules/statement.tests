import ./model { board_from, dates_of, model_saving }

test "a statement's entries add up to the true saving" (seed: u32) {
  plan = board_from(seed)
  expect entries(plan).sum(entry => entry.amount) == model_saving(plan, dates_of(plan))
}
