import ./model { board_from, dates_of, model_saving, model_today, offered_ids, with_only }

test "the total and the three-year total match the model" (seed: u32) {
  plan = board_from(seed)
  expect plan.saving().net() == model_saving(plan, dates_of(plan))
  expect three_year_saving(plan).net() == model_saving(plan, dates_of(plan), years: 3)
}

test "a card's figure is what its switch adds to the total" (seed: u32) {
  plan = board_from(seed)
  switches = Outlook.of(plan).switches(model_today())
  expect switches.map(switch => switch.product.id).sorted() == offered_ids(plan)
  for switch in switches {
    ids = [switch.product.id]
    made = model_saving(plan, with_only(plan, ids, ids))
    expect switch.saving.net() == made - model_saving(plan, with_only(plan, [], ids))
  }
}

test "the forecast is the total with all that's in progress switched" (seed: u32) {
  plan = board_from(seed)
  outlook = Outlook.of(plan)
  forecast = outlook.forecast(outlook.switches(model_today()))
  ids = plan.products.filter(it => it.stage is :on_trial | :approved).map(it => it.id)
  expect outlook.saving_with(forecast).net() == model_saving(plan, with_only(plan, ids, ids))
}
