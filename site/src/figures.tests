// The proofs stop where the page draws a figure. So these tests open generated boards, and compare
// what's on the screen with the model.
import test_tabs { BrowserTab, css }
import ./rules/model {
  Dates, board_from, dates_of, model_losses, model_pairs, model_rates, model_rebates, model_saving,
  with_only,
}
import ./rules/money { dollars, percent, signed }
import ./rules/plan { Plan }
import ./rules/product { Product }
import ./testing/boards { open_plan }
import ./testing/steps { totals }

with test_tabs

// A saving from one set of switches to another, and then its prices, rebates and switching costs.
fn parts(plan: Plan, from: Dates, to: Dates, years: Int = 1) -> List<Text> {
  net = model_saving(plan, to, years: years) - model_saving(plan, from, years: years)
  var rebates = 0
  for year in 0..years {
    rebates += model_rebates(plan, to, year: year).sum()
      - model_rebates(plan, from, year: year).sum()
  }

  costs = plan.products
    .filter(it => to.has(it.id) and not from.has(it.id))
    .sum(it => it.details.offer?.switching_cost.units else 0)
  [signed(net), signed(net - rebates + costs), signed(rebates), signed(-costs)]
}

// The dates without this product's switch, and with it.
fn either_way(plan: Plan, product: Product) -> (Dates, Dates) {
  (with_only(plan, [], [product.id]), with_only(plan, [product.id], [product.id]))
}

fn ahead(plan: Plan) -> Dates {
  ids = plan.products.filter(it => it.stage is :on_trial | :approved).map(it => it.id)
  with_only(plan, ids, ids)
}

const year_words: List<Text> = ["", " next year", " the year after next"]

fn lost_tiers(plan: Plan, from: Dates, to: Dates) -> List<Text> {
  model_losses(plan, from, to)
    .map(it => "Loses the {percent(it.from)} tier of {it.contract.name.text}{year_words[it.year]}")
}

// Each contract's rebate, and its change since before any switch.
fn expect_meters(tab: BrowserTab, plan: Plan, dates: Dates) {
  (before, now) = (model_rebates(plan, Map()), model_rebates(plan, dates))
  expect tab.texts(css(".standing b")) == now.map(dollars)
  expect tab.texts(css(".standing .signed"))
    == List.filled_by(now.size, at => signed(now[at] - before[at]))
}

// Pairs are rare, so the last two boards are picked for having one.
fn boards() -> List<Plan> {
  all = List.filled_by(400, seed => board_from(u32(seed)))
  all[..6] + all.filter(plan => not model_pairs(plan).is_empty())[..2]
}

test "the board's figures are the model's" {
  set_time_limit(180s)
  for plan in boards() {
    tab = open_plan(plan)
    now = dates_of(plan)
    expect totals(tab) == parts(plan, Map(), now)
    expect tab.texts(css(".outlook dd"))
      == [signed(model_saving(plan, ahead(plan))), signed(model_saving(plan, now, years: 3))]
    expect_meters(tab, plan, now)
    expect tab.texts(css(".pair-note dd"))
      == model_pairs(plan).flat_map(pair => [signed(pair.2), signed(pair.3), signed(pair.4)])

    for product in plan.products.filter(it => it.details.offer is not none) {
      (without, with_it) = either_way(plan, product)
      card = "#product-{product.id}"
      expect tab.texts(css("{card} :is(.signed, dd)")) == parts(plan, without, with_it)
      expect tab.texts(css("{card} .loses")) == lost_tiers(plan, without, with_it)
      expect tab.texts(css("{card} .net small"))
        == [if product.stage == :switched { "as switched" } else { "if switched" }]
    }

    tab.close()
  }
}

test "the tables of products and contracts have the model's figures" {
  set_time_limit(180s)
  for plan in boards() {
    tab = open_plan(plan)
    tab.click("Products")
    offered = plan.products.filter(it => it.details.offer is not none).sorted_by(it => it.id)
    expect tab.texts(css("tbody .signed")) == offered.map(product => {
      (without, with_it) = either_way(plan, product)
      parts(plan, without, with_it)[0]
    })

    tab.click("Contracts")
    rows = [
      (Dates(), 0),
      (dates_of(plan), 0),
      (ahead(plan), 0),
      (dates_of(plan), 1),
      (dates_of(plan), 2),
    ]
    for at in 0..plan.contracts.size {
      cells = tab.texts(css(".contract:nth-child({at + 1}) tbody :is(th, td)"))
        .chunks(5)
        .map(row => "{row[2]} {row[4]}")
      expect cells == rows.map(((dates, year)) => {
        "{percent(model_rates(plan, dates, year: year)[at])} {dollars(model_rebates(plan, dates, year: year)[at])}"
      })
    }

    tab.close()
  }
}

test "a card that's held over Switched, or out of it, previews the model's total" {
  set_time_limit(180s)
  for plan in boards() {
    tab = open_plan(plan)
    for product in plan.products.filter(it => it.stage.needs_approval) {
      (without, with_it) = either_way(plan, product)
      (key, dates) = if product.stage == :switched { ("left", without) } else { ("right", with_it) }
      tab.press_in("Move {product.name()}", "space")
      tab.press(key)
      expect totals(tab) == parts(plan, Map(), dates)
      expect_meters(tab, plan, dates)
      tab.press("escape")
    }

    tab.close()
  }
}

test "the date dialog has the model's figures, for a day in any of the three years" {
  set_time_limit(180s)
  for plan in boards() {
    tab = open_plan(plan)
    product = plan.products.first_where(it => it.details.offer is not none) else continue
    (without, _) = either_way(plan, product)
    tab.click("Change the date for {product.name()}")
    for days in [100, 500, 900] {
      var with_it = copy without
      with_it[product.id] = plan.year().day(days)
      tab.type("Date of the switch", "{plan.year().day(days)}")
      expect tab.texts(css(".span :is(.signed, dd)"))
        == parts(plan, without, with_it) + parts(plan, without, with_it, years: 3)
      expect tab.texts(css("dialog .loses")) == lost_tiers(plan, without, with_it)
    }

    tab.close()
  }
}

// What should be said of each rate that falls in a later year, from the model's figures for that
// year and the one before.
fn later_notes(plan: Plan, year: Int) -> List<Text> {
  dates = dates_of(plan)
  (rates, next_rates) =
    (model_rates(plan, dates, year: year - 1), model_rates(plan, dates, year: year))
  (rebates, next_rebates) =
    (model_rebates(plan, dates, year: year - 1), model_rebates(plan, dates, year: year))
  (later, earlier) = if year == 1 {
    ("Next year", "this year")
  } else {
    ("The year after next", "next year")
  }

  var notes = List<Text>()
  for at, contract in plan.contracts {
    if next_rates[at] >= rates[at] { continue }
    rate = if next_rates[at] == 0 { "nothing" } else { percent(next_rates[at]) }
    loss = rebates[at] - next_rebates[at]
    change = if loss < 0 { "{dollars(-loss)} more" } else { "{dollars(loss)} less" }
    headline = "{contract.name.text}: {percent(rates[at])} goes{year_words[year]}"
    notes.push("{headline} {later} it pays {rate}, which is {change} than {earlier}.")
  }

  notes
}

test "a warning about a later year says what the model does, whichever year its switches are in" {
  set_time_limit(180s)
  year = each(1, 2)
  warned = List
    .filled_by(1000, seed => board_from(u32(seed)))
    .filter(plan => not later_notes(plan, year).is_empty())
  for plan in warned[..8] {
    tab = open_plan(plan)
    if tab.count(css("[aria-label=Thresholds] button")) > 0 {
      tab.click(css("[aria-label=Thresholds] button"))
    }

    notes = tab.texts(css(".warning-note")).filter(note => note.contains("goes{year_words[year]}"))
    expect notes.sorted() == later_notes(plan, year).sorted()
    tab.close()
  }
}
