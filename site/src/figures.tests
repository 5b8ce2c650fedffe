// The proofs stop where the page draws a figure. So these tests open generated boards, and compare
// what's on the screen with the model.
import test_tabs { BrowserTab, css }
import ./rules/board { Board }
import ./rules/model {
  Dates, board_from, dates_of, model_losses, model_pairs, model_rates, model_rebates, model_saving,
  with_only,
}
import ./rules/money { dollars, percent, signed }
import ./rules/product { Product }
import ./testing/boards { open_with }
import ./testing/steps { totals }

with test_tabs

// A saving from one set of switches to another, and then its prices, rebates and switching costs.
fn parts(board: Board, from: Dates, to: Dates, years: Int = 1) -> List<Text> {
  net = model_saving(board, to, years: years) - model_saving(board, from, years: years)
  var rebates = 0
  for year in 0..years {
    rebates += model_rebates(board, to, year: year).sum()
      - model_rebates(board, from, year: year).sum()
  }

  costs = board.products
    .filter(it => to.has(it.id) and not from.has(it.id))
    .sum(it => it.details.offer?.switching_cost.units else 0)
  [signed(net), signed(net - rebates + costs), signed(rebates), signed(-costs)]
}

// The dates without this product's switch, and with it.
fn either_way(board: Board, product: Product) -> (Dates, Dates) {
  (with_only(board, [], [product.id]), with_only(board, [product.id], [product.id]))
}

fn ahead(board: Board) -> Dates {
  ids = board.products.filter(it => it.stage is :on_trial | :approved).map(it => it.id)
  with_only(board, ids, ids)
}

const year_words: List<Text> = ["", " next year", " the year after next"]

fn lost_tiers(board: Board, from: Dates, to: Dates) -> List<Text> {
  model_losses(board, from, to)
    .map(it => "Loses the {percent(it.from)} tier of {it.contract.name.text}{year_words[it.year]}")
}

// Each contract's rebate, and its change since before any switch.
fn expect_meters(tab: BrowserTab, board: Board, dates: Dates) {
  (before, now) = (model_rebates(board, Map()), model_rebates(board, dates))
  expect tab.texts(css(".standing b")) == now.map(dollars)
  expect tab.texts(css(".standing .signed"))
    == List.filled_by(now.size, at => signed(now[at] - before[at]))
}

// Pairs are rare, so the last two boards are picked for having one.
fn boards() -> List<Board> {
  all = List.filled_by(400, seed => board_from(u32(seed)))
  all[..6] + all.filter(board => not model_pairs(board).is_empty())[..2]
}

test "the board's figures are the model's" {
  set_time_limit(180s)
  for board in boards() {
    tab = open_with(board)
    now = dates_of(board)
    expect totals(tab) == parts(board, Map(), now)
    expect tab.texts(css(".outlook dd"))
      == [signed(model_saving(board, ahead(board))), signed(model_saving(board, now, years: 3))]
    expect_meters(tab, board, now)
    expect tab.texts(css(".pair-note dd"))
      == model_pairs(board).flat_map(pair => [signed(pair.2), signed(pair.3), signed(pair.4)])

    for product in board.products.filter(it => it.details.offer is not none) {
      (without, with_it) = either_way(board, product)
      card = "#product-{product.id}"
      expect tab.texts(css("{card} :is(.signed, dd)")) == parts(board, without, with_it)
      expect tab.texts(css("{card} .loses")) == lost_tiers(board, without, with_it)
      expect tab.texts(css("{card} .net small"))
        == [if product.stage == :switched { "as switched" } else { "if switched" }]
    }

    tab.close()
  }
}

test "the tables of products and contracts have the model's figures" {
  set_time_limit(180s)
  for board in boards() {
    tab = open_with(board)
    tab.click("Products")
    offered = board.products.filter(it => it.details.offer is not none).sorted_by(it => it.id)
    expect tab.texts(css("tbody .signed")) == offered.map(product => {
      (without, with_it) = either_way(board, product)
      parts(board, without, with_it)[0]
    })

    tab.click("Contracts")
    rows = [
      (Dates(), 0),
      (dates_of(board), 0),
      (ahead(board), 0),
      (dates_of(board), 1),
      (dates_of(board), 2),
    ]
    for at in 0..board.contracts.size {
      cells = tab.texts(css(".contract:nth-child({at + 1}) tbody :is(th, td)"))
        .chunks(5)
        .map(row => "{row[2]} {row[4]}")
      expect cells == rows.map(((dates, year)) => {
        "{percent(model_rates(board, dates, year: year)[at])} {dollars(model_rebates(board, dates, year: year)[at])}"
      })
    }

    tab.close()
  }
}

test "a card that's held over Switched, or out of it, previews the model's total" {
  set_time_limit(180s)
  for board in boards() {
    tab = open_with(board)
    for product in board.products.filter(it => it.stage.needs_approval) {
      (without, with_it) = either_way(board, product)
      (key, dates) = if product.stage == :switched { ("left", without) } else { ("right", with_it) }
      tab.press_in("Move {product.name()}", "space")
      tab.press(key)
      expect totals(tab) == parts(board, Map(), dates)
      expect_meters(tab, board, dates)
      tab.press("escape")
    }

    tab.close()
  }
}

test "the date dialog has the model's figures, for a day in any of the three years" {
  set_time_limit(180s)
  for board in boards() {
    tab = open_with(board)
    product = board.products.first_where(it => it.details.offer is not none) else continue
    (without, _) = either_way(board, product)
    tab.click("Change the date for {product.name()}")
    for days in [100, 500, 900] {
      var with_it = copy without
      with_it[product.id] = board.year().day(days)
      tab.type("Date of the switch", "{board.year().day(days)}")
      expect tab.texts(css(".span :is(.signed, dd)"))
        == parts(board, without, with_it) + parts(board, without, with_it, years: 3)
      expect tab.texts(css("dialog .loses")) == lost_tiers(board, without, with_it)
    }

    tab.close()
  }
}

// What should be said of each rate that falls in a later year, from the model's figures for that
// year and the one before.
fn later_notes(board: Board, year: Int) -> List<Text> {
  dates = dates_of(board)
  (rates, next_rates) =
    (model_rates(board, dates, year: year - 1), model_rates(board, dates, year: year))
  (rebates, next_rebates) =
    (model_rebates(board, dates, year: year - 1), model_rebates(board, dates, year: year))
  (later, earlier) = if year == 1 {
    ("Next year", "this year")
  } else {
    ("The year after next", "next year")
  }

  var notes = List<Text>()
  for at, contract in board.contracts {
    if next_rates[at] >= rates[at] { continue }
    rate = if next_rates[at] == 0 { "nothing" } else { percent(next_rates[at]) }
    loss = rebates[at] - next_rebates[at]
    change = if loss < 0 { "{dollars(-loss)} more" } else { "{dollars(loss)} less" }
    headline = "{contract.name.text}: {percent(rates[at])} goes{year_words[year]}"
    notes.push("{headline} {later} it pays {rate}, which is {change} than {earlier}.")
  }

  notes
}

test "a warning about a later year says what the model does, whichever year its switches are in" {
  set_time_limit(180s)
  year = each(1, 2)
  warned = List
    .filled_by(1000, seed => board_from(u32(seed)))
    .filter(board => not later_notes(board, year).is_empty())
  for board in warned[..8] {
    tab = open_with(board)
    if tab.count(css("[aria-label=Thresholds] button")) > 0 {
      tab.click(css("[aria-label=Thresholds] button"))
    }

    notes = tab.texts(css(".warning-note")).filter(note => note.contains("goes{year_words[year]}"))
    expect notes.sorted() == later_notes(board, year).sorted()
    tab.close()
  }
}
