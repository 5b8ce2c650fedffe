// The largest board that's allowed, with every product crossing several contracts.
import json
import test_tabs { css, open_blank_tab, wait }
import ./rules/board { Board, max_products }
import ./rules/contract { Contract, Tier }
import ./rules/helpers { board_of, day, deal, start_year, supply }
import ./rules/money { Amount, signed }
import ./rules/name { named }
import ./rules/product { Stage }
import ./testing/boards { open_with }
import ./testing/steps { alerts, cards, pick, split_off, totals }

fn largest_board() -> Board {
  products = List.filled_by(max_products, at => {
    offered: Amount = if at % 3 == 0 { 10.10 } else { 9.50 }
    supply("Item {at}", 1000 + at, 10, offered, switching_cost: 300, category: "Group {at % 25}")
  })

  var contracts: List<Contract> = [
    deal("Acme", [Tier { threshold: 3_000_000, rate: 2 }, Tier { threshold: 4_900_000, rate: 4 }]),
  ]
  for group in 0..25 {
    share =
      deal("Bolt", [Tier { threshold: 30, rate: 8 }], basis: :share, category: "Group {group}")
    contracts.push(Contract { ..share, name: named("Bolt group {group}") })
  }

  var board = board_of(products, contracts)
  start_year(edit board, "2027-03-01")
  for id in 1..=max_products { board.move(id, Stage.all[id % 4], day("2027-04-01")) }
  board
}

test "the largest board opens, and a card can be switched on it" with test_tabs {
  set_time_limit(180s)
  var board = largest_board()
  tab = open_blank_tab()
  tab.store(:local, "plan", json.encode(board))
  tab.visit("/")
  expect tab.count(css(".product")) == max_products
  pick(tab, "Item 1", "Move to Switched")
  tab.click("Switch")

  board.move(2, :switched, day("2027-04-01"))
  expect totals(tab)[0] == signed(board.saving().net())
}

test "the largest board has a best plan for 16 open cards, and for 100" with test_tabs {
  set_time_limit(300s)
  for open in [16, 100] {
    var board = largest_board()
    for id in 1..=max_products {
      board.move(id, if id <= open { :approved } else { :switched }, day("2027-04-01"))
    }

    tab = open_with(board)
    tab.click("Best plan")
    wait(1s)
    expect tab.is_visible("This may not be the best plan.") == (open > 16)
    promised = tab.texts(css(".span .signed"))
    tab.click("Make these switches")
    expect promised == [totals(tab)[0], tab.texts(css(".outlook dd"))[1]]
    tab.close()
  }
}

test "a split can fill the board, and then another is refused" with test_tabs {
  set_time_limit(180s)
  var board = largest_board()
  board.remove(1)
  tab = open_with(board)
  split_off(tab, "Item 3", "Item 3 East", "100")
  expect cards(tab, "staying")[..3] == ["Item 3", "Item 3 East", "Item 7"]

  saved = tab.stored(:local, "plan")
  split_off(tab, "Item 3", "Item 3 West", "100")
  expect alerts(tab) == ["A board holds up to 500 products."]
  expect tab.stored(:local, "plan") == saved
}

test "the largest board can be filtered, and a product edited" with test_tabs {
  set_time_limit(180s)
  tab = open_with(largest_board())
  tab.click("Products")
  tab.click("Filter by Category")
  tab.click(css("label:has([type=checkbox])", showing: "Group 24"))
  tab.press("escape")
  expect tab.count(css("tbody tr")) == 20

  pick(tab, "Item 24", "Edit")
  tab.type("Category", "GROUP 0")
  tab.click("Save product")
  expect tab.count(css("tbody tr")) == 19
}
