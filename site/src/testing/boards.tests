// Small boards that the page tests share, whose figures can be worked out by hand. The page's clock
// starts on March 1, 2027, and so does each of these boards' years, which has 366 days.
import json
import test_tabs { BrowserTab, open_blank_tab }
import ../rules/board { Board }
import ../rules/contract { Tier }
import ../rules/details { Details, Quantity }
import ../rules/helpers { approval_of, board_of, day, deal, first_day, start_year, supply }

// Acme sells $100,000 a year: $36,600 of gloves, $7,320 each of pumps and tubes, and the rest in
// packs. It pays 2% from $50,000 and 10% from $80,000. Bolt pays 25% from a 90% share of Infusion.
pub fn clinic() -> Board {
  today = day("2027-03-01")
  var board = Board("Clinic", first_day("2027-03-01"))
  gloves = supply("Gloves", 3660, 10, 9, switching_cost: 500)
  id = board.add(gloves, today)
  board.approve(id, approval_of(gloves, on: "2027-02-15"), today)
  board.move(id, :approved, today)
  _ = board.add(supply("Pumps", 366, 20, 20, switching_cost: 100, category: "Infusion"), today)
  _ = board.add(supply("Tubes", 732, 10, 10.50, category: "Infusion"), today)
  _ = board.add(
    Details { ..supply("Packs", 1000, 48.76, 0, category: "Surgery"), offer: none },
    today,
  )
  board.put_contract(deal("Acme", [
    Tier { threshold: 50_000, rate: 2 },
    Tier { threshold: 80_000, rate: 10 },
  ]))
  board.put_contract(
    deal("Bolt", [Tier { threshold: 90, rate: 25 }], basis: :share, category: "Infusion")
  )
  board
}

// A plainer board for the same year. Acme sells $100,000 at $10 a unit, and pays 10% from $80,000.
// Bolt offers these products at $8, with no switching cost, and the rest is in packs, which have no
// offer. The products have ids from 1, and are staying, though each has its approval.
pub fn ward(offered: [(Str, Quantity)] = [("Gloves", 3660)]) -> Board {
  packs = supply("Packs", 10_000 - offered.sum(it => Int(it.1)), 10, 0)
  var board = board_of(
    offered.map(((name, quantity)) => supply(name, quantity, 10, 8))
      + [Details { ..packs, offer: none }],
    [deal("Acme", [Tier { threshold: 80_000, rate: 10 }])],
  )
  start_year(edit board, "2027-03-01")
  board
}

// Either switch pays, but both together lose Acme's rebate.
pub fn rivals() -> Board {
  var board = ward([("Masks", 1500), ("Gloves", 1500)])
  for id in [1, 2] { board.move(id, :approved, day("2027-03-01")) }
  board
}

pub fn open_clinic() -> BrowserTab { open_with(clinic()) }

pub fn open_with(board: Board) -> BrowserTab {
  tab = open_blank_tab()
  tab.store(:local, "plan", json.encode(board))
  tab.visit("/")
  tab
}
