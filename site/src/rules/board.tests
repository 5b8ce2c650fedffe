import ./contract { Tier }
import ./helpers { board_of, day, deal, nothing_seen, supply }
import ./model { board_from }
import ./name { named }

fn three_products() -> Board {
  board_of(
    [
      supply("Exam gloves", 1003, 10.07, 8.01, switching_cost: 150),
      supply("Sterile gloves", 777, 31.99, 33.33),
      supply("Gowns", 2500, 4.45, 4.10, switching_cost: 75.50, category: "Apparel"),
    ],
    [
      deal("Acme", [
        Tier { threshold: 20_000, rate: 1.25 },
        Tier { threshold: 40_000, rate: 3.33 },
      ]),
      deal("Bolt", [Tier { threshold: 45, rate: 7.5 }], basis: :share, category: "Gloves"),
    ],
  )
}

type Id = Int where 1 <= it <= 3
data Drag { id: Id, stage: Stage, day: u8?, before: Id? }

test "any drags give the total of going straight to where they ended" (drags: List<Drag>) {
  var dragged = three_products()
  for drag in drags {
    landing = Landing { stage: drag.stage, before: drag.before.map(id => Int(id)) }
    landing.apply(edit dragged, drag.id, switch_on: drag.day.map(at => dragged.year().day(at)))
  }

  var direct = three_products()
  for product in dragged.products {
    if product.stage == :switched { direct.move(product.id, :switched, product.switch_on) }
  }

  expect dragged.saving() == direct.saving()
}

test "a card goes before another, or last" {
  var board = three_products()
  board.reorder(3, 1)
  expect board.products.map(product => product.id) == [3, 1, 2]
  board.reorder(1, none)
  expect board.products.map(product => product.id) == [3, 2, 1]
}

test "names aren't shared, however they're spelled" {
  var board = three_products()
  expect board.add(supply("GOWNS ", 1, 1, 1), day("2027-01-01")) fails Problem.name_taken(_)
  expect board.revise(board.products[0], supply("gowns", 1, 1, 1)) fails Problem.name_taken(_)
  board.revise(board.products[2], supply("gowns", 1, 1, 1))

  acme = deal("ACME", [Tier { threshold: 1, rate: 1 }])
  expect board.put_contract(acme) fails Problem.name_taken(_)
  expect board.put_contract(acme, seen: board.contracts[1]) fails Problem.name_taken(_)
  board.put_contract(acme, seen: board.contracts[0])
  expect board.contracts.map(contract => contract.name.text) == ["ACME deal", "Bolt deal"]
}

test "what's been removed can't be changed" {
  var board = three_products()
  board.remove(2)
  board.remove_contract(named("Acme deal"))
  expect board.move(2, :on_trial, day("2027-01-01")) fails Problem.gone
  expect board.remove_contract(named("Acme deal")) fails Problem.gone
}

test "a saved board reads back, unless it's been changed to skip an approval" {
  var board = three_products()
  board.move(1, :switched, day("2027-04-01"))
  saved = json.encode(board)
  expect json.try_decode<Board>(saved) == board

  for (honest, forged) in [
    (`"approval":`, `"ignored":`),
    (`"on":"2026-01-01"`, `"on":"2027-04-02"`),
    (`"item":"Bolt's Exam gloves"`, `"item":"Untested gloves"`),
    (`"id":2`, `"id":1`),
  ] {
    expect saved.contains(honest) and json.try_decode<Board>(saved.replace(honest, forged)) is none
  }
}

// A board as the first version saved it, with this between the words of its names.
fn first_version(space: Str) -> Text {
  tiers = `"basis":"spend","is_bundled":false,"tiers":[{"threshold":1.00,"rate":10.00}]`
  [
    `{"title":"Old","first_day":"2027-01-01","next_id":2,"products":[{"id":1,"details":{`,
    `"name":"Exam~gloves","category":"Gloves","quantity":100,"unit":"","supplier":"Acme~Co",`,
    `"price":10.00,"offer":{"supplier":"Bolt~Co","item":"Soft~Grip","price":9.00,`,
    `"switching_cost":5.00}},"stage":"switched","switch_on":"2027-01-01","approval":{"by":"Lund",`,
    `"on":"2026-01-01","reference":"",`,
    `"covers":{"product":"exam~gloves","supplier":"bolt~co","item":"soft~grip"}}}],`,
    `"contracts":[{"name":"The deal","supplier":"Acme Co",`,
    tiers,
    `},`,
    `{"name":"The~deal","supplier":"Bolt Co",`,
    tiers,
    `}]}`,
  ].join("").replace("~", space)
}

test "a first version's board keeps its approvals and contracts, whatever spaces it has" {
  space = each("\u{a0}", " \u{202f}", "\u{200b} ", " \u{200e} ", "\u{feff}")
  board = json.try_decode<Board>(first_version(space)) else panic("it was refused")
  expect board.contracts[1].name.matches(named("The deal (again)"))

  // The price saves $100, Acme's $100 becomes Bolt's $90, and switching costs $5.
  expect board.saving().net() == 85_00
  expect json.try_decode<Board>(json.encode(board)) == board
  expect json.try_decode<Board>(first_version(space).replace("soft", "other")) is none
}

test "a board reads back, whatever its approved product is called" (name: Text) {
  if Name.of(name) is none { return }
  board = board_of([supply(name, 1, 2, 3)], [])
  expect json.try_decode<Board>(json.encode(board)) == board
}

test "a board that was saved with any of its names invisible keeps its total" (picks: List<u8>) {
  var board = three_products()
  board.move(1, :switched, day("2027-04-01"))
  saved = json.encode(board)
  unseen = json.encode("\u{200b}{nothing_seen(picks)}")
  for name in ["Dr. Okafor", "Gloves", "Acme", "Acme deal"] {
    opened =
      json.try_decode<Board>(saved.replace("\"{name}\"", unseen)) else panic("it was refused")
    expect opened != board and opened.saving() == board.saving()
    expect json.try_decode<Board>(json.encode(opened)) == opened
  }
}

test "the largest board adds up without overflow" {
  products = List.filled_by(max_products, at => supply("{at}", 1, 1_000_000_000, 0.01))
  everything = deal("Acme", [Tier { threshold: 100, rate: 100 }], basis: :share, category: "Gloves")
  var board = board_of(products, [everything])
  expect board.add(supply("One more", 1, 1, 1), day("2027-01-01")) fails Problem.full

  board.move(1, :switched, day("2027-01-01"))
  expect board.saving().net() == 1_000_000_000_00 - 1 - 500 * 1_000_000_000_00
}

fn split_first(edit board: Board, name: Str, quantity: Quantity) {
  first = copy board.products[0]
  board.split(first, named(name), quantity)
}

// Each card's quantity and switching cost.
fn shares(board: Board) -> List<Text> {
  board.products.map(it => "{it.details.quantity} for {it.details.offer?.switching_cost else 0}")
}

test "a split gives half a cent of the switching cost to the new card" {
  var board = board_of([supply("Caps", 2, 10, 8, switching_cost: 100.01)], [])
  split_first(edit board, "Caps East", 1)
  expect shares(board) == ["1 for 50.00", "1 for 50.01"]
}

test "the largest quantity and switching cost are split without overflow" {
  var board = board_of([supply("Caps", 1_000_000_000, 1, 1, switching_cost: 1_000_000_000)], [])
  split_first(edit board, "Caps East", 999_999_999)
  expect shares(board) == ["1 for 1.00", "999999999 for 999999999.00"]
}

test "a card that's split off has no approval, and the old one keeps its own" {
  (stage, expected) = each(
    (Stage.staying, Stage.staying),
    (Stage.on_trial, Stage.on_trial),
    (Stage.approved, Stage.on_trial),
    (Stage.switched, Stage.on_trial),
  )

  var board = three_products()
  board.move(1, stage, day("2027-04-01"))
  approval = copy board.products[0].approval
  split_first(edit board, "Exam gloves East", 3)
  expect board.products.map(product => product.id) == [1, 4, 2, 3]

  (kept, added) = (board.products[0], board.products[1])
  expect kept.stage == stage and kept.approval == approval and kept.switch_on == day("2027-04-01")
  expect added.stage == expected and added.approval is none and added.switch_on == kept.switch_on
}

test "a split that's refused changes nothing" {
  var board = three_products()
  (details, on) = (copy board.products[0].details, day("2027-01-01"))
  (edited, removed) = (Product(1, Details { ..details, unit: "case" }, on), Product(4, details, on))
  expect split_first(edit board, "East", each(0, 1003, 1004)) fails Problem.not_a_part(1003)
  expect split_first(edit board, each("exam  GLOVES", "Gowns"), 1) fails Problem.name_taken(_)
  expect board.split(edited, named("East"), 1) fails Problem.changed
  expect board.split(removed, named("East"), 1) fails Problem.gone
  expect board == three_products()
}

test "a split board reads back, and only a switched card's split moves its total" (seed: u32) {
  whole = board_from(seed)
  for product in whole.products.filter(it => it.details.quantity >= 2) {
    var board = copy whole
    quantity = 1 + Int(seed) % (product.details.quantity - 1)
    board.split(product, named("East"), quantity)
    expect json.try_decode<Board>(json.encode(board)) == board
    expect product.stage == :switched or board.saving() == whole.saving()
  }
}
