// Short ways to write the data that the rules' tests need.
import random
import time { Date }
import unicode
import ./board { Board, Heading }
import ./contract { Basis, Contract, Tier }
import ./details { Details, Offer, Quantity }
import ./money { Amount }
import ./name { Name, named }
import ./product { Approval, Product }
import ./year { FirstDay }

pub fn day(text: Str) -> Date { Date.parse(text) else panic("that isn't a date") }

// A product that Acme supplies, and that Bolt offers to replace.
pub fn supply(
  name: Str,
  quantity: Quantity,
  price: Amount,
  offered: Amount,
  switching_cost: Amount = 0,
  category: Str = "Gloves",
) -> Details {
  Details {
    name: named(name),
    category: named(category),
    quantity,
    unit: "box",
    supplier: named("Acme"),
    price,
    offer: Offer {
      supplier: named("Bolt"),
      item: named("Bolt's {name}"),
      price: offered,
      switching_cost,
    },
  }
}

pub fn approval_of(details: Details, on: Str = "2026-01-01") -> Approval {
  covers = details.substitution() else panic("there's nothing to approve")
  Approval { by: named("Dr. Okafor"), on: day(on), reference: "", covers }
}

pub fn switched(id: Int, details: Details, on: Str) -> Product {
  var product = Product(id, details, day(on))
  product.approve(approval_of(details), day("2027-01-01"))
  product.move(:switched, day(on))
  product
}

pub fn deal(
  supplier: Str,
  tiers: List<Tier>,
  basis: Basis = :spend,
  category: Str = "",
  is_bundled: Bool = false,
) -> Contract {
  name = named("{supplier} deal")
  Contract {
    name,
    supplier: named(supplier),
    basis,
    category: Name.of(category),
    is_bundled,
    tiers,
  }
}

pub fn first_day(text: Str) -> FirstDay { FirstDay.of(day(text)) else panic("that's out of range") }

pub fn start_year(edit board: Board, on: Str) {
  board.set_heading(board.heading(), Heading { title: board.title, first_day: first_day(on) })
}

// A board for 2027. Its products have ids from 1, and are staying, though each has its approval.
pub fn board_of(products: [Details], contracts: [Contract]) -> Board {
  var board = Board("Test", first_day("2027-01-01"))
  for details in products {
    id = board.add(details, day("2027-01-01"))
    if details.offer is not none { board.approve(id, approval_of(details), day("2027-01-01")) }
  }

  for contract in contracts { board.put_contract(contract) }
  board
}

// Acme sells $10,000 in all, and pays 5% on $8,000 or more.
pub fn hospital() -> Board {
  board_of(
    [
      supply("Gloves", 300, 10, 9), supply("Masks", 170, 10, 9), supply("Caps", 50, 10, 9),
      supply("Gowns", 480, 10, 9),
    ],
    [deal("Acme", [Tier { threshold: 8000, rate: 5 }])],
  )
}

// What pasted text has between its words: a space, a tab, a line break, and the no-break, narrow,
// thin and ideographic spaces.
const spaces: List<Text> = [" ", "\t", "\n", "\u{a0}", "\u{202f}", "\u{2009}", "\u{3000}"]

// And what it has that doesn't show: a zero-width space, a soft hyphen, a word joiner and two marks
// of direction.
const unseen: List<Text> = ["", "\u{200b}", "\u{ad}", "\u{2060}", "\u{200e}", "\u{202c}"]

// These words, with some of both kinds of thing around and between their letters.
pub fn pasted(words: Str, seed: u32) -> Text {
  var rng = random.new(seed), text = ""
  for letter in " {words} ".chars {
    text.add(unseen[rng.below(unseen.size)])
    if letter == ' ' {
      for _ in 0..=rng.below(2) { text.add(spaces[rng.below(spaces.size)]) }
    } else {
      text.add(if rng.below(2) == 0 { "{letter}" } else { unicode.upper("{letter}") })
    }
  }

  text
}

// More that doesn't show: a byte-order mark, a Hangul filler, a variation selector, a tag, two
// control codes, an annotation mark and a Braille blank.
const rarer: List<Text> = [
  "\u{feff}",
  "\u{3164}",
  "\u{fe0f}",
  "\u{e0041}",
  "\u{1}",
  "\u{7f}",
  "\u{fff9}",
  "\u{2800}",
]

// Text that looks blank.
pub fn nothing_seen(picks: [u8]) -> Text {
  choices = spaces + unseen + rarer
  picks.map(pick => choices[Int(pick) % choices.size]).join("")
}
