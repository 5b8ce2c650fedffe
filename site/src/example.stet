// The board that a first visit shows. Its hospitals, people, suppliers and prices are made up.
import time { Date }
import ./rules/board { Board }
import ./rules/contract { Contract, Tier }
import ./rules/details { Details, Offer, Quantity }
import ./rules/money { Amount }
import ./rules/name { Name, named }
import ./rules/product { Approval, Stage }
import ./rules/year { FirstDay }

table Supply | title: Str | category: Str | quantity: Quantity | unit: Str | supplier: Str
    | price: Amount {
  surgical_gloves | "Surgical gloves" | "Gloves"     | 2_400  | "box"  | "Northstar" | 61.00
  saline          | "Saline flushes"  | "IV therapy" | 14_000 | "box"  | "Corvane"   | 13.20
  packs           | "Procedure packs" | "Surgery"    | 11_800 | "pack" | "Northstar" | 96.50
  sutures         | "Sutures"         | "Surgery"    | 4_200  | "box"  | "Northstar" | 88.75
  pump_sets       | "Pump sets"       | "IV therapy" | 6_500  | "case" | "Corvane"   | 71.00
  gauze           | "Gauze sponges"   | "Wound care" | 5_400  | "box"  | "Verano"    | 12.40
  iv_kits         | "IV start kits"   | "IV therapy" | 38_000 | "kit"  | "Corvane"   | 2.95
  foam            | "Foam dressings"  | "Wound care" | 3_100  | "box"  | "Northstar" | 54.00
  exam_gloves     | "Exam gloves"     | "Gloves"     | 52_000 | "box"  | "Northstar" | 8.40
  film            | "Film dressings"  | "Wound care" | 2_600  | "box"  | "Northstar" | 38.50
  gowns           | "Isolation gowns" | "Apparel"    | 2_900  | "case" | "Northstar" | 48.20
  masks           | "Procedure masks" | "Apparel"    | 9_500  | "box"  | "Northstar" | 6.15
}

table offer_for(supply: Supply) -> Offer? {
  :surgical_gloves => offer("Halden", "Tactis polyisoprene", 57.25, 9_000)
  :saline          => offer("Lumen", "ClearLine 10 mL", 10.10, 1_500)
  :iv_kits         => offer("Lumen", "FirstStick kit", 2.40, 4_800)
  :foam            => offer("Verano", "Cirrus border foam", 54.60, 3_200)
  :exam_gloves     => offer("Verano", "SoftGrip nitrile", 7.45, 6_500)
  :film            => offer("Verano", "Cirrus clear film", 37.90, 2_100)
  :gowns           => offer("Verano", "Level 2 gown", 39.90, 2_400)
  :masks           => offer("Halden", "Level 3 earloop", 4.80, 800)
  else             => none
}

table stage_of(supply: Supply) -> Stage {
  :iv_kits or :foam     => :on_trial
  :exam_gloves or :film => :approved
  :gowns or :masks      => :switched
  else                  => :staying
}

fn offer(supplier: Str, item: Str, price: Amount, switching_cost: Amount) -> Offer {
  Offer { supplier: named(supplier), item: named(item), price, switching_cost }
}

fn contracts() -> List<Contract> {
  [
    Contract {
      name: named("Northstar portfolio"),
      supplier: named("Northstar"),
      basis: :spend,
      category: none,
      is_bundled: false,
      tiers: [Tier { threshold: 1_400_000, rate: 1.5 }, Tier { threshold: 2_050_000, rate: 4 }],
    },
    Contract {
      name: named("Corvane IV loyalty"),
      supplier: named("Corvane"),
      basis: :share,
      category: Name.of("IV therapy"),
      is_bundled: false,
      tiers: [Tier { threshold: 60, rate: 2 }, Tier { threshold: 85, rate: 6 }],
    },
    Contract {
      name: named("Verano wound care"),
      supplier: named("Verano"),
      basis: :share,
      category: Name.of("Wound care"),
      is_bundled: true,
      tiers: [Tier { threshold: 75, rate: 5 }],
    },
  ]
}

pub fn start_of_month(today: Date) -> FirstDay {
  FirstDay.of(today.with_day(1)) else panic("the device's clock is centuries out")
}

// Its year begins this month, so that the example never goes out of date.
pub fn example(today: Date) -> Board {
  var board = Board("Riverbend Health (example)", start_of_month(today))
  {
    for supply in Supply.all { add(edit board, supply, today) }
    for contract in contracts() { board.put_contract(contract) }
  } catch _ {
    panic("the example breaks a rule")
  }

  board
}

fn add(edit board: Board, supply: Supply, today: Date) {
  details = Details {
    name: named(supply.title),
    category: named(supply.category),
    quantity: supply.quantity,
    unit: supply.unit,
    supplier: named(supply.supplier),
    price: supply.price,
    offer: offer_for(supply),
  }

  stage = stage_of(supply)
  switch_on = board.year().day(if stage == :switched { 0 } else { 31 })
  id = board.add(details, switch_on)
  if stage.needs_approval and details.substitution() is some(covers) {
    on = board.year().day(-7 - id)
    board.approve(
      id,
      Approval { by: named("Dr. A. Okafor"), on, reference: "VAC-{100 + id}", covers },
      today,
    )
  }

  board.move(id, stage, switch_on)
}
