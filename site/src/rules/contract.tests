import ./helpers { deal }
import ./line { Purchase }
import ./name { named }

fn bought(category: Str, supplier: Str, amount: Cents) -> Line {
  Line {
    category: named(category),
    kept: Purchase { supplier: named(supplier), amount },
    moved: Purchase { supplier: named(supplier), amount: 0 },
    switching_cost: 0,
  }
}

fn paid(contract: Contract, lines: [Line]) -> Cents { contract.rebate(contract.tally(lines)) }

test "a spending tier pays from the first dollar, once it's met to the cent" {
  acme = deal("Acme", [Tier { threshold: 1000, rate: 2 }, Tier { threshold: 2000, rate: 5 }])
  expect paid(acme, []) == 0
  expect paid(acme, [bought("Gloves", "Acme", 999_99)]) == 0
  expect paid(acme, [bought("Gloves", "Acme", 1000_00)]) == 20_00
  expect paid(acme, [bought("Gloves", "Acme", 1999_99)]) == 40_00
  expect paid(acme, [bought("Gloves", "Acme", 1500_00), bought("Gowns", "ACME", 500_00)]) == 100_00
  expect paid(acme, [bought("Gloves", "Acme", 1500_00), bought("Gowns", "Bolt", 500_00)]) == 30_00
}

test "a contract on one category ignores the others" {
  acme = deal("Acme", [Tier { threshold: 1000, rate: 2 }], category: "gloves")
  expect paid(acme, [bought("Gloves", "Acme", 900_00), bought("Gowns", "Acme", 900_00)]) == 0
  expect paid(acme, [bought("Gloves", "Acme", 1000_00), bought("Gowns", "Acme", 900_00)]) == 20_00
}

test "a share isn't rounded up to its threshold" {
  acme = deal("Acme", [Tier { threshold: 80, rate: 10 }], basis: :share, category: "Gloves")
  ours = bought("Gloves", "Acme", 80_000_00)
  expect paid(acme, [ours, bought("Gloves", "Bolt", 20_000_00)]) == 8_000_00
  expect paid(acme, [ours, bought("Gloves", "Bolt", 20_000_01)]) == 0
  expect paid(acme, [ours, bought("Gowns", "Bolt", 90_000_00)]) == 8_000_00
}

test "a bundled rebate is paid on everything, and lost on everything" {
  acme = deal(
    "Acme",
    [Tier { threshold: 80, rate: 10 }],
    basis: :share,
    category: "Gloves",
    is_bundled: true,
  )
  gowns = bought("Gowns", "Acme", 5000_00)
  expect paid(acme, [gowns, bought("Gloves", "Acme", 100_00)]) == 510_00
  expect paid(acme, [gowns, bought("Gloves", "Bolt", 100_00)]) == 0
  expect paid(acme, [gowns]) == 0
}

test "tiers have to rise" {
  low = Tier { threshold: 10, rate: 1 }
  expect are_rising([low, Tier { threshold: 20, rate: 2 }])
  expect not are_rising([low, Tier { threshold: 10, rate: 2 }])
  expect not are_rising([low, Tier { threshold: 20, rate: 1 }])
  expect not are_rising([])
}
