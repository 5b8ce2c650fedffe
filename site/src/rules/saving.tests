import ./contract { Tier }
import ./helpers { day, deal, first_day, supply }

fn year_from(text: Str) -> Year { Year(first_day(text)) }

// Acme sells $10,000 of gloves and $90,000 of gowns, and pays 3% on $95,000 or more.
fn saving_if_gloves_go(on: Str) -> (Cents, Cents, Cents, Cents) {
  choices = [
    Choice { details: supply("Gloves", 1000, 10, 8, switching_cost: 150), switched_on: day(on) },
    Choice { details: supply("Gowns", 9000, 10, 9, switching_cost: 999), switched_on: none },
  ]

  contracts = [deal("Acme", [Tier { threshold: 95_000, rate: 3 }])]
  saving = Saving.of(choices, contracts, year_from("2027-01-01"))
  (saving.prices, saving.rebates, saving.switching_costs, saving.net())
}

test "cheaper gloves lose money if they forfeit the rebate on everything else" {
  expect saving_if_gloves_go("2027-01-01") == (2000_00, -3000_00, 150_00, -1150_00)
}

test "one day decides whether the threshold is met" {
  // From July 2 there are 183 days, in which 501 boxes move. From July 3, it's 498.
  expect saving_if_gloves_go("2027-07-02") == (1002_00, -3000_00, 150_00, -2148_00)
  expect saving_if_gloves_go("2027-07-03") == (996_00, -149_40, 150_00, 696_60)
}

test "a date outside the year moves all or nothing, and still bears its cost" {
  expect saving_if_gloves_go("1999-01-01") == saving_if_gloves_go("2027-01-01")
  expect saving_if_gloves_go("2027-12-31") == (4_00, -60, 150_00, -146_60)
  expect saving_if_gloves_go("2028-01-01") == (0, 0, 150_00, -150_00)
  expect saving_if_gloves_go("9999-12-31") == (0, 0, 150_00, -150_00)
}

test "a rebate that's won from the new supplier counts too" {
  choices = [Choice { details: supply("Gloves", 1000, 10, 10), switched_on: day("2027-01-01") }]
  contracts = [deal("Bolt", [Tier { threshold: 10_000, rate: 1.25 }])]
  expect Saving.of(choices, contracts, year_from("2027-01-01")).net() == 125_00
}

test "a year with February 29 in it has 366 days" {
  expect year_from("2027-03-01").days() == 366 and year_from("2028-03-01").days() == 365
  expect year_from("2027-03-01").last_day() == day("2028-02-29")
  expect year_from("2027-03-01").units_from(day("2028-02-29"), 366) == 1
}
