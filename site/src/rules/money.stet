// Amounts and percentages. What a buyer enters is a Decimal, and what's worked out from it is a
// whole number of cents, so nothing is ever a float.

pub type Usd = Decimal(2)
pub type Amount = Usd where 0 <= it <= 1_000_000_000, "must be from $0 to $1,000,000,000"
pub type Percent = Usd where 0 <= it <= 100, "must be from 0 to 100"
pub type Cents = Int

// A Percent counts in hundredths of a point, and this many of them make 100%.
pub const hundred_percent = 10_000

// Takes a percentage of an amount, to the nearest cent. Half a cent goes up.
pub fn percent_of(amount: Cents, rate: Percent) -> Cents {
  spec error = result * hundred_percent - amount * rate.units
  claim -hundred_percent < 2 * error <= hundred_percent
  claim if amount >= 0 { 0 <= result <= amount }

  (amount * rate.units + hundred_percent / 2).floor_div(hundred_percent)
}

// The share of an amount that falls to a part of a whole, to the nearest cent. Half a cent goes up.
pub fn share_of(amount: Amount, part: Size, whole: Size) -> Amount {
  proved require part < whole
  claim -whole < 2 * (result.units * whole - amount.units * part) <= whole
  claim result <= amount

  // A large cost times a large quantity doesn't fit in an Int.
  Usd.units(Int((2 * i128(amount.units) * part + whole) / (2 * whole)))
}

// Writes an amount such as $1,234.50 or −$0.05.
pub fn dollars(amount: Cents) -> Text {
  digits = Usd.units(amount.abs()).text().with_commas()
  if amount < 0 { "−${digits}" } else { "${digits}" }
}

// Writes a gain or a loss, with its sign.
pub fn signed(amount: Cents) -> Text {
  if amount > 0 { "+{dollars(amount)}" } else { dollars(amount) }
}

// Leaves out cents that are zero, which suits a threshold such as $1,000,000.
pub fn round_dollars(amount: Cents) -> Text {
  text = dollars(amount)
  text.strip_suffix(".00") else text
}

pub fn percent(hundredths: Int) -> Text {
  "{Usd.units(hundredths).text().without_trailing_zeros()}%"
}

expect percent_of(1_00, 2.5) == 3 and percent_of(99, 2.5) == 2 and percent_of(0, 100) == 0
expect share_of(100.01, 1, 2) == 50.01 and share_of(1, 1, 3) == 0.33 and share_of(1, 2, 3) == 0.67
expect dollars(1_234_567_05) == "$1,234,567.05" and dollars(-5) == "−$0.05"
expect signed(1) == "+$0.01" and signed(0) == "$0.00" and signed(-100) == "−$1.00"
expect round_dollars(1_000_00) == "$1,000" and round_dollars(1_000_50) == "$1,000.50"
expect percent(250) == "2.5%" and percent(8000) == "80%" and percent(0) == "0%"
