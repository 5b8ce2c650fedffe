import time { Date }

pub type FirstDay = Date where 1900 <= it.year <= 2999, "must be in a year from 1900 to 2999"

// Twelve months over which every contract is measured.
pub data Year { starts: Date, next_starts: Date } where time.days_between(starts, next_starts) > 0

// `offset` counts years after the one that begins on `first_day`.
pub fn Year.new(first_day: FirstDay, offset: u8 = 0) -> Year {
  Year {
    starts: years_after(first_day, offset),
    next_starts: years_after(first_day, Int(offset) + 1),
  }
}

fn years_after(day: Date, years: Int) -> Date {
  day.plus_months(12 * years) else panic("a first day is far from the calendar's end")
}

pub fn Year.days(self) -> Int { time.days_between(@starts, @next_starts) }

pub fn Year.day(self, index: Int) -> Date {
  @starts.plus_days(index) else panic("a year is far from the calendar's end")
}

pub fn Year.last_day(self) -> Date { @day(@days() - 1) }

// How many of the year's days fall on or after this one.
pub fn Year.days_from(self, day: Date) -> Int {
  claim 0 <= result <= @days()

  time.days_between(day, @next_starts).clamp(0, @days())
}

// Supplies are used evenly through the year, and bought in whole units. This is how many of them
// come after a switch on this day. A unit that straddles the day is bought as before.
pub fn Year.units_from(self, day: Date, quantity: Size) -> Int {
  claim 0 <= result <= quantity
  claim result * @days() <= quantity * @days_from(day) < (result + 1) * @days()

  quantity * @days_from(day) / @days()
}
