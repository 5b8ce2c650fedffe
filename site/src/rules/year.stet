import time { Date, epoch_day }
import ./truth

pub type FirstDay = Date where 1900 <= it.year <= 2999, "must be in a year from 1900 to 2999"

// Twelve months over which every contract is measured.
pub data Year { starts: Date, next_starts: Date } where time.days_between(starts, next_starts) > 0

// `offset` counts years after the one that begins on `first_day`.
pub fn Year.new(first_day: FirstDay, offset: u8 = 0) -> Year {
  claim is_anniversary(result.starts, first_day, offset)
  claim is_anniversary(result.next_starts, first_day, offset + 1)

  Year {
    starts: years_after(first_day, offset),
    next_starts: years_after(first_day, Int(offset) + 1),
  }
}

// In a year that has no February 29, that day's anniversary is February 28.
pub spec fn is_anniversary(day: Date, first: Date, years: Int) -> Bool {
  is_leap = day.year % 4 == 0 and (day.year % 100 != 0 or day.year % 400 == 0)
  is_missing = first.month == 2 and first.day == 29 and not is_leap
  day.year == first.year + years
    and day.month == first.month
    and day.day == (if is_missing { 28 } else { first.day })
}

fn years_after(day: Date, years: Int) -> Date {
  day.plus_months(12 * years) else panic("a first day is far from the calendar's end")
}

pub fn Year.days(self) -> Int { time.days_between(@starts, @next_starts) }

pub fn Year.day(self, index: Int) -> Date {
  claim epoch_day(result) == epoch_day(@starts) + index

  @starts.plus_days(index) else panic("a year is far from the calendar's end")
}

pub fn Year.last_day(self) -> Date { @day(@days() - 1) }

// How many of the year's days fall on or after this one.
pub fn Year.days_from(self, day: Date) -> Int {
  claim result == truth.days_left(self, day)
  claim 0 <= result <= @days()

  proof count_from(epoch_day(@starts), epoch_day(@next_starts), epoch_day(day))
  time.days_between(day, @next_starts).clamp(0, @days())
}

// Supplies are used evenly through the year, and bought in whole units. This is how many of them
// come after a switch on this day. A unit that straddles the day is bought as before.
pub fn Year.units_from(self, day: Date, quantity: Size) -> Int {
  claim 0 <= result <= quantity
  claim result * @days() <= quantity * @days_from(day) < (result + 1) * @days()

  quantity * @days_from(day) / @days()
}

proof fn count_from(from: Int, to: Int, least: Int) {
  require from <= to
  decreases to - from

  claim range_list(from, to).count(it => it >= least) == max(0, to - max(from, least))

  if from < to { count_from(from, to - 1, least) }
}
