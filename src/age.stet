// Turns days in wood into whole years. The days are laid end to end from the first of them, so
// whisky that never leaves wood ages by the calendar, and each day outside puts its birthday back a
// day.
import time { Date }

// The whole years that `days` in wood make, if the first of them was `first_day`.
pub spec fn years_of(first_day: Date, days: Int) -> Int {
  years_between(first_day, time.date_of_epoch_day(time.epoch_day(first_day) + days))
}

// As a person's age is counted.
pub spec fn years_between(born: Date, on: Date) -> Int {
  has_had_birthday = on.month > born.month or (on.month == born.month and on.day >= born.day)
  on.year - born.year - if has_had_birthday { 0 } else { 1 }
}

pub fn whole_years(first_day: Date, days: Int) -> Int {
  require days >= 0
  claim result == years_of(first_day, days)
  claim result >= 0

  aged_to = first_day.plus_days(days) else panic("days in wood are days of the calendar")
  first_day.months_until(aged_to) / 12
}

// Returns the days in wood that make an age of `years`, or none if the calendar ends first.
pub fn days_to_reach(first_day: Date, years: Int) -> Int? {
  require years >= 1
  claim every days: Int {
    (years_of(first_day, days) >= years) == (result is some(needed) and days >= needed)
  }

  year = try years.checked_add(first_day.year)

  // Only 29 February can be missing from a year.
  birthday = try (Date.of(year, first_day.month, first_day.day) else Date.of(year, 3, 1))
  time.days_between(first_day, birthday)
}
