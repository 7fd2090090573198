// Components and rules for the tests of labels. Today is 2027-03-01.
import time { Date }
import ./dates { date }
import ./journey { Maturity, WoodTime }
import ./labels { Rules }

pub const today: Date = date("2027-03-01")

pub fn rules() -> Rules {
  Rules { minimum_age: 3, finish_days: Map.of_pairs([("sherry", 180), ("bourbon", 90)]) }
}

pub const new_make = Maturity { wood: none, is_ageing: false }

// It has been in wood ever since `first_day`, and in its present type of cask since `racked_on`.
pub fn in_cask(first_day: Str, cask_type: Str, racked_on: Str? = none) -> Maturity {
  wood = WoodTime {
    first_day: date(first_day),
    days: time.days_between(date(first_day), today),
    final_cask: cask_type,
    finish_days: time.days_between(date(racked_on else first_day), today),
  }

  Maturity { wood, is_ageing: true }
}

// The same, but it went into steel today.
pub fn in_tank(first_day: Str, cask_type: Str, racked_on: Str? = none) -> Maturity {
  Maturity { ..in_cask(first_day, cask_type, racked_on), is_ageing: false }
}
