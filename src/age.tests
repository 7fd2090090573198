import ./dates { date }

fn age_on(first_day: Str, on: Str) -> Int {
  whole_years(date(first_day), time.days_between(date(first_day), date(on)))
}

test "a year is only complete on its anniversary" {
  expect age_on("2015-03-01", "2015-03-01") == 0
  expect age_on("2015-03-01", "2027-02-28") == 11
  expect age_on("2015-03-01", "2027-03-01") == 12
}

test "a year with a leap day takes 366 days" {
  expect age_on("2023-03-01", "2024-02-29") == 0
  expect days_to_reach(date("2023-03-01"), 1) == 366
  expect days_to_reach(date("2024-03-01"), 1) == 365
}

test "whisky casked on 29 February has its birthday on 1 March in a common year" {
  expect age_on("2024-02-29", "2027-02-28") == 2
  expect age_on("2024-02-29", "2027-03-01") == 3
  expect age_on("2024-02-29", "2028-02-28") == 3
  expect age_on("2024-02-29", "2028-02-29") == 4
  expect days_to_reach(date("2024-02-29"), 3) == 1096
}

test "an age beyond the calendar is never reached" {
  expect days_to_reach(date("2024-02-29"), each(7976, Int.max_value())) is none
}
