import ./dates { date }

const monday = date("2027-03-01")

fn filled() -> Stock { unused.after_pour(100, monday) }

test "a refill is a new lot once the vessel is drained, or said to be empty" {
  expect filled().after_draw(100, false, monday).after_pour(50, monday)
    == Stock { litres: 50, lot: 2, moved_on: monday }
  expect filled().after_draw(80, true, monday).after_pour(50, monday)
    == Stock { litres: 50, lot: 2, moved_on: monday }
}

test "a millilitre that's left keeps the lot" {
  expect filled().after_draw(99.999, false, monday).after_pour(50, monday)
    == Stock { litres: 50.001, lot: 1, moved_on: monday }
}

test "a vessel can't give more than it holds, or be emptied twice" {
  expect filled().after_draw(100.001, each(false, true), monday) fails :not_enough
  expect filled().after_draw(0, true, monday).after_draw(0, true, monday) fails :not_enough
}

test "a vessel's movements are in order of date" {
  sunday = date("2027-02-28")
  expect filled().after_pour(1, sunday) fails :out_of_order
  expect filled().after_draw(1, false, sunday) fails :out_of_order
}
