import ./dates { date }

const sherry: Material = :wood("sherry")
const bourbon: Material = :wood("bourbon")

// Each stay is a vessel's material and a number of days. The first begins on 2020-01-01.
fn journey_through(stays: [(Material, Int)]) -> Journey {
  var journey = Journey(), day = date("2020-01-01").day_number() + stays.sum(stay => stay.1)
  for (material, days) in reverse stays {
    (from, until) = (Date.from_day_number(day - days), Date.from_day_number(day))
    journey = journey.after(Period { vessel: "V", material, from, until })
    day -= days
  }

  journey
}

fn wood_time(stays: [(Material, Int)]) -> WoodTime {
  journey_through(stays).maturity.wood else panic("one of the stays is in wood")
}

test "steel and glass add no days, before wood, between casks or after them" {
  stays: List<(Material, Int)> = [
    (:steel, 9),
    (bourbon, 100),
    (:glass, 50),
    (sherry, 20),
    (:steel, 7),
  ]
  expect wood_time(stays)
    == WoodTime { first_day: date("2020-01-10"), days: 120, final_cask: "sherry", finish_days: 20 }
  expect not journey_through(stays).maturity.is_ageing
  expect journey_through(stays[..4]).maturity.is_ageing
  expect journey_through(stays[..1]).maturity.wood is none
}

test "a finish carries on in another cask of its type, even after steel" {
  expect wood_time([(bourbon, 100), (sherry, 20), (:steel, 50), (sherry, 5)]).finish_days == 25
}

test "a finish starts again after a cask of another type, however brief" {
  expect wood_time([(sherry, 100), (bourbon, each(0, 30)), (sherry, 5)]).finish_days == 5
}

test "a long journey gives back all of its periods, oldest first" {
  periods = journey_through(List.filled(100_000, (sherry, 1))).periods()
  expect periods.size == 100_000 and periods.map(period => period.from).is_sorted()
}

test "the youngest journey and the shortest finish are kept, for each final cask" {
  journeys = [
    journey_through([(bourbon, 100), (sherry, 30)]),
    journey_through([(bourbon, 100), (sherry, 20)]),
    journey_through([(bourbon, 10), (sherry, 40)]),
    journey_through([(bourbon, 100), (sherry, 20)]),
    journey_through([(bourbon, 500)]),
    journey_through([(bourbon, 50), (sherry, 30)]),
  ]

  expect find_weakest(journeys, after_wood: false).sorted() == [1, 2, 4]
}

test "a journey whose finish could still grow doesn't stand for one whose finish can't" {
  all_sherry = journey_through([(sherry, 10)])
  expect not all_sherry.is_no_better_than(
    journey_through([(bourbon, 5), (sherry, 10)]),
    each(Measure.all),
    each(false, true),
  )
}

test "journeys that reach wood on different days are only compared if they come after wood" {
  journeys = [journey_through([(sherry, 30)]), journey_through([(:steel, 10), (sherry, 20)])]
  expect find_weakest(journeys, after_wood: false) == [0, 1]
  expect find_weakest(journeys, after_wood: true) == [1]
}
