import ./dates { date }
import ./mixtures { in_cask, in_tank, new_make, rules, today }

const twelve = Label { age: 12, final_cask: none }
const sherry_finish = Label { age: none, final_cask: "sherry" }

fn earliest(label: Label, mixture: [Maturity]) -> Date? {
  earliest_date(label, mixture, rules(), today)
}

fn blamed(label: Label, mixture: [Maturity]) -> List<(Int, Reason)> {
  holdups(label, mixture, rules(), today, 0).map(holdup => (Int(holdup.component), holdup.reason))
}

test "a label that's already true can be used today" {
  mixture = [in_tank("2015-03-01", "sherry")]
  expect earliest(twelve, mixture) == today and blamed(twelve, mixture).is_empty()
}

test "an age waits for the youngest component's birthday" {
  mixture = [in_cask("2015-06-01", "sherry"), in_cask("2016-02-29", "sherry")]
  expect earliest(twelve, mixture) == date("2028-02-29")
  expect blamed(twelve, mixture) == [(1, :too_young)]
}

test "a component in steel is blamed before a younger one that's still ageing" {
  mixture = [in_cask("2020-01-01", "sherry"), in_tank("2015-03-02", "sherry")]
  expect earliest(twelve, mixture) is none
  expect blamed(twelve, mixture) == [(1, :outside_wood)]
}

test "the minimum age applies to a label with a lower age, or none" {
  label = Label { age: each(none, some(1)), final_cask: none }
  expect earliest(label, [in_cask("2026-01-01", "sherry")]) == date("2029-01-01")
  expect earliest(label, [new_make]) is none
}

test "a finish waits only for whisky that's in the right type of cask" {
  racked = in_cask("2010-01-01", "sherry", racked_on: "2027-01-01")
  expect earliest(sherry_finish, [racked]) == date("2027-06-30")
  expect blamed(sherry_finish, [racked]) == [(0, :finish_too_short)]

  mixture = [racked, in_cask("2010-01-01", "bourbon")]
  expect earliest(sherry_finish, mixture) is none
  expect blamed(sherry_finish, mixture) == [(1, :wrong_cask_type)]
  expect blamed(sherry_finish, [in_tank("2010-01-01", "sherry", "2027-01-01")])
    == [(0, :outside_wood)]
}

test "two claims can wait for different components, and the later date holds" {
  label = Label { age: 12, final_cask: "sherry" }
  mixture = [in_cask("2010-01-01", "sherry", "2027-01-01"), in_cask("2015-04-01", "sherry")]
  expect earliest(label, mixture) == date("2027-06-30")
  expect blamed(label, mixture) == [(1, :too_young), (0, :finish_too_short)]
  expect holdups(label, mixture, rules(), today, 0).map(holdup => holdup.qualifies_on)
    == [date("2027-04-01"), date("2027-06-30")]
  expect holdups(label, mixture, rules(), today, 31).map(holdup => holdup.component) == [0]
}

test "a wait that outlasts the calendar has no date" {
  mixture = [in_cask("2015-03-01", "sherry")]
  expect earliest(Label { age: Int.max_value(), final_cask: none }, mixture) is none

  slow = Rules { minimum_age: 3, finish_days: Map.of_pairs([("sherry", Int.max_value())]) }
  expect earliest_date(sherry_finish, mixture, slow, today) is none
}
