// Amending a vessel or a movement's date, and the list of amendments.
import json
import keys
import tasks
import server/scenarios { Reply, day }
import ./helpers {
  Made, all_rows, amend_date, amend_vessel, assessment_of, bourbon, cask_of, contents_of, fill,
  hire, holdup_in, let_pass, litres_in, manager, out_of_order_in, propose, recipe_of, refusal,
  register, server_keys, sherry, source_of, steel, supportable_in, transfer, try_correct, try_mix,
  try_withdraw, void, with_distillery,
}

with scenarios
with Keys, keys.KeyChecks = server_keys()

// A and B are filled from the vat V, and then A and C are mixed in T and racked into D.
fn with_old_records(a_is: Made = sherry, c_filled_on: Str = "2021-06-01", scene: fn()) {
  with_distillery(() => {
    register([
      ("V", steel),
      ("T", steel),
      ("A", a_is),
      ("B", bourbon),
      ("C", bourbon),
      ("D", bourbon),
    ])
    halves = [source_of("A", 50), source_of("C", 50)]
    expect fill("2015-01-05", "V", 250) == 1
    expect transfer("2015-01-05", "V", "A", 125) == 2
    expect transfer("2015-01-12", "V", "B", 125) == 3
    expect fill(c_filled_on, "C") == 4
    expect try_mix("2026-01-01", halves, "T").int_at("id") == 5
    expect transfer("2026-02-01", "T", "D", 100) == 6
    scene()
  })
}

// ## Vessels

fn supportable_on(date: Str, vessel: Str) -> (Int, Text?)? {
  supportable_in(contents_of(vessel, "on={date}"))
}

test "a cask's wrong type is amended for all the whisky that has been in it" {
  with_old_records(() => {
    recipe = propose(recipe_of(["A"], final_cask: "sherry", on: "2035-01-05"))
    expect supportable_on("2035-01-05", "A") == (20, "sherry")
    expect assessment_of(recipe).json_at("qualifies") == "true"

    amended = amend_vessel("A", bourbon)
    expect amended.status() == 201 and amended.body == `{"id":1}`
    expect supportable_on("2035-01-05", "A") == (20, "bourbon")
    expect holdup_in(assessment_of(recipe), 0) == ("final_cask", "wrong_cask_type", 1)

    racked = contents_of("D")
    expect racked.int_at("components.0.filling") == 1
    expect racked.json_at("components.0.periods.1")
      == `{"vessel":"A","material":"wood","cask_type":"bourbon","from":"2015-01-05","until":"2026-01-01"}`
    expect refusal(try_correct("A", sherry)) == (409, "vessel_used")
  })
}

test "a vessel that's amended to steel never added any age" {
  with_old_records(() => {
    expect amend_vessel("A", steel).status() == 201
    expect contents_of("A", "on=2035-01-01").json_at("supportable") == "null"
    expect supportable_on("2035-01-01", "D") == (8, "bourbon")
  })
}

test "a vessel's amendment needs a reason, a change, and all that registering it would" {
  with_old_records(() => {
    (staff, blender) = (hire(:warehouse), hire(:blender))
    saved = all_rows()
    for (made, expected) in [
      (cask_of("port"), (400, "unknown_cask_type")),
      (Made { material: "wood" }, (400, "cask_type_mismatch")),
      (Made { material: "steel", cask_type: "sherry" }, (400, "cask_type_mismatch")),
      (sherry, (409, "no_change")),
    ] {
      expect refusal(amend_vessel("A", made)) == expected
    }

    expect refusal(amend_vessel("V", steel)) == (409, "no_change")
    expect amend_vessel("Z", steel).status() == 404 and amend_vessel("a", steel).status() == 404
    expect manager().post("/vessels/A/amendments", steel.body().finish()).status() == 400
    for reason in ["", "é".repeat(1001), "a\0b"] {
      expect amend_vessel("A", steel, reason).status() == 400
    }

    for client in [staff, blender] { expect amend_vessel("A", steel, by: client).status() == 403 }

    expect all_rows() == saved
    expect amend_vessel("A", steel, "é".repeat(1000)).status() == 201
  })
}

test "an unused vessel can be amended, and then still be corrected" {
  with_distillery(() => {
    expect amend_vessel("JAR", steel).status() == 201
    expect try_correct("JAR", sherry).status() == 204
    expect amend_vessel("JAR", steel).status() == 201
  })
}

// ## Dates

fn date_of(id: Int) -> Text { manager().get("/movements/{id}").text_at("date") }

test "a filling's wrong year is amended after its whisky has been vatted" {
  with_old_records(() => {
    recipe = propose(recipe_of(["D"], age: 20, on: "2035-01-01"))
    wrong = assessment_of(recipe)
    expect wrong.int_at("supportable.age") == 13 and wrong.text_at("earliest_date") == "2041-07-02"
    expect holdup_in(wrong, 0) == ("age", "too_young", 4)

    amended = amend_date(4, "2012-06-01")
    expect amended.status() == 201 and amended.body == `{"id":1}`
    right = assessment_of(recipe)
    expect right.int_at("supportable.age") == 19 and right.text_at("earliest_date") == "2035-02-05"
    expect holdup_in(right, 0) == ("age", "too_young", 1)
    expect date_of(4) == "2012-06-01"
  })
}

test "an amended date may reach its vessels' other movements, but not pass them or today" {
  with_old_records(() => {
    saved = all_rows()
    expect out_of_order_in(amend_date(4, "2026-01-02")) == "C"
    expect out_of_order_in(amend_date(3, "2015-01-04")) == "V"
    expect out_of_order_in(amend_date(5, "2021-05-31")) == "C"
    expect out_of_order_in(amend_date(5, "2026-02-02")) == "T"
    expect refusal(amend_date(6, "2027-03-02")) == (400, "bad_date")
    expect refusal(amend_date(1, "0000-12-31")) == (400, "bad_date")
    expect refusal(amend_date(6, "2026-02-01")) == (409, "no_change")
    expect all_rows() == saved

    expect amend_date(4, "2026-01-01").status() == 201
    expect contents_of("D", "on=2035-01-01").int_at("supportable.age") == 8
    for (id, date) in [(3, "2015-01-05"), (6, "2027-03-01"), (1, "1900-01-01")] {
      expect amend_date(id, date).status() == 201 and date_of(id) == date
    }

    expect contents_of("D").text_at("components.0.periods.0.from") == "1900-01-01"
  })
}

test "a date's amendment needs a manager, a movement and a reason" {
  with_old_records(() => {
    (staff, blender) = (hire(:warehouse), hire(:blender))
    saved = all_rows()
    for client in [staff, blender] {
      expect amend_date(4, "2012-06-01", by: client).status() == 403
    }

    expect amend_date(7, "2012-06-01").status() == 404
    expect manager().post("/movements/4/amendments", `{"date":"2012-06-01"}`).status() == 400
    for reason in ["", "é".repeat(1001)] {
      expect amend_date(4, "2012-06-01", reason).status() == 400
    }

    expect all_rows() == saved
  })
}

test "a voided movement can't be amended, and doesn't stand in another's way" {
  with_old_records(() => {
    mistake = try_withdraw("2020-01-01", "B").int_at("id")
    expect void(mistake).status() == 204
    expect refusal(amend_date(mistake, "2020-01-02")) == (409, "voided")
    expect refusal(amend_date(mistake, "2020-01-01")) == (409, "voided")

    expect amend_date(3, "2021-01-01").status() == 201
    expect manager().get("/vessels/B").text_at("last_moved_on") == "2021-01-01"
    expect out_of_order_in(try_withdraw("2020-06-01", "B")) == "B"

    // An amended movement can still be voided.
    expect void(3).status() == 204 and litres_in("B") == "0.000"
  })
}

// ## Both kinds

test "everyone can read the amendments, newest first, with what each replaced, by whom and why" {
  with_old_records(() => {
    (boss, blender) = (hire(:manager), hire(:blender))
    expect amend_date(4, "2012-06-01", "digits swapped", by: boss).status() == 201
    let_pass(day)
    expect amend_vessel("A", steel, "it's a drum").status() == 201

    listed = blender.get("/amendments")
    times = [0, 1].map(at => listed.json_at("items.{at}.amended_at"))
    expect times[0].starts_with(`"2027-03-02T09:`) and times[1].starts_with(`"2027-03-01T09:`)
    expect listed.int_at("items.size") == 2
    expect listed.json_at("items.0")
      == `{"id":2,"vessel":"A","movement":null,"was":{"material":"wood","cask_type":"sherry"},`
        + `"now":{"material":"steel","cask_type":null},"reason":"it's a drum","amended_by":1,`
        + `"amended_at":`
        + "{times[0]}}"
    expect listed.json_at("items.1")
      == `{"id":1,"vessel":null,"movement":4,"was":{"date":"2021-06-01"},`
        + `"now":{"date":"2012-06-01"},"reason":"digits swapped","amended_by":2,`
        + `"amended_at":`
        + "{times[1]}}"

    // Amending them again leaves the first two as they were.
    expect amend_date(4, "2021-06-01").status() == 201 and amend_vessel("A", sherry).status() == 201
    newest = blender.get("/amendments?limit=2")
    expect newest.json_at("items.0.was") == `{"material":"steel","cask_type":null}`
    expect newest.json_at("items.1.was") == `{"date":"2012-06-01"}`
    expect blender.get("/amendments?after={newest.text_at("next")}").body == listed.body
  })
}

test "a retry is answered with the first amendment, even if a reply is lost" {
  with_old_records(() => {
    boss = manager().with_header("idempotency-key", "k")
    _ = simulate(only: [:lost_reply], () => amend_date(4, "2012-06-01", by: boss))
    id = amend_date(4, "2012-06-01", by: boss).int_at("id")
    listed = manager().get("/amendments")
    expect listed.int_at("items.size") == 1 and listed.int_at("items.0.id") == id
  })
}

// The contents of each vessel that has any, and an assessment of them all.
fn all_answers() -> List<Text> {
  full: List<Str> = ["A", "B", "C", "D"]
  recipe = propose(recipe_of(full, age: 20, final_cask: "bourbon", on: "2035-01-01"))
  replies = full.map(code => contents_of(code)) + [assessment_of(recipe)]
  expect replies.all(reply => reply.status() == 200)
  replies.map(reply => reply.body)
}

test "amended records give just the answers that they would have if they'd always been right" {
  (a_is, c_filled_on) = (each(bourbon, steel), each("2012-06-01", "2026-01-01"))
  var expected = List<Text>()
  with_old_records(a_is, c_filled_on, () => expected = all_answers())
  with_old_records(() => {
    expect all_answers() != expected
    expect amend_vessel("A", a_is).status() == 201 and amend_date(4, c_filled_on).status() == 201
    expect all_answers() == expected
  })
}

// ## At the same moment

// Sends two requests at once, in many orders, and gives `check` their replies.
fn race(
  first: concurrent fn() -> Reply,
  second: concurrent fn() -> Reply,
  check: fn(Reply, Reply),
) {
  with_old_records(() => {
    (one, other) = simulate(only: [], () => tasks.all(() => first(), () => second()))
    check(one, other)
  })
}

fn just_one_is_in_order(one: Reply, other: Reply) {
  (saved, refused) = if one.status() == 201 { (one, other) } else { (other, one) }
  expect saved.status() == 201 and refusal(refused) == (409, "out_of_order")
}

test "an amendment and a new movement can't pass each other by coming at once" {
  race(
    () => amend_date(3, "2021-01-01"),
    () => try_withdraw("2020-06-01", "B"),
    just_one_is_in_order,
  )
}

test "two movements can't pass each other by being amended at once" {
  race(() => amend_date(4, "2025-01-01"), () => amend_date(5, "2022-01-01"), just_one_is_in_order)
}

test "a movement that's amended and voided at once is only amended if that came first" {
  race(
    () => amend_date(6, "2026-03-01"),
    () => void(6),
    (amended, voided) => {
      expect voided.status() == 204
      if amended.status() == 201 {
        expect date_of(6) == "2026-03-01"
      } else {
        expect refusal(amended) == (409, "voided") and date_of(6) == "2026-02-01"
      }
    },
  )
}

test "when a vessel is amended twice at once, the later one records what the earlier made it" {
  race(
    () => amend_vessel("A", bourbon),
    () => amend_vessel("A", steel),
    (one, other) => {
      expect one.status() == 201 and other.status() == 201
      listed = manager().get("/amendments")
      expect listed.json_at("items.1.was") == json.encode(sherry)
      expect listed.json_at("items.0.was") == listed.json_at("items.1.now")
      expect listed.json_at("items.0.now.material")
        == manager().get("/vessels/A").json_at("material")
    },
  )
}
