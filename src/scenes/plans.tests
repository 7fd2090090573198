// Recipes that plan moves or a rest.
import json
import keys
import server/scenarios { day }
import ./helpers {
  Made, Move, all_rows, assessed, assessment_of, bourbon, cask_of, fill, glass, let_pass, manager,
  move_to, propose, recipe_of, refusal, register, server_keys, sherry, steel, supportable_in,
  transfer, verdict_in, with_distillery_on, with_port_cask, wood_time_in,
}

with scenarios
with Keys, keys.KeyChecks = server_keys()

// B is a bourbon cask, S is a sherry cask, and T and N are steel.
fn with_whisky_to_plan(scene: fn()) {
  with_distillery_on("2027-01-08", () => {
    register([("B", bourbon), ("S", sherry), ("T", steel), ("N", steel)])
    expect fill("2015-03-01", "B", 200) == 1
    expect fill("2014-06-01", "S", 200) == 2
    expect transfer("2026-10-01", "B", "T", 100) == 3
    expect fill("2026-12-01", "N") == 4
    scene()
  })
}

const sherry_move = move_to(sherry, "2027-02-01")

// ## Rests

test "a rest in steel adds no age, and shifts with the date that's assessed" {
  with_whisky_to_plan(() => {
    expect verdict_in(assessed(recipe_of(["B"], 12, on: "2027-03-15"))) == ([], "2027-03-01")

    id = propose(recipe_of(["B"], 12, on: "2027-03-15", rest_days: 30))
    rested = assessment_of(id)
    expect supportable_in(rested) == (11, "bourbon")
    expect verdict_in(rested) == (["too_young"], "2027-03-31")
    expect rested.text_at("held_back_by.0.qualifies_on") == "2027-03-31"
    expect rested.json_at("youngest.periods")
      == `[{"vessel":"B","material":"wood","cask_type":"bourbon","from":"2015-03-01","until":"2027-02-13"},`
        + `{"planned":true,"material":"steel","from":"2027-02-13","until":"2027-03-15"}]`

    expect verdict_in(assessment_of(id, "on=2027-03-30")) == (["too_young"], "2027-03-31")
    later = assessment_of(id, "on=2027-03-31")
    expect verdict_in(later) == ([], "2027-03-31")
    expect later.text_at("youngest.periods.1.from") == "2027-03-01"
  })
}

test "a rest can't have begun before today, even once its recipe is overdue" {
  with_whisky_to_plan(() => {
    too_soon = recipe_of(["B"], on: "2027-02-06", rest_days: 30)
    expect refusal(manager().post("/recipes", too_soon)) == (400, "bad_date")
    expect verdict_in(assessed(recipe_of(["B"], on: "2027-02-07", rest_days: 30)))
      == ([], "2027-02-07")

    id = propose(recipe_of(["B"], 12, on: "2027-03-15", rest_days: 30))
    let_pass(day * 61)  // to 2027-03-10
    overdue = assessment_of(id)
    expect overdue.text_at("on") == "2027-04-09" and verdict_in(overdue) == ([], "2027-04-09")
    for (on, why) in [("2027-04-08", "ready date"), ("2027-03-09", "has passed")] {
      refused = assessment_of(id, "on={on}")
      expect refusal(refused) == (400, "bad_date") and refused.contains(why)
    }
  })
}

test "a rest is from 0 to 3,650 days, and a recipe shows it" {
  with_whisky_to_plan(() => {
    for (rest_days, status) in [(-1, 400), (3651, 400), (3650, 201)] {
      expect manager()
          .post("/recipes", recipe_of(["B"], on: "2050-01-01", rest_days: rest_days))
          .status()
        == status
    }

    expect manager().get("/recipes").int_at("items.size") == 1
    expect manager().get("/recipes/1").int_at("rest_days") == 3650
    expect manager().get("/recipes/{propose(recipe_of(["B"]))}").int_at("rest_days") == 0
  })
}

// ## Moves

test "a planned finish gives a date, and changes no vessel and no other recipe" {
  with_whisky_to_plan(() => {
    unplanned = propose(recipe_of(["B"], 12, "sherry"))
    expect verdict_in(assessment_of(unplanned)) == (["wrong_cask_type"], none)
    paths: List<Text> = [
      "/recipes/{unplanned}/assessment",
      "/vessels/B/contents",
      "/vessels",
      "/movements",
    ]
    before = paths.map(path => manager().get(path).body)

    finished = assessed(recipe_of(["B"], 12, "sherry", moves: [sherry_move]))
    expect supportable_in(finished) == (12, none)
    expect verdict_in(finished) == (["finish_too_short"], "2027-07-31")
    expect wood_time_in(finished, "held_back_by.0.component") == (4475, 120)
    expect finished.json_at("held_back_by.0.component.periods")
      == `[{"vessel":"B","material":"wood","cask_type":"bourbon","from":"2015-03-01","until":"2027-02-01"},`
        + `{"planned":true,"material":"wood","cask_type":"sherry","from":"2027-02-01","until":"2027-06-01"}]`

    expect paths.map(path => manager().get(path).body) == before
  })
}

test "whisky and new spirit in steel get a date once a move into wood is planned" {
  with_whisky_to_plan(() => {
    expect verdict_in(assessed(recipe_of(["T"], 12))) == (["outside_wood"], none)
    expect verdict_in(assessed(recipe_of(["T"], 12, moves: [sherry_move])))
      == (["too_young"], "2027-07-02")

    spirit = assessed(recipe_of(["N"], moves: [sherry_move]))
    expect supportable_in(spirit) is none and verdict_in(spirit) == (["too_young"], "2030-02-01")
  })
}

test "a move to steel isn't a rest, so waiting doesn't cure it" {
  with_whisky_to_plan(() => {
    recipe = recipe_of(["B"], 12, on: "2027-03-15", moves: [move_to(steel, "2027-02-13")])
    expect verdict_in(assessed(recipe)) == (["outside_wood"], none)
  })
}

test "a move may take some of the sources" {
  with_whisky_to_plan(() => {
    from_b = move_to(sherry, "2027-02-01", ["B"])
    stuck = assessed(recipe_of(["B", "S", "T"], 12, "sherry", "2027-09-01", [from_b]))
    expect verdict_in(stuck) == (["outside_wood", "wrong_cask_type"], none)
    for at in 0..2 {
      expect stuck.json_at("held_back_by.{at}.qualifies_on") == "null"
      expect stuck.json_at("held_back_by.{at}.component.periods.1")
        == `{"vessel":"T","material":"steel","from":"2026-10-01","until":"2027-09-01"}`
    }

    from_t = move_to(sherry, "2027-03-01", ["T"])
    moved = assessed(recipe_of(["B", "S", "T"], 12, "sherry", "2027-09-01", [from_b, from_t], 14))
    expect supportable_in(moved) == (12, none)
    expect verdict_in(moved) == (["finish_too_short"], "2027-09-11")
    expect moved.text_at("held_back_by.0.component.periods.1.vessel") == "T"
    expect wood_time_in(moved, "held_back_by.0.component") == (4402, 170)
  })
}

test "a planned move can keep a claim, lose it, and earn it again" {
  with_whisky_to_plan(() => {
    kept = assessed(recipe_of(["S"], 12, "sherry", moves: [sherry_move]))
    expect verdict_in(kept) == ([], "2027-02-01") and kept.int_at("youngest.finish_days") == 4748

    expect verdict_in(assessed(recipe_of(["B"], none, "bourbon"))) == ([], "2027-01-08")
    lost = recipe_of(["B"], none, "bourbon", moves: [sherry_move])
    expect verdict_in(assessed(lost)) == (["wrong_cask_type"], none)

    earned = recipe_of(["B"], none, "bourbon", moves: [sherry_move, move_to(bourbon, "2027-03-01")])
    expect verdict_in(assessed(earned)) == ([], "2027-05-30")

    // On one day, they take effect in the order listed.
    same_day =
      recipe_of(["B"], none, "bourbon", moves: [sherry_move, move_to(bourbon, "2027-02-01")])
    expect verdict_in(assessed(same_day)) == ([], "2027-05-02")
  })
}

test "nothing is bottled before the last move and the rest that follows it" {
  with_whisky_to_plan(() => {
    too_soon = recipe_of(["S"], 12, "sherry", "2027-03-02", [sherry_move], 30)
    expect refusal(manager().post("/recipes", too_soon)) == (400, "bad_date")

    id = propose(recipe_of(["S"], 12, "sherry", "2027-03-03", [sherry_move], 30))
    expect verdict_in(assessment_of(id)) == ([], "2027-03-03")
    expect refusal(assessment_of(id, "on=2027-03-02")) == (400, "bad_date")

    shown = manager().get("/recipes/{id}")
    expect shown.json_at("moves")
      == `[{"date":"2027-02-01","material":"wood","cask_type":"sherry"}]`
    expect shown.int_at("rest_days") == 30
  })
}

test "a move that's overdue is assessed as if it were made today, and shown as it was planned" {
  with_whisky_to_plan(() => {
    id = propose(recipe_of(["B"], 12, "sherry", moves: [sherry_move]))
    let_pass(day * 61)  // to 2027-03-10
    overdue = assessment_of(id)
    expect overdue.text_at("youngest.periods.1.from") == "2027-03-10"
    expect wood_time_in(overdue) == (4475, 83)
    expect verdict_in(overdue) == (["finish_too_short"], "2027-09-06")
    expect manager().get("/recipes/{id}").json_at("moves") == json.encode([sherry_move])
  })
}

test "glass has no cask type, whether it's recorded or planned" {
  with_port_cask(() => {
    register([("J", glass)])
    _ = transfer("2026-09-01", "T", "J", 50)
    reply = assessed(recipe_of(["J"], moves: [move_to(glass, "2027-02-01")], rest_days: 10))
    expect supportable_in(reply) == (16, "bourbon") and verdict_in(reply) == ([], "2027-02-11")
    expect reply.json_at("youngest.periods").ends_with(
      `{"vessel":"J","material":"glass","from":"2026-09-01","until":"2027-02-01"},`
        + `{"planned":true,"material":"glass","from":"2027-02-01","until":"2027-05-22"},`
        + `{"planned":true,"material":"steel","from":"2027-05-22","until":"2027-06-01"}]`
    )
  })
}

test "a recipe's faults come in order: label, sources, moves, and last too early a bottling" {
  with_port_cask(() => {
    (from_c, from_all) = (move_to(steel, "2027-02-01", ["C"]), move_to(steel, "2027-02-01"))
    for (recipe, code) in [
      (recipe_of(["X"], none, "rum", "2027-01-20", [from_c]), "unknown_cask_type"),
      (recipe_of(["X"], none, "sherry", "2027-01-20", [from_c]), "unknown_vessel"),
      (recipe_of(["T"], none, "sherry", "2027-01-20", [from_c]), "unknown_source"),
      (recipe_of(["T"], none, "sherry", "2027-01-20", [from_all]), "bad_date"),
    ] {
      expect refusal(manager().post("/recipes", recipe)) == (400, code)
    }

    in_time = recipe_of(["T"], none, "sherry", "2027-02-01", [from_all])
    expect manager().post("/recipes", in_time).status() == 201
  })
}

test "a plan that's refused saves nothing" {
  with_whisky_to_plan(() => {
    saved = all_rows()
    faults: List<(List<Move>, Text, Text?)> = [
      ([move_to(sherry, "2027-01-07")], "bad_date", none),
      ([move_to(sherry, "2027-03-01"), sherry_move], "bad_date", none),
      ([move_to(Made { material: "wood" }, "2027-02-01")], "cask_type_mismatch", none),
      (
        [move_to(Made { material: "glass", cask_type: "sherry" }, "2027-02-01")],
        "cask_type_mismatch",
        none,
      ),
      ([move_to(cask_of("port"), "2027-02-01")], "unknown_cask_type", none),
      ([move_to(sherry, "2027-02-01", ["S"])], "unknown_source", "S"),
      ([sherry_move, move_to(sherry, "2027-02-01", ["B", "b"])], "unknown_source", "b"),
      ([move_to(sherry, "2027-02-01", ["B", "B"])], "repeated_vessel", "B"),
    ]

    for (moves, code, vessel) in faults {
      refused = manager().post("/recipes", recipe_of(["B"], moves: moves))
      expect refusal(refused) == (400, code)
      if vessel is some(named) { expect refused.text_at("vessel") == named }
    }

    for recipe in [
      recipe_of(["B"], moves: [move_to(sherry, "2027-02-01", [])]),
      recipe_of(["B"], moves: List.filled(11, sherry_move)),
      recipe_of(["B"], on: "9999-12-31", moves: [move_to(sherry, "9999-12-31")], rest_days: 1),
    ] {
      expect manager().post("/recipes", recipe).status() == 400
    }

    expect all_rows() == saved
  })
}

test "ten moves may be dated today, and are shown in order and deleted with their recipe" {
  with_whisky_to_plan(() => {
    saved = all_rows()
    kinds = [move_to(steel, "2027-01-08", ["T", "B"]), move_to(bourbon, "2027-01-08")]
    moves = List.filled_by(10, at => kinds[at % 2])
    id = propose(recipe_of(["B", "T"], moves: moves))
    expect manager().get("/recipes/{id}").json_at("moves") == json.encode(moves)
    expect assessment_of(id).int_at("youngest.periods.size") == 12
    expect manager().delete("/recipes/{id}").status() == 204 and all_rows() == saved
  })
}
