// Proposing and assessing recipes that have no plan.
import keys
import server/scenarios { day }
import ./helpers {
  assessment_of, fill, hire, holdup_in, let_pass, manager, propose, recipe_of, refusal, server_keys,
  steel, transfer, with_distillery,
}

with scenarios
with Keys, keys.KeyChecks = server_keys()

test "blenders propose recipes and delete them, and everyone can read them" {
  with_distillery(() => {
    (blender, staff) = (hire(:blender), hire(:warehouse))
    recipe = recipe_of(["BUTT", "BARREL"], age: 12, final_cask: "sherry")
    expect staff.post("/recipes", recipe).status() == 403
    id = blender.post("/recipes", recipe).int_at("id")

    shown = staff.get("/recipes/{id}")
    expect shown.int_at("age") == 12 and shown.text_at("final_cask") == "sherry"
    expect shown.int_at("sources.size") == 2 and shown.int_at("proposed_by") == 2
    expect staff.get("/recipes").text_at("items.0.name") == "Spring release"

    expect staff.delete("/recipes/{id}").status() == 403
    expect blender.delete("/recipes/{id}").status() == 204
    expect blender.get("/recipes/{id}").status() == 404
  })
}

test "a recipe needs known vessels, a known cask type and a date that hasn't passed" {
  with_distillery(() => {
    for (recipe, code) in [
      (recipe_of(["VAT"]), "unknown_vessel"),
      (recipe_of(["BUTT", "BUTT"]), "repeated_vessel"),
      (recipe_of(["BUTT"], final_cask: "port"), "unknown_cask_type"),
      (recipe_of(["BUTT"], on: "2027-02-28"), "bad_date"),
    ] {
      expect refusal(manager().post("/recipes", recipe)) == (400, code)
    }

    expect manager().post("/recipes", recipe_of([])).status() == 400
    expect manager().post("/recipes", recipe_of(["BUTT"], age: 0)).status() == 400
  })
}

test "a blender may send a recipe of up to 4 MiB, and other bodies are limited to 1 MiB" {
  with_distillery(() => {
    (blender, staff) = (hire(:blender), hire(:warehouse))
    for (excess, status) in [(1, 413), (0, 201)] {
      recipe = recipe_of(["BUTT"]).pad_end((4 << 20) + excess)
      expect blender.post("/recipes", recipe).status() == status
      vessel = steel.body().put("code", "VAT").finish().pad_end((1 << 20) + excess)
      expect staff.post("/vessels", vessel).status() == status
    }
  })
}

// ## Assessments

test "an assessment gives what can be claimed, what holds the rest back, and the earliest date" {
  with_distillery(() => {
    young = fill("2015-05-01", "BUTT")
    racked = fill("2005-01-01", "BARREL")
    _ = transfer("2027-01-01", "BARREL", "HOGSHEAD", 60, empties: true)
    id = propose(recipe_of(["BUTT", "HOGSHEAD"], age: 12, final_cask: "sherry", on: "2027-04-01"))

    planned = assessment_of(id)
    expect planned.text_at("on") == "2027-04-01" and planned.json_at("qualifies") == "false"
    expect planned.json_at("supportable") == `{"age":11,"final_cask":null}`
    expect planned.text_at("earliest_date") == "2027-06-30"
    expect holdup_in(planned, 0) == ("age", "too_young", young)
    expect planned.text_at("held_back_by.0.qualifies_on") == "2027-05-01"
    expect holdup_in(planned, 1) == ("final_cask", "finish_too_short", racked)

    expect holdup_in(assessment_of(id, "on=2027-06-29"), 0)
      == ("final_cask", "finish_too_short", racked)
    ready = assessment_of(id, "on=2027-06-30")
    expect ready.json_at("qualifies") == "true" and ready.json_at("held_back_by") == "[]"
    expect ready.json_at("supportable") == `{"age":12,"final_cask":"sherry"}`
  })
}

test "whisky that's a day short in steel has no date until it's back in wood" {
  with_distillery(() => {
    filling = fill("2015-01-01", "BUTT")
    _ = transfer("2026-12-31", "BUTT", "TANK", 100)
    stuck = assessment_of(propose(recipe_of(["TANK"], age: 12, on: "2040-01-01")))
    expect stuck.json_at("earliest_date") == "null"
    expect holdup_in(stuck, 0) == ("age", "outside_wood", filling)

    _ = transfer("2027-03-01", "TANK", "BARREL", 100)
    id = propose(recipe_of(["BARREL"], age: 12, on: "2027-03-01"))
    expect assessment_of(id).text_at("earliest_date") == "2027-03-02"

    let_pass(day * 3)
    overdue = assessment_of(id)
    expect overdue.text_at("on") == "2027-03-04" and overdue.json_at("qualifies") == "true"
    expect overdue.text_at("earliest_date") == "2027-03-04"
  })
}

// This is README.md's example of whisky that comes of age a day early.
test "a leap day counts by the first day in wood, however short that stay was" {
  with_distillery(() => {
    _ = fill("2025-02-28", "BARREL")
    _ = transfer("2025-02-28", "BARREL", "TANK", 100)
    _ = transfer("2025-03-02", "TANK", "BUTT", 100)
    _ = fill("2025-03-02", "HOGSHEAD")
    expect assessment_of(propose(recipe_of(["BUTT"]))).text_at("earliest_date") == "2028-03-01"
    expect assessment_of(propose(recipe_of(["HOGSHEAD"]))).text_at("earliest_date") == "2028-03-02"
  })
}

test "a recipe follows what its cask holds now" {
  with_distillery(() => {
    _ = fill("1990-01-01", "BUTT")
    id = propose(recipe_of(["BUTT"], age: 30, on: "2027-03-01", litres: 10))
    expect assessment_of(id).json_at("qualifies") == "true"

    _ = transfer("2027-02-01", "BUTT", "TANK", 91)
    expect refusal(assessment_of(id)) == (409, "not_enough")

    _ = transfer("2027-02-01", "BUTT", "TANK", 5, empties: true)
    _ = fill("2027-02-01", "BUTT")
    expect assessment_of(id).text_at("earliest_date") == "2057-02-01"
  })
}

test "a recipe follows the rules as they are now" {
  with_distillery(() => {
    _ = fill("2022-01-01", "BUTT")
    id = propose(recipe_of(["BUTT"], final_cask: "sherry", on: "2027-03-01"))
    expect assessment_of(id).json_at("qualifies") == "true"

    expect manager().put("/rules/minimum-age", `{"years":6}`).status() == 204
    expect assessment_of(id).json_at("supportable") == "null"
    expect assessment_of(id).text_at("earliest_date") == "2028-01-01"

    expect manager().put("/rules/cask-types/sherry", `{"finish_days":2200}`).status() == 204
    expect assessment_of(id).text_at("earliest_date") == "2028-01-10"
  })
}
