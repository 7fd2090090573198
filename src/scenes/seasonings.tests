// Giving an empty cask a new type.
import keys
import tasks
import server/scenarios
import ./helpers {
  Listed, all_rows, amend_vessel, assessed, assessment_of, bourbon, cask_type_of, changes_of,
  contents_of, fill, hire, let_pass, litres_in, manager, propose, recipe_of, refusal, season,
  seasonings_of, server_keys, sherry, steel, supportable_in, transfer, try_correct, try_season,
  try_withdraw, verdict_in, void, with_emptied_cask, wood_time_in,
}

with scenarios
with Keys, keys.KeyChecks = server_keys()

test "a cask comes back with a new type, which outlasts a restart and isn't a movement" {
  with_emptied_cask(() => {
    staff = hire(:warehouse)
    cask = `{"code":"C","material":"wood","cask_type":"sherry","litres":0.000,"lot":1,"last_moved_on":"2026-06-01"}`
    seasoned = try_season("C", "sherry", by: staff)
    expect seasoned.status() == 201 and seasoned.body == cask

    let_pass(1h)
    expect staff.get("/vessels/C").body == cask and staff.get("/vessels").body.contains(cask)
    expect staff.get("/movements").int_at("items.size") == 3
    expect refusal(try_season("C", "sherry", by: staff)) == (409, "no_change")
  })
}

test "a retry is answered with the first seasoning, even if a reply is lost" {
  with_emptied_cask(() => {
    staff = hire(:warehouse).with_header("idempotency-key", "k")
    _ = simulate(only: [:lost_reply], () => try_season("C", "sherry", by: staff))
    first = try_season("C", "sherry", by: staff)
    expect first.status() == 201 and first.body == manager().get("/vessels/C").body

    season("C", "bourbon")
    expect try_season("C", "sherry", by: staff).body == first.body
    expect cask_type_of("C") == "bourbon"
  })
}

test "whisky is finished in a re-seasoned cask" {
  with_emptied_cask(() => {
    season("C", "sherry")
    _ = transfer("2027-01-08", "B", "C", 100)
    finished = assessed(recipe_of(["C"], 12, "sherry"))
    expect supportable_in(finished) == (12, none)
    expect verdict_in(finished) == (["finish_too_short"], "2027-07-07")
    expect wood_time_in(finished, "held_back_by.0.component") == (4475, 144)
    expect finished.json_at("held_back_by.0.component.periods.1")
      == `{"vessel":"C","material":"wood","cask_type":"sherry","from":"2027-01-08","until":"2027-06-01"}`
  })
}

test "the next pour goes into a cask of the new type, whatever its date" {
  with_emptied_cask(() => {
    season("C", "sherry")
    _ = fill("2026-12-01", "C")
    shown = contents_of("C")
    expect supportable_in(shown) is none and shown.int_at("component_count") == 1
    expect shown.int_at("youngest.age") == 0 and wood_time_in(shown) == (38, 38)
    expect shown.text_at("youngest.final_cask") == "sherry"
    expect assessed(recipe_of(["C"], none, "sherry")).text_at("earliest_date") == "2029-12-01"
  })
}

test "a cask may be re-seasoned again, or before it's used" {
  with_emptied_cask(() => {
    for (code, cask_type) in [("C", "sherry"), ("C", "bourbon"), ("U", "sherry")] {
      season(code, cask_type)
    }

    _ = transfer("2027-01-08", "B", "C", 100)
    kept = assessed(recipe_of(["C"], 12, "bourbon"))
    expect verdict_in(kept) == ([], "2027-03-01") and wood_time_in(kept) == (4475, 4475)

    expect try_correct("U", steel).status() == 204
    _ = fill("2020-01-01", "U")
    expect wood_time_in(contents_of("U")) == (0, 0)
  })
}

test "a cask isn't re-seasoned until its last drop is out" {
  with_emptied_cask(() => {
    expect try_withdraw("2027-01-08", "B", 199.999).status() == 201
    for cask_type in ["sherry", "bourbon"] {
      expect refusal(try_season("B", cask_type)) == (409, "not_empty")
    }

    expect cask_type_of("B") == "bourbon"
    expect try_withdraw("2027-01-08", "B", 0.001).status() == 201
    season("B", "sherry")
  })
}

test "a seasoning that's refused changes nothing" {
  with_emptied_cask(() => {
    blender = hire(:blender)
    saved = all_rows()
    expect try_season("C", "sherry", by: blender).status() == 403
    for unknown in ["port", "Sherry", ""] {
      expect try_season("X", unknown).status() == 404
      for code in ["C", "T", "B"] {
        expect refusal(try_season(code, unknown)) == (400, "unknown_cask_type")
      }
    }

    for (code, cask_type, why) in [
      ("T", "sherry", "not_a_cask"),
      ("JAR", "sherry", "not_a_cask"),
      ("B", "sherry", "not_empty"),
      ("C", "bourbon", "no_change"),
    ] {
      refused = try_season(code, cask_type)
      expect refusal(refused) == (409, why) and refused.text_at("vessel") == code
    }

    expect manager().post("/vessels/C/seasonings", `{}`).status() == 400
    expect try_season("C", "a\0b").status() == 400
    expect refusal(try_correct("C", sherry)) == (409, "vessel_used")
    expect all_rows() == saved

    _ = fill("2027-01-08", "T")
    expect refusal(try_season("T", "sherry")) == (409, "not_a_cask")
  })
}

test "whisky that has left a cask keeps the type that the cask had" {
  with_emptied_cask(() => {
    _ = transfer("2026-01-01", "B", "T", 200)
    recipe = propose(recipe_of(["T"], none, "sherry"))
    before = (contents_of("T").body, assessment_of(recipe).body)
    season("B", "sherry")
    expect (contents_of("T").body, assessment_of(recipe).body) == before

    // It goes back into the same cask, and out again before that's bourbon once more.
    _ = (transfer("2026-01-01", "T", "B", 200), transfer("2026-02-01", "B", "T", 200))
    season("B", "bourbon")
    shown = contents_of("T")
    expect [0, 2].map(at => shown.text_at("youngest.periods.{at}.cask_type"))
      == ["bourbon", "sherry"]
    expect shown.int_at("youngest.finish_days") == 31
  })
}

// ## Voids

test "a cask's emptying can't be voided while it has another type" {
  with_emptied_cask(() => {
    season("C", "sherry")
    expect void(fill("2026-12-01", "C")).status() == 204 and cask_type_of("C") == "sherry"

    saved = all_rows()
    refused = void(3)
    expect refusal(refused) == (409, "reseasoned") and refused.text_at("vessel") == "C"
    expect all_rows() == saved

    season("C", "bourbon")
    expect void(3).status() == 204
    _ = transfer("2027-01-08", "B", "C", 100)
    expect supportable_in(contents_of("C")) == (11, "bourbon")
  })
}

test "a cask whose movements were all voided can be corrected, whatever it was seasoned with" {
  with_emptied_cask(() => {
    for cask_type in ["sherry", "bourbon"] { season("C", cask_type) }
    expect void(3).status() == 204 and void(1).status() == 204
    expect try_correct("C", sherry).status() == 204
    _ = fill("2010-01-01", "C")
    expect supportable_in(contents_of("C")) == (17, "sherry")
  })
}

test "a cask that was corrected after its movements were voided can be re-seasoned" {
  with_emptied_cask(() => {
    for cask_type in ["sherry", "bourbon"] { season("C", cask_type) }
    expect void(3).status() == 204 and void(1).status() == 204
    expect try_correct("C", bourbon).status() == 204

    season("C", "sherry")
    _ = fill("2010-01-01", "C")
    expect changes_of("C") == ["bourbon to sherry"]
    expect supportable_in(contents_of("C")) == (17, "sherry")
  })
}

// ## The list

test "everyone can list a vessel's seasonings, oldest first" {
  with_emptied_cask(() => {
    (staff, blender) = (hire(:warehouse), hire(:blender))
    expect try_season("C", "sherry", by: staff).status() == 201
    season("U", "sherry")
    season("C", "bourbon")

    first = blender.get("/vessels/C/seasonings?limit=1")
    recorded_at = first.json_at("items.0.recorded_at")
    expect recorded_at.starts_with(`"2027-01-08T09:`)
    expect first.json_at("items")
      == `[{"id":1,"old_cask_type":"bourbon","new_cask_type":"sherry","recorded_by":2,"recorded_at":`
        + "{recorded_at}}]"
    expect seasonings_of("C", "after={first.text_at("next")}")
      == [Listed { id: 3, old_cask_type: "sherry", new_cask_type: "bourbon" }]

    expect changes_of("B").is_empty() and changes_of("T").is_empty()
    expect blender.get("/vessels/X/seasonings").status() == 404
  })
}

test "seasonings from before a vessel was amended or corrected aren't listed" {
  with_emptied_cask(() => {
    for code in ["C", "U"] { season(code, "sherry") }
    for made in [steel, sherry] { expect amend_vessel("C", made).status() == 201 }
    expect try_correct("U", sherry).status() == 204

    for code in ["C", "U"] {
      expect changes_of(code).is_empty()
      season(code, "bourbon")
      expect changes_of(code) == ["sherry to bourbon"]
    }
  })
}

// ## At the same moment

test "a cask that's filled and re-seasoned at once is only re-seasoned if that came first" {
  (code, date) = (each("C", "U"), "2027-01-08")
  with_emptied_cask(() => {
    (seasoned, _) =
      simulate(only: [], () => tasks.all(() => try_season(code, "sherry"), () => fill(date, code)))
    expect seasoned.status() == 201 or refusal(seasoned) == (409, "not_empty")
    cask_type = if seasoned.status() == 201 { "sherry" } else { "bourbon" }
    expect cask_type_of(code) == cask_type
    expect contents_of(code).text_at("youngest.final_cask") == cask_type
  })
}

test "when several people record a seasoning at once, it's saved once" {
  with_emptied_cask(() => {
    statuses = simulate(only: [], () => tasks.map_index(3, _ => try_season("C", "sherry").status()))
    expect statuses.sorted() == [201, 409, 409]
  })
}

test "a cask can't be re-seasoned while its emptying is voided" {
  with_emptied_cask(() => {
    (seasoned, voided) =
      simulate(only: [], () => tasks.all(() => try_season("C", "sherry"), () => void(3)))
    expect (seasoned.status(), voided.status(), cask_type_of("C"), litres_in("C")) is (
      201,
      409,
      "sherry",
      "0.000",
    ) | (409, 204, "bourbon", "200.000")
  })
}
