// Amending a cask that has been re-seasoned, as a whole or on one side of a seasoning.
import json
import keys
import tasks
import server/scenarios
import ./helpers {
  add_cask_type, all_rows, amend_seasoning, amend_vessel, assessed, assessment_of, bourbon, cask_of,
  cask_type_of, changes_of, contents_of, fill, glass, hire, let_pass, litres_in, manager, move_to,
  propose, recipe_of, refusal, register, season, server_keys, sherry, steel, supportable_in,
  transfer, try_correct, try_withdraw, verdict_in, void, with_distillery_on, with_emptied_cask,
  with_port_cask,
}

with scenarios
with Keys, keys.KeyChecks = server_keys()

// C is a bourbon cask, and T and U are steel.
fn with_cask_to_season(scene: fn()) {
  with_distillery_on("2027-01-08", () => {
    add_cask_type("port", 180)
    register([("C", bourbon), ("T", steel), ("U", steel)])
    scene()
  })
}

// C has been emptied into T, seasoned as port and refilled.
fn with_port_seasoning(scene: fn()) {
  with_cask_to_season(() => {
    expect fill("2010-01-01", "C", 200) == 1
    expect transfer("2026-06-01", "C", "T", 150, empties: true) == 2
    season("C", "port")
    expect fill("2026-07-01", "C", 200) == 3
    scene()
  })
}

// The final cask type and finish of a vessel's only component.
fn finish_in(vessel: Str) -> (Text, Int) {
  shown = contents_of(vessel)
  expect shown.int_at("component_count") == 1
  (shown.text_at("youngest.final_cask"), shown.int_at("youngest.finish_days"))
}

// ## The whole cask

test "amending a re-seasoned cask can't relabel its earlier whisky" {
  with_port_seasoning(() => {
    saved = all_rows()
    for cask_type in ["sherry", "port", "bourbon"] {
      refused = amend_vessel("C", cask_of(cask_type))
      expect supportable_in(contents_of("T")) == (16, "bourbon")
      expect refusal(refused) == (409, "reseasoned") and refused.text_at("vessel") == "C"
    }

    expect refusal(amend_vessel("C", cask_of("rum"))) == (400, "unknown_cask_type")
    expect all_rows() == saved
  })
}

test "an amendment says what a re-seasoned cask has always been, and lists each type it replaced" {
  made = each(steel, glass)
  with_emptied_cask(() => {
    _ = transfer("2026-01-01", "B", "T", 200)
    season("B", "sherry")
    expect amend_vessel("B", made).status() == 201
    expect supportable_in(contents_of("T")) is none
    expect refusal(amend_vessel("B", made)) == (409, "no_change")

    listed = manager().get("/amendments")
    expect listed.json_at("items.0.was") == json.encode(sherry)
    expect listed.json_at("items.0.earlier_cask_types") == `["bourbon"]`
  })
}

test "a re-seasoned cask that's amended to steel and back has one type for all its whisky" {
  with_port_cask(() => {
    _ = (fill("2026-07-01", "C", 200), transfer("2026-12-01", "C", "U", 200))
    season("C", "sherry")
    for made in [steel, cask_of("port")] { expect amend_vessel("C", made).status() == 201 }

    listed = manager().get("/amendments")
    expect listed.json_at("items.1").starts_with(
      `{"id":1,"vessel":"C","movement":null,"was":{"material":"wood","cask_type":"sherry"},`
        + `"earlier_cask_types":["bourbon","port"],"now":{"material":"steel","cask_type":null},`
    )
    expect not listed.json_at("items.0").contains("earlier_cask_types")
    expect supportable_in(contents_of("T")) == (16, "port") and finish_in("U") == ("port", 153)
  })
}

test "a cask's past whisky keeps an amended type through a later seasoning" {
  with_emptied_cask(() => {
    _ = transfer("2026-01-01", "B", "T", 200)
    season("B", "sherry")
    for made in [steel, sherry] { expect amend_vessel("B", made).status() == 201 }
    season("B", "bourbon")
    expect supportable_in(contents_of("T")) == (10, "sherry")
  })
}

test "an amendment doesn't list a type that a cask never held whisky under" {
  with_emptied_cask(() => {
    season("U", "sherry")
    _ = fill("2020-01-01", "U")
    expect refusal(amend_vessel("U", sherry)) == (409, "reseasoned")
    expect amend_vessel("U", steel).status() == 201
    expect not manager().get("/amendments").contains("earlier_cask_types")
  })
}

test "a cask that was corrected after its seasonings can be amended as a whole" {
  with_emptied_cask(() => {
    season("U", "sherry")
    expect try_correct("U", each(sherry, bourbon)).status() == 204
    _ = fill("2020-01-01", "U")
    add_cask_type("port", 90)
    expect amend_vessel("U", cask_of("port")).status() == 201
    expect supportable_in(contents_of("U")) == (7, "port")
  })
}

test "a cask that's amended and re-seasoned at once is only amended if that came first" {
  with_emptied_cask(() => {
    add_cask_type("port", 90)
    _ = transfer("2026-01-01", "B", "T", 200)
    (amended, _) = simulate(
      only: [],
      () => tasks.all(() => amend_vessel("B", sherry), () => season("B", "port")),
    )
    expect cask_type_of("B") == "port"
    if amended.status() == 201 {
      expect supportable_in(contents_of("T")) == (10, "sherry")
      expect manager().get("/amendments").json_at("items.0.was") == json.encode(bourbon)
    } else {
      expect refusal(amended) == (409, "reseasoned")
      expect supportable_in(contents_of("T")) == (10, "bourbon")
    }
  })
}

// ## One side of a seasoning

test "a wrong seasoning is amended for just the whisky that came after it" {
  with_port_seasoning(() => {
    expect changes_of("C") == ["bourbon to port"]
    amended = amend_seasoning(1, "new_cask_type", "sherry")
    expect amended.status() == 201 and amended.body == `{"id":1}`

    for _ in 0..2 {
      expect cask_type_of("C") == "sherry" and finish_in("C") == ("sherry", 191)
      expect supportable_in(contents_of("T")) == (16, "bourbon")
      expect verdict_in(assessed(recipe_of(["T"], 12, "sherry"))) == (["wrong_cask_type"], none)
      expect changes_of("C") == ["bourbon to sherry"]
      expect manager()
        .get("/amendments")
        .json_at("items.0")
        .starts_with(
          `{"id":1,"vessel":"C","seasoning":1,"movement":null,"was":{"new_cask_type":"port"},`
            + `"now":{"new_cask_type":"sherry"},"reason":"misread","amended_by":1,"amended_at":`
        )

      let_pass(1h)
    }
  })
}

test "the type before a seasoning is amended for just the whisky that came before it" {
  with_port_seasoning(() => {
    expect amend_seasoning(1, "old_cask_type", "sherry").status() == 201
    expect supportable_in(contents_of("T")) == (16, "sherry")
    expect cask_type_of("C") == "port" and finish_in("C") == ("port", 191)

    listed = manager().get("/amendments")
    expect listed.json_at("items.0.was") == `{"old_cask_type":"bourbon"}`
    expect listed.json_at("items.0.now") == `{"old_cask_type":"sherry"}`

    expect amend_seasoning(1, "old_cask_type", "port").status() == 201
    expect changes_of("C") == ["port to port"]
  })
}

test "the type between two seasonings is amended from either of them" {
  (id, field) = each((2, "old_cask_type"), (1, "new_cask_type"))
  with_port_seasoning(() => {
    _ = transfer("2026-12-01", "C", "U", 200)
    season("C", "bourbon")
    expect amend_seasoning(id, field, "sherry").status() == 201
    expect changes_of("C") == ["bourbon to sherry", "sherry to bourbon"]
    expect finish_in("U") == ("sherry", 153) and cask_type_of("C") == "bourbon"
    expect supportable_in(contents_of("T")) == (16, "bourbon")

    listed = manager().get("/amendments")
    expect listed.int_at("items.0.seasoning") == id
    expect listed.text_at("items.0.was.{field}") == "port"
  })
}

test "a plan follows an amended seasoning" {
  with_port_cask(() => {
    id = propose(recipe_of(["T"], 12, "sherry", moves: [move_to(sherry, "2027-02-01")]))
    short = assessment_of(id)
    expect verdict_in(short) == (["finish_too_short"], "2027-07-31")
    expect short.int_at("held_back_by.0.component.finish_days") == 120

    expect amend_seasoning(1, "old_cask_type", "sherry").status() == 201
    long = assessment_of(id)
    expect verdict_in(long) == ([], "2027-02-01") and long.int_at("youngest.finish_days") == 6115
  })
}

test "a retry is answered with a seasoning's first amendment" {
  with_port_cask(() => {
    boss = manager().with_header("idempotency-key", "k")
    for _ in 0..2 {
      amended = amend_seasoning(1, "new_cask_type", "sherry", by: boss)
      expect amended.status() == 201 and amended.int_at("id") == 1
    }

    expect manager().get("/amendments").int_at("items.size") == 1
    expect refusal(amend_seasoning(1, "new_cask_type", "sherry")) == (409, "no_change")
  })
}

test "a seasoning's amendment that's refused changes nothing" {
  with_port_seasoning(() => {
    (staff, blender) = (hire(:warehouse), hire(:blender))
    saved = all_rows()
    for client in [staff, blender] {
      expect amend_seasoning(1, "new_cask_type", "sherry", by: client).status() == 403
      expect client.post("/seasonings/2/amendments", `{}`).status() == 403
    }

    for body in [
      `{"old_cask_type":"sherry","new_cask_type":"sherry","reason":"misread"}`,
      `{"reason":"misread"}`,
      `{"new_cask_type":"sherry"}`,
      `{"new_cask_type":"sherry","reason":""}`,
    ] {
      for id in [1, 2] {
        expect manager().post("/seasonings/{id}/amendments", body).status() == 400
      }
    }

    for (field, now) in [("old_cask_type", "bourbon"), ("new_cask_type", "port")] {
      expect amend_seasoning(2, field, "rum").status() == 404
      for unknown in ["rum", "Sherry"] {
        refused = amend_seasoning(1, field, unknown)
        expect refusal(refused) == (400, "unknown_cask_type") and refused.text_at("field") == field
      }

      expect refusal(amend_seasoning(1, field, now)) == (409, "no_change")
    }

    expect all_rows() == saved

    expect amend_vessel("C", steel).status() == 201 and changes_of("C").is_empty()
    expect amend_seasoning(1, "new_cask_type", "sherry").status() == 404
    expect supportable_in(contents_of("T")) is none
  })
}

// ## Whisky that stayed in the cask through a seasoning

// C's seasoning is amended to be no change, and its whisky from 2010 is put back in it.
fn void_past_the_seasoning() {
  expect void(3).status() == 204 and refusal(void(2)) == (409, "reseasoned")
  expect amend_seasoning(1, "new_cask_type", "bourbon").status() == 201
  expect void(2).status() == 204
}

test "an amendment can't give a cask another type than the whisky that it holds" {
  with_port_seasoning(() => {
    void_past_the_seasoning()
    saved = all_rows()
    for field in ["old_cask_type", "new_cask_type"] {
      refused = amend_seasoning(1, field, "sherry")
      expect refusal(refused) == (409, "reseasoned") and refused.text_at("vessel") == "C"
    }

    expect all_rows() == saved
  })
}

test "an amendment can't give two types to whisky that was in a cask together" {
  with_port_seasoning(() => {
    void_past_the_seasoning()
    _ = (fill("2011-01-01", "C"), transfer("2026-06-01", "C", "T", 300))
    for field in ["old_cask_type", "new_cask_type"] {
      expect refusal(amend_seasoning(1, field, "sherry")) == (409, "reseasoned")
    }

    expect supportable_in(contents_of("T")) == (15, "bourbon")
  })
}

test "the type between two seasonings that whisky stayed through is only fixed by a pour" {
  is_topped_up = each(false, true)
  with_port_seasoning(() => {
    void_past_the_seasoning()
    if is_topped_up { _ = fill("2011-01-01", "C") }
    emptying = try_withdraw("2026-06-01", "C", 0, empties: true).int_at("id")
    season("C", "port")
    expect amend_seasoning(2, "new_cask_type", "bourbon").status() == 201
    expect void(emptying).status() == 204

    amended = amend_seasoning(2, "old_cask_type", "sherry")
    expect if is_topped_up {
      refusal(amended) == (409, "reseasoned")
    } else {
      amended.status() == 201
    }

    expect contents_of("C").text_at("supportable.final_cask") == "bourbon"
  })
}

test "whisky has the type from when it was poured in, even if its emptying was recorded again" {
  (field, in_tank, cask) =
    each(("old_cask_type", "sherry", "bourbon"), ("new_cask_type", "bourbon", "sherry"))
  with_port_seasoning(() => {
    void_past_the_seasoning()
    emptying = transfer("2026-06-01", "C", "T", 160, empties: true)
    expect amend_seasoning(1, field, "sherry").status() == 201
    expect supportable_in(contents_of("T")) == (16, in_tank) and cask_type_of("C") == cask
    expect refusal(void(emptying)) == (409, "reseasoned")

    season("C", in_tank)
    expect void(emptying).status() == 204 and supportable_in(contents_of("C")) == (17, in_tank)
  })
}

// ## At the same moment

test "a seasoning can't be amended while its cask's whisky is put back" {
  with_port_seasoning(() => {
    expect void(3).status() == 204
      and amend_seasoning(1, "new_cask_type", "bourbon").status() == 201
    (amended, voided) = simulate(
      only: [],
      () => tasks.all(() => amend_seasoning(1, "old_cask_type", "sherry"), () => void(2)),
    )
    expect (amended.status(), voided.status(), litres_in("C")) is (201, 409, "0.000")
      | (409, 204, "200.000")
  })
}

test "a cask that's re-seasoned as its last seasoning is amended keeps both" {
  with_port_seasoning(() => {
    _ = transfer("2026-12-01", "C", "U", 200)
    (amended, _) = simulate(
      only: [],
      () => tasks.all(
        () => amend_seasoning(1, "new_cask_type", "sherry"),
        () => season("C", "bourbon"),
      ),
    )
    expect amended.status() == 201 and changes_of("C") == ["bourbon to sherry", "sherry to bourbon"]
    expect finish_in("U") == ("sherry", 153) and cask_type_of("C") == "bourbon"
  })
}

// ## Generated seasonings

type Wood = bourbon | sherry | port

type Woods = List<Wood> where 1 <= it.size <= 4

// C is given each type in turn, and its whisky from under each goes into a tank of its own. `scene`
// gets those types, without any that would be no change.
fn with_tank_for_each(woods: [Wood], scene: fn([Wood])) {
  var types: List<Wood> = [Wood.bourbon] + woods
  types.dedup()
  with_cask_to_season(() => {
    for at, wood in types {
      if at > 0 { season("C", wood.name) }
      register([("T{at}", steel)])
      _ = (fill("{2000 + at}-01-01", "C"), transfer("{2001 + at}-01-01", "C", "T{at}", 100))
    }

    scene(types)
  })
}

fn final_casks(tanks: Size) -> List<Text> {
  List.filled_by(tanks, at => contents_of("T{at}").text_at("youngest.final_cask"))
}

test "amending a cask never gives a type to whisky on both sides of a seasoning" (
  woods: Woods,
  amended: Wood,
) {
  with_tank_for_each(woods, types => {
    _ = amend_vessel("C", cask_of(amended.name))
    expected = if types.size == 1 { [amended.name] } else { types.map(wood => wood.name) }
    expect final_casks(types.size).join(" ") == expected.join(" ")
  })
}

test "amending a seasoning changes the whisky from one side of it, and no other" (
  woods: Woods,
  amendments: List<(u8, Bool, Wood)>,
) {
  with_tank_for_each(woods, types => {
    var expected = types.map(wood => "{wood.name}")
    for (drawn, is_new, wood) in amendments.first_items(4) {
      id = 1 + Int(drawn) % types.size
      (field, tank) = if is_new { ("new_cask_type", id) } else { ("old_cask_type", id - 1) }
      status = if id == types.size { 404 } else if expected[tank] == wood.name { 409 } else { 201 }
      expect amend_seasoning(id, field, wood.name).status() == status
      if status == 201 { expected[tank] = wood.name }

      expect final_casks(types.size) == expected and cask_type_of("C") == expected.last()
    }
  })
}
