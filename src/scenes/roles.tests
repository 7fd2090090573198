// Who may call each route, and what they can change by it.
import keys
import server/access_test { Customer }
import server/scenarios { anonymous }
import server/test_db
import ./helpers {
  amend_date, amend_seasoning, amend_vessel, bourbon, fill, glass, hire, move_to, recipe_of,
  register, server_keys, sherry, source_of, steel, transfer, try_correct, try_mix, try_season,
  with_distillery, with_server,
}

with scenarios
with Keys, keys.KeyChecks = server_keys()

test "each route is open to just the roles that need it" {
  with_server(() => {
    (blender, staff) = (hire(:blender), hire(:warehouse))
    for path in [
      "/rules", "/vessels", "/vessels/A", "/vessels/A/contents", "/movements", "/movements/1",
      "/recipes", "/recipes/1", "/recipes/1/assessment", "/amendments", "/vessels/A/seasonings",
    ] {
      expect anonymous().get(path).status() == 401
    }

    for path in [
      "/vessels", "/fillings", "/transfers", "/mixtures", "/withdrawals", "/movements/1/void",
      "/vessels/A/seasonings",
    ] {
      expect anonymous().post(path, "").status() == 401 and blender.post(path, "").status() == 403
    }

    for client in [blender, staff] {
      expect client.post("/accounts", `{"name":"me","role":"manager"}`).status() == 403
      expect client.post("/accounts/2/token", "").status() == 403
      expect client.put("/rules/minimum-age", `{"years":4}`).status() == 403
      expect client.put("/rules/cask-types/port", `{"finish_days":1}`).status() == 403
    }
  })
}

// Everyone works for the one distillery, so each "customer" is just some more staff and records.
fn set_up_staff(name: Str) -> Customer {
  (boss, staff, blender) = (hire(:manager), hire(:warehouse), hire(:blender))
  register([(name, steel), ("{name}-spare", steel)], by: staff)
  expect try_correct("{name}-spare", glass, by: staff).status() == 204
  register([("{name}-cask", bourbon)], by: staff)
  expect try_season("{name}-cask", "sherry", by: staff).status() == 201
  expect try_season("{name}-cask", "bourbon", by: staff).status() == 201
  first = staff.get("/vessels/{name}-cask/seasonings?limit=1")
  expect staff.get("/vessels/{name}-cask/seasonings?after={first.text_at("next")}").status() == 200
  for (field, cask_type) in [("old_cask_type", "sherry"), ("new_cask_type", "bourbon")] {
    expect amend_seasoning(first.int_at("items.0.id"), field, cask_type, by: boss).status() == 201
  }

  _ = fill("2020-01-01", "BUTT", 10_000)
  expect amend_date(fill("2020-01-01", name), "2019-01-01", name, by: boss).status() == 201
  _ = transfer("2020-01-01", "BUTT", name, 10)
  expect amend_vessel(name, bourbon, name, by: boss).status() == 201
  expect try_mix("2020-01-01", [source_of("BUTT", 1)], name).status() == 201
  expect staff.post("/withdrawals", `{"date":"2020-01-01","from":"BUTT","litres":1}`).status()
    == 201
  expect blender.post("/recipes", recipe_of([name])).status() == 201
  moves = [move_to(sherry, "2027-04-01", ["{name}"])]
  expect blender.post("/recipes", recipe_of([name], 12, "sherry", moves: moves, rest_days: 30))
      .status()
    == 201
  expect staff.get("/vessels?after={staff.get("/vessels?limit=1").text_at("next")}").status() == 200

  Customer {
    people: [boss, staff, blender],
    never_changes: [
      ([blender], "select * from vessel"),
      ([blender], "select * from seasoning"),
      ([blender], "select * from movement"),
      ([blender], "select * from entry"),
      ([staff], "select * from recipe"),
      ([staff], "select * from recipe_move"),
      ([staff, blender], "select * from amendment"),
      ([staff, blender], "select * from labeling_rule"),
      ([staff, blender], "select * from cask_type"),
      ([staff, blender], "select id, name, role, token_hash::text from account"),
    ],
  }
}

// This finds the routes by itself, so it covers any that are added.
test "no route lets a role change what isn't theirs to change" {
  set_time_limit(5m)
  access_test.run(with_distillery, set_up_staff, [:shared("/*")], read_rows: test_db.rows)
}
