// What the scenes in this folder share. A scene runs the real server beside an empty database, on a
// simulated network and clock, and begins on 2027-03-01 unless it says otherwise.
//
// A request is sent by the first manager, unless it's given a caller `by`. Where there's a pair
// such as `try_fill` and `fill`, the first returns the reply, and the second expects it to succeed.
import format
import json { Json }
import keys { FakeKeys }
import time
import server/db { Schema }
import server/scenarios { Reply, TestClient, as_user, day, kill, move_clock, start, wait }
import server/test_db
import /src/access { Role }
import /src/database
import /src/dates
import /src/labels { Label }
import /src/loading
import /src/main { run_scene }
import /src/stock { Litres }
import /src/vessels

// ## Callers

const admin_token: Str = "the admin's token for tests"

// The test database accepts any client, so its password is empty.
pub fn server_keys() -> FakeKeys {
  FakeKeys.with_keys([("DATABASE_URL", "".bytes), ("ADMIN_TOKEN", admin_token.bytes)])
}

pub fn with_token(name: Str, token: Str) -> TestClient {
  as_user(name).with_header("authorization", "Bearer {token}")
}

pub fn manager() -> TestClient { with_token("admin", admin_token) }

pub fn with_new_token(name: Str, account: Int) -> TestClient {
  with_token(name, manager().post("/accounts/{account}/token", "").text_at("token"))
}

pub fn hire(role: Role) -> TestClient {
  body = json.object().text("name", role.name).text("role", role.name).finish()
  with_new_token(role.name, manager().post("/accounts", body).int_at("id"))
}

// ## Vessels

// What a vessel is made of. It may be a pair that the server refuses.
pub data Made is Json { material: Text, cask_type: Text? = none }

pub const bourbon = Made { material: "wood", cask_type: "bourbon" }
pub const sherry = Made { material: "wood", cask_type: "sherry" }
pub const steel = Made { material: "steel" }
pub const glass = Made { material: "glass" }

pub fn cask_of(cask_type: Str) -> Made { Made { material: "wood", cask_type: "{cask_type}" } }

// Begins a request's body, for more fields to be added.
pub fn Made.body(self) -> json.Writer {
  body = json.object().put("material", @material)
  if @cask_type is some(name) { body.put("cask_type", name) } else { body }
}

pub fn try_register(code: Str, made: Made, by: TestClient = manager()) -> Reply {
  by.post("/vessels", made.body().put("code", code).finish())
}

pub fn register(vessels: [(Str, Made)], by: TestClient = manager()) {
  for (code, made) in vessels { expect try_register(code, made, by).status() == 201 }
}

pub fn try_correct(code: Str, made: Made, by: TestClient = manager()) -> Reply {
  by.put("/vessels/{code}", made.body().finish())
}

pub fn add_cask_type(name: Str, finish_days: Int) {
  body = json.object().put("finish_days", finish_days).finish()
  expect manager().put("/rules/cask-types/{name}", body).status() == 204
}

pub fn litres_in(vessel: Str) -> Text { manager().get("/vessels/{vessel}").json_at("litres") }

pub fn cask_type_of(code: Str) -> Text { manager().get("/vessels/{code}").text_at("cask_type") }

// ## Movements

pub fn try_fill(date: Str, into: Str, litres: Int = 100, by: TestClient = manager()) -> Reply {
  by.post(
    "/fillings",
    json.object().text("date", date).text("into", into).int("litres", litres).finish(),
  )
}

pub fn fill(date: Str, into: Str, litres: Int = 100) -> Int {
  try_fill(date, into, litres).int_at("id")
}

pub fn try_transfer(date: Str, from: Str, into: Str, litres: Int, empties: Bool = false) -> Reply {
  body = json.object().put("date", date).put("from", from).put("into", into).put("litres", litres)
  manager().post("/transfers", body.put("empties", empties).finish())
}

pub fn transfer(date: Str, from: Str, into: Str, litres: Int, empties: Bool = false) -> Int {
  try_transfer(date, from, into, litres, empties).int_at("id")
}

// A vessel that a mixture or a recipe draws from.
pub data Source is Json { vessel: Text, litres: Litres, empties: Bool? }

pub fn source_of(vessel: Str, litres: Litres, empties: Bool? = none) -> Source {
  Source { vessel, litres, empties }
}

pub fn try_mix(date: Str, sources: [Source], into: Str) -> Reply {
  body = json.object().put("date", date).put("sources", sources).put("into", into)
  manager().post("/mixtures", body.finish())
}

pub fn try_withdraw(date: Str, from: Str, litres: Litres = 1, empties: Bool = false) -> Reply {
  body = json.object().put("date", date).put("from", from).put("litres", litres)
  manager().post("/withdrawals", (if empties { body.put("empties", true) } else { body }).finish())
}

pub fn void(id: Int) -> Reply { manager().post("/movements/{id}/void", "") }

// ## Seasonings

pub fn try_season(code: Str, cask_type: Str, by: TestClient = manager()) -> Reply {
  by.post("/vessels/{code}/seasonings", json.object().text("cask_type", cask_type).finish())
}

pub fn season(code: Str, cask_type: Str) { expect try_season(code, cask_type).status() == 201 }

pub data Listed is Json { id: Int, old_cask_type: Text, new_cask_type: Text }

pub fn seasonings_of(code: Str, query: Str = "") -> List<Listed> {
  json.decode<List<Listed>>(manager().get("/vessels/{code}/seasonings?{query}").json_at("items"))
}

pub fn changes_of(code: Str) -> List<Text> {
  seasonings_of(code).map(each => "{each.old_cask_type} to {each.new_cask_type}")
}

// ## Amendments

pub fn amend_vessel(
  code: Str,
  made: Made,
  reason: Str = "misread",
  by: TestClient = manager(),
) -> Reply {
  by.post("/vessels/{code}/amendments", made.body().put("reason", reason).finish())
}

pub fn amend_date(
  id: Int,
  date: Str,
  reason: Str = "misread",
  by: TestClient = manager(),
) -> Reply {
  body = json.object().text("date", date).text("reason", reason).finish()
  by.post("/movements/{id}/amendments", body)
}

pub fn amend_seasoning(id: Int, field: Str, cask_type: Str, by: TestClient = manager()) -> Reply {
  body = json.object().text(field, cask_type).text("reason", "misread").finish()
  by.post("/seasonings/{id}/amendments", body)
}

// ## Contents and recipes

pub fn contents_of(vessel: Str, query: Str = "") -> Reply {
  manager().get("/vessels/{vessel}/contents?{query}")
}

pub data Move is Json { date: Text, made: format.Flat<Made>, sources: List<Text>? }

pub fn move_to(made: Made, date: Str, sources: List<Text>? = none) -> Move {
  Move { date, made: format.Flat(made), sources }
}

// It takes `litres` from each vessel. `moves` and `rest_days` are only sent if they're given.
pub fn recipe_of(
  vessels: [Str],
  age: Int? = none,
  final_cask: Text? = none,
  on: Str = "2027-06-01",
  moves: List<Move>? = none,
  rest_days: Int? = none,
  litres: Litres = 50,
) -> Text {
  var body = json.object().put("name", "Spring release").put("bottling_on", on)
  body = body.put("age", age).put("final_cask", final_cask)
  body = body.put("sources", vessels.map(vessel => source_of(vessel, litres)))
  if moves is some(planned) { body = body.put("moves", planned) }
  if rest_days is some(days) { body = body.put("rest_days", days) }
  body.finish()
}

pub fn propose(recipe: Str) -> Int { manager().post("/recipes", recipe).int_at("id") }

pub fn assessment_of(id: Int, query: Str = "") -> Reply {
  manager().get("/recipes/{id}/assessment?{query}")
}

pub fn assessed(recipe: Str) -> Reply { assessment_of(propose(recipe)) }

// ## Reading replies

pub fn refusal(reply: Reply) -> (Int, Text) { (reply.status(), reply.text_at("code")) }

pub fn out_of_order_in(reply: Reply) -> Text {
  expect refusal(reply) == (409, "out_of_order")
  reply.text_at("vessel")
}

pub fn supportable_in(reply: Reply) -> (Int, Text?)? {
  label = try json.decode<Label?>(reply.json_at("supportable"))
  (label.age else 0, label.final_cask)
}

pub fn holdup_in(reply: Reply, at: Int) -> (Text, Text, Int) {
  path = "held_back_by.{at}"
  (
    reply.text_at("{path}.claim"),
    reply.text_at("{path}.reason"),
    reply.int_at("{path}.component.filling"),
  )
}

// The reasons that it's held back for, and its earliest date.
pub fn verdict_in(reply: Reply) -> (List<Text>, Text?) {
  reasons = List.filled_by(reply.int_at("held_back_by.size"), at => holdup_in(reply, at).1)
  expect reply.json_at("qualifies") == "{reasons.is_empty()}"
  (reasons, json.decode<Text?>(reply.json_at("earliest_date")))
}

pub fn wood_time_in(reply: Reply, component: Str = "youngest") -> (Int, Int) {
  (reply.int_at("{component}.days_in_wood"), reply.int_at("{component}.finish_days"))
}

// ## Looking in the database

// All that's saved, apart from the replies that are kept for retries.
pub fn all_rows() -> List<List<Text?>> {
  test_db.rows("""
    select t::text from account t union select t::text from labeling_rule t
    union select t::text from cask_type t union select t::text from vessel t
    union select t::text from movement t union select t::text from entry t
    union select t::text from seasoning t union select t::text from amendment t
    union select t::text from recipe t union select t::text from recipe_source t
    union select t::text from recipe_move t order by 1
    """)
}

// The movements that are read to say what a vessel holds.
pub fn loaded_for(code: vessels.Code) -> List<Int> {
  with db.Pool = db.new_pool(), db.Db = test_db.of_scene() {
    db.snapshot(tx => {
      vessel = vessels.find(edit tx, code)
      loading.load(edit tx, [vessel]).pours.map(pour => pour.movement)
    })
  }
}

// ## Setting the scene

pub fn with_server(scene: fn()) { run_scene(database.Migrations.steps, [], scene) }

// It has the casks BUTT, HOGSHEAD and BARREL, the steel TANK and the glass JAR, all unused.
pub fn with_distillery(scene: fn()) {
  with_server(() => {
    add_cask_type("sherry", 180)
    add_cask_type("bourbon", 90)
    register([
      ("BUTT", sherry),
      ("HOGSHEAD", sherry),
      ("BARREL", bourbon),
      ("TANK", steel),
      ("JAR", glass),
    ])
    scene()
  })
}

// The same, but it begins on another date.
pub fn with_distillery_on(date: Str, scene: fn()) {
  with_distillery(() => {
    move_clock(day * time.days_between(dates.date("2027-03-01"), dates.date(date)))
    scene()
  })
}

// B, C and U are bourbon casks, and T is steel. C has been emptied, and U has never been used.
pub fn with_emptied_cask(scene: fn()) {
  with_distillery_on("2027-01-08", () => {
    register([("B", bourbon), ("C", bourbon), ("U", bourbon), ("T", steel)])
    expect fill("2010-01-01", "C", 200) == 1
    expect fill("2015-03-01", "B", 200) == 2
    expect try_withdraw("2026-06-01", "C", 150, empties: true).int_at("id") == 3
    scene()
  })
}

// C held bourbon whisky from 2010, which is all in T, and has since been seasoned as port. U is
// steel too.
pub fn with_port_cask(scene: fn()) {
  with_distillery_on("2027-01-08", () => {
    add_cask_type("port", 180)
    register([("C", bourbon), ("T", steel), ("U", steel)])
    _ = (fill("2010-01-01", "C", 200), transfer("2026-06-01", "C", "T", 200))
    season("C", "port")
    scene()
  })
}

// Time passes quickest while the server is off.
pub fn let_pass(time: Duration) {
  kill()
  wait(time)
  start([])
}
