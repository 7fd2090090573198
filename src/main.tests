// These tests run the real server beside an empty database, on a simulated network and clock. Each
// begins on 2027-03-01.
import json
import keys { FakeKeys }
import server/db { Schema }
import server/scenarios { TestClient, anonymous, as_user }
import server/test_db

with scenarios

const admin_token: Str = "the admin's token for tests"

// The test database accepts any client, so its password is empty.
with Keys, KeyChecks =
  FakeKeys.with_keys([("DATABASE_URL", "".bytes), ("ADMIN_TOKEN", admin_token.bytes)])

fn with_server(scene: fn()) { test_db.run(main, database.Migrations.steps, scene) }

fn with_token(name: Str, token: Str) -> TestClient {
  as_user(name).with_header("authorization", "Bearer {token}")
}

fn manager() -> TestClient { with_token("admin", admin_token) }

fn hire(role: Role) -> TestClient {
  body = json.object().text("name", role.name).text("role", role.name).finish()
  id = manager().post("/accounts", body).int_at("id")
  with_token(role.name, manager().post("/accounts/{id}/token", "").text_at("token"))
}

// ## Accounts and rules

test "only managers hand out tokens, and a new token ends the last one" {
  with_server(() => {
    blender = hire(:blender)
    expect blender.post("/accounts/2/token", "").status() == 403
    expect manager().post("/accounts/2/token", "").status() == 201
    expect blender.post("/accounts/2/token", "").status() == 401
  })
}

test "only managers say how long a finish takes" {
  with_server(() => {
    finish = `{"finish_days":180}`
    expect anonymous().put("/cask-types/sherry", finish).status() == 401
    expect hire(:warehouse).put("/cask-types/sherry", finish).status() == 403
    expect manager().put("/cask-types/sherry", finish).status() == 204
    expect manager().put("/cask-types/Sherry", finish).status() == 404
    expect manager().put("/cask-types/sherry", `{"finish_days":0}`).status() == 400
  })
}
