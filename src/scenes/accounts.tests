// Accounts, and replacing their tokens.
import json
import keys
import tasks
import server/scenarios { anonymous, set_peer, wait }
import ./helpers {
  all_rows, cask_type_of, fill, glass, hire, manager, propose, recipe_of, season, seasonings_of,
  server_keys, source_of, steel, with_distillery, with_new_token, with_server,
}

with scenarios
with Keys, keys.KeyChecks = server_keys()

test "only managers hand out tokens, and a new token ends the last one" {
  with_server(() => {
    blender = hire(:blender)
    expect blender.post("/accounts/2/token", "").status() == 403
    expect manager().post("/accounts/2/token", "").status() == 201
    expect blender.post("/accounts/2/token", "").status() == 401
  })
}

test "only managers list the accounts, oldest first and with nothing of their tokens" {
  with_server(() => {
    added = manager().post("/accounts", `{"name":"second","role":"manager"}`)
    second = with_new_token("second", added.int_at("id"))
    third = with_new_token(
      "third",
      second.post("/accounts", `{"name":"third","role":"blender"}`).int_at("id"),
    )

    accounts = [
      `{"id":1,"name":"admin","role":"manager"}`,
      `{"id":2,"name":"second","role":"manager"}`,
      `{"id":3,"name":"third","role":"blender"}`,
    ]

    for client in [manager(), second] {
      expect client.get("/accounts").json_at("items") == "[{accounts.join(",")}]"
    }

    next = second.get("/accounts?limit=2").text_at("next")
    expect second.get("/accounts?after={next}").json_at("items") == "[{accounts[2]}]"

    expect [anonymous(), third, hire(:warehouse)].map(client => client.get("/accounts").status())
      == [401, 403, 403]
  })
}

test "a manager can't keep their access by replacing their token as it's taken away" {
  with_server(() => {
    var leaver = hire(:manager)
    set_peer("sql", :slow(10ms))
    for head_start in 0..8 {
      (_, kept) = tasks.all(
        () => leaver.post("/accounts/2/token", ""),
        () => {
          wait(5ms * head_start)
          with_new_token("leaver", 2)
        },
      )

      // An account has one token, so if the admin has it, the leaver has none.
      expect kept.get("/rules").status() == 200
      leaver = kept
    }
  })
}

test "an account can't keep its token by always having a change under way" {
  with_server(() => {
    busy = hire(:manager)
    set_peer("sql", :slow(10ms))
    (statuses, _) = tasks.all(
      () => tasks.map_index(40, at => {
        wait(10ms * at)
        busy.put("/rules/cask-types/type-{at}", `{"finish_days":1}`).status()
      }),
      () => {
        wait(200ms)
        with_new_token("next", 2)
      },
    )

    expect (statuses.first(), statuses.last()) == (204, 401)
  })
}

test "the first manager can't be given a token that would outlast ADMIN_TOKEN" {
  with_server(() => {
    reply = manager().post("/accounts/1/token", "")
    expect reply.status() == 409 and reply.text_at("code") == "token_is_a_setting"
  })
}

// ## Writing while a token is replaced

// Each route that writes.
type Write =
  | add_account
  | replace_token
  | set_minimum_age
  | set_cask_type
  | register
  | correct
  | fill
  | transfer
  | mix
  | withdraw
  | void
  | season
  | amend_date
  | amend_vessel
  | amend_seasoning
  | propose
  | delete_recipe

fn other_than(cask_type: Str) -> Text {
  if cask_type == "sherry" { "bourbon" } else { "sherry" }
}

// Returns the method, path and body of a request that has something new to save in each round.
fn Write.prepare(self, round: Int) -> (Text, Text, Text) {
  moved = json.object().put("date", "2020-01-01")
  amended = json.object().put("reason", "misread")
  match self {
    :add_account => ("POST", "/accounts", `{"name":"spare","role":"manager"}`)
    :replace_token => ("POST", "/accounts/3/token", "")
    :set_minimum_age =>
      ("PUT", "/rules/minimum-age", json.object().put("years", 4 + round).finish())
    :set_cask_type => ("PUT", "/rules/cask-types/type-{round}", `{"finish_days":1}`)
    :register => ("POST", "/vessels", steel.body().put("code", "V{round}").finish())
    :correct => ("PUT", "/vessels/BARREL", [steel, glass][round % 2].body().finish())
    :fill => ("POST", "/fillings", moved.put("into", "BUTT").put("litres", 1).finish())
    :transfer => {
      body = moved.put("from", "BUTT").put("into", "TANK").put("litres", 1)
      ("POST", "/transfers", body.finish())
    }
    :mix => {
      body = moved.put("sources", [source_of("BUTT", 1)]).put("into", "TANK")
      ("POST", "/mixtures", body.finish())
    }
    :withdraw => ("POST", "/withdrawals", moved.put("from", "BUTT").put("litres", 1).finish())
    :void => ("POST", "/movements/{fill("2020-01-01", "JAR")}/void", "")
    :season => {
      body = json.object().put("cask_type", other_than(cask_type_of("BARREL")))
      ("POST", "/vessels/BARREL/seasonings", body.finish())
    }
    :amend_date => {
      id = fill("{2010 + round}-01-01", "HOGSHEAD")
      ("POST", "/movements/{id}/amendments", amended.put("date", "{2010 + round}-01-02").finish())
    }
    :amend_vessel => {
      body = amended.put("material", "wood").put("cask_type", other_than(cask_type_of("BUTT")))
      ("POST", "/vessels/BUTT/amendments", body.finish())
    }
    :amend_seasoning => {
      body = amended.put("old_cask_type", other_than(seasonings_of("HOGSHEAD")[0].old_cask_type))
      ("POST", "/seasonings/1/amendments", body.finish())
    }
    :propose => ("POST", "/recipes", recipe_of(["BUTT"]))
    :delete_recipe => ("DELETE", "/recipes/{propose(recipe_of(["BUTT"]))}", "")
  }
}

test "once a token has been replaced, nothing more is saved with it" {
  write = each(Write.all)

  // A recipe's caller is also admitted ahead of its body, so it needs a longer head start to win.
  last_round = if write == :propose { 15 } else { 7 }
  with_distillery(() => {
    var leaver = hire(:manager)
    _ = (hire(:blender), fill("2020-01-01", "BUTT"))
    season("HOGSHEAD", "bourbon")
    set_peer("sql", :slow(10ms))
    for round in 0..=last_round {
      (method, path, body) = write.prepare(round)
      (reply, (next, saved)) = tasks.all(
        () => leaver.call(method, path, body),
        () => {
          wait(5ms * round)
          (with_new_token("leaver", 2), all_rows())
        },
      )

      expect all_rows() == saved
      expect reply.status() is 201 | 204 or (reply.status() == 401 and round < last_round)
      leaver = next
    }
  })
}
