// Managers add and list accounts, and hand out their tokens.
import error
import json { Json }
import sql { Row }
import server/auth
import server/db { Page, Tx }
import server/http { Created }
import server/owned
import server/row
import server/verbs { Verbs }
import ./access { Account, Manager, ReadingManager, Role }

pub fn add_routes(edit router: http.Router<Account>) {
  router.change("POST /accounts", add_account)
  router.read("GET /accounts", list)

  // A token is never stored, so a retry can't be sent the same one. It gets a new one.
  router.change("POST /accounts/:id/token", replace_token, key: :ignored)
}

type Name = Text where 1 <= it.char_count() <= 100

data NewAccount is Json { name: Name, role: Role }
data Added is Json, Row { id: Int }

fn add_account(manager: Manager, edit tx: Tx, new: NewAccount) -> Created<Added> {
  Created(row.required(tx.execute_one<Added>("""
    insert into {access.writable_accounts(manager)} (name, role) values ({new.name}, {new.role})
    returning *
    """)))
}

data Listed is Json, Row { id: Int, name: Text, role: Role }

// Oldest first.
fn list(manager: ReadingManager, paging: owned.Wanted<100>) -> Page<Listed> {
  db.page<Listed>(access.accounts(manager), "id", paging.page())
}

// The account's last token stops working. `must_change` fails with 404 if no row matches.
fn replace_token(manager: Manager, edit tx: Tx, id: Int) -> http.Response {
  if id == access.admin_id {
    fail error.conflict(
      "that account's token is the setting ADMIN_TOKEN",
      code: "token_is_a_setting",
    )
  }

  access.wait_for_token(manager, edit tx, id)
  token = auth.new_token()
  tx.must_change(
    "update {access.writable_accounts(manager)} set token_hash = {token.hash} where id = {id}"
  )
  http.json_with_token(201, "token", token)
}
