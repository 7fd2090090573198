// Who is calling, and which tables they may change. Everyone who is signed in works for the one
// distillery, and may read all of its records.

import error
import json { Json }
import keys
import sql { Row }
import server/auth
import server/http { SignedIn, Staff }
import server/row_ids
import server/tables
import server/verbs

// ## Callers

// The library knows a role by its number, and calls the last of these staff.
pub type Role = blender | warehouse | manager
pub Role is Json
pub Role is Row

// Warehouse staff, or a manager.
pub type Warehouse = verbs.HasRole<Text, 1>

// A blender, or a manager.
pub check Blender { pub account_id: Int }

pub Blender is verbs.Caller<Text> {
  checks = ["not warehouse"]

  fn admit(take by: SignedIn<Text>, _: (), edit _tx: verbs.NoDatabase) -> Blender {
    if by.role == Int(Role.warehouse) { fail error.forbidden("that's for blenders") }
    Blender { account_id: account_id(by) }
  }
}

// The first migration adds this account, which is a manager's.
pub const admin_id = 1

data TokenOwner is Row { id: Int, role: Role }

// The admin's token is a setting. Every other is stored, as its hash.
pub fn sign_in(request: http.SignInRequest, admin_token: keys.Key) -> auth.SignIn<Text> {
  proof = auth.verify_key("ADMIN_TOKEN", request.bearer(), admin_token) catch e {
    return auth.key_unavailable(e)
  }

  if proof is not none {
    return auth.by_proof_lookup(proof, _ => :found("{admin_id}", Int(Role.manager)))
  }

  auth.by_hash(request.bearer(), hash => {
    owner = Accounts.whole().find_by_token<TokenOwner>("token_hash", hash) else return :unknown
    :found("{owner.id}", Int(owner.role))
  })
}

pub fn account_id(caller: SignedIn<Text>) -> Int {
  caller.id.to_int() else panic("sign_in gives an account's number")
}

// ## Tables

pub type Accounts {}

Accounts is tables.OfMember {
  name = "account"
  member_column = "id"
}

pub fn accounts_for_staff(staff: Staff<Text>) -> sql.Writable<Accounts, sql.Everyone> {
  Accounts.whole().for_staff(staff)
}

pub type LabelingRule {}
LabelingRule is tables.Shared { name = "labeling_rule" }

pub fn labeling_rule() -> sql.Rows<LabelingRule> { LabelingRule.rows().read_only() }

pub fn writable_labeling_rule(_: Staff<Text>) -> sql.Writable<LabelingRule, sql.Everyone> {
  LabelingRule.rows()
}

pub type CaskTypes {}
CaskTypes is tables.Shared { name = "cask_type" }

pub fn cask_types() -> sql.Rows<CaskTypes> { CaskTypes.rows().read_only() }

pub fn writable_cask_types(_: Staff<Text>) -> sql.Writable<CaskTypes, sql.Everyone> {
  CaskTypes.rows()
}

pub type Vessels {}

Vessels is tables.Shared {
  name = "vessel"
  fixed = ["code"]
}

pub Vessels is row_ids.Table {
  fn column() -> row_ids.Column { Vessels.whole().ids_in("code") }
}

pub fn vessels() -> sql.Rows<Vessels> { Vessels.rows().read_only() }

pub fn writable_vessels(_: Warehouse) -> sql.Writable<Vessels, sql.Everyone> { Vessels.rows() }

pub type Movements {}
Movements is tables.Shared { name = "movement" }

pub fn movements() -> sql.Rows<Movements> { Movements.rows().read_only() }

pub fn writable_movements(_: Warehouse) -> sql.Writable<Movements, sql.Everyone> {
  Movements.rows()
}

pub type Entries {}
Entries is tables.Shared { name = "entry" }

// The entries that count, which are those of movements that haven't been voided.
pub fn entries() -> sql.Rows<Entries> { Entries.rows().where("not is_void").read_only() }

pub fn entries_with_voided() -> sql.Rows<Entries> { Entries.rows().read_only() }

pub fn writable_entries(_: Warehouse) -> sql.Writable<Entries, sql.Everyone> { Entries.rows() }

pub type Recipes {}
Recipes is tables.Shared { name = "recipe" }

pub fn recipes() -> sql.Rows<Recipes> { Recipes.rows().read_only() }

pub fn writable_recipes(_: Blender) -> sql.Writable<Recipes, sql.Everyone> { Recipes.rows() }

pub type RecipeSources {}
RecipeSources is tables.Shared { name = "recipe_source" }

pub fn recipe_sources() -> sql.Rows<RecipeSources> { RecipeSources.rows().read_only() }

pub fn writable_recipe_sources(_: Blender) -> sql.Writable<RecipeSources, sql.Everyone> {
  RecipeSources.rows()
}
