// Who is calling, and which tables they may change. Everyone who is signed in works for the one
// distillery, and may read all of its records apart from the accounts.

import error
import json { Json }
import keys
import sql { Row }
import server/auth
import server/db { Tx }
import server/http { SignedIn }
import server/row_ids
import server/tables
import server/verbs

// ## Callers

// The library knows a role by its number.
pub type Role = blender | warehouse | manager
pub Role is Json
pub Role is Row

// Who sent a request. The admin's token is a setting, and every other is stored, as its hash.
pub type Account { id: Int, token_hash: [u8; 32]? }

// The first migration adds this account, which is a manager's.
pub const admin_id = 1

data TokenOwner is Row { id: Int, role: Role }

pub fn sign_in(request: http.SignInRequest, admin_token: keys.Key) -> auth.SignIn<Account> {
  proof = auth.verify_key("ADMIN_TOKEN", request.bearer(), admin_token) catch e {
    return auth.key_unavailable(e)
  }

  if proof is not none {
    admin = Account { id: admin_id, token_hash: none }
    return auth.by_proof_lookup_with_id(proof, _ => :found(admin, Int(Role.manager)), name_of)
  }

  auth.by_hash_with_id(request.bearer(), find_by_token, name_of)
}

fn find_by_token(take token_hash: [u8; 32]) -> auth.LookupResult<Account> {
  owner = Accounts.whole().find_by_token<TokenOwner>("token_hash", token_hash) else return :unknown
  :found(Account { id: owner.id, token_hash }, Int(owner.role))
}

fn name_of(account: Account) -> Text { "{account.id}" }

// A manager who only reads. A `Manager` locks its token, which a query isn't allowed to do.
pub check ReadingManager {}

pub ReadingManager is verbs.Caller<Account> {
  checks = []
  role = Int(Role.manager)
  may_write = false

  fn admit(take _: SignedIn<Account>, _: (), edit _: verbs.NoDatabase) -> ReadingManager {
    ReadingManager {}
  }
}

// ## Callers who write

// Returns the account's id if it still has the token that it signed in with, which then can't be
// replaced until the change has been saved.
fn Account.hold_token(self, edit tx: Tx) -> Int {
  token_hash = @token_hash else return @id
  is_read_only = tx.one<Bool>("""
    select current_setting('transaction_read_only')::boolean from pg_advisory_xact_lock_shared({@id})
    """)

  // A caller may also be admitted ahead of a large body, in a transaction that can neither lock a
  // row nor save anything. They're admitted again in the change's own.
  if is_read_only == true { return @id }

  // Without `for share`, this wouldn't see a replacement that it had just waited for.
  tx.one<Int>("select id from {Accounts.rows()} where token_hash = {token_hash} for share")
    else fail error.new(401, code: "token_replaced")
}

// Waits for the changes that hold an account's token, and makes later ones wait in turn. The row's
// own lock lets newcomers share it, so a busy account could keep its token from being replaced.
pub fn wait_for_token(_: Manager, edit tx: Tx, id: Int) {
  _ = tx.one<Text>("select pg_advisory_xact_lock(id)::text from {Accounts.rows()} where id = {id}")
}

pub check Manager { pub readonly account_id: Int }

pub Manager is verbs.Caller<Account> {
  checks = ["current token"]
  role = Int(Role.manager)

  fn admit(take by: SignedIn<Account>, _: (), edit tx: Tx) -> Manager {
    Manager { account_id: by.id.hold_token(edit tx) }
  }
}

// Warehouse staff, or a manager.
pub check Warehouse { pub readonly account_id: Int }

pub Warehouse is verbs.Caller<Account> {
  checks = ["current token"]
  role = Int(Role.warehouse)

  fn admit(take by: SignedIn<Account>, _: (), edit tx: Tx) -> Warehouse {
    Warehouse { account_id: by.id.hold_token(edit tx) }
  }
}

// A blender, or a manager.
pub check Blender { pub readonly account_id: Int }

pub Blender is verbs.Caller<Account> {
  checks = ["not warehouse", "current token"]

  fn admit(take by: SignedIn<Account>, _: (), edit tx: Tx) -> Blender {
    if by.role == Int(Role.warehouse) { fail error.forbidden("that's for blenders") }
    Blender { account_id: by.id.hold_token(edit tx) }
  }
}

// ## Tables

pub type Accounts {}
Accounts is tables.Shared { name = "account" }

pub fn accounts(_: ReadingManager) -> sql.Rows<Accounts> { Accounts.rows().read_only() }

pub fn writable_accounts(_: Manager) -> sql.Writable<Accounts, sql.Everyone> { Accounts.rows() }

pub type LabelingRule {}
LabelingRule is tables.Shared { name = "labeling_rule" }

pub fn labeling_rule() -> sql.Rows<LabelingRule> { LabelingRule.rows().read_only() }

pub fn writable_labeling_rule(_: Manager) -> sql.Writable<LabelingRule, sql.Everyone> {
  LabelingRule.rows()
}

pub type CaskTypes {}
CaskTypes is tables.Shared { name = "cask_type" }

pub fn cask_types() -> sql.Rows<CaskTypes> { CaskTypes.rows().read_only() }

pub fn writable_cask_types(_: Manager) -> sql.Writable<CaskTypes, sql.Everyone> { CaskTypes.rows() }

pub type Vessels {}

Vessels is tables.Shared {
  name = "vessel"
  fixed = ["code"]
}

pub Vessels is row_ids.Table {
  fn column() -> row_ids.Column { Vessels.whole().ids_in("code") }
}

pub fn vessels() -> sql.Rows<Vessels> { Vessels.rows().read_only() }

pub fn writable_vessels(_: Warehouse) -> sql.Writable<Vessels, sql.Everyone> { Vessels.rows() }

pub fn amendable_vessels(_: Manager) -> sql.Writable<Vessels, sql.Everyone> { Vessels.rows() }

pub type Seasonings {}
Seasonings is tables.Shared { name = "seasoning" }

pub fn seasonings() -> sql.Rows<Seasonings> { Seasonings.rows().read_only() }

pub fn writable_seasonings(_: Warehouse) -> sql.Writable<Seasonings, sql.Everyone> {
  Seasonings.rows()
}

pub fn amendable_seasonings(_: Manager) -> sql.Writable<Seasonings, sql.Everyone> {
  Seasonings.rows()
}

pub type Movements {}
Movements is tables.Shared { name = "movement" }

pub fn movements() -> sql.Rows<Movements> { Movements.rows().read_only() }

pub fn writable_movements(_: Warehouse) -> sql.Writable<Movements, sql.Everyone> {
  Movements.rows()
}

pub fn amendable_movements(_: Manager) -> sql.Writable<Movements, sql.Everyone> { Movements.rows() }

pub type Entries {}
Entries is tables.Shared { name = "entry" }

// The entries that count, which are those of movements that haven't been voided.
pub fn entries() -> sql.Rows<Entries> { Entries.rows().where("not is_void").read_only() }

pub fn entries_with_voided() -> sql.Rows<Entries> { Entries.rows().read_only() }

pub fn writable_entries(_: Warehouse) -> sql.Writable<Entries, sql.Everyone> { Entries.rows() }

pub type Amendments {}
Amendments is tables.Shared { name = "amendment" }

pub fn amendments() -> sql.Rows<Amendments> { Amendments.rows().read_only() }

pub fn writable_amendments(_: Manager) -> sql.Writable<Amendments, sql.Everyone> {
  Amendments.rows()
}

pub type Recipes {}
Recipes is tables.Shared { name = "recipe" }

pub fn recipes() -> sql.Rows<Recipes> { Recipes.rows().read_only() }

pub fn writable_recipes(_: Blender) -> sql.Writable<Recipes, sql.Everyone> { Recipes.rows() }

pub type RecipeSources {}
RecipeSources is tables.Shared { name = "recipe_source" }

pub fn recipe_sources() -> sql.Rows<RecipeSources> { RecipeSources.rows().read_only() }

pub fn writable_recipe_sources(_: Blender) -> sql.Writable<RecipeSources, sql.Everyone> {
  RecipeSources.rows()
}

pub type RecipeMoves {}
RecipeMoves is tables.Shared { name = "recipe_move" }

pub fn recipe_moves() -> sql.Rows<RecipeMoves> { RecipeMoves.rows().read_only() }

pub fn writable_recipe_moves(_: Blender) -> sql.Writable<RecipeMoves, sql.Everyone> {
  RecipeMoves.rows()
}
