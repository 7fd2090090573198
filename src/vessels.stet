// The routes for casks, tanks and other vessels.
import error
import json { Json }
import sql { Row }
import server/db { Page, Tx }
import server/http { Created, SignedIn }
import server/owned
import server/row_ids { Id }
import server/verbs { Verbs }
import ./access { Vessels, Warehouse }
import ./rules { CaskTypeName }

pub fn add_routes(edit router: http.Router<Text>) {
  router.change("POST /vessels", register)
  router.read("GET /vessels", list)
  router.read("GET /vessels/:code", show)
}

const code_characters = ascii_set_where(c => c is 'A'..='Z' | 'a'..='z' | '0'..='9' | '-' | '_')

pub type Code = Text where 1 <= it.size <= 64 and it.bytes.all(c => code_characters.has(c))

pub type MadeOf = wood | steel | glass
pub MadeOf is Json
pub MadeOf is Row

pub data Vessel { code: Id<Vessels>, material: MadeOf, cask_type: Text? }
pub Vessel is Json { writes_null = true }
pub Vessel is Row

data NewVessel is Json { code: Code, material: MadeOf, cask_type: CaskTypeName? }

fn check_material(edit tx: Tx, material: MadeOf, cask_type: CaskTypeName?) {
  error.check(
    (material == :wood) == (cask_type is not none),
    "a vessel has a cask type if it's wood, and not otherwise",
    code: "cask_type_mismatch",
  )

  if cask_type is some(name) { rules.check_cask_type(edit tx, "cask_type", name) }
}

fn register(staff: Warehouse, edit tx: Tx, new: NewVessel) -> Created<Vessel> {
  check_material(edit tx, new.material, new.cask_type)
  added = tx.execute_one<Vessel>("""
    insert into {access.writable_vessels(staff)} (code, material, cask_type)
    values ({new.code}, {new.material}, {new.cask_type})
    on conflict do nothing returning *
    """)

  Created(added else fail error.conflict("another vessel has that code", code: "code_taken"))
}

fn list(_: SignedIn<Text>, paging: owned.Wanted<100>) -> Page<Vessel> {
  db.page<Vessel>(access.vessels(), "code", paging.page())
}

fn show(_: SignedIn<Text>, code: Code) -> Vessel {
  error.found(db.one<Vessel>("select * from {access.vessels()} where code = {code}"))
}
