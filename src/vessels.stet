// The routes for casks, tanks and other vessels.
import error
import json { Json }
import sql { Row }
import time { Date }
import server/db { Page, Tx }
import server/http { Created, SignedIn }
import server/owned
import server/row_ids { Id }
import server/verbs { Verbs }
import ./access { Account, Vessels, Warehouse }
import ./journey { Material }
import ./refusals { about_vessel }
import ./rules { CaskTypeName }
import ./stock { Held, Stock }

pub fn add_routes(edit router: http.Router<Account>) {
  router.change("POST /vessels", register)
  router.change("PUT /vessels/:code", correct)
  router.read("GET /vessels", list)
  router.query("GET /vessels/:code", show)
}

const code_characters = ascii_set_where(c => c is 'A'..='Z' | 'a'..='z' | '0'..='9' | '-' | '_')

pub type Code = Text where 1 <= it.size <= 64 and it.bytes.all(c => code_characters.has(c))

pub type MadeOf = wood | steel | glass
pub MadeOf is Json
pub MadeOf is Row

pub data Vessel {
  code: Id<Vessels>,
  material: MadeOf,
  cask_type: Text?,
  litres: Held,
  lot: Int,
  last_moved_on: Date?,
}

pub Vessel is Json { writes_null = true }
pub Vessel is Row

pub fn Vessel.stock(self) -> Stock {
  Stock { litres: @litres, lot: @lot, moved_on: @last_moved_on }
}

// Given `=` in place of `between`, Postgres may look for a vessel's latest entry by scanning back
// through those of every vessel.
fn with_stock() -> sql.Rows<Vessel> {
  """
    select code, material, cask_type, coalesce(latest.balance, 0) as litres,
      coalesce(latest.lot, 0) as lot, latest.date as last_moved_on
    from {access.vessels()} left join lateral (
      select balance, lot, date from {access.entries()}
      join {access.movements()} on movement.id = entry.movement_id
      where entry.vessel between vessel.code and vessel.code
      order by entry.vessel desc, movement_id desc limit 1) latest on true
    """
}

pub fn find(edit tx: Tx, code: Code) -> Vessel {
  error.found(tx.one<Vessel>("select * from {with_stock()} where code = {code}"))
}

// Returns the vessels that a request names, in the same order. It may only name each once.
pub fn find_all(edit tx: Tx, codes: [Code]) -> List<Vessel> {
  rows = tx.all<Vessel>("select * from {with_stock()} where code = any({codes})")
  by_code = Map.of(rows, vessel => (vessel.code.value, vessel))

  var seen = Set<Text>(), found = List<Vessel>()
  for code in codes {
    if seen.has(code) { fail named_twice(code) }
    seen.add(code)
    found.push(
      by_code.get(code) else fail about_vessel(
        code,
        error.bad_request("no vessel has that code", code: "unknown_vessel"),
      )
    )
  }

  found
}

pub fn named_twice(code: Str) -> error.Error {
  about_vessel(code, error.bad_request("a vessel is named twice", code: "repeated_vessel"))
}

data NewVessel is Json { code: Code, material: MadeOf, cask_type: CaskTypeName? }

pub fn check_material(edit tx: Tx, material: MadeOf, cask_type: CaskTypeName?) {
  error.check(
    (material == :wood) == (cask_type is not none),
    "a vessel has a cask type if it's wood, and not otherwise",
    code: "cask_type_mismatch",
  )

  if cask_type is some(name) { rules.check_cask_type(edit tx, "cask_type", name) }
}

// For a pair that has passed `check_material`.
pub fn material_of(material: MadeOf, cask_type: Text?) -> Material {
  match material {
    :wood => :wood(cask_type else panic("each cask has a type"))
    :steel => :steel
    :glass => :glass
  }
}

fn register(staff: Warehouse, edit tx: Tx, new: NewVessel) -> Created<Vessel> {
  check_material(edit tx, new.material, new.cask_type)
  added = tx.execute_and_count("""
    insert into {access.writable_vessels(staff)} (code, material, cask_type)
    values ({new.code}, {new.material}, {new.cask_type})
    on conflict do nothing
    """)

  if added == 0 {
    fail error.conflict("another vessel has that code", code: "code_taken")
  }

  Created(find(edit tx, new.code))
}

data Correction is Json { material: MadeOf, cask_type: CaskTypeName? }

// Changing a vessel that has held whisky would change the past of all that whisky, so that takes a
// manager's amendment. spells.stet says what `last_replaced_seasoning` is for.
fn correct(staff: Warehouse, edit tx: Tx, code: Code, new: Correction) {
  if find(edit tx, code).last_moved_on is not none {
    fail about_vessel(code, error.conflict("the vessel has been used", code: "vessel_used"))
  }

  check_material(edit tx, new.material, new.cask_type)
  tx.must_change("""
    update {access.writable_vessels(staff)} set material = {new.material}, cask_type = {new.cask_type},
      last_replaced_seasoning = coalesce(last_seasoning, 0)
    where code = {code}
    """)
}

fn list(_: SignedIn<Account>, paging: owned.Wanted<100>) -> Page<Vessel> {
  db.page<Vessel>(with_stock(), "code", paging.page())
}

fn show(_: SignedIn<Account>, edit tx: Tx, code: Code) -> Vessel { find(edit tx, code) }
