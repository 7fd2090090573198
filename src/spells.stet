// A cask's type over time.
//
// A *spell* is a time for which a cask had one type. Each seasoning ends one spell and begins the
// next, so a cask that has had two has three spells:
//
//     bourbon  | seasoning 1 |  port  | seasoning 2 |  sherry
//
// Spells have no table. A spell's type is saved at each of its ends: as `now_cask_type` of the
// seasoning that began it, and as `was_cask_type` of the one that ended it. The last spell hasn't
// ended, and its type is the vessel's own `cask_type`.
//
// Whisky has the type of the spell that it was poured in, whenever it's drawn. A seasoning has no
// date, so it's placed among its cask's movements by `after_movement`. A pour is in the spell that
// the first seasoning after it ended, or in the last spell if there's none.
//
// Two things give a cask a fresh start:
// - An amendment to the whole vessel says what it has always been, so no seasoning from before it
//   counts for anything. Every query here leaves those out, by `since_amendment`.
// - A correction (`PUT`) replaces the seasonings up to the vessel's `last_replaced_seasoning`. Only
//   `listed` has to leave those out. A vessel is only corrected while none of its movements count,
//   so each pour that counts is later than all of them, and can't be in a spell that they ended.
import error
import json { Json }
import sql { Row }
import server/db { Tx }
import server/row
import ./access { Manager, Warehouse }
import ./refusals { about_vessel }
import ./vessels { Code, MadeOf, Vessel }

// No seasoning began a cask's first spell, or has ended its last.
pub data Spell { vessel: Code, cask_type: Text, began_by: Int?, ended_by: Int? }

// The spell that a seasoning ended, or the one that it began.
pub type Side = earlier | later

// Returns the side of `seasoning` that a spell next to it is on, given what ended that spell.
pub fn side_of(seasoning: Int, ended_by: Int?) -> Side {
  if ended_by == seasoning { :earlier } else { :later }
}

// ## Reading spells

// Whether `seasoning` came after the last amendment to the whole of `vessel`.
const since_amendment: Sql = "seasoning.after_amendment = coalesce(vessel.last_amendment, 0)"

// Whether `seasoning` came after `entry`, which is of the same cask.
const after_entry: Sql = "seasoning.after_movement >= entry.movement_id"

pub data Seasoning {
  id: Int,
  old_cask_type: Text,
  new_cask_type: Text,
  recorded_by: Int,
  recorded_at: Moment,
}

pub Seasoning is Json
pub Seasoning is Row

// A vessel's seasonings since it was last amended or corrected as a whole.
pub fn listed(code: Str) -> sql.Rows<Seasoning> {
  """
    select id, was_cask_type as old_cask_type, now_cask_type as new_cask_type, recorded_by, recorded_at
    from {access.seasonings()} join {access.vessels()} on vessel.code = seasoning.vessel
    where vessel.code = {code} and {since_amendment} and id > last_replaced_seasoning
    """
}

// Fails with 404 unless the seasoning is listed.
pub fn beside(edit tx: Tx, id: Int, side: Side) -> Spell {
  vessel = error.found(tx.one<Code>("select vessel from {access.seasonings()} where id = {id}"))
  all = listed(vessel)
  own = error.found(tx.one<Seasoning>("select * from {all} where id = {id}"))
  match side {
    :earlier => {
      began_by = tx.one<Int>("select id from {all} where id < {id} order by id desc limit 1")
      Spell { vessel, cask_type: own.old_cask_type, began_by, ended_by: id }
    }
    :later => {
      ended_by = tx.one<Int>("select id from {all} where id > {id} order by id limit 1")
      Spell { vessel, cask_type: own.new_cask_type, began_by: id, ended_by }
    }
  }
}

pub data EntryWithMaterial is Row {
  movement_id: Int,
  vessel: Text,
  lot: Int,
  is_pour: Bool,
  material: MadeOf,
  cask_type: Text?,
  ended_by: Int?,
}

// The entries that count, each with its vessel's material and the spell that it's in. That's given
// by its type, and by the seasoning that ended it. The test of `last_seasoning` only saves a
// lookup.
pub fn entries_with_material() -> sql.Rows<EntryWithMaterial> {
  """
    select entry.movement_id, entry.vessel, entry.lot, is_pour, material,
      coalesce(ended.was_cask_type, vessel.cask_type) as cask_type, ended.id as ended_by
    from {access.entries()} join {access.vessels()} on vessel.code = entry.vessel
    left join lateral (
      select id, was_cask_type from {access.seasonings()}
      where vessel.last_seasoning is not null and seasoning.vessel = vessel.code
        and {since_amendment} and {after_entry}
      order by after_movement, seasoning.id limit 1) ended on true
    """
}

// Returns the types that a cask has held whisky under, apart from the one that it has now, oldest
// first.
pub fn earlier_types(edit tx: Tx, cask: Vessel) -> List<Text> {
  tx.all<Text>("""
    select cask_type from {entries_with_material()} own
    where own.vessel = {cask.code} and is_pour and cask_type <> {cask.cask_type}
    group by cask_type order by min(movement_id)
    """)
}

// ## Saving spells

// Records a seasoning, which ends an empty cask's last spell and begins another.
pub fn begin(staff: Warehouse, edit tx: Tx, code: Code, old_type: Str, new_type: Str) {
  // It's placed after the cask's latest movement. To keep a cask's seasonings in order, it's also
  // no earlier than the last of them, whose movement may have been voided. The database holds it to
  // that even if a correction has replaced that seasoning, so this can't use `listed`.
  id = row.required(tx.execute_one<Int>("""
    insert into {access.writable_seasonings(staff)}
      (vessel, after_movement, after_amendment, was_cask_type, now_cask_type, recorded_by)
    values ({code},
      greatest(0,
        (select max(entry.movement_id) from {access.entries()} where entry.vessel = {code}),
        (select seasoning.after_movement from {access.seasonings()}
          join {access.vessels()} on vessel.last_seasoning = seasoning.id
          where vessel.code = {code} and {since_amendment})),
      (select coalesce(vessel.last_amendment, 0) from {access.vessels()} where vessel.code = {code}),
      {old_type}, {new_type}, {staff.account_id})
    returning id
    """))

  tx.must_change("""
    update {access.writable_vessels(staff)} set cask_type = {new_type}, last_seasoning = {id}
    where code = {code}
    """)
}

// Changes a spell's type at both of its ends, as this amendment says.
pub fn set_type(manager: Manager, edit tx: Tx, spell: Spell, cask_type: Str, amendment: Int) {
  amendable = access.amendable_seasonings(manager)
  if spell.began_by is some(id) {
    tx.must_change("""
      update {amendable} set now_cask_type = {cask_type}, last_amendment = {amendment} where id = {id}
      """)
  }

  if spell.ended_by is some(id) {
    tx.must_change("""
      update {amendable} set was_cask_type = {cask_type}, last_amendment = {amendment} where id = {id}
      """)
  } else {
    tx.must_change("""
      update {access.amendable_vessels(manager)} set cask_type = {cask_type} where code = {spell.vessel}
      """)
  }
}

// ## Keeping whisky to one type
// A cask's type can't change while it holds whisky. So all the pours of a lot have one type, which
// tracing relies on, and the cask has that type for as long as it holds the lot.

// Fails if voiding the movement would put whisky back in a cask that now has another type.
pub fn check_void(edit tx: Tx, movement_id: Int) {
  code = tx.one<Text>("""
    select code from {access.entries()} join {access.vessels()} on code = entry.vessel
    where entry.movement_id = {movement_id} and vessel.cask_type <> (
      select own.cask_type from {entries_with_material()} own
      where own.vessel = entry.vessel and own.lot = entry.lot and own.is_pour limit 1)
    order by code limit 1
    """)
    else return

  fail reseasoned(code, "the cask has since been given another type")
}

// Some of a lot, and the seasoning that ended the spell that it's in.
data Part is Row { lot: Int, ended_by: Int? }

// Fails if the spell can't be given another type, because it has just a part of some lot. That
// takes a void, which put the lot back in the cask after a seasoning. If the cask still holds it,
// it has a part in the last spell.
pub fn check_whole_lots(edit tx: Tx, spell: Spell) {
  cask = vessels.find(edit tx, spell.vessel)
  var parts = pours_at_ends(edit tx, spell)
  if cask.litres > 0 { parts.push(Part { lot: cask.lot, ended_by: none }) }

  lots_inside = parts.filter(part => part.ended_by == spell.ended_by).map(part => part.lot)
  if parts.any(part => part.ended_by != spell.ended_by and lots_inside.has(part.lot)) {
    fail reseasoned(spell.vessel, "the cask would change its type while it held whisky")
  }
}

// Returns the nearest pour on each side of each end of the spell. A lot's pours follow one another,
// so these are enough to show any lot that crosses an end, however many pours the cask has had.
fn pours_at_ends(edit tx: Tx, spell: Spell) -> List<Part> {
  entries = access.entries()
  tx.all<Part>("""
    select placed.* from {access.seasonings()},
      lateral (
        (select movement_id from {entries}
          where entry.vessel = {spell.vessel} and is_pour and {after_entry}
          order by movement_id desc limit 1)
        union all
        (select movement_id from {entries}
          where entry.vessel = {spell.vessel} and is_pour and not ({after_entry})
          order by movement_id limit 1)) nearest,
      lateral (select lot, ended_by from {entries_with_material()} own
        where own.movement_id = nearest.movement_id and own.vessel = {spell.vessel} offset 0) placed
    where seasoning.id in ({spell.began_by}, {spell.ended_by})
    """)
}

// Fails if the cask has a seasoning, so that no one type is right for all its whisky.
pub fn check_one_type(edit tx: Tx, code: Code) {
  if tx.one<Int>("select id from {listed(code)} limit 1") is not none {
    fail reseasoned(code, "the cask has been re-seasoned, so amend one of its seasonings")
  }
}

fn reseasoned(code: Str, why: error.Sentence) -> error.Error {
  about_vessel(code, error.conflict(why, code: "reseasoned"))
}
