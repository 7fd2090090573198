// A cask's type over time.
import error
import json { Json }
import sql { Row }
import server/db { Tx }
import server/row
import ./access { Manager, Warehouse }
import ./refusals { about_vessel }
import ./vessels { Code, MadeOf, Vessel }

// The time for which a cask had one type. No seasoning began its first, or has ended its last.
pub data Spell { vessel: Code, cask_type: Text, began_by: Int?, ended_by: Int? }

// The spell that a seasoning ended, or the one that it began.
pub type Side = earlier | later

// ## Reading spells

pub data Seasoning {
  id: Int,
  old_cask_type: Text,
  new_cask_type: Text,
  recorded_by: Int,
  recorded_at: Moment,
}

pub Seasoning is Json
pub Seasoning is Row

// A vessel's seasonings since it was last amended or corrected as a whole.
pub fn listed(code: Str) -> sql.Rows<Seasoning> {
  """
    select id, was_cask_type as old_cask_type, now_cask_type as new_cask_type, recorded_by, recorded_at
    from {access.seasonings()} join {access.vessels()} on vessel.code = seasoning.vessel
    where vessel.code = {code} and after_amendment = coalesce(vessel.last_amendment, 0)
      and id > last_replaced_seasoning
    """
}

// Fails with 404 unless the seasoning is listed.
pub fn beside(edit tx: Tx, id: Int, side: Side) -> Spell {
  vessel = error.found(tx.one<Code>("select vessel from {access.seasonings()} where id = {id}"))
  all = listed(vessel)
  own = error.found(tx.one<Seasoning>("select * from {all} where id = {id}"))
  match side {
    :earlier => {
      began_by = tx.one<Int>("select id from {all} where id < {id} order by id desc limit 1")
      Spell { vessel, cask_type: own.old_cask_type, began_by, ended_by: id }
    }
    :later => {
      ended_by = tx.one<Int>("select id from {all} where id > {id} order by id limit 1")
      Spell { vessel, cask_type: own.new_cask_type, began_by: id, ended_by }
    }
  }
}

pub data EntryWithMaterial is Row {
  movement_id: Int,
  vessel: Text,
  lot: Int,
  is_pour: Bool,
  material: MadeOf,
  cask_type: Text?,
}

// The entries that count, each with what its vessel was at the time. A cask had the type that its
// next seasoning ended, or if there's none, the one that it has now. An amendment to the whole
// vessel says what it has always been, so the seasonings before that are left out. It's a pour's
// type that its whisky has, and not a draw's.
pub fn entries_with_material() -> sql.Rows<EntryWithMaterial> {
  """
    select entry.movement_id, entry.vessel, entry.lot, is_pour, material,
      coalesce(ended.was_cask_type, vessel.cask_type) as cask_type
    from {access.entries()} join {access.vessels()} on vessel.code = entry.vessel
    left join lateral (
      select was_cask_type from {access.seasonings()}
      where vessel.last_seasoning is not null and seasoning.vessel = vessel.code
        and after_amendment = coalesce(vessel.last_amendment, 0)
        and after_movement >= entry.movement_id
      order by after_movement, seasoning.id limit 1) ended on true
    """
}

// Returns the types that a cask has held whisky under, apart from the one that it has now, oldest
// first.
pub fn earlier_types(edit tx: Tx, cask: Vessel) -> List<Text> {
  tx.all<Text>("""
    select cask_type from {entries_with_material()} own
    where own.vessel = {cask.code} and is_pour and cask_type <> {cask.cask_type}
    group by cask_type order by min(movement_id)
    """)
}

// ## Saving spells

// Records a seasoning, which ends an empty cask's last spell and begins another.
pub fn begin(staff: Warehouse, edit tx: Tx, code: Code, old_type: Str, new_type: Str) {
  // It's placed after the cask's latest movement, and no earlier than its last seasoning, whose
  // movement may have been voided.
  id = row.required(tx.execute_one<Int>("""
    insert into {access.writable_seasonings(staff)}
      (vessel, after_movement, after_amendment, was_cask_type, now_cask_type, recorded_by)
    values ({code},
      greatest(0,
        (select max(entry.movement_id) from {access.entries()} where entry.vessel = {code}),
        (select last.after_movement from {access.seasonings()} last
          join {access.vessels()} on vessel.last_seasoning = last.id
          where vessel.code = {code} and last.after_amendment = coalesce(vessel.last_amendment, 0))),
      (select coalesce(vessel.last_amendment, 0) from {access.vessels()} where vessel.code = {code}),
      {old_type}, {new_type}, {staff.account_id})
    returning id
    """))

  tx.must_change("""
    update {access.writable_vessels(staff)} set cask_type = {new_type}, last_seasoning = {id}
    where code = {code}
    """)
}

// A spell's type is saved at each of its ends. If it hasn't ended, it's the cask's own.
pub fn set_type(manager: Manager, edit tx: Tx, spell: Spell, cask_type: Str, amendment: Int) {
  amendable = access.amendable_seasonings(manager)
  if spell.began_by is some(id) {
    tx.must_change("""
      update {amendable} set now_cask_type = {cask_type}, last_amendment = {amendment} where id = {id}
      """)
  }

  if spell.ended_by is some(id) {
    tx.must_change("""
      update {amendable} set was_cask_type = {cask_type}, last_amendment = {amendment} where id = {id}
      """)
  } else {
    tx.must_change("""
      update {access.amendable_vessels(manager)} set cask_type = {cask_type} where code = {spell.vessel}
      """)
  }
}

// ## Keeping a full cask to one type
// A cask's type can't change while it holds whisky. So all the pours of a lot have one type, which
// tracing relies on, and the cask has that type for as long as it holds the lot.

// Fails if voiding the movement would put whisky back in a cask that now has another type.
pub fn check_void(edit tx: Tx, movement_id: Int) {
  code = tx.one<Text>("""
    select code from {access.entries()} join {access.vessels()} on code = entry.vessel
    where entry.movement_id = {movement_id} and vessel.cask_type <> (
      select own.cask_type from {entries_with_material()} own
      where own.vessel = entry.vessel and own.lot = entry.lot and own.is_pour limit 1)
    order by code limit 1
    """)
    else return

  fail reseasoned(code, "the cask has since been given another type")
}

// Fails if the spell can't be given another type, because it has just a part of some lot. That
// takes a void, which put the lot back in the cask after a seasoning. If the cask still holds it,
// it has a part in the last spell.
pub fn check_whole_lots(edit tx: Tx, spell: Spell) {
  cask = vessels.find(edit tx, spell.vessel)
  all = access.seasonings()
  split = tx.one<Int>("""
    select lot from (
      select lot,
        movement_id > coalesce((select after_movement from {all} where id = {spell.began_by}), 0)
          and coalesce(movement_id <= (select after_movement from {all} where id = {spell.ended_by}), true)
          as is_in_spell
      from {access.entries()} where vessel = {spell.vessel} and is_pour
      union all
      select {cask.lot}::bigint, {spell.ended_by is none} where {cask.litres > 0}) parts
    group by lot having bool_or(is_in_spell) and not bool_and(is_in_spell) limit 1
    """)

  if split is not none {
    fail reseasoned(spell.vessel, "the cask would change its type while it held whisky")
  }
}

// Fails if the cask has a seasoning, so that no one type is right for all its whisky.
pub fn check_one_type(edit tx: Tx, code: Code) {
  if tx.one<Int>("select id from {listed(code)} limit 1") is not none {
    fail reseasoned(code, "the cask has been re-seasoned, so amend one of its seasonings")
  }
}

fn reseasoned(code: Str, why: error.Sentence) -> error.Error {
  about_vessel(code, error.conflict(why, code: "reseasoned"))
}
