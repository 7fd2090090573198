// The record of movements. A movement has an entry for each vessel that it touches, which says what
// the vessel held afterward, so a vessel's stock is just its latest entry.
import error
import json { Json }
import sql { Row }
import time { Date }
import server/db { Tx }
import server/row
import ./access { Warehouse }
import ./refusals { about_vessel }
import ./spells
import ./stock { Held, Moved, Refusal }
import ./vessels { Code, Vessel }

pub type Kind = filling | transfer | mixture | withdrawal
pub Kind is Json
pub Kind is Row

// A filling has no draws, and a withdrawal goes into no vessel.
pub data NewMovement {
  kind: Kind,
  date: Date,
  note: Text?,
  draws: List<Draw> = [],
  into: Destination? = none,
}

pub data Draw { vessel: Code, litres: Held, empties: Bool }
pub data Destination { vessel: Code, litres: Moved }

pub data Entry {
  movement_id: Int,
  vessel: Text,
  lot: Int,
  is_pour: Bool,
  litres: Held,
  written_off: Held,
  balance: Held,
}

pub Entry is Row

// The date in Scotland, which in summer changes an hour before it does in UTC.
pub fn today(edit tx: Tx) -> Date {
  row.required(tx.one<Date>("select (now() at time zone 'Europe/London')::date"))
}

pub fn check_date(edit tx: Tx, date: Date) {
  error.check(date.year >= 1900, "that date is before 1900", code: "bad_date")
  error.check(date <= today(edit tx), "that date hasn't come yet", code: "bad_date")
}

// Returns the new movement's id. Transactions are serializable, and this reads the vessels before
// it takes an id, so each vessel's movements have ids in the order that they took effect.
pub fn record(edit tx: Tx, staff: Warehouse, new: NewMovement) -> Int {
  check_date(edit tx, new.date)

  var codes: List<Code> = new.draws.map(draw => draw.vessel)
  if new.into is some(into) { codes.push(into.vessel) }
  touched = vessels.find_all(edit tx, codes)

  id = row.required(tx.execute_one<Int>("""
    insert into {access.writable_movements(staff)} (kind, date, note, recorded_by)
    values ({new.kind}, {new.date}, {new.note}, {staff.account_id})
    returning id
    """))

  _ = tx.insert_all(access.writable_entries(staff), entries_of(id, new, touched))
  id
}

// `touched` has the vessel of each draw, and then the one that's poured into.
fn entries_of(id: Int, new: NewMovement, touched: [Vessel]) -> List<Entry> {
  // Whisky that's still there mustn't drop out of the records. So a movement that takes any of a
  // vessel's whisky accounts for at least a tenth of what the vessel loses.
  claim if succeeds {
    every at, entry in result {
      entry.litres == 0 or touched[at].litres - entry.balance <= entry.litres * 10
    }
  }

  var entries = List<Entry>()
  for at, draw in new.draws { entries.push(draw_entry(id, touched[at], draw, new.date)) }
  if new.into is some(into) {
    entries.push(pour_entry(id, touched[new.draws.size], into.litres, new.date))
  }

  // This comes after every other refusal, for any of the vessels.
  for at, draw in new.draws {
    if touched[at].stock().is_large_write_off(draw.litres, draw.empties) {
      fail refused(draw.vessel, :large_write_off)
    }
  }

  entries
}

data Voided is Row { voided_by: Int? }

// Takes back a movement that was recorded by mistake. Later movements of its vessels were worked
// out from it, so they have to be voided first.
pub fn void(edit tx: Tx, staff: Warehouse, id: Int) {
  voided_by = error.found(
    tx.one<Voided>("select voided_by from {access.movements()} where id = {id}")
  ).voided_by
  if voided_by is not none { return }

  entries = access.entries()
  moved_since = tx.one<Text>("""
    select own.vessel from {entries} own
    where own.movement_id = {id} and exists (
      select 1 from {entries} later where later.vessel = own.vessel and later.movement_id > {id})
    order by own.vessel limit 1
    """)

  if moved_since is some(code) { fail refused(code, :out_of_order) }
  spells.check_void(edit tx, id)

  tx.execute("update {access.writable_entries(staff)} set is_void = true where movement_id = {id}")
  tx.must_change("""
    update {access.writable_movements(staff)} set voided_by = {staff.account_id}
    where id = {id}
    """)
}

fn draw_entry(movement_id: Int, vessel: Vessel, draw: Draw, date: Date) -> Entry {
  after = vessel.stock().after_draw(draw.litres, draw.empties, date) catch refusal {
    fail refused(vessel.code.value, refusal)
  }

  Entry {
    movement_id,
    vessel: vessel.code.value,
    lot: after.lot,
    is_pour: false,
    litres: draw.litres,
    written_off: vessel.litres - draw.litres - after.litres,
    balance: after.litres,
  }
}

fn pour_entry(movement_id: Int, vessel: Vessel, litres: Moved, date: Date) -> Entry {
  after = vessel.stock().after_pour(litres, date) catch refusal {
    fail refused(vessel.code.value, refusal)
  }

  Entry {
    movement_id,
    vessel: vessel.code.value,
    lot: after.lot,
    is_pour: true,
    litres,
    written_off: 0,
    balance: after.litres,
  }
}

pub fn refused(code: Str, refusal: Refusal) -> error.Error {
  about_vessel(code, match refusal {
    :out_of_order => error.conflict("the vessel has a later movement", code: "out_of_order")
    :not_enough =>
      error.conflict("the vessel is empty, or holds less than that", code: "not_enough")
    :large_write_off => error.conflict(
      "that would write off over nine tenths of the vessel, so record any loss as a withdrawal first",
      code: "large_write_off",
    )
  })
}
