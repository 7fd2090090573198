// The routes by which managers put an old record right. The record is changed in place, and nothing
// that's worked out from it is stored, so all that's read afterward is as if it had always been so.
import error
import json { Json }
import sql { Row }
import time { Date }
import server/db { Page, Tx }
import server/http { Created, SignedIn }
import server/owned
import server/row
import server/verbs { Verbs }
import ./access { Account, Manager }
import ./ledger
import ./refusals { about_vessel }
import ./rules { CaskTypeName }
import ./spells { Side }
import ./vessels { Code, MadeOf }

pub fn add_routes(edit router: http.Router<Account>) {
  router.change("POST /vessels/:code/amendments", amend_vessel)
  router.change("POST /seasonings/:id/amendments", amend_seasoning)
  router.change("POST /movements/:id/amendments", amend_date)
  router.read("GET /amendments", list)
}

// ## Amending

type Reason = Text where 1 <= it.char_count() <= 1000

data Amended is Json { id: Int }

fn no_change() -> error.Error {
  error.conflict("the record already says that", code: "no_change")
}

data VesselAmendment is Json { material: MadeOf, cask_type: CaskTypeName?, reason: Reason }

fn amend_vessel(
  manager: Manager,
  edit tx: Tx,
  code: Code,
  new: VesselAmendment,
) -> Created<Amended> {
  was = vessels.find(edit tx, code)
  vessels.check_material(edit tx, new.material, new.cask_type)
  if new.material == :wood { spells.check_one_type(edit tx, code) }
  if was.material == new.material and was.cask_type == new.cask_type {
    fail about_vessel(code, no_change())
  }

  earlier = spells.earlier_types(edit tx, was)
  id = row.required(tx.execute_one<Int>("""
    insert into {access.writable_amendments(manager)}
      (vessel, was_material, was_cask_type, earlier_cask_types, now_material, now_cask_type, reason,
        amended_by)
    values ({code}, {was.material}, {was.cask_type}, {earlier}::text[], {new.material},
      {new.cask_type}, {new.reason}, {manager.account_id})
    returning id
    """))

  tx.must_change("""
    update {access.amendable_vessels(manager)}
    set material = {new.material}, cask_type = {new.cask_type}, last_amendment = {id}
    where code = {code}
    """)

  Created(Amended { id })
}

// Like a seasoning, it takes any text for a type.
data SeasoningAmendment is Json { old_cask_type: Text?, new_cask_type: Text?, reason: Reason }

table field_for(side: Side) -> Str {
  :earlier => "old_cask_type"
  :later   => "new_cask_type"
}

fn amend_seasoning(
  manager: Manager,
  edit tx: Tx,
  id: Int,
  new: SeasoningAmendment,
) -> Created<Amended> {
  (side, cask_type): (Side, Text) = match (new.old_cask_type, new.new_cask_type) {
    (some(name), none) => (:earlier, name)
    (none, some(name)) => (:later, name)
    else => fail error.bad_request("give just one of old_cask_type and new_cask_type")
  }

  spell = spells.beside(edit tx, id, side)
  rules.check_cask_type(edit tx, field_for(side), cask_type)
  if spell.cask_type == cask_type { fail about_vessel(spell.vessel, no_change()) }
  spells.check_whole_lots(edit tx, spell)

  amendment = row.required(tx.execute_one<Int>("""
    insert into {access.writable_amendments(manager)}
      (vessel, seasoning_id, began_by, ended_by, was_cask_type, now_cask_type, reason, amended_by)
    values ({spell.vessel}, {id}, {spell.began_by}, {spell.ended_by}, {spell.cask_type}, {cask_type},
      {new.reason}, {manager.account_id})
    returning id
    """))

  spells.set_type(manager, edit tx, spell, cask_type, amendment)
  Created(Amended { id: amendment })
}

data DateAmendment is Json { date: Date, reason: Reason }
data Dated is Row { id: Int, date: Date, voided_by: Int? }

fn amend_date(manager: Manager, edit tx: Tx, id: Int, new: DateAmendment) -> Created<Amended> {
  was = error.found(tx.find<Dated>(access.movements(), id))
  ledger.check_date(edit tx, new.date)
  if was.voided_by is not none {
    fail error.conflict("that movement was voided", code: "voided")
  }

  if was.date == new.date { fail no_change() }
  check_order(edit tx, id, new.date)

  amendment = row.required(tx.execute_one<Int>("""
    insert into {access.writable_amendments(manager)}
      (movement_id, was_date, now_date, reason, amended_by)
    values ({id}, {was.date}, {new.date}, {new.reason}, {manager.account_id})
    returning id
    """))

  tx.must_change("""
    update {access.amendable_movements(manager)} set date = {new.date}, last_amendment = {amendment}
    where id = {id}
    """)

  Created(Amended { id: amendment })
}

// Fails if the date would be before the previous movement's, or after the next one's, in any of
// this movement's vessels. Transactions are serializable, so that still holds at the commit.
fn check_order(edit tx: Tx, id: Int, date: Date) {
  (entries, movements) = (access.entries(), access.movements())
  code = tx.one<Text>("""
    select own.vessel from {entries} own
    where own.movement_id = {id} and (
      {date} < (select movement.date from {movements} where movement.id = (
        select max(earlier.movement_id) from {entries} earlier
        where earlier.vessel = own.vessel and earlier.movement_id < {id}))
      or {date} > (select movement.date from {movements} where movement.id = (
        select min(later.movement_id) from {entries} later
        where later.vessel = own.vessel and later.movement_id > {id})))
    order by own.vessel limit 1
    """)
    else return

  fail about_vessel(
    code,
    error.conflict("that date would put the vessel's movements out of order", code: "out_of_order"),
  )
}

// ## The record of amendments

// What an amendment changed. One to a re-seasoned cask also replaces its `earlier` types.
type Change =
  | to_vessel(vessel: Text, was: Made, now: Made, earlier: List<Text>)
  | to_seasoning(vessel: Text, seasoning: Int, side: Side, was: Text, now: Text)
  | to_date(movement: Int, was: Date, now: Date)

data Made { material: MadeOf, cask_type: Text? }
Made is Json { writes_null = true }

// The three kinds share one table, and each leaves the others' columns null.
data AmendmentRow is Row {
  id: Int,
  vessel: Text?,
  was_material: MadeOf?,
  was_cask_type: Text?,
  earlier_cask_types: List<Text>,
  now_material: MadeOf?,
  now_cask_type: Text?,
  seasoning_id: Int?,
  ended_by: Int?,
  movement_id: Int?,
  was_date: Date?,
  now_date: Date?,
  reason: Text,
  amended_by: Int,
  amended_at: Moment,
}

// An amendment's kind is that of the record that it names.
fn AmendmentRow.change(self) -> Change {
  match (@vessel, @seasoning_id, @movement_id) {
    (some(vessel), none, none) => {
      was = Made { material: filled(@was_material), cask_type: @was_cask_type }
      now = Made { material: filled(@now_material), cask_type: @now_cask_type }
      :to_vessel(vessel, was, now, @earlier_cask_types)
    }
    (some(vessel), some(seasoning), none) => {
      side = spells.side_of(seasoning, @ended_by)
      :to_seasoning(vessel, seasoning, side, filled(@was_cask_type), filled(@now_cask_type))
    }
    (none, none, some(movement)) => :to_date(movement, filled(@was_date), filled(@now_date))
    else => panic("an amendment names one record")
  }
}

fn filled<T>(take column: T?) -> T { column else panic("an amendment fills its kind's columns") }

fn AmendmentRow.shown(self) -> json.RawJson {
  @change()
    .add_to(json.object().put("id", @id))
    .put("reason", @reason)
    .put("amended_by", @amended_by)
    .put("amended_at", @amended_at)
    .finish_raw()
}

// Every kind has both `vessel` and `movement`, and the one that doesn't apply is null.
fn Change.add_to(self, take shown: json.Writer) -> json.Writer {
  match self {
    :to_vessel(vessel, was, now, earlier) => {
      var begun = shown.put("vessel", vessel).int("movement", none).put("was", was)
      if not earlier.is_empty() { begun = begun.put("earlier_cask_types", earlier) }
      begun.put("now", now)
    }
    :to_seasoning(vessel, seasoning, side, was, now) => shown
      .put("vessel", vessel)
      .put("seasoning", seasoning)
      .int("movement", none)
      .object("was", json.object().put(field_for(side), was))
      .object("now", json.object().put(field_for(side), now))
    :to_date(movement, was, now) => shown.opt_text("vessel", none)
      .put("movement", movement)
      .object("was", json.object().put("date", was))
      .object("now", json.object().put("date", now))
  }
}

// Newest first.
fn list(_: SignedIn<Account>, paging: owned.Wanted<100>) -> Page<json.RawJson> {
  page = db.page<AmendmentRow>(access.amendments(), "id desc", paging.page())
  Page { items: page.items.map(saved => saved.shown()), next: page.next }
}
