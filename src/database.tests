// No route should be able to break the ledger's rules, so these write to the tables directly.
import fake_net
import sql
import server/db { Db, Schema }
import server/test_db

with fake_net.Network = test_db.network(),
  Net = fake_net.FakeNet {},
  test_db.TestDb = test_db.new(Migrations.steps)

// Runs the statements in one transaction, and returns "saved", or why it wasn't.
fn outcome_of(statements: [sql.Statement]) -> Text {
  test_db.connect(f: connection => with db.Pool = db.new_pool(), Db = connection {
    db.transaction(tx => {
      for statement in statements { tx.must_change(statement) }
    }) catch e {
      return "{e}"
    }

    "saved"
  })
}

fn save(statements: [sql.Statement]) { expect outcome_of(statements) == "saved" }

data Line { vessel: Text, lot: Int, is_pour: Bool, litres: Int, written_off: Int, balance: Int }

fn pour(vessel: Str, lot: Int, litres: Int, balance: Int, written_off: Int = 0) -> Line {
  Line { vessel, lot, is_pour: true, litres, written_off, balance }
}

fn draw(vessel: Str, lot: Int, litres: Int, balance: Int, written_off: Int = 0) -> Line {
  Line { vessel, lot, is_pour: false, litres, written_off, balance }
}

fn insert(id: Int, kind: Str, date: Str, lines: [Line]) -> List<sql.Statement> {
  var statements: List<sql.Statement> = [
    "insert into movement (id, kind, date, recorded_by) values ({id}, {kind}, {date}::date, 1)",
  ]

  for Line { vessel, lot, is_pour, litres, written_off, balance } in lines {
    statements.push("""
      insert into entry values ({id}, {vessel}, {lot}, {is_pour}, {litres}, {written_off}, {balance})
      """)
  }

  statements
}

fn void(id: Int) -> List<sql.Statement> {
  [
    "update entry set is_void = true where movement_id = {id}",
    "update movement set voided_by = 1 where id = {id}",
  ]
}

// FULL holds 100 litres, and has a top-up that was voided. EMPTY has had one lot, and NEW has had
// none.
fn open_ledger() {
  save([
    "insert into cask_type values ('sherry', 180), ('port', 90)",
    "insert into vessel values ('FULL', 'wood', 'sherry'), ('EMPTY', 'steel', null), ('NEW', 'steel', null)",
  ])

  save(insert(10, "filling", "2020-01-01", [pour("FULL", 1, 100, 100)]))
  save(insert(20, "filling", "2019-01-01", [pour("EMPTY", 1, 50, 50)]))
  save(insert(30, "withdrawal", "2020-01-01", [draw("EMPTY", 1, 50, 0)]))
  save(insert(40, "filling", "2025-01-01", [pour("FULL", 1, 1, 101)]))
  save(void(40))
}

fn try_movement(kind: Str, lines: [Line], date: Str = "2020-01-01", id: Int = 50) -> Text {
  open_ledger()
  outcome_of(insert(id, kind, date, lines))
}

fn try_entry(line: Line, date: Str = "2020-01-01", id: Int = 50) -> Text {
  try_movement(if line.is_pour { "filling" } else { "withdrawal" }, [line], date, id)
}

test "an entry that follows from its vessel's last is saved" {
  line = each(
    pour("NEW", lot: 1, litres: 5, balance: 5),
    pour("EMPTY", lot: 2, litres: 5, balance: 5),
    pour("FULL", lot: 1, litres: 5, balance: 105),
    draw("FULL", lot: 1, litres: 5, balance: 95),
    draw("FULL", lot: 1, litres: 0, balance: 0, written_off: 100),
  )
  expect try_entry(line) == "saved"
}

test "an entry starts the next lot just when its vessel was empty" {
  line = each(
    pour("NEW", lot: 2, litres: 5, balance: 5),
    pour("EMPTY", lot: 1, litres: 5, balance: 5),
    pour("EMPTY", lot: 3, litres: 5, balance: 5),
    pour("FULL", lot: 2, litres: 5, balance: 105),
    draw("FULL", lot: 2, litres: 5, balance: 95),
  )
  expect try_entry(line) == "it broke the rule entry_follows_the_last"
}

test "an entry's litres have to follow from its vessel's last balance" {
  line = each(
    pour("NEW", lot: 1, litres: 5, balance: 6),
    pour("FULL", lot: 1, litres: 5, balance: 106),
    pour("FULL", lot: 1, litres: 0, balance: 100),
    pour("FULL", lot: 1, litres: 5, balance: 105, written_off: 1),
    draw("FULL", lot: 1, litres: 101, balance: 0),
    draw("FULL", lot: 1, litres: 5, balance: 90, written_off: 5),
    draw("EMPTY", lot: 1, litres: 0, balance: 0),
    draw("NEW", lot: 1, litres: 0, balance: 0),
  )
  expect try_entry(line) == "it broke the rule entry_follows_the_last"
}

test "an entry can't be put before its vessel's last" {
  expect try_entry(pour("FULL", 1, 5, 105), id: 5) == "it broke the rule entry_follows_the_last"
}

test "an entry can't be dated before its vessel's last" {
  line = each(pour("FULL", 1, 5, 105), draw("FULL", 1, 5, 95), pour("EMPTY", 2, 5, 5))
  (date, outcome) = each(("2019-12-31", "it failed"), ("2020-01-01", "saved"))
  expect try_entry(line, date) == outcome
}

test "a transfer that pours what it draws is saved" {
  expect try_movement("transfer", [draw("FULL", 1, 5, 95), pour("NEW", 1, 5, 5)]) == "saved"
}

test "a movement can't lack an entry, or have one too many" {
  (drawn, poured) = (draw("FULL", 1, 5, 95), pour("NEW", 1, 5, 5))
  cases: List<(Text, List<Line>)> = [
    ("filling", []),
    ("filling", [drawn, poured]),
    ("withdrawal", [poured]),
    ("transfer", [poured]),
    ("transfer", [drawn]),
    ("mixture", [drawn, pour("NEW", 1, 6, 6)]),
  ]
  (kind, lines) = cases[each(0..cases.size)]
  expect try_movement(kind, lines) == "it broke the rule movement_is_whole"
}

fn breaks(rule: Str, statement: sql.Statement) -> Bool {
  outcome_of([statement]) == "it broke the rule {rule}"
}

test "what's recorded can only be voided, whole and latest first" {
  open_ledger()
  rule = "entry_is_only_voided_if_last"
  expect breaks(rule, "update entry set lot = 2 where movement_id = 10")
  expect breaks(rule, "update entry set balance = 7 where movement_id = 40")
  expect breaks(rule, "update entry set is_void = false where movement_id = 40")
  expect breaks("entry_stays_on_record", "delete from entry where movement_id = 30")
  expect breaks("date_is_only_amended", "update movement set date = '1990-01-01' where id = 10")
  expect breaks("movement_is_whole", "update movement set voided_by = 1 where id = 30")
  expect breaks("movement_is_whole", "update entry set is_void = true where movement_id = 30")

  expect [20, 30, 20].map(id => outcome_of(void(id)))
    == ["it broke the rule {rule}", "saved", "saved"]
}

test "a vessel that's been used keeps its material and its cask type, if it isn't amended" {
  open_ledger()
  rule = "used_vessel_only_changes_on_record"
  expect breaks(rule, "update vessel set cask_type = 'port' where code = 'FULL'")
  expect breaks(rule, "update vessel set material = 'glass' where code = 'EMPTY'")
  save(["update vessel set material = 'glass' where code = 'NEW'"])
}

// ## Amendments

// A material and a cask type.
type Made = (Text, Text?)

const sherry: Made = ("wood", "sherry")
const port: Made = ("wood", "port")
const steel: Made = ("steel", none)
const glass: Made = ("glass", none)

fn vessel_amendment(id: Int, code: Str, was: Made, now: Made) -> sql.Statement {
  """
    insert into amendment
      (id, vessel, was_material, was_cask_type, now_material, now_cask_type, reason, amended_by)
    values ({id}, {code}, {was.0}, {was.1}, {now.0}, {now.1}, 'misread', 1)
    """
}

fn set_vessel(code: Str, made: Made, amendment: Int?) -> sql.Statement {
  """
    update vessel set material = {made.0}, cask_type = {made.1}, last_amendment = {amendment}
    where code = {code}
    """
}

fn try_both(amendment: sql.Statement, change: sql.Statement) -> Text {
  outcome_of([amendment, change])
}

test "a used vessel only changes as its amendment says" {
  open_ledger()
  for (code, was, now, made) in [
    ("FULL", port, steel, steel),
    ("FULL", sherry, steel, glass),
    ("FULL", sherry, port, sherry),
    ("EMPTY", glass, port, port),
  ] {
    expect try_both(vessel_amendment(1, code, was, now), set_vessel(code, made, 1))
      == "it broke the rule used_vessel_only_changes_on_record"
  }

  expect breaks("amendment_is_applied_whole", vessel_amendment(1, "FULL", sherry, port))
  expect try_both(vessel_amendment(1, "FULL", sherry, port), set_vessel("FULL", port, 1)) == "saved"
}

test "a vessel's amendment can't be used again, or for another vessel" {
  open_ledger()
  rule = "used_vessel_only_changes_on_record"
  expect try_both(vessel_amendment(1, "NEW", steel, glass), set_vessel("NEW", glass, 1)) == "saved"
  expect breaks(rule, set_vessel("EMPTY", glass, 1))

  // It's corrected while it's unused, so it's as its last amendment found it.
  save([set_vessel("NEW", steel, 1)])
  save(insert(50, "filling", "2020-01-01", [pour("NEW", 1, 5, 5)]))
  expect breaks(rule, set_vessel("NEW", glass, 1))
  expect breaks(rule, set_vessel("NEW", steel, none))

  expect try_both(vessel_amendment(2, "NEW", steel, port), set_vessel("NEW", port, 2)) == "saved"
  expect try_both(vessel_amendment(3, "NEW", port, steel), set_vessel("NEW", steel, 3)) == "saved"
  expect breaks(rule, set_vessel("NEW", port, 2))
}

fn date_amendment(id: Int, movement: Int, was: Str, now: Str) -> sql.Statement {
  """
    insert into amendment (id, movement_id, was_date, now_date, reason, amended_by)
    values ({id}, {movement}, {was}::date, {now}::date, 'misread', 1)
    """
}

fn set_date(movement: Int, date: Str, amendment: Int?) -> sql.Statement {
  "update movement set date = {date}::date, last_amendment = {amendment} where id = {movement}"
}

test "a movement's date only changes as a new amendment of its own says" {
  open_ledger()
  (rule, first, second, other) = ("date_is_only_amended", "2020-01-01", "2021-01-01", "2022-01-01")
  for (was, now) in [(other, second), (first, other)] {
    expect try_both(date_amendment(1, 10, was, now), set_date(10, second, 1))
      == "it broke the rule {rule}"
  }

  expect breaks("amendment_is_applied_whole", date_amendment(1, 10, first, second))
  expect try_both(date_amendment(1, 10, first, second), set_date(10, second, 1)) == "saved"
  expect breaks(rule, set_date(30, second, 1))

  expect try_both(date_amendment(2, 10, second, first), set_date(10, first, 2)) == "saved"
  expect breaks(rule, set_date(10, second, 1)) and breaks(rule, set_date(10, second, 2))
  expect breaks(rule, set_date(10, first, none))
}

test "an amended date stays between its vessel's others, apart from voided ones" {
  (movement, was, now, outcome) = each(
    (20, "2019-01-01", "2020-01-01", "saved"),
    (20, "2019-01-01", "2020-01-02", "it failed"),
    (30, "2020-01-01", "2019-01-01", "saved"),
    (30, "2020-01-01", "2018-12-31", "it failed"),
    (10, "2020-01-01", "2026-01-01", "saved"),
    (50, "2026-06-01", "2020-01-01", "saved"),
  )

  open_ledger()
  save(insert(50, "withdrawal", "2026-06-01", [draw("FULL", 1, 5, 95)]))
  expect try_both(date_amendment(1, movement, was, now), set_date(movement, now, 1)) == outcome
}

test "an amendment stays on record, unchanged" {
  open_ledger()
  expect try_both(vessel_amendment(1, "FULL", sherry, port), set_vessel("FULL", port, 1)) == "saved"
  expect try_both(vessel_amendment(2, "FULL", port, steel), set_vessel("FULL", steel, 2)) == "saved"
  expect breaks("amendment_is_final", "update amendment set reason = 'no reason'")
  expect breaks("amendment_stays_on_record", "delete from amendment where id = 1")
}

// ## Seasonings

// As it stands, this is right for the cask that `open_with_empty_cask` leaves.
data Seasoning {
  id: Int = 1,
  vessel: Text = "CASK",
  after_movement: Int = 60,
  after_amendment: Int = 0,
  was: Text = "sherry",
  now: Text = "port",
}

fn open_with_empty_cask() {
  open_ledger()
  save(["insert into vessel values ('CASK', 'wood', 'sherry')"])
  save(insert(50, "filling", "2020-01-01", [pour("CASK", 1, 5, 5)]))
  save(insert(60, "withdrawal", "2021-01-01", [draw("CASK", 1, 5, 0)]))
}

fn Seasoning.insert(self) -> sql.Statement {
  """
    insert into seasoning
    values ({@id}, {@vessel}, {@after_movement}, {@after_amendment}, {@was}, {@now}, 1)
    """
}

fn set_cask_type(code: Str, cask_type: Str, seasoning: Int?) -> sql.Statement {
  "update vessel set cask_type = {cask_type}, last_seasoning = {seasoning} where code = {code}"
}

fn try_seasoning(new: Seasoning) -> Text {
  try_both(new.insert(), set_cask_type(new.vessel, new.now, new.id))
}

test "a seasoning has to come just after the movement that emptied its cask" {
  open_with_empty_cask()
  for (vessel, after_movement) in [("FULL", 10), ("FULL", 0), ("CASK", 50), ("CASK", 70)] {
    expect try_seasoning(Seasoning { vessel, after_movement }) == "it failed"
  }

  save(void(60))
  expect try_seasoning(Seasoning {}) == "it failed"
}

test "an emptied cask's type only changes as a new seasoning of its own says" {
  open_with_empty_cask()
  rule = "used_vessel_only_changes_on_record"
  expect breaks(rule, set_cask_type("CASK", "port", none))
  expect breaks("seasoning_is_applied", Seasoning {}.insert())
  for wrong in [
    Seasoning { was: "port" },
    Seasoning { now: "sherry" },
    Seasoning { after_amendment: 1 },
  ] {
    expect try_both(wrong.insert(), set_cask_type("CASK", "port", 1)) == "it broke the rule {rule}"
  }

  expect try_seasoning(Seasoning {}) == "saved"
  expect breaks(rule, set_cask_type("FULL", "port", 1))

  expect try_seasoning(Seasoning { id: 2, was: "port", now: "sherry" }) == "saved"
  expect breaks(rule, set_cask_type("CASK", "port", 1))
  expect breaks(rule, set_cask_type("CASK", "port", 2))
  expect breaks(rule, set_cask_type("CASK", "sherry", none))
}

test "a cask only gets its whisky back while it has the type that it had" {
  open_with_empty_cask()
  expect try_seasoning(Seasoning {}) == "saved"
  expect outcome_of(void(60)) == "it failed"

  expect try_seasoning(Seasoning { id: 2, was: "port", now: "sherry" }) == "saved"
  save(void(60))
}

test "a seasoning stays on record, unchanged unless it's amended" {
  open_with_empty_cask()
  expect try_seasoning(Seasoning {}) == "saved"
  expect breaks("seasoning_is_only_amended", "update seasoning set was_cask_type = 'port'")

  expect try_seasoning(Seasoning { id: 2, was: "port", now: "sherry" }) == "saved"
  expect breaks("seasoning_stays_on_record", "delete from seasoning where id = 1")
}

test "a seasoning that follows a void isn't placed before its cask's last seasoning" {
  open_with_empty_cask()
  expect try_seasoning(Seasoning {}) == "saved"
  expect try_seasoning(Seasoning { id: 2, was: "port", now: "sherry" }) == "saved"
  for id in [60, 50] { save(void(id)) }

  expect try_seasoning(Seasoning { id: 3, after_movement: 0 }) == "it failed"
  expect try_seasoning(Seasoning { id: 3 }) == "saved"
}

// ## Amending a seasoning

// CASK has gone from sherry to port by seasoning 1, and back by 2.
fn open_with_seasonings() {
  open_with_empty_cask()
  save(["insert into cask_type values ('rum', 90)"])
  expect try_seasoning(Seasoning {}) == "saved"
  expect try_seasoning(Seasoning { id: 2, was: "port", now: "sherry" }) == "saved"
}

// Saves an amendment from `was` to rum, along with some changes.
fn try_amending(began_by: Int?, ended_by: Int?, was: Str, changes: [sql.Statement]) -> Text {
  amendment: sql.Statement = """
    insert into amendment
      (id, vessel, seasoning_id, began_by, ended_by, was_cask_type, now_cask_type, reason, amended_by)
    values (1, 'CASK', {began_by else ended_by}, {began_by}, {ended_by}, {was}, 'rum', 'misread', 1)
    """

  outcome_of([amendment] + changes)
}

fn set_types(id: Int, was: Str, now: Str) -> sql.Statement {
  """
    update seasoning set was_cask_type = {was}, now_cask_type = {now}, last_amendment = 1
    where id = {id}
    """
}

test "a seasoning only changes as a new amendment says, along with its neighbor" {
  open_with_seasonings()
  rule = "seasoning_is_only_amended"
  (first, second) = (set_types(1, "sherry", "rum"), set_types(2, "rum", "sherry"))
  for (was, changes) in [
    ("sherry", [first, second]),
    ("port", [set_types(1, "rum", "rum"), second]),
    ("port", [first, set_types(2, "rum", "rum")]),
    ("port", [first, set_types(2, "sherry", "sherry")]),
  ] {
    expect try_amending(1, 2, was, changes) == "it broke the rule {rule}"
  }

  for half in [first, second] {
    expect try_amending(1, 2, "port", [half]) == "it broke the rule amendment_is_applied_whole"
  }

  expect try_amending(1, 2, "port", [first, second]) == "saved"
  expect breaks(rule, set_types(1, "sherry", "port"))
}

test "a cask's type is amended along with its last seasoning, and no other" {
  open_with_seasonings()
  (last, cask) = (set_types(2, "port", "rum"), set_cask_type("CASK", "rum", 2))
  expect breaks("used_vessel_only_changes_on_record", cask)
  expect try_amending(2, none, "sherry", [last]) == "it broke the rule amendment_is_applied_whole"
  expect try_amending(none, 1, "sherry", [set_types(1, "rum", "port"), cask])
    == "it broke the rule used_vessel_only_changes_on_record"
  expect try_amending(2, none, "sherry", [last, cask]) == "saved"
}
