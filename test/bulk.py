"""Writes histories straight to the database, since the routes would take minutes to record them."""
import os
import subprocess

from distillery import day, run, send, timed


def sql(statements):
    command = ["psql", os.environ["DATABASE_URL"], "--no-psqlrc", "--quiet", "--set=ON_ERROR_STOP=1"]
    subprocess.run(command, input=statements, text=True, check=True, stdout=subprocess.DEVNULL)


def copy(table, rows):
    lines = "".join(",".join(map(str, row)) + "\n" for row in rows)
    sql(f"copy {table} from stdin csv;\n{lines}\\.\n")


def afresh(check):
    """Runs the check on a database that has to be empty, and has no statistics until the check gathers them."""

    def set_up():
        for table in ["vessel", "movement", "entry", "seasoning"]:
            sql(f"alter table {table} set (autovacuum_enabled = false), disable trigger user")

        # Checking these would take most of the time.
        sql("alter table entry drop constraint entry_movement_id_fkey, drop constraint entry_vessel_fkey")

    sql("do $$ begin assert to_regclass('vessel') is null, 'this database is in use'; end $$")
    try:
        run(set_up, check)
    finally:
        sql("set client_min_messages = warning; drop schema public cascade; create schema public")


def gather_statistics():
    sql("analyze vessel, movement, entry, seasoning")


class History:
    """Keeps the rows that the routes would have saved, until `save` writes them."""

    def __init__(self):
        self.last_id = 0
        self.stock = {}
        self.vessels, self.movements, self.entries = [], [], []

    def register(self, code, cask_type=""):
        self.stock[code] = (0, 0)
        self.vessels.append((code, "wood" if cask_type else "steel", cask_type))

    def fill(self, date, into, litres):
        self.record("filling", date, [(into, litres)])

    def transfer(self, date, source, into, litres):
        self.record("transfer", date, [(source, -litres), (into, litres)])

    def withdraw(self, date, source, litres):
        self.record("withdrawal", date, [(source, -litres)])

    def fill_and_void(self, date, into, litres):
        before = self.stock[into]
        self.record("filling", date, [(into, litres)], voided_by=1)
        self.stock[into] = before

    def record(self, kind, date, changes, voided_by=""):
        self.last_id += 1
        self.movements.append((self.last_id, kind, date, 1, voided_by))
        for vessel, litres in changes:
            lot, held = self.stock[vessel]
            self.stock[vessel] = (lot + (held == 0), held + litres)
            self.entries.append((self.last_id, vessel, litres > 0, abs(litres), 0, *self.stock[vessel], voided_by != ""))

    def save(self):
        copy("vessel (code, material, cask_type)", self.vessels)
        copy("movement (id, kind, date, recorded_by, voided_by)", self.movements)
        copy("entry (movement_id, vessel, is_pour, litres, written_off, lot, balance, is_void)", self.entries)
        self.vessels, self.movements, self.entries = [], [], []


def propose(*vessels):
    sources = [{"vessel": vessel, "litres": 1} for vessel in vessels]
    return send("POST", "/recipes", {"name": "A litre", "bottling_on": day(2100), "sources": sources})["id"]


def expect_label(tank, age, final_cask):
    """Both the tank's contents, and a recipe from it, support just that label."""
    for path in [f"/vessels/{tank}/contents", f"/recipes/{propose(tank)}/assessment"]:
        supportable = timed("GET", path)["supportable"]
        assert supportable == {"age": age, "final_cask": final_cask}, (path, supportable)
