// The routes by which warehouse staff record what they've moved.
import json { Json }
import time { Date }
import server/db { Tx }
import server/http { Created }
import server/verbs { Verbs }
import ./access { Warehouse }
import ./ledger { NewMovement }
import ./stock { Moved }
import ./vessels { Code }

pub fn add_routes(edit router: http.Router<Text>) { router.change("POST /fillings", fill) }

// Ten million litres is far more than any vat holds.
pub type Amount = Moved where it <= 10_000_000
type Note = Text where it.char_count() <= 1000

data Recorded is Json { id: Int }

// New spirit, which has no age yet.
data Filling is Json { date: Date, into: Code, litres: Amount, note: Note? }

fn fill(staff: Warehouse, edit tx: Tx, filling: Filling) -> Created<Recorded> {
  Filling { date, into, litres, note } = filling
  new = NewMovement { kind: :filling, date, note, into, litres }
  Created(Recorded { id: ledger.record(edit tx, staff, new) })
}
