// The routes by which warehouse staff record what they've moved.
import error
import json { Json }
import time { Date }
import server/db { Tx }
import server/http { Created }
import server/verbs { Verbs }
import ./access { Account, Warehouse }
import ./ledger { Destination, Draw, NewMovement }
import ./stock { Held, Moved }
import ./vessels { Code }

pub fn add_routes(edit router: http.Router<Account>) {
  router.change("POST /fillings", fill)
  router.change("POST /transfers", transfer)
  router.change("POST /mixtures", mix)
  router.change("POST /withdrawals", withdraw)
  router.change("POST /movements/:id/void", void)
}

// Ten million litres is far more than any vat holds.
pub type Amount = Moved where it <= 10_000_000
type Note = Text where it.char_count() <= 1000

// The most vessels in one mixture or recipe.
pub const max_sources = 2000

data Recorded is Json { id: Int }

fn record(edit tx: Tx, staff: Warehouse, new: NewMovement) -> Created<Recorded> {
  Created(Recorded { id: ledger.record(edit tx, staff, new) })
}

// New spirit, which has no age yet.
data Filling is Json { date: Date, into: Code, litres: Amount, note: Note? }

fn fill(staff: Warehouse, edit tx: Tx, new: Filling) -> Created<Recorded> {
  into = Destination { vessel: new.into, litres: new.litres }
  record(edit tx, staff, NewMovement { kind: :filling, date: new.date, note: new.note, into })
}

data Transfer is Json {
  date: Date,
  from: Code,
  into: Code,
  litres: Amount,
  empties: Bool = false,
  note: Note?,
}

fn transfer(staff: Warehouse, edit tx: Tx, new: Transfer) -> Created<Recorded> {
  record(edit tx, staff, NewMovement {
    kind: :transfer,
    date: new.date,
    note: new.note,
    draws: [Draw { vessel: new.from, litres: new.litres, empties: new.empties }],
    into: Destination { vessel: new.into, litres: new.litres },
  })
}

data Source is Json { vessel: Code, litres: Amount, empties: Bool = false }
type Sources = List<Source> where 1 <= it.size <= max_sources
data Mixture is Json { date: Date, sources: Sources, into: Code, note: Note? }

fn mix(staff: Warehouse, edit tx: Tx, new: Mixture) -> Created<Recorded> {
  record(edit tx, staff, NewMovement {
    kind: :mixture,
    date: new.date,
    note: new.note,
    draws: new.sources.map(each => Draw {
      vessel: each.vessel,
      litres: each.litres,
      empties: each.empties,
    }),
    into: Destination { vessel: new.into, litres: new.sources.sum(each => each.litres) },
  })
}

// Whisky that leaves the records, as a sample or a dispatch does. A cask that has leaked dry gives
// up no litres, and is emptied.
data Withdrawal is Json { date: Date, from: Code, litres: Held, empties: Bool = false, note: Note? }

fn withdraw(staff: Warehouse, edit tx: Tx, new: Withdrawal) -> Created<Recorded> {
  error.check(new.litres > 0 or new.empties, "nothing is withdrawn", code: "nothing_moved")
  draw = Draw { vessel: new.from, litres: new.litres, empties: new.empties }
  record(edit tx, staff, NewMovement {
    kind: :withdrawal,
    date: new.date,
    note: new.note,
    draws: [draw],
  })
}

fn void(staff: Warehouse, edit tx: Tx, id: Int) { ledger.void(edit tx, staff, id) }
