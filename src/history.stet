// The routes that read the ledger.
import error
import format
import json { Json }
import sql { Row }
import time { Date }
import server/db { Page, Tx }
import server/http { SignedIn }
import server/owned
import server/verbs { Verbs }
import ./access { Account }
import ./ledger { Entry, Kind }
import ./stock { Held }
import ./vessels { Code }

pub fn add_routes(edit router: http.Router<Account>) {
  router.query("GET /movements", list)
  router.query("GET /movements/:id", show)
}

data Heading {
  id: Int,
  kind: Kind,
  date: Date,
  note: Text?,
  recorded_by: Int,
  recorded_at: Moment,
  voided_by: Int?,
}

Heading is Json { writes_null = true }
Heading is Row

data Drawn is Json { vessel: Text, litres: Held, written_off: Held, left: Held }
data Poured is Json { vessel: Text, litres: Held }

data Movement { heading: format.Flat<Heading>, sources: List<Drawn>, into: Poured? }
Movement is Json { writes_null = true }

fn with_entries(edit tx: Tx, headings: [Heading]) -> List<Movement> {
  var movements = Map.of(
    headings,
    heading => (heading.id, Movement { heading: format.Flat(heading), sources: [], into: none }),
  )

  ids = movements.keys()
  for entry in tx.all<Entry>(
    "select * from {access.entries_with_voided()} where movement_id = any({ids}) order by vessel"
  ) {
    edit movement =
      movements.get(entry.movement_id) else panic("only these movements' entries were read")
    Entry { vessel, litres, written_off, balance, .. } = entry
    if entry.is_pour {
      movement.into = Poured { vessel, litres }
    } else {
      movement.sources.push(Drawn { vessel, litres, written_off, left: balance })
    }
  }

  movements.values()
}

data Filter is http.Query { vessel: Code? = none }

// Newest first.
fn list(
  _: SignedIn<Account>,
  edit tx: Tx,
  filter: Filter,
  paging: owned.Wanted<50>,
) -> Page<Movement> {
  var rows = access.movements()
  if filter.vessel is some(code) {
    rows = rows.where(
      "id in (select entry.movement_id from {access.entries_with_voided()} where entry.vessel = {code})"
    )
  }

  page = tx.page<Heading>(rows, "id desc", paging.page())
  Page { items: with_entries(edit tx, page.items), next: page.next }
}

fn show(_: SignedIn<Account>, edit tx: Tx, id: Int) -> Movement {
  heading = error.found(tx.find<Heading>(access.movements(), id))
  with_entries(edit tx, [heading])[0]
}
