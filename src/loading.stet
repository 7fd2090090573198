// Reads from the database all that's needed to judge what some vessels hold. This is only tested,
// and the proofs take the records that it returns as right.
import sql { Row }
import time { Date }
import server/db { Tx }
import server/http
import ./access
import ./ledger
import ./records { Records }
import ./rules
import ./spells
import ./tracing { Lot, Pour }
import ./vessels { MadeOf, Vessel }

// For the routes that trace whisky. The rows behind README.md's largest vessel are read without a
// pause, which alone takes more CPU time and memory than a request has by default.
pub const limits = http.Options { cpu: 10s, memory: 2 << 30, time_limit: 60s }

pub fn load(edit tx: Tx, sources: [Vessel]) -> Records {
  lots = sources.map(source => Lot { vessel: source.code.value, number: source.lot })
  today = ledger.today(edit tx)
  Records {
    today,
    as_of: today,
    ready: today,
    rules: rules.current(edit tx),
    pours: pours_behind(edit tx, lots),
    lots,
  }
}

data PourRow is Row {
  id: Int,
  date: Date,
  vessel: Text,
  lot: Int,
  material: MadeOf,
  cask_type: Text?,
  drawn_vessels: List<Text>,
  drawn_lots: List<Int>,
}

// Returns the pours that these lots' whisky has been through. It goes from each pour to the one
// before it in each lot that it touches, so it skips what a tank was given after the whisky left.
//
// Postgres can't guess the size of a recursive query, and its statistics may be out of date, so
// each step is written to have one good plan, which is a lookup by index:
// - `offset 0` keeps a subquery from becoming a join.
// - A lot's earlier pour is the last row before it in the index pour_in_order, if that's of the
//   same lot. Were the lot in the subquery's `where`, any index by movement would give the same
//   order, and with few vessels Postgres would scan one of those.
fn pours_behind(edit tx: Tx, lots: [Lot]) -> List<Pour> {
  // It would also spend a quarter of a second compiling this even for one cask, and would keep a
  // plan that scans a table from when that was small.
  _ = tx.one<Text>(
    "select set_config('jit', 'off', true) || set_config('plan_cache_mode', 'force_custom_plan', true)"
  )

  (codes, numbers) = (lots.map(lot => lot.vessel), lots.map(lot => lot.number))
  entries = access.entries()
  rows = tx.all<PourRow>("""
    with recursive poured as (
      select latest.* from unnest({codes}::text[], {numbers}::bigint[]) source (vessel, lot),
        lateral (select movement_id, vessel, lot from {entries}
          where is_pour and (vessel, lot) <= (source.vessel, source.lot)
          order by vessel desc, lot desc, movement_id desc limit 1) latest
      where (latest.vessel, latest.lot) = (source.vessel, source.lot)
      union
      select earlier.* from poured,
        lateral (select vessel, lot from {entries}
          where entry.movement_id = poured.movement_id offset 0) touched,
        lateral (select movement_id, vessel, lot from {entries}
          where is_pour and (vessel, lot, movement_id) < (touched.vessel, touched.lot, poured.movement_id)
          order by vessel desc, lot desc, movement_id desc limit 1) earlier
      where (earlier.vessel, earlier.lot) = (touched.vessel, touched.lot))
    select poured.movement_id as id, date, poured.vessel, poured.lot, material, cask_type,
      coalesce(drawn.vessels, '\{}') as drawn_vessels, coalesce(drawn.lots, '\{}') as drawn_lots
    from poured,
      lateral (select material, cask_type from {spells.entries_with_material()} own
        where own.movement_id = poured.movement_id and own.vessel = poured.vessel offset 0) made,
      lateral (select date from {access.movements()} where id = poured.movement_id offset 0) dated,
      lateral (
        select array_agg(vessel order by vessel) as vessels, array_agg(lot order by vessel) as lots
        from {entries} where entry.movement_id = poured.movement_id and not is_pour) drawn
    order by id
    """)

  rows.map(row => Pour {
    movement: row.id,
    date: row.date,
    into: Lot { vessel: row.vessel, number: row.lot },
    material: vessels.material_of(row.material, row.cask_type),
    drawn_from: List.filled_by(row.drawn_vessels.size, at => Lot {
      vessel: row.drawn_vessels[at],
      number: row.drawn_lots[at],
    }),
  })
}
