// What a blender means to do with a recipe's whisky before it's bottled.
//
// A plan's moves are added to a copy of the records, as pours. So they're traced as recorded ones
// are, and tracing can't leave out whisky that only becomes the weakest by being moved.
import time { Date }
import ./blends { Records }
import ./journey { Material }
import ./tracing { Lot, Pour }

pub type RestDays = Int where 0 <= it <= 3650

// It takes the whisky that came from the vessels in `sources`, or all of it if that's none.
pub data Move { date: Date, material: Material, sources: Set<Text>? }

// The whisky spends `rest_days` in steel just before it's bottled.
pub data Plan { moves: List<Move>, rest_days: RestDays }
  where every at in 1..moves.size { moves[at - 1].date <= moves[at].date }

// A move whose date has passed hasn't been made.
fn Move.made_on(self, today: Date) -> Date { max(@date, today) }

fn Move.takes(self, source: Lot) -> Bool {
  codes = @sources else return true
  source.vessel is some(code) and codes.has(code)
}

fn Plan.last_moved_on(self, today: Date) -> Date {
  last = @moves.last() else return today
  last.made_on(today)
}

// Returns the first day on which the whisky could be bottled, or none if the calendar ends first.
pub fn Plan.ready_date(self, today: Date) -> Date? { @last_moved_on(today).plus_days(@rest_days) }

// Returns today's records as they would be if the plan were carried out.
pub fn Plan.carry_out(self, take records: Records) -> Records {
  today = records.today
  var pours = take records.pours, lots = List<Lot>()
  for source in records.lots { lots.push(add_pours(edit pours, @moves, source, today)) }

  ready = @ready_date(today) else panic("a saved plan is ready before the calendar ends")
  Records { today, as_of: @last_moved_on(today), ready, rules: records.rules, lots, pours }
}

// Adds a pour for each move that takes this source's whisky, and returns the lot that it ends in.
// Each is into a lot of its own, since a later move may take one source and leave another.
fn add_pours(edit pours: List<Pour>, moves: [Move], source: Lot, today: Date) -> Lot {
  var lot = source
  for at, move in moves {
    if not move.takes(source) { continue }

    into = Lot { vessel: none, number: pours.size }
    date = move.made_on(today)
    pours.push(Pour { movement: at, date, into, material: move.material, drawn_from: [lot] })
    lot = into
  }

  lot
}
