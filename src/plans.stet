// What a blender means to do with a recipe's whisky before it's bottled.
//
// A plan's moves are added to a copy of the records, as pours. So they're traced as recorded ones
// are, and tracing can't leave out whisky that only becomes the weakest by being moved.
import time { Date }
import ./journey { Material, Period }
import ./records { Records }
import ./tracing { Component, Lot, Pour }

part proofs/carried_out

pub type RestDays = Int where 0 <= it <= 3650

// It takes the whisky that came from the vessels in `sources`, or all of it if that's none.
pub data Move { date: Date, material: Material, sources: Set<Text>? }

// The whisky spends `rest_days` in steel just before it's bottled.
pub data Plan { moves: List<Move>, rest_days: RestDays }
  where every at in 1..moves.size { moves[at - 1].date <= moves[at].date }

// A move whose date has passed hasn't been made.
fn Move.made_on(self, today: Date) -> Date { max(@date, today) }

fn Move.takes(self, source: Lot) -> Bool {
  codes = @sources else return true
  source.vessel is some(code) and codes.has(code)
}

fn Plan.last_moved_on(self, today: Date) -> Date {
  last = @moves.last() else return today
  last.made_on(today)
}

// Returns the first day on which the whisky could be bottled, or none if the calendar ends first.
pub fn Plan.ready_date(self, today: Date) -> Date? {
  spec ready = @last_day(today) + @rest_days
  claim if result is some(date) { time.epoch_day(date) == ready } else { ready > 2_932_896 }

  @last_moved_on(today).plus_days(@rest_days)
}

// Returns today's records as they would be if the plan were carried out.
pub fn Plan.carry_out(self, take records: Records) -> Records {
  require records.lots.all(lot => lot.vessel is not none)
  require records.pours.all(pour => pour.into.vessel is not none)
  claim time.epoch_day(result.as_of) == @last_day(records.today)
  claim time.epoch_day(result.ready) == time.epoch_day(result.as_of) + @rest_days
  claim result.today == records.today and identical(result.rules, records.rules)
  claim every component: Component {
    result.holds(component) == @leads_to(component, records, result.as_of)
  }

  // Nothing that's recorded is changed, and nothing is added to a day that has passed.
  claim records.pours.is_prefix_of(result.pours)
  claim every added in result.pours[records.pours.size..] { added.date >= records.today }

  (today, sources) = (records.today, records.lots)
  spec recorded = records.pours
  var pours = take records.pours, lots = List<Lot>()
  for done, source in sources {
    invariant lots.size == done and every lot in lots { is_made(lot, pours) }

    // Each source that's done has been taken by its own moves, whatever is added for the rest.
    invariant only_adds_planned(recorded, pours, today)
      and every at, lot in lots { ends_in(lot, pours, sources[at], @moves, recorded, today) }

    spec before = pours
    last = add_pours(edit pours, @moves, source, today)
    proof ends_from_the_record(last, before, pours, source, @moves, recorded, today)
    lots.push(last)
  }

  ready = @ready_date(today) else panic("a saved plan is ready before the calendar ends")
  planned = Records {
    today,
    as_of: @last_moved_on(today),
    ready,
    rules: records.rules,
    lots,
    pours,
  }

  prove every component: Component {
    planned.holds(component) == @leads_to(component, old records, planned.as_of)
  } by {
    holds_just_the_plan(planned, self, old records, component)
  }

  planned
}

// Adds a pour for each move that takes this source's whisky, and returns the lot that it ends in.
// Each is into a lot of its own, since a later move may take one source and leave another.
fn add_pours(edit pours: List<Pour>, moves: [Move], source: Lot, today: Date) -> Lot {
  proved require is_made(source, pours), every pour in pours { is_made(pour.into, pours) }
  claim only_adds_planned(old pours, pours, today) and is_made(result, pours)
  claim ends_in(result, pours, source, moves, old pours, today)

  var lot = source
  for at, move in moves {
    invariant only_adds_planned(old pours, pours, today) and is_made(lot, pours)
    invariant ends_in(lot, pours, source, moves[..at], old pours, today)

    if not move.takes(source) { continue }

    spec before = pours
    spec left = lot
    into = Lot { vessel: none, number: pours.size }
    date = move.made_on(today)
    pours.push(Pour { movement: at, date, into, material: move.material, drawn_from: [lot] })
    proof makes_move(left, before, pours, source, moves[..at + 1], old pours, today)
    lot = into
  }

  lot
}

// ## What a plan means
// This is told from the records alone, without the pours that are added for it.

// The epoch day of its last move, or of today if that's later.
spec fn Plan.last_day(self, today: Date) -> Int {
  last = @moves.last() else return time.epoch_day(today)
  max(time.epoch_day(last.date), time.epoch_day(today))
}

// Some periods that begin with the pour `at`, and end on the day `until`.
spec data Way { periods: List<Period>, at: Int, until: Date }

spec fn Way.reaches(self, lots: [Lot], pours: [Pour]) -> Bool {
  tracing.is_way(@periods, @at, lots, pours, @until)
}

// The way up to its last period, which is `stay`.
spec fn Way.before(self, stay: Period) -> Way {
  Way { periods: @periods[..max(@periods.size - 1, 0)], at: @at, until: stay.from }
}

// Whether it's a recorded way to the source, and then has a planned period for each move that takes
// that source.
spec fn Way.follows(self, source: Lot, moves: [Move], recorded: [Pour], today: Date) -> Bool {
  decreases moves.size

  move = moves.last() else return @reaches([source], recorded)
  earlier = moves[..moves.size - 1]
  if move.sources is some(codes) and not (source.vessel is some(code) and codes.has(code)) {
    return @follows(source, earlier, recorded, today)
  }

  stay = @periods.last() else return false
  stay.vessel is none
    and stay.material == move.material
    and stay.from == (if move.date < today { today } else { move.date })
    and stay.until == @until
    and @before(stay).follows(source, earlier, recorded, today)
}

// Whether the component is whisky that one of the sources holds, and that has gone on from there by
// just that source's moves.
spec fn Plan.leads_to(self, component: Component, records: Records, until: Date) -> Bool {
  any at, pour in records.pours {
    way = Way { periods: component.journey.all_periods(), at, until }
    pour.drawn_from.is_empty()
      and pour.movement == component.filling
      and any source in records.lots { way.follows(source, @moves, records.pours, records.today) }
  }
}
