// A plain model of the whole service, written from NOTES.md, that shares none of its code. It has
// no lots or balances. It keeps the movements that count, and replays them to answer each question.
// It knows nothing of amendments but how to refuse one, so it answers as if each record had always
// been as it is now.
import time { Date }
import ./dates { date }

// These are the cask types that the vessels are registered with.
pub table Vessel | code: Str  | cask_type: Str | finish_days: Int {
  butt           | "BUTT"     | "sherry"       | 180
  tank           | "TANK"     | ""             | 0
  barrel         | "BARREL"   | "bourbon"      | 90
  jar            | "JAR"      | ""             | 0
  hogshead       | "HOGSHEAD" | "sherry"       | 180
}

// Days are numbers here.
pub const today: Int = date("2027-03-01").day_number()

pub fn is_possible_day(day: Int) -> Bool { date("1900-01-01").day_number() <= day <= today }

pub data Draw { vessel: Vessel, litres: Int, empties: Bool }

// A filling has no draws, and a withdrawal goes into no vessel. `cask_types` is a copy of the
// ledger's from when it was recorded, and `seasoned` counts each vessel's seasonings until then.
pub data Movement {
  id: Int,
  day: Int,
  draws: List<Draw>,
  into: Vessel?,
  litres: Int,
  cask_types: List<Text>,
  seasoned: List<Int>,
}

pub fn Movement.touches(self, vessel: Vessel) -> Bool {
  @into == vessel or @draws.any(draw => draw.vessel == vessel)
}

pub data Seasoning { old_cask_type: Text, new_cask_type: Text }

// For each vessel, it has a cask type, which is "" if it isn't wood, and the seasonings to list.
pub data Ledger {
  movements: List<Movement>,
  cask_types: List<Text>,
  seasonings: List<List<Seasoning>>,
}

pub fn Ledger.new() -> Ledger {
  Ledger {
    movements: [],
    cask_types: Vessel.all.map(vessel => "{vessel.cask_type}"),
    seasonings: List.filled(Vessel.all.size, List<Seasoning>()),
  }
}

pub fn Ledger.season(edit self, vessel: Vessel, new_cask_type: Str) {
  @seasonings[Int(vessel)].push(Seasoning {
    old_cask_type: @cask_types[Int(vessel)],
    new_cask_type,
  })

  @cask_types[Int(vessel)] = new_cask_type
}

// Gives the vessel this type for as long as it had had just so many seasonings.
pub fn Ledger.retype(edit self, vessel: Vessel, seasoned: Size, cask_type: Str) {
  edit seasonings = @seasonings[Int(vessel)]
  if seasoned > 0 { seasonings[seasoned - 1].new_cask_type = cask_type }
  if seasoned < seasonings.size {
    seasonings[seasoned].old_cask_type = cask_type
  } else {
    @cask_types[Int(vessel)] = cask_type
  }

  for edit movement in @movements {
    if movement.seasoned[Int(vessel)] == seasoned { movement.cask_types[Int(vessel)] = cask_type }
  }
}

// A planned stay has no vessel.
pub data Stay { vessel: Vessel?, cask_type: Text, from: Int }
pub data Portion { filling: Int, stays: List<Stay> }

// `poured_by` has each movement that any of it has been through.
pub data Held { litres: Int = 0, portions: List<Portion> = [], poured_by: Set<Int> = Set() }

pub fn replay(ledger: Ledger) -> List<Held> {
  var vessels = Vessel.all.map(_ => Held {})
  for movement in ledger.movements {
    var moved = movement.draws.flat_map(draw => vessels[Int(draw.vessel)].portions)
    earlier = movement.draws.flat_map(draw => vessels[Int(draw.vessel)].poured_by.keys())
    if movement.draws.is_empty() { moved.push(Portion { filling: movement.id, stays: [] }) }

    for draw in movement.draws {
      edit source = vessels[Int(draw.vessel)]
      source.litres -= draw.litres
      if draw.empties or source.litres == 0 { source = Held {} }
    }

    into = movement.into else continue
    edit held = vessels[Int(into)]
    held.litres += movement.litres
    held.poured_by.extend(earlier + [movement.id])
    stay = Stay { vessel: into, cask_type: movement.cask_types[Int(into)], from: movement.day }
    for portion in moved {
      _ = held.portions.push_unique(Portion { ..portion, stays: portion.stays + [stay] })
    }

    spirit = held.portions.filter(each => each.wood_time(today).first_day is none)
    latest = spirit.max_by(each => (each.stays[0].from, each.filling))?.filling
    held.portions.retain(each => not spirit.has(each) or each.filling == latest)
  }

  vessels
}

// Returns the codes that `new` could be refused with, of which there are none if it's valid.
pub fn faults_of(new: Movement, ledger: Ledger) -> List<Text> {
  var faults = List<Text>()
  for vessel in Vessel.all.filter(each => new.touches(each)) {
    if ledger.movements.any(each => each.touches(vessel) and each.day > new.day) {
      faults.push("out_of_order")
    }
  }

  vessels = replay(ledger)
  for draw in new.draws {
    held = vessels[Int(draw.vessel)].litres
    if held == 0 or draw.litres > held { faults.push("not_enough") }
  }

  if not faults.is_empty() { return faults }

  for draw in new.draws {
    written_off = if draw.empties { vessels[Int(draw.vessel)].litres - draw.litres } else { 0 }
    if draw.litres > 0 and written_off > 9 * draw.litres { faults.push("large_write_off") }
  }

  faults
}

pub fn can_void(at: Size, movements: [Movement]) -> Bool {
  touched = Vessel.all.filter(vessel => movements[at].touches(vessel))
  not movements[at + 1..].any(later => touched.any(vessel => later.touches(vessel)))
}

// Returns the vessels that hold whisky of another type than their own, or ever held two at once.
pub fn reseasoned_while_full(ledger: Ledger) -> List<Vessel> {
  var found = List<Vessel>()
  for count in 0..=ledger.movements.size {
    vessels = replay(Ledger { ..ledger, movements: ledger.movements[..count] })
    for vessel in Vessel.all {
      var types =
        Set.of(vessels[Int(vessel)].portions.map(each => each.stays[each.stays.size - 1].cask_type))
      if count == ledger.movements.size { types.add(ledger.cask_types[Int(vessel)]) }
      if types.size > 1 { _ = found.push_unique(vessel) }
    }
  }

  found
}

pub fn seasoning_fault(vessel: Vessel, cask_type: Str, ledger: Ledger) -> Text? {
  if ledger.cask_types[Int(vessel)] == "" { return "not_a_cask" }
  if not replay(ledger)[Int(vessel)].portions.is_empty() { return "not_empty" }
  if ledger.cask_types[Int(vessel)] == cask_type { return "no_change" }
  none
}

// Returns the vessels whose movements aren't in date order.
pub fn out_of_order(movements: [Movement]) -> List<Vessel> {
  Vessel.all.filter(
    vessel => not movements.filter(each => each.touches(vessel)).map(each => each.day).is_sorted()
  )
}

// ## Labels

pub data WoodTime {
  first_day: Int? = none,
  days: Int = 0,
  final_cask: Text? = none,
  finish_days: Int = 0,
}

pub fn Portion.wood_time(self, on: Int) -> WoodTime {
  var wood = WoodTime {}
  for at, stay in @stays {
    if stay.cask_type == "" { continue }

    days = (@stays.get(at + 1)?.from else on) - stay.from
    carried = if wood.final_cask == stay.cask_type { wood.finish_days } else { 0 }
    wood = WoodTime {
      first_day: wood.first_day else stay.from,
      days: wood.days + days,
      final_cask: stay.cask_type,
      finish_days: carried + days,
    }
  }

  wood
}

pub fn WoodTime.age(self) -> Int {
  first_day = @first_day else return 0
  (born, now) = (Date.from_day_number(first_day), Date.from_day_number(first_day + @days))
  now.year - born.year - if (now.month, now.day) < (born.month, born.day) { 1 } else { 0 }
}

// Whether NOTES.md lets this portion be left out if those are listed.
pub fn Portion.is_covered_by(self, listed: [Portion]) -> Bool {
  own = @wood_time(today)
  alike = listed
    .filter(each => each.filling == @filling)
    .map(each => each.wood_time(today))
    .filter(each => (each.first_day, each.final_cask) == (own.first_day, own.final_cask))

  alike.any(each => each.days <= own.days)
    and alike.any(each => each.finish_days <= own.finish_days)
}

// Returns the age and any final cask type that can be claimed, or none under three years.
pub fn supportable(portions: [Portion], on: Int) -> (Int, Text?)? {
  times = portions.map(portion => portion.wood_time(on))
  age = try times.map(wood => wood.age()).min()
  if age < 3 { return none }

  for cask in Vessel.all {
    if times.all(
      wood => wood.final_cask == cask.cask_type and wood.finish_days >= cask.finish_days
    ) {
      return (age, cask.cask_type)
    }
  }

  (age, none)
}

// ## Plans

// It takes every source if it names none.
pub data Move { day: Int, cask_type: Text, sources: List<Vessel> }
pub data Plan { moves: List<Move>, rest_days: Int }

pub fn Plan.ready_day(self) -> Int { max(@moves.last()?.day else today, today) + @rest_days }

// Returns all that the sources hold, with the stays that it will have had if it's bottled `on` that
// day.
pub fn Plan.bottled(self, sources: [Vessel], held: [Held], on: Int) -> List<Portion> {
  var portions = List<Portion>()
  for source in sources {
    var stays = @moves
      .filter(move => move.sources.is_empty() or move.sources.has(source))
      .map(move => Stay { vessel: none, cask_type: move.cask_type, from: max(move.day, today) })
    if @rest_days > 0 {
      stays.push(Stay { vessel: none, cask_type: "", from: on - @rest_days })
    }

    for portion in held[Int(source)].portions {
      portions.push(Portion { ..portion, stays: portion.stays + stays })
    }
  }

  portions
}
