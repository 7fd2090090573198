// The periods that one component of a whisky has spent in vessels, and the maturity that they add
// up to.
import time { Date }

part proofs/tally

pub type Material = wood(cask_type: Text) | steel | glass

// The day of a move counts for the vessel that the whisky goes into, so `until` is left out. A
// period that's only planned has no vessel.
pub data Period { vessel: Text?, material: Material, from: Date, until: Date } where from <= until

fn Period.days(self) -> Int { time.days_between(@from, @until) }

// All that a label depends on.
pub data Maturity {
  wood: WoodTime?,  // none for spirit that has never been in a cask
  is_ageing: Bool,  // whether its last period is in a cask
}

pub data WoodTime {
  first_day: Date,
  days: Int,
  final_cask: Text,  // the type of the last cask that it was in
  finish_days: Int,  // its days in that type since it was last in another
} where 0 <= finish_days <= days

// The periods of a whisky from some day on. It's built backward from its last period, and journeys
// that end in the same way share those periods.
pub type Journey { trail: Trail, pub readonly maturity: Maturity, is_one_cask_type: Bool }
  claim is_maturity_of(@maturity, periods_of(@trail))
  claim if @maturity.wood is some(wood) {
    @is_one_cask_type == is_all_in(periods_of(@trail), wood.final_cask)
  }
  claim @tally() == tally_of(periods_of(@trail))

type Trail = end | period(Period, Frozen<Trail>)

pub fn Journey.new() -> Journey {
  Journey {
    trail: :end,
    maturity: Maturity { wood: none, is_ageing: false },
    is_one_cask_type: true,
  }
}

// Returns the journey that begins with `earlier`, and goes on as this one does.
pub fn Journey.after(self, earlier: Period) -> Journey {
  claim periods_of(result.trail) == [earlier] + periods_of(@trail)
  claim result.tally() == @tally().after(earlier.material, earlier.from, earlier.until)

  var maturity = @maturity, is_one_cask_type = @is_one_cask_type
  if @trail is :end { maturity.is_ageing = earlier.material is :wood(_) }

  if earlier.material is :wood(cask_type) {
    (first_day, days) = (earlier.from, earlier.days())
    if @maturity.wood is some(later) {
      is_one_cask_type = is_one_cask_type and cask_type == later.final_cask
      finish_days = later.finish_days + if is_one_cask_type { days } else { 0 }
      maturity.wood = WoodTime { ..later, first_day, days: later.days + days, finish_days }
    } else {
      is_one_cask_type = true
      maturity.wood = WoodTime { first_day, days, final_cask: cask_type, finish_days: days }
    }
  }

  spec rest = periods_of(@trail)
  prove ([earlier] + rest)[1..] == rest
  prove if maturity.wood is some(wood) {
    finish_days_of([earlier] + rest, wood.final_cask)
      == finish_days_of(rest, wood.final_cask)
        + if is_all_in([earlier] + rest, wood.final_cask) { days_in_wood(earlier) } else { 0 }
  }

  prove if maturity.wood is some(wood) {
    is_one_cask_type == is_all_in([earlier] + rest, wood.final_cask)
  }

  prove if maturity.wood is some(wood) {
    wood.finish_days == finish_days_of([earlier] + rest, wood.final_cask)
  }

  Journey { trail: :period(earlier, Frozen.of(@trail)), maturity, is_one_cask_type }
}

// Oldest first.
pub fn Journey.periods(self) -> List<Period> {
  claim result == periods_of(@trail)

  var periods = List<Period>(), rest = @trail
  while rest is :period(period, later) {
    invariant periods + periods_of(rest) == periods_of(@trail)

    periods.push(period)
    rest = later.value
  }

  periods
}

// ## Leaving out journeys that can't matter
// Whisky that's split and mixed again doubles its journeys each time, so only the weakest are
// followed. Each claim on a label depends on just one measure, so those are the least by each.

pub type Measure = age | finish

pub fn WoodTime.by(self, measure: Measure) -> Int {
  match measure {
    :age => @days
    :finish => @finish_days
  }
}

// Whether this journey is no further on than `other` by that measure, whatever came before them
// both. If they come `after_wood`, their first day in wood is an earlier one, so their own needn't
// match.
pub fn Journey.is_no_better_than(self, other: Journey, measure: Measure, after_wood: Bool) -> Bool {
  is_no_more_mature(@maturity, other.maturity, measure, after_wood)
    and @is_one_cask_type == other.is_one_cask_type
}

pub fn is_no_more_mature(a: Maturity, b: Maturity, measure: Measure, after_wood: Bool) -> Bool {
  if a.is_ageing != b.is_ageing { return false }
  match (a.wood, b.wood) {
    (none, none) => true
    (some(x), some(y)) => (after_wood or x.first_day == y.first_day)
      and x.final_cask == y.final_cask
      and x.by(measure) <= y.by(measure)
    else => false
  }
}

// Journeys that can be compared sort together, with the least first. A tie goes by the other
// measure, so a journey that's least by both is chosen for both.
fn Journey.sort_key(
  self,
  measure: Measure,
  after_wood: Bool,
) -> (Bool, Bool, (Int, Str), (Int, Int, Int)) {
  (is_ageing, is_one_cask_type) = (@maturity.is_ageing, @is_one_cask_type)
  wood = @maturity.wood else return (is_ageing, is_one_cask_type, (0, ""), (0, 0, 0))
  first_day: Int = if after_wood { 0 } else { wood.first_day.day_number() }
  days = (wood.by(measure), wood.days, wood.finish_days)
  (is_ageing, is_one_cask_type, (first_day, wood.final_cask[..]), days)
}

// Returns the positions of the journeys to keep.
pub fn find_weakest(journeys: [Journey], after_wood: Bool) -> List<Int> {
  claim every kept in result { 0 <= kept < journeys.size }
  claim every measure: Measure {
    every journey in journeys {
      any kept in result {
        journeys[kept].is_no_better_than(journey, measure, after_wood)
      }
    }
  }

  youngest = find_least(journeys, :age, after_wood)
  least_finished = find_least(journeys, :finish, after_wood)
  Set.of(youngest + least_finished).keys()
}

fn find_least(journeys: [Journey], measure: Measure, after_wood: Bool) -> List<Int> {
  claim every kept in result { 0 <= kept < journeys.size }
  claim every journey in journeys {
    any kept in result {
      journeys[kept].is_no_better_than(journey, measure, after_wood)
    }
  }

  order = List
    .filled_by(journeys.size, at => at)
    .sorted_by(at => journeys[at].sort_key(measure, after_wood))
  var least = List<Int>()
  for done, at in order {
    invariant every kept in least { 0 <= kept < journeys.size }
    invariant every seen in order[..done] {
      any kept in least {
        journeys[kept].is_no_better_than(journeys[seen], measure, after_wood)
      }
    }

    if least.last() is some(last)
        and journeys[last].is_no_better_than(journeys[at], measure, after_wood) {
      continue
    }

    least.push(at)
  }

  least
}

// ## What periods add up to

pub spec fn Journey.all_periods(self) -> [Period] { periods_of(@trail) }

spec fn periods_of(trail: Trail) -> [Period] {
  match trail {
    :end => []
    :period(period, later) => [period] + periods_of(later.value)
  }
}

spec fn is_in_wood(period: Period) -> Bool { period.material is :wood(_) }

spec fn days_in_wood(period: Period) -> Int {
  if is_in_wood(period) { time.epoch_day(period.until) - time.epoch_day(period.from) } else { 0 }
}

// Whether every cask among these periods is of this type.
spec fn is_all_in(periods: [Period], cask_type: Text) -> Bool {
  every period in periods {
    if period.material is :wood(each) { each == cask_type }
  }
}

// The days in wood that no cask of another type came after.
spec fn finish_days_of(periods: [Period], cask_type: Text) -> Int {
  claim if not periods.any(period => is_in_wood(period)) { result == 0 }

  first = periods.first() else return 0
  counted = if is_all_in(periods, cask_type) { days_in_wood(first) } else { 0 }
  counted + finish_days_of(periods[1..], cask_type)
}

spec fn is_maturity_of(maturity: Maturity, periods: [Period]) -> Bool {
  casks = periods.filter(period => is_in_wood(period))
  if maturity.is_ageing != (periods.last() is some(last) and is_in_wood(last)) { return false }
  days = periods.sum(period => days_in_wood(period))
  wood = maturity.wood else return casks.is_empty() and days == 0

  not casks.is_empty()
    and wood.first_day == casks[0].from
    and wood.days == days
    and casks[casks.size - 1].material == :wood(wood.final_cask)
    and wood.finish_days == finish_days_of(periods, wood.final_cask)
}
