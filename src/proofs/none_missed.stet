// The proof that `journeys_after` leaves out no way that could decide a label.
//
// Each pour has a journey that's as weak as any that's one step longer than a later pour's. So, by
// induction, it has one that's as weak as any way at all.
part of tracing

spec fn has_fixed_materials(pours: [Pour]) -> Bool {
  every a in pours {
    every b in pours {
      if a.into == b.into { a.material == b.material }
    }
  }
}

spec fn Pour.tally_until(self, date: Date, onward: Tally) -> Tally {
  onward.after(@material, @date, date)
}

spec fn Pour.tally_by(self, exit: Exit) -> Tally { @tally_until(exit.date, exit.onward.tally()) }

spec fn has_weaker(journeys: [Journey], target: Tally, after_wood: Bool) -> Bool {
  any journey in journeys { journey.tally().is_no_better_than(target, after_wood) }
}

spec fn Walk.has_weaker(self, pour: Pour, target: Tally, after_wood: Bool) -> Bool {
  any exit in @exits_of(pour.into) { pour.tally_by(exit).is_no_better_than(target, after_wood) }
}

// Whether `tally` is that of staying in the pour's lot until today, or of going on by one of the
// journeys of the pour `from` or a later one.
spec fn Pour.steps_to(
  self,
  tally: Tally,
  onward: [List<Journey>],
  from: Int,
  sources: [Lot],
  pours: [Pour],
  today: Date,
) -> Bool {
  (sources.has(@into) and tally == @tally_until(today, tally_of([]))) or any next, later in pours {
    from <= next < onward.size
      and later.drawn_from.has(@into)
      and any journey in onward[next] { tally == @tally_until(later.date, journey.tally()) }
  }
}

// Whether the pours from `from` on have their weakest journeys.
spec fn are_weakest(
  onward: [List<Journey>],
  from: Int,
  sources: [Lot],
  pours: [Pour],
  today: Date,
) -> Bool {
  onward.size == pours.size and every at, pour in pours {
    every tally: Tally {
      if at >= from and pour.steps_to(tally, onward, at + 1, sources, pours, today) {
        has_weaker(onward[at], tally, after_wood: true)
      }
    }
  }
}

// Whether the walk has the exits that any pour would need, of those that come from `from` on.
spec fn Walk.is_complete(
  self,
  onward: [List<Journey>],
  from: Int,
  sources: [Lot],
  pours: [Pour],
  today: Date,
) -> Bool {
  every pour in pours {
    every tally: Tally {
      if pour.steps_to(tally, onward, from, sources, pours, today) {
        @has_weaker(pour, tally, after_wood: true)
      }
    }
  }
}

spec fn differ_only_at(a: [List<Journey>], b: [List<Journey>], at: Int) -> Bool {
  a.size == b.size and every other in 0..a.size { other == at or a[other] == b[other] }
}

proof fn stays_weakest(
  was: Walk,
  before: [List<Journey>],
  onward: [List<Journey>],
  at: Int,
  sources: [Lot],
  pours: [Pour],
  today: Date,
) {
  require 0 <= at < pours.size, differ_only_at(before, onward, at)
  require are_weakest(before, at + 1, sources, pours, today)
  require was.is_complete(before, at + 1, sources, pours, today)
  require was.leads_to(onward[at], pours[at], after_wood: true)
  claim are_weakest(onward, at, sources, pours, today)

  prove every done in at..pours.size {
    every tally: Tally {
      if pours[done].steps_to(tally, onward, done + 1, sources, pours, today) {
        has_weaker(onward[done], tally, after_wood: true)
      }
    }
  } by {
    prove pours[done].steps_to(tally, before, done + 1, sources, pours, today)
    cases done == at
  }
}

proof fn stays_complete(
  was: Walk,
  pruned: Walk,
  now: Walk,
  before: [List<Journey>],
  onward: [List<Journey>],
  at: Int,
  sources: [Lot],
  pours: [Pour],
  today: Date,
) {
  require 0 <= at < pours.size, onward.size == pours.size, differ_only_at(before, onward, at)
  require has_fixed_materials(pours), was.is_complete(before, at + 1, sources, pours, today)

  spec pour = pours[at]

  require pruned.only_drops(was, pour.into)
  require every exit in was.exits_of(pour.into) {
    pruned.has_weaker(pour, pour.tally_by(exit), after_wood: true)
  }

  require now.has_added(pruned, pour.drawn_from, pour.date, onward[at])

  claim now.is_complete(onward, at, sources, pours, today)

  prove every other in pours {
    every tally: Tally {
      if other.steps_to(tally, onward, at, sources, pours, today) {
        now.has_weaker(other, tally, after_wood: true)
      }
    }
  } by {
    if other.steps_to(tally, before, at + 1, sources, pours, today) {
      pruning_keeps(was, pruned, pour, other, tally)
      prove every exit in pruned.exits_of(other.into) { now.exits_of(other.into).has(exit) }
    } else {
      prove pour.drawn_from.has(other.into)
        and any journey in onward[at] { tally == other.tally_until(pour.date, journey.tally()) }
      prove every journey in onward[at] {
        now.exits_of(other.into).has(Exit { date: pour.date, onward: journey })
      }
    }
  }
}

// An exit that's weaker from one pour is weaker from any other into the same lot.
proof fn pruning_keeps(was: Walk, pruned: Walk, pour: Pour, other: Pour, target: Tally) {
  require pruned.only_drops(was, pour.into),
    other.into != pour.into or other.material == pour.material
  require every exit in was.exits_of(pour.into) {
    pruned.has_weaker(pour, pour.tally_by(exit), after_wood: true)
  }

  require was.has_weaker(other, target, after_wood: true)
  claim pruned.has_weaker(other, target, after_wood: true)

  if other.into != pour.into { return }

  prove every exit in was.exits_of(pour.into) {
    every kept in pruned.exits_of(pour.into) {
      if pour.tally_by(kept).is_no_better_than(pour.tally_by(exit), after_wood: true)
          and other.tally_by(exit).is_no_better_than(target, after_wood: true) {
        other.tally_by(kept).is_no_better_than(target, after_wood: true)
      }
    }
  }
}

proof fn no_way_is_weaker(
  periods: [Period],
  at: Int,
  onward: [List<Journey>],
  sources: [Lot],
  pours: [Pour],
  today: Date,
) {
  require are_weakest(onward, 0, sources, pours, today), is_way(periods, at, sources, pours, today)
  claim has_weaker(onward[at], tally_of(periods), after_wood: true)
  decreases periods.size

  (pour, until) = (pours[at], periods[0].until)
  if periods.size == 1 {
    prove pour.steps_to(tally_of(periods), onward, at + 1, sources, pours, today)
    return
  }

  prove every next in at + 1..pours.size {
    if pours[next].drawn_from.has(pour.into)
        and pours[next].date == until
        and is_way(periods[1..], next, sources, pours, today) {
      has_weaker(onward[at], tally_of(periods), after_wood: true)
    }
  } by {
    no_way_is_weaker(periods[1..], next, onward, sources, pours, today)
    prove every journey in onward[next] {
      if journey.tally().is_no_better_than(tally_of(periods[1..]), after_wood: true) {
        has_weaker(onward[at], tally_of(periods), after_wood: true)
      }
    } by {
      step = pour.tally_until(until, journey.tally())
      prove pour.steps_to(step, onward, at + 1, sources, pours, today)
      prove step.is_no_better_than(tally_of(periods), after_wood: true)
    }
  }
}
