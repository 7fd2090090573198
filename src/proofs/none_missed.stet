// The proof that `journeys_after` leaves out no way that could decide a label.
//
// Each pour has a journey that's as weak as any that's one step longer than a later pour's. So, by
// induction, it has one that's as weak as any way at all.
part of tracing

spec fn has_fixed_materials(pours: [Pour]) -> Bool {
  every a in pours {
    every b in pours {
      if a.into == b.into { a.material == b.material }
    }
  }
}

spec fn Pour.tally_until(self, date: Date, onward: Tally) -> Tally {
  onward.after(@material, @date, date)
}

spec fn Pour.tally_by(self, exit: Exit) -> Tally { @tally_until(exit.date, exit.onward.tally()) }

// Some whisky that tracing has to match, by one measure.
spec data Target { tally: Tally, measure: Measure }

spec fn Component.target(self, measure: Measure) -> Target {
  Target { tally: @journey.tally(), measure }
}

spec fn Target.is_met_by(self, tally: Tally, after_wood: Bool) -> Bool {
  tally.is_no_better_than(@tally, @measure, after_wood)
}

spec fn has_weaker(journeys: [Journey], target: Target, after_wood: Bool) -> Bool {
  any journey in journeys { target.is_met_by(journey.tally(), after_wood) }
}

spec fn Walk.has_weaker(self, pour: Pour, target: Target, after_wood: Bool) -> Bool {
  any exit in @exits_of(pour.into) { target.is_met_by(pour.tally_by(exit), after_wood) }
}

// Whether the exits that are left of the pour's lot are as weak as any that it had in `was`.
spec fn Walk.keeps_weakest(self, was: Walk, pour: Pour, after_wood: Bool) -> Bool {
  every measure: Measure {
    every exit in was.exits_of(pour.into) {
      @has_weaker(pour, Target { tally: pour.tally_by(exit), measure }, after_wood)
    }
  }
}

// Whether the target is that of staying in the pour's lot until `as_of`, or of going on by one of
// the journeys of the pour `from` or a later one.
spec fn Pour.steps_to(
  self,
  target: Target,
  onward: [List<Journey>],
  from: Int,
  sources: [Lot],
  pours: [Pour],
  as_of: Date,
) -> Bool {
  (sources.has(@into) and target.tally == @tally_until(as_of, tally_of([])))
    or any next, later in pours {
      from <= next < onward.size and later.drawn_from.has(@into) and any journey in onward[next] {
        target.tally == @tally_until(later.date, journey.tally())
      }
    }
}

// Whether the pours from `from` on have their weakest journeys.
spec fn are_weakest(
  onward: [List<Journey>],
  from: Int,
  sources: [Lot],
  pours: [Pour],
  as_of: Date,
) -> Bool {
  onward.size == pours.size and every at, pour in pours {
    every target: Target {
      if at >= from and pour.steps_to(target, onward, at + 1, sources, pours, as_of) {
        has_weaker(onward[at], target, after_wood: true)
      }
    }
  }
}

// Whether the walk has the exits that any pour would need, of those that come from `from` on.
spec fn Walk.is_complete(
  self,
  onward: [List<Journey>],
  from: Int,
  sources: [Lot],
  pours: [Pour],
  as_of: Date,
) -> Bool {
  every pour in pours {
    every target: Target {
      if pour.steps_to(target, onward, from, sources, pours, as_of) {
        @has_weaker(pour, target, after_wood: true)
      }
    }
  }
}

spec fn differ_only_at(a: [List<Journey>], b: [List<Journey>], at: Int) -> Bool {
  a.size == b.size and every other in 0..a.size { other == at or a[other] == b[other] }
}

proof fn stays_weakest(
  was: Walk,
  before: [List<Journey>],
  onward: [List<Journey>],
  at: Int,
  sources: [Lot],
  pours: [Pour],
  as_of: Date,
) {
  require 0 <= at < pours.size, differ_only_at(before, onward, at)
  require are_weakest(before, at + 1, sources, pours, as_of)
  require was.is_complete(before, at + 1, sources, pours, as_of)
  require was.leads_to(onward[at], pours[at], after_wood: true)
  claim are_weakest(onward, at, sources, pours, as_of)

  prove every done in at..pours.size {
    every target: Target {
      if pours[done].steps_to(target, onward, done + 1, sources, pours, as_of) {
        has_weaker(onward[done], target, after_wood: true)
      }
    }
  } by {
    prove pours[done].steps_to(target, before, done + 1, sources, pours, as_of)
    cases done == at
  }
}

proof fn stays_complete(
  was: Walk,
  pruned: Walk,
  now: Walk,
  before: [List<Journey>],
  onward: [List<Journey>],
  at: Int,
  sources: [Lot],
  pours: [Pour],
  as_of: Date,
) {
  require 0 <= at < pours.size, onward.size == pours.size, differ_only_at(before, onward, at)
  require has_fixed_materials(pours), was.is_complete(before, at + 1, sources, pours, as_of)

  spec pour = pours[at]

  require pruned.only_drops(was, pour.into)
  require pruned.keeps_weakest(was, pour, after_wood: true)

  require now.has_added(pruned, pour.drawn_from, pour.date, onward[at])

  claim now.is_complete(onward, at, sources, pours, as_of)

  prove every other in pours {
    every target: Target {
      if other.steps_to(target, onward, at, sources, pours, as_of) {
        now.has_weaker(other, target, after_wood: true)
      }
    }
  } by {
    if other.steps_to(target, before, at + 1, sources, pours, as_of) {
      pruning_keeps(was, pruned, pour, other, target)
      prove every exit in pruned.exits_of(other.into) { now.exits_of(other.into).has(exit) }
    } else {
      prove pour.drawn_from.has(other.into) and any journey in onward[at] {
        target.tally == other.tally_until(pour.date, journey.tally())
      }

      prove every journey in onward[at] {
        now.exits_of(other.into).has(Exit { date: pour.date, onward: journey })
      }
    }
  }
}

// An exit that's weaker from one pour is weaker from any other into the same lot.
proof fn pruning_keeps(was: Walk, pruned: Walk, pour: Pour, other: Pour, target: Target) {
  require pruned.only_drops(was, pour.into),
    other.into != pour.into or other.material == pour.material
  require pruned.keeps_weakest(was, pour, after_wood: true)

  require was.has_weaker(other, target, after_wood: true)
  claim pruned.has_weaker(other, target, after_wood: true)

  if other.into != pour.into { return }

  prove every exit in was.exits_of(pour.into) {
    every kept in pruned.exits_of(pour.into) {
      if pour.tally_by(kept)
            .is_no_better_than(pour.tally_by(exit), target.measure, after_wood: true)
          and target.is_met_by(other.tally_by(exit), after_wood: true) {
        target.is_met_by(other.tally_by(kept), after_wood: true)
      }
    }
  }
}

proof fn no_way_is_weaker(
  periods: [Period],
  measure: Measure,
  at: Int,
  onward: [List<Journey>],
  sources: [Lot],
  pours: [Pour],
  as_of: Date,
) {
  require are_weakest(onward, 0, sources, pours, as_of), is_way(periods, at, sources, pours, as_of)
  claim has_weaker(onward[at], Target { tally: tally_of(periods), measure }, after_wood: true)
  decreases periods.size

  (pour, until) = (pours[at], periods[0].until)
  target = Target { tally: tally_of(periods), measure }
  if periods.size == 1 { return }

  prove every next in at + 1..pours.size {
    if pours[next].drawn_from.has(pour.into)
        and pours[next].date == until
        and is_way(periods[1..], next, sources, pours, as_of) {
      has_weaker(onward[at], target, after_wood: true)
    }
  } by {
    no_way_is_weaker(periods[1..], measure, next, onward, sources, pours, as_of)
    prove every journey in onward[next] {
      if journey.tally().is_no_better_than(tally_of(periods[1..]), measure, after_wood: true) {
        has_weaker(onward[at], target, after_wood: true)
      }
    } by {
      step = pour.tally_until(until, journey.tally())
      prove pour.steps_to(Target { tally: step, measure }, onward, at + 1, sources, pours, as_of)
      prove target.is_met_by(step, after_wood: true)
    }
  }
}
