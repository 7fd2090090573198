// The proof that tracing finds only whisky that the sources hold.
part of tracing

// Whether `whole` is a stay from this pour until `exit`, and then that exit's onward journey.
spec fn Pour.leads_to(self, exit: Exit, whole: Journey) -> Bool {
  opaque
  periods = whole.all_periods()
  first = periods.first() else return false
  @begins(first) and first.until == exit.date and periods[1..] == exit.onward.all_periods()
}

// Whether all that has changed since `was` is that `pruned` has lost some exits.
spec fn Walk.only_drops(self, was: Walk, pruned: Lot) -> Bool {
  every exit in @exits_of(pruned) { was.exits_of(pruned).has(exit) }
    and every lot: Lot { lot == pruned or @exits_of(lot) == was.exits_of(lot) }
}

// Whether these journeys go from the pour by its lot's exits, and none by another exit is weaker.
spec fn Walk.leads_to(self, journeys: [Journey], pour: Pour, after_wood: Bool) -> Bool {
  exits = @exits_of(pour.into)
  every journey in journeys {
    any exit in exits { pour.leads_to(exit, journey) }
  }
    and every measure: Measure {
      every exit in exits {
        has_weaker(journeys, Target { tally: pour.tally_by(exit), measure }, after_wood)
      }
    }
}

spec fn are_ways_from(
  journeys: [Journey],
  at: Int,
  sources: [Lot],
  pours: [Pour],
  as_of: Date,
) -> Bool {
  every journey in journeys { is_way(journey.all_periods(), at, sources, pours, as_of) }
}

spec fn are_ways(onward: [List<Journey>], sources: [Lot], pours: [Pour], as_of: Date) -> Bool {
  onward.size == pours.size
    and every at, journeys in onward { are_ways_from(journeys, at, sources, pours, as_of) }
}

// Whether whisky did leave `lot` in this way, by the pour `at` or a later one, or is still there.
spec fn Exit.is_real(self, lot: Lot, at: Int, sources: [Lot], pours: [Pour], as_of: Date) -> Bool {
  periods = @onward.all_periods()
  if periods.is_empty() { return sources.has(lot) and @date == as_of }

  any next, pour in pours {
    next >= at
      and pour.drawn_from.has(lot)
      and pour.date == @date
      and is_way(periods, next, sources, pours, as_of)
  }
}

spec fn Walk.is_sound(self, at: Int, sources: [Lot], pours: [Pour], as_of: Date) -> Bool {
  every lot: Lot {
    every exit in @exits_of(lot) { exit.is_real(lot, at, sources, pours, as_of) }
  }
}

proof fn ways_grow(
  walk: Walk,
  journeys: [Journey],
  at: Int,
  sources: [Lot],
  pours: [Pour],
  as_of: Date,
) {
  require 0 <= at < pours.size, walk.is_sound(at + 1, sources, pours, as_of)
  require every journey in journeys {
    any exit in walk.exits_of(pours[at].into) { pours[at].leads_to(exit, journey) }
  }

  claim are_ways_from(journeys, at, sources, pours, as_of)
}

proof fn stays_sound(
  was: Walk,
  pruned: Walk,
  now: Walk,
  lots: [Lot],
  journeys: [Journey],
  at: Int,
  sources: [Lot],
  pours: [Pour],
  as_of: Date,
) {
  require 0 <= at < pours.size, was.is_sound(at + 1, sources, pours, as_of)
  require pruned.only_drops(was, pours[at].into),
    now.has_added(pruned, lots, pours[at].date, journeys)
  require are_ways_from(journeys, at, sources, pours, as_of)
  require every lot in lots { pours[at].drawn_from.has(lot) }
  claim now.is_sound(at, sources, pours, as_of)

  prove pruned.is_sound(at, sources, pours, as_of)
}
