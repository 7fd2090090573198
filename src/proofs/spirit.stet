// The proof that following new spirit back leaves out no whisky that could decide a label.
//
// Take any whisky that the sources hold, and either measure, as the target. At each point in the
// walk, a component that's no better has been found, or else a pour that's still to be followed
// leads to one. Time outside wood adds nothing, so it doesn't matter which way the spirit is
// followed.
part of tracing

// ## Which pours are followed

// Whether a pour before `at` that's followed has put new spirit in this lot.
spec fn has_spirit(lot: Lot, at: Int, followed: [List<Lot>?], pours: [Pour]) -> Bool {
  any earlier, pour in pours {
    earlier < at
      and earlier < followed.size
      and followed[earlier] is not none
      and pour.into == lot
      and pour.material is not :wood(_)
  }
}

spec fn carries_spirit(at: Int, followed: [List<Lot>?], pours: [Pour]) -> Bool {
  pour = pours.get(at) else return false
  pour.drawn_from.is_empty() or any lot in pour.drawn_from { has_spirit(lot, at, followed, pours) }
}

// Spirit is followed to a lot that has some, or else is left to an earlier pour into its own lot.
spec fn is_enough_at(at: Int, followed: [List<Lot>?], pours: [Pour]) -> Bool {
  if not (0 <= at < followed.size <= pours.size) { return false }

  pour = pours[at]
  lots = followed[at]
    else return not carries_spirit(at, followed, pours)
      or (pour.material is not :wood(_) and has_spirit(pour.into, at, followed, pours))

  lots.is_empty() == pour.drawn_from.is_empty() and every lot in lots {
    pour.drawn_from.has(lot) and has_spirit(lot, at, followed, pours)
  }
}

spec fn is_enough_to_follow(followed: [List<Lot>?], pours: [Pour]) -> Bool {
  every at in 0..followed.size { is_enough_at(at, followed, pours) }
}

// The same, in terms of the lots that have spirit before and after the pour.
spec fn Pour.moves_spirit(
  self,
  followed: List<Lot>?,
  was: Map<Lot, Spirit>,
  now: Map<Lot, Spirit>,
) -> Bool {
  is_stored = followed is not none and @material is not :wood(_)
  is_enough = if followed is some(lots) {
    lots.is_empty() == @drawn_from.is_empty()
      and every lot in lots { @drawn_from.has(lot) and was.has(lot) }
  } else {
    (not @drawn_from.is_empty() and every lot in @drawn_from { not was.has(lot) })
      or (@material is not :wood(_) and was.has(@into))
  }

  is_enough and every lot: Lot {
    now.has(lot) == (was.has(lot) or (is_stored and lot == @into))
  }
}

// ## The walk

spec fn Walk.can_reach(
  self,
  target: Target,
  at: Int,
  onward: [List<Journey>],
  followed: [List<Lot>?],
  pours: [Pour],
) -> Bool {
  if not (0 <= at < pours.size and at < onward.size and at < followed.size) { return false }

  followed[at] is not none
    and if pours[at].material is :wood(_) {
      has_weaker(onward[at], target, after_wood: false)
    } else {
      @has_weaker(pours[at], target, after_wood: false)
    }
}

// Whether something no better than the target can be found from the pours before `at`.
spec fn Walk.covers(
  self,
  target: Target,
  at: Int,
  onward: [List<Journey>],
  followed: [List<Lot>?],
  pours: [Pour],
) -> Bool {
  any earlier in 0..at { @can_reach(target, earlier, onward, followed, pours) }
}

spec fn is_found(target: Target, found: [Component]) -> Bool {
  any component in found {
    target.is_met_by(component.journey.tally(), after_wood: false)
  }
}

// What new spirit comes to, whichever vessel it leaves by this exit.
spec fn Exit.spirit_tally(self) -> Tally { @onward.tally().after(:steel, @date, @date) }

proof fn exit_covers(
  walk: Walk,
  target: Target,
  lot: Lot,
  exit: Exit,
  at: Int,
  onward: [List<Journey>],
  followed: [List<Lot>?],
  pours: [Pour],
) {
  require onward.size == pours.size,
    has_spirit(lot, at, followed, pours),
    walk.exits_of(lot).has(exit)
  require target.is_met_by(exit.spirit_tally(), after_wood: false)
  claim walk.covers(target, at, onward, followed, pours)
}

// The journeys from a pour into a cask all have the same first day in wood.
proof fn cask_has_weaker(
  periods: [Period],
  measure: Measure,
  at: Int,
  onward: [List<Journey>],
  sources: [Lot],
  pours: [Pour],
  as_of: Date,
) {
  require are_ways(onward, sources, pours, as_of), are_weakest(onward, 0, sources, pours, as_of)
  require is_way(periods, at, sources, pours, as_of), pours[at].material is :wood(_)
  claim has_weaker(onward[at], Target { tally: tally_of(periods), measure }, after_wood: false)

  no_way_is_weaker(periods, measure, at, onward, sources, pours, as_of)
  prove tally_of(periods).wood?.first_day == pours[at].date
  prove every journey in onward[at] { journey.tally().wood?.first_day == pours[at].date } by {
    prove is_way(journey.all_periods(), at, sources, pours, as_of)
    prove journey.tally() == tally_of(journey.all_periods())
  }
}

proof fn way_is_covered(
  walk: Walk,
  periods: [Period],
  measure: Measure,
  at: Int,
  onward: [List<Journey>],
  followed: [List<Lot>?],
  sources: [Lot],
  pours: [Pour],
  as_of: Date,
) {
  require every lot in sources {
    walk.exits_of(lot) == [Exit { date: as_of, onward: Journey() }]
  }

  require are_ways(onward, sources, pours, as_of), are_weakest(onward, 0, sources, pours, as_of)
  require followed.size == pours.size, is_enough_to_follow(followed, pours)
  require is_way(periods, at, sources, pours, as_of), carries_spirit(at, followed, pours)
  claim walk.covers(
    Target { tally: tally_of(periods), measure },
    pours.size,
    onward,
    followed,
    pours,
  )
  decreases periods.size

  (pour, target) = (pours[at], Target { tally: tally_of(periods), measure })
  if pour.material is :wood(_) {
    cask_has_weaker(periods, measure, at, onward, sources, pours, as_of)
    return
  }

  prove has_spirit(pour.into, at + 1, followed, pours)
  if periods.size == 1 { return }

  // The stay outside wood adds nothing, so the target is the same from the next pour.
  prove target.tally == tally_of(periods[1..])
  prove every next in at + 1..pours.size {
    if pours[next].drawn_from.has(pour.into) and is_way(periods[1..], next, sources, pours, as_of) {
      walk.covers(target, pours.size, onward, followed, pours)
    }
  } by {
    way_is_covered(walk, periods[1..], measure, next, onward, followed, sources, pours, as_of)
  }
}

proof fn starts_covered(
  walk: Walk,
  measure: Measure,
  onward: [List<Journey>],
  followed: [List<Lot>?],
  sources: [Lot],
  pours: [Pour],
  as_of: Date,
) {
  require every lot in sources {
    walk.exits_of(lot) == [Exit { date: as_of, onward: Journey() }]
  }

  require are_ways(onward, sources, pours, as_of), are_weakest(onward, 0, sources, pours, as_of)
  require followed.size == pours.size, is_enough_to_follow(followed, pours)
  claim every held: Component {
    if is_held(held, sources, pours, as_of) {
      walk.covers(held.target(measure), pours.size, onward, followed, pours)
    }
  }

  prove every held: Component {
    every at, pour in pours {
      if pour.drawn_from.is_empty()
          and is_way(held.journey.all_periods(), at, sources, pours, as_of) {
        walk.covers(held.target(measure), pours.size, onward, followed, pours)
      }
    }
  } by {
    way_is_covered(
      walk,
      held.journey.all_periods(),
      measure,
      at,
      onward,
      followed,
      sources,
      pours,
      as_of,
    )
  }
}

proof fn stays_covered(
  was: Walk,
  pruned: Walk,
  now: Walk,
  target: Target,
  lots: List<Lot>,
  journeys: [Journey],
  at: Int,
  onward: [List<Journey>],
  followed: [List<Lot>?],
  pours: [Pour],
) {
  require onward.size == pours.size,
    is_enough_at(at, followed, pours),
    followed[at] == lots,
    not target.tally.is_empty

  spec pour = pours[at]

  require if pour.material is :wood(_) {
    identical(pruned, was) and journeys == onward[at]
  } else {
    pruned.only_drops(was, pour.into) and was.leads_to(journeys, pour, after_wood: false)
  }

  require now.has_added(pruned, lots, pour.date, journeys),
    was.covers(target, at + 1, onward, followed, pours)

  claim now.covers(target, at, onward, followed, pours)
    or (pour.drawn_from.is_empty() and has_weaker(journeys, target, after_wood: false))

  if not has_weaker(journeys, target, after_wood: false) {
    // The target wasn't reached by this pour, or by any exit that it used up.
    prove pour.material is :wood(_) or every exit in was.exits_of(pour.into) {
      not target.is_met_by(exit.spirit_tally(), after_wood: false)
    }
  } else if not pour.drawn_from.is_empty() {
    prove every journey in journeys {
      if target.is_met_by(journey.tally(), after_wood: false) {
        now.covers(target, at, onward, followed, pours)
      }
    } by {
      exit_covers(
        now,
        target,
        lots[0],
        Exit { date: pour.date, onward: journey },
        at,
        onward,
        followed,
        pours,
      )
    }
  }
}
