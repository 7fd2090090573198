// The proof that tracing leaves out no whisky that could decide a label.
//
// Take any whisky that the sources hold, and call its tally the target. At each point in the walk,
// a component that's no better has been found, or else some exit can still be followed back to one.
// The walk drops exits and skips pours, but each time another does as well.
part of tracing

// ## Following every way back

spec fn Pour.tally_by(self, exit: Exit) -> Tally {
  exit.onward.tally().after(@material, @date, exit.date)
}

// Whether some whisky in the pour `at`, if it went on as `onward`, is no better than the target.
spec fn reaches(target: Tally, onward: Tally, at: Int, pours: [Pour]) -> Bool {
  decreases max(at, 0)

  pour = pours.get(at) else return false
  if pour.drawn_from.is_empty() { return onward.is_no_better_than(target, after_wood: false) }

  any earlier in 0..at {
    pour.drawn_from.has(pours[earlier].into)
      and reaches(target, pours[earlier].tally_until(pour, onward), earlier, pours)
  }
}

spec fn Pour.tally_until(self, next: Pour, onward: Tally) -> Tally {
  onward.after(@material, @date, next.date)
}

// Where first days in wood don't match yet, every way back passes through a cask that makes them.
proof fn weaker_reaches(
  target: Tally,
  weaker: Tally,
  other: Tally,
  at: Int,
  pasts: [Past],
  pours: [Pour],
) {
  require are_pasts(pasts, pours), 0 <= at < pours.size
  require weaker.is_no_better_than(
    other,
    pasts[at] == :all_in_wood and pours[at].material is not :wood(_),
  )
  claim if reaches(target, other, at, pours) { reaches(target, weaker, at, pours) }
  decreases at

  pour = pours[at]
  prove every earlier in 0..at {
    if pour.drawn_from.has(pours[earlier].into)
        and reaches(target, pours[earlier].tally_until(pour, other), earlier, pours) {
      reaches(target, pours[earlier].tally_until(pour, weaker), earlier, pours)
    }
  } by {
    weaker_reaches(
      target,
      pours[earlier].tally_until(pour, weaker),
      pours[earlier].tally_until(pour, other),
      earlier,
      pasts,
      pours,
    )
  }
}

// New spirit has at least one way back, and none of them adds anything.
proof fn new_spirit_reaches(target: Tally, onward: Tally, at: Int, pasts: [Past], pours: [Pour]) {
  require are_pasts(pasts, pours), 0 <= at < pours.size
  require pasts[at] == :new_spirit, not onward.is_empty
  claim reaches(target, onward, at, pours) == onward.is_no_better_than(target, after_wood: false)
  decreases at

  pour = pours[at]
  prove every earlier in 0..at {
    if pour.drawn_from.has(pours[earlier].into) {
      reaches(target, pours[earlier].tally_until(pour, onward), earlier, pours)
        == onward.is_no_better_than(target, after_wood: false)
    }
  } by {
    new_spirit_reaches(target, onward, earlier, pasts, pours)
  }
}

// ## The walk

spec fn Walk.can_reach(self, target: Tally, at: Int, pours: [Pour]) -> Bool {
  pour = pours.get(at) else return false
  any exit in @exits_of(pour.into) { reaches(target, pour.tally_by(exit), at, pours) }
}

// Whether something no better than the target is found, or can be from the pours before `at`.
spec fn Walk.covers(self, target: Tally, at: Int, pours: [Pour]) -> Bool {
  any component in @found {
    component.journey.tally().is_no_better_than(target, after_wood: false)
  } or any earlier in 0..at { @can_reach(target, earlier, pours) }
}

spec fn Walk.is_complete(self, at: Int, sources: [Lot], pours: [Pour], today: Date) -> Bool {
  every held: Component {
    if is_held(held, sources, pours, today) { @covers(held.journey.tally(), at, pours) }
  }
}

// Whether the whisky that left by `exit` has been followed back through this pour.
spec fn Walk.has_followed(self, exit: Exit, pour: Pour, lots: [Lot]) -> Bool {
  tally = pour.tally_by(exit)
  if pour.drawn_from.is_empty() {
    return any component in @found { component.journey.tally() == tally }
  }

  every lot in lots {
    any added in @exits_of(lot) { added.date == pour.date and added.onward.tally() == tally }
  }
}

spec fn Walk.stands_for(self, kept: Exit, exit: Exit, pour: Pour, past: Past, lots: [Lot]) -> Bool {
  pour.tally_by(kept).is_no_better_than(pour.tally_by(exit), after_wood: past == :all_in_wood)
    and @has_followed(kept, pour, lots)
    and (past == :new_spirit or @exits_of(pour.into).has(kept))
}

// Whether all that's lost since `was` is exits of this pour's lot, and another stands for each.
spec fn Walk.keeps_weakest(self, was: Walk, pour: Pour, past: Past, lots: [Lot]) -> Bool {
  later = was.exits_of(pour.into)
  every component in was.found { @found.has(component) }
    and every lot: Lot {
      lot == pour.into or every exit in was.exits_of(lot) { @exits_of(lot).has(exit) }
    }
    and every exit in later {
      any kept in later { @stands_for(kept, exit, pour, past, lots) }
    }
}

proof fn way_is_covered(
  walk: Walk,
  target: Tally,
  periods: [Period],
  at: Int,
  sources: [Lot],
  pours: [Pour],
  today: Date,
) {
  require every lot in sources {
    walk.exits_of(lot) == [Exit { date: today, onward: Journey() }]
  }

  require is_way(periods, at, sources, pours, today), reaches(target, tally_of(periods), at, pours)
  claim walk.covers(target, pours.size, pours)
  decreases periods.size

  if periods.size == 1 { return }

  prove every next in at + 1..pours.size {
    if pours[next].drawn_from.has(pours[at].into)
        and pours[next].date == periods[0].until
        and is_way(periods[1..], next, sources, pours, today) {
      walk.covers(target, pours.size, pours)
    }
  } by {
    way_is_covered(walk, target, periods[1..], next, sources, pours, today)
  }
}

proof fn starts_complete(walk: Walk, sources: [Lot], pours: [Pour], today: Date) {
  require every lot in sources {
    walk.exits_of(lot) == [Exit { date: today, onward: Journey() }]
  }

  claim walk.is_complete(pours.size, sources, pours, today)

  prove every held: Component {
    every at, pour in pours {
      if pour.drawn_from.is_empty()
          and is_way(held.journey.all_periods(), at, sources, pours, today) {
        walk.covers(held.journey.tally(), pours.size, pours)
      }
    }
  } by {
    way_is_covered(
      walk,
      held.journey.tally(),
      held.journey.all_periods(),
      at,
      sources,
      pours,
      today,
    )
  }
}

proof fn followed_covers(
  walk: Walk,
  target: Tally,
  exit: Exit,
  at: Int,
  lots: [Lot],
  pasts: [Past],
  pours: [Pour],
) {
  require are_pasts(pasts, pours), 0 <= at < pours.size, is_enough_to_follow(lots, at, pasts, pours)
  require walk.has_followed(exit, pours[at], lots),
    reaches(target, pours[at].tally_by(exit), at, pours)
  claim walk.covers(target, at, pours)

  (pour, tally) = (pours[at], pours[at].tally_by(exit))
  if pour.drawn_from.is_empty() { return }

  prove every earlier in 0..at {
    if lots.has(pours[earlier].into)
        and reaches(target, pours[earlier].tally_until(pour, tally), earlier, pours) {
      walk.can_reach(target, earlier, pours)
    }
  }

  if lots == pour.drawn_from { return }

  // One lot of new spirit does as well as any other.
  prove is_past_of(at, pasts, pours) and is_poured_before(lots[0], at, pours)
  new_spirit_reaches(target, tally, at, pasts, pours)
  prove every earlier in 0..at {
    if pours[earlier].into == lots[0] { walk.can_reach(target, earlier, pours) }
  }
}

// Two pours into a lot that's still all new spirit reach the same targets.
proof fn new_spirit_is_alike(
  target: Tally,
  exit: Exit,
  earlier: Int,
  at: Int,
  pasts: [Past],
  pours: [Pour],
) {
  require are_pasts(pasts, pours), 0 <= earlier <= at < pours.size
  require pours[earlier].into == pours[at].into, pasts[at] == :new_spirit
  claim reaches(target, pours[earlier].tally_by(exit), earlier, pours)
    == reaches(target, pours[at].tally_by(exit), at, pours)

  // From either pour, only the exit's onward journey counts.
  new_spirit_reaches(target, pours[at].tally_by(exit), at, pasts, pours)
  new_spirit_reaches(target, pours[earlier].tally_by(exit), earlier, pasts, pours)
}

// An exit that's weaker from one pour is weaker from an earlier one into the same lot.
proof fn weaker_exit_reaches(
  target: Tally,
  kept: Exit,
  exit: Exit,
  earlier: Int,
  at: Int,
  pasts: [Past],
  pours: [Pour],
) {
  require are_pasts(pasts, pours), 0 <= earlier <= at < pours.size
  require pours[earlier].into == pours[at].into
  require pours[at].tally_by(kept)
    .is_no_better_than(pours[at].tally_by(exit), pasts[at] == :all_in_wood)
  require reaches(target, pours[earlier].tally_by(exit), earlier, pours)
  claim reaches(target, pours[earlier].tally_by(kept), earlier, pours)

  weaker_reaches(
    target,
    pours[earlier].tally_by(kept),
    pours[earlier].tally_by(exit),
    earlier,
    pasts,
    pours,
  )
}

proof fn following_covers(
  was: Walk,
  now: Walk,
  target: Tally,
  at: Int,
  lots: [Lot],
  pasts: [Past],
  pours: [Pour],
) {
  require are_pasts(pasts, pours), 0 <= at < pours.size, is_enough_to_follow(lots, at, pasts, pours)
  require was.covers(target, at + 1, pours), now.keeps_weakest(was, pours[at], pasts[at], lots)
  claim now.covers(target, at, pours)

  later = was.exits_of(pours[at].into)
  prove every earlier in 0..at + 1 {
    every exit in later {
      every kept in later {
        if pours[earlier].into == pours[at].into
            and reaches(target, pours[earlier].tally_by(exit), earlier, pours)
            and now.stands_for(kept, exit, pours[at], pasts[at], lots) {
          now.covers(target, at, pours)
        }
      }
    }
  } by {
    // A lot of new spirit loses its exits here, so this pour has to do for the earlier ones.
    if pasts[at] == :new_spirit { new_spirit_is_alike(target, exit, earlier, at, pasts, pours) }
    if pasts[at] == :new_spirit or earlier == at {
      weaker_exit_reaches(target, kept, exit, at, at, pasts, pours)
      followed_covers(now, target, kept, at, lots, pasts, pours)
    } else {
      weaker_exit_reaches(target, kept, exit, earlier, at, pasts, pours)
    }
  }
}

proof fn skipping_covers(walk: Walk, target: Tally, at: Int, pasts: [Past], pours: [Pour]) {
  require are_pasts(pasts, pours), 0 <= at < pours.size, is_enough_to_follow(none, at, pasts, pours)
  require walk.covers(target, at + 1, pours)
  claim walk.covers(target, at, pours)

  prove every earlier in 0..at {
    every exit in walk.exits_of(pours[at].into) {
      if pours[earlier].into == pours[at].into
          and reaches(target, pours[at].tally_by(exit), at, pours) {
        walk.can_reach(target, earlier, pours)
      }
    }
  } by {
    new_spirit_is_alike(target, exit, earlier, at, pasts, pours)
  }
}

proof fn stays_complete(
  was: Walk,
  now: Walk,
  at: Int,
  followed: [Lot]?,
  pasts: [Past],
  sources: [Lot],
  pours: [Pour],
  today: Date,
) {
  require are_pasts(pasts, pours),
    0 <= at < pours.size,
    is_enough_to_follow(followed, at, pasts, pours)
  require was.is_complete(at + 1, sources, pours, today)
  require if followed is some(lots) {
    now.keeps_weakest(was, pours[at], pasts[at], lots)
  } else {
    identical(now, was)
  }

  claim now.is_complete(at, sources, pours, today)

  prove every held: Component {
    if is_held(held, sources, pours, today) { now.covers(held.journey.tally(), at, pours) }
  } by {
    if followed is some(lots) {
      following_covers(was, now, held.journey.tally(), at, lots, pasts, pours)
    } else {
      skipping_covers(was, held.journey.tally(), at, pasts, pours)
    }
  }
}
