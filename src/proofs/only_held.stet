// The proof that tracing finds only whisky that the sources hold.
part of tracing

// Whether `whole` is a stay from this pour until `exit`, and then that exit's onward journey.
spec fn Pour.leads_to(self, exit: Exit, whole: Journey) -> Bool {
  opaque
  periods = whole.all_periods()
  first = periods.first() else return false
  @begins(first) and first.until == exit.date and periods[1..] == exit.onward.all_periods()
}

// Whether all that's new since `was` leads through this pour to one of its lot's exits.
spec fn Walk.only_extends(self, was: Walk, pour: Pour) -> Bool {
  later = was.exits_of(pour.into)
  has_exits = every lot: Lot {
    every exit in @exits_of(lot) {
      was.exits_of(lot).has(exit)
        or (pour.drawn_from.has(lot)
          and exit.date == pour.date
          and any next in later { pour.leads_to(next, exit.onward) })
    }
  }

  has_exits and every component in @found {
    was.found.has(component)
      or (pour.drawn_from.is_empty()
        and component.filling == pour.movement
        and any next in later { pour.leads_to(next, component.journey) })
  }
}

// Whether whisky did leave `lot` in this way, by the pour `at` or a later one, or is still there.
spec fn Exit.is_real(self, lot: Lot, at: Int, sources: [Lot], pours: [Pour], today: Date) -> Bool {
  periods = @onward.all_periods()
  if periods.is_empty() { return sources.has(lot) and @date == today }

  any next, pour in pours {
    next >= at
      and pour.drawn_from.has(lot)
      and pour.date == @date
      and is_way(periods, next, sources, pours, today)
  }
}

spec fn Walk.is_sound(self, at: Int, sources: [Lot], pours: [Pour], today: Date) -> Bool {
  every component in @found { is_held(component, sources, pours, today) } and every lot: Lot {
    every exit in @exits_of(lot) { exit.is_real(lot, at, sources, pours, today) }
  }
}

proof fn way_grows(
  exit: Exit,
  whole: Journey,
  at: Int,
  sources: [Lot],
  pours: [Pour],
  today: Date,
) {
  require 0 <= at < pours.size
  require exit.is_real(pours[at].into, at + 1, sources, pours, today)
  require pours[at].leads_to(exit, whole)
  claim is_way(whole.all_periods(), at, sources, pours, today)
}

proof fn stays_sound(was: Walk, now: Walk, at: Int, sources: [Lot], pours: [Pour], today: Date) {
  require 0 <= at < pours.size
  require was.is_sound(at + 1, sources, pours, today), now.only_extends(was, pours[at])
  claim now.is_sound(at, sources, pours, today)

  prove every exit in was.exits_of(pours[at].into) {
    every whole: Journey {
      if pours[at].leads_to(exit, whole) { is_way(whole.all_periods(), at, sources, pours, today) }
    }
  } by {
    way_grows(exit, whole, at, sources, pours, today)
  }
}
