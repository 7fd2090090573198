// The proof that the pours that are added for a plan take each source's whisky just where its moves
// say.
//
// Each added pour is the only one into its lot, and draws from one other. So the ways to its lot
// are the ways to that one, each a period longer, and the ways to every other lot are as they were.
part of plans

// Whether no pour that's added from now on will be into this lot.
spec fn is_made(lot: Lot, pours: [Pour]) -> Bool {
  lot.vessel is not none or lot.number < pours.size
}

spec fn only_adds_planned(before: [Pour], pours: [Pour], today: Date) -> Bool {
  before.is_prefix_of(pours) and every at in before.size..pours.size {
    pours[at].into.vessel is none
      and pours[at].into.number == at
      and pours[at].date >= today
      and not pours[at].drawn_from.is_empty()
  }
}

// Whether the ways to `lot` are just those that the moves give to the source's whisky.
spec fn ends_in(
  lot: Lot,
  pours: [Pour],
  source: Lot,
  moves: [Move],
  recorded: [Pour],
  today: Date,
) -> Bool {
  opaque
  every way: Way {
    if way.at < recorded.size {
      way.reaches([lot], pours) == way.follows(source, moves, recorded, today)
    }
  }
}

// ## Ways

// The rest of the way, if it goes on by the pour `next`.
spec fn Way.from(self, next: Int) -> Way {
  Way { periods: @periods[min(@periods.size, 1)..], at: next, until: @until }
}

spec fn Way.goes_on_by(self, added: Pour, lot: Lot, before: [Pour]) -> Bool {
  stay = @periods.last() else return false
  stay.vessel == added.into.vessel
    and stay.material == added.material
    and stay.from == added.date
    and stay.until == @until
    and @before(stay).reaches([lot], before)
}

proof fn other_ways_stay(way: Way, lot: Lot, before: [Pour], pours: [Pour]) {
  require before.is_prefix_of(pours),
    every added in before.size..pours.size { pours[added].into != lot }
  claim way.reaches([lot], pours) == way.reaches([lot], before)
  decreases way.periods.size

  if way.periods.size <= 1 { return }

  prove every next in way.at + 1..pours.size {
    tracing.is_way(way.periods[1..], next, [lot], pours, way.until)
      == tracing.is_way(way.periods[1..], next, [lot], before, way.until)
  } by {
    other_ways_stay(way.from(next), lot, before, pours)
  }
}

proof fn ways_go_on(way: Way, lot: Lot, before: [Pour], pours: [Pour]) {
  require before.is_prefix_of(pours), pours.size == before.size + 1, way.at < before.size

  spec added = pours[before.size]

  require added.drawn_from == [lot], every pour in before { pour.into != added.into }

  claim way.reaches([added.into], pours) == way.goes_on_by(added, lot, before)

  decreases way.periods.size

  if way.periods.size <= 1 { return }

  (rest, earlier, stay) =
    (way.periods[1..], way.periods[..way.periods.size - 1], way.periods[way.periods.size - 1])
  is_added = stay.vessel == added.into.vessel
    and stay.material == added.material
    and stay.from == added.date
    and stay.until == way.until
  prove every next in way.at + 1..before.size {
    tracing.is_way(rest, next, [added.into], pours, way.until)
      == (is_added and tracing.is_way(earlier[1..], next, [lot], before, added.date))
  } by {
    ways_go_on(way.from(next), lot, before, pours)
  }

  prove tracing.is_way(rest, before.size, [added.into], pours, way.until)
    == (rest.size == 1 and is_added)
  if way.periods.size == 2 { return }
}

proof fn way_has_one_end(way: Way, lots: [Lot], pours: [Pour]) {
  claim way.reaches(lots, pours) == any lot in lots { way.reaches([lot], pours) }
  decreases way.periods.size

  if way.periods.size <= 1 { return }

  prove every next in way.at + 1..pours.size {
    tracing.is_way(way.periods[1..], next, lots, pours, way.until) == any lot in lots {
      tracing.is_way(way.periods[1..], next, [lot], pours, way.until)
    }
  } by {
    way_has_one_end(way.from(next), lots, pours)
  }
}

// ## One source's moves

proof fn makes_move(
  lot: Lot,
  before: [Pour],
  pours: [Pour],
  source: Lot,
  moves: [Move],
  recorded: [Pour],
  today: Date,
) {
  require not moves.is_empty(), recorded.size <= before.size
  require before.is_prefix_of(pours), pours.size == before.size + 1

  spec move = moves[moves.size - 1]
  spec added = pours[before.size]

  require move.takes(source), added.date == move.made_on(today), added.material == move.material
  require added.into.vessel is none,
    added.drawn_from == [lot],
    every pour in before { pour.into != added.into }
  require ends_in(lot, before, source, moves[..moves.size - 1], recorded, today)

  claim ends_in(added.into, pours, source, moves, recorded, today)

  prove every way: Way {
    if way.at < recorded.size {
      way.reaches([added.into], pours) == way.follows(source, moves, recorded, today)
    }
  } by {
    ways_go_on(way, lot, before, pours)
  }
}

// ## All the sources

proof fn other_sources_add_nothing(
  way: Way,
  source: Lot,
  moves: [Move],
  recorded: [Pour],
  pours: [Pour],
  today: Date,
) {
  require source.vessel is not none, only_adds_planned(recorded, pours, today)
  claim way.follows(source, moves, pours, today) == way.follows(source, moves, recorded, today)
  decreases moves.size

  if moves.is_empty() {
    other_ways_stay(way, source, recorded, pours)
    return
  }

  earlier = moves[..moves.size - 1]
  other_sources_add_nothing(way, source, earlier, recorded, pours, today)
  stay = way.periods.last() else return
  other_sources_add_nothing(way.before(stay), source, earlier, recorded, pours, today)
}

proof fn ends_from_the_record(
  lot: Lot,
  before: [Pour],
  pours: [Pour],
  source: Lot,
  moves: [Move],
  recorded: [Pour],
  today: Date,
) {
  require source.vessel is not none, only_adds_planned(recorded, before, today)
  require ends_in(lot, pours, source, moves, before, today)
  claim ends_in(lot, pours, source, moves, recorded, today)

  prove every way: Way {
    way.follows(source, moves, before, today) == way.follows(source, moves, recorded, today)
  } by {
    other_sources_add_nothing(way, source, moves, recorded, before, today)
  }
}

proof fn holds_just_the_plan(planned: Records, plan: Plan, records: Records, component: Component) {
  require only_adds_planned(records.pours, planned.pours, records.today)
  require planned.lots.size == records.lots.size
  require every at, lot in planned.lots {
    ends_in(lot, planned.pours, records.lots[at], plan.moves, records.pours, records.today)
  }

  claim planned.holds(component) == plan.leads_to(component, records, planned.as_of)

  (periods, until) = (component.journey.all_periods(), planned.as_of)
  prove every at in 0..records.pours.size {
    tracing.is_way(periods, at, planned.lots, planned.pours, until) == any source in records.lots {
      Way { periods, at, until }.follows(source, plan.moves, records.pours, records.today)
    }
  } by {
    way = Way { periods, at, until }
    way_has_one_end(way, planned.lots, planned.pours)
  }
}
