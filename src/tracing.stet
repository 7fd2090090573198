// Follows whisky back from the vessels that hold it today to the fillings that it came from.
//
// Going backward takes one pass over the movements. Going forward would copy every component of a
// vat at each draw from it.
import time { Date }
import ./journey { Journey, Material, Period, Tally, tally_of }

part proofs/only_held, proofs/pasts, proofs/none_missed

pub data Lot { vessel: Text, number: Int }

// A movement into a vessel. It's a filling if it's drawn from no lots.
pub data Pour { movement: Int, date: Date, into: Lot, material: Material, drawn_from: List<Lot> }

// Part of one filling. A filling that was split may be several components.
pub data Component { filling: Int, journey: Journey }

// ## What the sources hold
// This is what tracing has to find, told forward and with nothing left out.

// Whether some of the component's filling went through just its periods, and is in a source today.
pub spec fn is_held(component: Component, sources: [Lot], pours: [Pour], today: Date) -> Bool {
  any at, pour in pours {
    pour.drawn_from.is_empty()
      and pour.movement == component.filling
      and is_way(component.journey.all_periods(), at, sources, pours, today)
  }
}

// Whether whisky could take these periods from the pour `at` to a source. It only leaves a lot by a
// later pour that's drawn from that lot, so it never passes to its vessel's next one.
spec fn is_way(periods: [Period], at: Int, sources: [Lot], pours: [Pour], today: Date) -> Bool {
  decreases periods.size

  pour = pours.get(at) else return false
  first = periods.first() else return false
  if not pour.begins(first) { return false }
  if periods.size == 1 { return sources.has(pour.into) and first.until == today }

  any next in at + 1..pours.size {
    pours[next].drawn_from.has(pour.into)
      and pours[next].date == first.until
      and is_way(periods[1..], next, sources, pours, today)
  }
}

spec fn Pour.begins(self, period: Period) -> Bool {
  period.vessel == @into.vessel and period.material == @material and period.from == @date
}

// ## Finding it

// Some of a lot left its vessel on this date, and went on to be in a source today.
data Exit { date: Date, onward: Journey }

// Whether all, none or some of a lot has been in wood.
type Past = all_in_wood | new_spirit | mixed

// Returns the sources' components, oldest filling first. `pours` is in the order that they were
// recorded, and may include some that have nothing to do with the sources.
//
// A component is only left out if another is no more mature, and is from the same filling or from
// the latest of the new spirit that it was mixed with outside wood. Without the second, a spirit
// vat that's never quite empty would put every filling that it has ever had into each cask.
pub fn components(sources: [Lot], pours: [Pour], today: Date) -> List<Component> {
  claim every component in result { is_held(component, sources, pours, today) }

  // The youngest whisky is never missed, however little of it there is, and nor is the shortest
  // finish.
  claim every held: Component {
    if is_held(held, sources, pours, today) {
      any component in result {
        journey.is_no_more_mature(
          component.journey.maturity,
          held.journey.maturity,
          after_wood: false,
        )
      }
    }
  }

  pasts = pasts_after(pours)
  followed = lots_to_follow(pours, pasts)
  var walk = Walk(sources, today)
  proof starts_complete(walk, sources, pours, today)

  for at, pour in reverse pours {
    invariant walk.is_sound(at, sources, pours, today)
    invariant walk.is_complete(at, sources, pours, today)

    spec was = walk
    if followed[at] is some(lots) { walk.follow(pour, pasts[at], lots) }
    proof stays_sound(was, walk, at, sources, pours, today)
    proof stays_complete(was, walk, at, followed[at], pasts, sources, pours, today)
  }

  walk.found.sorted_by(component => component.filling)
}

// At each point in the walk, it has the exits that came later. So a draw isn't traced to a pour
// that followed it, even on the same day.
data Walk { exits: Map<Lot, List<Exit>>, found: List<Component> }

spec fn Walk.exits_of(self, lot: Lot) -> [Exit] { @exits.get(lot) else [] }

fn Walk.new(sources: [Lot], today: Date) -> Walk {
  claim result.found.is_empty()
  claim every lot: Lot {
    result.exits_of(lot)
      == if sources.has(lot) { [Exit { date: today, onward: Journey() }] } else { [] }
  }

  var exits = Map<Lot, List<Exit>>()
  for lot in sources { exits[lot] = [Exit { date: today, onward: Journey() }] }
  Walk { exits, found: [] }
}

// Follows a pour back to `lots`, which are some or all of those that it was drawn from.
fn Walk.follow(edit self, pour: Pour, past: Past, lots: [Lot]) {
  claim if every lot in lots { pour.drawn_from.has(lot) } { @only_extends(old self, pour) }
  claim @keeps_weakest(old self, pour, past, lots)

  edit later = @exits.get(pour.into) else return
  journeys = keep_weakest(edit later, pour, after_wood: past == :all_in_wood)
  spec kept = later
  if past == :new_spirit { later.clear() }

  if pour.drawn_from.is_empty() {
    @found.append(journeys.map(journey => Component { filling: pour.movement, journey }))
  } else {
    @add_exits(lots, journeys.map(onward => Exit { date: pour.date, onward }))
  }

  prove every journey in journeys {
    any exit in (old self).exits_of(pour.into) { pour.leads_to(exit, journey) }
  }

  prove every at, exit in kept { @has_followed(exit, pour, lots) } by {
    prove pour.drawn_from.is_empty() or every lot in lots {
      @exits_of(lot).has(Exit { date: pour.date, onward: journeys[at] })
    }
  }
}

// Keeps the exits whose journeys from this pour are weakest, and returns those journeys. An exit
// that's dropped would be no weaker from an earlier pour.
fn keep_weakest(edit exits: List<Exit>, pour: Pour, after_wood: Bool) -> List<Journey> {
  claim every exit in exits { (old exits).has(exit) }
  claim result.size == exits.size
  claim every at, exit in exits { pour.leads_to(exit, result[at]) }
  claim every at, exit in exits { result[at].tally() == pour.tally_by(exit) }
  claim every exit in old exits {
    any kept in exits {
      pour.tally_by(kept).is_no_better_than(pour.tally_by(exit), after_wood)
    }
  }

  journeys = exits.map(exit => pour.journey_by(exit))
  weakest = journey.find_weakest(journeys, after_wood)
  exits = weakest.map(kept => exits[kept])
  weakest.map(kept => journeys[kept])
}

fn Walk.add_exits(edit self, lots: [Lot], exits: [Exit]) {
  claim @has_added(old self, lots, exits)

  for at, lot in lots {
    invariant @has_added(old self, lots[..at], exits)

    @exits.get_or_insert(lot, []).extend(exits)
  }
}

// Whether each of `lots` has gained these exits since `was`, and no lot has gained or lost another.
spec fn Walk.has_added(self, was: Walk, lots: [Lot], exits: [Exit]) -> Bool {
  every lot: Lot {
    every exit: Exit {
      @exits_of(lot).has(exit)
        == (was.exits_of(lot).has(exit) or (lots.has(lot) and exits.has(exit)))
    }
  }
}

// Returns, for each pour, the past of the lot that it goes into, once it's in.
fn pasts_after(pours: [Pour]) -> List<Past> {
  claim are_pasts(result, pours)

  var lots = Map<Lot, LotSoFar>(), pasts = List<Past>()
  for at, pour in pours {
    invariant pasts.size == at and sums_up(lots, pasts, pours)
    invariant every done in 0..at { is_past_of(done, pasts, pours) }

    past = past_after(pour, lots)
    lots[pour.into] = LotSoFar { past, material: pour.material }
    pasts.push(past)
  }

  pasts
}

data LotSoFar { past: Past, material: Material }

fn past_after(pour: Pour, lots: Map<Lot, LotSoFar>) -> Past {
  claim follows_from(result, pour, lots)

  var parts: List<Past> =
    pour.drawn_from.map(lot => (lots.get(lot) else panic("a lot is poured before it's drawn")).past)
  if parts.is_empty() { parts.push(:new_spirit) }
  if lots.get(pour.into) is some(held) {
    if held.material != pour.material { panic("a vessel that's been used never changes") }
    parts.push(held.past)
  }

  if pour.material is :wood(_) {
    :all_in_wood
  } else if parts.all(part => part == parts[0]) {
    parts[0]
  } else {
    :mixed
  }
}

// Returns, for each pour, the lots to follow it back to, or none if it isn't followed at all. New
// spirit is only followed along the way that its latest filling came.
fn lots_to_follow(pours: [Pour], pasts: [Past]) -> List<[Lot]?> {
  require pasts.size == pours.size
  claim result.size == pours.size
  claim every at in 0..pours.size { is_enough_to_follow(result[at], at, pasts, pours) }

  var latest_fillings = Map<Lot, (Date, Int)>(), followed = List<[Lot]?>()
  for at, pour in pours {
    invariant every lot: Lot {
      if latest_fillings.has(lot) { is_poured_before(lot, at, pours) }
    }

    invariant followed.size == at

    var lots = pour.drawn_from[..]
    if pasts[at] == :new_spirit {
      var filling = (pour.date, pour.movement)
      if lots.find_max_by(lot => latest_fillings[lot]) is some(source) {
        filling = latest_fillings[lots[source]]
        lots = lots[source..source + 1]
      }

      if latest_fillings.get(pour.into) is some(held) and held > filling {
        followed.push(none)
        continue
      }

      latest_fillings[pour.into] = filling
    }

    followed.push(lots)
  }

  followed
}

// The journey of whisky that came in by this pour and left by `exit`.
fn Pour.journey_by(self, exit: Exit) -> Journey {
  claim @leads_to(exit, result) and result.tally() == @tally_by(exit)

  exit.onward.after(Period {
    vessel: @into.vessel,
    material: @material,
    from: @date,
    until: exit.date,
  })
}
