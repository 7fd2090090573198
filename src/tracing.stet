// Follows whisky back from the vessels that hold it to the fillings that it came from.
//
// It goes backward, first to each cask that the whisky has been in, and then from those to its
// fillings. Going forward would copy every component of a vat at each draw from it.
//
// `as_of` is the day on which the whisky is in its sources. That's today, or if the pours include
// a plan's, the day of its last move.
import time { Date }
import ./journey { Journey, Material, Measure, Period, Tally, tally_of }

part proofs/only_held, proofs/none_missed, proofs/spirit

// A lot that's only planned has no vessel.
pub data Lot { vessel: Text?, number: Int }

// A movement into a vessel. It's a filling if it's drawn from no lots. `movement` is its id, or if
// it's only planned, its position in the plan.
pub data Pour { movement: Int, date: Date, into: Lot, material: Material, drawn_from: List<Lot> }

// Part of one filling. A filling that was split may be several components.
pub data Component { filling: Int, journey: Journey }

// ## What the sources hold
// This is what tracing has to find, told forward and with nothing left out.

// Whether some of the component's filling went through just its periods, and is in a source on the
// day `as_of`.
pub spec fn is_held(component: Component, sources: [Lot], pours: [Pour], as_of: Date) -> Bool {
  any at, pour in pours {
    pour.drawn_from.is_empty()
      and pour.movement == component.filling
      and is_way(component.journey.all_periods(), at, sources, pours, as_of)
  }
}

// Whether whisky could take these periods from the pour `at` to a source. It only leaves a lot by a
// later pour that's drawn from that lot, so it never passes to its vessel's next one.
pub spec fn is_way(periods: [Period], at: Int, sources: [Lot], pours: [Pour], as_of: Date) -> Bool {
  decreases periods.size

  pour = pours.get(at) else return false
  first = periods.first() else return false
  if not pour.begins(first) { return false }
  if periods.size == 1 { return sources.has(pour.into) and first.until == as_of }

  any next in at + 1..pours.size {
    pours[next].drawn_from.has(pour.into)
      and pours[next].date == first.until
      and is_way(periods[1..], next, sources, pours, as_of)
  }
}

spec fn Pour.begins(self, period: Period) -> Bool {
  period.vessel == @into.vessel and period.material == @material and period.from == @date
}

// ## Finding it

// Returns the sources' components, by their fillings' ids. `pours` is in the order that they were
// recorded, and may include some that have nothing to do with the sources.
//
// A component is only left out if one that's listed is as young, and one has as short a finish.
// Those are from its own filling, or the latest of the new spirit that it was mixed with outside
// wood.
pub fn components(sources: [Lot], pours: [Pour], as_of: Date) -> List<Component> {
  claim every component in result { is_held(component, sources, pours, as_of) }

  // The youngest whisky is never missed, however little of it there is, and nor is the shortest
  // finish.
  claim every held: Component {
    if is_held(held, sources, pours, as_of) {
      every measure: Measure {
        any component in result {
          journey.is_no_more_mature(
            component.journey.maturity,
            held.journey.maturity,
            measure,
            after_wood: false,
          )
        }
      }
    }
  }

  onward = journeys_after(sources, pours, as_of)
  followed = spirit_to_follow(pours)
  found = back_to_fillings(onward, followed, sources, pours, as_of)
  found.sorted_by(component => component.filling)
}

// Returns, for each pour, the weakest journeys from it to a source, for whisky that has been in
// wood by the time that it's in.
fn journeys_after(sources: [Lot], pours: [Pour], as_of: Date) -> List<List<Journey>> {
  claim are_ways(result, sources, pours, as_of) and are_weakest(result, 0, sources, pours, as_of)

  check_history(pours)
  var walk = Walk(sources, as_of), onward = List.filled(pours.size, List<Journey>())
  for at, pour in reverse pours {
    invariant are_ways(onward, sources, pours, as_of) and walk.is_sound(at, sources, pours, as_of)
    invariant are_weakest(onward, at, sources, pours, as_of)
    invariant walk.is_complete(onward, at, sources, pours, as_of)

    spec was = walk
    spec before = onward
    journeys = walk.keep_weakest(pour, after_wood: true)
    spec pruned = walk
    walk.add_exits(pour.drawn_from, pour.date, journeys)
    onward[at] = journeys

    proof ways_grow(was, onward[at], at, sources, pours, as_of)
    proof stays_sound(was, pruned, walk, pour.drawn_from, onward[at], at, sources, pours, as_of)
    proof stays_weakest(was, before, onward, at, sources, pours, as_of)
    proof stays_complete(was, pruned, walk, before, onward, at, sources, pours, as_of)
  }

  onward
}

// Whisky from a lot whose pours were missing would go unseen, and might be the youngest. A cask's
// type may change from lot to lot, but the walk relies on all the pours of one lot having the same.
fn check_history(pours: [Pour]) {
  claim has_fixed_materials(pours)

  var materials = Map<Lot, Material>()
  for at, pour in pours {
    invariant every done in 0..at { materials.get(pours[done].into) == pours[done].material }

    if not pour.drawn_from.all(lot => materials.has(lot)) {
      panic("a lot is poured before it's drawn")
    }

    if materials.get_or_insert(pour.into, pour.material) != pour.material {
      panic("a lot has one material and cask type")
    }
  }
}

// New spirit from one filling, and the number of moves that it has made since.
data Spirit { filled_on: Date, filling: Int, moves: Int }

// Of the spirit that's in one lot, the highest is followed. That's from the latest filling, by date
// and then by id, and of that filling's ways it's one with the fewest moves.
fn Spirit.rank(self) -> (Date, Int, Int) { (@filled_on, @filling, -@moves) }

// Returns, for each pour, the lots to follow its new spirit back to, or none if it has none to
// follow. Outside wood, spirit is only followed along a shortest way that its latest filling came.
// Otherwise a vat that's never quite empty would put all of its fillings into each cask, and all
// the round trips of its leftovers.
fn spirit_to_follow(pours: [Pour]) -> List<List<Lot>?> {
  claim result.size == pours.size and is_enough_to_follow(result, pours)

  var spirits = Map<Lot, Spirit>(), followed = List<List<Lot>?>()
  for at, pour in pours {
    invariant followed.size == at and is_enough_to_follow(followed, pours)
    invariant every lot: Lot { spirits.has(lot) == has_spirit(lot, at, followed, pours) }

    followed.push(pour_spirit(pour, edit spirits))
  }

  followed
}

// `spirits` has what's followed from each lot that has new spirit.
fn pour_spirit(pour: Pour, edit spirits: Map<Lot, Spirit>) -> List<Lot>? {
  claim pour.moves_spirit(result, old spirits, spirits)

  var lots = pour.drawn_from.filter(lot => spirits.has(lot))
  if lots.is_empty() and not pour.drawn_from.is_empty() { return none }
  if pour.material is :wood(_) { return lots }

  var spirit = Spirit { filled_on: pour.date, filling: pour.movement, moves: 0 }
  if lots.find_max_by(lot => spirits[lot].rank()) is some(source) {
    spirit = spirits[lots[source]]
    spirit.moves += 1
    lots = [lots[source]]
  }

  if spirits.get(pour.into) is some(held) and held.rank() > spirit.rank() { return none }

  spirits[pour.into] = spirit
  lots
}

// Follows new spirit back from each cask that it went into, and from the sources that hold some.
fn back_to_fillings(
  onward: [List<Journey>],
  followed: [List<Lot>?],
  sources: [Lot],
  pours: [Pour],
  as_of: Date,
) -> List<Component> {
  proved require are_ways(onward, sources, pours, as_of),
    are_weakest(onward, 0, sources, pours, as_of)
  proved require followed.size == pours.size, is_enough_to_follow(followed, pours)
  claim every component in result { is_held(component, sources, pours, as_of) }
  claim every held: Component {
    if is_held(held, sources, pours, as_of) {
      every measure: Measure { is_found(held.target(measure), result) }
    }
  }

  var walk = Walk(sources, as_of), found = List<Component>()
  proof starts_covered(walk, :age, onward, followed, sources, pours, as_of)
  proof starts_covered(walk, :finish, onward, followed, sources, pours, as_of)

  for at, pour in reverse pours {
    invariant walk.is_sound(at, sources, pours, as_of)
    invariant every component in found { is_held(component, sources, pours, as_of) }
    invariant every held: Component {
      if is_held(held, sources, pours, as_of) {
        every measure: Measure {
          is_found(held.target(measure), found)
            or walk.covers(held.target(measure), at, onward, followed, pours)
        }
      }
    }

    lots = followed[at] else continue
    spec was = walk
    spec before = found
    journeys = if pour.material is :wood(_) { onward[at] } else { walk.take_spirit(pour) }
    spec pruned = walk
    walk.add_exits(lots, pour.date, journeys)
    if pour.drawn_from.is_empty() {
      found.append(journeys.map(journey => Component { filling: pour.movement, journey }))
    }

    prove if pour.material is not :wood(_) {
      are_ways_from(journeys, at, sources, pours, as_of)
    } by {
      ways_grow(was, journeys, at, sources, pours, as_of)
    }

    proof stays_sound(was, pruned, walk, lots, journeys, at, sources, pours, as_of)
    prove every target: Target {
      if is_found(target, before)
          or (pour.drawn_from.is_empty() and has_weaker(journeys, target, after_wood: false)) {
        is_found(target, found)
      }
    }

    prove every target: Target {
      if not target.tally.is_empty and was.covers(target, at + 1, onward, followed, pours) {
        is_found(target, found) or walk.covers(target, at, onward, followed, pours)
      }
    } by {
      stays_covered(was, pruned, walk, target, lots, journeys, at, onward, followed, pours)
    }
  }

  found
}

// ## Walking backward

// Some of a lot left its vessel on this date, and went on to a source.
data Exit { date: Date, onward: Journey }

// At each point in the walk, it has the exits that came later. So a draw isn't traced to a pour
// that followed it, even on the same day.
data Walk { exits: Map<Lot, List<Exit>> }

spec fn Walk.exits_of(self, lot: Lot) -> [Exit] { @exits.get(lot) else [] }

fn Walk.new(sources: [Lot], as_of: Date) -> Walk {
  claim every lot: Lot {
    result.exits_of(lot)
      == if sources.has(lot) { [Exit { date: as_of, onward: Journey() }] } else { [] }
  }

  var exits = Map<Lot, List<Exit>>()
  for lot in sources { exits[lot] = [Exit { date: as_of, onward: Journey() }] }
  Walk { exits }
}

// Keeps the exits whose journeys from this pour are weakest, and returns those journeys. An exit
// that's dropped would be no weaker from an earlier pour.
fn Walk.keep_weakest(edit self, pour: Pour, after_wood: Bool) -> List<Journey> {
  claim @only_drops(old self, pour.into) and (old self).leads_to(result, pour, after_wood)
  claim @keeps_weakest(old self, pour, after_wood)

  edit exits = @exits.get(pour.into) else return []
  keep_weakest(edit exits, pour, after_wood)
}

fn keep_weakest(edit exits: List<Exit>, pour: Pour, after_wood: Bool) -> List<Journey> {
  claim every exit in exits { (old exits).has(exit) }
  claim result.size == exits.size
  claim every at, exit in exits { pour.leads_to(exit, result[at]) }
  claim every at, exit in exits { result[at].tally() == pour.tally_by(exit) }
  claim every measure: Measure {
    every exit in old exits {
      any kept in exits {
        pour.tally_by(kept).is_no_better_than(pour.tally_by(exit), measure, after_wood)
      }
    }
  }

  journeys = exits.map(exit => pour.journey_by(exit))
  weakest = journey.find_weakest(journeys, after_wood)
  exits = weakest.map(kept => exits[kept])
  weakest.map(kept => journeys[kept])
}

// This pour's spirit stands for all that came before it in its lot, so it uses up the lot's exits.
fn Walk.take_spirit(edit self, pour: Pour) -> List<Journey> {
  claim @only_drops(old self, pour.into) and (old self).leads_to(result, pour, after_wood: false)

  journeys = @keep_weakest(pour, after_wood: false)
  _ = @exits.swap_remove(pour.into)
  journeys
}

fn Walk.add_exits(edit self, lots: [Lot], date: Date, journeys: [Journey]) {
  claim @has_added(old self, lots, date, journeys)

  exits = journeys.map(onward => Exit { date, onward })
  prove every exit: Exit {
    exits.has(exit) == (exit.date == date and journeys.has(exit.onward))
  }

  for at, lot in lots {
    invariant @has_added(old self, lots[..at], date, journeys)

    @exits.get_or_insert(lot, []).extend(exits)
  }
}

// Whether each of `lots` has gained these exits since `was`, and no lot has gained or lost another.
spec fn Walk.has_added(self, was: Walk, lots: [Lot], date: Date, journeys: [Journey]) -> Bool {
  every lot: Lot {
    every exit: Exit {
      @exits_of(lot).has(exit)
        == (was.exits_of(lot).has(exit)
          or (lots.has(lot) and exit.date == date and journeys.has(exit.onward)))
    }
  }
}

// The journey of whisky that came in by this pour and left by `exit`.
fn Pour.journey_by(self, exit: Exit) -> Journey {
  claim @leads_to(exit, result) and result.tally() == @tally_by(exit)

  exit.onward.after(Period {
    vessel: @into.vessel,
    material: @material,
    from: @date,
    until: exit.date,
  })
}
