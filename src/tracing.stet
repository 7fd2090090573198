// Follows whisky back from the vessels that hold it today to the fillings that it came from.
//
// Going backward takes one pass over the movements. Going forward would copy every component of a
// vat at each draw from it.
import time { Date }
import ./journey { Journey, Material, Period }

pub data Lot { vessel: Text, number: Int }

// A movement into a vessel. It's a filling if it's drawn from no lots.
pub data Pour { movement: Int, date: Date, into: Lot, material: Material, drawn_from: List<Lot> }

// Part of one filling. A filling that was split may be several components.
pub data Component { filling: Int, journey: Journey }

// Some of a lot left its vessel on this date, and went on to be in a source today.
data Exit { date: Date, onward: Journey }

// The exits that came after the walk's place in the pours, so that a draw isn't traced to a pour
// that followed it, even on the same day. The first `with_new_spirit` have been traced to new
// spirit.
data Exits { all: List<Exit> = [], with_new_spirit: Size = 0 }

// Returns the sources' components, oldest filling first. `pours` is in the order that they were
// recorded, and may include some that have nothing to do with the sources.
//
// A component is only left out if another is no more mature, and is from the same filling or from
// new spirit that it was mixed with outside wood. Without the second, a spirit vat that's never
// quite empty would put every filling that it has ever had into each cask.
pub fn components(sources: [Lot], pours: [Pour], today: Date) -> List<Component> {
  var exits = Map<Lot, Exits>()
  for lot in sources {
    exits[lot] = Exits { all: [Exit { date: today, onward: Journey() }] }
  }

  is_new_spirit = find_new_spirit(pours)
  var found = List<Component>()
  for at, pour in reverse pours {
    edit later = exits.get(pour.into) else continue
    for onward in later.journeys_from(pour, is_new_spirit[at]) {
      if pour.drawn_from.is_empty() {
        found.push(Component { filling: pour.movement, journey: onward })
      }

      for lot in pour.drawn_from {
        exits.get_or_insert(lot, Exits {}).all.push(Exit { date: pour.date, onward })
      }
    }
  }

  found.sorted_by(component => component.filling)
}

// Returns the weakest journeys that begin with this pour. The others' exits are dropped, since
// they'd be no weaker from an earlier pour.
fn Exits.journeys_from(edit self, pour: Pour, is_new_spirit: Bool) -> List<Journey> {
  open = @all.split_off(if is_new_spirit { @with_new_spirit } else { 0 })
  journeys = open.map(exit => exit.onward.after(pour.period_until(exit.date)))
  weakest = journey.find_weakest(journeys)

  for at in weakest { @all.push(open[at]) }
  @with_new_spirit = if is_new_spirit { @all.size } else { 0 }
  weakest.map(at => journeys[at])
}

// Says of each pour whether none of it has been in wood, counting the vessel that it goes into.
fn find_new_spirit(pours: [Pour]) -> List<Bool> {
  var has_seen_wood = Set<Lot>(), found = List<Bool>()
  for pour in pours {
    is_new =
      pour.material is not :wood(_) and not pour.drawn_from.any(lot => has_seen_wood.has(lot))
    if not is_new { has_seen_wood.add(pour.into) }
    found.push(is_new)
  }

  found
}

fn Pour.period_until(self, until: Date) -> Period {
  Period { vessel: @into.vessel, material: @material, from: @date, until }
}
