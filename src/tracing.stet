// Follows whisky back from the vessels that hold it today to the fillings that it came from.
//
// Going backward takes one pass over the movements. Going forward would copy every component of a
// vat at each draw from it.
import time { Date }
import ./journey { Journey, Material, Period }

pub data Lot { vessel: Text, number: Int }

// A movement into a vessel. It's a filling if it's drawn from no lots.
pub data Pour { movement: Int, date: Date, into: Lot, material: Material, drawn_from: List<Lot> }

// Part of one filling. A filling that was split may be several components.
pub data Component { filling: Int, journey: Journey }

// Some of a lot left its vessel on this date, and went on to be in a source today.
data Exit { date: Date, onward: Journey }

// Whether all, none or some of a lot has been in wood.
type Past = all_in_wood | new_spirit | mixed

// Returns the sources' components, oldest filling first. `pours` is in the order that they were
// recorded, and may include some that have nothing to do with the sources.
//
// A component is only left out if another is no more mature, and is from the same filling or from
// the latest of the new spirit that it was mixed with outside wood. Without the second, a spirit
// vat that's never quite empty would put every filling that it has ever had into each cask.
pub fn components(sources: [Lot], pours: [Pour], today: Date) -> List<Component> {
  // At each point in the walk, this has the exits that came later. So a draw isn't traced to a pour
  // that followed it, even on the same day.
  var exits = Map<Lot, List<Exit>>()
  for lot in sources { exits[lot] = [Exit { date: today, onward: Journey() }] }

  pasts = pasts_after(pours)
  followed = lots_to_follow(pours, pasts)
  var found = List<Component>()
  for at, pour in reverse pours {
    lots = followed[at] else continue
    edit later = exits.get(pour.into) else continue
    journeys = later.map(exit => exit.onward.after(pour.period_until(exit.date)))
    weakest = journey.find_weakest(journeys, after_wood: pasts[at] == :all_in_wood)

    // An exit that's dropped would be no weaker from an earlier pour.
    later = if pasts[at] == :new_spirit { [] } else { weakest.map(kept => later[kept]) }

    for kept in weakest {
      if pour.drawn_from.is_empty() {
        found.push(Component { filling: pour.movement, journey: journeys[kept] })
      }

      for lot in lots {
        exits.get_or_insert(lot, []).push(Exit { date: pour.date, onward: journeys[kept] })
      }
    }
  }

  found.sorted_by(component => component.filling)
}

// Returns, for each pour, the past of the lot that it goes into, once it's in.
fn pasts_after(pours: [Pour]) -> List<Past> {
  var lots = Map<Lot, Past>(), pasts = List<Past>()
  for pour in pours {
    var parts: List<Past> =
      pour.drawn_from.map(lot => lots.get(lot) else panic("a lot is poured before it's drawn"))
    if parts.is_empty() { parts.push(:new_spirit) }
    if lots.get(pour.into) is some(held) { parts.push(held) }

    past: Past = if pour.material is :wood(_) {
      :all_in_wood
    } else if parts.all(part => part == parts[0]) {
      parts[0]
    } else {
      :mixed
    }

    lots[pour.into] = past
    pasts.push(past)
  }

  pasts
}

// Returns, for each pour, the lots to follow it back to, or none if it isn't followed at all. New
// spirit is only followed along the way that its latest filling came.
fn lots_to_follow(pours: [Pour], pasts: [Past]) -> List<[Lot]?> {
  var latest_fillings = Map<Lot, (Date, Int)>(), followed = List<[Lot]?>()
  for at, pour in pours {
    var lots = pour.drawn_from[..]
    if pasts[at] == :new_spirit {
      var filling = (pour.date, pour.movement)
      if lots.find_max_by(lot => latest_fillings[lot]) is some(source) {
        filling = latest_fillings[lots[source]]
        lots = lots[source..source + 1]
      }

      if latest_fillings.get(pour.into) is some(held) and held > filling {
        followed.push(none)
        continue
      }

      latest_fillings[pour.into] = filling
    }

    followed.push(lots)
  }

  followed
}

fn Pour.period_until(self, until: Date) -> Period {
  Period { vessel: @into.vessel, material: @material, from: @date, until }
}
