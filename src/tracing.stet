// Follows whisky back from the vessels that hold it today to the fillings that it came from.
//
// Going backward takes one pass over the movements. Going forward would copy every component of a
// vat at each draw from it.
import time { Date }
import ./journey { Journey, Material, Period }

pub data Lot { vessel: Text, number: Int }

// A movement into a vessel. It's a filling if it's drawn from no lots.
pub data Pour { movement: Int, date: Date, into: Lot, material: Material, drawn_from: List<Lot> }

// Part of one filling. A filling that was split may be several components.
pub data Component { filling: Int, journey: Journey }

// Some of a lot left its vessel on this date, and went on to be in a source today.
data Exit { date: Date, onward: Journey }

// Returns the sources' components, oldest filling first. It leaves out a component only if another
// from the same filling is no more mature. `pours` is in the order that they were recorded, and may
// include some that have nothing to do with the sources.
pub fn components(sources: [Lot], pours: [Pour], today: Date) -> List<Component> {
  // At each point in the walk, this has the exits that came later. So a draw isn't traced to a pour
  // that followed it, even on the same day.
  var exits = Map<Lot, List<Exit>>()
  for lot in sources { exits[lot] = [Exit { date: today, onward: Journey() }] }

  var found = List<Component>()
  for pour in reverse pours {
    edit later = exits.get(pour.into) else continue
    journeys = later.map(exit => exit.onward.after(pour.period_until(exit.date)))
    weakest = journey.find_weakest(journeys)
    later = weakest.map(at => later[at])

    for at in weakest {
      if pour.drawn_from.is_empty() {
        found.push(Component { filling: pour.movement, journey: journeys[at] })
      }

      for lot in pour.drawn_from {
        exits.get_or_insert(lot, []).push(Exit { date: pour.date, onward: journeys[at] })
      }
    }
  }

  found.sorted_by(component => component.filling)
}

fn Pour.period_until(self, until: Date) -> Period {
  Period { vessel: @into.vessel, material: @material, from: @date, until }
}
