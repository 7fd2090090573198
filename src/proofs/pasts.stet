// What the walk relies on from the passes that come before it.
part of tracing

spec fn is_poured_before(lot: Lot, at: Int, pours: [Pour]) -> Bool {
  any earlier, pour in pours { earlier < at and pour.into == lot }
}

// Outside wood, a past that isn't mixed is shared by every pour that it came from.
spec fn is_past_of(at: Int, pasts: [Past], pours: [Pour]) -> Bool {
  pour = pours.get(at) else return false
  past = pasts.get(at) else return false
  if any lot in pour.drawn_from { not is_poured_before(lot, at, pours) } { return false }
  if any earlier in 0..at {
    pours[earlier].into == pour.into and pours[earlier].material != pour.material
  } {
    return false
  }

  if pour.material is :wood(_) { return past == :all_in_wood }
  if past == :mixed { return true }
  if pour.drawn_from.is_empty() and past != :new_spirit { return false }

  every earlier in 0..at {
    lot = pours[earlier].into
    if lot == pour.into or pour.drawn_from.has(lot) { pasts[earlier] == past }
  }
}

spec fn are_pasts(pasts: [Past], pours: [Pour]) -> Bool {
  pasts.size == pours.size and every at in 0..pours.size { is_past_of(at, pasts, pours) }
}

// Whether `lots` has just the lots of the pours that have a past so far, and agrees with those.
spec fn sums_up(lots: Map<Lot, LotSoFar>, pasts: [Past], pours: [Pour]) -> Bool {
  pasts.size <= pours.size
    and every lot: Lot {
      if lots.has(lot) { is_poured_before(lot, pasts.size, pours) }
    }
    and every at, past in pasts {
      lots.get(pours[at].into) is some(lot)
        and lot.material == pours[at].material
        and (lot.past == past or lot.past == :mixed)
        and (lot.material is not :wood(_) or past == :all_in_wood)
    }
}

spec fn follows_from(past: Past, pour: Pour, lots: Map<Lot, LotSoFar>) -> Bool {
  if any lot in pour.drawn_from { not lots.has(lot) } { return false }
  if lots.get(pour.into) is some(held) and held.material != pour.material { return false }

  if pour.material is :wood(_) { return past == :all_in_wood }
  if past == :mixed { return true }
  if pour.drawn_from.is_empty() and past != :new_spirit { return false }
  if lots.get(pour.into) is some(held) and held.past != past { return false }
  every lot in pour.drawn_from { lots[lot].past == past }
}

// Only new spirit may be followed in part, or left to an earlier pour into its lot.
spec fn is_enough_to_follow(followed: [Lot]?, at: Int, pasts: [Past], pours: [Pour]) -> Bool {
  pour = pours.get(at) else return false
  is_new_spirit = pasts.get(at) == Past.new_spirit
  lots = followed else return is_new_spirit and is_poured_before(pour.into, at, pours)
  lots == pour.drawn_from or (is_new_spirit and lots.size == 1 and pour.drawn_from.has(lots[0]))
}
