// What a journey adds up to, in a form that proofs can work out for journeys that are never built.
part of journey

pub spec data Tally { is_empty: Bool, is_ageing: Bool, wood: WoodTally? }

pub spec data WoodTally {
  first_day: Date,
  days: Int,
  final_cask: Text,
  finish_days: Int,
  is_one_cask_type: Bool,
}

pub spec fn Journey.tally(self) -> Tally {
  tally = Tally { is_empty: @trail is :end, is_ageing: @maturity.is_ageing, wood: none }
  WoodTime { first_day, days, final_cask, finish_days } = @maturity.wood else return tally
  is_one_cask_type = @is_one_cask_type
  Tally { ..tally, wood: WoodTally { first_day, days, final_cask, finish_days, is_one_cask_type } }
}

pub spec fn tally_of(periods: [Period]) -> Tally {
  first = periods.first() else return Tally { is_empty: true, is_ageing: false, wood: none }
  tally_of(periods[1..]).after(first.material, first.from, first.until)
}

pub spec fn Tally.after(self, material: Material, from: Date, until: Date) -> Tally {
  is_ageing = if @is_empty { material is :wood(_) } else { @is_ageing }
  :wood(cask_type) = material else return Tally { is_empty: false, is_ageing, wood: @wood }

  later = @wood else WoodTally {
    first_day: from,
    days: 0,
    final_cask: cask_type,
    finish_days: 0,
    is_one_cask_type: true,
  }

  days = time.epoch_day(until) - time.epoch_day(from)
  is_one_cask_type = later.is_one_cask_type and cask_type == later.final_cask
  wood = WoodTally {
    first_day: from,
    days: later.days + days,
    final_cask: later.final_cask,
    finish_days: later.finish_days + if is_one_cask_type { days } else { 0 },
    is_one_cask_type,
  }

  Tally { is_empty: false, is_ageing, wood }
}

pub spec fn Tally.is_no_better_than(
  self,
  other: Tally,
  measure: Measure,
  after_wood: Bool,
) -> Bool {
  if @is_empty != other.is_empty or @is_ageing != other.is_ageing { return false }
  match (@wood, other.wood) {
    (none, none) => true
    (some(x), some(y)) => (after_wood or x.first_day == y.first_day)
      and x.final_cask == y.final_cask
      and x.is_one_cask_type == y.is_one_cask_type
      and if measure == :age { x.days <= y.days } else { x.finish_days <= y.finish_days }
    else => false
  }
}
