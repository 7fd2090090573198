// A component and its periods, as a reply shows them.
import json { Json }
import time { Date }
import ./journey { Material, Maturity, Period }
import ./labels { age_of, days_of }
import ./vessels { MadeOf }

pub data ComponentView {
  filling: Int,
  age: Int,
  days_in_wood: Int,
  final_cask: Text?,
  finish_days: Int,
  periods: List<PeriodView>,
}

pub ComponentView is Json { writes_null = true }

// A period is either planned or in a vessel, and the other of those fields is left out.
pub data PeriodView {
  planned: Bool?,
  vessel: Text?,
  material: MadeOf,
  cask_type: Text?,
  from: Date,
  until: Date,
}

pub fn period_view(period: Period) -> PeriodView {
  claim result.shows(
    period.vessel,
    period.material,
    time.epoch_day(period.from),
    time.epoch_day(period.until),
  )

  (material, cask_type): (MadeOf, Text?) = match period.material {
    :wood(name) => (:wood, name)
    :steel => (:steel, none)
    :glass => (:glass, none)
  }

  planned: Bool? = if period.vessel is none { true } else { none }
  PeriodView {
    planned,
    vessel: period.vessel,
    material,
    cask_type,
    from: period.from,
    until: period.until,
  }
}

// ## What a view says

// `from` and `until` are epoch days.
pub spec fn PeriodView.shows(
  self,
  vessel: Text?,
  material: Material,
  from: Int,
  until: Int,
) -> Bool {
  has_material = match material {
    :wood(name) => @material == :wood and @cask_type == name
    :steel => @material == :steel and @cask_type is none
    :glass => @material == :glass and @cask_type is none
  }

  has_material
    and @vessel == vessel
    and (if vessel is none { @planned == true } else { @planned is none })
    and time.epoch_day(@from) == from
    and time.epoch_day(@until) == until
}

pub spec fn ComponentView.is_as_young_as(self, other: Maturity, ahead: Int) -> Bool {
  years = age_of(other, ahead)
  @age < years or (@age == years and @days_in_wood <= days_of(other, ahead))
}
