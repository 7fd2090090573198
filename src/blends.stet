// What several vessels hold, taken as one mixture, and how its components are shown.
import error
import json { Json }
import time { Date }
import ./journey { Material, Maturity, Measure, Period }
import ./labels { Label, Rules, age_of, days_of, is_true }
import ./refusals
import ./tracing { Component, Lot, Pour }
import ./vessels { MadeOf }

// All that's needed to judge a mixture, from one snapshot of the database. The whisky is in
// `lots` on the day `as_of`, and can be bottled from `ready` on. Both are today unless a plan has
// been added, and the days between them are its rest in steel.
pub data Records {
  today: Date,
  as_of: Date,
  ready: Date,
  rules: Rules,
  lots: List<Lot>,
  pours: List<Pour>,
} where today <= as_of <= ready

// ## What the records mean
// These are about all the whisky that the lots hold, whether or not tracing lists it.

pub spec fn Records.holds(self, component: Component) -> Bool {
  tracing.is_held(component, @lots, @pours, @as_of)
}

spec fn Records.rest_days(self) -> Int { time.epoch_day(@ready) - time.epoch_day(@as_of) }

// How many more days the whisky stays in its lots, if it's to have its rest and be bottled `on`
// that date.
pub spec fn Records.days_until(self, on: Date) -> Int {
  time.epoch_day(on) - @rest_days() - time.epoch_day(@as_of)
}

pub spec fn Records.supports(self, label: Label, on: Date) -> Bool {
  every held: Component {
    if @holds(held) {
      is_true(label, [held.journey.maturity], @rules, @days_until(on))
    }
  }
}

// Whether `best` is true and no true label claims more. It's none if no label is true.
pub spec fn Records.is_best(self, best: Label?, on: Date) -> Bool {
  if best is some(label) and not @supports(label, on) { return false }

  every label: Label {
    if @supports(label, on) {
      best is some(most)
        and (label.age else 0) <= (most.age else 0)
        and (label.final_cask is none or label.final_cask == most.final_cask)
    }
  }
}

// Whether `held` is in the lots, and `view` has it as it will be `on` that date.
pub spec fn Records.shows(self, view: ComponentView, held: Component, on: Date) -> Bool {
  opaque
  (maturity, periods) = (held.journey.maturity, held.journey.all_periods())
  gained = if maturity.is_ageing { @days_until(on) } else { 0 }
  rest_from = time.epoch_day(on) - @rest_days()
  has_wood_time = if maturity.wood is some(wood) {
    view.days_in_wood == wood.days + gained
      and view.final_cask == wood.final_cask
      and view.finish_days == wood.finish_days + gained
  } else {
    view.days_in_wood == 0 and view.final_cask is none and view.finish_days == 0
  }

  @holds(held)
    and view.filling == held.filling
    and view.age == age_of(maturity, @days_until(on))
    and has_wood_time
    and view.periods.size == periods.size + (if @rest_days() > 0 { 1 } else { 0 })
    and every at, period in periods {
      until = if at == periods.size - 1 { rest_from } else { time.epoch_day(period.until) }
      view.periods[at].shows(period.vessel, period.material, time.epoch_day(period.from), until)
    }
    and if @rest_days() > 0 {
      view.periods[periods.size].shows(none, :steel, rest_from, time.epoch_day(on))
    }
}

// `from` and `until` are epoch days.
spec fn PeriodView.shows(self, vessel: Text?, material: Material, from: Int, until: Int) -> Bool {
  has_material = match material {
    :wood(name) => @material == :wood and @cask_type == name
    :steel => @material == :steel and @cask_type is none
    :glass => @material == :glass and @cask_type is none
  }

  has_material
    and @vessel == vessel
    and (if vessel is none { @planned == true } else { @planned is none })
    and time.epoch_day(@from) == from
    and time.epoch_day(@until) == until
}

pub spec fn Records.is_youngest(self, view: ComponentView, on: Date) -> Bool {
  any held: Component { @shows(view, held, on) } and every held: Component {
    if @holds(held) { view.is_as_young_as(held.journey.maturity, @days_until(on)) }
  }
}

spec fn ComponentView.is_as_young_as(self, other: Maturity, ahead: Int) -> Bool {
  years = age_of(other, ahead)
  @age < years or (@age == years and @days_in_wood <= days_of(other, ahead))
}

// ## Blends

// A mixture that stays in its lots for `ahead` more days, until `rest_from`, and is then in steel
// until it's bottled `on` that date.
pub data Blend {
  on: Date,
  rest_from: Date,
  ahead: Size,
  components: List<Component>,
  maturities: List<Maturity>,
}

// Whether the blend has only whisky that the lots hold, and none that they hold is weaker.
pub spec fn Blend.stands_for(self, records: Records) -> Bool {
  @ahead == records.days_until(@on)
    and time.epoch_day(@rest_from) == time.epoch_day(@on) - records.rest_days()
    and @maturities.size == @components.size
    and every at, component in @components {
      records.holds(component) and @maturities[at] == component.journey.maturity
    }
    and every held: Component {
      if records.holds(held) {
        every measure: Measure {
          any maturity in @maturities {
            journey.is_no_more_mature(maturity, held.journey.maturity, measure, after_wood: false)
          }
        }
      }
    }
}

// This is why a label only has to be tried on the components that tracing lists.
pub proof fn the_blend_decides(blend: Blend, records: Records) {
  require blend.stands_for(records)
  claim every label: Label {
    every on: Date {
      if on >= records.ready {
        records.supports(label, on)
          == is_true(label, blend.maturities, records.rules, records.days_until(on))
      }
    }
  }
}

pub fn Records.blend_on(self, on: Date) -> Blend {
  claim fails == (on < @ready)
  claim if succeeds { result.on == on and result.stands_for(self) }

  ahead = Size.of(time.days_between(@ready, on))
    else fail error.with_field(refusals.too_early(on, @today), "on")

  rest_from = @as_of.plus_days(ahead) else panic("the rest begins by the day of bottling")

  components = tracing.components(@lots, @pours, @as_of)
  Blend {
    on,
    rest_from,
    ahead,
    maturities: components.map(each => each.journey.maturity),
    components,
  }
}

pub data ComponentView {
  filling: Int,
  age: Int,
  days_in_wood: Int,
  final_cask: Text?,
  finish_days: Int,
  periods: List<PeriodView>,
}

pub ComponentView is Json { writes_null = true }

// A period is either planned or in a vessel, and the other of those fields is left out.
pub data PeriodView {
  planned: Bool?,
  vessel: Text?,
  material: MadeOf,
  cask_type: Text?,
  from: Date,
  until: Date,
}

fn period_view(period: Period) -> PeriodView {
  claim result.shows(
    period.vessel,
    period.material,
    time.epoch_day(period.from),
    time.epoch_day(period.until),
  )

  (material, cask_type): (MadeOf, Text?) = match period.material {
    :wood(name) => (:wood, name)
    :steel => (:steel, none)
    :glass => (:glass, none)
  }

  planned: Bool? = if period.vessel is none { true } else { none }
  PeriodView {
    planned,
    vessel: period.vessel,
    material,
    cask_type,
    from: period.from,
    until: period.until,
  }
}

pub fn Blend.view(self, at: Size) -> ComponentView {
  claim result.age == age_of(@maturities[at], @ahead)
  claim result.days_in_wood == days_of(@maturities[at], @ahead)
  claim every records: Records {
    if @stands_for(records) { records.shows(result, @components[at], @on) }
  }

  var periods = @components[at].journey.periods().map(period => period_view(period))
  periods[periods.size - 1].until = @rest_from
  if @rest_from < @on {
    periods.push(period_view(Period {
      vessel: none,
      material: :steel,
      from: @rest_from,
      until: @on,
    }))
  }

  wood = labels.forecast(@maturities[at], @ahead).wood
  ComponentView {
    filling: @components[at].filling,
    age: labels.component_age(@maturities[at], @ahead),
    days_in_wood: wood?.days else 0,
    final_cask: wood?.final_cask,
    finish_days: wood?.finish_days else 0,
    periods,
  }
}

pub fn Blend.youngest(self) -> ComponentView {
  claim every records: Records {
    if @stands_for(records) { records.is_youngest(result, @on) }
  }

  view = @view(labels.find_youngest(@maturities, @ahead))
  prove every listed in @maturities {
    every other: Maturity {
      if journey.is_no_more_mature(listed, other, :age, after_wood: false) {
        view.is_as_young_as(other, @ahead)
      }
    }
  }

  view
}

pub fn Blend.best_label(self, records: Records) -> Label? {
  proved require @stands_for(records)
  claim records.is_best(result, @on)

  proof the_blend_decides(self, records)
  labels.best_label(@maturities, records.rules, @ahead)
}
