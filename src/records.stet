// The records behind some whisky, and what they mean for its label. To see what's proved, start
// here: the claims of assessments.stet and contents.stet are written in these terms.
import time { Date }
import ./labels { Label, Rules, age_of, is_true }
import ./tracing { Component, Lot, Pour }
import ./views { ComponentView }

// All that's needed to judge a mixture, from one snapshot of the database. The whisky is in
// `lots` on the day `as_of`, and can be bottled from `ready` on. Both are today unless a plan has
// been added, and the days between them are its rest in steel.
pub data Records {
  today: Date,
  as_of: Date,
  ready: Date,
  rules: Rules,
  lots: List<Lot>,
  pours: List<Pour>,
} where today <= as_of <= ready

// ## What the records mean
// These are about all the whisky that the lots hold, whether or not tracing lists it.

pub spec fn Records.holds(self, component: Component) -> Bool {
  tracing.is_held(component, @lots, @pours, @as_of)
}

pub spec fn Records.rest_days(self) -> Int { time.epoch_day(@ready) - time.epoch_day(@as_of) }

// How many more days the whisky stays in its lots, if it's to have its rest and be bottled `on`
// that date.
pub spec fn Records.days_until(self, on: Date) -> Int {
  time.epoch_day(on) - @rest_days() - time.epoch_day(@as_of)
}

pub spec fn Records.supports(self, label: Label, on: Date) -> Bool {
  every held: Component {
    if @holds(held) {
      is_true(label, [held.journey.maturity], @rules, @days_until(on))
    }
  }
}

// Whether `best` is true and no true label claims more. It's none if no label is true.
pub spec fn Records.is_best(self, best: Label?, on: Date) -> Bool {
  if best is some(label) and not @supports(label, on) { return false }

  every label: Label {
    if @supports(label, on) {
      best is some(most)
        and (label.age else 0) <= (most.age else 0)
        and (label.final_cask is none or label.final_cask == most.final_cask)
    }
  }
}

// Whether `held` is in the lots, and `view` has it as it will be `on` that date.
pub spec fn Records.shows(self, view: ComponentView, held: Component, on: Date) -> Bool {
  opaque
  (maturity, periods) = (held.journey.maturity, held.journey.all_periods())
  gained = if maturity.is_ageing { @days_until(on) } else { 0 }
  rest_from = time.epoch_day(on) - @rest_days()
  has_wood_time = if maturity.wood is some(wood) {
    view.days_in_wood == wood.days + gained
      and view.final_cask == wood.final_cask
      and view.finish_days == wood.finish_days + gained
  } else {
    view.days_in_wood == 0 and view.final_cask is none and view.finish_days == 0
  }

  @holds(held)
    and view.filling == held.filling
    and view.age == age_of(maturity, @days_until(on))
    and has_wood_time
    and view.periods.size == periods.size + (if @rest_days() > 0 { 1 } else { 0 })
    and every at, period in periods {
      until = if at == periods.size - 1 { rest_from } else { time.epoch_day(period.until) }
      view.periods[at].shows(period.vessel, period.material, time.epoch_day(period.from), until)
    }
    and if @rest_days() > 0 {
      view.periods[periods.size].shows(none, :steel, rest_from, time.epoch_day(on))
    }
}

pub spec fn Records.is_youngest(self, view: ComponentView, on: Date) -> Bool {
  any held: Component { @shows(view, held, on) } and every held: Component {
    if @holds(held) { view.is_as_young_as(held.journey.maturity, @days_until(on)) }
  }
}
