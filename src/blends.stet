// What several vessels hold, taken as one mixture. A blend lists only some of the whisky, and is
// proved to give the answers that records.stet defines for all of it.
import error
import time { Date }
import ./journey { Maturity, Measure, Period }
import ./labels { Label, age_of, days_of, is_true }
import ./records { Records }
import ./refusals
import ./tracing { Component }
import ./views { ComponentView, period_view }

// A mixture that stays in its lots for `ahead` more days, until `rest_from`, and is then in steel
// until it's bottled `on` that date.
pub data Blend {
  on: Date,
  rest_from: Date,
  ahead: Size,
  components: List<Component>,
  maturities: List<Maturity>,
}

// Whether the blend has only whisky that the lots hold, and none that they hold is weaker.
pub spec fn Blend.stands_for(self, records: Records) -> Bool {
  @ahead == records.days_until(@on)
    and time.epoch_day(@rest_from) == time.epoch_day(@on) - records.rest_days()
    and @maturities.size == @components.size
    and every at, component in @components {
      records.holds(component) and @maturities[at] == component.journey.maturity
    }
    and every held: Component {
      if records.holds(held) {
        every measure: Measure {
          any maturity in @maturities {
            journey.is_no_more_mature(maturity, held.journey.maturity, measure, after_wood: false)
          }
        }
      }
    }
}

// This is why a label only has to be tried on the components that tracing lists.
pub proof fn the_blend_decides(blend: Blend, records: Records) {
  require blend.stands_for(records)
  claim every label: Label {
    every on: Date {
      if on >= records.ready {
        records.supports(label, on)
          == is_true(label, blend.maturities, records.rules, records.days_until(on))
      }
    }
  }
}

pub fn Blend.new(records: Records, on: Date) -> Blend {
  claim fails == (on < records.ready)
  claim if succeeds { result.on == on and result.stands_for(records) }

  ahead = Size.of(time.days_between(records.ready, on))
    else fail error.with_field(refusals.too_early(on, records.today), "on")

  rest_from = records.as_of.plus_days(ahead) else panic("the rest begins by the day of bottling")

  components = tracing.components(records.lots, records.pours, records.as_of)
  Blend {
    on,
    rest_from,
    ahead,
    maturities: components.map(each => each.journey.maturity),
    components,
  }
}

pub fn Blend.view(self, at: Size) -> ComponentView {
  claim result.age == age_of(@maturities[at], @ahead)
  claim result.days_in_wood == days_of(@maturities[at], @ahead)
  claim every records: Records {
    if @stands_for(records) { records.shows(result, @components[at], @on) }
  }

  var periods = @components[at].journey.periods().map(period => period_view(period))
  periods[periods.size - 1].until = @rest_from
  if @rest_from < @on {
    periods.push(period_view(Period {
      vessel: none,
      material: :steel,
      from: @rest_from,
      until: @on,
    }))
  }

  wood = labels.forecast(@maturities[at], @ahead).wood
  ComponentView {
    filling: @components[at].filling,
    age: labels.component_age(@maturities[at], @ahead),
    days_in_wood: wood?.days else 0,
    final_cask: wood?.final_cask,
    finish_days: wood?.finish_days else 0,
    periods,
  }
}

pub fn Blend.youngest(self) -> ComponentView {
  claim every records: Records {
    if @stands_for(records) { records.is_youngest(result, @on) }
  }

  view = @view(labels.find_youngest(@maturities, @ahead))
  prove every listed in @maturities {
    every other: Maturity {
      if journey.is_no_more_mature(listed, other, :age, after_wood: false) {
        view.is_as_young_as(other, @ahead)
      }
    }
  }

  view
}

pub fn Blend.best_label(self, records: Records) -> Label? {
  proved require @stands_for(records)
  claim records.is_best(result, @on)

  proof the_blend_decides(self, records)
  labels.best_label(@maturities, records.rules, @ahead)
}
