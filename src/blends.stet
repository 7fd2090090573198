// What several vessels hold today, taken as one mixture, and how its components are shown.
import error
import json { Json }
import sql { Row }
import time { Date }
import server/db { Tx }
import ./access
import ./journey { Material, Maturity }
import ./labels { Rules }
import ./ledger
import ./rules
import ./tracing { Component, Lot, Pour }
import ./vessels { MadeOf, Vessel }

// All that's needed to judge a mixture, from one snapshot of the database.
pub data Records { today: Date, rules: Rules, lots: List<Lot>, pours: List<Pour> }

pub fn load(edit tx: Tx, sources: [Vessel]) -> Records {
  lots = sources.map(source => Lot { vessel: source.code.value, number: source.lot })
  Records {
    today: ledger.today(edit tx),
    rules: rules.current(edit tx),
    pours: pours_behind(edit tx, lots),
    lots,
  }
}

data PourRow is Row {
  id: Int,
  date: Date,
  vessel: Text,
  lot: Int,
  material: MadeOf,
  cask_type: Text?,
  drawn_vessels: List<Text>,
  drawn_lots: List<Int>,
}

// Returns the pours into these lots, into the lots that those were drawn from, and so on.
//
// Each `offset 0` keeps its subquery a lookup by index. Postgres can't guess the size of a
// recursive query, and given joins, it chose a plan that ran out of time for 30,000 casks.
fn pours_behind(edit tx: Tx, lots: [Lot]) -> List<Pour> {
  (codes, numbers) = (lots.map(lot => lot.vessel), lots.map(lot => lot.number))
  entries = access.entries()
  rows = tx.all<PourRow>("""
    with recursive wanted (vessel, lot) as (
      select * from unnest({codes}::text[], {numbers}::bigint[])
      union
      select drawn.vessel, drawn.lot from wanted,
        lateral (select movement_id from {entries}
          where entry.vessel = wanted.vessel and entry.lot = wanted.lot and is_pour offset 0) poured,
        lateral (select vessel, lot from {entries}
          where entry.movement_id = poured.movement_id and not is_pour offset 0) drawn)
    select poured.movement_id as id, date, wanted.vessel, wanted.lot, material, cask_type,
      coalesce(drawn.vessels, '\{}') as drawn_vessels, coalesce(drawn.lots, '\{}') as drawn_lots
    from wanted,
      lateral (select material, cask_type from {access.vessels()}
        where code = wanted.vessel offset 0) made,
      lateral (select movement_id from {entries}
        where entry.vessel = wanted.vessel and entry.lot = wanted.lot and is_pour offset 0) poured,
      lateral (select date from {access.movements()} where id = poured.movement_id offset 0) dated,
      lateral (
        select array_agg(vessel order by vessel) as vessels, array_agg(lot order by vessel) as lots
        from {entries} where entry.movement_id = poured.movement_id and not is_pour) drawn
    order by id
    """)

  rows.map(row => Pour {
    movement: row.id,
    date: row.date,
    into: Lot { vessel: row.vessel, number: row.lot },
    material: match row.material {
      :wood => :wood(row.cask_type else panic("the table gives each cask a type"))
      :steel => :steel
      :glass => :glass
    },
    drawn_from: List.filled_by(row.drawn_vessels.size, at => Lot {
      vessel: row.drawn_vessels[at],
      number: row.drawn_lots[at],
    }),
  })
}

// A mixture as it will be `on` a day that's `ahead` days from today, if nothing is moved.
pub data Blend { on: Date, ahead: Size, components: List<Component>, maturities: List<Maturity> }

pub fn Records.blend_on(self, on: Date) -> Blend {
  ahead = Size.of(time.days_between(@today, on))
    else fail error.with_field(error.bad_request("that date has passed", code: "bad_date"), "on")

  components = tracing.components(@lots, @pours, @today)
  Blend { on, ahead, maturities: components.map(each => each.journey.maturity), components }
}

pub data ComponentView {
  filling: Int,
  age: Int,
  days_in_wood: Int,
  final_cask: Text?,
  finish_days: Int,
  periods: List<PeriodView>,
}

pub ComponentView is Json { writes_null = true }

pub data PeriodView { vessel: Text, material: MadeOf, cask_type: Text?, from: Date, until: Date }

pub fn Blend.view(self, at: Size) -> ComponentView {
  var periods = @components[at].journey.periods().map(period => {
    (material, cask_type): (MadeOf, Text?) = match period.material {
      :wood(name) => (:wood, name)
      :steel => (:steel, none)
      :glass => (:glass, none)
    }

    PeriodView {
      vessel: period.vessel,
      material,
      cask_type,
      from: period.from,
      until: period.until,
    }
  })

  periods[periods.size - 1].until = @on

  wood = labels.forecast(@maturities[at], @ahead).wood
  ComponentView {
    filling: @components[at].filling,
    age: labels.component_age(@maturities[at], @ahead),
    days_in_wood: wood?.days else 0,
    final_cask: wood?.final_cask,
    finish_days: wood?.finish_days else 0,
    periods,
  }
}

pub fn Blend.youngest(self) -> ComponentView { @view(labels.find_youngest(@maturities, @ahead)) }
