// The route that says whether a recipe can carry its label, and if not, when it will and why.
import json { Json }
import time { Date }
import server/db
import server/http { SignedIn }
import server/verbs { Verbs }
import ./access { Account }
import ./blends { Blend }
import ./labels { Label, Rules }
import ./ledger
import ./loading
import ./qualifying { Holdup, Need, Reason, all_meet, is_first_date, is_reason, is_slowest, meets }
import ./recipes
import ./records { Records }
import ./tracing { Component }
import ./vessels
import ./views { ComponentView }

part proofs/blame

pub fn add_routes(edit router: http.Router<Account>) {
  router.with(loading.limits, group => group.read("GET /recipes/:id/assessment", show))
}

data Wanted is http.Query { on: Date? = none }

data Assessment {
  on: Date,
  intended: Label,
  qualifies: Bool,
  supportable: Label?,
  earliest_date: Date?,
  held_back_by: List<HeldBack>,
  youngest: ComponentView,
}

Assessment is Json { writes_null = true }

type Claimed = age | final_cask

data HeldBack { on_label: Claimed, reason: Reason, qualifies_on: Date?, component: ComponentView }

HeldBack is Json {
  writes_null = true
  on_label as "claim"
}

// Nothing is kept from an earlier assessment, since the vessels or the rules may have changed.
fn show(_: SignedIn<Account>, request: http.Request, id: Int, wanted: Wanted) -> Assessment {
  (heading, records) = db.snapshot(tx => {
    recipe = recipes.find(edit tx, id)
    sources = vessels.find_all(edit tx, recipe.sources.map(source => source.vessel))
    for at, vessel in sources {
      if not vessel.stock().can_supply(recipe.sources[at].litres) {
        fail ledger.refused(vessel.code.value, :not_enough)
      }
    }

    (recipe.heading.value, recipe.plan().carry_out(loading.load(edit tx, sources)))
  })

  // A bottling that's overdue can't happen before its plan has been carried out.
  on = wanted.on else max(heading.bottling_on, records.ready)
  intended = Label { age: heading.age, final_cask: heading.final_cask }
  request.compute(() => assess(intended, records, on))
}

fn assess(intended: Label, records: Records, on: Date) -> Assessment {
  claim fails == (on < records.ready)
  claim if succeeds { result.on == on and result.intended == intended }
  claim if succeeds { result.qualifies == records.supports(intended, on) }
  claim if succeeds { records.is_best(result.supportable, on) }
  claim if succeeds { records.is_youngest(result.youngest, on) }
  claim if succeeds { is_earliest(result.earliest_date, intended, records) }

  // Each claim that falls short is listed once, and no other is.
  claim if succeeds {
    every claimed: Claimed {
      result.held_back_by.count(each => each.on_label == claimed)
        == if claimed.need(intended, records.rules) is some(need)
            and not is_met(need, records, on) {
              1
            } else {
              0
            }
    }
  }

  claim if succeeds {
    every each in result.held_back_by { each.is_right(intended, records, on) }
  }

  // No drop of an approved bottling is spirit that's never been in a cask, or was last in another
  // type than the label names.
  claim every held: Component {
    if succeeds and result.qualifies and records.holds(held) {
      held.journey.maturity.wood is some(wood)
        and (intended.final_cask else wood.final_cask) == wood.final_cask
    }
  }

  blend = Blend(records, on)
  Records { rules, ready, .. } = records
  holdups = qualifying.holdups(intended, blend.maturities, rules, ready, blend.ahead)
  held_back_by = holdups.map(holdup => held_back(holdup, blend))

  proof blends.the_blend_decides(blend, records)
  proof the_blend_meets(blend, records)
  prove held_back_by.count(each => each.on_label == :age)
    == holdups.count(holdup => holdup.need is :age(_))
  prove held_back_by.count(each => each.on_label == :final_cask)
    == holdups.count(holdup => holdup.need is :final_cask(_))
  prove every at, each in held_back_by { each.is_right(intended, records, on) } by {
    blame_carries_over(each, holdups[at], intended, blend, records)
  }

  Assessment {
    on,
    intended,
    qualifies: holdups.is_empty(),
    supportable: blend.best_label(records),
    earliest_date: qualifying.earliest_date(intended, blend.maturities, rules, ready),
    held_back_by,
    youngest: blend.youngest(),
  }
}

fn held_back(holdup: Holdup, blend: Blend) -> HeldBack {
  claim (result.on_label == :age) == (holdup.need is :age(_))
  claim result.reason == holdup.reason and result.qualifies_on == holdup.qualifies_on
  claim every records: Records {
    if blend.stands_for(records) {
      records.shows(result.component, blend.components[holdup.component], blend.on)
    }
  }

  HeldBack {
    on_label: match holdup.need {
      :age(_) => :age
      :final_cask(_) => :final_cask
    },
    reason: holdup.reason,
    qualifies_on: holdup.qualifies_on,
    component: blend.view(holdup.component),
  }
}

// ## What makes an assessment right

spec fn is_earliest(earliest: Date?, label: Label, records: Records) -> Bool {
  if earliest is some(first) and first < records.ready { return false }

  every date: Date {
    if date >= records.ready {
      records.supports(label, date) == (earliest is some(first) and date >= first)
    }
  }
}

// What this claim asks of every component. The minimum age applies even if the label has no age.
spec fn Claimed.need(self, label: Label, rules: Rules) -> Need? {
  match self {
    :age => Need.age(max(rules.minimum_age, label.age else 0))
    :final_cask => Need.final_cask(try label.final_cask)
  }
}

spec fn is_met(need: Need, records: Records, on: Date) -> Bool {
  every held: Component {
    if records.holds(held) {
      meets(held.journey.maturity, need, records.rules, records.days_until(on))
    }
  }
}

// The whisky that's blamed is in the recipe, and falls short for the reason given. Its date is the
// first on which the whole recipe meets the claim, and it doesn't itself until then.
spec fn HeldBack.is_right(self, label: Label, records: Records, on: Date) -> Bool {
  opaque
  need = @on_label.need(label, records.rules) else return false
  any held: Component { @blames(held, need, records, on) } and every date: Date {
    if date >= records.ready {
      is_met(need, records, date) == (@qualifies_on is some(first) and date >= first)
    }
  }
}

spec fn HeldBack.blames(self, held: Component, need: Need, records: Records, on: Date) -> Bool {
  opaque
  maturity = held.journey.maturity
  records.shows(@component, held, on)
    and not meets(maturity, need, records.rules, records.days_until(on))
    and is_reason(@reason, maturity, need)
    and is_first_date(@qualifies_on, maturity, need, records.rules, records.ready)
}
