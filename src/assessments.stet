// The route that says whether a recipe can carry its label, and if not, when it will and why.
import json { Json }
import time { Date }
import server/db
import server/http { SignedIn }
import server/verbs { Verbs }
import ./blends { ComponentView, Records }
import ./labels { Label }
import ./ledger
import ./qualifying { Reason }
import ./recipes
import ./vessels

pub fn add_routes(edit router: http.Router<Text>) {
  router.read("GET /recipes/:id/assessment", show)
}

data Wanted is http.Query { on: Date? = none }

data Assessment {
  on: Date,
  intended: Label,
  qualifies: Bool,
  supportable: Label?,
  earliest_date: Date?,
  held_back_by: List<HeldBack>,
  youngest: ComponentView,
}

Assessment is Json { writes_null = true }

type Claimed = age | final_cask

data HeldBack { on_label: Claimed, reason: Reason, qualifies_on: Date?, component: ComponentView }

HeldBack is Json {
  writes_null = true
  on_label as "claim"
}

// Nothing is kept from an earlier assessment, since the vessels or the rules may have changed.
fn show(_: SignedIn<Text>, request: http.Request, id: Int, wanted: Wanted) -> Assessment {
  (plan, records) = db.snapshot(tx => {
    recipe = recipes.find(edit tx, id)
    sources = vessels.find_all(edit tx, recipe.sources.map(source => source.vessel))
    for at, vessel in sources {
      if not vessel.stock().can_supply(recipe.sources[at].litres) {
        fail ledger.refused(vessel.code.value, :not_enough)
      }
    }

    (recipe.plan.value, blends.load(edit tx, sources))
  })

  // A bottling that's overdue can't happen before today.
  on = wanted.on else max(plan.bottling_on, records.today)
  intended = Label { age: plan.age, final_cask: plan.final_cask }
  request.compute(() => assess(intended, records, on))
}

fn assess(intended: Label, records: Records, on: Date) -> Assessment {
  blend = records.blend_on(on)
  Records { rules, today, .. } = records
  holdups = qualifying.holdups(intended, blend.maturities, rules, today, blend.ahead)

  Assessment {
    on,
    intended,
    qualifies: holdups.is_empty(),
    supportable: labels.best_label(blend.maturities, rules, blend.ahead),
    earliest_date: qualifying.earliest_date(intended, blend.maturities, rules, today),
    held_back_by: holdups.map(holdup => HeldBack {
      on_label: match holdup.need {
        :age(_) => :age
        :final_cask(_) => :final_cask
      },
      reason: holdup.reason,
      qualifies_on: holdup.qualifies_on,
      component: blend.view(holdup.component),
    }),
    youngest: blend.youngest(),
  }
}
