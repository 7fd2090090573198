// The route that says what one vessel's whisky is made of, and what its label could claim.
import json { Json }
import time { Date }
import server/db
import server/http { SignedIn }
import server/verbs { Verbs }
import ./access { Account }
import ./blends { Blend }
import ./labels { Label }
import ./ledger
import ./loading
import ./records { Records }
import ./tracing { Component }
import ./vessels { Code }
import ./views { ComponentView }

pub fn add_routes(edit router: http.Router<Account>) {
  router.with(loading.limits, group => group.read("GET /vessels/:code/contents", show))
}

type PageSize = Int where 1 <= it <= 100
data Wanted is http.Query { on: Date? = none, skip: Size = 0, limit: PageSize = 100 }

data Contents {
  on: Date,
  supportable: Label?,
  youngest: ComponentView,
  component_count: Int,
  components: List<ComponentView>,
}

Contents is Json { writes_null = true }

fn show(_: SignedIn<Account>, request: http.Request, code: Code, wanted: Wanted) -> Contents {
  records = db.snapshot(tx => {
    vessel = vessels.find(edit tx, code)
    if vessel.litres == 0 { fail ledger.refused(vessel.code.value, :not_enough) }
    loading.load(edit tx, [vessel])
  })

  request.compute(() => describe(records, wanted))
}

fn describe(records: Records, wanted: Wanted) -> Contents {
  spec on = wanted.on else records.today
  claim fails == (on < records.ready)
  claim if succeeds { result.on == on and records.is_best(result.supportable, on) }
  claim if succeeds { records.is_youngest(result.youngest, on) }
  claim if succeeds {
    every view in result.components {
      any held: Component { records.shows(view, held, on) }
    }
  }

  blend = Blend(records, wanted.on else records.today)
  var components = List<ComponentView>()
  for at in wanted.skip..min(wanted.skip + wanted.limit, blend.components.size) {
    components.push(blend.view(at))
  }

  Contents {
    on: blend.on,
    supportable: blend.best_label(records),
    youngest: blend.youngest(),
    component_count: blend.components.size,
    components,
  }
}
