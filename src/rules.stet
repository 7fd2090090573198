// The routes for the distillery's labeling rules.
import error
import json { Json }
import sql { Row }
import server/db { Tx }
import server/http { SignedIn }
import server/row
import server/verbs { Verbs }
import ./access { Account, Manager }
import ./labels { FinishDays, MinimumAge, Rules }

pub fn add_routes(edit router: http.Router<Account>) {
  router.query("GET /rules", show)
  router.change("PUT /rules/minimum-age", set_minimum_age)
  router.change("PUT /rules/cask-types/:name", set_cask_type)
}

data CaskType is Row { name: Text, finish_days: FinishDays }

pub fn current(edit tx: Tx) -> Rules {
  minimum_age = row.required(tx.one<MinimumAge>("select minimum_age from {access.labeling_rule()}"))
  cask_types = tx.all<CaskType>("select * from {access.cask_types()} order by name")
  Rules { minimum_age, finish_days: Map.of(cask_types, each => (each.name, each.finish_days)) }
}

fn show(_: SignedIn<Account>, edit tx: Tx) -> Rules { current(edit tx) }

data Minimum is Json { years: MinimumAge }

fn set_minimum_age(manager: Manager, edit tx: Tx, minimum: Minimum) {
  tx.must_change(
    "update {access.writable_labeling_rule(manager)} set minimum_age = {minimum.years}"
  )
}

const name_characters = ascii_set_where(c => c is 'a'..='z' | '0'..='9' | '-')

// There are no capitals, so that "Sherry" and "sherry" can't become two types.
pub type CaskTypeName = Text where 1 <= it.size <= 64 and it.bytes.all(c => name_characters.has(c))

data Finish is Json { finish_days: FinishDays }

fn set_cask_type(manager: Manager, edit tx: Tx, name: CaskTypeName, finish: Finish) {
  tx.execute("""
    insert into {access.writable_cask_types(manager)} (name, finish_days)
    values ({name}, {finish.finish_days})
    on conflict (name) do update set finish_days = excluded.finish_days
    """)
}

pub fn check_cask_type(edit tx: Tx, field: Str, name: Str) {
  if tx.one<Text>("select name from {access.cask_types()} where name = {name}") is none {
    unknown =
      error.bad_request("the labeling rules have no such cask type", code: "unknown_cask_type")
    fail error.with_field(unknown, field)
  }
}
