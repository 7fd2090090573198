// The routes for the distillery's labeling rules.
import error
import json { Json }
import server/db { Tx }
import server/http { Staff }
import server/verbs { Verbs }
import ./access
import ./labels { FinishDays }

pub fn add_routes(edit router: http.Router<Text>) {
  router.change("PUT /cask-types/:name", set_cask_type)
}

const name_characters = ascii_set_where(c => c is 'a'..='z' | '0'..='9' | '-')

// There are no capitals, so that "Sherry" and "sherry" can't become two types.
pub type CaskTypeName = Text where 1 <= it.size <= 64 and it.bytes.all(c => name_characters.has(c))

data Finish is Json { finish_days: FinishDays }

fn set_cask_type(manager: Staff<Text>, edit tx: Tx, name: CaskTypeName, finish: Finish) {
  tx.execute("""
    insert into {access.writable_cask_types(manager)} (name, finish_days)
    values ({name}, {finish.finish_days})
    on conflict (name) do update set finish_days = excluded.finish_days
    """)
}

pub fn check_cask_type(edit tx: Tx, field: Str, name: Str) {
  if tx.one<Text>("select name from {access.cask_types()} where name = {name}") is none {
    unknown =
      error.bad_request("the labeling rules have no such cask type", code: "unknown_cask_type")
    fail error.with_field(unknown, field)
  }
}
