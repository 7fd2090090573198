// The routes by which managers put an old record right. The record is changed in place, and nothing
// that's worked out from it is stored, so all that's read afterward is as if it had always been so.
import error
import json { Json }
import server/db { Tx }
import server/http { Created }
import server/row
import server/verbs { Verbs }
import ./access { Account, Manager }
import ./refusals { about_vessel }
import ./rules { CaskTypeName }
import ./vessels { Code, MadeOf }

pub fn add_routes(edit router: http.Router<Account>) {
  router.change("POST /vessels/:code/amendments", amend_vessel)
}

type Reason = Text where 1 <= it.char_count() <= 1000

data Amended is Json { id: Int }

fn no_change() -> error.Error {
  error.conflict("the record already says that", code: "no_change")
}

data VesselAmendment is Json { material: MadeOf, cask_type: CaskTypeName?, reason: Reason }

fn amend_vessel(
  manager: Manager,
  edit tx: Tx,
  code: Code,
  new: VesselAmendment,
) -> Created<Amended> {
  was = vessels.find(edit tx, code)
  vessels.check_material(edit tx, new.material, new.cask_type)
  if was.material == new.material and was.cask_type == new.cask_type {
    fail about_vessel(code, no_change())
  }

  id = row.required(tx.execute_one<Int>("""
    insert into {access.writable_amendments(manager)}
      (vessel, was_material, was_cask_type, now_material, now_cask_type, reason, amended_by)
    values ({code}, {was.material}, {was.cask_type}, {new.material}, {new.cask_type}, {new.reason},
      {manager.account_id})
    returning id
    """))

  tx.must_change("""
    update {access.amendable_vessels(manager)}
    set material = {new.material}, cask_type = {new.cask_type}, last_amendment = {id}
    where code = {code}
    """)

  Created(Amended { id })
}
