// The routes by which staff record that an empty cask has a new type, and look that up. spells.stet
// says what a seasoning does to the cask's whisky.
import error
import json { Json }
import server/db { Page, Tx }
import server/http { Created, SignedIn }
import server/owned
import server/verbs { Verbs }
import ./access { Account, Warehouse }
import ./refusals { about_vessel }
import ./rules
import ./spells { Seasoning }
import ./vessels { Code, Vessel }

pub fn add_routes(edit router: http.Router<Account>) {
  router.change("POST /vessels/:code/seasonings", season)
  router.query("GET /vessels/:code/seasonings", list)
}

// It takes any text, so that a name that no type could have is refused as any unknown one is.
data NewSeasoning is Json { cask_type: Text }

// Transactions are serializable, so the cask is still empty at the commit.
fn season(staff: Warehouse, edit tx: Tx, code: Code, new: NewSeasoning) -> Created<Vessel> {
  cask = vessels.find(edit tx, code)
  rules.check_cask_type(edit tx, "cask_type", new.cask_type)
  was = cask.cask_type
    else fail about_vessel(code, error.conflict("the vessel isn't a cask", code: "not_a_cask"))

  if cask.litres > 0 {
    fail about_vessel(code, error.conflict("the cask isn't empty", code: "not_empty"))
  }

  if was == new.cask_type {
    fail about_vessel(code, error.conflict("the cask already has that type", code: "no_change"))
  }

  spells.begin(staff, edit tx, code, was, new.cask_type)
  Created(Vessel { ..cask, cask_type: new.cask_type })
}

// Oldest first.
fn list(
  _: SignedIn<Account>,
  edit tx: Tx,
  code: Code,
  paging: owned.Wanted<100>,
) -> Page<Seasoning> {
  _ = vessels.find(edit tx, code)
  tx.page<Seasoning>(spells.listed(code), "id", paging.page())
}
