# The Age in the Cask

An HTTP service on Postgres that follows whisky through a distillery's casks and tanks. Warehouse
staff record what they move, and blenders propose recipes. For each recipe it says what the label can
claim, which component holds the rest back, and the earliest date on which the label will be true.
NOTES.md says how it reads the labeling rules.

## Running it
It needs Postgres 14 or later.

    stet build
    export ADMIN_TOKEN=$(openssl rand -hex 16)
    kit/bin/with-database tmp/main &

That serves http://127.0.0.1:8080 on a development database. For your own, set `DATABASE_URL` and run
the program directly. It creates its tables. `HOST` and `PORT` say where it listens, and `HOSTS`
lists the names that it answers to. `ADMIN_TOKEN` signs in the first manager.

**Stop every older build before you upgrade.** It won't start again on the upgraded database, but one
that's left running can approve a false label. A build from before plans ignores `rest_days`, and one
from before seasonings gives a cask's new type to its past whisky.

## An example
A bourbon barrel is emptied into a tank, and 90 days later the whisky goes into a sherry butt.

    api() { curl -s -w '\n' -H "Authorization: Bearer $ADMIN_TOKEN" "127.0.0.1:8080$@"; }
    api /rules/cask-types/bourbon -X PUT --json '{"finish_days": 90}'
    api /rules/cask-types/sherry -X PUT --json '{"finish_days": 180}'
    api /vessels --json '{"code": "B1", "material": "wood", "cask_type": "bourbon"}'
    api /vessels --json '{"code": "S1", "material": "wood", "cask_type": "sherry"}'
    api /vessels --json '{"code": "T1", "material": "steel"}'
    api /fillings --json '{"date": "2015-01-01", "into": "B1", "litres": 125}'
    api /transfers --json '{"date": "2026-01-01", "from": "B1", "into": "T1", "litres": 98, "empties": true}'
    api /transfers --json '{"date": "2026-04-01", "from": "T1", "into": "S1", "litres": 98}'
    api /recipes --json '{"name": "Sherry 18", "bottling_on": "2033-02-01", "age": 18,
      "final_cask": "sherry", "sources": [{"vessel": "S1", "litres": 80}]}'
    api /recipes/1/assessment

The days in steel have put its eighteenth birthday back from January to April. The reply also has the
`youngest` component, in the same form.

    {"on": "2033-02-01", "intended": {"age": 18, "final_cask": "sherry"}, "qualifies": false,
     "supportable": {"age": 17, "final_cask": "sherry"}, "earliest_date": "2033-04-01",
     "held_back_by": [{"claim": "age", "reason": "too_young", "qualifies_on": "2033-04-01",
       "component": {"filling": 1, "age": 17, "days_in_wood": 6516, "final_cask": "sherry",
         "finish_days": 2498, "periods": [
           {"vessel": "B1", "material": "wood", "cask_type": "bourbon", "from": "2015-01-01", "until": "2026-01-01"},
           {"vessel": "T1", "material": "steel", "from": "2026-01-01", "until": "2026-04-01"},
           {"vessel": "S1", "material": "wood", "cask_type": "sherry", "from": "2026-04-01", "until": "2033-02-01"}]}}]}

`supportable` is the most that the label could claim, or null under the minimum age. A `reason` is
`too_young` or `finish_too_short`, which waiting cures, or else `wrong_cask_type` or `outside_wood`,
and then the dates are null. `filling` is the id of the movement that the component began with.

Around a leap day, whisky that has been out of wood can come of age a day earlier than another way of
counting would give. Spirit that was in a cask for an hour on 2025-02-28, and was casked again on
2025-03-02, is three on 2028-03-01. Counting from its second cask would give 2028-03-02.

## Planning a finish and a rest
A recipe may plan up to 10 `moves`, and `rest_days` in steel just before bottling. This one puts the
whisky above back into bourbon for a last finish, and then rests it for 30 days.

    api /recipes --json '{"name": "Bourbon 18", "bottling_on": "2033-02-01", "age": 18,
      "final_cask": "bourbon", "sources": [{"vessel": "S1", "litres": 80}], "rest_days": 30,
      "moves": [{"date": "2032-09-01", "material": "wood", "cask_type": "bourbon"}]}'
    api /recipes/2/assessment

The rest puts its `earliest_date` back to 2033-05-01, and its periods now end with these.

    {"vessel": "S1", "material": "wood", "cask_type": "sherry", "from": "2026-04-01", "until": "2032-09-01"},
    {"planned": true, "material": "wood", "cask_type": "bourbon", "from": "2032-09-01", "until": "2033-01-02"},
    {"planned": true, "material": "steel", "from": "2033-01-02", "until": "2033-02-01"}

On a move's date the whisky goes into an empty vessel of that kind, and it stays there until its next
move or the rest. A move with `sources`, such as `["S1"]`, takes only the whisky from those of the
recipe's vessels. Moves are listed in date order, from today on, and those on one day take effect in
that order. The rest shifts with the date that's assessed, and a `reason` goes by where the whisky is
just before it.

The *ready date* is the last move's date, or today if that's later or there are no moves, plus
`rest_days`. A `bottling_on` or an `on` before it gets 400 `bad_date`. Without `on`, a recipe is assessed
for the later of `bottling_on` and the ready date. `earliest_date` and `qualifies_on` are bottling
dates, from the ready date on, so they include the rest.

**A move whose date has passed hasn't been made, so it's assessed as if it were made today.** A plan
isn't matched with movements that are recorded later: it always starts from what the recipe's vessels
hold now. So once a move has been made and recorded, propose a new recipe from the vessels that the
whisky is then in, with what's left of the plan.

## Re-seasoning a cask
An empty cask can come back from the cooperage with a new type, and keep its code.

    api /vessels/B1/seasonings --json '{"cask_type": "sherry"}'

A seasoning has no date. The next pour that's recorded goes into a sherry cask, whatever its date, and
the whisky that was in B1 before still shows its years there as bourbon. So record any late paperwork
for the old type first. Voiding the movement that emptied the cask now gets 409 `reseasoned`, unless
it's first seasoned back to bourbon.

If the wrong type was recorded, a manager finds the seasoning and amends one side of it.

    api /vessels/B1/seasonings
    api /seasonings/1/amendments --json '{"new_cask_type": "bourbon", "reason": "It was another cask"}'

That corrects the cask's type from this seasoning to its next, or to today if there's none.
`old_cask_type` corrects it back to the one before, or to the start. Only the whisky that was poured in
during that time changes, and the two sides may end up the same.

An amendment to the whole vessel says what it has always been. So while a cask has a seasoning listed,
it can be amended to steel or glass, but one to wood gets 409 `reseasoned`, ahead of `no_change`.

## Routes
Everyone with a token may read everything but the accounts, and a manager may do everything. A field
marked `?` may be left out. Litres are of pure alcohol, to three places.

| Route | Who | Body or query |
|-|-|-|
| `POST /accounts` | manager | `name`, `role` (`blender`, `warehouse` or `manager`) |
| `GET /accounts` | manager | Each one's `id`, `name` and `role`, oldest first |
| `POST /accounts/:id/token` | manager | Returns a new token, and ends the last one. Not for account 1, whose token is `ADMIN_TOKEN` |
| `GET /rules` | | |
| `PUT /rules/minimum-age` | manager | `years` |
| `PUT /rules/cask-types/:name` | manager | `finish_days`. A name has `a-z`, digits and `-` |
| `POST /vessels` | warehouse | `code` (letters, digits, `-` and `_`), `material` (`wood`, `steel` or `glass`), and for wood `cask_type` |
| `PUT /vessels/:code` | warehouse | `material`, `cask_type?`. Corrects a vessel that hasn't been used |
| `POST /vessels/:code/seasonings` | warehouse | `cask_type`. Gives an empty cask a new type, and returns the vessel |
| `GET /vessels/:code/seasonings` | | Oldest first, since the vessel's last amendment or `PUT`. Each has `id`, `old_cask_type`, `new_cask_type`, `recorded_by` and `recorded_at` |
| `POST /vessels/:code/amendments` | manager | `material`, `cask_type?`, `reason`. Says what a vessel has always been |
| `POST /seasonings/:id/amendments` | manager | `reason`, and one of `old_cask_type` and `new_cask_type` |
| `GET /vessels`, `/vessels/:code` | | |
| `GET /vessels/:code/contents` | | `on?`, `skip?`, `limit?`. Its components, their periods, and what it could claim |
| `POST /fillings` | warehouse | `date`, `into`, `litres`, `note?`. New spirit |
| `POST /transfers` | warehouse | `date`, `from`, `into`, `litres`, `empties?`, `note?` |
| `POST /mixtures` | warehouse | `date`, `into`, `sources` (each `vessel`, `litres`, `empties?`), `note?` |
| `POST /withdrawals` | warehouse | `date`, `from`, `litres`, `empties?`, `note?`. A sample, a dispatch or a loss |
| `POST /movements/:id/void` | warehouse | Takes back a mistake |
| `POST /movements/:id/amendments` | manager | `date`, `reason`. Corrects the date, within those of its vessels' previous and next movements |
| `GET /movements`, `/movements/:id` | | `vessel?` |
| `GET /amendments` | | Newest first. Each has `id`, `vessel` or `movement`, `was`, `now`, `reason`, `amended_by` and `amended_at` |
| `POST /recipes` | blender | `name`, `bottling_on`, `age?`, `final_cask?`, `sources` (each `vessel`, `litres`), `moves?` (each `date`, `material`, `cask_type?`, `sources?`), `rest_days?` (0 to 3,650) |
| `DELETE /recipes/:id` | blender | |
| `GET /recipes`, `/recipes/:id` | | Only the second has `sources`, `moves` and `rest_days` |
| `GET /recipes/:id/assessment` | | `on?`, to try another date |

A movement's date is from 1900-01-01 to today, and any other gets 400 `bad_date`. A draw that `empties`
its vessel has to take at least a tenth of what that holds, or it gets 409 `large_write_off`, after any
other refusal. For a real loss, record a withdrawal first. A withdrawal of 0 litres with `empties`
writes off any amount. Movements that an earlier build saved outside these two limits still count, and
can be amended and voided.

A seasoning's refusals come in this order: 404, 400 `unknown_cask_type`, and 409 `not_a_cask`,
`not_empty` or `no_change`. An amendment to one gets 400 for a bad body, 404 if it isn't listed, 400
`unknown_cask_type`, 409 `no_change`, and last 409 `reseasoned`. That's only if a void has put whisky
back in the cask after a seasoning, and the cask would now change its type while it held that whisky.

An amendment's `reason` has 1 to 1,000 characters, and its reply is its `id`. It can get 409 `no_change`,
and one to a date can get 409 `voided` or `out_of_order`, or 400 `bad_date`. In the list, `was` and
`now` are each `{"date"}` or `{"material", "cask_type"}`. An amendment to a seasoning has both `vessel`
and `seasoning`, and its `was` and `now` each hold the one type. If a re-seasoned cask had held whisky
under other types than the one in `was`, an amendment to the whole of it also lists those, as
`earlier_cask_types`.

A move's material and cask type are checked as a vessel's are. One that's out of order or before today
gets 400 `bad_date`, and a code in its `sources` can get 400 `unknown_source` or `repeated_vessel`.

Lists take `limit`, and `after` with the last page's `next`. A write that's sent again with the same
`Idempotency-Key` header within a day isn't done twice, unless it asks for a new token. A refusal is
JSON with an `error`, and where they apply a `code` and the `field` or `vessel` at fault.
`GET /healthz` needs no token.

## Limits
A mixture or a recipe may have 2,000 sources, and each amount may be ten million litres. A recipe's
body may be 4 MiB, and any other 1 MiB.

An assessment, or a vessel's contents, reads every movement that its whisky has been through. A movement
has an *entry* for each of its vessels, so a filling has one and a transfer two. **The limit is 600,000
entries,** which is 200,000 casks that were filled and then tipped in by transfers, or nearly 300,000 by
mixtures. These times are for one request at a time, on four cores shared with Postgres.

| The vessel's whisky | Entries | Seconds |
|-|-|-|
| 20,000 transfers from one cask | 40,000 | 0.5 |
| 100,000 casks, by transfers | 300,000 | 5 |
| 140,000 casks, by transfers | 420,000 | 7 |
| 200,000 casks, by transfers | 600,000 | 9 to 14 |
| 300,000 casks, by mixtures | 600,000 | 7 to 9 |
| 600,000 fillings into one cask | 600,000 | 13 to 21 |

Two things can outgrow the entries, and each has a limit of two million:
- The periods of all the components on one page of contents. A lower `limit` gets a shorter page.
- The moves that whisky made before it was split, times the ways that it then went. A way is a final
  cask type, or for one filling's new spirit, a first day in wood. So a batch of spirit that fills
  casks on 1,000 days may have moved from tank to tank 2,000 times. Leftovers that go back to a vat
  that still has some of the batch don't count.

Such a request may take 2 GiB and 60 s, and past the limits it can get 500, 504 or 507.

## What's proved, and what's tested
The proofs about labels take what's loaded from the database as right: the movements, what each vessel
was made of and its cask type at the time, the rules, the recipe and today's date. Loading those is only
tested, as is writing the reply as JSON. The proofs don't rule out a request that panics or reaches a
limit. Within that, these are proved for every input:
- Each component that's shown is whisky that the vessels hold, and some of its filling went through just
  those periods. A cask that was emptied and refilled has nothing from before, unless that was poured
  back in.
- A plan adds one period for each move, in order, to just the whisky that the move takes. A move is made
  on its date, or today if that has passed, and no recorded movement is changed. The other points hold
  with a plan too.
- A rest is the last period, in steel, and ends on the day that's assessed. It adds no age and no
  finish. The ready date is as it's given above, and an assessment is refused if it's for an earlier day.
- A label is never judged without the youngest whisky or the shortest finish, however little of it there
  is. That a vessel's list of `components` shows them is only tested.
- A component's days in wood and its finish count only its periods in wood, and its age is the
  completed whole years that those days make.
- `supportable` is true of all the whisky in the vessel or the recipe, and no true label claims more.
  No whisky is younger in years than `youngest`, or has the same years and fewer days in wood.
- A recipe `qualifies` just when its label is true of all its whisky. The label is true on the
  earliest date and every day after it, and on no day from the ready date until then. If there's no
  date, waiting doesn't make it true by the end of 9999.
- `held_back_by` has each claim that falls short, once, and no other. Its component does fall short,
  for the `reason` given, and its date is the first on which that component, and the whole recipe,
  meets the claim.

A *lot* is what a vessel holds from one time that it's empty to the next. Given a vessel's litres, lot
and last date, it's also proved that a pour starts a new lot just when the vessel is empty, and that,
large write-offs apart, a draw is refused just when it's too large, out of order or from an empty vessel.
A new movement that takes any of a vessel's whisky is proved to write off at most nine tenths of what
that holds. That no other draw gets `large_write_off` is only tested.

An entry's balance is what its vessel then holds. The database checks these at each commit, and tests
see that it does:
- A new entry's balance, lot and date follow from its vessel's entry before it, and no balance is below
  zero. Entries that were saved before this check was added aren't checked again.
- A transfer or a mixture pours just the litres that it draws, and a movement is voided whole.
- An entry can only be changed by voiding it, latest first.
- A movement's date, or a used vessel's material and cask type, only changes along with a new
  amendment or seasoning that has its old and new values. Those can't be deleted, and all that can
  change in them is a seasoning's two types, again along with a new amendment.
- A cask is empty when it's re-seasoned, and a void doesn't put whisky back in a cask that has another
  type than it was poured in under.
- An amended date is within those of its vessels' previous and next movements.

For changes at the same moment, the checks on date order and on re-seasoned casks rely on serializable
transactions, which the server always uses.

These are only tested:
- Loading just the right movements, rules and recipe, recording, voiding and amending, and writing the
  JSON. The server and its database are compared with a plain model on generated histories.
- That amended records give the answers that they would have if they'd been right from the start, and
  that a refused amendment changes nothing.
- That each period has the type that its cask had when the pour was recorded, unless that type has since
  been amended. So a seasoning changes no past whisky, and amending one changes only the whisky from one
  side of it. The generated histories mix seasonings with voids and amendments.
- A seasoning's refusals and its amendment's, and that they change nothing.
- That a movement's date is from 1900 to today, on each route that sets one.
- The lists of amendments, seasonings and accounts, and who may read them.
- Checking, saving and showing a plan, and that it changes no vessel and no other recipe. Generated
  plans are compared with the plain model, and with carrying them out and recording them.
- Which date is assessed if none is given, and that a recipe's vessels hold enough for it.
- Which of a vessel's components are listed, and their count, order and paging. One is only left out for
  others from its own filling, or from the latest of the new spirit that it was mixed with. The list
  grows no faster than the movements behind it.
- Simultaneous requests, amendments and seasonings among them, and retries. On every route that writes,
  what each role can change, and that a token saves nothing once it's been replaced.
- The built server, on the largest mixture, recipe and plan (test/large.py), on long histories
  (test/long.py), on many seasonings (test/seasonings.py), on few vessels with any statistics
  (test/few_vessels.py) and on 200,000 casks (test/many_casks.py). slow/limits.py, which is run by hand,
  tries the limits on whisky that was moved in nine ways. Those three need `psql`.
