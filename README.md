# The Age in the Cask

This is an HTTP service that tells a distillery what a whisky's label can truthfully claim. Warehouse
staff record what they move between casks and tanks, and blenders propose recipes. For each recipe, the
service says what age and cask type the label can state, which whisky holds it back, and the earliest
date on which the intended label will be true. It keeps its records in Postgres.

## The words it uses
- A *vessel* is a wooden cask, or a container of steel or glass. Only days in wood add age. Each cask
  has a *cask type*, such as bourbon or sherry.
- A *filling* puts new spirit, which has no age yet, into a vessel. Fillings, transfers, mixtures and
  withdrawals are all *movements*.
- A *component* is whisky from one filling that has taken one way through the vessels. Each stay in a
  vessel is a *period*. A mixture is as old as its youngest component, however little of it there is.
- A component's *finish* is its days in its final cask type, since it was last in any other type. Steel
  or glass in between neither adds to those days nor resets them. A label may name a type only if every
  component has a long enough finish in it.
- A *recipe* names some vessels, a label and a bottling date. It may have a *plan*, of moves to other
  vessels and a rest in steel before bottling. Its *assessment* is the service's answer.
- A *seasoning* gives an empty cask a new type. A *void* takes back a movement, and an *amendment*
  corrects an older record.

Managers set the days that a finish takes in each type, and the minimum age for any bottling, which
starts at the legal three years.

## Trying it
You need Stet, Postgres 14 or later, and curl 7.82 or later. In this folder, these commands build the
server, start it on a new, empty database, and wait until it answers. Its log goes to server.log.

    stet build
    export ADMIN_TOKEN=$(openssl rand -hex 16)
    DATA=$(mktemp -d) kit/bin/with-database tmp/main > server.log 2>&1 &
    curl -s -o /dev/null --retry 60 --retry-delay 1 --retry-connrefused 127.0.0.1:8080/healthz

In this example, a bourbon barrel is emptied into a steel tank, and 90 days later the whisky goes into
a sherry butt. A blender then asks whether it can be bottled as an 18-year-old in February 2033.

    api() { curl -sS -w '\n' -H "Authorization: Bearer $ADMIN_TOKEN" "127.0.0.1:8080$@"; }
    api /rules/cask-types/bourbon -X PUT --json '{"finish_days": 90}'
    api /rules/cask-types/sherry -X PUT --json '{"finish_days": 180}'
    api /vessels --json '{"code": "B1", "material": "wood", "cask_type": "bourbon"}'
    api /vessels --json '{"code": "S1", "material": "wood", "cask_type": "sherry"}'
    api /vessels --json '{"code": "T1", "material": "steel"}'
    api /fillings --json '{"date": "2015-01-01", "into": "B1", "litres": 125}'
    api /transfers --json '{"date": "2026-01-01", "from": "B1", "into": "T1", "litres": 98, "empties": true}'
    api /transfers --json '{"date": "2026-04-01", "from": "T1", "into": "S1", "litres": 98}'
    api /recipes --json '{"name": "Sherry 18", "bottling_on": "2033-02-01", "age": 18,
      "final_cask": "sherry", "sources": [{"vessel": "S1", "litres": 80}]}'
    api /recipes/1/assessment

The first two replies have no body. The last says that the recipe doesn't qualify, because the days in
steel have put the whisky's eighteenth birthday back from January to April. It also has the `youngest`
component, which is left out here.

    {"on": "2033-02-01", "intended": {"age": 18, "final_cask": "sherry"}, "qualifies": false,
     "supportable": {"age": 17, "final_cask": "sherry"}, "earliest_date": "2033-04-01",
     "held_back_by": [{"claim": "age", "reason": "too_young", "qualifies_on": "2033-04-01",
       "component": {"filling": 1, "age": 17, "days_in_wood": 6516, "final_cask": "sherry",
         "finish_days": 2498, "periods": [
           {"vessel": "B1", "material": "wood", "cask_type": "bourbon", "from": "2015-01-01", "until": "2026-01-01"},
           {"vessel": "T1", "material": "steel", "from": "2026-01-01", "until": "2026-04-01"},
           {"vessel": "S1", "material": "wood", "cask_type": "sherry", "from": "2026-04-01", "until": "2033-02-01"}]}}]}

`supportable` is the most that the label could claim, or null under the minimum age. Waiting cures the
reasons `too_young` and `finish_too_short`. It doesn't cure `wrong_cask_type` or `outside_wood`, so
their dates are null. `filling` is the id of the movement that the component began with.

The examples further down go on from here. When you're done, stop the server with `kill $!`.

## Running it on your own database
Set `DATABASE_URL` and run the program directly. It creates its own tables. `HOST` and `PORT` say where
it listens, and `HOSTS` lists the names that it answers to. `ADMIN_TOKEN` signs in the first manager,
who adds the other accounts.

**Stop every older build before you upgrade.** It won't start again on the upgraded database, but one
that's left running can approve a false label. A build from before plans ignores `rest_days`, and one
from before seasonings gives a cask's new type to its past whisky.

## What's proved, and what's tested
The proofs take what's loaded from the database, and today's date, as right. They don't rule out a
request that panics or reaches a limit. Within that, these are proved for every input:
- Each component that's shown is whisky that the vessels hold, and it went through just those periods.
  A cask that was emptied and refilled has nothing from before, unless that was poured back in.
- A component's age and finish count only its days in wood, and its age is in completed whole years.
- A label is never judged without the youngest whisky or the shortest finish. No whisky is younger than
  `youngest`, by years and then by days in wood.
- `supportable` is true of all the whisky, and no true label claims more.
- A recipe `qualifies` just when its label is true of all its whisky. The label is true on the earliest
  date and every day after it, and on no earlier day on which it could be bottled. If there's no date,
  waiting doesn't make it true by the end of 9999.
- `held_back_by` has each claim that falls short, once, and no other. Its component does fall short,
  for the `reason` given, and its date is the first on which the whole recipe meets the claim.
- All of that holds for a recipe with a plan. Each move adds one period to just the whisky
  that it takes, and never on a day that has passed. A rest adds no age and no finish. An assessment is
  refused for a day before the plan could be complete.
- Given what a vessel holds and when it last moved, a pour starts afresh just when the vessel is empty.
  Large write-offs apart, a draw is refused just when it's too large, out of order or from an empty
  vessel. A new draw that takes any whisky writes off at most nine tenths of what its vessel holds.

The database also checks at each commit that balances and dates follow from the movement before, that a
record only changes by a void, a seasoning or an amendment, and that a cask is empty when it's
re-seasoned. src/database.stet lists those rules, and tests see that it keeps them. They aren't checked
again on older rows, and some rely on the serializable transactions that the server always uses.

Everything else is only tested:
- Recording, voiding, seasoning and amending, loading just the right records, and writing the JSON are
  compared with a plain model on generated histories. That includes which type each period has, and that
  amended records give the answers that they would have if they'd always been right.
- Checking, saving and showing a plan are tested, and so is that it changes nothing else. Generated
  plans are compared with the model, and with carrying them out.
- Tests cover the other refusals, the date that's assessed if none is given, and each list. They also
  cover which of a vessel's `components` are listed, and that the youngest is among them.
- Tests cover what each role can do, replaced tokens, retries, simultaneous requests and upgrades.
- The scripts in test/ try the built server on the largest requests and on long histories, and
  slow/limits.py, which is run by hand, tries the limits below. Some of them need `psql`.

To check it all, run `stet prove --thorough` and then `stet test --thorough --scripts`.

## Routes
Everyone with a token may read everything but the accounts, and a manager may do everything. A field
marked `?` may be left out. Litres are of pure alcohol, to three places.

| Route | Who | Body or query |
|-|-|-|
| `POST /accounts` | manager | `name`, `role` (`blender`, `warehouse` or `manager`) |
| `GET /accounts` | manager | Each one's `id`, `name` and `role`, oldest first |
| `POST /accounts/:id/token` | manager | Returns a new token, and ends the last one. Not for account 1, whose token is `ADMIN_TOKEN` |
| `GET /rules` | | |
| `PUT /rules/minimum-age` | manager | `years` |
| `PUT /rules/cask-types/:name` | manager | `finish_days`. A name has `a-z`, digits and `-` |
| `POST /vessels` | warehouse | `code` (letters, digits, `-` and `_`), `material` (`wood`, `steel` or `glass`), and for wood `cask_type` |
| `PUT /vessels/:code` | warehouse | `material`, `cask_type?`. Corrects a vessel that hasn't been used |
| `POST /vessels/:code/seasonings` | warehouse | `cask_type`. Gives an empty cask a new type, and returns the vessel |
| `GET /vessels/:code/seasonings` | | Oldest first, since the vessel's last amendment or `PUT`. Each has `id`, `old_cask_type`, `new_cask_type`, `recorded_by` and `recorded_at` |
| `POST /vessels/:code/amendments` | manager | `material`, `cask_type?`, `reason`. Says what a vessel has always been |
| `POST /seasonings/:id/amendments` | manager | `reason`, and one of `old_cask_type` and `new_cask_type` |
| `GET /vessels`, `/vessels/:code` | | |
| `GET /vessels/:code/contents` | | `on?`, `skip?`, `limit?`. Its components, their periods, and what it could claim |
| `POST /fillings` | warehouse | `date`, `into`, `litres`, `note?`. New spirit |
| `POST /transfers` | warehouse | `date`, `from`, `into`, `litres`, `empties?`, `note?` |
| `POST /mixtures` | warehouse | `date`, `into`, `sources` (each `vessel`, `litres`, `empties?`), `note?` |
| `POST /withdrawals` | warehouse | `date`, `from`, `litres`, `empties?`, `note?`. A sample, a dispatch or a loss |
| `POST /movements/:id/void` | warehouse | Takes back a mistake |
| `POST /movements/:id/amendments` | manager | `date`, `reason`. Corrects the date, within those of its vessels' previous and next movements |
| `GET /movements`, `/movements/:id` | | `vessel?` |
| `GET /amendments` | | Newest first. Each has `id`, `vessel` or `movement`, `was`, `now`, `reason`, `amended_by` and `amended_at` |
| `POST /recipes` | blender | `name`, `bottling_on`, `age?`, `final_cask?`, `sources` (each `vessel`, `litres`), `moves?` (each `date`, `material`, `cask_type?`, `sources?`), `rest_days?` (0 to 3,650) |
| `DELETE /recipes/:id` | blender | |
| `GET /recipes`, `/recipes/:id` | | Only the second has `sources`, `moves` and `rest_days` |
| `GET /recipes/:id/assessment` | | `on?`, to try another date |

Lists take `limit`, and `after` with the last page's `next`. A write that's sent again with the same
`Idempotency-Key` header within a day isn't done twice, unless it asks for a new token. A refusal is
JSON with an `error`, and where they apply a `code` and the `field` or `vessel` at fault.
`GET /healthz` needs no token.

## The fine points
NOTES.md has the rules that aren't given here, such as the order of refusals.

### Movements
A movement's date is from 1900-01-01 to today, and any other gets 400 `bad_date`. A draw that `empties`
its vessel writes off the rest. It has to take at least a tenth of what the vessel holds, or it gets 409
`large_write_off`. For a real loss, record a withdrawal first. A withdrawal of 0 litres with `empties`
writes off any amount.

### Planning a finish and a rest
A recipe may plan up to 10 `moves`, and `rest_days` in steel just before bottling. This one puts the
whisky back into bourbon for a last finish, and then rests it for 30 days. That puts its
`earliest_date` back to 2033-05-01, and adds two periods that say `"planned": true` and have no `vessel`.

    api /recipes --json '{"name": "Bourbon 18", "bottling_on": "2033-02-01", "age": 18,
      "final_cask": "bourbon", "sources": [{"vessel": "S1", "litres": 80}], "rest_days": 30,
      "moves": [{"date": "2032-09-01", "material": "wood", "cask_type": "bourbon"}]}'
    api /recipes/2/assessment

On a move's date the whisky goes into an empty vessel of that kind, and stays until its next move or the
rest. A move with `sources`, such as `["S1"]`, takes only the whisky from those of the recipe's vessels.
Moves are listed in date order, from today on, and those on one day take effect in that order.

The *ready date* is the last move's date, or today if that's later or there are no moves, plus
`rest_days`. A `bottling_on` or an `on` before it gets 400 `bad_date`. Without `on`, a recipe is assessed
for the later of `bottling_on` and the ready date. `earliest_date` and `qualifies_on` are bottling
dates, from the ready date on, so they include the rest.

**A move whose date has passed hasn't been made, so it's assessed as if it were made today.** A plan
always starts from what the recipe's vessels hold now. So once a move has been made and recorded,
propose a new recipe from the vessels that the whisky is then in, with what's left of the plan.

### Re-seasoning a cask
A seasoning records that an empty cask has come back from the cooperage with a new type.

    api /vessels/B1/seasonings --json '{"cask_type": "sherry"}'

It has no date. The next pour that's recorded goes into a sherry cask, whatever its date, so record any
late paperwork for the old type first. The whisky that was in B1 before keeps its years as bourbon.

### Putting a mistake right
Warehouse staff can void a vessel's latest movement. A manager can amend a movement's date, a vessel, or
one side of a seasoning, and the amendment stays on record.

    api /vessels/B1/seasonings
    api /seasonings/1/amendments --json '{"new_cask_type": "bourbon", "reason": "It was another cask"}'

That corrects the cask's type from this seasoning to its next, or to today if there's none.
`old_cask_type` corrects it back to the one before, or to the start. An amendment to the whole vessel
says what it has always been. So while a cask has a seasoning listed, it can be amended to steel or
glass, but an amendment to wood gets 409 `reseasoned`.

### The leap day
Around a leap day, whisky that has been out of wood can come of age a day earlier than another way of
counting would give. Spirit that was in a cask for an hour on 2025-02-28, and was casked again on
2025-03-02, is three on 2028-03-01. Counting from its second cask would give 2028-03-02.

## Limits
A mixture or a recipe may have 2,000 sources, and each amount may be ten million litres. A recipe's
body may be 4 MiB, and any other 1 MiB.

An assessment, or a vessel's contents, reads every movement that its whisky has been through. A movement
has an *entry* for each of its vessels, so a filling has one and a transfer two. **The limit is 600,000
entries,** which is 200,000 casks that were filled and then tipped in by transfers, or nearly 300,000 by
mixtures. These times are for one request at a time, on four cores shared with Postgres.

| The vessel's whisky | Entries | Seconds |
|-|-|-|
| 20,000 transfers from one cask | 40,000 | 0.5 |
| 100,000 casks, by transfers | 300,000 | 5 |
| 140,000 casks, by transfers | 420,000 | 7 |
| 200,000 casks, by transfers | 600,000 | 9 to 14 |
| 300,000 casks, by mixtures | 600,000 | 7 to 9 |
| 600,000 fillings into one cask | 600,000 | 13 to 21 |

Two things can outgrow the entries, and each has a limit of two million:
- The periods of all the components on one page of contents. A lower `limit` gets a shorter page.
- The moves that whisky made before it was split, times the ways that it then went. A way is a final
  cask type, or for one filling's new spirit, a first day in wood. So a batch of spirit that fills
  casks on 1,000 days may have moved from tank to tank 2,000 times. Leftovers that go back to a vat
  that still has some of the batch don't count.

Such a request may take 2 GiB and 60 s, and past the limits it can get 500, 504 or 507.
