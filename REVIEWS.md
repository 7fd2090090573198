# Reviews

## 2027-01-08, at 7c64d33 (after seasonings)
One bug, about size. No wrong label, lost record or way round a role was found.

### Bug: a vat of 100,000 casks gets 500 if they were tipped in one at a time
- **Input.** Register 100,000 bourbon casks, and fill each with 100 litres, on dates from 2000 to 2008.
  Empty each into one steel vat by its own `POST /transfers`, dated 2020-01-01. Then ask for the vat's
  `contents?limit=1`, or for the assessment of a recipe that takes a litre from it.
- **Right answer.** 200, with age 11 and bourbon today. README.md says that whisky from 100,000 casks
  takes about 3 s, and can only fail from about 250,000. NOTES.md says that this is the limit that's
  accepted.
- **What it did.** 500, "this needs more CPU time than a request's limit of 250 ms: ask for less at a
  time", though there's no less to ask for. This was the program from `stet build`, on four cores,
  with one request at a time and six at each size:

  | Casks | Recorded by | Got 500 | Seconds |
  |-|-|-|-|
  | 90,000 | a transfer each | 0 of 6 | 4 to 6 |
  | 100,000 | a transfer each | 2 of 6 | 5 to 7 |
  | 130,000 | a transfer each | 3 of 6 | 7 to 8 |
  | 140,000 | a transfer each | 6 of 6 | 8 to 10 |
  | 160,000 | mixtures of 2,000 | 0 of 6 | 4 |

  So README.md's figures don't hold for whisky that's moved cask by cask. Under `stet run`, an
  assessment failed at 60,000 casks by transfers, and the contents at 120,000 by mixtures.

### For the owner to decide
README.md, NOTES.md or the ticket names each of these, but each could put a wrong claim on a label.
1. **Amending a mistaken seasoning relabels the cask's earlier whisky.** Fill a bourbon cask in 2010,
   empty it into a tank in 2026, season it as sherry and refill it. A manager then amends it to oloroso,
   which is what the cooperage used. The reply is a plain 201, and a recipe for "12 years, oloroso"
   from the tank now qualifies, though that whisky was only ever in bourbon. No amendment gets both
   right again: one to bourbon makes the refill bourbon too. This is NOTES.md's open question. Until
   it's settled, should such an amendment be refused, or need confirming?
2. **Late paperwork from before a seasoning gets the new type.** Season an empty bourbon cask as
   sherry, and then record that sherry-cask whisky was in it from 2025-01-01 to 2026-06-01, when it was
   still bourbon. That whisky supports a sherry label, with no warning. The ticket asks for this. But
   no route lists a cask's seasonings, so staff can't look up when one was recorded, or by whom.
3. **A recipe whose plan has been carried out goes on to judge other whisky.** Plan a sherry finish for
   a cask filled in 2020, under "12 years, sherry", which doesn't qualify. Record the move, and refill
   the cask with whisky from 2005. The same recipe now qualifies, while the whisky that it was written
   for is seven. Nothing says that the cask has been emptied since the recipe was proposed.

### What was tried
- 600 generated histories against a new model that follows every way that whisky took. They mixed
  movements, seasonings, voids, corrections and amendments. All of the refusals, 15,892 contents and
  9,600 assessments, most with plans, agreed.
- Seasonings raced with fillings, transfers, voids and their own retries, 400 times. Sixteen callers
  drew from one tank, and two managers replaced each other's tokens. The server was killed eight times
  while six callers re-seasoned and refilled casks with idempotency keys. Nothing was lost or done twice.
- Strangers and blenders, reused keys, odd text, litres and dates, the years 1 and 9999, the largest
  ages and plan, an overdue plan, README.md's leap day, and paging through thousands of rows.
- A solera that's topped up, and partly taken out and put back, each week for 50 years answers in 2 s.
  With that round trip daily for 27 years, its contents get 500 unless `limit` is lowered.
- Not tried: a build from before seasonings that's still running.

## 2027-01-08, at 97bef3b (a second look, where the last review didn't go)
One bug, about speed, which only a warehouse with very few vessels meets. No wrong label, lost record or
way round a role was found. The last review's bug wasn't tried again, and the code hasn't changed.

### Bug: with two vessels and 20,000 transfers, the contents and the assessment get 504
- **Input.** In a new database, register a sherry cask `VAT` and a steel `TANK`. Fill `VAT` with
  1,000,000 litres on 2000-01-01. Then, 20,000 times, transfer 10 litres from `VAT` into `TANK` and
  withdraw 9 from `TANK`, all dated 2020-01-01. Let a minute pass, so that Postgres has gathered its own
  statistics. Ask for `GET /vessels/TANK/contents`.
- **Right answer.** 200, with age 20 and sherry, in about a second. It's one filling, and README.md says
  that whisky from 100,000 casks takes about 3 s.
- **What it did.** 504, "the request took too long", after 30 s. This was the program from `stet build`
  on Postgres 15, with one request at a time:

  | Transfers | Statistics | Reply |
  |-|-|-|
  | 10,000 | none yet | 200 in 0.2 s |
  | 15,000 | Postgres's own | 200 in 19 s |
  | 20,000 | Postgres's own | 504, twice in two tries |
  | 30,000 | Postgres's own | 504, each time |
  | 30,000 | after filling 10 unrelated casks, and `analyze` | 504 |
  | 30,000 | after filling 20 unrelated casks, and `analyze` | 200 in 0.9 s |

  At 30,000, a restart and `limit=1` didn't help, and a recipe for a litre from `TANK` got 504 too. So
  it depends on how many vessels Postgres has seen in use. In another run, statistics from when there
  were two vessels still made it take 22 s just after 2,000 more casks were filled. It took 0.4 s once
  Postgres had renewed them. A test that ends before there are statistics won't see it.

### For the owner to decide
README.md or NOTES.md allows each of these. The first three could put a wrong claim on a label.
1. **A mistaken `empties` writes off any amount, with no warning.** A tank holds 10,000 litres of
   three-year-old whisky. Record a sample of 0.1 litres with `empties`, and then pour in 200 litres from
   2000. The tank now supports "26 years". The sample's reply was a plain 201, and only the movement's
   `written_off` shows it. Should a large write-off need confirming?
2. **Warehouse staff can change what a used vessel is, with no amendment.** They void a steel tank's
   filling of 2010, `PUT` the tank as a sherry cask, and record the filling again for 2000. Spirit with
   no age is now "27 years, sherry". The voided filling stays on record, but nothing says that the
   vessel was steel, or who changed it. Should a `PUT` after a void be kept, as an amendment is?
3. **An old build that's left running approves wrong labels.** README.md warns of this for seasonings,
   and it's so: bourbon whisky qualified as "12 years, sherry" once its cask was re-seasoned. It doesn't
   warn that a build from before plans also ignores `rest_days`, so that whisky of 11 qualified as 12.
   Neither build will start again on the upgraded database.
4. **Each page of a vessel's components costs as much as the first.** Reading all 6,001 of one vat's took
   34 s, at 100 to a page. With 180,000, a page takes 4 s, which would make two hours for them all.
5. **Any blender can delete another's recipe,** and no route shows that it was there, or who deleted it.

### What was tried
- Upgrades from three earlier builds (062e54f, 2ea189f and a6d6499), each after 600 generated requests
  for movements, with three new copies starting at once beside the old one. Answers, tokens and an
  idempotency key all carried over. So did the answers and tokens after `pg_dump` and `pg_restore`, and
  a changed `ADMIN_TOKEN` ended the old one.
- Two copies on one database, whose connections were cut 1,086 times while six callers retried with keys
  on either copy. All 6,350 transfers and 3,175 seasonings were saved just once.
- Mixtures of 2,000 casks against four callers who never paused, four such mixtures at once, and a page
  of 50 of them. None failed, and none took over about 2 s.
- A solera of 500 butts, each drawn from and topped up every month for 30 years, answers in under 5 s.
  Sixteen of those requests at once all succeeded, but took 1.4 GB and held up a filling for 12 s.
- One batch of spirit that fills a cask a day through a tank, whose leftovers go back each day. The cost
  grows with the square of the days: 0.9 s for 1,000 casks, and 4 s and 530 MB for 2,000.
- Misspelled, repeated and null fields, huge `skip`, `finish_days` and minimum age, and forged `after`.
  A misspelled field in a body is refused. One in a query, such as `?date=` for `?on=`, is ignored.
