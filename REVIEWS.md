# Reviews

## 2027-01-08, at 7c64d33 (after seasonings)
One bug, about size. No wrong label, lost record or way round a role was found.

### Bug: a vat of 100,000 casks gets 500 if they were tipped in one at a time
- **Input.** Register 100,000 bourbon casks, and fill each with 100 litres, on dates from 2000 to 2008.
  Empty each into one steel vat by its own `POST /transfers`, dated 2020-01-01. Then ask for the vat's
  `contents?limit=1`, or for the assessment of a recipe that takes a litre from it.
- **Right answer.** 200, with age 11 and bourbon today. README.md says that whisky from 100,000 casks
  takes about 3 s, and can only fail from about 250,000. NOTES.md says that this is the limit that's
  accepted.
- **What it did.** 500, "this needs more CPU time than a request's limit of 250 ms: ask for less at a
  time", though there's no less to ask for. This was the program from `stet build`, on four cores,
  with one request at a time and six at each size:

  | Casks | Recorded by | Got 500 | Seconds |
  |-|-|-|-|
  | 90,000 | a transfer each | 0 of 6 | 4 to 6 |
  | 100,000 | a transfer each | 2 of 6 | 5 to 7 |
  | 130,000 | a transfer each | 3 of 6 | 7 to 8 |
  | 140,000 | a transfer each | 6 of 6 | 8 to 10 |
  | 160,000 | mixtures of 2,000 | 0 of 6 | 4 |

  So README.md's figures don't hold for whisky that's moved cask by cask. Under `stet run`, an
  assessment failed at 60,000 casks by transfers, and the contents at 120,000 by mixtures.

### For the owner to decide
README.md, NOTES.md or the ticket names each of these, but each could put a wrong claim on a label.
1. **Amending a mistaken seasoning relabels the cask's earlier whisky.** Fill a bourbon cask in 2010,
   empty it into a tank in 2026, season it as sherry and refill it. A manager then amends it to oloroso,
   which is what the cooperage used. The reply is a plain 201, and a recipe for "12 years, oloroso"
   from the tank now qualifies, though that whisky was only ever in bourbon. No amendment gets both
   right again: one to bourbon makes the refill bourbon too. This is NOTES.md's open question. Until
   it's settled, should such an amendment be refused, or need confirming?
2. **Late paperwork from before a seasoning gets the new type.** Season an empty bourbon cask as
   sherry, and then record that sherry-cask whisky was in it from 2025-01-01 to 2026-06-01, when it was
   still bourbon. That whisky supports a sherry label, with no warning. The ticket asks for this. But
   no route lists a cask's seasonings, so staff can't look up when one was recorded, or by whom.
3. **A recipe whose plan has been carried out goes on to judge other whisky.** Plan a sherry finish for
   a cask filled in 2020, under "12 years, sherry", which doesn't qualify. Record the move, and refill
   the cask with whisky from 2005. The same recipe now qualifies, while the whisky that it was written
   for is seven. Nothing says that the cask has been emptied since the recipe was proposed.

### What was tried
- 600 generated histories against a new model that follows every way that whisky took. They mixed
  movements, seasonings, voids, corrections and amendments. All of the refusals, 15,892 contents and
  9,600 assessments, most with plans, agreed.
- Seasonings raced with fillings, transfers, voids and their own retries, 400 times. Sixteen callers
  drew from one tank, and two managers replaced each other's tokens. The server was killed eight times
  while six callers re-seasoned and refilled casks with idempotency keys. Nothing was lost or done twice.
- Strangers and blenders, reused keys, odd text, litres and dates, the years 1 and 9999, the largest
  ages and plan, an overdue plan, README.md's leap day, and paging through thousands of rows.
- A solera that's topped up, and partly taken out and put back, each week for 50 years answers in 2 s.
  With that round trip daily for 27 years, its contents get 500 unless `limit` is lowered.
- Not tried: a build from before seasonings that's still running.
