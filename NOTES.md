# Notes

## Rules that must always hold
1. A label never says that whisky is older than its youngest component, however little of it there
   is. Only days in wood add age, and days in steel or glass add none.
2. What a cask held before it was emptied has no bearing on what it holds now.
3. A label names a final cask type only if every component was finished in that type for long enough.
4. The label is true on the earliest date and every day after it, and on no day from the ready date
   until then. A recipe with no plan is ready today.
5. A plan gives every component just the age and finish that it would have if the plan were carried
   out and recorded. However its sources are moved, the youngest whisky and the shortest finish are
   never missed. It earns nothing for a day that has passed, and it changes no record, no vessel's
   contents and no other recipe's answer.
6. Whisky can't be drawn from a vessel that doesn't hold it, even by two people at once. A new draw
   that takes any whisky never writes off more than nine tenths of what its vessel holds.
7. A vessel's balance and lot after each movement follow from its movement before, and its movements
   stay in date order, even when people amend and record at the same moment. Tracing relies on this.
8. What's recorded only changes by a void, a seasoning or an amendment, and the database refuses any
   other change. A seasoning changes an empty cask's type. An amendment changes a movement's date, a
   used vessel's material and cask type, or a seasoning's types. Every amendment stays on record,
   unchanged, with what it replaced, who made it and why. A refused seasoning or amendment changes
   nothing.
9. After an amendment, every assessment and every vessel's contents are just what they would be if
   the record had been right from the start. So amending a seasoning changes only the whisky that was
   poured in while the cask had the type being corrected.
10. A cask's type never changes while it holds whisky. Only an empty cask is re-seasoned, even if
    someone is filling it at the same moment, and no void or amendment gives a cask another type than
    the whisky in it. Its earlier whisky keeps the type that the cask had when the pour was recorded,
    unless that type is amended.
11. Only warehouse staff and managers record movements and seasonings. Only managers change the
    labeling rules or make amendments.
12. Once a token has been replaced, nothing more is saved with it, even by a request that's under way.
13. Every vessel within README.md's limits gets an answer, however its whisky was moved and however few
    other vessels there are.

## Other rules

### Ages and labels
- A component's birthday is the anniversary of the day it first went into a cask, put back a day for
  each day that it has since spent outside wood. The anniversary of 29 February is 1 March in a
  common year.
- A label may state less than the whisky's age, or no age. The minimum age applies either way, and
  can't be set below three years.
- Today is the date in Scotland. The day of a move counts for the vessel that the whisky goes into. A
  stay in a cask counts as a final cask even if it began and ended on the same day.
- Every vessel that is registered as a cask adds age. The service doesn't know a cask's size or timber,
  so register a vat that mustn't add age as steel.

### Which components are listed
- If parts of one filling took different ways, but first went into wood on the same day and have the
  same final cask type, the youngest and the one with the shortest finish are listed. The rest may be
  left out.
- New spirit that was mixed before it went into wood is listed once, under its latest filling, even
  if there was older whisky in the vessel too. That's the latest by date, and then the last recorded.
  If that filling came by several ways, one with the fewest moves is shown. Spirit that first meets in
  a cask is listed apart.

### Vessels and movements
- Two vessels can't have codes that differ only in case. A request has to spell a code exactly, even in
  a move's `sources`.
- A movement can't be dated before the latest movement of any of its vessels. Those on one day take
  effect in the order that they were recorded.
- A vessel is empty when its litres reach zero, or when a draw says that it `empties` it. Until then,
  what's left is mixed with whatever is poured in, and is part of every draw. So all the casks that go
  through a vat that's never emptied count toward README.md's limit.
- Movements that an older build saved with a date before 1900, or with a large write-off, still count,
  and can be amended and voided.
- A movement can only be voided while it's the latest of each of its vessels, so an older mistake in
  its litres or vessels means voiding the later movements and recording them again. A voided movement
  stays on record, and can't be amended.

### Seasonings and amendments
- Voiding never undoes a seasoning. Voiding the movement that emptied a cask gets 409 `reseasoned` while
  the cask has another type than the whisky was poured in under. It can be voided once the cask is
  seasoned back, or the types are amended to agree, and the whisky has then stayed in the cask through
  a seasoning.
- If whisky stayed in a cask through a seasoning, amending the seasoning gets 409 `reseasoned` in two
  cases. If the cask would hold whisky of another type than its own, the amendment has to wait until
  the cask is empty. If whisky that was in the cask together would have two types, the later pour has
  to be voided first.
- A re-seasoned cask that's amended to steel or glass may then be amended back to wood, which gives one
  type to all the whisky that it has ever held.
- Older builds kept no record of a `PUT`. So the seasonings from before one of theirs are still listed
  if it left the cask with the type that it already had.
- An unused vessel may be amended, and any record may be amended again. A seasoning's two types may
  end up the same.
- An amendment's `reason` has 1 to 1,000 characters, and its reply is its `id`. In the list, `was` and
  `now` are each `{"date"}` or `{"material", "cask_type"}`. An amendment to a seasoning has both `vessel`
  and `seasoning`, and its `was` and `now` each hold the one type. If a re-seasoned cask had held whisky
  under other types than the one in `was`, an amendment to the whole of it lists those as
  `earlier_cask_types`.
- A voided movement sets no limit on another's amended date. Movements keep their recorded order, so
  several that have the wrong year are amended one at a time, starting from the side that they're
  moving to.

### Recipes and plans
- A recipe reserves nothing. Each assessment uses what its vessels hold now and the rules as they are
  now, and is refused if a vessel holds less than the recipe takes. Any blender may delete any recipe.
- A forecast assumes that nothing moves but by the recipe's own plan. So whisky that is too young and
  is in steel has no qualifying date until its return to wood is planned or recorded.
- Each source's whisky is kept apart through a plan, so a move takes just the sources that it names,
  even if an earlier one took them along with others. New spirit from two sources is listed apart.
- A rest shifts with the date that's assessed, and a `reason` goes by where the whisky is just before it.
- A move may be planned into the kind of vessel that the whisky is already in.
- A recipe is shown with its moves as they were proposed, even once their dates have passed.
- A date after the year 9999 is given as null.

### Refusals, and their order
- A movement gets `large_write_off` only if it has no other fault. If several of a mixture's sources
  would be large write-offs, the first that it lists is named.
- A seasoning gets 404, then 400 `unknown_cask_type`, and then 409 `not_a_cask`, `not_empty` or
  `no_change`.
- An amendment gets 400 for a bad body, then 404 for an unknown record or a seasoning that isn't listed,
  and then 400 for a bad date or cask type. After those, a date's gets 409 `voided`, `no_change` or
  `out_of_order`, a vessel's gets `reseasoned` or `no_change`, and a seasoning's gets `no_change` or
  `reseasoned`, each in that order.
- In a proposal, faults in its label and its own sources come before those in its moves, which are
  checked in order. A `bottling_on` that's only too early for the plan comes last.
- A move that's out of order or before today gets 400 `bad_date`. Its material and cask type are checked
  as a vessel's are, and a code in its `sources` can get 400 `unknown_source` or `repeated_vessel`.

### Accounts
- Accounts aren't closed. A manager ends someone's access by replacing their token, and the account
  stays in the list.
