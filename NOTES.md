# Notes

## Open questions for the owner
- Should a seasoning be amended if whisky stayed in the cask through it? That happens when an emptying
  is voided after the seasoning, which is allowed while the types agree. An amendment that would then
  leave the cask holding whisky of another type than its own, or give two types to whisky that was in it
  together, breaks rule 15. So it gets 409 `reseasoned`, which the ticket doesn't list. The first can be
  made once the cask is empty. The second can't, without voiding the later pour.
- Should a re-seasoned cask that's amended to steel or glass be kept from going back to wood? It then
  lists no seasonings, so a second amendment gives one type to all the whisky that it has ever held.
  That's allowed, and the first amendment lists the types that it replaced.

## Rules that must always hold
1. A label never says that whisky is older than its youngest component, however little of it
   there is.
2. Only days in wood add age. Days in steel or glass add none.
3. What a cask held before it was emptied has no bearing on what it holds now.
4. A label names a final cask type only if every component was finished in that type for long enough.
5. The label is true on the earliest date and every day after it, and on no day from the ready date
   until then. A recipe with no plan is ready today.
6. Whisky can't be drawn from a vessel that doesn't hold it, even by two people at once.
7. Only warehouse staff and managers record movements, and only managers change the labeling rules.
8. A vessel's balance, lot and date after each movement follow from its movement before, and what's
   recorded only changes by being voided. Tracing relies on this. The exceptions are that a date, or
   a used vessel's material and cask type, may change by an amendment, and an empty cask's type by a
   seasoning, whose own types may be amended. The database refuses such a change without one.
9. Once a token has been replaced, nothing more is saved with it, even by a request that's under way.
10. After an amendment, every assessment and every vessel's contents are just what they would be if
    the record had been right from the start.
11. Each vessel's movements stay in date order, even when people amend and record at the same moment.
12. Only a manager can amend. Every amendment stays on record, unchanged, with what it replaced, who
    made it and why. A refused one changes nothing.
13. A plan gives every component just the age and finish that it would have if the plan were carried
    out and recorded. However its sources are moved, the youngest whisky and the shortest finish are
    never missed.
14. A plan earns nothing for a day that has passed. It changes no record, no vessel's contents and no
    other recipe's answer.
15. Only an empty cask is re-seasoned, even if someone is filling it at the same moment. No void or
    amendment gives a cask another type than the whisky in it.
16. Only warehouse staff and managers can record a seasoning, and a refused one changes nothing.
17. A seasoning changes nothing about the whisky that was in the cask before it. Those periods keep
    the type that the cask had when their pours were recorded, unless it's amended.
18. A new draw that takes any whisky never writes off more than nine tenths of what its vessel holds.
19. Amending a seasoning changes only the whisky that was poured in while the cask had the type being
    corrected.
20. Every vessel within README.md's limits gets an answer, however its whisky was moved and however few
    other vessels there are.

## Other rules
- A component's birthday is the anniversary of the day it first went into a cask, put back a day for
  each day that it has since spent outside wood. The anniversary of 29 February is 1 March in a
  common year.
- Managers set two labeling rules: the minimum age of anything that is bottled (three years, the legal
  least for Scotch, until they raise it), and for each cask type, the days that a finish in it takes.
- A claim about the final cask type means that every component was last in a cask of that type, and
  has had the type's days in such casks since it was last in any other type. Steel or glass in between
  neither adds to those days nor resets them.
- A forecast assumes that nothing moves but by the recipe's own plan. So whisky that is too young and
  is in steel has no qualifying date until its return to wood is planned or recorded.
- Each source's whisky is kept apart through a plan, so a move takes just the sources that it names,
  even if an earlier one took them along with others. New spirit from two sources is listed apart.
- A move may be planned into the kind of vessel that the whisky is already in. Its `sources` are codes
  of the recipe's own vessels, spelled exactly.
- A recipe is shown with its moves as they were proposed, even once their dates have passed. The list
  of recipes leaves out plans, as it does sources.
- If a proposal has several faults, those in its label and its own sources come before those in its
  moves, which are checked in order. A `bottling_on` that's only too early for the plan comes last.
- Every vessel that is registered as a cask adds age. The service doesn't know a cask's size or timber,
  so register a vat that mustn't add age as steel.
- All the casks that go through a vat without its being emptied are part of what's drawn from it, and
  each is read for every assessment. The limit that README.md gives for that is accepted.
- Today is the date in Scotland. The day of a move counts for the vessel that the whisky goes into.
- A movement may be dated in the past, but not before the latest movement of any of its vessels, and
  not after today. Those on one day take effect in the order that they were recorded.
- A vessel is empty when its litres reach zero, or when a draw says that it `empties` it, which writes
  off the rest. Until then, what's left is mixed with whatever is poured in, and is part of every draw.
- If several of a mixture's sources would be large write-offs, the first that it lists is named.
- A stay in a cask counts as a final cask even if it began and ended on the same day.
- A movement can only be voided while it's the latest of each of its vessels, so an older mistake in
  its litres or vessels means voiding the later movements and recording them again. A voided movement
  stays on record, and can't be amended.
- The movement that emptied a cask can't be voided while the cask has another type than that whisky was
  poured in under. Seasoning it back to that type, or amending the types to agree, lets it be voided.
  Voiding never undoes a seasoning.
- Older builds kept no record of a `PUT`. So the seasonings from before one of theirs are still listed
  if it left the cask with the type that it already had.
- An amendment to a vessel says what it has always been, so it applies to all the whisky that has ever
  been in it. A vessel that's unused may be amended too.
- A movement's date may be amended to any from its vessels' previous movements' to their next ones',
  leaving out voided ones, but not to before 1900 or after today. Movements keep their recorded order,
  so several that have the wrong year are amended one at a time, starting from the side that they're
  moving to.
- An amendment that would change nothing is refused. A record may be amended again.
- If an amendment has several faults, an unknown record comes before a bad date or cask type, and then
  come `voided`, `no_change` and `out_of_order`.
- Accounts aren't closed. A manager ends someone's access by replacing their token, and the account
  stays in the list.
- Two vessels can't have codes that differ only in case. A request has to spell a code exactly.
- A recipe reserves nothing. Each assessment uses what its vessels hold now and the rules as they are
  now, and is refused if a vessel holds less than the recipe takes. Any blender may delete any recipe.
- Nothing is assessed for a date before the recipe's ready date. An overdue recipe is assessed for its
  ready date, and a label that's true by then has that as its earliest date.
- A label may state less than the whisky's age, or no age. The minimum age applies either way.
- If parts of one filling took different ways, but first went into wood on the same day and have the
  same final cask type, the youngest and the one with the shortest finish are listed. The rest may be
  left out.
- New spirit that was mixed before it went into wood is listed once, under its latest filling, even
  if there was older whisky in the vessel too. That's the latest by date, and then the last recorded.
  If that filling came by several ways, one with the fewest moves is shown. Spirit that first meets in
  a cask is listed apart.
- A date after the year 9999 is given as null.
