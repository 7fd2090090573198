# Notes

## Open questions for the owner
SPEC.md is silent on these. Each has the answer that the service gives today.

- **How do broken periods add up to years?** A component's birthday is the anniversary of the day it
  first went into a cask, put back a day for each day that it has since spent outside wood. The
  anniversary of 29 February is 1 March in a common year. So whisky that's been out of wood can come
  of age a day early. Spirit that was in a cask for an hour on 2025-02-28, and was casked again on
  2025-03-02, is three on 2028-03-01. The stricter way is to ask such whisky for the most days that
  those years can have, which would put many dates back a day.
- **What are the distillery's labeling rules?** Managers set two: the minimum age of anything that
  is bottled (three years, the legal least for Scotch, until they raise it), and for each cask type,
  the days that a finish in it takes.
- **What does a claim about the final cask type mean?** That every component was last in a cask of
  that type, and has had the type's days in such casks since it was last in any other type. Steel or
  glass in between neither adds to those days nor resets them.
- **What does a forecast assume?** That everything stays where it is today. So whisky that is too
  young and is in steel has no qualifying date until its return to wood is recorded.
- **Does all wood count?** Every vessel that is registered as a cask does. The service doesn't know
  a cask's size or timber, so register a vat that mustn't add age as steel.
- **How should an old mistake be put right?** By voiding every later movement that depends on it. So
  a cask that was registered with the wrong type, or a filling with the wrong year, can hardly be
  corrected once its whisky has been through a busy vat. Managers could be given a way to amend them.
- **Should managers be able to list and close accounts?** They can't. They take a leaver's access
  away by replacing the token, and nothing shows any other accounts that a leaving manager added.
- **Will over 100,000 casks go through one vat without its being emptied?** They're all part of
  what's drawn from it, and each is read for every assessment. README.md has the limit. To go
  further, the service would have to store what each vat holds.

## Rules that must always hold
1. A label never says that whisky is older than its youngest component, however little of it
   there is.
2. Only days in wood add age. Days in steel or glass add none.
3. What a cask held before it was emptied has no bearing on what it holds now.
4. A label names a final cask type only if every component was finished in that type for long enough.
5. On the earliest qualifying date the label is true, and from today until then it isn't.
6. Whisky can't be drawn from a vessel that doesn't hold it, even by two people at once.
7. Only warehouse staff and managers record movements, and only managers change the labeling rules.
8. A vessel's balance, lot and date after each movement follow from its movement before, and what's
   recorded only changes by being voided. Tracing relies on this.
9. Once a token has been replaced, nothing more is saved with it, even by a request that's under way.

## Other rules
- Today is the date in Scotland. The day of a move counts for the vessel that the whisky goes into.
- A movement may be dated in the past, but not before the latest movement of any of its vessels, and
  not after today. Those on one day take effect in the order that they were recorded.
- A vessel is empty when its litres reach zero, or when a draw says that it `empties` it, which writes
  off the rest. Until then, what's left is mixed with whatever is poured in, and is part of every draw.
- A stay in a cask counts as a final cask even if it began and ended on the same day.
- A movement can only be voided while it's the latest of each of its vessels, so an older mistake
  means voiding the later movements and recording them again. A voided movement stays on record.
- Two vessels can't have codes that differ only in case. A request has to spell a code exactly.
- A recipe reserves nothing. Each assessment uses what its vessels hold now and the rules as they are
  now, and is refused if a vessel holds less than the recipe takes. Any blender may delete any recipe.
- Nothing is assessed for a date that has passed. An overdue recipe is assessed for today, and a
  label that's already true has today as its earliest date.
- A label may state less than the whisky's age, or no age. The minimum age applies either way.
- If parts of one filling took different ways, but first went into wood on the same day and have the
  same final cask type, the youngest and the one with the shortest finish are listed. The rest may be
  left out.
- New spirit that was mixed before it went into wood is listed once, under its latest filling, even
  if there was older whisky in the vessel too. That's the latest by date, and then the last recorded.
  Spirit that first meets in a cask is listed apart.
- A date after the year 9999 is given as null.
