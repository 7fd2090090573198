# Notes

## Open questions for the owner
SPEC.md is silent on these. Each has the answer that the service gives today.

- **What are the distillery's labeling rules?** Managers set two: the minimum age of anything that
  is bottled (three years, the legal least for Scotch, until they raise it), and for each cask type,
  the days that a finish in it takes.
- **What does a claim about the final cask type mean?** That every component was last in a cask of
  that type, and has had the type's days in such casks since it was last in any other type. Steel or
  glass in between neither adds to those days nor resets them.
- **How do broken periods add up to years?** A component's birthday is the anniversary of its first
  day in wood, put back a day for each day that it has since spent outside wood. The anniversary of
  29 February is 1 March in a common year, which is the later and safer reading.
- **What does a forecast assume?** That everything stays where it is today. So whisky that is too
  young and is in steel has no qualifying date until its return to wood is recorded.
- **Does all wood count?** Every vessel that is registered as a cask does. The service doesn't know
  a cask's size or timber, so register a vat that mustn't add age as steel.

## Rules that must always hold
1. A label never says that whisky is older than its youngest component, however little of it
   there is.
2. Only days in wood add age. Days in steel or glass add none.
3. What a cask held before it was emptied has no bearing on what it holds now.
4. A label names a final cask type only if every component was finished in that type for long enough.
5. On the earliest qualifying date the label is true, and from today until then it isn't.
6. Whisky can't be drawn from a vessel that doesn't hold it, even by two people at once.
7. Only warehouse staff and managers record movements, and only managers change the labeling rules.
