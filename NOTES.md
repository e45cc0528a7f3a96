# Notes

## Open questions about the spec
SPEC.md is a brief, so these were decided by the way that Major League Baseball works.

1. **Does an option run on into the next season?** Here it doesn't. It ends with its season, and the
   player earns service from the next opening day unless the record demotes him again. Otherwise a
   club could keep down a player who is out of options, with no demotion to refuse.
2. **Does one day down use an option year?** The league says how many days do (`option_days`), and
   whether fewer than that are paid back as service (`credits_short_options`).
3. **When do rights begin?** Arbitration and free agency begin on the day after the season in which
   the service is reached. The rights to refuse a move begin on the day after it's reached.
4. **What follows a refused move?** It's reported and left out, and the replay goes on without it.

## Rules that must always hold
1. A player never earns more than a full year's service in one season.
2. A player uses at most one option year in a season, and never more than the league allows.
3. A trade changes neither a player's service nor his option years.
4. Nobody is sent down without the waivers or consent that it takes, and nobody who has the right to
   refuse a trade is traded without his consent.
5. A refused move changes nothing.
6. Service that a player has earned is never taken away.
7. Reports can be acted on: a move shown as permitted is accepted on that day, and a player who
   stays at the top level gains each right on the date that was projected.

## Other rules
