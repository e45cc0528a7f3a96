# Notes

## Open questions about the spec
None.

## Rules that must always hold
1. A player never earns more than a full year's service in one season, whatever it counts as.
2. A player uses at most one option year in a season, and never more than the league allows.
3. A trade changes neither a player's service nor his option years.
4. Nobody is sent down without the waivers or consent that it takes, and nobody who has the right to
   refuse a trade is traded without his consent.
5. A refused move changes nothing.
6. Service that a player has earned is never taken away.
7. Reports can be acted on: a move shown as permitted is accepted on that day, and a player who
   stays at the top level gains each right on the date that was projected, in a scaled season too.
8. No report is given, and no move is accepted, later than the day after the last listed season.
9. A year between two listed seasons goes unplayed only if the league says so.
10. Where the league lists its clubs, no player ever belongs to another.
11. Carrying forward loses nothing. For a player with no paperwork dropped, the printed balances and
    the moves from their date on give the same refusals and reports, from that date on, as the whole
    record. Only his `balance`, earlier season lines and the dates of rights already held may differ.
12. A balance counts toward every limit and right: he never has less service than it gave him, or uses
    more option years than it left him.
13. No report is given, and no move is accepted, for anyone on a date before the balances.
14. No command answers without reporting every move that's dated beyond the calendar's reach.
15. An injury never lets a club send down a player whom it couldn't send down if he were healthy.

## Other rules
- A move takes effect at the start of its day, and the day counts by where its last move left him.
- A refused move is reported and left out, and the replay goes on without it.
- A move that's dated before the calendar's reach is refused in its turn by date, so ahead of the others.
- Names are compared exactly, once spaces around a cell are trimmed. Two players with one name need
  different ids. Other columns of the moves file are ignored, but no two may have the same name.
- What's trimmed from a cell is Unicode's white space, which doesn't include the zero-width space. For a
  cell in quotes, the spaces have to be inside them.
- Only days in season count. A demotion between seasons needs an option for the coming season.
- An option year is used once he has `option_days` on option in a season. Fewer are paid back as
  service if the league has `credits_short_options`.
- An option ends with its season, and he earns service from the next opening day unless he's demoted
  again. Otherwise a club could keep down a player who is out of options, with no demotion to refuse.
- A player whose option has ended with its season is shown as `recalled`. A `promote` for him is
  accepted up to opening day, but isn't needed.
- A player on the injured list can be promoted or traded, and stays on it until he's activated or
  leaves his club. Days that he's hurt while on option are option days.
- An injury in the minors carries into the next season. So a player who is hurt on option earns service
  from opening day, like a healthy one, unless he's sent down again by then.
- A release followed by `sign_minor` isn't a demotion, even with the same club on the same day. His
  signing stands for his consent, and no waivers are needed.
- Waivers and consent to a demotion are spent by any demotion. They and consent to a trade are void
  once he is traded or leaves his club.
- A player who may refuse a demotion may refuse an outright too.
- If he may refuse a trade, its general line says that he has to consent, and each club that he has
  agreed to has a line of its own. That's so even if he has agreed to every listed club. Those lines
  come in order of club name, which is by Unicode code point, as the roster's names do.
- Time with a club starts again at a trade, or when he signs with a different club. A short option's
  credit goes to the club that he has when the season ends, and is dated on its last day.
- Arbitration and free agency begin on the day after the season in which the service is reached. The
  rights to refuse a move begin on the day after it's reached.
- Free agency can be elected only between seasons. Arbitration is still shown as held after it.
- The day after the calendar ends is between seasons, so free agency may be elected on it. If the next
  season opens on that very day, the election is refused only once that season is listed.
- An unsigned player keeps his counts, and has no projected dates.
- A season lasts at most 366 days.
- `counts_as` is written as the league's other numbers are, so `186.0` is bad input. `null` is the same
  as leaving it out.
- If he changes clubs in a scaled season, his time with the new one is what his rounded service has
  grown by since. So two stays of the same length can differ by a day.
- A repeat in `years_without_season` or `clubs` counts once. The names in `clubs` aren't trimmed.
- A balance's `options_left` is plain digits, so `1.0` is bad input.
- The warning of an `optioned` row comes before any refusal. It's given even for a row that `balances`
  printed, or a player whom the moves then promote. The library gives none.
- A right that his balance met, and that he loses by changing clubs, has dates when he earns it again.
- Printed balances have each name exactly as it is, even one that a spreadsheet would take for a
  formula. A name that was built in code with spaces around it loses them when the CSV is read.
- The library won't carry a book forward to a date if it already has a move on or after that date.
