# Notes

## Open questions about the spec
None.

## Rules that must always hold
1. A player never earns more than a full year's service in one season, whatever it counts as.
2. A player uses at most one option year in a season, and never more than the league allows.
3. A trade changes neither a player's service nor his option years.
4. Nobody is sent down without the waivers or consent that it takes, and nobody who has the right to
   refuse a trade is traded without his consent.
5. A refused move changes nothing.
6. Service that a player has earned is never taken away.
7. Reports can be acted on: a move shown as permitted is accepted on that day, and a player who
   stays at the top level gains each right on the date that was projected, in a scaled season too.
8. No report is given, and no move is accepted, for anyone on a date that's before the balances, or
   later than the day after the last listed season.
9. A year between two listed seasons goes unplayed only if the league says so.
10. Where the league lists its clubs, no player ever belongs to another.
11. Carrying forward loses nothing. For a player with no paperwork dropped, the printed balances and
    the moves from their date on give the same refusals and reports, from that date on, as the whole
    record. Only his `balance`, earlier season lines and the dates of rights already held may differ.
12. A balance counts toward every limit and right: he never has less service than it gave him, or uses
    more option years than it left him.
13. No command answers without reporting every move that's dated beyond the calendar's reach.
14. An injury never lets a club send down a player whom it couldn't send down if he were healthy.

## Other rules
Days and moves:
- A move takes effect at the start of its day, and the day counts by where its last move left him.
- A demotion between seasons needs an option for the coming season. A `recalled` player may be promoted
  up to opening day, though he needn't be.
- An injury lasts through promotions, trades and winters, until he's activated or leaves his club. Days
  that he's hurt while on option are option days.
- A short option's credit is dated on the season's last day, and goes to the club that he has then.
- If he changes clubs in a scaled season, his time with the new one is what his rounded service has
  grown by since. So two stays of the same length can differ by a day.
- The library won't carry a book forward to a date if it already has a move on or after that date.

Rights:
- Arbitration and free agency begin on the day after the season in which the service is reached. The
  rights to refuse a move begin on the day after it's reached.
- A player who may refuse a demotion may refuse an outright too.
- Free agency can be elected only between seasons, and arbitration is still shown as held after it. The
  day after the calendar ends is between seasons, until a season that opens on that day is listed.
- An unsigned player has no projected dates, even for a right whose service he has already reached.
- A right that his balance met, and that he loses by changing clubs, has dates when he earns it again.

Input:
- Names are compared exactly, so two players with one name need different ids.
- What's trimmed from a cell is Unicode's white space, which doesn't include the zero-width space. For a
  cell in quotes, the spaces have to be inside them. Names in `clubs` or built in code aren't trimmed, so
  such a name loses its spaces when printed balances are read back.
- Other columns of a CSV file are ignored, but no two may have the same name, unless it's blank.
- A whole number has no point, so a `counts_as` of `186.0` and an `options_left` of `1.0` are bad input.
  A `counts_as` of `null` is the same as leaving it out.
- A season lasts at most 366 days.
- A repeat in `years_without_season` or `clubs` counts once.

Output:
- Refusals come in order of date, so a move that's dated before the calendar's reach comes first.
- The warning of an `optioned` row comes before any refusal. It's given even for a row that `balances`
  printed, or a player whom the moves then promote. The library gives none.
- If he may refuse a trade, its general line says that he has to consent, and each club that he has
  agreed to has a line of its own. That's so even if he has agreed to every listed club.
- The order of names, of players or of clubs, is by Unicode code point.
- Printed balances have each name exactly as it is, even one that a spreadsheet would take for a formula.
