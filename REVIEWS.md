# Reviews

## 2027-01-08, at da6d8db
**No bug found.**

### What was tried
- A day-by-day model, written for this review, against the built command on 65,000 random leagues. They
  had scaled, one-day, back-to-back and 366-day seasons, leap days, skipped years and many moves on one
  day. The two agreed on which moves were refused, on 171,000 reports and on the dates of 519,000 rights.
  In 162,000 of those reports, starting again from printed balances was compared too, and lost nothing.
- Odd text: byte order marks, line endings, stray quotes, blank and invisible names, bad dates, and the same
  rows twice. Names with commas, line breaks and control characters came back whole through `balances`.
- Edges: `counts_as`, the largest numbers and balance, and the years 0 and 9999. Nothing panicked.
- Files: the demo's league, moves and balances cut at every byte, a link, and `balances` piped into `roster`.
- Size: a million moves took 0.7 s and 200 MB, a million on one day 0.3 s, and 200,000 players' JSON 1.8 s.
- README.md's two library examples, built and run from another project.

### For the owner to decide
README.md or NOTES.md names each of these, so none counts as a bug, but each could hurt a user. They
come worst first. The league is the demo's unless it says otherwise, and only the last gives a warning.

1. **A release gets round waivers and consent.** Al has 11.000 and no options, so `demote` on 2026-05-01 is
   refused. `release` and `sign_minor` with the same club on that day are accepted, and put him in the minors.
2. **A player who is hurt on option earns top-level service the next year.** Al has `sign_major` on
   2025-01-01, `demote` on 2025-03-20 and `injure` on 2025-08-01. His `demote` on 2026-03-20 is refused, as
   he's injured. On 2026-09-28 he has 1.000, and was never promoted. A healthy player gets the same
   year if the record just lacks the second `demote`, and then nothing is refused.
3. **A name that looks the same is a new player.** José's balance has him unsigned, with 11.000 and no
   options. If his `sign_major` has the accent as a combining mark, a second José starts with 0.000 and 3
   options, and is demoted with no waivers or consent.
4. **With no `clubs`, a misspelled club costs a veteran his right to refuse a trade.** After 11 years with
   Owls, he's released and signs with `owls`. A trade without his consent is then accepted.
5. **A calendar that begins with a season that ended early loses days.** With only 1994-04-03 to 1994-08-11
   listed, `sign_major` on 1993-08-12 is accepted, and he has 0.000 on 1994-04-03. With 1993-04-05 to
   1993-10-03 listed too, he has 0.053.
6. **One of a year's two seasons can be left out.** With March to May and August to October of 2024 to 2026,
   a player who's up throughout has 2.116 on 2026-07-01. Without the autumn of 2025, he has 2.024.
7. **One odd season can put estimates years out.** Take 2020-10-15 to 2020-12-20, counted as 186, and then
   the demo's 2021 as the last season. One who signs on 2021-04-01 is projected to play two a year, and is a
   free agent "about 2023-12-21", not 2026-10-04. If the calendar ends with 2020-07-23 to 2020-09-27,
   unscaled, that season's rookie gets "about 2035-09-28", and 2026-10-04 once 2021 is listed.
8. **A short option's credit is time with his last club of the season, and scaling enlarges it.** In the
   2020 of README.md, Al spends his first 19 days on option with Owls, is promoted, and is traded to Pilots on
   the last day. That one day leaves him with a `club_service` of 0.042.
9. **An unsigned player's report hides a right that he's sure to gain.** Al starts 2026 with 5.160 and is
   released on 2026-06-01. On 2026-07-01 he has 6.055, but free agency shows "-" for both dates. On
   2026-09-28 it shows that he reached the service on 2026-04-06.
10. **`balances` prints a name such as `=1+1` as it is,** which a spreadsheet would take for a formula.
11. **Paperwork isn't carried.** With waivers and consent from 2026-03-24, a veteran's `demote` on 2026-03-26
    is refused if the record starts from the balances of that day.

Three more are usual for a command that reads CSV, but no page names them, and each exits with 0:
- If `--balances` is given twice, the first file isn't read.
- A moves file that's cut at the end of a row passes for a shorter record.
- Lone `"` ditto marks in an ignored column, on two rows, make one quoted cell, and the second row's move
  is lost in it.
