# Reviews

## 2027-01-08, at da6d8db
**No bug found.**

### What was tried
- A day-by-day model, written for this review, against the built command on 65,000 random leagues. They
  had scaled, one-day, back-to-back and 366-day seasons, leap days, skipped years and many moves on one
  day. The two agreed on which moves were refused, on 171,000 reports and on the dates of 519,000 rights.
  In 162,000 of those reports, starting again from printed balances was compared too, and lost nothing.
- Odd text: byte order marks, line endings, stray quotes, blank and invisible names, bad dates, and the same
  rows twice. Names with commas, line breaks and control characters came back whole through `balances`.
- Edges: `counts_as`, the largest numbers and balance, and the years 0 and 9999. Nothing panicked.
- Files: the demo's league, moves and balances cut at every byte, a link, and `balances` piped into `roster`.
- Size: a million moves took 0.7 s and 200 MB, a million on one day 0.3 s, and 200,000 players' JSON 1.8 s.
- README.md's two library examples, built and run from another project.

### For the owner to decide
README.md or NOTES.md names each of these, so none counts as a bug, but each could hurt a user. They
come worst first. The league is the demo's unless it says otherwise, and only the last gives a warning.

1. **A release gets round waivers and consent.** Al has 11.000 and no options, so `demote` on 2026-05-01 is
   refused. `release` and `sign_minor` with the same club on that day are accepted, and put him in the minors.
2. **A player who is hurt on option earns top-level service the next year.** Al has `sign_major` on
   2025-01-01, `demote` on 2025-03-20 and `injure` on 2025-08-01. His `demote` on 2026-03-20 is refused, as
   he's injured. On 2026-09-28 he has 1.000, and was never promoted. A healthy player gets the same
   year if the record just lacks the second `demote`, and then nothing is refused.
3. **A name that looks the same is a new player.** José's balance has him unsigned, with 11.000 and no
   options. If his `sign_major` has the accent as a combining mark, a second José starts with 0.000 and 3
   options, and is demoted with no waivers or consent.
4. **With no `clubs`, a misspelled club costs a veteran his right to refuse a trade.** After 11 years with
   Owls, he's released and signs with `owls`. A trade without his consent is then accepted.
5. **A calendar that begins with a season that ended early loses days.** With only 1994-04-03 to 1994-08-11
   listed, `sign_major` on 1993-08-12 is accepted, and he has 0.000 on 1994-04-03. With 1993-04-05 to
   1993-10-03 listed too, he has 0.053.
6. **One of a year's two seasons can be left out.** With March to May and August to October of 2024 to 2026,
   a player who's up throughout has 2.116 on 2026-07-01. Without the autumn of 2025, he has 2.024.
7. **One odd season can put estimates years out.** Take 2020-10-15 to 2020-12-20, counted as 186, and then
   the demo's 2021 as the last season. One who signs on 2021-04-01 is projected to play two a year, and is a
   free agent "about 2023-12-21", not 2026-10-04. If the calendar ends with 2020-07-23 to 2020-09-27,
   unscaled, that season's rookie gets "about 2035-09-28", and 2026-10-04 once 2021 is listed.
8. **A short option's credit is time with his last club of the season, and scaling enlarges it.** In the
   2020 of README.md, Al spends his first 19 days on option with Owls, is promoted, and is traded to Pilots on
   the last day. That one day leaves him with a `club_service` of 0.042.
9. **An unsigned player's report hides a right that he's sure to gain.** Al starts 2026 with 5.160 and is
   released on 2026-06-01. On 2026-07-01 he has 6.055, but free agency shows "-" for both dates. On
   2026-09-28 it shows that he reached the service on 2026-04-06.
10. **`balances` prints a name such as `=1+1` as it is,** which a spreadsheet would take for a formula.
11. **Paperwork isn't carried.** With waivers and consent from 2026-03-24, a veteran's `demote` on 2026-03-26
    is refused if the record starts from the balances of that day.

Three more are usual for a command that reads CSV, but no page names them, and each exits with 0:
- If `--balances` is given twice, the first file isn't read.
- A moves file that's cut at the end of a row passes for a shorter record.
- Lone `"` ditto marks in an ignored column, on two rows, make one quoted cell, and the second row's move
  is lost in it.

## 2027-01-08, a second look, at a23b9cb
**One bug found,** in leagues that play several seasons a year. A league like the demo's isn't affected.

### The bug: estimates can drop one of a year's seasons, though a whole year's are listed
It shows when seasons follow each other closely, and their dates move by a day from one year to the next.
The league is the demo's but for its `seasons`, and Al's only move is `sign_major` with Owls on 2025-01-01.

**After the calendar, rights are put years late.**
- Input: a year in two halves. The seasons are 2025-04-01 to 2025-06-20, 2025-06-21 to 2025-09-28, and
  2026-04-01 to 2026-06-21. Run `roster --on 2026-05-01`.
- Right answer: free agency "about 2030-09-29". The calendar's last twelve months hold 99 of the second
  half's 100 days, so it should be repeated. NOTES.md asks only that a whole year's seasons be listed, and
  this is neither of README.md's two limits. The program gives that date if the last season ends a day
  sooner, and also once the second half of 2026 is listed.
- What it did: "about 2036-06-22", with exit code 0, as if no second half were ever played again. His
  other rights are from two to ten years late.

**Before the calendar, a whole season's service is lost.**
- Input: the seasons are 2025-06-21 to 2025-09-28, 2026-04-01 to 2026-06-21, and 2026-06-22 to
  2026-09-28. Run `roster --on 2025-09-29`.
- Right answer: the signing is refused as outside the calendar. The calendar's first twelve months hold 81
  of a first half's 82 days, so one should be estimated for 2025. The program does refuse it if the halves
  of 2026 meet a day sooner.
- What it did: it accepted the signing and showed 0.100, with exit code 0. With 2025-04-01 to 2025-06-20
  listed too, he has 1.009. A balance of 5.000 dated 2025-01-01 is accepted in the same way, and gives
  5.100 and no free agency, where he has 6.009 and is a free agent.
- README.md's first limit could be stretched to cover this half of the bug. But it warns of a season's
  last days, when that season ran late. Here all of one is missed, and it ended no later than the next year's.

### What else was tried, with nothing wrong
- The last ticket's "every answer as before": this build against that of 3910a8c, on 3,000 random leagues,
  through `check`, `roster` and `balances`. A `counts_as` of each season's own length changed nothing either.
- The library from another project: the demo recorded a day at a time against whole replays (18,612
  reports), copied books, moves out of order or replayed twice, leagues and reports through JSON and back,
  and `stet prove` in that project.
- The league's JSON: repeated, misspelled, null and wrongly typed fields, and one league after or inside another.
- CSV: Windows-1252, UTF-16, semicolons, extra and reordered columns, names such as `null`, one file given
  for the other, and the line numbers in messages after blank lines and cells of several lines.
- Every Unicode character but the spaces in a name, through `balances` and back, and through the roster's
  text and JSON. Names made only of spaces, control or format characters caused no panic.
- Empty, missing and surplus arguments.
- Size: a million refusals took 1.6 s, 200,000 balances 0.5 s, and 40,000 moves of one player 0.1 s. A
  threshold of 9,999 years took 3.3 s for 5,000 players.

### More for the owner to decide
Each follows from README.md or NOTES.md, and exits with 0 and no warning. The league is the demo's.

1. **A winter table that says `optioned` sends him down for the coming season.** A statistician could well
   write that for a player who finished the year on option, and README.md doesn't say that he's `recalled`.
   With `2025-09-29,Al,Owls,optioned,no,5.100,5.100,1` and no moves, Al has 5.100 and no options on
   2026-09-28, though he may refuse a demotion. With `recalled` he has 6.100, his option and free agency.
2. **Only `check` notices a year that's mistyped into the future.** Al has `sign_major` on 2025-01-01, and a
   `release` dated 2062-05-01 for 2026-05-01. `balances --before 2027-01-01` carries him forward as `top`
   with 2.000, not `unsigned` with 1.036, and `roster` is as quiet.
3. **A player with no row is a rookie.** If an unsigned veteran is left out of the balances, his signing
   starts him with 0.000 and 3 options, and he's demoted with no waivers or consent. A table that's cut at
   the end of a row also loses its last players: the demo's, without its last row, is carried to 2027
   without Walt Okafor if he has no move that year.
4. **A record that's listed newest first can cost or give a year.** Al's balance has him `recalled` with
   1.000, and on 2026-03-20 he's promoted and then demoted. He ends the season with 1.000. With those two
   rows the other way round, both are still accepted, and he ends it with 2.000.
5. **A release gets round the right to refuse a trade too.** Al has 11.000 with Owls, so his `trade` to
   Herons on 2026-05-01 is refused. `release` and `sign_major` with Herons on that day are accepted.
