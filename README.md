# Player service and options

This program is for a baseball league's statisticians. It replays roster moves, such as signings,
demotions and trades, and keeps two counts for each player. His *service time* is his days at the top
level, which earn him rights such as free agency. His *option years* are the few seasons in which his
club may freely send him down to the minors.

For any player and day, it reports his rights, the moves that his club may make, and when he'll gain the
rights that he lacks. It doesn't track contracts, roster sizes or minimum stays. You can run it as a
command, or use it as [a library](#the-library). Its main rules are proved, and
[the last section](#whats-proved-and-whats-tested) says which, and what is only tested.

## The year's round
The main job is to turn one winter's table of the players' counts into the next winter's. It takes three
files, and demo/ has a sample of each:
- [The league](#the-league) has its thresholds and its calendar of seasons.
- [The balances](#the-balances) are last winter's table, with a row for each player.
- [The moves](#the-moves) are all that has happened since.

From the top of this folder, build the command and check the year's moves:

    stet build
    tmp/main check demo/league.json demo/moves-2026.csv --balances demo/balances-2026.csv

It lists each move that the rules refuse. The demo has none, so it prints only this:

    2 moves, 0 refused

During the year, you can see where everyone stands on any day:

    tmp/main roster demo/league.json demo/moves-2026.csv --balances demo/balances-2026.csv --on 2026-07-01

That prints a line for each player. Service of 2.097 is 2 years and 97 days.

    Player       Club    Level     Service  Options left  Demotion       Free agency
    Jun Sato     Owls    optioned    1.060             2  -              about 2031-09-27
    Rafa Ibarra  Pilots  top         2.097             0  needs waivers  about 2029-09-27
    Walt Okafor  Owls    top        11.097             3  needs consent  held

When the season is over, write the next winter's table:

    tmp/main balances demo/league.json demo/moves-2026.csv --balances demo/balances-2026.csv \
      --before 2027-01-01 > tmp/balances-2027.csv

The new file holds these rows, and is the `--balances` for the moves from 2027-01-01 on:

    date,player,club,level,injured,service,club_service,options_left
    2027-01-01,Jun Sato,Owls,recalled,no,1.060,1.060,2
    2027-01-01,Rafa Ibarra,Pilots,top,no,3.000,2.025,0
    2027-01-01,Walt Okafor,Owls,top,no,12.000,12.000,3

Add each coming season to the league's calendar before you go on, since the program won't count past it.

## Slips that give no warning
Each of these gives a wrong count, and the program says nothing about it.
- **A veteran with no row in the balances starts from nothing.** So does a name that only looks the same
  as his, such as one whose accent is a separate combining character.
- **A missing spring demotion earns a player a year.** An option ends with its season, so he counts as
  being at the top level from opening day unless he's sent down again. One day's moves in the wrong order
  can do the same, as when a `promote` is listed after the `demote` that followed it.
- **Only the last `--balances` is read,** if you give more than one.
- **Lone `"` ditto marks on two rows make one cell** of everything between them, which swallows a move.

The [estimates](#estimates) of unlisted seasons have limits that give no warning either.

## Reports and refusals
The command `player` shows one player's seasons, rights and permitted moves in full. Any command can do
without `--balances` if the moves hold whole careers, as demo/moves.csv does:

    tmp/main player demo/league.json demo/moves.csv "Rafa Ibarra" --on 2026-07-01

A report takes in the moves of its day, and counts the days before it. Projected dates suppose that he's
at the top level from that day on, and "about" marks one in a season that the calendar doesn't list yet.
`player` and `roster` also take `--json`.

`player` labels each season line by its year. If two of them open in one year, it labels every line by
its first day. A veteran's `trade to` lines come in order of club name.

A refused move is printed on standard error and left out. The exit code is 1 if there were any, 2 for
bad input, and 3 if the output couldn't be written.

`roster`, `player` and `balances` try only the moves up to their day. But whatever day is asked for, they
report each move that the calendar doesn't reach, as `check` does, since its year may be mistyped. Those
past its end come after the other refusals. The answer is still printed, and the exit code is 1. A wrong
date within the calendar isn't caught.

## The moves
[demo/moves.csv](demo/moves.csv) has the columns `date`, `player`, `move` and `club`. Rows may be in
any order, but those of one day are taken as they come. Only the moves marked * have a club, which is
the one that he would join.

| Move | Meaning |
|-|-|
| `sign_major`*, `sign_minor`* | He signs, and starts at the top level or in the minors |
| `promote` | He comes up to the top level |
| `demote` | He goes down on option. If he has no option, it's an outright |
| `outright` | He goes down without using an option, which needs waivers |
| `trade`* | He changes clubs, by a trade or a waiver claim, and stays at his level |
| `injure`, `activate` | He goes on or comes off the injured list |
| `clear_waivers`, `consent_demotion`, `consent_trade`* | Paperwork that permits a later move |
| `release`, `elect_free_agency` | He leaves his club |

A demotion spends his waivers and his consent to it, and a trade or the end of his contract voids all his
paperwork. A release followed by `sign_minor` isn't a demotion, even with the same club on the same day,
so it needs no waivers or consent. His time with a club starts again whenever he joins a different one.

An injury stops a demotion or an outright, unless he's `recalled`: his option has ended with its season,
and it's no later than the next opening day. Then he needs the option, waivers or consent that a healthy
player would, and stays on the injured list.

Spaces of any kind around a cell are trimmed, including the no-break one. Below the header, a row whose
cells are then all empty is skipped, however many it has. It isn't a move, but line numbers count it.

## The balances
Every command takes `--balances FILE`, a table of the players' official counts, so that nobody has to
type in whole careers. [demo/balances-2026.csv](demo/balances-2026.csv) is one.

The file is read as the moves are. It has one row for each player, with every column filled in.

| Column | Meaning |
|-|-|
| `date` | The row gives him at the start of this day, before its moves. It's the same in every row, and is between seasons or an opening day. The calendar has to reach it, so list the coming season |
| `player` | His name |
| `club` | His club, or his last if he's unsigned. If the league lists its clubs, it's one of them |
| `level` | One of the five below |
| `injured` | `yes` or `no`, and `no` if he's unsigned |
| `service` | Years, a point and exactly three digits of days, as in `2.100`. A spreadsheet's `2.1` won't do. The days are fewer than `days_per_year`. The years, plus one for each listed season that's still to come, are at most 3,652,425 |
| `club_service` | The part of his service that's with that club, written the same way |
| `options_left` | From 0 to the league's `option_years`, and at least 1 if he's `optioned` |

Anything else is bad input, and the message names the line. A header with no rows changes nothing.

| Level | Meaning |
|-|-|
| `top` | He's at the top level, and earns service in season, hurt or not |
| `recalled` | He finished the last season on option, and that option has ended. He earns service from opening day, unless he's sent down again by then |
| `optioned` | He's down on option until he's promoted or the season ends. Between seasons, it means that he has already been sent down for the coming one |
| `minors` | He's on a minor league contract, or was sent down outright. He earns no service and uses no option |
| `unsigned` | He has no club, and keeps his counts |

So in a winter table, a player who finished the year on option is `recalled`, and `optioned` would cost
him the coming season. Unless the table is dated on an opening day, every command warns on standard error
of each `optioned` row, by player and line. That doesn't change the exit code.

A player goes on as if he had earned those counts in finished seasons, and has no paperwork. A right
that his balance meets is "held", with no dates, and his season lines begin after it. `player` shows it
on a third line, and the JSON as `balance`. A player with no row starts from nothing. Anyone's move
dated before the balances is refused as `before_balances`, and an earlier report is bad input.

`balances` takes in only the moves before its date, and prints a row for everyone in the record by then,
signed or not, by name. The date has to be one that balances could have, and not before those given.
Paperwork isn't carried: a warning on standard error names each player whose waivers or consent would
still be good, and doesn't change the exit code.

## The league
[demo/league.json](demo/league.json) has the thresholds of Major League Baseball.

| Field | Meaning |
|-|-|
| `days_per_year` | The days at the top level, or on its injured list, that make a year of service. No season earns more |
| `option_years` | The option years in a career |
| `option_days` | The days on option in one season that use an option year |
| `credits_short_options` | Whether fewer days than that count as service when the season ends. False if it's left out |
| `waiver_days`, `consent_days` | How long cleared waivers and a consent last, counting their first day |
| `rights` | The service, as `{"years": 2, "days": 118}`, that earns `arbitration`, `free_agency`, `refuse_outright`, `refuse_demotion` and `refuse_trade`. `refuse_trade_with_club` is how much of the last must be with his present club, and more than zero of it is bad input without `refuse_trade`, which may be 0 years. Leave out any that the league lacks |
| `seasons` | The `first` and `last` day of each season, in order. A short one may have [`counts_as`](#short-seasons) |
| `years_without_season` | Just those calendar years, between the first season's opening and the last's, in which no listed season opens. In any order, and empty if it's left out |
| `clubs` | At least two different names, none blank. A move that names any other club, compared exactly, is refused as `unknown_club`, and a report's lines for signings and trades are about these clubs. If it's left out, any name is a club, even a misspelled one |

A league whose `years_without_season` is wrong is bad input, and the message names the earliest year
that's missing or doesn't belong. That catches a season that was left out by mistake, but it can't
catch the loss of one of a year's several seasons.

The calendar reaches the day after its last listed day. A later report or move is refused, even in
winter, until the next season is listed. It reaches back to the day after the season before its first
is estimated to have ended.

### Short seasons
The 2020 season ran for 67 days, and the league counted it as 186:

    {"first": "2020-07-23", "last": "2020-09-27", "counts_as": 186}

`counts_as` is a whole number from the season's length, counting its first and last days, to 366. Any
other number is bad input. A player's service for that season is his days at the top level, times
`counts_as`, divided by the length, so 30 days earn 83. It grows day by day, up to a full year. The
season's total so far is rounded to the nearest day, with a half going up. A short option's credit
joins his top days when the season ends, before they're scaled.

Rights, time with a club, projected dates and balances go by the scaled service, and a threshold is
reached on the first day that brings him to it or past it. An estimated season is scaled like the one
that it repeats. Option years, waivers and consent go by real days.

A season line shows real top days and option days, and scaled service days. In JSON, its `season` has
`counts_as` if the league gave one.

### Estimates
An estimated season is a listed one in another year. It opens on the same date, and is as long.
- **After the calendar,** the last season is repeated every year. So is each other that opens later than
  the date one year before the last listed day.
- **Before the calendar,** one season is repeated, a year earlier. It's the latest that ends before the
  date one year after the first opening, or else the first.

They're guesses, and have these limits. None of them gives a warning.
- One of a year's several seasons can be dropped, at either end. Say that a year's two halves meet a day
  later in 2026 than in 2025. If the calendar ends with the first half of 2026, no second half is
  repeated, and rights are projected years late. If it begins with the second half of 2025, no first half
  is estimated before it, so a move or a balance from before that half is accepted, and all of its
  service is missed.
- If an unlisted earlier season ended later than estimated, its last days are missed.
- A league that moved its one season may be projected to play two a year.

So begin and end the calendar with a whole year's play: all the seasons from one winter to the next.

## The library
The library reads no files and no clock, and [service_time.stet](service_time.stet) lists what it
offers. To use it in another project, run `stet add DIR league/service_time` there, where DIR is this
folder.

```stet
import time { Date }
import league/service_time { Book, League, Move, report }

fn can_demote(league_json: Str, signed: Date, today: Date) -> Bool {
  var book = Book.new(League.from_json(league_json))

  // This fails with a Refusal if the move isn't allowed.
  book.record(Move { date: signed, player: "Al", kind: :sign_major, club: "Owls" })

  al = report(book, "Al", today)  // It has his service, option years, rights and moves.
  al.moves.any(verdict => verdict.move is :demote and verdict.refusal is none)
}
```

`replay` records a whole list of moves, which `read_moves` can read from CSV. Unlike the command, it and
`carry_forward` say nothing of a move after their cut-off, even one that the calendar doesn't reach.

This is the year's round:

```stet
import time { Date }
import league/service_time { Book, League, Move, carry_forward, read_balances, write_balances }

fn next_table(take league: League, table: Str, moves: [Move], date: Date) -> Text {
  start = Book.from_balances(league, read_balances(table).balances)
  carried = carry_forward(start, moves, date, (_, reason) => { fail reason })
  for name in carried.dropped_paperwork { Log.line("the paperwork of {name} is dropped") }
  write_balances(carried.balances)
}
```

`Book.from_balances` checks each `Balance`, whether it was read or built in code, and fails with the
position of the first bad one. `replay_from` and `record` go on from the book that it returns.

`League.from_json` fails for any league that the command calls bad input. Building such a `League` in
code panics.

## What's proved, and what's tested
A test tries the program on some examples. A proof is checked by the compiler, and covers every league and
every list of moves.

The counting is proved. Each day of a listed season counts once, no season earns more than a year of
service or uses more than one option year, and a trade changes neither count. It's also proved that nobody
is sent down or traded without the waivers or consent that it takes, and that a report shows those same
counts. The dates on which rights begin are only tested, and so are reading the files, printing the
answers and putting the year's round together. No proof can tell whether your files are right.

The rest of this section is the exact account.

### Proved
These hold for any league and any moves:
- **Days.** Each day of a listed season counts once, by the player's level: toward service at the top
  level, hurt or not, and toward an option year on option. No other day counts, apart from the credit
  for a short option. An option ends with its season, so he's at the top level from the next opening
  day unless a move changes that.
- **The calendar.** No report is given, and no move is accepted, later than the day after the last
  listed season. Every date from the first opening to that day is covered. The search past a cut-off
  finds just the moves that the calendar doesn't reach, and no command answers before it has made that
  search. That it's given the right day, and that its finds are printed, is only tested.
- **Service.** A listed season earns him his days at the top level, up to a full year and never more.
  A short option's credit is added and the days are scaled just as described above. Scaling never costs
  him a day, and his service never goes down.
- **Options.** A season uses at most one of his option years, and he never uses more than the league
  allows. He is never on option without an option year to cover it.
- **Trades.** A trade leaves him at his level. On that day and every later one until his next move,
  he has exactly the service and option years that he'd have had without it.
- **Waivers and consent.** Nobody is sent down outright without unexpired waivers on file. Nobody who
  may refuse a demotion or a trade undergoes it without unexpired consent on file. A release and a new
  signing need neither, even if they put him in the same club's minors on the same day.
- **Injuries.** An injury never lets a club send down a player whom it couldn't if he were healthy.
  While he's `recalled`, it makes no difference to whether a demotion or an outright is refused, or why.
- **Paperwork.** Waivers or a consent get on file only by their own move, dated that day. A demotion
  spends the waivers and the consent to it. A trade or the end of a contract voids all his paperwork.
- **Clubs.** His time with a club starts again only when he joins a different one. Where the league
  lists its clubs, no other is ever a player's club, or is named in a consent on file or in a report's
  moves.
- **Moves.** On a date that the calendar covers, and that isn't before the balances or his last move,
  a move is accepted exactly when the rules allow it. It changes no other player, and a refused move
  changes nothing.
- **Replays.** A replay tries each move up to its cut-off once, by date and then in the order given.
  Its caller hears of just the refused ones, in that order.
- **Reports.** A report has his level, service and option years, and says truly whether he holds each
  right that it lists. It has a line for every move but paperwork. A move that it shows as permitted
  would be accepted that day, and one that it shows as refused would not. If a signing or a trade is
  permitted and names no club, that's for any club of the league but his own. If a trade needs his
  consent, that's for the clubs that he hasn't agreed to.
- **Balances.** If balances are accepted, each player starts just as his row says, with no paperwork,
  and nobody has a move or a report before their date. A report shows the balance that he started from.
  He never has less service than it gave him, or uses more option years than it left him.
- **Carrying a player forward.** The balance that's made for him has his club, level, injury and counts
  on its date. If no season is under way and none of his paperwork is still good, starting again from it
  never makes a difference to those, to the rights that he holds, or to which moves are refused and why.

The rules that the proofs hold the code to are written out in
[src/passing_days.stet](src/passing_days.stet), [src/service_rules.stet](src/service_rules.stet),
[src/move_rules.stet](src/move_rules.stet), [src/replay_rules.stet](src/replay_rules.stet) and
[src/carry_rules.stet](src/carry_rules.stet).

The proofs begin with a league, balances and moves that have been read, and end at the data of a report
or a row. They're about calls that return, so they don't rule out a panic. Replays are proved with this
project's own `on_refusal` callbacks, and not with one that you pass. That the command and
service_time.stet call the proved code correctly is only tested.

### Only tested
These are tested by examples, and against a day-by-day model of generated leagues with several players:
- The dates that rights are reached and begin, past or projected, in scaled seasons too.
- How far the calendar reaches before its first season.
- Which reason a refusal gives.
- The rest of a report: his club, his injury, its season lines, and which rights and clubs it lists, in
  what order.
- Carrying a whole record forward: which dates and moves it takes, whom it warns of, that its rows are
  accepted as balances, and that later season lines and dates come out the same.

As a league is read or built, the program checks that its numbers, thresholds, calendar, `counts_as`,
`years_without_season` and `clubs` make sense. It checks in the same way that a move has a club just when
it needs one, and it checks balances as a book starts from them. Those checks, reading the files,
printing, warnings and the exit codes are only tested. A million moves take about 1.5 s and 200 MB.
