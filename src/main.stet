// The command that drives the library. It only reads files and prints.
import cli
import io
import json
import printf
import time { Date }
import ./balances_csv { BalanceSheet, read_balances, write_balances }
import ./book { Book }
import ./carry { carry_forward }
import ./league { League }
import ./moves { Move, Name, Refusal }
import ./moves_csv { Sheet, read_moves }
import ./render { player_text, roster_text }
import ./replay { replay_from, unreached_after }
import ./report { Report, report }

const program = "service-time"

// Replays roster moves into service time and option years.
data Options {
  balances_file: cli.File?,  // start from the players' balances in this file
  command: Command,
}

type Command =
  | check(league: cli.File, moves: cli.File)                     // list the moves that are refused
  | roster(league: cli.File, moves: cli.File, View)              // show a line for each player
  | player(league: cli.File, moves: cli.File, name: Name, View)  // show one player in full
  | balances(league: cli.File, moves: cli.File, CutOff)          // print everyone's balance as CSV

data View {
  on: Date,    // report at the start of this day, after its moves
  json: Bool,  // print JSON
}

data CutOff {
  before: Date,  // give the balances at the start of this day, before its moves
}

Options is cli.Cli { balances_file as "--balances FILE", command as "COMMAND" }
View is cli.Cli { on as "--on DATE" }
CutOff is cli.Cli { before as "--before DATE" }

type BadInput { message: Text }

// The files that every command reads.
data Files { league_file: cli.File, moves_file: cli.File, balances_file: cli.File? }

// In Command these files are just `league` and `moves`, since --help shows those labels.
fn Options.files(self) -> Files {
  match @command {
    :check(league_file, moves_file)
        | :roster(league_file, moves_file, _)
        | :player(league_file, moves_file, _, _)
        | :balances(league_file, moves_file, _) => {
      Files { league_file, moves_file, balances_file: @balances_file }
    }
  }
}

fn main() -> u8 {
  options = cli.read<Options>(program) catch e { return cli.report(e) }
  refused_count = run(options) catch e {
    match e {
      BadInput(bad) => {
        complain("{program}: {bad.message}")
        return 2
      }
      io.Error(lost) => {
        complain("{program}: the output is incomplete: {lost}")
        return 3
      }
    }
  }

  if refused_count > 0 { 1 } else { 0 }
}

// This and each command return the number of moves that were refused.
fn run(options: Options) -> Size {
  // No command answers before it has looked for moves that the calendar doesn't reach.
  claim before io.write_stdout(_) { print_unreached returned _ }

  files = options.files()
  match options.command {
    :check(_, _) => run_check(files)
    :roster(_, _, view) => run_roster(files, view)
    :player(_, _, name, view) => run_player(files, name, view)
    :balances(_, _, cut_off) => run_balances(files, cut_off.before)
  }
}

fn run_check(files: Files) -> Size {
  Replayed { move_count, refused_count, .. } = replay_through(files, none)
  io.write_stdout("{move_count.with_noun("move", "moves")}, {refused_count} refused\n")
  refused_count
}

fn run_roster(files: Files, view: View) -> Size {
  Replayed { outcome: book, refused_count, .. } = replay_through(files, view.on)
  reports = book.players.keys().sorted().map(name => report_on(book, name, view.on))
  io.write_stdout(if view.json { json.encode(reports) + "\n" } else { roster_text(reports) })
  refused_count
}

fn run_player(files: Files, name: Name, view: View) -> Size {
  Replayed { outcome: book, refused_count, .. } = replay_through(files, view.on)
  if not book.players.has(name) {
    fail BadInput { message: "nobody named {name} has signed by {view.on}" }
  }

  found = report_on(book, name, view.on)
  io.write_stdout(if view.json { json.encode(found) + "\n" } else { player_text(found) })
  refused_count
}

fn run_balances(files: Files, date: Date) -> Size {
  Replayed { outcome: carried, refused_count, .. } = replay_files(
    files,
    date,
    (start, moves, on_refusal) => {
      carry_forward(start, moves, date, on_refusal) catch fault {
        fail BadInput { message: "--before {date}: {fault}" }
      }
    },
  )

  for name in carried.dropped_paperwork {
    complain("{program}: warning: the paperwork of {name} is still good on {date}, and is dropped")
  }

  io.write_stdout(write_balances(carried.balances))
  refused_count
}

fn report_on(book: Book, name: Name, date: Date) -> Report {
  report(book, name, date) catch _ { panic("the date is in reach, and no move is later") }
}

// What a replay made, with the number of moves in its file and of those that were refused.
data Replayed<T> { outcome: T, move_count: Size, refused_count: Size }

fn replay_through(files: Files, through: Date?) -> Replayed<Book> {
  replay_files(files, through, (start, moves, on_refusal) => {
    replay_from(start, moves, through, on_refusal)
  })
}

// What every command does before it answers. It reads the files, checks the date that's asked for,
// has `try_moves` replay the moves up to that date, and prints each refusal on standard error.
fn replay_files<T: Owned, E>(
  files: Files,
  asked: Date?,
  try_moves: fn(take Book, [Move], fn(Size, Refusal)) -> T fails E,
) -> Replayed<T> {
  Inputs { start, sheet, balance_sheet } = take read_files(files)
  warn_of_optioned_rows(files, balance_sheet, start.league)
  if asked is some(date) { check_reach(start, date) }

  // The replay takes the book, and its league is needed afterward. A Frozen's copy only shares it.
  league = copy start.league
  var refused_count = 0
  outcome = try_moves(start, sheet.moves, (position, reason) => {
    refused_count += 1
    print_refusal(files.moves_file, sheet, position, reason)
  })

  refused_count += print_unreached(files.moves_file, sheet, league, asked)
  Replayed { outcome, move_count: sheet.moves.size, refused_count }
}

// `start` is the book before any move. With no file of balances, their sheet is empty.
data Inputs { start: Book, sheet: Sheet, balance_sheet: BalanceSheet = BalanceSheet {} }

fn read_files(files: Files) -> Inputs {
  Files { league_file, moves_file, .. } = files
  league_text = read_text(league_file)
  moves_text = read_text(moves_file)
  league = League.from_json(league_text) catch e { fail bad_file(league_file, "{e}") }
  sheet = read_moves(moves_text) catch e { fail bad_file(moves_file, "{e}") }

  balances_file = files.balances_file else return Inputs { start: Book.new(league), sheet }
  balances_text = read_text(balances_file)
  balance_sheet = read_balances(balances_text) catch e { fail bad_file(balances_file, "{e}") }
  start = Book.from_balances(league, balance_sheet.balances) catch bad {
    fail bad_file(balances_file, "{bad.fault}, on line {balance_sheet.lines[bad.position]}")
  }

  Inputs { start, sheet, balance_sheet }
}

fn read_text(file: cli.File) -> Text {
  io.read_text(file.path()) catch e { fail BadInput { message: "{e}" } }
}

fn bad_file(file: cli.File, fault: Str) -> BadInput {
  BadInput { message: "{file.text()}: {fault}" }
}

fn check_reach(book: Book, date: Date) {
  if not book.league.covers(date) {
    advice = if date > book.league.seasons[0].first { ": list the next season" } else { "" }
    fail BadInput { message: "the league's calendar doesn't reach {date}{advice}" }
  }

  if book.starts_after(date) {
    fail BadInput { message: "the balances are dated later than {date}" }
  }
}

// It takes the sheet, so that a large one isn't kept in memory through the replay.
fn warn_of_optioned_rows(files: Files, take sheet: BalanceSheet, league: League) {
  file = files.balances_file else return
  for position, row in sheet.balances {
    if row.is_optioned_in_winter(league) {
      line = sheet.lines[position]
      complain(
        "{program}: warning: {file.text()}: {row.player} is optioned on line {line},"
          + " so he is down for the coming season: write recalled if his option has ended"
      )
    }
  }
}

// Reports the moves after the cut-off that the calendar doesn't reach, and returns how many there
// are. One whose year is mistyped may belong before the cut-off.
fn print_unreached(moves_file: cli.File, sheet: Sheet, league: League, through: Date?) -> Size {
  positions = unreached_after(league, sheet.moves, through)
  for position in positions {
    print_refusal(moves_file, sheet, position, :outside_calendar)
  }

  positions.size
}

fn print_refusal(moves_file: cli.File, sheet: Sheet, position: Size, reason: Refusal) {
  move = sheet.moves[position]
  complain(
    "{moves_file.text()}:{sheet.lines[position]}: {move.date} {move.kind.name} {move.player}"
      + " is refused: {reason.message}"
  )
}

fn complain(message: Str) { io.print_error(printf.replace_control_chars(message)) }
