// The command that drives the library. It only reads files and prints.
import cli
import io
import json
import printf
import time { Date }
import ./balances_csv { read_balances, write_balances }
import ./book { Book, replay_from, unreached_after }
import ./carry { carry_forward }
import ./league { League }
import ./moves { Name, Refusal }
import ./moves_csv { Sheet, read_moves }
import ./render { player_text, roster_text }
import ./report { Report, report }

const program = "service-time"

// Replays roster moves into service time and option years.
data Options {
  balances: cli.File?,  // start from the players' balances in this file
  command: Command,
}

type Command =
  | check(league: cli.File, moves: cli.File)                     // list the moves that are refused
  | roster(league: cli.File, moves: cli.File, View)              // show a line for each player
  | player(league: cli.File, moves: cli.File, name: Name, View)  // show one player in full
  | balances(league: cli.File, moves: cli.File, CutOff)          // print everyone's balance as CSV

data View {
  on: Date,    // report at the start of this day, after its moves
  json: Bool,  // print JSON
}

data CutOff {
  before: Date,  // give the balances at the start of this day, before its moves
}

Options is cli.Cli { balances as "--balances FILE", command as "COMMAND" }
View is cli.Cli { on as "--on DATE" }
CutOff is cli.Cli { before as "--before DATE" }

type BadInput { message: Text }

// A replayed record, with the number of moves in its file and of those that were refused.
data Replayed { book: Book, move_count: Size, refused_count: Size }

fn read_text(file: cli.File) -> Text {
  io.read_text(file.path()) catch e { fail BadInput { message: "{e}" } }
}

fn open_book(take league: League, balances_file: cli.File?) -> Book {
  file = balances_file else return Book.new(league)
  text = read_text(file)
  sheet = read_balances(text) catch e { fail BadInput { message: "{file.text()}: {e}" } }
  book = Book.from_balances(league, sheet.balances) catch bad {
    fail BadInput { message: "{file.text()}: {bad.fault}, on line {sheet.lines[bad.position]}" }
  }

  for position, row in sheet.balances {
    if row.is_optioned_in_winter(book.league) {
      line = sheet.lines[position]
      complain(
        "{program}: warning: {file.text()}: {row.player} is optioned on line {line},"
          + " so he is down for the coming season: write recalled if his option has ended"
      )
    }
  }

  book
}

fn check_reach(book: Book, date: Date) {
  if not book.league.covers(date) {
    advice = if date > book.league.seasons[0].first { ": list the next season" } else { "" }
    fail BadInput { message: "the league's calendar doesn't reach {date}{advice}" }
  }

  if book.starts_after(date) {
    fail BadInput { message: "the balances are dated later than {date}" }
  }
}

// Returns the book as it stands before any move, and the moves.
fn read_files(
  league_file: cli.File,
  moves_file: cli.File,
  balances_file: cli.File?,
) -> (Book, Sheet) {
  league_text = read_text(league_file)
  moves_text = read_text(moves_file)
  league = League.from_json(league_text) catch e {
    fail BadInput { message: "{league_file.text()}: {e}" }
  }

  sheet = read_moves(moves_text) catch e { fail BadInput { message: "{moves_file.text()}: {e}" } }
  (open_book(league, balances_file), sheet)
}

// Prints each refusal on standard error.
fn replay_files(
  league_file: cli.File,
  moves_file: cli.File,
  balances_file: cli.File?,
  through: Date?,
) -> Replayed {
  (start, sheet) = read_files(league_file, moves_file, balances_file)
  if through is some(date) { check_reach(start, date) }

  var refused_count = 0
  book = replay_from(start, sheet.moves, through, (position, reason) => {
    refused_count += 1
    print_refusal(moves_file, sheet, position, reason)
  })

  refused_count += print_unreached(moves_file, sheet, book.league, through)
  Replayed { book, move_count: sheet.moves.size, refused_count }
}

// Reports the moves after the cut-off that the calendar doesn't reach, and returns how many there
// are. One whose year is mistyped may belong before the cut-off.
fn print_unreached(moves_file: cli.File, sheet: Sheet, league: League, through: Date?) -> Size {
  positions = unreached_after(league, sheet.moves, through)
  for position in positions {
    print_refusal(moves_file, sheet, position, :outside_calendar)
  }

  positions.size
}

fn print_refusal(moves_file: cli.File, sheet: Sheet, position: Size, reason: Refusal) {
  move = sheet.moves[position]
  complain(
    "{moves_file.text()}:{sheet.lines[position]}: {move.date} {move.kind.name} {move.player}"
      + " is refused: {reason.message}"
  )
}

fn complain(message: Str) { io.print_error(printf.replace_control_chars(message)) }

fn report_on(book: Book, name: Name, date: Date) -> Report {
  report(book, name, date) catch _ { panic("the date is in reach, and no move is later") }
}

// Returns the number of moves that were refused.
fn print_balances(
  league_file: cli.File,
  moves_file: cli.File,
  balances_file: cli.File?,
  date: Date,
) -> Size {
  (start, sheet) = read_files(league_file, moves_file, balances_file)
  check_reach(start, date)

  league = copy start.league
  var refused_count = 0
  carried = carry_forward(start, sheet.moves, date, (position, reason) => {
    refused_count += 1
    print_refusal(moves_file, sheet, position, reason)
  }) catch fault {
    fail BadInput { message: "--before {date}: {fault}" }
  }

  refused_count += print_unreached(moves_file, sheet, league, date)
  for name in carried.dropped_paperwork {
    complain("{program}: warning: the paperwork of {name} is still good on {date}, and is dropped")
  }

  io.write_stdout(write_balances(carried.balances))
  refused_count
}

// Returns the number of moves that were refused.
fn run(options: Options) -> Size {
  // No command answers before it has looked for moves that the calendar doesn't reach.
  claim before io.write_stdout(_) { print_unreached returned _ }

  Options { balances, command } = options
  match command {
    :check(league, moves) => {
      Replayed { move_count, refused_count, .. } = replay_files(league, moves, balances, none)
      io.write_stdout("{move_count.with_noun("move", "moves")}, {refused_count} refused\n")
      refused_count
    }
    :roster(league, moves, view) => {
      Replayed { book, refused_count, .. } = replay_files(league, moves, balances, view.on)
      reports = book.players.keys().sorted().map(name => report_on(book, name, view.on))
      io.write_stdout(if view.json { json.encode(reports) + "\n" } else { roster_text(reports) })
      refused_count
    }
    :player(league, moves, name, view) => {
      Replayed { book, refused_count, .. } = replay_files(league, moves, balances, view.on)
      if not book.players.has(name) {
        fail BadInput { message: "nobody named {name} has signed by {view.on}" }
      }

      found = report_on(book, name, view.on)
      io.write_stdout(if view.json { json.encode(found) + "\n" } else { player_text(found) })
      refused_count
    }
    :balances(league, moves, cut_off) => print_balances(league, moves, balances, cut_off.before)
  }
}

fn main() -> u8 {
  options = cli.read<Options>(program) catch e { return cli.report(e) }
  refused_count = run(options) catch e {
    match e {
      BadInput(bad) => {
        complain("{program}: {bad.message}")
        return 2
      }
      io.Error(lost) => {
        complain("{program}: the output is incomplete: {lost}")
        return 3
      }
    }
  }

  if refused_count > 0 { 1 } else { 0 }
}
