// The command that drives the library. It only reads files and prints.
import cli
import io
import json
import printf
import time { Date }
import ./book { Book, replay }
import ./league { League }
import ./moves { Name }
import ./moves_csv { read_moves }
import ./render { player_text, roster_text }
import ./report { Report, report }

const program = "service-time"

// Replays roster moves into service time and option years.
type Command =
  | check(league: cli.File, moves: cli.File)                     // list the moves that are refused
  | roster(league: cli.File, moves: cli.File, View)              // show a line for each player
  | player(league: cli.File, moves: cli.File, name: Name, View)  // show one player in full

data View {
  on: Date,    // report at the start of this day, after its moves
  json: Bool,  // print JSON
}

Command is cli.Cli
View is cli.Cli { on as "--on DATE" }

type BadInput { message: Text }

// A replayed record, with the number of moves in its file and of those that were refused.
data Replayed { book: Book, move_count: Size, refused_count: Size }

fn read_text(file: cli.File) -> Text {
  io.read_text(file.path()) catch e { fail BadInput { message: "{e}" } }
}

// Prints each refusal on standard error.
fn replay_files(league_file: cli.File, moves_file: cli.File, through: Date?) -> Replayed {
  league_text = read_text(league_file)
  moves_text = read_text(moves_file)
  league = League.from_json(league_text) catch e {
    fail BadInput { message: "{league_file.text()}: {e}" }
  }

  sheet = read_moves(moves_text) catch e { fail BadInput { message: "{moves_file.text()}: {e}" } }
  if through is some(date) and not league.covers(date) {
    advice = if date > league.seasons[0].first { ": list the next season" } else { "" }
    fail BadInput { message: "the league's calendar doesn't reach {date}{advice}" }
  }

  var refused_count = 0
  book = replay(league, sheet.moves, through, (position, reason) => {
    move = sheet.moves[position]
    refused_count += 1
    complain(
      "{moves_file.text()}:{sheet.lines[position]}: {move.date} {move.kind.name} {move.player}"
        + " is refused: {reason.message}"
    )
  })

  Replayed { book, move_count: sheet.moves.size, refused_count }
}

fn complain(message: Str) { io.print_error(printf.replace_control_chars(message)) }

fn report_on(book: Book, name: Name, date: Date) -> Report {
  report(book, name, date) catch _ { panic("the calendar covers the date, and no move is later") }
}

// Returns the number of moves that were refused.
fn run(command: Command) -> Size {
  match command {
    :check(league, moves) => {
      Replayed { move_count, refused_count, .. } = replay_files(league, moves, none)
      io.write_stdout("{move_count.with_noun("move", "moves")}, {refused_count} refused\n")
      refused_count
    }
    :roster(league, moves, view) => {
      Replayed { book, refused_count, .. } = replay_files(league, moves, view.on)
      reports = book.players.keys().sorted().map(name => report_on(book, name, view.on))
      io.write_stdout(if view.json { json.encode(reports) + "\n" } else { roster_text(reports) })
      refused_count
    }
    :player(league, moves, name, view) => {
      Replayed { book, refused_count, .. } = replay_files(league, moves, view.on)
      if not book.players.has(name) {
        fail BadInput { message: "nobody named {name} has signed by {view.on}" }
      }

      found = report_on(book, name, view.on)
      io.write_stdout(if view.json { json.encode(found) + "\n" } else { player_text(found) })
      refused_count
    }
  }
}

fn main() -> u8 {
  command = cli.read<Command>(program) catch e { return cli.report(e) }
  refused_count = run(command) catch e {
    match e {
      BadInput(bad) => {
        complain("{program}: {bad.message}")
        return 2
      }
      io.Error(lost) => {
        complain("{program}: the output is incomplete: {lost}")
        return 3
      }
    }
  }

  if refused_count > 0 { 1 } else { 0 }
}
