// The command that drives the library. It only reads files and prints.
import cli
import io
import printf
import time { Date }
import ./book { Book, replay }
import ./league { League }
import ./moves_csv { read_moves }

const program = "service-time"

// Replays roster moves into service time and option years.
type Command =
  | check(league: cli.File, moves: cli.File)  // list the moves that are refused

Command is cli.Cli

type BadInput { message: Text }

// A replayed record, and how many of its moves were accepted and refused.
data Replayed { book: Book, move_count: Size, refused_count: Size }

fn read_text(file: cli.File) -> Text {
  io.read_text(file.path()) catch e { fail BadInput { message: "{e}" } }
}

// Prints each refusal on standard error.
fn replay_files(league_file: cli.File, moves_file: cli.File, through: Date?) -> Replayed {
  league_text = read_text(league_file)
  moves_text = read_text(moves_file)
  league = League.from_json(league_text) catch e {
    fail BadInput { message: "{league_file.text()}: {e}" }
  }

  sheet = read_moves(moves_text) catch e { fail BadInput { message: "{moves_file.text()}: {e}" } }

  var refused_count = 0
  book = replay(league, sheet.moves, through, (position, reason) => {
    move = sheet.moves[position]
    refused_count += 1
    complain(
      "{moves_file.text()}:{sheet.lines[position]}: {move.date} {move.kind.name} {move.player}"
        + " is refused: {reason.message}"
    )
  })

  Replayed { book, move_count: sheet.moves.size, refused_count }
}

fn complain(message: Str) { io.print_error(printf.replace_control_chars(message)) }

// Returns the number of moves that were refused.
fn run(command: Command) -> Size {
  match command {
    :check(league, moves) => {
      replayed = replay_files(league, moves, none)
      io.write_stdout(
        "{replayed.move_count.with_noun("move", "moves")}, {replayed.refused_count} refused\n"
      )
      replayed.refused_count
    }
  }
}

fn main() -> u8 {
  command = cli.read<Command>(program) catch e { return cli.report(e) }
  refused_count = run(command) catch e {
    match e {
      BadInput(bad) => {
        complain("{program}: {bad.message}")
        return 2
      }
      io.Error(lost) => {
        complain("{program}: the output is incomplete: {lost}")
        return 3
      }
    }
  }

  if refused_count > 0 { 1 } else { 0 }
}
