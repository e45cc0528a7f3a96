// Reads moves from CSV with the columns date, player, move and club.
import csv
import unicode
import ./moves { Move, Name }

// `lines[i]` is the line that `moves[i]` starts on.
pub data Sheet { moves: List<Move> = [], lines: List<Size> = [] }

pub data MissingColumn { name: Text }

pub MissingColumn is Shown {
  fn text(self) -> Text { "the first line has no column named {@name}" }
}

// Begins to read CSV whose first line has to name these columns.
pub fn reader_with_columns(text: Str, columns: [Text]) -> csv.Reader {
  var reader = csv.named_reader(text, ',')
  reader.rename_columns(name => unicode.trim(name))

  // Otherwise any file of one line would pass for a record with no rows.
  for name in columns {
    if not reader.names.has(name) { fail MissingColumn { name } }
  }

  reader
}

pub fn read_moves(text: Str) -> Sheet {
  var sheet = Sheet {}, reader = reader_with_columns(text, csv.column_names<Move>())
  while reader.next() {
    move = reader.decode<Move>(csv.RecordOptions { trim_cells: true })
    sheet.moves.push(with_trimmed_names(move))
    sheet.lines.push(reader.line)
  }

  sheet
}

// `trim_cells` leaves spaces such as the no-break one, which would make a name someone else's.
fn with_trimmed_names(move: Move) -> Move {
  club: Name? = if move.club is some(name) { unicode.trim(name) } else { none }
  Move { ..move, player: unicode.trim(move.player), club }
}
