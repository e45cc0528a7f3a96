// Reads moves from CSV with the columns date, player, move and club.
import csv
import ./moves { Move }

// `lines[i]` is the line that `moves[i]` starts on.
pub data Sheet { moves: List<Move> = [], lines: List<Size> = [] }

pub data MissingColumn { name: Text }

pub MissingColumn is Shown {
  fn text(self) -> Text { "the first line has no column named {@name}" }
}

pub fn read_moves(text: Str) -> Sheet {
  var sheet = Sheet {}, reader = csv.named_reader(text, ',')

  // Otherwise any file of one line would pass for a record with no moves.
  for name in ["date", "player", "move", "club"] {
    if not reader.names.has(name) { fail MissingColumn { name } }
  }

  while reader.next() {
    sheet.moves.push(reader.decode<Move>(csv.RecordOptions { trim_cells: true }))
    sheet.lines.push(reader.line)
  }

  sheet
}
