// Reads moves from CSV with the columns date, player, move and club.
import ./csv_records { each_record }
import ./moves { Move }

// `lines[i]` is the line that `moves[i]` starts on.
pub data Sheet { moves: List<Move> = [], lines: List<Size> = [] }

pub fn read_moves(text: Str) -> Sheet {
  var sheet = Sheet {}
  each_record<Move>(text, (move, line) => {
    sheet.moves.push(move)
    sheet.lines.push(line)
  })

  sheet
}
