// What a spreadsheet leaves in a file, and doesn't show, makes no difference to what's read.
import csv
import random { Rng }
import ./balances_csv { BalanceSheet, read_balances }
import ./moves_csv { Sheet, read_moves }

// All that Unicode calls white space.
const spaces = "\t\n\u{b}\u{c}\r \u{85}\u{a0}\u{1680}\u{2000}\u{2001}\u{2002}\u{2003}\u{2004}"
  + "\u{2005}\u{2006}\u{2007}\u{2008}\u{2009}\u{200a}\u{2028}\u{2029}\u{202f}\u{205f}\u{3000}"

const moves = """
  note,club,move,player,date
  lefty,Night Owls,sign_major,"Al ""Ace"" Smith, Jr.",2025-01-01
  ,,injure,"Bo
  Ito",2025-05-01
  ,Herons,trade,Cy,2025-06-01
  """

const balances = """
  date,player,club,level,injured,service,club_service,options_left
  2026-01-01,Al,Night Owls,top,no,11.000,4.171,0
  2026-01-01,"Ito, Bo",Herons,recalled,yes,0.100,0.100,2
  """

fn draw_spaces(edit rng: Rng) -> Text {
  all = spaces.char_list()
  List.filled_by(rng.below(3), _ => "{all[rng.below(all.size)]}").join("")
}

// `lines` has the line that each of the original rows now starts on, but for the header.
data Littered { text: Text = "", lines: List<Size> = [] }

// Puts spaces around every cell, and rows of empty cells below the header.
fn litter(edit rng: Rng, original: Str) -> Littered {
  var littered = Littered {}
  line_ending: csv.LineEnding = if rng.below(2) == 0 { :lf } else { :crlf }
  for position, row in csv.rows(original, ',') {
    if position > 0 { littered.lines.push(1 + littered.text.count("\n")) }

    empty_rows = List.filled_by(rng.below(3), _ => List<Text>.filled(1 + rng.below(12), ""))
    for cells in [copy row] + empty_rows {
      padded = cells.map(cell => draw_spaces(edit rng) + cell + draw_spaces(edit rng))
      csv.add_exact_row(edit littered.text, padded, ',', line_ending)
    }
  }

  littered
}

test "leftovers change no move, only its line" (seed: u32) {
  var rng = random.new(seed)
  Littered { text, lines } = litter(edit rng, moves)
  expect lines.size == 3 and read_moves(text) == Sheet { ..read_moves(moves), lines }
}

test "leftovers change no balance, only its line" (seed: u32) {
  var rng = random.new(seed)
  Littered { text, lines } = litter(edit rng, balances)
  expect lines.size == 2
    and read_balances(text) == BalanceSheet { ..read_balances(balances), lines }
}

test "a bad cell among leftovers is blamed on its own line" (seed: u32) {
  var rng = random.new(seed)
  Littered { text, lines } = litter(edit rng, moves.replace("2025-06-01", "2025-06-31"))
  expect read_moves(text) fails csv.RecordError(e) and (e.column, e.line) == ("date", lines[2])
}

test "a row with anything in it needs a cell for each column" {
  row = each("2025-05-01,Al,injure", "2025-05-01,Al,injure,,", "x", ",,,,x")
  expect read_moves("date,player,move,club\n\n{row}\n") fails csv.ParseError(e)
    and e == csv.ParseError { line: 3, kind: :wrong_cell_count }
}

test "a row of empty cells above the header is taken for the header" {
  expect read_moves(",,,,\n{moves}") fails moves_csv.MissingColumn(missing)
    and missing.name == "date"
}
