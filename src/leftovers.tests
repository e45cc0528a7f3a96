// What a spreadsheet leaves in a file, and doesn't show, makes no difference to what's read. All of
// the tests of trimming and of empty rows are here, for both the moves and the balances.
import csv
import random { Rng }
import server/scenarios { CommandResult, write_file }
import ./balances_csv { BalanceSheet, read_balances }
import ./csv_records { MissingColumn }
import ./fixtures { balance, move }
import ./main {
  al_row, als_signing, bad_input, roster_line, run_on_files, set_moves, table_text, with_balances,
  with_demo,
}
import ./moves_csv { Sheet, read_moves }

const moves = """
  note,club,move,player,date
  lefty,Night Owls,sign_major,"Al ""Ace"" Smith, Jr.",2025-01-01
  ,,injure,"Bo
  Ito",2025-05-01
  ,Herons,trade,Cy,2025-06-01
  """

const balances = """
  date,player,club,level,injured,service,club_service,options_left
  2026-01-01,Al,Night Owls,top,no,11.000,4.171,0
  2026-01-01,"Ito, Bo",Herons,recalled,yes,0.100,0.100,2
  """

// Spaces around a cell: as each file is read, and then through the command.

test "spaces of any kind around a player or a club aren't part of the name" {
  space = each(" ", "\t", "\u{a0}", "\u{202f}", "\u{3000}")
  row = "2024-12-01,{space}Al Ito{space},sign_major,{space}Night Owls{space}"
  expect read_moves("date,player,move,club\n{row}").moves
    == [move("2024-12-01", "Al Ito", :sign_major, "Night Owls")]
}

test "the first line may have spaces around its cells, as the others may" {
  expect read_moves("date, player, move, club\u{a0}\n2024-12-01, Al, sign_major, Owls\n").moves
    == [move("2024-12-01", "Al", :sign_major, "Owls")]
}

test "balances are read as moves are, by column and without the spaces around a cell" {
  text = "\u{feff}note, options_left, club_service, service, injured, level, club, player, date\r\n"
    + "\r\nlefty, 1, 2.000, 4.150, no, top, Owls\u{a0}, \u{3000}Al, 2020-01-01\r\n"
  expect read_balances(text) == BalanceSheet { balances: [balance()], lines: [3] }
}

fn with_no_break_spaces(row: Str) -> Text {
  row.split(',').map(cell => "\u{a0}{cell}\u{a0}").join(",")
}

test "no-break spaces around the cells of a move are trimmed" with scenarios {
  with_demo(() => {
    set_moves([with_no_break_spaces(als_signing), "2025-05-01,Al,injure,\u{a0}"])
    expect roster_line("2025-05-02").starts_with("Al Owls top, injured 0.036 ")
  })
}

test "no-break spaces around the cells of a balance are trimmed" with scenarios {
  with_balances(
    with_no_break_spaces("2026-01-01,Al,Owls,top,no,11.000,11.000,0"),
    :whole_calendar,
    () => {
      expect roster_line("2026-05-02").starts_with("Al Owls top 11.037 ")
    },
  )
}

// Empty rows: as a file is read, and then through the command.

test "a row with anything in it needs a cell for each column" {
  row = each("2025-05-01,Al,injure", "2025-05-01,Al,injure,,", "x", ",,,,x")
  expect read_moves("date,player,move,club\n\n{row}\n") fails csv.ParseError(e)
    and e == csv.ParseError { line: 3, kind: :wrong_cell_count }
}

test "a row of empty cells above the header is taken for the header" {
  expect read_moves(",,,,\n{moves}") fails MissingColumn(missing) and missing.name == "date"
}

test "a row of empty cells isn't a move, but its line is counted" with scenarios {
  with_demo(() => {
    set_moves([als_signing, ",,,", "   ", "2025-05-01,Al,promote,"])
    expect run_on_files("check") == CommandResult {
      exit_code: 1,
      stdout: "2 moves, 1 refused\n",
      stderr: "moves:5: 2025-05-01 promote Al is refused: he is already at the top level\n",
    }
  })
}

test "a row of empty cells in the balances changes nothing" with scenarios {
  with_balances(",,,,,,,\n{al_row}\n,,,,,,,", :whole_calendar, () => {
    expect run_on_files("balances", "--before 2026-01-01")
      == CommandResult { stdout: table_text(al_row) }
  })
}

test "a row that has only a note is still bad input" with scenarios {
  with_demo(() => {
    write_file("moves", "date,player,move,club,note\n{als_signing},\n,,,,see below\n")
    expect run_on_files("check")
      == bad_input("moves: date: must be a date, such as 2026-01-02, on line 3")
  })
}

// Both at once, of every kind and in any place, on drawn files.

// All that Unicode calls white space.
const spaces = "\t\n\u{b}\u{c}\r \u{85}\u{a0}\u{1680}\u{2000}\u{2001}\u{2002}\u{2003}\u{2004}"
  + "\u{2005}\u{2006}\u{2007}\u{2008}\u{2009}\u{200a}\u{2028}\u{2029}\u{202f}\u{205f}\u{3000}"

fn draw_spaces(edit rng: Rng) -> Text {
  all = spaces.char_list()
  List.filled_by(rng.below(3), _ => "{all[rng.below(all.size)]}").join("")
}

// `lines` has the line that each of the original rows now starts on, but for the header.
data Littered { text: Text = "", lines: List<Size> = [] }

// Puts spaces around every cell, and rows of empty cells below the header.
fn litter(edit rng: Rng, original: Str) -> Littered {
  var littered = Littered {}
  line_ending: csv.LineEnding = if rng.below(2) == 0 { :lf } else { :crlf }
  for position, row in csv.rows(original, ',') {
    if position > 0 { littered.lines.push(1 + littered.text.count("\n")) }

    empty_rows = List.filled_by(rng.below(3), _ => List<Text>.filled(1 + rng.below(12), ""))
    for cells in [copy row] + empty_rows {
      padded = cells.map(cell => draw_spaces(edit rng) + cell + draw_spaces(edit rng))
      csv.add_exact_row(edit littered.text, padded, ',', line_ending)
    }
  }

  littered
}

test "leftovers change no move, only its line" (seed: u32) {
  var rng = random.new(seed)
  Littered { text, lines } = litter(edit rng, moves)
  expect lines.size == 3 and read_moves(text) == Sheet { ..read_moves(moves), lines }
}

test "leftovers change no balance, only its line" (seed: u32) {
  var rng = random.new(seed)
  Littered { text, lines } = litter(edit rng, balances)
  expect lines.size == 2
    and read_balances(text) == BalanceSheet { ..read_balances(balances), lines }
}

test "a bad cell among leftovers is blamed on its own line" (seed: u32) {
  var rng = random.new(seed)
  Littered { text, lines } = litter(edit rng, moves.replace("2025-06-01", "2025-06-31"))
  expect read_moves(text) fails csv.RecordError(e) and (e.column, e.line) == ("date", lines[2])
}
