import ./book { Book }
import ./csv_records { MissingColumn }
import ./fixtures { balance, date, majors }
import ./report { report }

const header = "date,player,club,level,injured,service,club_service,options_left"
const al = "2020-01-01,Al,Owls,top,no,4.150,2.000,1"

test "a header needs no rows, but it needs every column" {
  expect read_balances(header) == BalanceSheet {}
  names = header.split(',').list()
  name = names[each(0..8)]
  expect read_balances(names.filter(other => other != name).join(",")) fails MissingColumn(missing)
    and missing.name == name
}

test "balances are written with their columns in order" {
  expect write_balances([]) == "{header}\n"
  expect write_balances([balance()]) == "{header}\n{al}\n"
}

test "what's written reads back" {
  name = each(`Al "Ace" Smith, Jr.`, "Al\r\nIto", "=1+1", "'007", "007", "\u{feff}Jos\u{e9}")
  row = Balance {
    ..balance(),
    player: name,
    club: name,
    level: each(Level.all),
    is_injured: each(false, true),
    service: Service { years: 2, days: each(0, 10, 100, 365) },
  }

  expect read_balances(write_balances([row])).balances == [row]
}

// Reads Al's row with one cell changed, and expects that cell to be blamed.
fn expect_bad_cell(column: Str, cell: Str) {
  var cells = al.split(',').list()
  cells[header.split(',').list().find(column) else panic("it's a column")] = cell
  expect read_balances("{header}\n{cells.join(",")}\n") fails csv.RecordError(e)
    and e.column == column
    and e.line == 2
}

test "every cell has to be filled in" {
  blank = each("", "\u{a0}")
  for column in header.split(',') { expect_bad_cell(column, blank) }
}

test "service has digits, a point and exactly three more" {
  cell = each("4", "4.", "4.15", "4.1500", ".150", "+4.150", "-0.000", "4.-15", "4.1.0", "4.1e2")
  expect_bad_cell(each("service", "club_service"), cell)
}

test "a count may be too large to hold" {
  years = each("3652426", "9223372036854775807", "99999999999999999999")
  expect_bad_cell(each("service", "club_service"), "{years}.000")
  expect_bad_cell("options_left", each("9223372036854775807", "99999999999999999999"))
}

test "the other cells have one spelling" {
  for cell in ["Top", "majors"] { expect_bad_cell("level", cell) }
  for cell in ["Yes", "n", "true", "0"] { expect_bad_cell("injured", cell) }
  for cell in ["-1", "1.0", "one"] { expect_bad_cell("options_left", cell) }
}

test "damaged balances are refused or reported on, and never panic" (position: u16, byte: u8?) {
  var damaged = concat([header, "\n", al])
  index = Int(position) % damaged.size
  if byte is some(new) { damaged[index] = new } else { damaged.truncate(index) }
  book = Book.from_balances(majors(), read_balances(damaged.utf8_lossy()).balances) catch _ {
    return
  }

  for name, _ in book.players { _ = report(book, name, date("2025-10-01")) }
}
