// Reads the rows of a CSV file as records, for both the moves and the balances. Its trimming and
// its skipping of empty rows are tested in leftovers.tests.
import csv
import system
import unicode

pub data MissingColumn { name: Text }

pub MissingColumn is Shown {
  fn text(self) -> Text { "the first line has no column named {@name}" }
}

// Passes on each row below the header, with the line that it starts on. Spaces of any kind around a
// cell are dropped, and a row that then has nothing in it is skipped.
pub fn each_record<T: csv.Csv + Owned>(text: Str, handle: fn(take T, Size) fails csv.RecordError) {
  // A reader with column names would stop at an empty row of the wrong width, and `trim_cells`
  // leaves the no-break space. So one reader finds the rows, and another decodes them once trimmed.
  var rows = csv.reader(text, ','), decoder = csv.named_line_reader(',')
  decoder.max_row_bytes = system.no_limit

  var trimmed = ""
  csv.add_exact_row(edit trimmed, header(text, csv.column_names<T>()), ',')
  if decoder.add_line(trimmed) is :invalid(_) { panic("the header has been checked") }
  _ = rows.next()  // That's the header again.

  while rows.next() {
    if rows.row.all(cell => unicode.trim(cell).is_empty()) { continue }

    trimmed.clear()
    csv.add_exact_row(edit trimmed, rows.row.map(cell => Text(unicode.trim(cell))), ',')
    if decoder.add_line(trimmed) is :invalid(kind) { fail csv.ParseError { line: rows.line, kind } }
    record = decoder.decode<T>() catch e { fail csv.RecordError { ..e, line: rows.line } }
    handle(record, rows.line)
  }
}

// Returns the names in the first line, which has to have these columns.
fn header(text: Str, columns: [Text]) -> List<Text> {
  var reader = csv.named_reader(text, ',')
  reader.rename_columns(name => unicode.trim(name))

  // Otherwise any file of one line would pass for a record with no rows.
  for name in columns {
    if not reader.names.has(name) { fail MissingColumn { name } }
  }

  reader.names
}
