// Balances as CSV, with one row for each player.
import csv
import error { Sentence }
import time { Date }
import ./balances { Balance }
import ./csv_records { each_record }
import ./league { Service, ServiceYears }
import ./moves { Name }
import ./player { Level }

// `lines[i]` is the line that `balances[i]` starts on.
pub data BalanceSheet { balances: List<Balance> = [], lines: List<Size> = [] }

// A Bool would also be read from TRUE or 1.
type YesOrNo = yes | no

// The counts are text, since as numbers 2.1 and 2.100 would be the same, and so would 2 and 2.000.
data Row {
  date: Date,
  player: Name,
  club: Name,
  level: Level,
  injured: YesOrNo,
  service: Text,
  club_service: Text,
  options_left: Text,
}

Row is csv.Csv

// Reads the rows. It's `Book.from_balances` that checks them against a league and each other.
pub fn read_balances(text: Str) -> BalanceSheet {
  var sheet = BalanceSheet {}
  each_record<Row>(text, (row, line) => {
    sheet.balances.push(row.balance(line))
    sheet.lines.push(line)
  })

  sheet
}

// Names are written unaltered, with no guard against a spreadsheet's formulas, so that they read
// back.
pub fn write_balances(balances: [Balance]) -> Text {
  var writer = csv.Writer.for_programs(',', line_ending: :lf)
  writer.write_header<Row>()
  for balance in balances {
    writer.write_record(Row.of(balance)) catch _ { panic("any row can be written") }
  }

  writer.take_text()
}

fn Row.of(balance: Balance) -> Row {
  Row {
    date: balance.date,
    player: balance.player,
    club: balance.club,
    level: balance.level,
    injured: if balance.is_injured { :yes } else { :no },
    service: balance.service.notation(),
    club_service: balance.club_service.notation(),
    options_left: "{balance.options_left}",
  }
}

fn Row.balance(self, line: Size) -> Balance {
  Balance {
    date: @date,
    player: @player,
    club: @club,
    level: @level,
    is_injured: @injured is :yes,
    service: Cell { text: @service, column: "service", line }.service(),
    club_service: Cell { text: @club_service, column: "club_service", line }.service(),
    options_left: Cell { text: @options_left, column: "options_left", line }.options_left(),
  }
}

data Cell { text: Str, column: Str, line: Size }

fn Cell.service(self) -> Service {
  (years, rest) = @text.cut('.')
  days = rest else ""
  if not (is_digits(years) and is_digits(days) and days.size == 3) {
    fail @error("must have years, a point and three digits, such as 2.100")
  }

  countable_service(years, days) else fail @error("is too large to count")
}

fn is_digits(text: Str) -> Bool {
  not text.is_empty() and text.bytes.all(byte => byte.is_digit())
}

fn countable_service(years: Str, days: Str) -> Service? {
  Service {
    years: try ServiceYears.of(try years.parse_digits(10)),
    days: try days.parse_digits(10),
  }
}

fn Cell.options_left(self) -> Size {
  if @text.parse_digits(10) is some(number) and Size.of(number) is some(count) { return count }
  fail @error("must be a whole number from 0 to the league's option_years")
}

fn Cell.error(self, message: Sentence) -> csv.RecordError {
  csv.RecordError { column: @column, line: @line, message }
}
