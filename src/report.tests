import ./balances { Balance }
import ./fixtures { balance, date, majors, move }

fn permitted(report: Report) -> List<Text> {
  report.moves.filter_map(verdict => {
    if verdict.refusal is not none { return none }
    if verdict.club is some(club) { "{verdict.move.name} {club}" } else { "{verdict.move.name}" }
  })
}

test "a report has his counts, his seasons and the moves that are open" {
  var book = Book.new(majors())
  book.record(move("2010-06-01", "Ann", :sign_minor, "Owls"))
  book.record(move("2011-04-01", "Ann", :promote))
  book.record(move("2012-04-11", "Ann", :demote))
  ann = report(book, "Ann", date("2012-05-11"))
  expect (ann.service.notation(), ann.option_years_used, ann.option_years_left) == ("1.010", 1, 2)
  expect ann.seasons.map(line => (line.season.first.year, line.tally)) == [
    (2011, Tally { top_days: 183, service: 172 }),
    (2012, Tally { top_days: 10, option_days: 30, service: 10, used_option: true }),
  ]
  expect permitted(ann) == ["promote", "trade", "injure", "release"]
}

test "a trade that he can veto is permitted only to the clubs that he has agreed to" {
  var book = Book.new(majors())
  book.record(move("2010-04-01", "Ann", :sign_major, "Owls"))
  book.record(move("2021-05-01", "Ann", :consent_trade, "Bats"))
  book.record(move("2021-05-04", "Ann", :consent_trade, "Cats"))
  expect permitted(report(book, "Ann", date("2021-05-06"))) == ["injure", "release", "trade Cats"]
}

test "the clubs that he has agreed to come in order of name, by code point" {
  var book = Book.new(majors())
  book.record(move("2010-04-01", "Ann", :sign_major, "Owls"))
  for club in ["Águilas", "bats", "Cats 2", "Cats 10", "Cats"] {
    book.record(move("2021-05-01", "Ann", :consent_trade, club))
  }

  clubs = report(book, "Ann", date("2021-05-01")).moves.filter_map(verdict => verdict.club)
  expect clubs == ["Cats", "Cats 10", "Cats 2", "bats", "Águilas"]
}

test "a released player has no club, and can only be signed" {
  var book = Book.new(majors())
  book.record(move("2010-04-01", "Ann", :sign_major, "Owls"))
  book.record(move("2010-05-01", "Ann", :release))
  ann = report(book, "Ann", date("2025-10-01"))
  expect ann.club is none and permitted(ann) == ["sign_major", "sign_minor"]
}

test "the lines for signings and trades are about the listed clubs" {
  var book = Book.new(League { ..majors(), clubs: ["Owls", "Bats"] })
  expect permitted(report(book, "Ann", date("2010-04-01"))) == ["sign_major", "sign_minor"]
  book.record(move("2010-04-01", "Ann", :sign_major, "Owls"))
  expect permitted(report(book, "Ann", date("2010-04-01"))).has("trade")

  book.record(move("2021-05-01", "Ann", :consent_trade, "Bats"))
  expect book.record(move("2021-05-01", "Ann", :consent_trade, "Cats")) fails Refusal.unknown_club
  expect permitted(report(book, "Ann", date("2021-05-01"))) == ["injure", "release", "trade Bats"]
}

test "only a player who had a balance has one in his report" {
  book = Book.from_balances(majors(), [balance()])
  al = report(book, "Al", date("2021-01-01"))
  expect (al.service.notation(), al.seasons.map(line => line.season.first.year))
    == ("5.150", [2020])
  expect al.balance
    == BalanceLine { date: date("2020-01-01"), service: balance().service, option_years_used: 2 }
  expect report(book, "Di", date("2021-01-01")).balance is none
}

test "the largest balance can be counted to the end of the calendar" {
  largest = Balance { ..balance(), service: Service { years: 3_652_419, days: 171 } }
  al = report(Book.from_balances(majors(), [largest]), "Al", date("2025-10-01"))
  expect al.service.notation() == "3652425.171"
}
