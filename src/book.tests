import ./fixtures { balance, date, majors, move }
import ./moves { Kind }

test "a refused move doesn't even move his clock on" {
  var book = Book.new(majors())
  book.record(move("2010-04-01", "Ann", :sign_major, "Owls"))
  expect book.record(move("2012-04-01", "Ann", :promote)) fails Refusal.already_up
  book.record(move("2011-04-01", "Ann", :demote))
  expect book.record(move("2011-03-31", "Ann", :injure)) fails Refusal.out_of_order
}

test "an unknown club comes after the reasons about dates, and before the rest" {
  var book = Book.new(League { ..majors(), clubs: ["Owls", "Bats"] })
  book.record(move("2010-04-01", "Ann", :sign_major, "Owls"))
  kind = each(Kind.sign_major, Kind.sign_minor, Kind.trade, Kind.consent_trade)
  expect book.record(move("2025-10-02", "Ann", kind, "Cats")) fails Refusal.outside_calendar
  expect book.record(move("2010-03-31", "Ann", kind, "Cats")) fails Refusal.out_of_order
  expect book.record(move("2021-05-01", "Ann", kind, "Cats")) fails Refusal.unknown_club
  expect book.record(move("2021-05-01", "Bo", kind, "Cats")) fails Refusal.unknown_club
}

test "balances have one date and one row for each player, and the first bad one is named" {
  al = balance()
  bo = Balance { ..al, player: "Bo" }
  expect Book.from_balances(majors(), [al, bo]).players.keys() == ["Al", "Bo"]
  expect Book.from_balances(majors(), [al, bo, al]) fails BadBalance {
    position: 2,
    fault: :repeated_player,
  }

  expect Book.from_balances(majors(), [
    al,
    Balance { ..bo, date: date("2020-01-02") },
  ]) fails BadBalance { position: 1, fault: :other_date }
  expect Book.from_balances(majors(), [
    al,
    Balance { ..bo, options_left: 4 },
    al,
  ]) fails BadBalance { position: 1, fault: :too_many_options }
}

test "a book that's given no balances is a new one" {
  expect Book.from_balances(majors(), []) == Book.new(majors())
}

test "nobody has a move before the balances, and only the calendar's reason comes first" {
  var book = Book.from_balances(majors(), [balance()])
  name = each("Al", "Di")
  expect book.record(move("2009-09-30", name, :release)) fails Refusal.outside_calendar
  expect book.record(move("2019-12-31", name, :release)) fails Refusal.before_balances
  expect book.player_on(name, date("2019-12-31")) fails Refusal.before_balances
}
