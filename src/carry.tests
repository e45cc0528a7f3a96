import ./fixtures { balance, date, majors, move, years }
import ./league { League, Season, Service }
import ./moves { Kind }
import ./report { report }

fn carried_to(on: Str, book: Book, moves: [Move] = []) -> Carried {
  carry_forward(book, moves, date(on), (_, reason) => { fail reason })
}

fn book_with_al() -> Book { Book.from_balances(majors(), [balance()]) }

test "balances that are carried to their own date come back as they were" {
  moves = [move("2020-01-01", "Al", :release)]
  expect carried_to("2020-01-01", book_with_al(), moves) == Carried { balances: [balance()] }
}

test "a date that won't do is refused before any move is tried" {
  moves = [move("2019-01-01", "Al", :release)]
  expect carried_to("2025-10-02", book_with_al(), moves) fails BalanceFault.outside_calendar
  expect carried_to("2020-04-02", book_with_al(), moves) fails BalanceFault.in_season
  expect carried_to("2019-12-31", book_with_al(), moves) fails BalanceFault.before_balances
}

test "a book can only be carried to a date after all of its moves" {
  var book = book_with_al()
  book.record(move("2021-01-01", "Al", :release))
  book.record(move("2020-01-01", "Di", :sign_minor, "Owls"))
  expect carried_to(each("2020-12-31", "2021-01-01"), book) fails BalanceFault.later_move
  expect carried_to("2021-01-02", book).balances.map(row => row.level) == [:unsigned, :minors]
}

test "no move is taken in before the first date of all" {
  seasons = [Season { first: date("0000-01-01"), last: date("0000-09-30") }]
  moves = [move("0000-01-01", "Al", :sign_major, "Owls")]
  expect carried_to("0000-01-01", Book.new(League { ..majors(), seasons }), moves) == Carried {}
}

test "each kind of paperwork is dropped with a warning up to its last good day" {
  kind = each(Kind.clear_waivers, Kind.consent_demotion, Kind.consent_trade)
  moves = [move("2020-12-01", "Al", kind, if kind.names_club { "Bats" } else { none })]
  last = if kind is :clear_waivers { 7 } else { 5 }
  expect carried_to("2020-12-0{last}", book_with_al(), moves).dropped_paperwork == ["Al"]
  expect carried_to("2020-12-0{last + 1}", book_with_al(), moves).dropped_paperwork == []
}

test "he's named once for all of his paperwork, and not for any that's spent" {
  paperwork: List<Move> = [
    move("2020-12-01", "Al", :clear_waivers),
    move("2020-12-01", "Al", :consent_demotion),
  ]
  expect carried_to("2020-12-02", book_with_al(), paperwork).dropped_paperwork == ["Al"]
  spent = paperwork + [move("2020-12-01", "Al", :outright)]
  expect carried_to("2020-12-02", book_with_al(), spent).dropped_paperwork == []
}

test "the largest balance is still accepted once it has been carried forward" {
  largest = Balance { ..balance(), service: Service { years: 3_652_419, days: 171 } }
  carried = carried_to("2025-10-01", Book.from_balances(majors(), [largest]))
  expect carried.balances[0].service.notation() == "3652425.171"
  expect carried.balances[0].fault(majors()) is none
}

test "a lapsed consent makes no difference to the order of his trade lines" {
  veteran = Balance { ..balance(), service: years(10), club_service: years(5) }
  var whole = Book.from_balances(majors(), [veteran])
  whole.record(move("2020-07-01", "Al", :consent_trade, "Bats"))
  rest = Book.from_balances(majors(), carried_to("2021-01-01", whole).balances)

  later = ["Cats", "Bats"].map(club => move("2021-07-01", "Al", :consent_trade, club))
  orders = [whole, rest].map(start => {
    book = replay_from(start, later, none, (_, reason) => { fail reason })
    report(book, "Al", date("2021-07-01")).moves.filter_map(verdict => verdict.club).join(" ")
  })

  expect orders == ["Bats Cats", "Bats Cats"]
}
