import ./fixtures { balance, date, majors, move }

fn unsorted() -> List<Move> {
  [
    move("2010-06-01", "Ann", :release),
    move("2010-04-01", "Bo", :promote),
    move("2010-04-01", "Ann", :sign_minor, "Owls"),
    move("2010-04-01", "Ann", :promote),
  ]
}

test "moves are replayed by date, and those of one day in the order given" {
  var refused = List<(Size, Refusal)>()
  book = replay(majors(), unsorted(), none, (position, reason) => refused.push((position, reason)))
  expect refused == [(1, :unsigned)]
  expect book.players.keys() == ["Ann"]
  expect book.player_on("Ann", date("2011-01-01")).counts.service() == 61
}

test "a replay takes in the moves of its last day, and none after" {
  book = replay(majors(), unsorted(), date("2010-04-01"), (_, _) => {})
  expect book.player_on("Ann", date("2010-04-01")).level == :top
}

test "the caller can stop a replay at a refusal" {
  expect replay(majors(), unsorted(), none, (_, reason) => { fail reason }) fails Refusal.unsigned
}

test "a replay goes on from the balances, and a player with none starts from nothing" {
  moves = [move("2020-01-01", "Al", :trade, "Bats"), move("2020-01-01", "Di", :sign_major, "Owls")]
  start = Book.from_balances(majors(), [balance()])
  book = replay_from(start, moves, none, (_, reason) => { fail reason })
  expect book.player_on("Al", date("2020-04-23")).counts.service() == 5 * 172
  expect book.player_on("Di", date("2020-04-23")).counts.service() == 22
}
