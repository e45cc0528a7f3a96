import ./fixtures { move }

test "spaces of any kind around a player or a club aren't part of the name" {
  space = each(" ", "\t", "\u{a0}", "\u{202f}", "\u{3000}")
  row = "2024-12-01,{space}Al Ito{space},sign_major,{space}Night Owls{space}"
  expect read_moves("date,player,move,club\n{row}").moves
    == [move("2024-12-01", "Al Ito", :sign_major, "Night Owls")]
}

test "the first line may have spaces around its cells, as the others may" {
  expect read_moves("date, player, move, club\u{a0}\n2024-12-01, Al, sign_major, Owls\n").moves
    == [move("2024-12-01", "Al", :sign_major, "Owls")]
}

test "a row may be longer than the CSV library's usual limit" {
  note = "x".repeat(2 << 20)
  expect read_moves("date,player,move,club,note\n2024-12-01,Al,release,,{note}").moves
    == [move("2024-12-01", "Al", :release)]
}
