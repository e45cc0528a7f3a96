import tasks
import ./fixtures { move }
import ./league { League }
import ./main { demo_league, demo_moves }
import ./replay { replay }

test "a row may be longer than the CSV library's usual limit" {
  note = "x".repeat(2 << 20)
  expect read_moves("date,player,move,club,note\n2024-12-01,Al,release,,{note}").moves
    == [move("2024-12-01", "Al", :release)]
}

test "damaged moves are read or refused, and never panic or hang" (position: u16, byte: u8?) {
  var damaged = copy demo_moves
  index = Int(position) % damaged.size
  if byte is some(new) { damaged[index] = new } else { damaged.truncate(index) }
  _ = tasks.isolated(limits: tasks.Limits { cpu: :total(1s), memory: 1 << 28 }, () => {
    sheet = read_moves(damaged.utf8_lossy()) catch _ { return 0 }
    league = League.from_json(demo_league.utf8_lossy())
    replay(league, sheet.moves, none, (_, _) => {}).players.size
  })
}
