// These tests run the real main on a simulated machine.
import tasks
import server/scenarios { CommandResult, run_command, write_file }

const demo_league: [u8] = embed "../demo/league.json"
const demo_moves: [u8] = embed "../demo/moves.csv"

fn with_demo(scene: fn()) {
  scenarios.run(main, autostart: false, () => {
    write_file("league", demo_league)
    write_file("moves", demo_moves)
    scene()
  })
}

fn add_moves(rows: Str) { write_file("moves", concat([demo_moves, rows])) }

fn bad_input(message: Str) -> CommandResult {
  CommandResult { exit_code: 2, stderr: "service-time: {message}\n" }
}

test "check accepts the demo" with scenarios {
  with_demo(() => {
    expect run_command("check league moves") == CommandResult { stdout: "18 moves, 0 refused\n" }
  })
}

test "check lists each refusal by date, with its line" with scenarios {
  with_demo(() => {
    add_moves("2026-05-01,Walt Okafor,demote,\n2026-04-01, Rafa Ibarra ,demote,\n")
    expect run_command("check league moves") == CommandResult {
      exit_code: 1,
      stdout: "20 moves, 2 refused\n",
      stderr: "moves:21: 2026-04-01 demote Rafa Ibarra is refused: he has to clear waivers first\n"
        + "moves:20: 2026-05-01 demote Walt Okafor is refused: he has to consent first\n",
    }
  })
}

table BadRow | row: Str                    | message: Str {
  date       | "2026-02-30,A,promote,"     | "date: must be a date, such as 2026-01-02"
  name       | "2026-02-01, ,promote,"     | "player: can't be blank"
  no_club    | "2026-02-01,A,trade,"       | "this move needs the club that he would join"
  club       | "2026-02-01,A,promote,Owls" | "this move takes no club"
}

test "a row that can't be read stops the run" with scenarios {
  bad = each(BadRow.all)
  with_demo(() => {
    add_moves(bad.row)
    expect run_command("check league moves") == bad_input("moves: {bad.message}, on line 20")
  })
}

test "a missing file, or one of the wrong kind, stops the run" with scenarios {
  with_demo(() => {
    expect run_command("check league x") == bad_input(`"x": no such file or folder`)
    write_file("x", `{}`)
    expect run_command("check x moves") == bad_input(`x: "days_per_year": is needed`)
    expect run_command("check league x") == bad_input("x: the first line has no column named date")
  })
}

test "damaged moves are read or refused, and never panic or hang" (position: u16, byte: u8?) {
  var damaged = copy demo_moves
  index = Int(position) % damaged.size
  if byte is some(new) { damaged[index] = new } else { damaged.truncate(index) }
  _ = tasks.isolated(limits: tasks.Limits { cpu: :total(1s), memory: 1 << 28 }, () => {
    sheet = read_moves(damaged.utf8_lossy()) catch _ { return 0 }
    league = League.from_json(demo_league.utf8_lossy())
    replay(league, sheet.moves, none, (_, _) => {}).players.size
  })
}
