// Command lines and files that can't be read. A subject's own bad input is tested with that
// subject.
import server/scenarios { CommandResult, run_command, write_file }
import /src/main { add_moves, bad_input, run_on_files, with_demo }

test "a command line that makes no sense stops the run" with scenarios {
  arguments = each("", "roster league moves", "roster league moves --on 2026-02-30")
  with_demo(() => {
    CommandResult { exit_code, stdout, .. } = run_command(arguments)
    expect (exit_code, stdout) == (2, "")
  })
}

test "a missing file, or one of the wrong kind, stops the run" with scenarios {
  with_demo(() => {
    expect run_command("check league x") == bad_input(`"x": no such file or folder`)
    write_file("x", `{}`)
    expect run_command("check x moves") == bad_input(`x: "days_per_year": is needed`)
    expect run_command("check league x") == bad_input("x: the first line has no column named date")
  })
}

table BadRow | row: Str                    | message: Str {
  date       | "2026-02-30,A,promote,"     | "date: must be a date, such as 2026-01-02"
  name       | "2026-02-01, ,promote,"     | "player: can't be blank"
  no_club    | "2026-02-01,A,trade,"       | "this move needs the club that he would join"
  club       | "2026-02-01,A,promote,Owls" | "this move takes no club"
}

test "a row that can't be read stops the run" with scenarios {
  bad = each(BadRow.all)
  with_demo(() => {
    add_moves(bad.row)
    expect run_on_files("check") == bad_input("moves: {bad.message}, on line 20")
  })
}

test "two columns can't have the same name, unless it's blank" with scenarios {
  with_demo(() => {
    write_file("moves", "date,player,move,club,note, note\n")
    expect run_on_files("check") == bad_input("moves: two columns have the same name, on line 1")

    write_file("moves", "date,player,move,club,,\n2025-01-01,Al,sign_major,Owls,,\n")
    expect run_on_files("check") == CommandResult { stdout: "1 move, 0 refused\n" }
  })
}
