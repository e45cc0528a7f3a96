// Which complaint comes first, and which are left unsaid, when several things are wrong.
import server/scenarios { CommandResult, run_command, write_file }
import /src/main {
  bad_input, demo_league, option_warning, outside_calendar, run_on_files, set_moves, table_text,
  with_balances, with_demo,
}

test "a file that's missing is blamed first, then the league, the moves and the balances"
    with scenarios {
  with_demo(() => {
    write_file("league", "\{}")
    write_file("moves", "x\n")
    write_file("table", "x\n")
    expect run_command("check league gone --balances table")
      == bad_input(`"gone": no such file or folder`)
    expect run_on_files("check") == bad_input(`league: "days_per_year": is needed`)

    write_file("league", demo_league)
    expect run_on_files("check") == bad_input("moves: the first line has no column named date")

    set_moves([])
    expect run_on_files("check") == bad_input("table: the first line has no column named date")
  })
}

test "balances warns of its table, then reports moves, and then warns of paperwork" with scenarios {
  rows = "2026-01-01,Al,Owls,optioned,no,1.000,1.000,2\n2026-01-01,Bo,Owls,top,no,2.000,2.000,0"
  with_balances(rows, :whole_calendar, () => {
    set_moves(["2062-05-01,Bo,release,", "2026-12-30,Bo,clear_waivers,", "2026-05-01,Bo,demote,"])
    expect run_on_files("balances", "--before 2027-01-01") == CommandResult {
      exit_code: 1,
      stdout: table_text(
        "2027-01-01,Al,Owls,recalled,no,1.000,1.000,1\n2027-01-01,Bo,Owls,top,no,3.000,3.000,0"
      ),
      stderr: option_warning("Al", 2)
        + "moves:4: 2026-05-01 demote Bo is refused: he has to clear waivers first\n"
        + outside_calendar(2, "2062-05-01 release Bo")
        + "service-time: warning: the paperwork of Bo is still good on 2027-01-01, and is dropped\n",
    }
  })
}

test "moves are reported before an unknown player, but not before a date that won't do"
    with scenarios {
  with_demo(() => {
    set_moves(["2062-05-01,Zed,sign_major,Owls"])
    expect run_on_files("player", "Zed --on 2026-07-01") == CommandResult {
      exit_code: 2,
      stderr: outside_calendar(2, "2062-05-01 sign_major Zed")
        + "service-time: nobody named Zed has signed by 2026-07-01\n",
    }

    expect run_on_files("balances", "--before 2026-07-01")
      == bad_input("--before 2026-07-01: the date must be between seasons or an opening day")
  })
}
