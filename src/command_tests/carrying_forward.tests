// Printing the next table, with the command `balances`.
import json
import server/scenarios { CommandResult, write_file }
import /src/main {
  al_row, bad_input, balances_header, keep_seasons_from_2026, run_on_files, set_balances, set_moves,
  table_text, with_balances, with_demo,
}
import /src/report { Report }

const demo_rows = """
  2026-01-01,Jun Sato,Owls,top,no,0.165,0.165,3
  2026-01-01,Rafa Ibarra,Pilots,top,no,2.000,1.025,0
  2026-01-01,Walt Okafor,Owls,top,no,11.000,11.000,3
  """

test "balances prints a row for everyone who is in the record by then" with scenarios {
  with_demo(() => {
    expect run_on_files("balances", "--before 2026-01-01")
      == CommandResult { stdout: table_text(demo_rows) }
    expect run_on_files("balances", "--before 2015-01-12")
      == CommandResult { stdout: balances_header }
  })
}

test "balances needs a date that a balance could have, and none before those given" with scenarios {
  with_demo(() => {
    expect run_on_files("balances", "--before 2026-07-01")
      == bad_input("--before 2026-07-01: the date must be between seasons or an opening day")
    expect run_on_files("balances", "--before 2027-09-28")
      == bad_input("the league's calendar doesn't reach 2027-09-28: list the next season")

    set_balances(demo_rows)
    expect run_on_files("balances", "--before 2025-12-31")
      == bad_input("the balances are dated later than 2025-12-31")
  })
}

test "the demo's balances and its moves of 2026 stand in for its whole record" with scenarios {
  with_demo(() => {
    roster = run_on_files("roster", "--on 2026-07-01").stdout
    next_table = run_on_files("balances", "--before 2027-01-01").stdout
    expect next_table.lines()[1] == "2027-01-01,Jun Sato,Owls,recalled,no,1.060,1.060,2"

    keep_seasons_from_2026()
    set_balances(demo_rows)
    set_moves(["2026-06-29,Walt Okafor,consent_trade,Herons", "2026-06-01,Jun Sato,demote,"])
    expect run_on_files("roster", "--on 2026-07-01")
      == CommandResult { stdout: roster.replace("since 2020-09-28", "held") }
    expect run_on_files("balances", "--before 2027-01-01") == CommandResult { stdout: next_table }
  })
}

test "balances warns of paperwork that's still good, and leaves out its day's moves"
    with scenarios {
  with_balances(al_row, :calendar_from_2026, () => {
    set_moves(["2026-12-01,Al,clear_waivers,", "2026-12-08,Al,release,"])
    expect run_on_files("balances", "--before 2026-12-07") == CommandResult {
      stdout: table_text("2026-12-07,Al,Owls,top,no,5.150,3.000,1"),
      stderr: "service-time: warning: the paperwork of Al is still good on 2026-12-07, "
        + "and is dropped\n",
    }

    expect run_on_files("balances", "--before 2026-12-08")
      == CommandResult { stdout: table_text("2026-12-08,Al,Owls,top,no,5.150,3.000,1") }
    expect run_on_files("balances", "--before 2026-12-09")
      == CommandResult { stdout: table_text("2026-12-09,Al,Owls,unsigned,no,5.150,3.000,1") }
  })
}

test "balances reports the moves before its date that are refused" with scenarios {
  with_balances(al_row, :calendar_from_2026, () => {
    set_moves(["2026-01-31,Al,promote,", "2026-02-01,Al,activate,"])
    expect run_on_files("balances", "--before 2026-02-01") == CommandResult {
      exit_code: 1,
      stdout: table_text("2026-02-01,Al,Owls,top,no,4.150,2.000,1"),
      stderr: "moves:2: 2026-01-31 promote Al is refused: he is already at the top level\n",
    }
  })
}

test "a name with quotes and a comma reads back from the printed table" with scenarios {
  with_balances(al_row.replace("Al", `"Al ""Ace"" Smith, Jr."`), :calendar_from_2026, () => {
    write_file("table", run_on_files("balances", "--before 2026-12-09").stdout)
    roster = run_on_files("roster", "--on 2026-12-09 --json").stdout
    expect json.decode<List<Report>>(roster).map(each => each.player) == [`Al "Ace" Smith, Jr.`]
  })
}

test "a short option's credit is time with the club that he ends the season with" with scenarios {
  with_demo(() => {
    set_moves([
      "2026-08-01,Al,sign_major,Owls",
      "2026-08-01,Al,demote,",
      "2026-08-20,Al,promote,",
      "2026-09-27,Al,trade,Pilots",
    ])
    expect run_on_files("balances", "--before 2027-01-01")
      == CommandResult { stdout: table_text("2027-01-01,Al,Pilots,top,no,0.058,0.020,3") }
  })
}
