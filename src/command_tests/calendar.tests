// How far a league's calendar reaches, the years that it skips, and the seasons that are estimated.
import server/scenarios { CommandResult, write_file }
import /src/main {
  TableDay, als_signing, bad_input, commands_on, demo_league, expect_bad_league, only_roster_line,
  outside_calendar, roster_line, run_on_files, set_in_league, set_moves, short_season, table_text,
  with_balances, with_demo,
}

test "a report later than the day after the calendar needs the next season" with scenarios {
  with_demo(() => {
    set_in_league("seasons", "[{short_season}]")
    set_moves(["2020-07-01,Al,sign_major,Owls"])
    expect roster_line("2020-09-28").starts_with("Al Owls top 0.067 ")
    for on in ["2020-09-29", "2021-06-01"] {
      expected = bad_input("the league's calendar doesn't reach {on}: list the next season")
      expect run_on_files("roster", "--on {on}") == expected
      expect run_on_files("player", "Al --on {on}") == expected
    }

    next_season = `{"first": "2021-04-01", "last": "2021-10-03"}`
    set_in_league("seasons", "[{short_season}, {next_season}]")
    expect roster_line("2021-06-01").starts_with("Al Owls top 0.128 ")
  })
}

test "a report before the calendar doesn't ask for the next season" with scenarios {
  with_demo(() => {
    expect run_on_files("roster", "--on 2014-10-04")
      == bad_input("the league's calendar doesn't reach 2014-10-04")
  })
}

test "a move later than the day after the calendar is refused" with scenarios {
  with_demo(() => {
    set_in_league("seasons", "[{short_season}]")
    set_moves(["2020-07-01,Al,sign_major,Owls", "2020-09-28,Al,release,"])
    expect run_on_files("check") == CommandResult { stdout: "2 moves, 0 refused\n" }

    set_moves(["2020-07-01,Al,sign_major,Owls", "2020-09-29,Al,release,"])
    expect run_on_files("check") == CommandResult {
      exit_code: 1,
      stdout: "2 moves, 1 refused\n",
      stderr: "moves:3: 2020-09-29 release Al is refused: "
        + "the league's calendar doesn't reach that date\n",
    }
  })
}

test "a move that's dated past the calendar is reported, though an earlier day is asked for"
    with scenarios {
  (date, is_reached) = each(("2062-05-01", false), ("2027-09-28", false), ("2027-09-27", true))
  expected = if is_reached { (0, "") } else { (1, outside_calendar(3, "{date} release Al")) }
  with_demo(() => {
    set_moves([als_signing, "{date},Al,release,"])
    balances = run_on_files("balances", "--before 2027-01-01")
    roster = run_on_files("roster", "--on 2026-07-01")
    player = run_on_files("player", "Al --on 2026-07-01")
    expect balances.stdout == table_text("2027-01-01,Al,Owls,top,no,2.000,2.000,3")
    expect only_roster_line(roster.stdout).starts_with("Al Owls top 1.097 ")
    expect player.stdout.contains("Service 1.097.")
    for result in [balances, roster, player] {
      expect (result.exit_code, result.stderr) == expected
    }
  })
}

test "a move past the calendar comes after the other refusals, and no other later move is tried"
    with scenarios {
  with_demo(() => {
    set_moves([
      als_signing,
      "2062-05-01,Al,release,",
      "2025-05-01,Al,promote,",
      "2026-08-01,Al,promote,",
    ])
    expect run_on_files("roster", "--on 2026-07-01").stderr
      == "moves:4: 2025-05-01 promote Al is refused: he is already at the top level\n"
        + outside_calendar(3, "2062-05-01 release Al")
  })
}

// Dates on both sides of each end of the demo's calendar, and of a day that's asked for.
table MoveDay       | date: Str    | is_reached: Bool {
  long_before       | "1962-05-01" | false
  just_before       | "2014-10-04" | false
  first_in_reach    | "2014-10-05" | true
  eve_of_an_opening | "2026-03-25" | true
  opening           | "2026-03-26" | true
  after_an_opening  | "2026-03-27" | true
  last_in_reach     | "2027-09-27" | true
  just_after        | "2027-09-28" | false
  long_after        | "2062-05-01" | false
  last_there_is     | "9999-12-31" | false
}

// Nobody named Bo ever signs, so each of his moves is refused if it's tried.
test "every command answers, and reports each move that the calendar doesn't reach" (
  asked: TableDay,
  days: [MoveDay; 5],
  has_balances: Bool,
) with scenarios {
  by_date = List
    .filled_by(days.size, position => (days[position], position + 3))
    .sorted_by(((day, _)) => day.date)

  with_balances(
    if has_balances { "2014-10-05,Cy,Owls,top,no,1.000,1.000,1" } else { "" },
    :whole_calendar,
    () => {
      releases = days.map(day => "{day.date},Bo,release,").join("\n")
      set_moves(["2014-10-05,Al,sign_major,Owls", releases])
      for (command, arguments) in commands_on(asked.date) {
        var expected = ""
        for (day, line) in by_date {
          is_tried = command == "check"
            or day.date < asked.date
            or (day.date == asked.date and command != "balances")
          if not day.is_reached {
            expected.add(outside_calendar(line, "{day.date} release Bo"))
          } else if is_tried {
            expected.add(
              "moves:{line}: {day.date} release Bo is refused: he isn't under contract\n"
            )
          }
        }

        CommandResult { exit_code, stdout, stderr } = run_on_files(command, arguments)
        expect stderr == expected and not stdout.is_empty()
        expect exit_code == if expected.is_empty() { 0 } else { 1 }
      }
    },
  )
}

const lacks_2018 = `"years_without_season": lacks 2018, in which no listed season opens`

test "a season may be left out only if the league says that its year had none" with scenarios {
  with_demo(() => {
    season = `{"first": "2018-03-29", "last": "2018-10-01"},`
    write_file("league", demo_league.replace(season, ""))
    set_moves(["2015-01-12,Al,sign_major,Owls"])
    expect_bad_league(lacks_2018)

    set_in_league("years_without_season", "[2018]")
    expect roster_line("2020-11-01") == "Al Owls top 5.000 3 needs consent from 2021-10-04"

    write_file("league", demo_league)
    set_in_league("years_without_season", "[2018]")
    expect_bad_league(`"years_without_season": has 2018, which the listed seasons don't skip`)
  })
}

test "a year in which a season only ends has no season" with scenarios {
  with_demo(() => {
    earlier = `{"first": "2017-10-15", "last": "2018-01-20"}`
    later = `{"first": "2019-10-15", "last": "2020-01-20"}`
    set_in_league("seasons", "[{earlier}, {later}]")
    expect_bad_league(lacks_2018)
  })
}

// A year in two halves, which meet a day later in 2026 than in 2025.
const halves: List<Text> = [
  `{"first": "2025-04-01", "last": "2025-06-20"}`,
  `{"first": "2025-06-21", "last": "2025-09-28"}`,
  `{"first": "2026-04-01", "last": "2026-06-21"}`,
  `{"first": "2026-06-22", "last": "2026-09-28"}`,
]

test "estimates can drop a season, at either end of a calendar that has part of a year there"
    with scenarios {
  with_demo(() => {
    set_moves([als_signing])
    set_in_league("seasons", "[{halves.join(",")}]")
    expect roster_line("2026-05-01").ends_with(" about 2030-09-29")
    expect roster_line("2025-09-29").starts_with("Al Owls top 1.009 ")

    set_in_league("seasons", "[{halves[..3].join(",")}]")
    expect roster_line("2026-05-01").ends_with(" about 2036-06-22")

    set_in_league("seasons", "[{halves[1..].join(",")}]")
    expect roster_line("2025-09-29").starts_with("Al Owls top 0.100 ")
  })
}
