// Starting from a table of balances, with `--balances`.
import server/scenarios { CommandResult, run_command, write_file }
import /src/main {
  TableDay, al_row, bad_input, balances_header, clean_output, commands_on,
  expect_every_command_to_stop, expect_one_refusal, only_roster_line, option_warning, player_lines,
  roster_line, run_on_files, set_balances, set_moves, squeezed_lines, with_balances, with_demo,
}
import /src/player { Level }

test "player shows his balance, and only what has happened since" with scenarios {
  with_balances(al_row, :calendar_from_2026, () => {
    lines = player_lines("Al", "2026-04-17")
    expect lines[..12] == [
      "Al on 2026-04-17: Owls, top",
      "Service 5.000. Option years: 2 used, 1 left.",
      "Balance on 2026-01-01: service 4.150, option years used 2.",
      "",
      "Season Top days Option days Service days Option year",
      "2026 22 0 22 -",
      "",
      "Right Has it Service reached",
      "arbitration held -",
      "free_agency from 2027-09-27 2027-04-15",
      "refuse_outright held -",
      "refuse_demotion since 2026-04-17 2026-04-16",
    ]
    expect lines.has("demote no: he has to consent first")
    expect player_lines("Al", "2026-04-16").has("demote permitted")
    expect run_on_files("player", "Al --on 2026-04-17 --json").stdout.contains(
      `"balance":{"date":"2026-01-01","service":{"years":4,"days":150},"option_years_used":2}`
    )
  })
}

test "a player with no row has no balance in his text or his JSON" with scenarios {
  arguments = "Di --on 2026-04-17 {each("", "--json")}"
  with_balances(al_row, :calendar_from_2026, () => {
    set_moves(["2026-01-01,Di,sign_major,Owls"])
    result = run_on_files("player", arguments)
    expect result == run_command("player league moves {arguments}")
    expect result.exit_code == 0 and not result.stdout.lower_ascii().contains("balance")
  })
}

test "the time with his club in a balance counts toward his veto" with scenarios {
  with_balances("2026-01-01,Bo,Owls,top,no,11.000,4.171,0", :calendar_from_2026, () => {
    set_moves(["2026-03-26,Bo,trade,Herons"])
    expect clean_output(run_on_files("check")) == "1 move, 0 refused\n"

    set_moves(["2026-03-27,Bo,trade,Herons"])
    expect_one_refusal(run_on_files("check"), "trade Bo is refused: he has to consent first")
  })
}

test "an unsigned veteran keeps his veto only with his last club" with scenarios {
  with_balances("2026-01-01,Bo,Owls,unsigned,no,11.000,5.000,0", :calendar_from_2026, () => {
    set_moves(["2026-01-01,Bo,sign_major,Owls", "2026-07-01,Bo,trade,Herons"])
    expect_one_refusal(run_on_files("check"), "trade Bo is refused: he has to consent first")

    set_moves(["2026-01-01,Bo,sign_major,Pilots", "2026-07-01,Bo,trade,Herons"])
    expect clean_output(run_on_files("check")) == "2 moves, 0 refused\n"
  })
}

test "a balance on opening day leaves that day to be counted" with scenarios {
  (promoted, expected) = each(
    ("2026-04-14", "Cy Owls top 1.100 1 permitted "),
    ("2026-04-15", "Cy Owls top 1.094 0 needs waivers "),
  )
  with_balances("2026-03-26,Cy,Owls,optioned,no,0.100,0.100,1", :calendar_from_2026, () => {
    set_moves(["{promoted},Cy,promote,"])
    expect roster_line("2027-01-01").starts_with(expected)
  })
}

test "moves and reports from before the balances are refused" with scenarios {
  with_balances(al_row, :calendar_from_2026, () => {
    set_moves([
      "2025-12-31,Al,release,",
      "2025-12-31,Di,sign_minor,Owls",
      "2026-01-01,Al,trade,Herons",
      "2026-01-01,Di,sign_minor,Owls",
    ])
    expect run_on_files("check") == CommandResult {
      exit_code: 1,
      stdout: "4 moves, 2 refused\n",
      stderr: "moves:2: 2025-12-31 release Al is refused: the balances are dated later\n"
        + "moves:3: 2025-12-31 sign_minor Di is refused: the balances are dated later\n",
    }

    rows = squeezed_lines(run_on_files("roster", "--on 2026-01-01").stdout)[1..]
    expect rows.size == 2
    expect rows[0].starts_with("Al Herons top 4.150 ")
    expect rows[1].starts_with("Di Owls minors 0.000 ")

    too_early = bad_input("the balances are dated later than 2025-12-31")
    expect run_on_files("roster", "--on 2025-12-31") == too_early
    expect run_on_files("player", "Al --on 2025-12-31") == too_early
  })
}

test "a header with no rows changes nothing" with scenarios {
  command = each("check league moves", "roster league moves --on 2019-07-01 --json")
  with_demo(() => {
    write_file("table", balances_header)
    expect run_command("{command} --balances table") == run_command(command)
  })
}

fn expect_bad_balances(rows: Str, message: Str, line: Int = 2) {
  set_balances(rows)
  expect_every_command_to_stop("2027-01-01", "table: {message}, on line {line}")
}

test "a bad balance stops every command, which names its line" with scenarios {
  in_season = "the date must be between seasons or an opening day"
  malformed = "service: must have years, a point and three digits, such as 2.100"
  (from, to, message) = each(
    ("2026-01-01", "2026-03-27", in_season),
    ("2026-01-01", "2026-09-27", in_season),
    ("2026-01-01", "2027-09-28", "the league's calendar doesn't reach that date"),
    ("Owls", "owls", "the league has no such club"),
    ("4.150", "4.15", malformed),
    ("4.150", "4", malformed),
    ("4.150", "4.172", "the days after the point must be fewer than days_per_year"),
    ("4.150", "3652424.000", "the service is too large to count"),
    ("2.000", "4.151", "club_service is more than service"),
    ("2.000", "", "club_service: must have years, a point and three digits, such as 2.100"),
    ("2.000,1", "2.000,4", "options_left is more than the league allows"),
    (
      "top,no,4.150,2.000,1",
      "optioned,no,4.150,2.000,0",
      "he can't be optioned with no options left",
    ),
    ("top,no", "unsigned,yes", "an unsigned player can't be injured"),
  )
  with_balances(
    "",
    :calendar_from_2026,
    () => expect_bad_balances(al_row.replace(from, to), message),
  )
}

test "a repeated player or a second date is blamed on the later line" with scenarios {
  with_balances("", :calendar_from_2026, () => {
    expect_bad_balances("{al_row}\n{al_row}", "this player already has a row", line: 3)
    bo_row = "2026-01-02,Bo,Owls,top,no,11.000,4.171,0"
    expect_bad_balances("{al_row}\n{bo_row}", "the date must be the same in every row", line: 3)
  })
}

test "optioned in a winter table costs him the coming season, and every command warns of it"
    with scenarios {
  with_balances("2025-09-29,Al,Owls,optioned,no,5.100,5.100,1", :whole_calendar, () => {
    roster = run_on_files("roster", "--on 2026-09-28")
    expect only_roster_line(roster.stdout).starts_with("Al Owls recalled 5.100 0 ")

    for (command, arguments) in commands_on("2026-09-28") {
      result = run_on_files(command, arguments)
      expect (result.exit_code, result.stderr) == (0, option_warning("Al", 2))
    }
  })
}

test "there's no warning for recalled, or for optioned on an opening day" with scenarios {
  (row, expected) = each(
    ("2025-09-29,Al,Owls,recalled,no,5.100,5.100,1", "Al Owls top 6.100 1 "),
    ("2026-03-26,Al,Owls,optioned,no,5.100,5.100,1", "Al Owls recalled 5.100 0 "),
  )
  with_balances(row, :whole_calendar, () => {
    expect roster_line("2026-09-28").starts_with(expected)
  })
}

data DrawnRow { level: Level, is_injured: Bool, follows_blank_line: Bool }

test "every command warns once of each row that may not mean to send him down, and of no other" (
  day: TableDay,
  drawn: [DrawnRow; 4],
) with scenarios {
  var rows = List<Text>(), warnings = ""
  for position, row in drawn {
    name = ["Di", "Al", "Cy", "Bo"][position]
    injured = if row.is_injured and row.level is not :unsigned { "yes" } else { "no" }
    if row.follows_blank_line { rows.push("") }
    rows.push("{day.date},{name},Owls,{row.level.name},{injured},1.000,1.000,1")
    if row.level is :optioned and not day.is_opening {
      warnings.add(option_warning(name, 1 + rows.size))
    }
  }

  with_balances(rows.join("\n"), :whole_calendar, () => {
    for (command, arguments) in commands_on("2027-09-27") {
      CommandResult { exit_code, stdout, stderr } = run_on_files(command, arguments)
      expect (exit_code, stderr) == (0, warnings) and not stdout.is_empty()
    }
  })
}
