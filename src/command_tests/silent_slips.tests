// The slips that give a wrong count with no warning, which README.md lists for users.
import server/scenarios { run_command, write_file }
import /src/main {
  als_signing, clean_output, only_roster_line, player_lines, roster_line, set_moves, with_balances,
  with_demo,
}

test "a veteran starts from nothing if no row has just his name" with scenarios {
  name = each("Bo", "Jose\u{301}")
  with_balances("2026-01-01,Jos\u{e9},Owls,unsigned,no,11.000,11.000,0", :whole_calendar, () => {
    set_moves(["2026-01-01,{name},sign_major,Owls"])
    expect player_lines(name, "2026-01-01")[1] == "Service 0.000. Option years: 0 used, 3 left."
  })
}

test "a spring demotion that's missing, or that comes before its day's promotion, earns a year"
    with scenarios {
  promotion = "2026-03-20,Al,promote,"
  demotion = "2026-03-20,Al,demote,"
  with_balances("2026-01-01,Al,Owls,recalled,no,1.000,1.000,1", :whole_calendar, () => {
    set_moves([promotion, demotion])
    expect roster_line("2026-09-28").starts_with("Al Owls recalled 1.000 ")

    set_moves([])
    expect roster_line("2026-09-28").starts_with("Al Owls top 2.000 ")

    set_moves([demotion, promotion])
    expect roster_line("2026-09-28").starts_with("Al Owls top 2.000 ")
  })
}

test "only the last --balances is read" with scenarios {
  with_balances("2026-01-01,Al,Owls,top,no,5.160,5.160,1", :whole_calendar, () => {
    write_file("first", "x\n")
    roster = run_command("roster league moves --on 2026-01-01 --balances first --balances table")
    expect only_roster_line(clean_output(roster)).starts_with("Al Owls top 5.160 ")
  })
}

test "ditto marks on two rows make one cell, and swallow a move" with scenarios {
  with_demo(() => {
    write_file(
      "moves",
      "date,player,move,club,note\n{als_signing},from the wire\n"
        + "2025-05-01,Al,injure,,\"\n2025-05-10,Al,release,,\"\n",
    )
    expect roster_line("2025-09-29").starts_with("Al Owls top, injured 1.000 ")
  })
}
