// When a player can be sent down, above all one who is hurt.
import server/scenarios
import /src/main {
  als_signing, expect_one_refusal, only_roster_line, roster_line, run_on_files, set_moves,
  with_balances, with_demo,
}

// Al spends 2025 on option, and is hurt in August.
fn hurt_on_option(later_moves: [Str]) {
  set_moves([als_signing, "2025-03-20,Al,demote,", "2025-08-01,Al,injure,", later_moves.join("\n")])
}

test "a player who was hurt on option can be sent down again, up to opening day" with scenarios {
  date = each("2026-03-20", "2026-03-26")
  with_demo(() => {
    hurt_on_option(["{date},Al,demote,"])
    expect roster_line("2026-09-28").starts_with("Al Owls recalled, injured 0.000 1 ")
  })
}

test "once he's at the top level, his injury stops a demotion" with scenarios {
  moves = each("2026-03-27,Al,demote,", "2026-03-01,Al,promote,\n2026-03-20,Al,demote,")
  with_demo(() => {
    hurt_on_option([moves])
    roster = run_on_files("roster", "--on 2026-09-28")
    expect only_roster_line(roster.stdout).starts_with("Al Owls top, injured 1.000 2 ")
    expect_one_refusal(roster, "demote Al is refused: he is on the injured list")
  })
}

const hurt_bo_row = "2026-01-01,Bo,Owls,recalled,yes,1.000,1.000,0"
const bos_waivers = "2026-03-18,Bo,clear_waivers,"
const bos_demotion = "2026-03-20,Bo,demote,"

test "a recalled player who is hurt and out of options goes down through waivers" with scenarios {
  with_balances(hurt_bo_row, :whole_calendar, () => {
    expect roster_line("2026-03-20").contains(" needs waivers ")

    set_moves([bos_demotion])
    expect_one_refusal(run_on_files("check"), "he has to clear waivers first")

    set_moves([bos_waivers, bos_demotion])
    expect roster_line("2026-09-28").starts_with("Bo Owls minors, injured 1.000 ")
  })
}

test "a hurt player's balance at the top level keeps him up, waivers or not" with scenarios {
  waivers = each("", bos_waivers)
  with_balances(hurt_bo_row.replace("recalled", "top"), :whole_calendar, () => {
    set_moves([waivers, bos_demotion])
    expect_one_refusal(run_on_files("check"), "he is on the injured list")
  })
}

test "a recalled veteran who is hurt still has to consent" with scenarios {
  with_balances("2026-01-01,Bo,Owls,recalled,yes,5.000,1.000,1", :whole_calendar, () => {
    set_moves([bos_demotion])
    expect_one_refusal(run_on_files("check"), "he has to consent first")
  })
}

test "a release and a minor league signing need no waivers or consent" with scenarios {
  with_balances("2026-01-01,Al,Owls,top,no,11.000,11.000,0", :whole_calendar, () => {
    set_moves(["2026-05-01,Al,demote,", "2026-05-01,Al,release,", "2026-05-01,Al,sign_minor,Owls"])
    roster = run_on_files("roster", "--on 2026-07-01")
    expect only_roster_line(roster.stdout).starts_with("Al Owls minors 11.036 ")
    expect_one_refusal(roster, "demote Al is refused: he has to clear waivers and consent first")
  })
}
