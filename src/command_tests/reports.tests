// What `check`, `roster` and `player` print.
import json
import server/scenarios { CommandResult }
import /src/main {
  add_moves, bad_input, player_json, player_lines, run_on_files, set_in_league, set_moves,
  with_balances, with_demo,
}
import /src/report { Report }

test "check accepts the demo" with scenarios {
  with_demo(() => {
    expect run_on_files("check") == CommandResult { stdout: "18 moves, 0 refused\n" }
  })
}

test "check lists each refusal by date, with its line" with scenarios {
  with_demo(() => {
    add_moves("2026-05-01,Walt Okafor,demote,\n2026-04-01, Rafa Ibarra ,demote,\n")
    expect run_on_files("check") == CommandResult {
      exit_code: 1,
      stdout: "20 moves, 2 refused\n",
      stderr: "moves:21: 2026-04-01 demote Rafa Ibarra is refused: he has to clear waivers first\n"
        + "moves:20: 2026-05-01 demote Walt Okafor is refused: he has to consent first\n",
    }
  })
}

test "roster has a line for each player, by name" with scenarios {
  expected = """
    Player       Club    Level     Service  Options left  Demotion       Free agency
    Jun Sato     Owls    optioned    1.060             2  -              about 2031-09-27
    Rafa Ibarra  Pilots  top         2.097             0  needs waivers  about 2029-09-27
    Walt Okafor  Owls    top        11.097             3  needs consent  since 2020-09-28

    """
  with_demo(() => {
    expect run_on_files("roster", "--on 2026-07-01") == CommandResult { stdout: expected }
  })
}

test "roster leaves out later moves, and reports refusals up to its day" with scenarios {
  with_demo(() => {
    add_moves("2019-07-01,Walt Okafor,demote,\n2019-07-02,Nobody,promote,\n")
    expect run_on_files("roster", "--on 2019-07-01") == CommandResult {
      exit_code: 1,
      stdout: "Player       Club  Level         Service  Options left  Demotion  Free agency\n"
        + "Walt Okafor  Owls  top, injured    4.095             3  injured   from 2020-09-28\n",
      stderr: "moves:20: 2019-07-01 demote Walt Okafor is refused: he is on the injured list\n",
    }
  })
}

test "roster shows a released player, and a demotion that's permitted" with scenarios {
  expected = """
    Player       Club  Level     Service  Options left  Demotion   Free agency
    Al           -     unsigned    0.010             3  -          -
    Bo           Owls  top         0.030             3  permitted  from 2021-10-04
    Walt Okafor  Owls  top         0.087             3  permitted  from 2020-09-28

    """
  with_demo(() => {
    add_moves(
      "2015-06-01,Al,sign_major,Owls\n2015-06-11,Al,release,\n2015-06-01,Bo,sign_major,Owls\n"
    )
    expect run_on_files("roster", "--on 2015-07-01") == CommandResult { stdout: expected }
  })
}

test "player shows his seasons, rights and moves" with scenarios {
  expected = """
    Al on 2026-07-01: Owls, optioned
    Service 0.010. Option years: 1 used, 2 left.

    Season  Top days  Option days  Service days  Option year
    2026    10        20           10            used

    Right            Has it            Service reached
    arbitration      about 2029-09-27  2029-06-05
    free_agency      about 2032-09-27  2032-06-05
    refuse_outright  about 2029-06-06  2029-06-05
    refuse_demotion  about 2031-06-06  2031-06-05
    refuse_trade     about 2036-06-06  2036-06-05

    Move               Today
    sign_major         no: he is already under contract
    sign_minor         no: he is already under contract
    promote            permitted
    demote             no: he is already in the minors
    outright           no: he has to clear waivers first
    trade              permitted
    injure             permitted
    activate           no: he isn't on the injured list
    release            permitted
    elect_free_agency  no: he hasn't earned free agency

    """
  with_demo(() => {
    add_moves("2026-06-01,Al,sign_major,Owls\n2026-06-11,Al,demote,\n")
    expect run_on_files("player", "Al --on 2026-07-01") == CommandResult { stdout: expected }
  })
}

test "player labels two seasons of one year by their first days" with scenarios {
  expected = """
    Season      Top days  Option days  Service days  Option year
    2025-03-01  92        0            92            -
    2025-09-01  91        0            91            -

    """
  with_demo(() => {
    spring = `{"first": "2025-03-01", "last": "2025-05-31"}`
    autumn = `{"first": "2025-09-01", "last": "2025-11-30"}`
    set_in_league("seasons", "[{spring}, {autumn}]")
    set_moves(["2025-02-01,Al,sign_major,Owls"])
    expect run_on_files("player", "Al --on 2025-12-01").stdout.contains(expected)
  })
}

test "player names the club that a veteran has agreed to go to" with scenarios {
  with_demo(() => {
    set_moves(["2015-01-12,Al,sign_major,Owls", "2026-06-29,Al,consent_trade,Herons"])
    lines = player_lines("Al", "2026-07-01")
    expect lines.has("trade no: he has to consent first")
    expect lines.has("trade to Herons permitted")
  })
}

test "a veteran's trade lines come in order of club name" with scenarios {
  with_balances("2021-01-01,Flo,Owls,top,no,11.000,11.000,0", :whole_calendar, () => {
    set_moves(["2021-05-01,Flo,consent_trade,Pilots", "2021-05-01,Flo,consent_trade,Herons"])
    lines = player_lines("Flo", "2021-05-01")
    expect lines.last_items(2) == ["trade to Herons permitted", "trade to Pilots permitted"]

    flo = json.decode<Report>(player_json("Flo", "2021-05-01"))
    expect flo.moves.filter_map(verdict => verdict.club) == ["Herons", "Pilots"]
  })
}

test "the JSON has the same reports" with scenarios {
  with_demo(() => {
    add_moves("2026-06-01,Al,sign_major,Owls\n")
    all = json.decode<List<Report>>(run_on_files("roster", "--on 2026-07-01 --json").stdout)
    expect all.map(each => each.service.notation()) == ["0.030", "1.060", "2.097", "11.097"]
    one = run_on_files("player", "Al --on 2026-07-01 --json").stdout
    expect json.decode<Report>(one) == all[0]
  })
}

test "there's no report for an unknown player, or a day past the calendar" with scenarios {
  with_demo(() => {
    expect run_on_files("player", "Al --on 2026-07-01")
      == bad_input("nobody named Al has signed by 2026-07-01")
    expect run_on_files("roster", "--on 2028-03-25")
      == bad_input("the league's calendar doesn't reach 2028-03-25: list the next season")
  })
}

test "an unsigned player's right has no dates until he holds it" with scenarios {
  with_balances("2026-01-01,Al,Owls,top,no,5.160,5.160,1", :whole_calendar, () => {
    set_moves(["2026-06-01,Al,release,"])
    in_july = player_lines("Al", "2026-07-01")
    expect in_july[1].starts_with("Service 6.055.") and in_july.has("free_agency - -")
    expect player_lines("Al", "2026-09-28").has("free_agency since 2026-09-28 2026-04-06")
  })
}
