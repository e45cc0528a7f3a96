// A league's list of clubs, and the right to refuse a trade.
import server/scenarios { CommandResult, write_file }
import /src/main {
  demo_league, expect_bad_league, run_on_files, set_in_league, set_moves, with_demo,
}

// Al has ten years with Owls, signs with this club, and is then traded without his consent.
fn check_signing_with(club: Str) -> CommandResult {
  set_moves([
    "2015-01-12,Al,sign_major,Owls",
    "2025-11-01,Al,elect_free_agency,",
    "2025-12-01,Al,sign_major,{club}",
    "2026-07-01,Al,trade,Herons",
  ])
  run_on_files("check")
}

test "a misspelled club is refused if the league lists its clubs" with scenarios {
  with_demo(() => {
    expect check_signing_with("owls") == CommandResult {
      exit_code: 1,
      stdout: "4 moves, 2 refused\n",
      stderr: "moves:4: 2025-12-01 sign_major Al is refused: the league has no such club\n"
        + "moves:5: 2026-07-01 trade Al is refused: he isn't under contract\n",
    }

    expect check_signing_with("Owls") == CommandResult {
      exit_code: 1,
      stdout: "4 moves, 1 refused\n",
      stderr: "moves:5: 2026-07-01 trade Al is refused: he has to consent first\n",
    }

    write_file("league", demo_league.replace(`"clubs": ["Herons", "Owls", "Pilots"],`, ""))
    expect check_signing_with("owls") == CommandResult { stdout: "4 moves, 0 refused\n" }
  })
}

test "he can't agree to go, or be traded, to a club that isn't listed" with scenarios {
  with_demo(() => {
    set_moves([
      "2015-01-12,Al,sign_major,Owls",
      "2026-06-29,Al,consent_trade,Heron",
      "2026-07-01,Al,trade,Heron",
    ])
    CommandResult { exit_code, stdout, stderr } = run_on_files("player", "Al --on 2026-07-01")
    expect exit_code == 1 and stdout.starts_with("Al on 2026-07-01: Owls, top\n")
    expect stderr.lines() == [
      "moves:3: 2026-06-29 consent_trade Al is refused: the league has no such club",
      "moves:4: 2026-07-01 trade Al is refused: the league has no such club",
    ]
  })
}

test "a league's clubs are at least two different names, and none is blank" with scenarios {
  with_demo(() => {
    for clubs in [`[]`, `["Owls"]`, `["Owls", "Owls"]`] {
      set_in_league("clubs", clubs)
      expect_bad_league(`"clubs": needs at least two different names`)
    }

    set_in_league("clubs", `["Owls", "Herons", " "]`)
    expect_bad_league(`"clubs[2]": can't be blank`)

    set_in_league("clubs", `["Owls", "Owls", "Herons", "Pilots"]`)
    expect run_on_files("check") == CommandResult { stdout: "18 moves, 0 refused\n" }
  })
}

test "years with a club can't be asked for a veto that the league lacks" with scenarios {
  with_demo(() => {
    set_moves(["2015-01-12,Al,sign_major,Owls", "2026-07-01,Al,trade,Herons"])
    set_in_league("rights", `{"refuse_trade_with_club": {"years": 5}}`)
    expect_bad_league(`"rights": refuse_trade_with_club needs refuse_trade, which may be 0 years`)

    set_in_league(
      "rights",
      `{"refuse_trade_with_club": {"years": 5}, "refuse_trade": {"years": 0}}`,
    )
    expect run_on_files("check") == CommandResult {
      exit_code: 1,
      stdout: "2 moves, 1 refused\n",
      stderr: "moves:3: 2026-07-01 trade Al is refused: he has to consent first\n",
    }
  })
}
