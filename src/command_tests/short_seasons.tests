// Seasons that have a `counts_as`.
import json
import server/scenarios { CommandResult }
import /src/main {
  expect_bad_league, player_json, player_lines, run_on_files, set_balances, set_in_league,
  set_moves, short_season, table_text, with_demo,
}
import /src/report { Report }

fn set_2020_and_2021(season_of_2020: Str) {
  set_in_league("seasons", "[{season_of_2020}, " + `{"first": "2021-04-01", "last": "2021-10-03"}]`)
}

fn scaled_season(counts_as: Str) -> Text {
  short_season.replace("}", ", \"counts_as\": {counts_as}}")
}

// The demo's league with just two seasons, of which the 67 days of 2020 count as 186.
fn with_scaled_2020(scene: fn()) {
  with_demo(() => {
    set_2020_and_2021(scaled_season("186"))
    scene()
  })
}

fn service_on(name: Str, on: Str) -> Text {
  json.decode<Report>(player_json(name, on)).service.notation()
}

fn call_up_al() {
  set_moves(["2020-07-01,Al,sign_minor,Owls", "2020-08-29,Al,promote,"])
}

test "scaled service grows day by day, and a season line has both real and scaled days"
    with scenarios {
  with_scaled_2020(() => {
    call_up_al()
    expect ["2020-08-30", "2020-09-01", "2020-09-28", "2021-04-11"].map(on => service_on("Al", on))
      == ["0.003", "0.008", "0.083", "0.093"]
    expect player_lines("Al", "2021-04-11")[4..6] == ["2020 30 0 83 -", "2021 10 0 10 -"]

    text = player_json("Al", "2021-04-11")
    expect text.contains(`"season":{"first":"2020-07-23","last":"2020-09-27","counts_as":186}`)
    expect text.contains(`"season":{"first":"2021-04-01","last":"2021-10-03"}`)
  })
}

test "time with a club is what the season's rounded total has grown by" with scenarios {
  with_scaled_2020(() => {
    set_moves([
      "2020-08-01,Bo,sign_major,Owls",
      "2020-08-03,Bo,release,",
      "2020-09-26,Bo,sign_major,Pilots",
    ])
    expect service_on("Bo", "2020-08-03") == "0.006"
    expect run_on_files("balances", "--before 2021-01-01")
      == CommandResult { stdout: table_text("2021-01-01,Bo,Pilots,top,no,0.011,0.005,3") }
  })
}

test "an option is short or not by real days, and its credit is scaled" with scenarios {
  (promoted, last_day, day_after, option_days, options_left) =
    each(("2020-09-20", "0.056", "0.111", 19, 3), ("2020-09-21", "0.053", "0.056", 20, 2))
  with_scaled_2020(() => {
    set_moves(["2020-08-19,Cy,sign_major,Owls", "2020-09-01,Cy,demote,", "{promoted},Cy,promote,"])
    expect service_on("Cy", "2020-09-27") == last_day
    expect service_on("Cy", "2020-09-28") == day_after

    cy = json.decode<Report>(player_json("Cy", "2020-09-28"))
    expect (cy.seasons[0].tally.option_days, cy.option_years_left) == (option_days, options_left)
  })
}

test "a threshold is reached on the day that his scaled service passes it" with scenarios {
  with_scaled_2020(() => {
    set_balances("2020-01-01,Di,Owls,minors,no,4.151,2.000,1")
    set_moves(["2020-09-01,Di,promote,"])
    expect player_lines("Di", "2020-09-01").has("refuse_demotion from 2020-09-09 2020-09-08")

    expect service_on("Di", "2020-09-08") == "4.170"
    expect player_lines("Di", "2020-09-08").has("demote permitted")

    expect service_on("Di", "2020-09-09") == "5.001"
    lines = player_lines("Di", "2020-09-09")
    expect lines.has("refuse_demotion since 2020-09-09 2020-09-08")
    expect lines.has("demote no: he has to consent first")
  })
}

test "waivers and consent last for real days in a scaled season" with scenarios {
  with_scaled_2020(() => {
    set_balances("2020-01-01,Di,Owls,top,no,5.000,2.000,0")
    set_moves(["2020-09-01,Di,clear_waivers,", "2020-09-01,Di,consent_demotion,"])
    expect player_lines("Di", "2020-09-07").has("demote permitted")
    expect player_lines("Di", "2020-09-08")
      .has("demote no: he has to clear waivers and consent first")
  })
}

test "a half day goes up, and a projection repeats a scaled season" with scenarios {
  (on, service) = each(("2020-07-24", "0.003"), ("2020-07-25", "0.005"))
  with_demo(() => {
    set_in_league("seasons", `[{"first": "2020-07-23", "last": "2020-09-20", "counts_as": 150}]`)
    set_moves(["2020-07-23,Ed,sign_major,Owls"])
    expect service_on("Ed", on) == service
    expect player_lines("Ed", on).has("arbitration about 2023-09-21 2023-08-18")
  })
}

test "a counts_as that's out of range, or isn't whole, stops every command" with scenarios {
  out_of_range = `"seasons[0]": counts_as must be from the season's length to 366`
  (counts_as, message) = each(
    ("0", out_of_range),
    ("66", out_of_range),
    ("367", out_of_range),
    ("186.5", `"seasons[0].counts_as": must be a whole number`),
  )
  with_demo(() => {
    set_2020_and_2021(scaled_season(counts_as))
    call_up_al()
    expect_bad_league(message)
  })
}

test "a season that counts as its own length isn't scaled" with scenarios {
  season = each(scaled_season("67"), "{short_season}")
  with_demo(() => {
    set_2020_and_2021(season)
    call_up_al()
    expect service_on("Al", "2020-09-28") == "0.030"
  })
}
