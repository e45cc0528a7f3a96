// These tests run the real main on a simulated machine.
import tasks
import server/scenarios { CommandResult, read_file, run_command, write_file }
import ./book { replay }

// Setting the scene. Its files are named league, moves and, if it has balances, table.

pub const demo_league: [u8] = embed "../demo/league.json"
const demo_moves: [u8] = embed "../demo/moves.csv"
pub const balances_header = "date,player,club,level,injured,service,club_service,options_left\n"

// The demo's league and moves, with no balances.
pub fn with_demo(scene: fn()) {
  scenarios.run(main, autostart: false, () => {
    write_file("league", demo_league)
    write_file("moves", demo_moves)
    scene()
  })
}

pub type DemoCalendar = whole_calendar | calendar_from_2026

// The demo's league, with these rows as its balances and no moves.
pub fn with_balances(rows: Str, calendar: DemoCalendar, scene: fn()) {
  with_demo(() => {
    if calendar is :calendar_from_2026 { keep_seasons_from_2026() }
    set_moves([])
    set_balances(rows)
    scene()
  })
}

// Sets one field of the league's file to this JSON.
pub fn set_in_league(field: Str, value: Str) {
  var league = json.parse(read_file("league") else panic("with_demo wrote it")).tree()
  _ = league.put(field, json.parse(value).tree())
  write_file("league", league.json())
}

pub fn keep_seasons_from_2026() {
  set_in_league(
    "seasons",
    `[{"first": "2026-03-26", "last": "2026-09-27"}, {"first": "2027-03-25", "last": "2027-09-26"}]`,
  )
}

pub fn set_moves(rows: [Str]) {
  write_file("moves", "date,player,move,club\n{rows.join("\n")}\n")
}

// Puts these rows after the demo's moves, so the first is on line 20.
pub fn add_moves(rows: Str) { write_file("moves", concat([demo_moves, rows])) }

pub fn set_balances(rows: Str) { write_file("table", table_text(rows)) }

pub fn table_text(rows: Str) -> Text { "{balances_header}{rows}\n" }

// Sample input.

pub const al_row = "2026-01-01,Al,Owls,top,no,4.150,2.000,1"
pub const als_signing = "2025-01-01,Al,sign_major,Owls"
pub const short_season = `{"first": "2020-07-23", "last": "2020-09-27"}`

// Days that the demo's balances could have, at each end of its calendar and around a winter.
pub table TableDay | date: Str    | is_opening: Bool {
  first_in_reach   | "2014-10-05" | false
  first_opening    | "2015-04-05" | true
  after_a_season   | "2025-09-29" | false
  eve_of_a_season  | "2026-03-25" | false
  opening          | "2026-03-26" | true
  last_opening     | "2027-03-25" | true
  last_in_reach    | "2027-09-27" | false
}

// Running a command.

// Runs it on all of the scene's files. For any other command line, call `run_command`.
pub fn run_on_files(command: Str, arguments: Str = "") -> CommandResult {
  balances = if read_file("table") is none { "" } else { "--balances table" }
  run_command("{command} league moves {arguments} {balances}")
}

// Each command, with what it needs to answer for Al on a day that a balance could have.
pub fn commands_on(day: Str) -> List<(Text, Text)> {
  [
    ("check", ""),
    ("roster", "--on {day}"),
    ("roster", "--on {day} --json"),
    ("player", "Al --on {day}"),
    ("player", "Al --on {day} --json"),
    ("balances", "--before {day}"),
  ]
}

// Reading its answer.

// What a run printed, which has to have exited with 0 and complained of nothing.
pub fn clean_output(result: CommandResult) -> Text {
  expect (result.exit_code, result.stderr) == (0, "")
  result.stdout
}

// The lines, with one space between their words.
pub fn squeezed_lines(output: Str) -> List<Text> {
  output.lines().map(line => line.words().list().join(" "))
}

// The squeezed line of a roster that has to have just one player.
pub fn only_roster_line(output: Str) -> Text {
  lines = squeezed_lines(output)
  expect lines.size == 2
  lines[1]
}

// That line, from a clean run of `roster`.
pub fn roster_line(on: Str) -> Text {
  only_roster_line(clean_output(run_on_files("roster", "--on {on}")))
}

// The squeezed lines of a clean run of `player`.
pub fn player_lines(name: Str, on: Str) -> List<Text> {
  squeezed_lines(clean_output(run_on_files("player", "{name} --on {on}")))
}

// Expecting a complaint.

pub fn bad_input(message: Str) -> CommandResult {
  CommandResult { exit_code: 2, stderr: "service-time: {message}\n" }
}

pub fn expect_every_command_to_stop(day: Str, message: Str) {
  for (command, arguments) in commands_on(day) {
    expect run_on_files(command, arguments) == bad_input(message)
  }
}

pub fn expect_bad_league(message: Str) {
  expect_every_command_to_stop("2020-11-01", "league: {message}")
}

pub fn expect_one_refusal(result: CommandResult, ending: Str) {
  expect (result.exit_code, result.stderr.lines().size) == (1, 1)
  expect result.stderr.ends_with("{ending}\n")
}

pub fn outside_calendar(line: Int, move: Str) -> Text {
  "moves:{line}: {move} is refused: the league's calendar doesn't reach that date\n"
}

pub fn option_warning(name: Str, line: Int) -> Text {
  "service-time: warning: table: {name} is optioned on line {line}, so he is down for the coming "
    + "season: write recalled if his option has ended\n"
}

test "damaged moves are read or refused, and never panic or hang" (position: u16, byte: u8?) {
  var damaged = copy demo_moves
  index = Int(position) % damaged.size
  if byte is some(new) { damaged[index] = new } else { damaged.truncate(index) }
  _ = tasks.isolated(limits: tasks.Limits { cpu: :total(1s), memory: 1 << 28 }, () => {
    sheet = read_moves(damaged.utf8_lossy()) catch _ { return 0 }
    league = League.from_json(demo_league.utf8_lossy())
    replay(league, sheet.moves, none, (_, _) => {}).players.size
  })
}

fn set_2020_and_2021(season_of_2020: Str) {
  set_in_league("seasons", "[{season_of_2020}, " + `{"first": "2021-04-01", "last": "2021-10-03"}]`)
}

fn scaled_season(counts_as: Str) -> Text {
  short_season.replace("}", ", \"counts_as\": {counts_as}}")
}

// The demo's league with just two seasons, of which the 67 days of 2020 count as 186.
fn with_scaled_2020(scene: fn()) {
  with_demo(() => {
    set_2020_and_2021(scaled_season("186"))
    scene()
  })
}

fn player_json(name: Str, on: Str) -> Text {
  clean_output(run_on_files("player", "{name} --on {on} --json"))
}

fn service_on(name: Str, on: Str) -> Text {
  json.decode<Report>(player_json(name, on)).service.notation()
}

fn call_up_al() {
  set_moves(["2020-07-01,Al,sign_minor,Owls", "2020-08-29,Al,promote,"])
}

test "scaled service grows day by day, and a season line has both real and scaled days"
    with scenarios {
  with_scaled_2020(() => {
    call_up_al()
    expect ["2020-08-30", "2020-09-01", "2020-09-28", "2021-04-11"].map(on => service_on("Al", on))
      == ["0.003", "0.008", "0.083", "0.093"]
    expect player_lines("Al", "2021-04-11")[4..6] == ["2020 30 0 83 -", "2021 10 0 10 -"]

    text = player_json("Al", "2021-04-11")
    expect text.contains(`"season":{"first":"2020-07-23","last":"2020-09-27","counts_as":186}`)
    expect text.contains(`"season":{"first":"2021-04-01","last":"2021-10-03"}`)
  })
}

test "time with a club is what the season's rounded total has grown by" with scenarios {
  with_scaled_2020(() => {
    set_moves([
      "2020-08-01,Bo,sign_major,Owls",
      "2020-08-03,Bo,release,",
      "2020-09-26,Bo,sign_major,Pilots",
    ])
    expect service_on("Bo", "2020-08-03") == "0.006"
    expect run_on_files("balances", "--before 2021-01-01")
      == CommandResult { stdout: table_text("2021-01-01,Bo,Pilots,top,no,0.011,0.005,3") }
  })
}

test "an option is short or not by real days, and its credit is scaled" with scenarios {
  (promoted, last_day, day_after, option_days, options_left) =
    each(("2020-09-20", "0.056", "0.111", 19, 3), ("2020-09-21", "0.053", "0.056", 20, 2))
  with_scaled_2020(() => {
    set_moves(["2020-08-19,Cy,sign_major,Owls", "2020-09-01,Cy,demote,", "{promoted},Cy,promote,"])
    expect service_on("Cy", "2020-09-27") == last_day
    expect service_on("Cy", "2020-09-28") == day_after

    cy = json.decode<Report>(player_json("Cy", "2020-09-28"))
    expect (cy.seasons[0].tally.option_days, cy.option_years_left) == (option_days, options_left)
  })
}

test "a threshold is reached on the day that his scaled service passes it" with scenarios {
  with_scaled_2020(() => {
    set_balances("2020-01-01,Di,Owls,minors,no,4.151,2.000,1")
    set_moves(["2020-09-01,Di,promote,"])
    expect player_lines("Di", "2020-09-01").has("refuse_demotion from 2020-09-09 2020-09-08")

    expect service_on("Di", "2020-09-08") == "4.170"
    expect player_lines("Di", "2020-09-08").has("demote permitted")

    expect service_on("Di", "2020-09-09") == "5.001"
    lines = player_lines("Di", "2020-09-09")
    expect lines.has("refuse_demotion since 2020-09-09 2020-09-08")
    expect lines.has("demote no: he has to consent first")
  })
}

test "waivers and consent last for real days in a scaled season" with scenarios {
  with_scaled_2020(() => {
    set_balances("2020-01-01,Di,Owls,top,no,5.000,2.000,0")
    set_moves(["2020-09-01,Di,clear_waivers,", "2020-09-01,Di,consent_demotion,"])
    expect player_lines("Di", "2020-09-07").has("demote permitted")
    expect player_lines("Di", "2020-09-08")
      .has("demote no: he has to clear waivers and consent first")
  })
}

test "a half day goes up, and a projection repeats a scaled season" with scenarios {
  (on, service) = each(("2020-07-24", "0.003"), ("2020-07-25", "0.005"))
  with_demo(() => {
    set_in_league("seasons", `[{"first": "2020-07-23", "last": "2020-09-20", "counts_as": 150}]`)
    set_moves(["2020-07-23,Ed,sign_major,Owls"])
    expect service_on("Ed", on) == service
    expect player_lines("Ed", on).has("arbitration about 2023-09-21 2023-08-18")
  })
}

test "a counts_as that's out of range, or isn't whole, stops every command" with scenarios {
  out_of_range = `"seasons[0]": counts_as must be from the season's length to 366`
  (counts_as, message) = each(
    ("0", out_of_range),
    ("66", out_of_range),
    ("367", out_of_range),
    ("186.5", `"seasons[0].counts_as": must be a whole number`),
  )
  with_demo(() => {
    set_2020_and_2021(scaled_season(counts_as))
    call_up_al()
    expect_bad_league(message)
  })
}

test "a season that counts as its own length isn't scaled" with scenarios {
  season = each(scaled_season("67"), "{short_season}")
  with_demo(() => {
    set_2020_and_2021(season)
    call_up_al()
    expect service_on("Al", "2020-09-28") == "0.030"
  })
}

test "a veteran's trade lines come in order of club name" with scenarios {
  with_scaled_2020(() => {
    set_balances("2021-01-01,Flo,Owls,top,no,11.000,11.000,0")
    set_moves(["2021-05-01,Flo,consent_trade,Pilots", "2021-05-01,Flo,consent_trade,Herons"])
    lines = player_lines("Flo", "2021-05-01")
    expect lines.last_items(2) == ["trade to Herons permitted", "trade to Pilots permitted"]

    flo = json.decode<Report>(player_json("Flo", "2021-05-01"))
    expect flo.moves.filter_map(verdict => verdict.club) == ["Herons", "Pilots"]
  })
}

// Al spends 2025 on option, and is hurt in August.
fn hurt_on_option(later_moves: [Str]) {
  set_moves([als_signing, "2025-03-20,Al,demote,", "2025-08-01,Al,injure,", later_moves.join("\n")])
}

test "a player who was hurt on option can be sent down again, up to opening day" with scenarios {
  date = each("2026-03-20", "2026-03-26")
  with_demo(() => {
    hurt_on_option(["{date},Al,demote,"])
    expect roster_line("2026-09-28").starts_with("Al Owls recalled, injured 0.000 1 ")
  })
}

test "once he's at the top level, his injury stops a demotion" with scenarios {
  moves = each("2026-03-27,Al,demote,", "2026-03-01,Al,promote,\n2026-03-20,Al,demote,")
  with_demo(() => {
    hurt_on_option([moves])
    roster = run_on_files("roster", "--on 2026-09-28")
    expect only_roster_line(roster.stdout).starts_with("Al Owls top, injured 1.000 2 ")
    expect_one_refusal(roster, "demote Al is refused: he is on the injured list")
  })
}

const hurt_bo_row = "2026-01-01,Bo,Owls,recalled,yes,1.000,1.000,0"
const bos_waivers = "2026-03-18,Bo,clear_waivers,"
const bos_demotion = "2026-03-20,Bo,demote,"

test "a recalled player who is hurt and out of options goes down through waivers" with scenarios {
  with_balances(hurt_bo_row, :whole_calendar, () => {
    expect roster_line("2026-03-20").contains(" needs waivers ")

    set_moves([bos_demotion])
    expect_one_refusal(run_on_files("check"), "he has to clear waivers first")

    set_moves([bos_waivers, bos_demotion])
    expect roster_line("2026-09-28").starts_with("Bo Owls minors, injured 1.000 ")
  })
}

test "a hurt player's balance at the top level keeps him up, waivers or not" with scenarios {
  waivers = each("", bos_waivers)
  with_balances(hurt_bo_row.replace("recalled", "top"), :whole_calendar, () => {
    set_moves([waivers, bos_demotion])
    expect_one_refusal(run_on_files("check"), "he is on the injured list")
  })
}

test "a recalled veteran who is hurt still has to consent" with scenarios {
  with_balances("2026-01-01,Bo,Owls,recalled,yes,5.000,1.000,1", :whole_calendar, () => {
    set_moves([bos_demotion])
    expect_one_refusal(run_on_files("check"), "he has to consent first")
  })
}

test "a row of empty cells isn't a move, but its line is counted" with scenarios {
  with_demo(() => {
    set_moves([als_signing, ",,,", "   ", "2025-05-01,Al,promote,"])
    expect run_on_files("check") == CommandResult {
      exit_code: 1,
      stdout: "2 moves, 1 refused\n",
      stderr: "moves:5: 2025-05-01 promote Al is refused: he is already at the top level\n",
    }
  })
}

test "a row of empty cells in the balances changes nothing" with scenarios {
  with_balances(",,,,,,,\n{al_row}\n,,,,,,,", :whole_calendar, () => {
    expect run_on_files("balances", "--before 2026-01-01")
      == CommandResult { stdout: table_text(al_row) }
  })
}

test "a row that has only a note is still bad input" with scenarios {
  with_demo(() => {
    write_file("moves", "date,player,move,club,note\n{als_signing},\n,,,,see below\n")
    expect run_on_files("check")
      == bad_input("moves: date: must be a date, such as 2026-01-02, on line 3")
  })
}

fn with_no_break_spaces(row: Str) -> Text {
  row.split(',').map(cell => "\u{a0}{cell}\u{a0}").join(",")
}

test "no-break spaces around the cells of a move are trimmed" with scenarios {
  with_demo(() => {
    set_moves([with_no_break_spaces(als_signing), "2025-05-01,Al,injure,\u{a0}"])
    expect roster_line("2025-05-02").starts_with("Al Owls top, injured 0.036 ")
  })
}

test "no-break spaces around the cells of a balance are trimmed" with scenarios {
  with_balances(
    with_no_break_spaces("2026-01-01,Al,Owls,top,no,11.000,11.000,0"),
    :whole_calendar,
    () => {
      expect roster_line("2026-05-02").starts_with("Al Owls top 11.037 ")
    },
  )
}
