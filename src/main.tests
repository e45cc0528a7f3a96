// The helpers that run the real main on a simulated machine. The tests that use them are in
// command_tests/, with a file for each subject, and in leftovers.tests.
import server/scenarios { CommandResult, read_file, run_command, write_file }

// Setting the scene. Its files are named league, moves and, if it has balances, table.

pub const demo_league: [u8] = embed "../demo/league.json"
pub const demo_moves: [u8] = embed "../demo/moves.csv"
pub const balances_header = "date,player,club,level,injured,service,club_service,options_left\n"

// The demo's league and moves, with no balances.
pub fn with_demo(scene: fn()) {
  scenarios.run(main, autostart: false, () => {
    write_file("league", demo_league)
    write_file("moves", demo_moves)
    scene()
  })
}

pub type DemoCalendar = whole_calendar | calendar_from_2026

// The demo's league, with these rows as its balances and no moves.
pub fn with_balances(rows: Str, calendar: DemoCalendar, scene: fn()) {
  with_demo(() => {
    if calendar is :calendar_from_2026 { keep_seasons_from_2026() }
    set_moves([])
    set_balances(rows)
    scene()
  })
}

// Sets one field of the league's file to this JSON.
pub fn set_in_league(field: Str, value: Str) {
  var league = json.parse(read_file("league") else panic("with_demo wrote it")).tree()
  _ = league.put(field, json.parse(value).tree())
  write_file("league", league.json())
}

pub fn keep_seasons_from_2026() {
  set_in_league(
    "seasons",
    `[{"first": "2026-03-26", "last": "2026-09-27"}, {"first": "2027-03-25", "last": "2027-09-26"}]`,
  )
}

pub fn set_moves(rows: [Str]) {
  write_file("moves", "date,player,move,club\n{rows.join("\n")}\n")
}

// Puts these rows after the demo's moves, so the first is on line 20.
pub fn add_moves(rows: Str) { write_file("moves", concat([demo_moves, rows])) }

pub fn set_balances(rows: Str) { write_file("table", table_text(rows)) }

pub fn table_text(rows: Str) -> Text { "{balances_header}{rows}\n" }

// Sample input.

pub const al_row = "2026-01-01,Al,Owls,top,no,4.150,2.000,1"
pub const als_signing = "2025-01-01,Al,sign_major,Owls"
pub const short_season = `{"first": "2020-07-23", "last": "2020-09-27"}`

// Days that the demo's balances could have, at each end of its calendar and around a winter.
pub table TableDay | date: Str    | is_opening: Bool {
  first_in_reach   | "2014-10-05" | false
  first_opening    | "2015-04-05" | true
  after_a_season   | "2025-09-29" | false
  eve_of_a_season  | "2026-03-25" | false
  opening          | "2026-03-26" | true
  last_opening     | "2027-03-25" | true
  last_in_reach    | "2027-09-27" | false
}

// Running a command.

// Runs it on all of the scene's files. For any other command line, call `run_command`.
pub fn run_on_files(command: Str, arguments: Str = "") -> CommandResult {
  balances = if read_file("table") is none { "" } else { "--balances table" }
  run_command("{command} league moves {arguments} {balances}")
}

// Each command, with what it needs to answer for Al on a day that a balance could have.
pub fn commands_on(day: Str) -> List<(Text, Text)> {
  [
    ("check", ""),
    ("roster", "--on {day}"),
    ("roster", "--on {day} --json"),
    ("player", "Al --on {day}"),
    ("player", "Al --on {day} --json"),
    ("balances", "--before {day}"),
  ]
}

// Reading its answer.

// What a run printed, which has to have exited with 0 and complained of nothing.
pub fn clean_output(result: CommandResult) -> Text {
  expect (result.exit_code, result.stderr) == (0, "")
  result.stdout
}

// The lines, with one space between their words.
pub fn squeezed_lines(output: Str) -> List<Text> {
  output.lines().map(line => line.words().list().join(" "))
}

// The squeezed line of a roster that has to have just one player.
pub fn only_roster_line(output: Str) -> Text {
  lines = squeezed_lines(output)
  expect lines.size == 2
  lines[1]
}

// That line, from a clean run of `roster`.
pub fn roster_line(on: Str) -> Text {
  only_roster_line(clean_output(run_on_files("roster", "--on {on}")))
}

// The squeezed lines of a clean run of `player`.
pub fn player_lines(name: Str, on: Str) -> List<Text> {
  squeezed_lines(clean_output(run_on_files("player", "{name} --on {on}")))
}

// The output of a clean run of `player --json`.
pub fn player_json(name: Str, on: Str) -> Text {
  clean_output(run_on_files("player", "{name} --on {on} --json"))
}

// Expecting a complaint.

pub fn bad_input(message: Str) -> CommandResult {
  CommandResult { exit_code: 2, stderr: "service-time: {message}\n" }
}

pub fn expect_every_command_to_stop(day: Str, message: Str) {
  for (command, arguments) in commands_on(day) {
    expect run_on_files(command, arguments) == bad_input(message)
  }
}

pub fn expect_bad_league(message: Str) {
  expect_every_command_to_stop("2020-11-01", "league: {message}")
}

pub fn expect_one_refusal(result: CommandResult, ending: Str) {
  expect (result.exit_code, result.stderr.lines().size) == (1, 1)
  expect result.stderr.ends_with("{ending}\n")
}

pub fn outside_calendar(line: Int, move: Str) -> Text {
  "moves:{line}: {move} is refused: the league's calendar doesn't reach that date\n"
}

pub fn option_warning(name: Str, line: Int) -> Text {
  "service-time: warning: table: {name} is optioned on line {line}, so he is down for the coming "
    + "season: write recalled if his option has ended\n"
}
