// Reports as text for people to read.
import printf
import unicode
import ./milestones { Milestone }
import ./report { Report, SeasonLine, Verdict }

// One line for each player.
pub fn roster_text(reports: [Report]) -> Text {
  header: List<Text> = [
    "Player", "Club", "Level", "Service", "Options left", "Demotion", "Free agency",
  ]
  rows = reports.map(report => roster_row(report))
  unicode.format_table([header] + rows, [:left, :left, :left, :right, :right])
}

fn roster_row(report: Report) -> List<Text> {
  free_agency = report.rights.first_where(milestone => milestone.right is :free_agency)
  [
    report.player,
    report.club else "-",
    level_text(report),
    report.service.notation(),
    "{report.option_years_left}",
    demotion_text(report),
    if free_agency is some(milestone) { milestone_text(milestone) } else { "-" },
  ]
}

fn level_text(report: Report) -> Text {
  if report.is_injured { "{report.level.name}, injured" } else { report.level.name }
}

fn demotion_text(report: Report) -> Text {
  verdict = report.moves.first_where(each => each.move is :demote)
    else panic("every report judges a demotion")
  reason = verdict.refusal else return "permitted"
  if reason is :unsigned | :already_down { "-" } else { reason.name.replace("_", " ") }
}

fn milestone_text(milestone: Milestone) -> Text {
  dates = milestone.dates else return if milestone.is_held { "held" } else { "-" }
  if milestone.is_held { return "since {dates.begins}" }
  if dates.is_estimate { "about {dates.begins}" } else { "from {dates.begins}" }
}

// All that's known of one player.
pub fn player_text(report: Report) -> Text {
  club = if report.club is some(name) { "{name}, " } else { "" }
  heading = "{report.player} on {report.date}: {club}{level_text(report)}"
  summary = "{printf.replace_control_chars(heading)}\nService {report.service.notation()}. "
    + "Option years: {report.option_years_used} used, {report.option_years_left} left.\n"

  summary
    + balance_text(report)
    + section(
      ["Season", "Top days", "Option days", "Service days", "Option year"],
      season_rows(report.seasons),
    )
    + section(
      ["Right", "Has it", "Service reached"],
      report.rights.map(milestone => right_row(milestone)),
    )
    + section(["Move", "Today"], report.moves.map(verdict => verdict_row(verdict)))
}

fn balance_text(report: Report) -> Text {
  balance = report.balance else return ""
  "Balance on {balance.date}: service {balance.service.notation()}, "
    + "option years used {balance.option_years_used}.\n"
}

fn section(header: List<Text>, rows: List<List<Text>>) -> Text {
  if rows.is_empty() { "" } else { "\n" + unicode.format_table([header] + rows, []) }
}

fn season_rows(lines: [SeasonLine]) -> List<List<Text>> {
  repeats_year = Set.of(lines.map(line => line.season.first.year)).size < lines.size
  lines.map(line => season_row(line, shows_first_day: repeats_year))
}

fn season_row(line: SeasonLine, shows_first_day: Bool) -> List<Text> {
  tally = line.tally
  [
    if shows_first_day { "{line.season.first}" } else { "{line.season.first.year}" },
    "{tally.top_days}",
    "{tally.option_days}",
    "{tally.service}",
    if tally.used_option { "used" } else { "-" },
  ]
}

fn right_row(milestone: Milestone) -> List<Text> {
  [
    milestone.right.name,
    milestone_text(milestone),
    if milestone.dates is some(dates) { "{dates.reached}" } else { "-" },
  ]
}

fn verdict_row(verdict: Verdict) -> List<Text> {
  [
    if verdict.club is some(club) { "{verdict.move.name} to {club}" } else { verdict.move.name },
    if verdict.refusal is some(reason) { "no: {reason.message}" } else { "permitted" },
  ]
}
