import random
import ./fixtures { date, majors, signed }
import ./milestones { Milestone, milestones }

const one_season = `{"first": "2024-04-01", "last": "2024-09-30"}`

// `more` is any other fields, each after a comma.
fn league_json(rights: Str, seasons: Str, more: Str = "") -> Text {
  `{"days_per_year": 172, "option_years": 3, "option_days": 20, "waiver_days": 7, `
    + "\"consent_days\": 5, \"rights\": \{{rights}}, \"seasons\": [{seasons}]{more}}"
}

fn season_json(first: Str, last: Str) -> Text { "\{\"first\": \"{first}\", \"last\": \"{last}\"}" }

fn problem(rights: Str, seasons: Str, more: Str = "") -> Text {
  _ = League.from_json(league_json(rights, seasons, more)) catch e { return "{e}" }
  "none"
}

test "a league is read, and may leave out rights" {
  league = League.from_json(league_json(`"arbitration": {"years": 2, "days": 118}`, one_season))
  expect league.rights.arbitration.map(service => league.days_in(service)) == 462
  expect league.rights.free_agency is none
}

test "a league that makes no sense is refused" {
  expect problem(`"free_agent": {"years": 6}`, one_season).contains("free_agent")
  expect problem(`"arbitration": {"years": 2, "days": 172}`, one_season).contains("fewer than")
  expect problem("", "").contains("at least one season")
  expect problem("", "{one_season}, {one_season}").contains("can't overlap")
  expect problem("", `{"first": "2024-04-01", "last": "2024-03-31"}`).contains("before it begins")
  expect problem("", `{"first": "2024-04-01", "last": "2025-04-02"}`).contains("than a year")
}

fn short_season(counts_as: Str) -> Text {
  `{"first": "2020-07-23", "last": "2020-09-27", "counts_as": ` + counts_as + "}"
}

fn short_league(counts_as: Str) -> League {
  League.from_json(league_json("", short_season(counts_as)))
}

test "a season may count as any whole number of days from its length to 366" {
  counts_as = u16(each(67, 186, 366))
  expect short_league("{counts_as}").seasons[0].scale() == Scale { length: 67, counts_as }
  expect short_league("null").seasons[0].scale() == Scale {}
}

test "a season can't count as any other number" {
  for number in ["-186", "0", "66", "367", "9223372036854775807"] {
    expect problem("", short_season(number)).contains("from the season's length to 366")
  }

  for number in ["186.5", "186.0", `"186"`] {
    expect problem("", short_season(number)).starts_with(`"seasons[0].counts_as": must be`)
  }

  expect problem("", short_season("99999999999999999999")).ends_with("is out of range")
}

test "an estimated season is scaled like the one that it repeats" {
  expect short_league("186").season_or_estimate(3)
    == Season { first: date("2023-07-23"), last: date("2023-09-27"), counts_as: 186 }
}

expect majors().service_of(171).notation() == "0.171"
expect majors().service_of(172).notation() == "1.000"
expect majors().service_of(389).notation() == "2.045"

test "seasons past the calendar repeat its last one, until the year 9999" {
  expect majors().season_or_estimate(17)
    == Season { first: date("2027-04-01"), last: date("2027-09-30") }
  expect majors().season_or_estimate(7989) is not none
  expect majors().season_or_estimate(7990) is none
}

test "a season that opens a little earlier each year is still the only one of its year" {
  seasons = [
    Season { first: date("2025-03-27"), last: date("2025-09-28") },
    Season { first: date("2026-03-26"), last: date("2026-09-27") },
  ]
  league = League { ..majors(), seasons }
  expect league.season_or_estimate(2)?.first == date("2027-03-26")
  expect league.covers(date("2024-09-29")) and league.covers(date("2026-09-28"))
}

test "the calendar covers the winter before it and the day after it, and no more" {
  expect not majors().covers(date("2009-09-30"))
  expect majors().covers(date("2009-10-01"))
  expect majors().covers(date("2025-10-01"))
  expect not majors().covers(date("2025-10-02"))
  expect not majors().covers(date("2026-04-01"))
}

test "a calendar may end on the last day that there is" {
  seasons = [Season { first: date("9999-12-01"), last: date("9999-12-31") }]
  expect League { ..majors(), seasons }.covers(date("9999-12-31"))
}

test "service can pass 9,999 years in a league of very short seasons" {
  expect League { ..majors(), days_per_year: 1 }.service_of(10_000).notation() == "10000.000"
}

test "a league is read just when it names the years that it skipped" (seed: u32) {
  var rng = random.new(seed), seasons = List<Text>(), skipped = List<Int>()
  last_year = 2010 + rng.below(8)
  for year in 2010..=last_year {
    if 2010 < year < last_year and rng.below(2) == 0 {
      skipped.push(year)
      continue
    }

    // A year may have two seasons, and the second may end in the next year.
    if rng.below(2) == 0 { seasons.push(season_json("{year}-04-01", "{year}-06-30")) }
    last = if rng.below(2) == 0 { "{year}-12-31" } else { "{year + 1}-01-20" }
    seasons.push(season_json("{year}-10-15", last))
  }

  // A mistake leaves out a year that was skipped, or puts in one that wasn't.
  mistakes = List.filled_by(rng.below(3), _ => 2008 + rng.below(12))
  var named = skipped.filter(year => not mistakes.has(year))
  named += mistakes.filter(year => not skipped.has(year))
  rng.shuffle(edit named)

  field = if named.is_empty() { "" } else { ", \"years_without_season\": {json.encode(named)}" }
  found = problem("", seasons.join(", "), field)
  match mistakes.min() {
    some(year) => expect found.contains("{if skipped.has(year) { "lacks" } else { "has" }} {year},")
    none => expect found == "none"
  }
}

test "a skipped year may be named twice, but the field has to be spelled right" {
  seasons = "{season_json("2022-04-01", "2022-09-30")}, {one_season}"
  expect problem("", seasons, `, "years_without_season": [2023, 2023]`) == "none"
  expect problem("", seasons, `, "years_without_season": [20230, 2023]`).contains("has 20230,")
  expect problem("", seasons, `, "years_without_seasons": [2023]`).contains("isn't allowed")
}

const threshold_names: List<Text> = [
  "arbitration", "free_agency", "refuse_outright", "refuse_demotion", "refuse_trade",
  "refuse_trade_with_club",
]

// Returns none if a league with these thresholds is refused.
fn rookie_milestones(rights: [Text]) -> List<Milestone>? {
  league = League.from_json(league_json(rights.join(", "), one_season)) catch _ { return none }
  milestones(signed("2024-04-01", :sign_major, league))
}

test "no threshold of a league that's read is ignored" (seed: u32) {
  var rng = random.new(seed)
  for name in threshold_names {
    others = threshold_names.filter(other => other != name and rng.below(2) == 0)
    rights = others.map(other => "\"{other}\": \{\"years\": 0}")
    at_zero = rookie_milestones(rights + ["\"{name}\": \{\"years\": 0}"])
    expect at_zero is not none

    for service in [`{"years": 0, "days": 1}`, `{"years": 5}`] {
      raised = rookie_milestones(rights + ["\"{name}\": {service}"])
      expect raised != at_zero
      expect (raised is none)
        == (name == "refuse_trade_with_club" and not others.has("refuse_trade"))
    }
  }
}
