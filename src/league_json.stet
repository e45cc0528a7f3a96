// Reads a league from JSON, and finds the year to blame if its `years_without_season` is wrong.
part of league

import json { Json }

League is Json

// A field that isn't known is an error, since a misspelled right would otherwise just vanish.
pub fn League.from_json(text: Str) -> League fails json.Error {
  json.decode_strict<League>(text) catch e { fail name_wrong_year(e, text) }
}

data YearFields is Json { seasons: Calendar, years_without_season: List<Int> = [] }

// A `where` has a fixed message, so League's rule about its years can't say which one is wrong. If
// that's the error, this reads the two fields again and names the year. It leaves any other as it
// is.
fn name_wrong_year(take error: json.Error, text: Str) -> json.Error {
  if not error.reason.starts_with("years_without_season") { return error }

  YearFields { seasons, years_without_season } = json.decode<YearFields>(text)
  year = first_wrong_year(seasons, years_without_season) else panic("it was refused for one")
  reason: LogLine = if years_without_season.has(year) {
    "has {year}, which the listed seasons don't skip"
  } else {
    "lacks {year}, in which no listed season opens"
  }

  json.Error { path: "years_without_season", reason }.with_logged_path("years_without_season")
}

// Returns the earliest year that `years_without_season` lacks, or has and shouldn't.
fn first_wrong_year(seasons: Calendar, years_without_season: [Int]) -> Int? {
  var skipped = Set<Int>()
  for i in 1..seasons.size {
    for year in seasons[i - 1].first.year + 1..seasons[i].first.year { skipped.add(year) }
  }

  named = Set.of(years_without_season)
  skipped.difference(named).union(named.difference(skipped)).keys().min()
}
