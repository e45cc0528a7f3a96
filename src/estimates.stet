// Estimates the seasons that a league's calendar doesn't list, by repeating some that it does.
part of league

// Returns the season at this position. Past the end of the calendar it's an estimate: each repeated
// season opens again on the same date every year, as long and scaled alike.
pub fn League.season_or_estimate(self, position: Size) -> Season? {
  if position < @seasons.size { return @seasons[position] }

  repeated = @seasons_repeated_after()
  beyond = position - @seasons.size
  repeated[beyond % repeated.size].years_later(1 + beyond / repeated.size)
}

// The seasons that open in the calendar's last twelve months, or else just its last one.
fn League.seasons_repeated_after(self) -> [Season] {
  last = @seasons.size - 1
  year_ago = @seasons[last].last.plus_months(-12) else return @seasons[..]
  @seasons[@seasons[..last].partition_point(season => season.first <= year_ago)..]
}

// Estimates the season that came before the calendar's first.
fn League.season_before(self) -> Season? { @season_repeated_before().years_later(-1) }

// The latest season that ends in the calendar's first twelve months, or else its first one.
fn League.season_repeated_before(self) -> Season {
  year_on = @seasons[0].first.plus_months(12) else return @seasons[@seasons.size - 1]
  @seasons[@seasons[1..].partition_point(season => season.last < year_on)]
}

// The same season in another year, or none if that's outside the years 0 to 9999.
fn Season.years_later(self, years: Int) -> Season? {
  first = try @first.plus_months(12 * years)
  Season { ..self, first, last: try first.plus_days(time.days_between(@first, @last)) }
}
