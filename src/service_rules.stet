// What a season's days earn. It's written from the league's own numbers, shares nothing with
// `Scale` or `Counts`, and is only for claims.
import ./counts { Tally }
import ./league { League, Season }

// These days, times `counts_as`, over `length`, to the nearest day and with a half going up.
pub spec fn prorated(days: Int, counts_as: Int, length: Int) -> Int {
  opaque  // Most proofs only need the same days to earn the same service.

  if length < 1 { return 0 }

  shares = days * counts_as
  shares / length + (if 2 * (shares % length) >= length { 1 } else { 0 })
}

pub spec fn scaled(days: Int, season: Season) -> Int {
  counts_as = season.counts_as else return days
  prorated(days, counts_as, season.last.day_number() - season.first.day_number() + 1)
}

// The service of a season that hasn't ended.
pub spec fn earned_so_far(tally: Tally, season: Season, league: League) -> Int {
  min(scaled(tally.top_days, season), league.days_per_year)
}

// The service of a season that has ended, when a short option joins his top days.
pub spec fn earned_in_all(tally: Tally, season: Season, league: League) -> Int {
  is_credited = league.credits_short_options and tally.option_days < league.option_days
  days = tally.top_days + (if is_credited { tally.option_days } else { 0 })
  min(scaled(days, season), league.days_per_year)
}
