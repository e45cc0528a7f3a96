// A player's two counts, service time and option years, season by season. Nothing outside this
// module can change them, except by counting days.
import ./league { Day, DaysInYear, League }
import ./scale { Scale }

// The league's numbers that the counts depend on.
pub data Limits {
  days_per_year: DaysInYear,
  option_years: Size,
  option_days: DaysInYear,
  credits_short_options: Bool,
}

// One season of a career.
pub data Tally {
  top_days: Size = 0,  // on the top-level roster or its injured list
  option_days: Size = 0,
  service: Size = 0,  // the only one that's scaled
  used_option: Bool = false,
}

// What a balance says of the seasons before those that are tallied.
pub data Prior { service: Size = 0, options_used: Size = 0 }

// Service that was earned a day at a time from `first` to `last`, or all at once if they're the
// same day. A career has many of these and each move copies them, so their fields are narrow.
data Credit {
  first: i32,
  last: i32,
  scale: Scale,
  season_days: u16,     // the season's days that earn service, up to the end of `last`
  season_service: u16,  // what they earned
  total: Int,           // the career's service by then
}

pub type Counts {
  pub readonly limits: Limits,
  pub readonly prior: Prior,
  pub readonly finished: List<Tally> = [],
  pub readonly current: Tally = Tally {},  // between seasons, this is the coming one
  pub readonly finished_service: Size,
  finished_options: Size,
  credits: List<Credit> = [],
}
  // No season earns more than a full year. What each does earn is claimed of Player, who has the
  // calendar.
  claim @current.service <= @limits.days_per_year
  claim @current.used_option == (@current.option_days >= @limits.option_days)
  claim every tally in @finished { is_settled(tally, @limits) }
  claim @finished_service == @prior.service + @finished.sum(tally => tally.service)
  // Each season uses one option year or none, and he never uses more than he has.
  claim @finished_options == @prior.options_used + @finished.count(tally => tally.used_option)
  claim @finished_options + (if @current.used_option { 1 } else { 0 }) <= @limits.option_years
  // Nothing that was counted is taken back.
  claim every method { @service() >= (old self).service() }
  claim every method { @options_used() >= (old self).options_used() }
  claim every method { @limits == old @limits and @prior == old @prior }

spec fn is_settled(tally: Tally, limits: Limits) -> Bool {
  tally.used_option == (tally.option_days >= limits.option_days)
    and tally.service <= limits.days_per_year
}

pub fn Counts.new(league: League, prior: Prior = Prior {}) -> Counts {
  require prior.options_used <= league.option_years

  Counts {
    limits: Limits {
      days_per_year: league.days_per_year,
      option_years: league.option_years,
      option_days: league.option_days,
      credits_short_options: league.credits_short_options,
    },
    prior,
    finished_service: prior.service,
    finished_options: prior.options_used,
  }
}

// His career's service, in days.
pub fn Counts.service(self) -> Size { @finished_service + @current.service }

pub fn Counts.options_used(self) -> Size {
  @finished_options + (if @current.used_option { 1 } else { 0 })
}

pub fn Counts.options_left(self) -> Size { @limits.option_years - @options_used() }

// An option year that's in use lasts for the whole season, even if it was his last.
pub fn Counts.has_option(self) -> Bool { @current.used_option or @options_left() > 0 }

// Whether the current season has earned what its top days come to by this scale.
spec fn Counts.goes_by(self, scale: Scale) -> Bool {
  @current.service == min(scale.earned_by(@current.top_days), @limits.days_per_year)
}

// Counts the days from `first` to `last`, which are all in the current season, as spent at the top
// level. `scale` is that season's.
pub fn Counts.add_top_days(edit self, first: Day, last: Day, scale: Scale = Scale {}) {
  require first <= last

  claim @current.top_days == old @current.top_days + last - first + 1
  claim if (old self).goes_by(scale) { @goes_by(scale) }
  claim @current.option_days == old @current.option_days and @finished == old @finished

  days = last - first + 1
  @earn(days, first, last, scale)
  @current.top_days += days
}

// Credits the service that `more` days earn on top of the season's top days. It's the season's
// total that's rounded, so it makes no difference how its days are split up.
fn Counts.earn(edit self, more: Size, first: Day, last: Day, scale: Scale) {
  days = @current.top_days + more
  gain = scale.service_for(days) - scale.service_for(@current.top_days)
  earned = min(gain, @limits.days_per_year - @current.service)
  @current.service += earned
  if earned > 0 {
    @credits.push(Credit {
      first: i32(first),
      last: i32(last),
      scale,
      season_days: u16(days),
      season_service: u16(@current.service),
      total: @finished_service + @current.service,
    })
  }
}

pub fn Counts.add_option_days(edit self, days: Size) {
  proved require @has_option()

  claim @current.option_days == old @current.option_days + days
  claim @current.top_days == old @current.top_days
  claim @has_option() and @service() == (old self).service() and @finished == old @finished

  @current.option_days += days
  @current.used_option = @current.option_days >= @limits.option_days
}

// Ends the current season on its last day. Only now is it known whether his time on option was too
// short to use an option year, in which case the league may credit it as service.
pub fn Counts.finish_season(edit self, last: Day, scale: Scale = Scale {}) {
  claim @finished.size == (old @finished).size + 1 and @current == Tally {}
  claim @options_used() == (old self).options_used()

  // The season's days are filed as they were counted, and earlier seasons are left alone.
  claim @finished[..(old @finished).size] == old @finished
  claim @finished[@finished.size - 1].top_days == old @current.top_days
  claim @finished[@finished.size - 1].option_days == old @current.option_days

  // A short option joins his top days before they're scaled.
  claim if (old self).goes_by(scale) {
    tally = @finished[@finished.size - 1]
    is_credited = @limits.credits_short_options and tally.option_days < @limits.option_days
    days = tally.top_days + (if is_credited { tally.option_days } else { 0 })
    tally.service == min(scale.earned_by(days), @limits.days_per_year)
  }

  if @limits.credits_short_options and not @current.used_option {
    @earn(@current.option_days, last, last, scale)
  }

  @finished_service += @current.service
  if @current.used_option { @finished_options += 1 }
  @finished.push(@current)
  @current = Tally {}
}

// Returns the first day that brought his service to `days` or past it, or none if he hasn't that
// many, or already had them in his balance.
pub fn Counts.reached_on(self, days: Int) -> Day? {
  require days >= 1

  if days <= @prior.service { return none }

  credit = try @credits.first_where(each => each.total >= days)
  needed_in_season = days - (credit.total - credit.season_service)
  spare_days = credit.season_days - credit.scale.days_to_earn(needed_in_season)
  max(Int(credit.first), credit.last - spare_days)
}
