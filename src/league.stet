// What a league's statisticians supply: its thresholds and its calendar of seasons.
part estimates, league_json

import time { Date }
import ./moves { Name }
import ./scale { Scale }
import ./service_rules { scaled }

// A date as a count of days, which is what the arithmetic uses.
pub type Day = time.DayNumber

pub type DaysInYear = Int where 1 <= it <= 366
pub type Days = Int where it >= 1

// A season can earn a year of service, and can be as short as one day. So the most years that
// anyone could earn is the number of days in the years 0 to 9999.
pub type ServiceYears = Int where 0 <= it <= 3_652_425

pub data Service { years: ServiceYears, days: Size = 0 }

// Service is written as baseball writes it: 2.045 is 2 years and 45 days.
pub fn Service.notation(self) -> Text { "{@years}.{@days.zero_pad(3)}" }

// Both dates are days of the season. A short one may count as more days of service than it has.
pub data Season { first: Date, last: Date, counts_as: Int? = none }
  where first <= last, "a season can't end before it begins",
    time.days_between(first, last) < 366, "a season can't be longer than a year",
    counts_as is none or (counts_as is some(days) and time.days_between(first, last) < days <= 366),
    "counts_as must be from the season's length to 366"

pub fn Season.scale(self) -> Scale {
  claim every days: Int { result.earned_by(days) == scaled(days, self) }

  counts_as = @counts_as else return Scale {}
  Scale { length: u16(time.days_between(@first, @last) + 1), counts_as: u16(counts_as) }
}

pub type Calendar = List<Season>
  where it.size > 0, "needs at least one season",
    every i in 1..it.size { it[i - 1].last.day_number() < it[i].first.day_number() },
    "must be in order, and can't overlap"

// With two, there's always a club that a player could be traded to.
pub type Clubs = List<Name>
  where it.any(name => name != it[0]), "needs at least two different names"

// The service that earns each right. A league leaves out a right that it doesn't have.
pub data Thresholds {
  arbitration: Service? = none,
  free_agency: Service? = none,
  refuse_outright: Service? = none,
  refuse_demotion: Service? = none,
  refuse_trade: Service? = none,
  refuse_trade_with_club: Service = Service { years: 0 },  // the part that's with his present club
}
  where refuse_trade is not none or refuse_trade_with_club == Service { years: 0 },
    "refuse_trade_with_club needs refuse_trade, which may be 0 years"

pub data League {
  days_per_year: DaysInYear,  // the days that make a full year of service
  option_years: Size,  // how many a player has in his career
  option_days: DaysInYear,  // the days on option in one season that use an option year
  credits_short_options: Bool = false,  // whether fewer days than that count as service
  waiver_days: Days,  // how long cleared waivers last, counting the day that they clear
  consent_days: Days,  // how long a consent lasts, counting the day that it's given
  rights: Thresholds,
  seasons: Calendar,
  years_without_season: List<Int> = [],  // in any order, to show that no season was forgotten
  clubs: Clubs? = none,                  // with no list, any name is a club
}
  where rights.has_days_below(days_per_year), "a threshold's days must be fewer than days_per_year",
    // `name_wrong_year` knows this rule's message by its first word.
    first_wrong_year(seasons, years_without_season) is none,
    "years_without_season must hold just the years that the seasons skip"

fn Thresholds.has_days_below(self, limit: Int) -> Bool {
  all = [
    @arbitration,
    @free_agency,
    @refuse_outright,
    @refuse_demotion,
    @refuse_trade,
    @refuse_trade_with_club,
  ]

  all.all(threshold => threshold is none or (threshold is some(service) and service.days < limit))
}

pub fn League.has_club(self, name: Name) -> Bool {
  listed = @clubs else return true
  listed.has(name)
}

pub fn League.days_in(self, service: Service) -> Int {
  service.years * @days_per_year + service.days
}

pub fn League.service_of(self, days: Size) -> Service {
  claim result.days < @days_per_year and @days_in(result) == days

  Service { years: days / @days_per_year, days: days % @days_per_year }
}

// Whether a day that's over by the start of this one came after every listed season. Nobody can
// tell from the calendar whether such a day earned service.
pub spec fn League.has_run_out(self, day: Int) -> Bool {
  day - 1 > @seasons[@seasons.size - 1].last.day_number()
}

// Whether days can be counted up to this date. They can't once a season that the calendar doesn't
// list might be under way, since its service would be missed without a word. The next one might
// open on any day after the last that's listed.
pub fn League.covers(self, date: Date) -> Bool {
  claim if @has_run_out(date.day_number()) { not result }
  claim if @seasons[0].first <= date and not @has_run_out(date.day_number()) { result }

  if date.day_number() > @seasons[@seasons.size - 1].last.day_number() + 1 { return false }

  // A very long season overlaps the estimate before it, and what's listed comes first.
  if date >= @seasons[0].first { return true }
  not (@season_before() is some(before) and date <= before.last)
}
