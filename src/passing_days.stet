// What the passing of days does to a player who makes no move. It's written season by season from
// the calendar, shares nothing with `Player.advance_to`, and is only for claims.
import ./counts { Tally }
import ./league { Calendar, Season }
import ./player { Level, Player }

// Whether `later` has just the level and the days that `player` should have by then.
pub spec fn has_counted_days(player: Player, later: Player) -> Bool {
  later.today >= player.today
    and later.level == level_on(player, later.today)
    and every position, season in player.league.seasons {
      days = days_of(season, player.today, later.today)
      level = level_during(player, position)
      was = tally_of(player, position)
      now = tally_of(later, position)
      now.top_days == was.top_days + (if level is :top { days } else { 0 })
        and now.option_days == was.option_days + (if level is :optioned { days } else { 0 })
    }
}

// How many of the days from `from` up to the start of `to` are in this season.
spec fn days_of(season: Season, from: Int, to: Int) -> Int {
  max(min(to, season.last.day_number() + 1) - max(from, season.first.day_number()), 0)
}

// Where he spends what's left of the season at this position in the calendar.
spec fn level_during(player: Player, position: Int) -> Level {
  has_option_ended = player.level is :optioned and position > season_of(player)
  if has_option_ended or player.level is :recalled { :top } else { player.level }
}

// Where he is at the start of a day.
spec fn level_on(player: Player, day: Int) -> Level {
  seasons = player.league.seasons
  position = season_of(player)
  match player.level {
    :optioned if has_closed(seasons, position, day) => if has_opened(seasons, position + 1, day) {
      :top
    } else {
      :recalled
    }
    :recalled if has_opened(seasons, position, day) => :top
    else => player.level
  }
}

// Whether the season's first day is over by the start of `day`.
pub spec fn has_opened(seasons: [Season], position: Int, day: Int) -> Bool {
  0 <= position < seasons.size and seasons[position].first.day_number() < day
}

spec fn has_closed(seasons: [Season], position: Int, day: Int) -> Bool {
  0 <= position < seasons.size and seasons[position].last.day_number() < day
}

// The position of the season that's under way or comes next.
pub spec fn season_of(player: Player) -> Int { player.first_season + player.counts.finished.size }

// His tally for the season at this position in the calendar.
spec fn tally_of(player: Player, position: Int) -> Tally {
  if position == season_of(player) { return player.counts.current }
  player.counts.finished.get(position - player.first_season) else Tally {}
}

// Whether they're counted from the same season of one league, and from the same balance or none.
pub spec fn has_same_start(one: Player, other: Player) -> Bool {
  identical(one.league, other.league)
    and one.first_season == other.first_season
    and one.balance_date == other.balance_date
    and one.counts.prior == other.counts.prior
}

// Whether they differ in nothing but what the passing of days changes.
pub spec fn differ_only_by_days(player: Player, later: Player) -> Bool {
  has_same_start(player, later)
    and later.club == player.club
    and later.service_at_joining == player.service_at_joining
    and later.is_injured == player.is_injured
    and later.cleared_waivers_on == player.cleared_waivers_on
    and later.consented_to_demotion_on == player.consented_to_demotion_on
    and identical(later.consented_to_trade_on, player.consented_to_trade_on)
}

// Counting days in two stretches is counting them in one.
pub proof fn stretches_add_up(start: Player, middle: Player, end: Player) {
  require has_same_start(start, middle)
  require has_counted_days(start, middle), has_counted_days(middle, end)

  claim has_counted_days(start, end)

  seasons_are_in_order(start.league.seasons)
  prove season_of(start) <= season_of(middle)
  prove end.level == level_on(start, end.today) by { cases start.level }
  prove every position in season_of(middle)..start.league.seasons.size {
    level_during(middle, position) == level_during(start, position)
  }
}

// Whether they're at the same level, and every season has counted alike for them.
pub spec fn stand_alike(one: Player, other: Player) -> Bool {
  one.level == other.level
    and one.counts.finished == other.counts.finished
    and one.counts.current == other.counts.current
    and one.counts.service() == other.counts.service()
    and one.counts.options_used() == other.counts.options_used()
}

// The days leave no choice: two ways of counting them up to the same day agree.
pub proof fn days_count_one_way(player: Player, one: Player, other: Player) {
  require has_counted_days(player, one), has_counted_days(player, other), one.today == other.today
  require has_same_start(player, one), has_same_start(player, other)

  claim stand_alike(one, other)

  seasons_are_in_order(player.league.seasons)
}

pub proof fn seasons_are_in_order(seasons: Calendar) {
  claim every later in 0..seasons.size {
    every earlier in 0..later {
      seasons[earlier].last.day_number() < seasons[later].first.day_number()
    }
  }
}
