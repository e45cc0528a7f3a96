// When a player gained each right, or will gain it if he's at the top level from today on.
import time { Date }
import ./counts { Counts }
import ./league { Day }
import ./player { Player }
import ./rights { Right }

pub data Dates {
  reached: Date,      // the day whose service meets the threshold
  begins: Date,       // the first day that he has the right
  is_estimate: Bool,  // the season isn't in the calendar yet
}

// A right that he holds has no dates if it takes no service, or his balance already met it. One
// that he doesn't hold has none if he is unsigned, or couldn't gain it by the year 9999.
pub data Milestone { right: Right, is_held: Bool, dates: Dates? }

// Returns one milestone for each right that the league has.
pub fn milestones(player: Player) -> List<Milestone> {
  claim every milestone in result { milestone.is_held == player.has_right(milestone.right) }

  Right.all.filter_map(right => {
    needed = try player.service_needed(right)
    is_held = player.has_right(right)
    has_dates = needed > player.counts.prior.service and (is_held or player.level is not :unsigned)
    Milestone { right, is_held, dates: if has_dates { dates(player, right, needed) } else { none } }
  })
}

fn dates(player: Player, right: Right, needed: Int) -> Dates? {
  day = try (player.counts.reached_on(needed) else project(player, needed))
  reached = Date.from_day_number(day)

  var position = player.first_season
  while (try player.league.season_or_estimate(position)).last < reached { position += 1 }
  season = try player.league.season_or_estimate(position)

  last_day_without = if right.waits_for_winter { season.last } else { reached }
  Dates {
    reached,
    begins: try last_day_without.plus_days(1),
    is_estimate: position >= player.league.seasons.size,
  }
}

// Plays out his coming seasons at the top level, and returns the day that his service reaches
// `needed`.
fn project(player: Player, needed: Int) -> Day? {
  var counts: Counts = copy player.counts, position = player.season_position()
  var next_day: Int = player.today
  while counts.service() < needed {
    season = try player.league.season_or_estimate(position)
    first = max(next_day, season.first.day_number())
    last = season.last.day_number()

    // A leap day can make two estimates overlap, and leave a one-day season no day of its own.
    if first <= last { counts.add_top_days(first, last, season.scale()) }
    counts.finish_season(last, season.scale())
    next_day = last + 1
    position += 1
  }

  counts.reached_on(needed)
}
