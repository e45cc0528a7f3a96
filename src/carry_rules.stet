// Why carrying a player forward loses nothing: the one who starts from his balance is alike to him,
// and neither days nor moves can tell them apart. This is only for claims.
import ./balances { Balance }
import ./league { Day }
import ./move_rules { has_made, holds, is_recent, stands_at }
import ./moves { Kind, Name }
import ./passing_days { differ_only_by_days, has_counted_days, has_opened, season_of }
import ./player { Player }
import ./rights { Right }

// Whether they differ only in how their finished seasons are stored, and in lapsed paperwork.
pub spec fn are_alike(one: Player, other: Player) -> Bool {
  identical(one.league, other.league)
    and one.today == other.today
    and one.level == other.level
    and one.club == other.club
    and one.is_injured == other.is_injured
    and one.service_at_joining == other.service_at_joining
    and one.counts.current == other.counts.current
    and one.counts.finished_service == other.counts.finished_service
    and one.counts.options_used() == other.counts.options_used()
    and have_like_paperwork(one, other)
}

spec fn have_like_paperwork(one: Player, other: Player) -> Bool {
  today = one.today
  lasts = one.league.consent_days
  are_same_or_lapsed(
    one.cleared_waivers_on, other.cleared_waivers_on, today, one.league.waiver_days,
  )
    and are_same_or_lapsed(
      one.consented_to_demotion_on, other.consented_to_demotion_on, today, lasts,
    )
    and every club: Name {
      are_same_or_lapsed(
        one.consented_to_trade_on.get(club),
        other.consented_to_trade_on.get(club),
        today,
        lasts,
      )
    }
}

spec fn are_same_or_lapsed(one: Day?, other: Day?, today: Int, lasts: Int) -> Bool {
  one == other or not (is_recent(one, today, lasts) or is_recent(other, today, lasts))
}

// Whether this balance gives him as he stands.
pub spec fn is_balance_of(balance: Balance, player: Player) -> Bool {
  year = player.league.days_per_year
  service = player.counts.finished_service + player.counts.current.service
  with_club = service - player.service_at_joining
  balance.date.day_number() == player.today
    and balance.club == player.club
    and balance.level == player.level
    and balance.is_injured == player.is_injured
    and balance.service.years * year + balance.service.days == service
    and balance.club_service.years * year + balance.club_service.days == with_club
    and balance.options_left + player.counts.options_used() == player.league.option_years
}

pub proof fn a_balance_starts_him_alike(player: Player, balance: Balance, restarted: Player) {
  require not has_opened(player.league.seasons, season_of(player), player.today)
  require not player.has_good_paperwork()
  require identical(restarted.league, player.league)
  require is_balance_of(balance, player), stands_at(restarted, balance)

  claim are_alike(player, restarted)
}

pub proof fn alike_players_are_judged_alike(one: Player, other: Player, kind: Kind, club: Name?) {
  require are_alike(one, other)

  claim every right: Right { holds(one, right) == holds(other, right) }
  claim one.refusal(kind, club) == other.refusal(kind, club) by { cases kind }

  a_day_has_one_season(one, other)
}

pub proof fn a_move_keeps_them_alike(
  one: Player,
  other: Player,
  kind: Kind,
  club: Name?,
  one_after: Player,
  other_after: Player,
) {
  require are_alike(one, other)
  require has_made(one, kind, club, one_after), has_made(other, kind, club, other_after)

  claim are_alike(one_after, other_after)
}

pub proof fn days_keep_them_alike(
  one: Player,
  other: Player,
  one_later: Player,
  other_later: Player,
) {
  require are_alike(one, other), one_later.today == other_later.today
  require has_counted_days(one, one_later), differ_only_by_days(one, one_later)
  require has_counted_days(other, other_later), differ_only_by_days(other, other_later)

  claim are_alike(one_later, other_later)

  a_day_has_one_season(one, other)
  a_day_has_one_season(one_later, other_later)
  days_only_add_seasons(one, one_later)
  days_only_add_seasons(other, other_later)
  prove one_later.counts.finished[one.counts.finished.size..]
    == other_later.counts.finished[other.counts.finished.size..]
  prove one_later.counts.current == other_later.counts.current
  prove one_later.counts.finished_service == other_later.counts.finished_service
  prove one_later.counts.options_used() == other_later.counts.options_used()
}

proof fn days_only_add_seasons(player: Player, later: Player) {
  require has_counted_days(player, later), differ_only_by_days(player, later)

  claim player.counts.finished.size <= later.counts.finished.size
  claim later.counts.finished
    == player.counts.finished + later.counts.finished[player.counts.finished.size..]

  passing_days.seasons_are_in_order(player.league.seasons)
  prove season_of(player) <= season_of(later)
  prove later.counts.finished[..player.counts.finished.size] == player.counts.finished
}

proof fn a_day_has_one_season(one: Player, other: Player) {
  require identical(one.league, other.league), one.today == other.today

  claim season_of(one) == season_of(other)

  passing_days.seasons_are_in_order(one.league.seasons)
}
