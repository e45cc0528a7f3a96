// A player's official counts on one date, which stand in for his career before it.
import time { Date }
import ./league { League, Service, ServiceYears }
import ./moves { Name }
import ./player { Level }

// A player at the start of `date`, before its moves.
pub data Balance {
  date: Date,
  player: Name,
  club: Name,  // if he's unsigned, this is his last club
  level: Level,
  is_injured: Bool,
  service: Service,
  club_service: Service,  // the part that's with that club
  options_left: Size,
}

// Why a book can't start from a balance, or be carried forward to a date.
pub table BalanceFault  | message: Str {
  outside_calendar      | "the league's calendar doesn't reach that date"
  in_season             | "the date must be between seasons or an opening day"
  unknown_club          | "the league has no such club"
  too_many_days         | "the days after the point must be fewer than days_per_year"
  too_much_service      | "the service is too large to count"
  too_much_club_service | "club_service is more than service"
  too_many_options      | "options_left is more than the league allows"
  out_of_options        | "he can't be optioned with no options left"
  injured_unsigned      | "an unsigned player can't be injured"
  other_date            | "the date must be the same in every row"
  repeated_player       | "this player already has a row"
  before_balances       | "the balances are dated later"
  later_move            | "a move on or after that date is already recorded"
}

pub BalanceFault is Shown {
  fn text(self) -> Text { @message }
}

// `position` is where the balance is among those that were given.
pub data BadBalance { position: Size, fault: BalanceFault }

pub BadBalance is Shown {
  fn text(self) -> Text { "balances[{@position}]: {@fault.message}" }
}

// Says why no balance could have this date, or returns none if one could. A balance has no place
// for the days of a season that's under way.
pub fn date_fault(league: League, date: Date) -> BalanceFault? {
  claim if result is none {
    every season in league.seasons { date <= season.first or season.last < date }
  }

  if not league.covers(date) { return :outside_calendar }
  if league.seasons.any(season => season.first < date <= season.last) { :in_season } else { none }
}

// Whether it sends him down for a season that's still to open. Its writer may only have meant that
// he finished the last one on option.
pub fn Balance.is_optioned_in_winter(self, league: League) -> Bool {
  @level is :optioned and not league.seasons.any(season => season.first == @date)
}

// Says why this league can't start a player from this balance, or returns none if it can.
pub fn Balance.fault(self, league: League) -> BalanceFault? {
  if date_fault(league, @date) is some(fault) { return fault }
  if not league.has_club(@club) { return :unknown_club }
  if max(@service.days, @club_service.days) >= league.days_per_year { return :too_many_days }

  // With room for all that he could still earn, a balance that's carried forward fits as well.
  seasons_to_come = league.seasons.count(season => @date <= season.first)
  if ServiceYears.of(@service.years + seasons_to_come) is none { return :too_much_service }

  if league.days_in(@club_service) > league.days_in(@service) { return :too_much_club_service }
  if @options_left > league.option_years { return :too_many_options }
  if @level is :optioned and @options_left == 0 { return :out_of_options }
  if @level is :unsigned and @is_injured { :injured_unsigned } else { none }
}
