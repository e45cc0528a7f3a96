// One player's career: where he is, how the days count for him, and which moves he allows.
//
// A move takes effect at the start of its day, so a day counts by where its last move left him.
import time { Date }
import ./balances { Balance, BalanceFault }
import ./carry_rules
import ./counts { Counts, Prior, Tally }
import ./league { Day, League, Season }
import ./move_rules { has_made, holds, is_allowed, is_newcomer, is_recent, is_unlisted, meets }
import ./moves { Kind, Name, Refusal }
import ./passing_days { differ_only_by_days, has_counted_days, has_opened, has_same_start }
import ./rights { Right }
import ./service_rules { earned_in_all, earned_so_far }

pub type Level =
  | unsigned
  | minors    // on a minor league contract, or sent there outright
  | optioned  // in the minors on option
  | recalled  // his option ended with its season, and he's at the top level from opening day
  | top

pub type Player {
  pub readonly league: Frozen<League>,
  pub readonly today: Day,                  // the days before this one have been counted
  pub readonly first_season: Size,          // where his first tally's season is in the calendar
  pub readonly balance_date: Date? = none,  // if he started from a balance
  pub readonly counts: Counts,
  pub readonly level: Level = :unsigned,
  pub readonly club: Name? = none,            // while he's unsigned, this is his last club
  pub readonly service_at_joining: Size = 0,  // what he had earned before he came to that club
  pub readonly is_injured: Bool = false,
  pub readonly cleared_waivers_on: Day? = none,
  pub readonly consented_to_demotion_on: Day? = none,
  pub readonly consented_to_trade_on: Map<Name, Day> = Map(),  // by the club that he'd go to
}
  // His counts go by the league's numbers, and have one tally for each season of its calendar.
  claim @counts.limits.days_per_year == @league.days_per_year
  claim @counts.limits.option_years == @league.option_years
  claim @counts.limits.option_days == @league.option_days
  claim @counts.limits.credits_short_options == @league.credits_short_options
  claim is_next_to_end(@league.seasons, @first_season + @counts.finished.size, @today)
  // Each season has earned just what its days come to, by its own length and `counts_as`.
  claim every index, tally in @counts.finished {
    tally.service == earned_in_all(tally, @league.seasons[@first_season + index], @league)
  }
  claim if @league.seasons.get(@first_season + @counts.finished.size) is some(season) {
    @counts.current.service == earned_so_far(@counts.current, season, @league)
  }
  // No day that's past the calendar is ever taken for one without service.
  claim not @league.has_run_out(@today)
  // Nothing counts for a season before it opens, and once it has, nobody is waiting for it.
  claim if has_opened(@league.seasons, @first_season + @counts.finished.size, @today) {
    @level is not :recalled
  } else {
    @counts.current == Tally {}
  }
  claim @service_at_joining <= @counts.service()
  // He never belongs to a club that the league doesn't have, or has agreed to go to one.
  claim not is_unlisted(@league, @club)
  claim every club, _ in @consented_to_trade_on { not is_unlisted(@league, club) }
  // Nobody is kept down on option without an option year to pay for it.
  claim if @level is :optioned { @counts.has_option() }
  claim every method { @counts.service() >= (old @counts).service() }
  claim every method {
    @balance_date == old @balance_date and @counts.prior == old @counts.prior
  }
  claim every method { is_fair_demotion(old self, @level) }
  claim every method { is_fair_transfer(old self, @club) }
  // No paperwork is dated in the future, outlasts his contract, or is left over from a demotion.
  claim (@cleared_waivers_on else @today) <= @today
  claim (@consented_to_demotion_on else @today) <= @today
  claim every _, day in @consented_to_trade_on { day <= @today }
  claim if @level is :unsigned {
    @cleared_waivers_on is none
      and @consented_to_demotion_on is none
      and @consented_to_trade_on.is_empty()
  }
  claim every method {
    if is_sent_down(old @level, @level) {
      @cleared_waivers_on is none and @consented_to_demotion_on is none
    }
  }

// Whether the seasons before this position are just those that ended before today.
spec fn is_next_to_end(seasons: [Season], position: Int, today: Int) -> Bool {
  0 <= position <= seasons.size
    and (position == 0 or seasons[position - 1].last.day_number() < today)
    and (position == seasons.size or today <= seasons[position].last.day_number())
}

spec fn is_sent_down(from: Level, to: Level) -> Bool {
  from is :top | :recalled | :optioned and to is :optioned | :minors and from != to
}

// What the record has to show for a player to end up at this level. It's written from the league's
// own numbers, and shares nothing with `refusal`.
spec fn is_fair_demotion(player: Player, level: Level) -> Bool {
  league = player.league
  has_waivers = is_recent(player.cleared_waivers_on, player.today, league.waiver_days)
  has_consent = is_recent(player.consented_to_demotion_on, player.today, league.consent_days)
  service = player.counts.service()
  may_refuse = meets(service, league.rights.refuse_demotion, league.days_per_year)
    or (level is :minors and meets(service, league.rights.refuse_outright, league.days_per_year))

  not is_sent_down(player.level, level)
    or ((level is :optioned or has_waivers) and (has_consent or not may_refuse))
}

// What the record has to show for a player who is under contract to end up with this club.
spec fn is_fair_transfer(player: Player, club: Name?) -> Bool {
  league = player.league
  service = player.counts.service()
  with_club = service - player.service_at_joining
  may_refuse = meets(service, league.rights.refuse_trade, league.days_per_year)
    and meets(with_club, league.rights.refuse_trade_with_club, league.days_per_year)
  has_consent = club is some(name)
    and is_recent(player.consented_to_trade_on.get(name), player.today, league.consent_days)

  player.level is :unsigned or club == player.club or has_consent or not may_refuse
}

// A player with no record yet.
pub fn Player.new(take league: Frozen<League>, date: Date) -> Player fails Refusal {
  claim succeeds == league.covers(date)
  claim if succeeds { is_newcomer(result) and result.today == date.day_number() }

  if not league.covers(date) { fail Refusal.outside_calendar }

  today = date.day_number()
  first_season =
    league.seasons.find_where(season => today <= season.last.day_number()) else league.seasons.size
  Player { counts: Counts.new(league), league, today, first_season }
}

// A player who has earned this balance's counts in finished seasons.
pub fn Player.from_balance(take league: Frozen<League>, balance: Balance) -> Player
    fails BalanceFault {
  claim succeeds == (balance.fault(league) is none)
  claim if succeeds {
    move_rules.stands_at(result, balance) and identical(result.league, league)
  }

  if balance.fault(league) is some(fault) { fail fault }

  service = league.days_in(balance.service)
  prior = Prior { service, options_used: league.option_years - balance.options_left }
  newcomer = Player.new(league, balance.date) catch _ { panic("the calendar covers a balance") }
  Player {
    ..newcomer,
    balance_date: balance.date,
    counts: Counts.new(league, prior),
    level: balance.level,
    club: balance.club,
    service_at_joining: service - league.days_in(balance.club_service),
    is_injured: balance.is_injured,
  }
}

// His balance as he stands, on a day that's between seasons or an opening day.
internal fn Player.balance(self, name: Name) -> Balance {
  claim result.player == name and carry_rules.is_balance_of(result, self)

  Balance {
    date: Date.from_day_number(@today),
    player: name,
    club: @club else panic("everyone in a book has a balance or has signed"),
    level: @level,
    is_injured: @is_injured,
    service: @league.service_of(@counts.service()),
    club_service: @league.service_of(@counts.service() - @service_at_joining),
    options_left: @counts.options_left(),
  }
}

// The position in the calendar of the season that's under way or comes next.
pub fn Player.season_position(self) -> Size { @first_season + @counts.finished.size }

// Counts the days up to the start of `date`.
pub fn Player.advance_to(edit self, date: Date) fails Refusal {
  claim if succeeds { @today == date.day_number() } else { identical(self, old self) }
  claim fails == (not (old @league).covers(date) or date.day_number() < old @today)

  // Each day of a season counts by his level, and no other day counts.
  claim has_counted_days(old self, self) and differ_only_by_days(old self, self)

  day = date.day_number()
  if not @league.covers(date) { fail Refusal.outside_calendar }
  if day < @today { fail Refusal.out_of_order }

  while @today < day {
    invariant @level == old @level or @level is :recalled | :top
    invariant @club == old @club
    invariant has_counted_days(old self, self) and differ_only_by_days(old self, self)

    spec before = self
    @advance_within_season(day)
    proof passing_days.stretches_add_up(old self, before, self)
  }
}

// Counts the days up to `day`, but stops once a season has ended.
fn Player.advance_within_season(edit self, day: Day) {
  proved require @today < day and not @league.has_run_out(day)

  claim old @today < @today <= day
  claim @level == old @level or @level is :recalled | :top
  claim has_counted_days(old self, self) and differ_only_by_days(old self, self)

  proof passing_days.seasons_are_in_order(@league.seasons)
  season = @league.seasons.get(@season_position()) else {
    @today = day
    return
  }

  first = max(@today, season.first.day_number())
  last = min(day - 1, season.last.day_number())
  if first <= last {
    if @level is :recalled { @level = :top }
    if @level is :top { @counts.add_top_days(first, last, season.scale()) }
    if @level is :optioned { @counts.add_option_days(last - first + 1) }
  }

  if last == season.last.day_number() {
    @counts.finish_season(last, season.scale())
    if @level is :optioned { @level = :recalled }
  }

  @today = last + 1
}

pub fn Player.has_cleared_waivers(self) -> Bool {
  @cleared_waivers_on is some(day) and @today - day < @league.waiver_days
}

pub fn Player.has_consented_to_demotion(self) -> Bool {
  @consented_to_demotion_on is some(day) and @today - day < @league.consent_days
}

pub fn Player.has_consented_to_trade(self, club: Str) -> Bool {
  @consented_to_trade_on.get(club) is some(day) and @today - day < @league.consent_days
}

pub fn Player.has_good_paperwork(self) -> Bool {
  @has_cleared_waivers()
    or @has_consented_to_demotion()
    or @consented_to_trade_on.any((club, _) => @has_consented_to_trade(club))
}

// The career service, in days, that earns him this right, or none if the league doesn't have it.
pub fn Player.service_needed(self, right: Right) -> Int? {
  in_all = @league.days_in(try right.threshold(@league))
  with_club = @league.days_in(@league.rights.refuse_trade_with_club)
  if right is not :refuse_trade or with_club == 0 { return in_all }
  max(in_all, @service_at_joining + with_club)
}

pub fn Player.has_right(self, right: Right) -> Bool {
  claim result == holds(self, right)

  service = if right.waits_for_winter { @counts.finished_service } else { @counts.service() }
  @service_needed(right) is some(needed) and service >= needed
}

fn Player.is_in_season(self) -> Bool {
  @league.seasons.get(@season_position()) is some(season) and season.first.day_number() <= @today
}

fn Player.demotion_refusal(self, is_outright: Bool) -> Refusal? {
  // A recalled player isn't up yet, and refusing would give him service from opening day.
  if @is_injured and @level is not :recalled { return :injured }

  may_refuse = @has_right(:refuse_demotion) or (is_outright and @has_right(:refuse_outright))
  missing_paperwork(
    lacks_waivers: is_outright and not @has_cleared_waivers(),
    lacks_consent: may_refuse and not @has_consented_to_demotion(),
  )
}

table missing_paperwork(lacks_waivers: Bool, lacks_consent: Bool) -> Refusal? {
  true  | true  => :needs_waivers_and_consent
  true  | false => :needs_waivers
  false | true  => :needs_consent
  false | false => none
}

fn Player.trade_refusal(self, club: Name?) -> Refusal? {
  if club == @club { return :same_club }

  has_consent = club is some(name) and @has_consented_to_trade(name)
  if @has_right(:refuse_trade) and not has_consent { :needs_consent } else { none }
}

// Says why this move can't be made today, or returns none if it can. With no `club`, a move that
// names one is judged for a club of the league's that his record has nothing to do with.
pub fn Player.refusal(self, kind: Kind, club: Name? = none) -> Refusal? {
  claim (result is none) == is_allowed(self, kind, club)

  if club is some(name) and not @league.has_club(name) { return :unknown_club }
  if @level is :unsigned {
    return if kind is :sign_major | :sign_minor { none } else { :unsigned }
  }

  match kind {
    :sign_major | :sign_minor => :already_signed
    :promote => if @level is :top { :already_up } else { none }
    :demote => if @level is :minors | :optioned {
      :already_down
    } else {
      @demotion_refusal(is_outright: not @counts.has_option())
    }
    :outright => if @level is :minors {
      :already_down
    } else {
      @demotion_refusal(is_outright: true)
    }
    :trade => @trade_refusal(club)
    :consent_trade => if club == @club { :same_club } else { none }
    :injure => if @is_injured { :injured } else { none }
    :activate => if @is_injured { none } else { :not_injured }
    :elect_free_agency => {
      if not @has_right(:free_agency) { return :not_eligible }
      if @is_in_season() { :in_season } else { none }
    }
    :clear_waivers | :consent_demotion | :release => none
  }
}

// Compares a demotion or an outright of two players who differ only in that one is hurt.
pub proof fn an_injury_gains_nobody_anything(hurt: Player, healthy: Player, kind: Kind) {
  require kind is :demote | :outright
  require not healthy.is_injured, identical(hurt, Player { ..healthy, is_injured: true })

  // His club can't send him down unless it could if he were healthy.
  claim if hurt.refusal(kind) is none { healthy.refusal(kind) is none }

  // It doesn't bring up a player who is only waiting for opening day.
  claim if hurt.level is :recalled { hurt.refusal(kind) == healthy.refusal(kind) }
}

// Makes a move today. `club` is the one that he would join, for a move that names one.
pub fn Player.make(edit self, kind: Kind, club: Name? = none) fails Refusal {
  require kind.names_club == (club is not none)

  claim fails == ((old self).refusal(kind, club) is not none)
  claim succeeds == is_allowed(old self, kind, club)
  claim if fails { identical(self, old self) }

  // Only the passing of days changes his counts.
  claim @counts == old @counts and @today == old @today and has_same_start(old self, self)
  claim if kind is :trade { @level == old @level }
  claim if succeeds { has_made(old self, kind, club, self) }

  if @refusal(kind, club) is some(reason) { fail reason }

  match kind {
    :sign_major | :sign_minor => {
      @join(club)
      @level = if kind is :sign_major { :top } else { :minors }
    }
    :promote => @level = :top
    :demote | :outright => {
      @level = if kind is :demote and @counts.has_option() { :optioned } else { :minors }
      @spend_demotion_paperwork()
    }
    :clear_waivers => @cleared_waivers_on = @today
    :consent_demotion => @consented_to_demotion_on = @today
    :trade => @join(club)
    :consent_trade => {
      @consented_to_trade_on[club else panic("this move names a club")] = @today
    }
    :injure => @is_injured = true
    :activate => @is_injured = false
    :release | :elect_free_agency => {
      @void_paperwork()
      @level = :unsigned
      @is_injured = false
    }
  }
}

// His time with a club runs on if he signs with it again, with no other club in between.
fn Player.join(edit self, club: Name?) {
  proved require is_fair_transfer(self, club) and not is_unlisted(@league, club)

  if club != @club { @service_at_joining = @counts.service() }
  @club = club
  @void_paperwork()
}

// Paperwork is good only for the club that obtained it.
fn Player.void_paperwork(edit self) {
  @consented_to_trade_on.clear()
  @spend_demotion_paperwork()
}

// Waivers and consent to a demotion are good for only one. Consent to a trade outlasts it.
fn Player.spend_demotion_paperwork(edit self) {
  @cleared_waivers_on = none
  @consented_to_demotion_on = none
}
