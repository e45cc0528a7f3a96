// When each move is allowed, and what it does to a player. It's written from the league's
// own numbers, shares nothing with `Player.refusal` or `Player.make`, and is only for claims.
import ./balances { Balance }
import ./counts { Prior, Tally }
import ./league { Day, League, Service }
import ./moves { Kind, Name }
import ./passing_days { has_opened, has_same_start, season_of }
import ./player { Level, Player }
import ./rights { Right }

// Whether he has no club, no counts and no paperwork.
pub spec fn is_newcomer(player: Player) -> Bool {
  player.level is :unsigned
    and player.club is none
    and not player.is_injured
    and player.service_at_joining == 0
    and player.balance_date is none
    and player.counts.prior == Prior {}
    and player.counts.finished.is_empty()
    and player.counts.current == Tally {}
    and has_no_paperwork(player)
}

// Whether he stands just as this balance says, with no seasons since and no paperwork.
pub spec fn stands_at(player: Player, balance: Balance) -> Bool {
  year = player.league.days_per_year
  prior = player.counts.prior
  with_club = balance.club_service.years * year + balance.club_service.days
  player.today == balance.date.day_number()
    and player.balance_date == balance.date
    and player.level == balance.level
    and player.club == balance.club
    and player.is_injured == balance.is_injured
    and prior.service == balance.service.years * year + balance.service.days
    and prior.service == player.service_at_joining + with_club
    and prior.options_used + balance.options_left == player.league.option_years
    and player.counts.finished.is_empty()
    and player.counts.current == Tally {}
    and has_no_paperwork(player)
}

spec fn has_no_paperwork(player: Player) -> Bool {
  player.cleared_waivers_on is none
    and player.consented_to_demotion_on is none
    and player.consented_to_trade_on.is_empty()
}

// Whether the league lists its clubs, and this names another.
pub spec fn is_unlisted(league: League, club: Name?) -> Bool {
  league.clubs is some(listed) and club is some(name) and not listed.has(name)
}

pub spec fn is_allowed(player: Player, kind: Kind, club: Name?) -> Bool {
  opaque  // Most proofs only pass its answer on, and are quicker for not looking inside.

  if is_unlisted(player.league, club) { return false }

  is_signed = player.level is not :unsigned
  is_in_season = has_opened(player.league.seasons, season_of(player), player.today + 1)
  match kind {
    :sign_major | :sign_minor => not is_signed
    :promote => player.level is :minors | :optioned | :recalled
    :demote => player.level is :top | :recalled and may_go_down(player, not can_be_optioned(player))
    :outright => player.level is :top | :recalled | :optioned and may_go_down(player, true)
    :trade => is_signed and club != player.club and may_be_traded(player, club)
    :consent_trade => is_signed and club != player.club
    :injure => is_signed and not player.is_injured
    :activate => is_signed and player.is_injured
    :elect_free_agency => is_signed and holds(player, :free_agency) and not is_in_season
    :clear_waivers | :consent_demotion | :release => is_signed
  }
}

spec fn may_go_down(player: Player, is_outright: Bool) -> Bool {
  has_waivers = is_recent(player.cleared_waivers_on, player.today, player.league.waiver_days)
  has_consent = is_recent(player.consented_to_demotion_on, player.today, player.league.consent_days)
  may_refuse = holds(player, :refuse_demotion) or (is_outright and holds(player, :refuse_outright))
  (player.level is :recalled or not player.is_injured)
    and (has_waivers or not is_outright)
    and (has_consent or not may_refuse)
}

spec fn may_be_traded(player: Player, club: Name?) -> Bool {
  has_consent = club is some(name)
    and is_recent(player.consented_to_trade_on.get(name), player.today, player.league.consent_days)
  has_consent or not holds(player, :refuse_trade)
}

pub spec fn holds(player: Player, right: Right) -> Bool {
  rights = player.league.rights
  year = player.league.days_per_year
  last_winter = player.counts.prior.service + player.counts.finished.sum(tally => tally.service)
  now = last_winter + player.counts.current.service
  match right {
    :arbitration => meets(last_winter, rights.arbitration, year)
    :free_agency => meets(last_winter, rights.free_agency, year)
    :refuse_outright => meets(now, rights.refuse_outright, year)
    :refuse_demotion => meets(now, rights.refuse_demotion, year)
    :refuse_trade => meets(now, rights.refuse_trade, year)
      and meets(now - player.service_at_joining, rights.refuse_trade_with_club, year)
  }
}

pub spec fn is_recent(day: Day?, today: Int, lasts: Int) -> Bool {
  day is some(first) and today < first + lasts
}

pub spec fn meets(days: Int, threshold: Service?, days_per_year: Int) -> Bool {
  threshold is some(service) and days >= service.years * days_per_year + service.days
}

// Whether `after` is just what this move makes of `before`.
pub spec fn has_made(before: Player, kind: Kind, club: Name?, after: Player) -> Bool {
  has_same_start(before, after)
    and after.today == before.today
    and after.counts == before.counts
    and after.level == level_after(before, kind)
    and after.is_injured == is_injured_after(before, kind)
    and has_expected_club(before, kind, club, after)
    and has_expected_paperwork(before, kind, club, after)
}

spec fn level_after(player: Player, kind: Kind) -> Level {
  match kind {
    :sign_major | :promote => :top
    :demote if can_be_optioned(player) => :optioned
    :sign_minor | :demote | :outright => :minors
    :release | :elect_free_agency => :unsigned
    else => player.level
  }
}

spec fn can_be_optioned(player: Player) -> Bool {
  used = player.counts.prior.options_used + player.counts.finished.count(tally => tally.used_option)
  player.counts.current.used_option or used < player.league.option_years
}

spec fn is_injured_after(player: Player, kind: Kind) -> Bool {
  kind is :injure or (player.is_injured and kind is not :activate | :release | :elect_free_agency)
}

// His time with a club starts again when he joins a different one, and at no other time.
spec fn has_expected_club(before: Player, kind: Kind, club: Name?, after: Player) -> Bool {
  if kind is :sign_major | :sign_minor | :trade and club != before.club {
    after.club == club and after.service_at_joining == before.counts.service()
  } else {
    after.club == before.club and after.service_at_joining == before.service_at_joining
  }
}

// Paperwork gets on file by its own move alone, and is dated that day. It stays until it's spent.
spec fn has_expected_paperwork(before: Player, kind: Kind, club: Name?, after: Player) -> Bool {
  if kind is :sign_major | :sign_minor | :trade | :release | :elect_free_agency {
    return has_no_paperwork(after)
  }

  is_spent = kind is :demote | :outright
  waivers = if is_spent { none } else { before.cleared_waivers_on }
  consent = if is_spent { none } else { before.consented_to_demotion_on }
  today = some(before.today)
  after.cleared_waivers_on == (if kind is :clear_waivers { today } else { waivers })
    and after.consented_to_demotion_on == (if kind is :consent_demotion { today } else { consent })
    and every name: Name {
      is_given = kind is :consent_trade and club == name
      after.consented_to_trade_on.get(name)
        == if is_given { today } else { before.consented_to_trade_on.get(name) }
    }
}
