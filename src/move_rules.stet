// What each move does to a player's file. It's written field by field, shares nothing with
// `Player.make`, and is only for claims.
import ./counts { Tally }
import ./moves { Kind, Name }
import ./passing_days { has_same_calendar }
import ./player { Level, Player }

// Whether he has no club, no counts and no paperwork.
pub spec fn is_newcomer(player: Player) -> Bool {
  player.level is :unsigned
    and player.club is none
    and not player.is_injured
    and player.service_at_joining == 0
    and player.counts.finished.is_empty()
    and player.counts.current == Tally {}
    and has_no_paperwork(player)
}

pub spec fn has_no_paperwork(player: Player) -> Bool {
  player.cleared_waivers_on is none
    and player.consented_to_demotion_on is none
    and player.consented_to_trade_on.is_empty()
}

// Whether `after` is just what this move makes of `before`.
pub spec fn has_made(before: Player, kind: Kind, club: Name?, after: Player) -> Bool {
  has_same_calendar(before, after)
    and after.today == before.today
    and after.counts == before.counts
    and after.level == level_after(before, kind)
    and after.is_injured == is_injured_after(before, kind)
    and has_right_club(before, kind, club, after)
    and has_right_paperwork(before, kind, club, after)
}

spec fn level_after(player: Player, kind: Kind) -> Level {
  match kind {
    :sign_major | :promote => :top
    :demote if can_be_optioned(player) => :optioned
    :sign_minor | :demote | :outright => :minors
    :release | :elect_free_agency => :unsigned
    else => player.level
  }
}

spec fn can_be_optioned(player: Player) -> Bool {
  player.counts.current.used_option
    or player.counts.finished.count(tally => tally.used_option) < player.league.option_years
}

spec fn is_injured_after(player: Player, kind: Kind) -> Bool {
  kind is :injure or (player.is_injured and kind is not :activate | :release | :elect_free_agency)
}

// His time with a club starts again when he joins a different one, and at no other time.
spec fn has_right_club(before: Player, kind: Kind, club: Name?, after: Player) -> Bool {
  if kind is :sign_major | :sign_minor | :trade and club != before.club {
    after.club == club and after.service_at_joining == before.counts.service()
  } else {
    after.club == before.club and after.service_at_joining == before.service_at_joining
  }
}

// Each paper gets on file by its own move alone, and is dated that day. It stays until it's spent.
spec fn has_right_paperwork(before: Player, kind: Kind, club: Name?, after: Player) -> Bool {
  if kind is :sign_major | :sign_minor | :trade | :release | :elect_free_agency {
    return has_no_paperwork(after)
  }

  is_spent = kind is :demote | :outright
  waivers = if is_spent { none } else { before.cleared_waivers_on }
  consent = if is_spent { none } else { before.consented_to_demotion_on }
  today = some(before.today)
  after.cleared_waivers_on == (if kind is :clear_waivers { today } else { waivers })
    and after.consented_to_demotion_on == (if kind is :consent_demotion { today } else { consent })
    and every name: Name {
      is_given = kind is :consent_trade and club == name
      after.consented_to_trade_on.get(name)
        == if is_given { today } else { before.consented_to_trade_on.get(name) }
    }
}
