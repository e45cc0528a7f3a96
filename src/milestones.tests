import random
import ./balances { Balance }
import ./fixtures { balance, date, majors, signed, unplayed_years, years }
import ./league { League, Season, Service, Thresholds }

fn milestone(player: Player, right: Right) -> Milestone {
  milestones(player).first_where(each => each.right == right) else panic("the league has it")
}

fn listed(reached: Str, begins: Str) -> Dates {
  Dates { reached: date(reached), begins: date(begins), is_estimate: false }
}

test "a rookie's dates are projected, and stay the same once he has reached them" {
  var player = signed("2010-04-01")
  for is_held in [false, true] {
    expect milestone(player, :free_agency)
      == Milestone { right: :free_agency, is_held, dates: listed("2015-09-19", "2015-10-01") }
    expect milestone(player, :refuse_demotion).dates == listed("2014-09-19", "2014-09-20")
    player.advance_to(date("2020-01-01"))
  }
}

test "twelve days in the minors put off free agency by a year" {
  expect milestone(signed("2010-04-12"), :free_agency).dates?.begins == date("2015-10-01")
  expect milestone(signed("2010-04-13"), :free_agency).dates == listed("2016-04-01", "2016-10-01")
}

test "a short option doesn't put it off, but a long one does" {
  var player = signed("2010-04-01")
  player.make(:demote)
  player.advance_to(date("2010-04-20"))
  expect milestone(player, :free_agency).dates?.begins == date("2015-10-01")
  player.advance_to(date("2010-04-21"))
  expect milestone(player, :free_agency).dates?.begins == date("2016-10-01")
}

test "a date past the calendar is marked as an estimate" {
  expect milestone(signed("2025-04-01"), :arbitration).dates
    == Dates { reached: date("2027-09-19"), begins: date("2027-10-01"), is_estimate: true }
}

test "an unsigned player keeps his past dates, and has no projections" {
  var player = signed("2010-04-01")
  player.advance_to(date("2014-01-01"))
  player.make(:release)
  expect milestone(player, :arbitration).dates == listed("2012-09-19", "2012-10-01")
  expect milestone(player, :free_agency).dates is none
}

test "a right may take no service, take more than the calendar has, or not exist" {
  rights = Thresholds { refuse_outright: years(0), free_agency: years(9999) }
  expect milestones(signed("2010-04-01", league: League { ..majors(), rights })) == [
    Milestone { right: :free_agency, is_held: false, dates: none },
    Milestone { right: :refuse_outright, is_held: true, dates: none },
  ]
}

test "a trade doesn't move the date of a veto that takes no years with the club" {
  league = League { ..majors(), rights: Thresholds { refuse_trade: years(1) } }
  var player = signed("2010-04-01", :sign_major, league)
  player.advance_to(date("2013-01-01"))
  player.make(:consent_trade, "Bats")
  player.make(:trade, "Bats")
  expect milestone(player, :refuse_trade).dates == listed("2010-09-19", "2010-09-20")
}

test "a right that his balance meets has no dates, unless he has to earn it again" {
  veteran = Balance { ..balance(), service: years(10), club_service: years(5) }
  var player = Player.from_balance(Frozen.of(majors()), veteran)
  player.advance_to(date("2021-01-01"))
  expect milestones(player).all(each => each.is_held and each.dates is none)

  player.make(:consent_trade, "Bats")
  player.make(:trade, "Bats")
  player.advance_to(date("2025-10-01"))
  expect milestone(player, :refuse_trade).dates == listed("2025-09-19", "2025-09-20")
}

test "the longest season can be repeated, though its estimates overlap" {
  seasons = [Season { first: date("2024-01-01"), last: date("2024-12-31") }]
  player = signed("2024-01-01", league: League { ..majors(), seasons, days_per_year: 366 })
  expect milestone(player, :arbitration).dates?.reached == date("2027-01-02")
}

test "a day that two estimates share is counted once" {
  seasons = [
    Season { first: date("2024-02-28"), last: date("2024-02-29") },
    Season { first: date("2024-03-01"), last: date("2024-03-01") },
  ]
  player = signed("2024-01-01", league: League { ..majors(), seasons, days_per_year: 2 })
  expect milestone(player, :arbitration).dates?.reached == date("2026-02-28")
}

// The model's seasons are a few days long, so this tries seasons of up to a whole year.
test "a player who stays up gains each right on the day that was projected" (
  seed: u32,
  is_scaled: Bool,
) {
  var rng = random.new(seed), seasons = List<Season>(), day = 19_000
  for _ in 0..12 {
    last = day + (if rng.below(4) == 0 { 365 } else { 120 + rng.below(246) })
    counts_as = if is_scaled { 366 - rng.below(366 - (last - day)) } else { none }
    seasons.push(Season {
      first: Date.from_day_number(day),
      last: Date.from_day_number(last),
      counts_as,
    })

    day = last + 1 + rng.below(200)
  }

  days_per_year = 100 + rng.below(267)
  threshold = Service { years: 2, days: rng.below(days_per_year) }
  rights = Thresholds { free_agency: threshold, refuse_demotion: threshold }
  years_without_season = unplayed_years(seasons)
  league = League { ..majors(), days_per_year, rights, seasons, years_without_season }

  // He's first sent down, for a stay that may be short enough to be credited.
  var player = signed("{seasons[0].first}", :sign_major, league)
  player.advance_to(Date.from_day_number(player.today + rng.below(150)))
  player.make(:demote)
  player.advance_to(Date.from_day_number(player.today + rng.below(40)))

  right = each(Right.free_agency, Right.refuse_demotion)
  projected = milestone(player, right).dates else panic("twelve seasons are enough")
  if player.level is not :top { player.make(:promote) }
  player.advance_to(Date.from_day_number(projected.begins.day_number() - 1))
  expect not player.has_right(right)
  player.advance_to(projected.begins)
  expect milestone(player, right) == Milestone { right, is_held: true, dates: projected }
}
