import ./fixtures { date, majors }

fn signed(on: Str, kind: Kind = :sign_major, league: League = majors()) -> Player {
  var player = Player.new(Frozen.of(league), date(on))
  player.make(kind, "Owls")
  player
}

fn Player.at(edit self, on: Str, kind: Kind, club: Name? = none) {
  @advance_to(date(on))
  @make(kind, club)
}

fn Player.service_on(edit self, on: Str) -> Text {
  @advance_to(date(on))
  @league.service_of(@counts.service()).notation()
}

test "service is earned only at the top level, and only in season" {
  var player = signed("2009-12-01", :sign_minor)
  player.at("2011-09-21", :promote)
  expect player.service_on("2011-09-21") == "0.000"
  expect player.service_on("2011-09-30") == "0.009"
  expect player.service_on("2012-04-01") == "0.010"
  expect player.service_on("2015-04-03") == "3.012"
}

test "the injured list earns service at the top level, but not in the minors" {
  var star = signed("2010-04-01"), prospect = signed("2010-04-01", :sign_minor)
  star.make(:injure)
  prospect.make(:injure)
  expect star.service_on("2010-05-01") == "0.030"
  expect prospect.service_on("2010-05-01") == "0.000"
}

test "a release stops the clock, and a second club can't take a season past a full year" {
  var player = signed("2010-04-01")
  player.at("2010-05-01", :release)
  player.at("2010-05-06", :sign_major, "Bats")
  expect player.service_on("2010-05-07") == "0.031"
  expect player.service_on("2010-12-01") == "1.000"
}

test "a move has to fit where he is" {
  var player = signed("2010-04-01")
  expect player.make(:sign_minor, "Bats") fails Refusal.already_signed
  expect player.make(:promote) fails Refusal.already_up
  expect player.make(:activate) fails Refusal.not_injured
  player.make(:injure)
  expect player.make(:injure) fails Refusal.injured
  player.make(:release)
  expect player.make(:promote) fails Refusal.unsigned
}

test "time only goes forward, and stays within the calendar" {
  var player = signed("2010-04-01")
  expect player.advance_to(date("2010-03-31")) fails Refusal.out_of_order
  expect player.advance_to(date("2026-04-01")) fails Refusal.outside_calendar
  expect signed("2009-09-30") fails Refusal.outside_calendar
  expect player.service_on("2026-03-31") == "16.000"
}
