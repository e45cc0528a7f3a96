import ./fixtures { balance, date, majors, signed, years }

fn Player.at(edit self, on: Str, kind: Kind, club: Name? = none) {
  @advance_to(date(on))
  @make(kind, club)
}

fn Player.service_on(edit self, on: Str) -> Text {
  @advance_to(date(on))
  @league.service_of(@counts.service()).notation()
}

test "service is earned only at the top level, and only in season" {
  var player = signed("2009-12-01", :sign_minor)
  player.at("2011-09-21", :promote)
  expect player.service_on("2011-09-21") == "0.000"
  expect player.service_on("2011-09-30") == "0.009"
  expect player.service_on("2012-04-01") == "0.010"
  expect player.service_on("2015-04-03") == "3.012"
}

test "the injured list earns service at the top level, but not in the minors" {
  var star = signed("2010-04-01"), prospect = signed("2010-04-01", :sign_minor)
  star.make(:injure)
  prospect.make(:injure)
  expect star.service_on("2010-05-01") == "0.030"
  expect prospect.service_on("2010-05-01") == "0.000"
}

test "a release stops the clock, and a second club can't take a season past a full year" {
  var player = signed("2010-04-01")
  player.at("2010-05-01", :release)
  player.at("2010-05-06", :sign_major, "Bats")
  expect player.service_on("2010-05-07") == "0.031"
  expect player.service_on("2010-12-01") == "1.000"
}

test "a move has to fit where he is" {
  var player = signed("2010-04-01")
  expect player.make(:sign_minor, "Bats") fails Refusal.already_signed
  expect player.make(:promote) fails Refusal.already_up
  expect player.make(:activate) fails Refusal.not_injured
  player.make(:injure)
  expect player.make(:injure) fails Refusal.injured
  player.make(:release)
  expect player.make(:promote) fails Refusal.unsigned
}

test "time only goes forward, and stays within the calendar" {
  var player = signed("2010-04-01")
  expect player.advance_to(date("2010-03-31")) fails Refusal.out_of_order
  expect player.advance_to(date("2025-10-02")) fails Refusal.outside_calendar
  expect signed("2009-09-30") fails Refusal.outside_calendar
  expect player.service_on("2025-10-01") == "16.000"
}

// He spends 2010 to 2012 on option.
fn out_of_options() -> Player {
  var player = signed("2010-03-01")
  for year in 2010..=2012 { player.at("{year}-03-25", :demote) }
  player.advance_to(date("2013-03-25"))
  player
}

test "several trips down in a season add up, and use one option year" {
  var player = signed("2010-04-01")
  for month in 5..=8 {
    player.at("2010-0{month}-01", :demote)
    player.at("2010-0{month}-11", :promote)
    expect player.counts.options_used() == if month == 5 { 0 } else { 1 }
  }

  expect player.service_on("2010-10-01") == "0.143"
}

test "an option ends with its season" {
  var player = signed("2010-04-01")
  player.at("2010-05-01", :demote)
  player.advance_to(date("2011-04-01"))
  expect player.level == :recalled and player.refusal(:promote) is none
  expect player.service_on("2011-04-11") == "0.040"
  expect player.level == :top and player.counts.options_used() == 1
}

test "in his last option year he still goes down freely" {
  var player = signed("2010-04-01", league: League { ..majors(), option_years: 1 })
  player.make(:demote)
  player.at("2010-06-01", :promote)
  player.at("2010-07-01", :demote)
  expect player.level == :optioned and player.counts.options_left() == 0
  expect player.at("2010-10-01", :demote) fails Refusal.needs_waivers
}

test "out of options, he goes down only through waivers, which are good once" {
  var player = out_of_options()
  expect player.make(:demote) fails Refusal.needs_waivers
  player.make(:clear_waivers)
  player.make(:demote)
  expect player.level == :minors
  player.make(:promote)
  expect player.make(:demote) fails Refusal.needs_waivers
}

test "waivers lapse" {
  var player = out_of_options()
  player.make(:clear_waivers)
  player.advance_to(date("2013-03-31"))
  expect player.refusal(:demote) is none
  expect player.at("2013-04-01", :demote) fails Refusal.needs_waivers
}

test "an outright needs waivers even with options left, and uses none of them" {
  var player = signed("2010-04-01")
  expect player.make(:outright) fails Refusal.needs_waivers
  player.make(:clear_waivers)
  player.make(:outright)
  expect player.service_on("2012-01-01") == "0.000" and player.counts.options_left() == 3
  expect player.make(each(Kind.demote, Kind.outright)) fails Refusal.already_down
}

test "an injured player can't be sent down from the top level" {
  var player = signed("2010-04-01")
  player.make(:injure)
  player.make(:clear_waivers)
  expect player.make(each(Kind.demote, Kind.outright)) fails Refusal.injured
}

test "a player who is hurt on option can go down outright only once that option has ended" {
  var player = signed("2010-04-01")
  player.make(:demote)
  player.at("2010-08-01", :injure)
  player.at("2010-09-30", :clear_waivers)
  expect player.make(:outright) fails Refusal.injured
  player.at("2010-10-01", :outright)
  expect player.level == :minors and player.is_injured
}

test "consent is needed from the day after he reaches five years, and is good once" {
  var player = signed("2010-04-01")
  player.advance_to(date("2014-09-19"))
  expect player.refusal(:demote) is none
  expect player.at("2014-09-20", :demote) fails Refusal.needs_consent
  player.make(:consent_demotion)
  player.make(:demote)
  expect player.level == :optioned
  player.make(:promote)
  expect player.make(:demote) fails Refusal.needs_consent
}

test "consent lapses" {
  var player = signed("2010-04-01")
  player.at("2016-05-01", :consent_demotion)
  player.advance_to(date("2016-05-05"))
  expect player.refusal(:demote) is none
  expect player.at("2016-05-06", :demote) fails Refusal.needs_consent
}

test "with three years he may refuse an outright, but not an option" {
  var player = signed("2010-04-01")
  expect player.at("2013-05-01", :outright) fails Refusal.needs_waivers_and_consent
  expect player.refusal(:demote) is none
  player.make(:clear_waivers)
  expect player.make(:outright) fails Refusal.needs_consent
  player.make(:consent_demotion)
  player.make(:outright)
  expect player.level == :minors
}

test "free agency waits for the end of the season" {
  var player = signed("2010-04-01")
  expect player.service_on("2015-09-30") == "6.000"
  expect player.make(:elect_free_agency) fails Refusal.not_eligible
  player.at("2015-10-01", :elect_free_agency)
  player.at("2016-01-10", :sign_major, "Bats")
  expect player.at("2016-04-01", :elect_free_agency) fails Refusal.in_season
}

test "one day short of six years means another season" {
  var player = signed("2010-04-13")
  expect player.service_on("2015-10-01") == "5.171"
  expect player.has_right(:arbitration) and not player.has_right(:free_agency)
}

test "a trade on option carries both counts, and two clubs share one option year" {
  var player = signed("2010-04-01")
  player.at("2010-05-01", :demote)
  player.advance_to(date("2010-05-16"))
  before = copy player.counts
  player.make(:trade, "Bats")
  expect player.counts == before and player.level == :optioned
  player.at("2010-05-21", :promote)
  expect player.counts.options_used() == 1
  player.at("2010-06-01", :demote)
  expect player.service_on("2010-10-01") == "0.041" and player.counts.options_used() == 1
}

test "waivers and consent don't follow him to a new club" {
  var player = signed("2010-04-01")
  player.at("2016-05-01", :clear_waivers)
  player.make(:consent_demotion)
  player.make(:trade, "Bats")
  expect player.make(:outright) fails Refusal.needs_waivers_and_consent
}

test "with ten years, five of them with his club, he goes only where he has agreed to" {
  var player = signed("2010-04-01")
  expect player.make(each(Kind.trade, Kind.consent_trade), "Owls") fails Refusal.same_club
  expect player.at("2019-09-20", :trade, "Bats") fails Refusal.needs_consent
  player.make(:consent_trade, "Cats")
  expect player.make(:trade, "Bats") fails Refusal.needs_consent
  player.make(:trade, "Cats")

  // The five years start again.
  player.advance_to(date("2024-09-19"))
  expect not player.has_right(:refuse_trade)
  player.advance_to(date("2024-09-20"))
  expect player.has_right(:refuse_trade)
}

test "signing again with the same club keeps his years with it" {
  club = each("Owls", "Bats")
  var player = signed("2010-04-01")
  player.at("2019-11-01", :elect_free_agency)
  player.at("2019-12-01", :sign_major, club)
  expect player.has_right(:refuse_trade) == (club == "Owls")
}

test "consent to a trade doesn't outlast the contract that it was given under" {
  var player = signed("2010-04-01")
  player.at("2021-05-01", :consent_trade, "Bats")
  player.make(:release)
  expect not player.has_consented_to_trade("Bats")
  player.make(:sign_major, "Owls")
  expect player.make(:trade, "Bats") fails Refusal.needs_consent
}

test "an eleven-year man has his rights from the day of his balance" {
  veteran = Balance { ..balance(), service: years(11), club_service: years(5) }
  var player = Player.from_balance(Frozen.of(majors()), veteran)
  expect player.make(:demote) fails Refusal.needs_consent
  expect player.make(:trade, "Bats") fails Refusal.needs_consent
  expect player.refusal(:elect_free_agency) is none
  expect player.service_on("2020-04-11") == "11.010"
}

test "he has just the options that his balance left him" {
  var player = Player.from_balance(Frozen.of(majors()), balance())
  player.make(:demote)
  expect player.at("2021-01-01", :demote) fails Refusal.needs_waivers_and_consent
}
