// The entries of a league's record, and the reasons that one can be refused.
import csv
import json { Json }
import time { Date }

// A player's or a club's name or id. Names are compared exactly.
pub type Name = Text where not it.is_blank(), "can't be blank"

// `names_club` says whether the move names the club that he would join. Paperwork only permits a
// later move.
pub table Kind      | names_club: Bool | is_paperwork: Bool {
  sign_major        | true             | false
  sign_minor        | true             | false
  promote           | false            | false
  demote            | false            | false  // on option if he has one, and otherwise outright
  outright          | false            | false  // to the minors for good, which uses no option year
  clear_waivers     | false            | true
  consent_demotion  | false            | true
  trade             | true             | false  // a waiver claim is recorded as one too
  consent_trade     | true             | true
  injure            | false            | false
  activate          | false            | false
  release           | false            | false
  elect_free_agency | false            | false
}

pub data Move { date: Date, player: Name, kind: Kind, club: Name? }
  where club is not none or not kind.names_club, "this move needs the club that he would join",
    club is none or kind.names_club, "this move takes no club"

pub table Refusal           | message: Str {
  outside_calendar          | "the league's calendar doesn't reach that date"
  before_balances           | "the balances are dated later"
  out_of_order              | "a later move of his is already recorded"
  unknown_club              | "the league has no such club"
  unsigned                  | "he isn't under contract"
  already_signed            | "he is already under contract"
  already_up                | "he is already at the top level"
  already_down              | "he is already in the minors"
  same_club                 | "he is already with that club"
  needs_waivers             | "he has to clear waivers first"
  needs_consent             | "he has to consent first"
  needs_waivers_and_consent | "he has to clear waivers and consent first"
  not_eligible              | "he hasn't earned free agency"
  in_season                 | "a season is under way"
  injured                   | "he is on the injured list"
  not_injured               | "he isn't on the injured list"
}

pub Refusal is Shown {
  fn text(self) -> Text { @message }
}

pub Move is csv.Csv { kind as "move" }
pub Kind is Json
pub Refusal is Json
