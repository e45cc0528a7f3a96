// The rights that service earns.
import json { Json }
import ./league { League, Service }

// A right that `waits_for_winter` begins when the season in which it was earned has ended.
pub table Right   | waits_for_winter: Bool {
  arbitration     | true
  free_agency     | true
  refuse_outright | false
  refuse_demotion | false
  refuse_trade    | false
}

pub Right is Json

// Returns none if the league doesn't have this right.
pub fn Right.threshold(self, league: League) -> Service? {
  match self {
    :arbitration => league.rights.arbitration
    :free_agency => league.rights.free_agency
    :refuse_outright => league.rights.refuse_outright
    :refuse_demotion => league.rights.refuse_demotion
    :refuse_trade => league.rights.refuse_trade
  }
}
