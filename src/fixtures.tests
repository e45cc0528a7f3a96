// What the tests of several modules share.
import time { Date }
import ./balances { Balance }
import ./league { League, Season, Service, Thresholds }
import ./moves { Kind, Move, Name }
import ./player { Player }

pub fn date(text: Str) -> Date { Date.parse(text) else panic("a test's date is valid") }

pub fn years(count: Int) -> Service { Service { years: count } }

// Major League Baseball's thresholds, with seasons of 183 days from April 1 to September 30, in
// 2010 to 2025.
pub fn majors() -> League {
  League {
    days_per_year: 172,
    option_years: 3,
    option_days: 20,
    credits_short_options: true,
    waiver_days: 7,
    consent_days: 5,
    rights: Thresholds {
      arbitration: years(3),
      free_agency: years(6),
      refuse_outright: years(3),
      refuse_demotion: years(5),
      refuse_trade: years(10),
      refuse_trade_with_club: years(5),
    },
    seasons: List.filled_by(16, i => {
      Season { first: date("{2010 + i}-04-01"), last: date("{2010 + i}-09-30") }
    }),
  }
}

// What a generated calendar's league has to give as its `years_without_season`.
pub fn unplayed_years(seasons: [Season]) -> List<Int> {
  first = seasons[0].first.year
  List
    .filled_by(seasons[seasons.size - 1].first.year - first, i => first + i)
    .filter(year => not seasons.any(season => season.first.year == year))
}

pub fn signed(on: Str, kind: Kind = :sign_major, league: League = majors()) -> Player {
  var player = Player.new(Frozen.of(league), date(on))
  player.make(kind, "Owls")
  player
}

pub fn move(on: Str, player: Str, kind: Kind, club: Name? = none) -> Move {
  Move { date: date(on), player, kind, club }
}

// Al is 22 days short of five years, and has one option left.
pub fn balance() -> Balance {
  Balance {
    date: date("2020-01-01"),
    player: "Al",
    club: "Owls",
    level: :top,
    is_injured: false,
    service: Service { years: 4, days: 150 },
    club_service: years(2),
    options_left: 1,
  }
}
