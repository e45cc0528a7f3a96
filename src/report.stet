// All that's known of one player on one day, as plain data.
import json { Json }
import time { Date }
import ./book { Book }
import ./counts { Tally }
import ./league { League, Season, Service }
import ./milestones { Milestone, milestones }
import ./move_rules { holds, is_allowed, is_unlisted }
import ./moves { Kind, Move, Name, Refusal }
import ./player { Level, Player }

pub data SeasonLine { season: Season, tally: Tally }

// The counts that he started from. His season lines have only what came after.
pub data BalanceLine { date: Date, service: Service, option_years_used: Size }

// A move that has no `refusal` is permitted. With no `club`, that goes for any new club that has no
// line of its own, out of those that the league has.
pub data Verdict { move: Kind, club: Name?, refusal: Refusal? }

pub data Report {
  player: Name,
  date: Date,
  club: Name?,
  level: Level,
  is_injured: Bool,
  service: Service,
  option_years_used: Size,
  option_years_left: Size,
  balance: BalanceLine? = none,
  seasons: List<SeasonLine>,  // only those with days at the top level or on option
  rights: List<Milestone>,
  moves: List<Verdict>,  // those for single clubs come last, in order of name
}

pub Report is Json

// Reports on a player at the start of `date`, after any moves of that day.
pub fn report(book: Book, name: Name, date: Date) -> Report {
  claim succeeds == book.can_reach(name, date)
  claim if book.has_run_out(date) { fails }
  claim if succeeds { shows_counts(result, book.player_on(name, date)) }
  claim if succeeds { shows_balance(result.balance, book.player_on(name, date)) }
  claim if succeeds {
    every milestone in result.rights {
      milestone.is_held == holds(book.player_on(name, date), milestone.right)
    }
  }

  // He never has less service than his balance gave him, or uses more option years than it left.
  claim if succeeds and result.balance is some(given) {
    year = book.league.days_per_year
    used_since = result.seasons.count(line => line.tally.used_option)
    result.service.years * year + result.service.days
        >= given.service.years * year + given.service.days
      and used_since <= book.league.option_years - given.option_years_used
  }

  // A move that's shown as permitted is one that `Book.record` accepts that day.
  claim if succeeds {
    every verdict in result.moves {
      every move: Move {
        if permits(book.player_on(name, date).league, result, verdict, move) {
          is_allowed(book.player_on(name, date), move.kind, move.club)
        }
      }
    }
  }

  // Every move but paperwork has a line, and no line refuses a move that's allowed.
  claim if succeeds {
    every move: Kind {
      move.is_paperwork or result.moves.any(verdict => verdict.move == move)
    }
  }

  claim if succeeds {
    every verdict in result.moves {
      verdict.refusal is none
        or not is_allowed(book.player_on(name, date), verdict.move, verdict.club)
    }
  }

  // No line is about a club that the league doesn't have.
  claim if succeeds {
    every verdict in result.moves {
      not is_unlisted(book.player_on(name, date).league, verdict.club)
    }
  }

  player = book.player_on(name, date)
  Report {
    player: name,
    date,
    club: if player.level is :unsigned { none } else { player.club },
    level: player.level,
    is_injured: player.is_injured,
    service: player.league.service_of(player.counts.service()),
    option_years_used: player.counts.options_used(),
    option_years_left: player.counts.options_left(),
    balance: balance_line(player),
    seasons: season_lines(player),
    rights: milestones(player),
    moves: verdicts(player),
  }
}

spec fn shows_counts(report: Report, player: Player) -> Bool {
  year = player.league.days_per_year
  prior = player.counts.prior
  tallies = player.counts.finished + [player.counts.current]
  report.level == player.level
    and report.service.days < year
    and report.service.years * year + report.service.days
      == prior.service + tallies.sum(tally => tally.service)
    and report.option_years_used == prior.options_used + tallies.count(tally => tally.used_option)
    and report.option_years_used + report.option_years_left == player.league.option_years
}

spec fn shows_balance(line: BalanceLine?, player: Player) -> Bool {
  given = line else return player.balance_date is none
  prior = player.counts.prior
  given.date == player.balance_date
    and given.service.years * player.league.days_per_year + given.service.days == prior.service
    and given.option_years_used == prior.options_used
}

// Whether this line of a report tells its reader that he may make the move.
spec fn permits(league: League, report: Report, verdict: Verdict, move: Move) -> Bool {
  is_new_club =
    move.club is none or (move.club != report.club and not is_unlisted(league, move.club))
  verdict.refusal is none
    and verdict.move == move.kind
    and (if verdict.club is none { is_new_club } else { move.club == verdict.club })
}

fn balance_line(player: Player) -> BalanceLine? {
  BalanceLine {
    date: try player.balance_date,
    service: player.league.service_of(player.counts.prior.service),
    option_years_used: player.counts.prior.options_used,
  }
}

fn season_lines(player: Player) -> List<SeasonLine> {
  claim result.count(line => line.tally.used_option)
    == player.counts.options_used() - player.counts.prior.options_used

  var lines = List<SeasonLine>()
  tallies = player.counts.finished + [player.counts.current]
  for index, tally in tallies {
    invariant lines.count(line => line.tally.used_option)
      == tallies[..index].count(each => each.used_option)

    if tally == Tally {} { continue }
    lines.push(SeasonLine { season: player.league.seasons[player.first_season + index], tally })
  }

  lines
}

fn verdicts(player: Player) -> List<Verdict> {
  // Each verdict is the one that the move itself would get.
  claim every verdict in result {
    verdict.refusal == player.refusal(verdict.move, verdict.club)
  }

  claim every verdict in result { not is_unlisted(player.league, verdict.club) }

  // No move but paperwork is left out.
  claim every move: Kind {
    move.is_paperwork or result.any(verdict => verdict.move == move)
  }

  var all = List<Verdict>()
  for move in Kind.all {
    if not move.is_paperwork {
      all.push(Verdict { move, club: none, refusal: player.refusal(move) })
    }
  }

  if player.refusal(:trade) is :needs_consent {
    for club in player.consented_to_trade_on.keys().sorted() {
      refusal = player.refusal(:trade, club)
      if refusal is none { all.push(Verdict { move: :trade, club, refusal }) }
    }
  }

  all
}
