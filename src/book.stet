// A league's players, built up from its moves.
import time { Date }
import ./league { League }
import ./move_rules { has_made, is_allowed, is_newcomer }
import ./moves { Move, Name, Refusal }
import ./passing_days { has_counted_days, has_same_calendar, has_same_file, stand_alike }
import ./player { Player }

pub type Book { league: Frozen<League>, pub readonly players: Map<Name, Player> = Map() }
  claim every _, player in @players { identical(player.league, @league) }

pub fn Book.new(take league: League) -> Book { Book { league: Frozen.of(league) } }

// Whether the calendar covers this date, and none of his moves is later.
pub spec fn Book.can_reach(self, name: Str, date: Date) -> Bool {
  @league.covers(date) and not (@players.get(name) is some(was) and date.day_number() < was.today)
}

// Returns a player as he stands at the start of `date`, after any moves of that day. It fails for a
// date before his last move. Someone who has no moves is unsigned.
pub fn Book.player_on(self, name: Str, date: Date) -> Player {
  claim succeeds == @can_reach(name, date)
  claim if succeeds { result.today == date.day_number() }
  claim if succeeds and @players.get(name) is some(was) {
    has_counted_days(was, result) and has_same_file(was, result)
  }

  claim if succeeds and not @players.has(name) { is_newcomer(result) }

  var player = @players.get(name) else return Player.new(@league, date)
  player.advance_to(date)
  player
}

// Adds a move, or fails with the reason that it's refused. Each player's moves have to come in
// order of date.
pub fn Book.record(edit self, move: Move) {
  // It's accepted if the rules allow it on its day, and otherwise refused.
  claim if (old self).player_on(move.player, move.date) returns was {
    succeeds == is_allowed(was, move.kind, move.club)
  }

  claim if not (old self).can_reach(move.player, move.date) { fails }
  claim if fails { identical(self, old self) }
  claim every other: Name {
    other == move.player or identical(@players.get(other), (old @players).get(other))
  }

  // The move does just what its kind says, to the player as he stands on its day.
  claim if succeeds {
    was = (old self).player_on(move.player, move.date)
    has_made(was, move.kind, move.club, @players[move.player])
  }

  // A move, such as a trade, leaves him with just the counts that he'd have had that day without
  // it.
  claim if succeeds {
    @players[move.player].counts == (old self).player_on(move.player, move.date).counts
  }

  // On every later day, a trade has made no difference to his level or to either count.
  claim if succeeds and move.kind is :trade {
    every date: Date {
      if @player_on(move.player, date) returns traded {
        if (old self).player_on(move.player, date) returns kept { stand_alike(traded, kept) }
      }
    }
  } by {
    later_days_count_alike(old self, self, move.player)
  }

  // He never loses service that he has earned.
  claim if (old @players).get(move.player) is some(was) {
    @players[move.player].counts.service() >= was.counts.service()
  }

  var player = @player_on(move.player, move.date)
  player.make(move.kind, move.club)
  @players[move.player] = player
}

// If nothing but days has changed a player's level and counts, they're the same on any later day.
proof fn later_days_count_alike(before: Book, after: Book, name: Name) {
  require before.players.has(name), after.players.has(name)
  require has_same_calendar(before.players[name], after.players[name])
  require has_counted_days(before.players[name], after.players[name])

  claim every date: Date {
    if after.player_on(name, date) returns one {
      if before.player_on(name, date) returns other { stand_alike(one, other) }
    }
  } by {
    if after.player_on(name, date) returns one {
      if before.player_on(name, date) returns other {
        passing_days.stretches_add_up(before.players[name], after.players[name], one)
        passing_days.days_count_one_way(before.players[name], one, other)
      }
    }
  }
}

// Records the moves in order of date, and those of one day in the order given. It leaves out those
// after `through`. `on_refusal` gets the position in `moves` of each one that's refused, and can
// fail to stop the replay, which otherwise goes on without that move.
pub fn replay<E>(
  take league: League,
  moves: [Move],
  through: Date?,
  on_refusal: fn(Size, Refusal) fails E,
) -> Book {
  var positions: List<Size> = List.filled_by(moves.size, position => position)
  positions.sort_by_int(position => moves[position].date.day_number())

  var book = Book.new(league)
  for position in positions {
    move = moves[position]
    if through is some(last) and move.date > last { break }
    book.record(move) catch reason { on_refusal(position, reason) }
  }

  book
}
