// A league's players, built up from their balances and its moves.
import time { Date }
import ./balances { BadBalance, Balance }
import ./league { League }
import ./move_rules { has_made, is_allowed, is_newcomer, stands_at }
import ./moves { Move, Name, Refusal }
import ./passing_days { differ_only_by_days, has_counted_days, has_same_start, stand_alike }
import ./player { Player }

pub type Book {
  pub readonly league: Frozen<League>,
  pub readonly balances_date: Date? = none,   // if it started from any balances
  pub readonly last_move_date: Date? = none,  // the latest that any accepted move has
  pub readonly players: Map<Name, Player> = Map(),
}
  claim every _, player in @players { identical(player.league, @league) }

pub fn Book.new(take league: League) -> Book {
  claim result.players.is_empty() and result.goes_by(old league) and result.balances_date is none

  Book { league: Frozen.of(league) }
}

// Starts each of these players from his balance. With no balances, it's the same as `new`.
pub fn Book.from_balances(take league: League, balances: [Balance]) -> Book fails BadBalance {
  claim if succeeds { result.goes_by(old league) and result.starts_from(balances) }
  claim if balances.is_empty() { succeeds and identical(result, Book.new(old league)) }

  var book = Book.new(league)
  book.balances_date = balances.first()?.date
  for position, balance in balances {
    // The book has a player for each row so far, and for no other.
    invariant book.starts_from(balances[..position])

    if balance.date != book.balances_date { fail BadBalance { position, fault: :other_date } }
    if book.players.has(balance.player) { fail BadBalance { position, fault: :repeated_player } }

    player = Player.from_balance(book.league, balance) catch fault {
      fail BadBalance { position, fault }
    }

    book.players[balance.player] = player
  }

  book
}

// Whether it has these balances' date, and one player for each, who stands as it says.
spec fn Book.starts_from(self, balances: [Balance]) -> Bool {
  @players.size == balances.size and every balance in balances {
    @balances_date == balance.date
      and @players.get(balance.player) is some(player)
      and stands_at(player, balance)
  }
}

pub fn Book.starts_after(self, date: Date) -> Bool {
  @balances_date is some(first) and date < first
}

pub spec fn Book.goes_by(self, league: League) -> Bool { @league == league }

pub spec fn Book.has_run_out(self, date: Date) -> Bool { @league.has_run_out(date.day_number()) }

// Whether the calendar covers this date, and neither the balances nor any move of his is later.
pub spec fn Book.can_reach(self, name: Str, date: Date) -> Bool {
  @league.covers(date)
    and (@balances_date else date) <= date
    and not (@players.get(name) is some(was) and date.day_number() < was.today)
}

// Returns a player as he stands at the start of `date`, after any moves of that day. It fails for a
// date before the balances or his last move. Someone who has no balance and no moves is unsigned.
pub fn Book.player_on(self, name: Str, date: Date) -> Player fails Refusal {
  claim succeeds == @can_reach(name, date)
  claim if succeeds { result.today == date.day_number() }
  claim if succeeds and @players.get(name) is some(was) {
    has_counted_days(was, result)
      and differ_only_by_days(was, result)
      and result.counts.service() >= was.counts.service()
  }

  claim if succeeds and not @players.has(name) { is_newcomer(result) }

  if @starts_after(date) and @league.covers(date) { fail Refusal.before_balances }

  var player = @players.get(name) else return Player.new(@league, date)
  player.advance_to(date)
  player
}

// Adds a move, or fails with the reason that it's refused. Each player's moves have to come in
// order of date.
pub fn Book.record(edit self, move: Move) fails Refusal {
  // It's accepted if the rules allow it on its day, and otherwise refused.
  claim if (old self).player_on(move.player, move.date) returns was {
    succeeds == is_allowed(was, move.kind, move.club)
  }

  claim if not (old self).can_reach(move.player, move.date) { fails }
  claim if (old self).has_run_out(move.date) { fails }
  claim if fails { identical(self, old self) }
  claim @balances_date == old @balances_date
  claim every other: Name {
    other == move.player or identical(@players.get(other), (old @players).get(other))
  }

  // The move does just what its kind says, to the player as he stands on its day.
  claim if succeeds {
    was = (old self).player_on(move.player, move.date)
    has_made(was, move.kind, move.club, @players[move.player])
  }

  // A move, such as a trade, leaves him with just the counts that he'd have had that day without
  // it.
  claim if succeeds {
    @players[move.player].counts == (old self).player_on(move.player, move.date).counts
  }

  // On every later day, a trade has made no difference to his level or to either count.
  claim if succeeds and move.kind is :trade {
    every date: Date {
      if @player_on(move.player, date) returns traded {
        if (old self).player_on(move.player, date) returns kept { stand_alike(traded, kept) }
      }
    }
  } by {
    later_days_count_alike(old self, self, move.player)
  }

  // He never loses his balance, or service that he has earned.
  claim if (old @players).get(move.player) is some(was) {
    has_same_start(was, @players[move.player])
      and @players[move.player].counts.service() >= was.counts.service()
  }

  var player = @player_on(move.player, move.date)
  player.make(move.kind, move.club)
  @players[move.player] = player
  @last_move_date = max(@last_move_date else move.date, move.date)
}

// If nothing but days has changed a player's level and counts, they're the same on any later day.
proof fn later_days_count_alike(before: Book, after: Book, name: Name) {
  require before.players.has(name), after.players.has(name)
  require has_same_start(before.players[name], after.players[name])
  require has_counted_days(before.players[name], after.players[name])

  claim every date: Date {
    if after.player_on(name, date) returns one {
      if before.player_on(name, date) returns other { stand_alike(one, other) }
    }
  } by {
    if after.player_on(name, date) returns one {
      if before.player_on(name, date) returns other {
        passing_days.stretches_add_up(before.players[name], after.players[name], one)
        passing_days.days_count_one_way(before.players[name], one, other)
      }
    }
  }
}
