// Records a whole list of moves in a book, in order of date.
import time { Date }
import ./book { Book }
import ./league { League }
import ./moves { Move, Refusal }
import ./replay_rules { comes_before, refusals, replayed }

// Replays the moves into a book that has no balances.
pub fn replay<E>(
  take league: League,
  moves: [Move],
  through: Date?,
  on_refusal: fn(Size, Refusal) fails E,
) -> Book {
  spec start = Book.new(old league)
  spec due = replay_order(moves, through)
  claim if succeeds { identical(result, replayed(start, moves, due)) }
  claim before tell(_, position, reason) {
    refusals(start, moves, due).get(tell.calls.size) == (position, reason)
  }

  claim if succeeds { tell.calls.size == refusals(start, moves, due).size } else { tell failed _ }

  replay_from(Book.new(league), moves, through, on_refusal)
}

// Records the moves in order of date, and those of one day in the order given. It leaves out those
// after `through`. `on_refusal` gets the position in `moves` of each one that's refused, and can
// fail to stop the replay, which otherwise goes on without that move.
pub fn replay_from<E>(
  take book: Book,
  moves: [Move],
  through: Date?,
  on_refusal: fn(Size, Refusal) fails E,
) -> Book {
  spec start = old book
  spec due = replay_order(moves, through)
  claim if succeeds { identical(result, replayed(start, moves, due)) }

  // The caller hears of each refusal in turn, and of nothing else. Only it can stop the replay.
  claim before tell(_, position, reason) {
    refusals(start, moves, due).get(tell.calls.size) == (position, reason)
  }

  claim if succeeds { tell.calls.size == refusals(start, moves, due).size } else { tell failed _ }

  for at, position in replay_order(moves, through) {
    invariant identical(book, replayed(start, moves, due[..at]))
    invariant tell.calls.size == refusals(start, moves, due[..at]).size

    proof replay_rules.refusals_only_grow(start, moves, due, at + 1)
    book.record(moves[position]) catch reason { tell(on_refusal, position, reason) }
  }

  book
}

// A claim can't name a callback's calls, so they all go through this.
fn tell<E>(on_refusal: fn(Size, Refusal) fails E, position: Size, reason: Refusal) {
  on_refusal(position, reason)
}

// Returns the positions of the moves to record, in the order to record them.
fn replay_order(moves: [Move], through: Date?) -> List<Size> {
  // It has every move up to the cut-off, and no other.
  claim every position in result { position < moves.size }
  claim every position, move in moves {
    result.has(position) == (move.date <= (through else move.date))
  }

  // Each comes once, by date and then as given.
  claim every later in 0..result.size {
    every earlier in 0..later { comes_before(moves, result[earlier], result[later]) }
  }

  positions_by_date(moves, date => date <= (through else date))
}

// Returns the positions of the moves that the calendar doesn't reach, and that a replay with this
// cut-off would leave out unreported. They're in the order that a whole replay would refuse them.
pub fn unreached_after(league: League, moves: [Move], through: Date?) -> List<Size> {
  // It has each such move once, and no other.
  claim every position in result { position < moves.size }
  claim every position, move in moves {
    result.has(position) == (move.date > (through else move.date) and not league.covers(move.date))
  }

  claim every later in 0..result.size {
    every earlier in 0..later { comes_before(moves, result[earlier], result[later]) }
  }

  last = through else return []
  positions_by_date(moves, date => date > last and not league.covers(date))
}

// Returns the positions of the moves whose dates are wanted, by date and then as given.
fn positions_by_date(moves: [Move], is_wanted: fn(Date) -> Bool) -> List<Size> {
  claim every position in result { position < moves.size }
  claim every position, move in moves { result.has(position) == is_wanted(move.date) }
  claim every later in 0..result.size {
    every earlier in 0..later { comes_before(moves, result[earlier], result[later]) }
  }

  var positions = List<Size>()
  positions.reserve(moves.size)  // A replay usually wants them all.
  for position, move in moves {
    invariant every found in positions { found < position }
    invariant every later in 0..positions.size {
      every earlier in 0..later { positions[earlier] < positions[later] }
    }

    if is_wanted(move.date) { positions.push(position) }
  }

  positions.sort_by_int(position => moves[position].date.day_number())
  positions
}
