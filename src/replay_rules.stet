// What a replay has to come to, written as one move after another. It shares nothing with the loop
// in `replay_from`, and is only for claims.
import ./book { Book }
import ./moves { Move, Refusal }

type Outcome = accepted(Book) | refused(Refusal)

// What `Book.record` would do. It's optional so that a recursive spec function can call it.
fn outcome_of(book: Book, move: Move) -> Outcome? {
  var next = copy book
  next.record(move) catch reason { return :refused(reason) }
  :accepted(next)
}

// The book after the moves at these positions have been tried, one at a time.
pub spec fn replayed(start: Book, moves: [Move], order: [Size]) -> Book {
  position = order.last() else return start
  book = replayed(start, moves, order[..order.size - 1])
  move = moves.get(position) else return book
  if outcome_of(book, move) is some(:accepted(next)) { next } else { book }
}

// Those of them that were refused, and why.
pub spec fn refusals(start: Book, moves: [Move], order: [Size]) -> [(Size, Refusal)] {
  position = order.last() else return []
  earlier = order[..order.size - 1]
  so_far = refusals(start, moves, earlier)
  move = moves.get(position) else return so_far
  outcome = outcome_of(replayed(start, moves, earlier), move)
  if outcome is some(:refused(reason)) { so_far + [(position, reason)] } else { so_far }
}

pub proof fn refusals_only_grow(start: Book, moves: [Move], order: [Size], count: Int) {
  require 0 <= count <= order.size
  decreases order.size

  claim refusals(start, moves, order[..count]).is_prefix_of(refusals(start, moves, order))

  if count < order.size {
    refusals_only_grow(start, moves, order[..order.size - 1], count)
  }
}

// Whether the move at position `one` is tried before that at `other`.
pub spec fn comes_before(moves: [Move], one: Int, other: Int) -> Bool {
  moves[one].date < moves[other].date or (moves[one].date == moves[other].date and one < other)
}
