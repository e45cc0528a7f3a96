// Carries a record forward, into the balances that a later one can start from.
import time { Date }
import ./balances { Balance, BalanceFault, date_fault }
import ./book { Book }
import ./carry_rules { is_balance_of }
import ./moves { Move, Name, Refusal }
import ./replay { replay_from }

// Both lists are in order of name.
pub data Carried {
  balances: List<Balance> = [],
  dropped_paperwork: List<Name> = [],  // those whose waivers or consent would still have been good
}

// Replays the moves before `date` as `replay_from` does, and returns everyone's balance on that
// date. If the date won't do, it fails before it tries any move.
pub fn carry_forward<E>(
  take book: Book,
  moves: [Move],
  date: Date,
  on_refusal: fn(Size, Refusal) fails E,
) -> Carried {
  if date_fault(book.league, date) is some(fault) { fail fault }
  if book.starts_after(date) { fail BalanceFault.before_balances }
  if book.last_move_date is some(last) and last >= date { fail BalanceFault.later_move }

  eve = date.plus_days(-1) else return balances_on(book, date)  // No move is before the year 0.
  balances_on(replay_from(book, moves, eve, on_refusal), date)
}

fn balances_on(book: Book, date: Date) -> Carried {
  // Each player has one row, which is his balance on that date.
  claim result.balances.map(row => row.player) == book.players.keys().sorted()
  claim every row in result.balances { is_balance_of(row, book.player_on(row.player, date)) }

  // No paperwork is lost without a warning.
  claim every row in result.balances {
    if book.player_on(row.player, date).has_good_paperwork() {
      result.dropped_paperwork.has(row.player)
    }
  }

  var carried = Carried {}
  for name in book.players.keys().sorted() {
    player = book.player_on(name, date) catch _ {
      panic("the date is in reach, and no move is later")
    }

    carried.balances.push(player.balance(name))
    if player.has_good_paperwork() { carried.dropped_paperwork.push(name) }
  }

  carried
}
