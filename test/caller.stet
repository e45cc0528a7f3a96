// Uses the library as another project would, by its name and with no path into src/.
import service_time {
  Balance, Book, League, Move, Refusal, Service, carry_forward, read_balances, read_moves, replay,
  replay_from, report, write_balances,
}
import time { Date }

const demo_league: [u8] = embed "../demo/league.json"
const demo_moves: [u8] = embed "../demo/moves.csv"

fn use_balances(league: League, moves: [Move], today: Date) {
  winter = Date { year: 2026, month: 1, day: 1 }
  carried = carry_forward(Book.new(league), moves, winter, (_, reason) => { fail reason })
  var rows = read_balances(write_balances(carried.balances)).balances
  rows.push(Balance { ..rows[0], player: "Al", service: Service { years: 11 } })

  since = moves.filter(move => move.date >= winter)
  book = replay_from(Book.from_balances(league, rows), since, today, (_, reason) => { fail reason })
  if report(book, "Rafa Ibarra", today).service.notation() != "2.097" { panic("he loses nothing") }
  if report(book, "Al", today).service.notation() != "11.097" { panic("his balance counts") }
}

fn main() {
  today = Date { year: 2026, month: 7, day: 1 }
  league = League.from_json(demo_league.utf8_lossy())
  moves = read_moves(demo_moves.utf8_lossy()).moves
  use_balances(league, moves, today)

  var book = replay(league, moves, today, (_, reason) => { fail reason })

  rafa = report(book, "Rafa Ibarra", today)
  if rafa.service.notation() != "2.097" { panic("he has 2 years and 97 days") }

  demotion = Move { date: today, player: "Rafa Ibarra", kind: :demote, club: none }
  book.record(demotion) catch Refusal.needs_waivers { return }
  panic("he's out of options, so he needs waivers")
}
