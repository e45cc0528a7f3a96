// Uses the library as another project would, by its name and with no path into src/.
import service_time { League, Move, Refusal, read_moves, replay, report }
import time { Date }

const demo_league: [u8] = embed "../demo/league.json"
const demo_moves: [u8] = embed "../demo/moves.csv"

fn main() {
  today = Date { year: 2026, month: 7, day: 1 }
  league = League.from_json(demo_league.utf8_lossy())
  moves = read_moves(demo_moves.utf8_lossy()).moves
  var book = replay(league, moves, today, (_, reason) => { fail reason })

  rafa = report(book, "Rafa Ibarra", today)
  if rafa.service.notation() != "2.097" { panic("he has 2 years and 97 days") }

  demotion = Move { date: today, player: "Rafa Ibarra", kind: :demote, club: none }
  book.record(demotion) catch Refusal.needs_waivers { return }
  panic("he's out of options, so he needs waivers")
}
