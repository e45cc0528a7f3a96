// What a league's statisticians are told about the seasons that their calendar doesn't list.
import random { Rng }
import time { Date }
import ./book { Book }
import ./fixtures { date, majors, move }
import ./league { League, Season }
import ./moves { Refusal }
import ./report { Report, report }

// A spring and an autumn season in 2020 to 2025, each of which earns a full year.
fn twice_a_year() -> Book {
  seasons = List.filled_by(6, i => 2020 + i).flat_map(year => [
    Season { first: date("{year}-03-01"), last: date("{year}-05-31") },
    Season { first: date("{year}-08-01"), last: date("{year}-10-31") },
  ])

  Book.new(League { ..majors(), days_per_year: 90, seasons })
}

test "nobody is sent down on counts that leave out the spring after the calendar" {
  var book = twice_a_year()
  book.record(move("2024-01-01", "Al", :sign_major, "Owls"))
  expect report(book, "Al", date("2025-11-01")).service.notation() == "4.000"

  // By July he would have five years, and the right to refuse.
  expect book.record(move("2026-07-01", "Al", :demote)) fails Refusal.outside_calendar
}

test "nobody is signed in time to play the autumn before the calendar" {
  var book = twice_a_year()
  expect book.record(move("2019-07-01", "Al", :sign_major, "Owls")) fails Refusal.outside_calendar
  book.record(move("2019-11-01", "Al", :sign_major, "Owls"))
}

test "a projection plays both seasons of each year past the calendar" {
  var book = twice_a_year()
  book.record(move("2025-01-01", "Al", :sign_major, "Owls"))
  rights = report(book, "Al", date("2025-01-01")).rights
  expect rights.first_where(each => each.right is :free_agency)?.dates?.begins == date("2027-11-01")
}

test "the day after the calendar is between seasons, until a season that opens on it is listed" {
  seasons = List.filled_by(7, i => {
    Season { first: date("{2020 + i}-01-01"), last: date("{2020 + i}-12-31") }
  })

  listed = each(6, 7)
  var book = Book.new(League { ..majors(), seasons: copy seasons[..listed] })
  book.record(move("2020-01-01", "Al", :sign_major, "Owls"))
  al = book.player_on("Al", date("2026-01-01"))
  expect al.refusal(:elect_free_agency) == if listed == 7 { Refusal.in_season } else { none }
}

// Twenty years of a league that plays on the same dates each year. A season may take in New Year or
// a leap day, and may follow the one before with no break.
fn draw_history(edit rng: Rng, per_year: Int) -> List<Season> {
  start = date("2001-01-01").day_number() + rng.below(365)
  slot = 365 / per_year
  lengths =
    List.filled_by(per_year, _ => if rng.below(3) == 0 { slot } else { 1 + rng.below(slot) })
  List.filled_by(20 * per_year, position => {
    turn = position % per_year
    first = Date.from_day_number(start + turn * slot).plus_months(12 * (position / per_year))
      else panic("it's this century")
    Season { first, last: Date.from_day_number(first.day_number() + lengths[turn] - 1) }
  })
}

// Returns none if the signing or the report is refused.
fn report_after_signing(league: League, signed: Date, on: Date) -> Report? {
  var book = Book.new(league)
  book.record(move("{signed}", "Al", :sign_major, "Owls")) catch :outside_calendar { return none }
  report(book, "Al", on) catch :outside_calendar { return none }
}

// A day on either side of the start or the end of one of these seasons.
fn draw_edge(edit rng: Rng, seasons: [Season]) -> Date {
  season = seasons[rng.below(seasons.size)]
  edge = if rng.below(2) == 0 { season.first.day_number() } else { season.last.day_number() + 1 }
  Date.from_day_number(edge - rng.below(2))
}

test "a calendar that lists a year or more gives the whole history's answer, or none" (seed: u32) {
  var rng = random.new(seed)
  per_year = 1 + rng.below(4)
  history = draw_history(edit rng, per_year)
  from = 2 * per_year + rng.below(4 * per_year)
  to = from + per_year + rng.below(2 * per_year)
  whole = League { ..majors(), days_per_year: 1 + rng.below(120), seasons: history }
  listed = League { ..whole, seasons: copy history[from..to] }

  for _ in 0..20 {
    days = List.filled_by(2, _ => draw_edge(edit rng, history[from - 2..to + 2])).sorted()
    answer = report_after_signing(listed, days[0], days[1])
    if days[0] <= history[from - 1].last or time.days_between(history[to - 1].last, days[1]) > 1 {
      expect answer is none
      continue
    }

    var truth = report_after_signing(whole, days[0], days[1]) else panic("the history has it")
    for edit milestone in truth.rights {
      if edit milestone.dates is some(dates) {
        dates.is_estimate = dates.reached > history[to - 1].last
      }
    }

    // The day after the calendar is taken to be between seasons, even if the next one opens on it.
    if days[1] == history[to].first {
      for edit verdict in truth.moves {
        if verdict.refusal is :in_season { verdict.refusal = none }
      }
    }

    expect answer == truth
  }
}
