// What a league's statisticians are told about the seasons that their calendar doesn't list.
import ./book { Book }
import ./fixtures { date, majors, move }
import ./league { League, Season }
import ./moves { Refusal }
import ./report { report }

// A spring and an autumn season in 2020 to 2025, each of which earns a full year.
fn twice_a_year() -> Book {
  seasons = List.filled_by(6, i => 2020 + i).flat_map(year => [
    Season { first: date("{year}-03-01"), last: date("{year}-05-31") },
    Season { first: date("{year}-08-01"), last: date("{year}-10-31") },
  ])

  Book.new(League { ..majors(), days_per_year: 90, seasons })
}

test "nobody is sent down on counts that leave out the spring after the calendar" {
  var book = twice_a_year()
  book.record(move("2024-01-01", "Al", :sign_major, "Owls"))
  expect report(book, "Al", date("2026-02-28")).service.notation() == "4.000"

  // By July he would have five years, and the right to refuse.
  expect book.record(move("2026-07-01", "Al", :demote)) fails Refusal.outside_calendar
}

test "nobody is signed in time to play the autumn before the calendar" {
  var book = twice_a_year()
  expect book.record(move("2019-07-01", "Al", :sign_major, "Owls")) fails Refusal.outside_calendar
  book.record(move("2019-11-01", "Al", :sign_major, "Owls"))
}

test "a projection plays both seasons of each year past the calendar" {
  var book = twice_a_year()
  book.record(move("2025-01-01", "Al", :sign_major, "Owls"))
  rights = report(book, "Al", date("2025-01-01")).rights
  expect rights.first_where(each => each.right is :free_agency)?.dates?.begins == date("2027-11-01")
}
