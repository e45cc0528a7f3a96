import time { Date }
import ./book { Book }
import ./fixtures { date, majors, move }
import ./league { League, Season }
import ./report { report }

// Returns the first word of each season line.
fn season_labels(text: Str) -> List<Text> {
  section = text.split_text("\n\n").first_where(each => each.starts_with("Season")) else return []
  section.lines()[1..].map(line => "{line.cut(' ').0}")
}

test "seasons are labeled by year if that tells them apart, and otherwise by date" {
  seasons = List.filled_by(3, i => 2020 + i).flat_map(year => [
    Season { first: date("{year}-03-01"), last: date("{year}-05-31") },
    Season { first: date("{year}-10-15"), last: date("{year + 1}-01-20") },
  ])

  // He plays in every combination of them, and has a line for just those.
  var book = Book.new(League { ..majors(), seasons }), openings = List<Date>()
  for season in seasons {
    if each(false, true) {
      book.record(move("{season.first}", "Al", :sign_major, "Owls"))
      book.record(move("{season.last}", "Al", :release))
      openings.push(season.first)
    }
  }

  labels = season_labels(player_text(report(book, "Al", date("2023-01-21"))))
  expect Set.of(labels).size == openings.size

  years = openings.map(first => "{first.year}")
  dates = openings.map(first => "{first}")
  expect labels == if Set.of(years).size == years.size { years } else { dates }
}
