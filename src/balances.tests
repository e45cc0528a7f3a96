import ./fixtures { balance, date, majors, years }

table Dated         | on: Str      | fault: BalanceFault? {
  before_calendar   | "2009-09-30" | :outside_calendar
  first_winter      | "2009-10-01" | none
  opening_day       | "2010-04-01" | none
  second_day        | "2010-04-02" | :in_season
  last_day          | "2010-09-30" | :in_season
  day_after         | "2010-10-01" | none
  last_day_in_reach | "2025-10-01" | none
  after_calendar    | "2025-10-02" | :outside_calendar
}

test "a balance is dated between seasons or on an opening day, within the calendar" {
  dated = each(Dated.all)
  expect Balance { ..balance(), date: date(dated.on) }.fault(majors()) == dated.fault
}

fn fault_of(row: Balance) -> BalanceFault? {
  row.fault(League { ..majors(), clubs: ["Owls", "Bats"] })
}

test "a balance may reach each limit, but not pass it" {
  al = balance()
  expect fault_of(Balance { ..al, club: "owls" }) == :unknown_club
  expect Balance { ..al, club: "owls" }.fault(majors()) is none

  expect fault_of(Balance { ..al, service: Service { years: 4, days: 171 } }) is none
  expect fault_of(Balance { ..al, service: Service { years: 4, days: 172 } }) == :too_many_days
  expect fault_of(Balance { ..al, club_service: Service { years: 0, days: 172 } }) == :too_many_days

  expect fault_of(Balance { ..al, club_service: al.service }) is none
  expect fault_of(Balance { ..al, club_service: Service { years: 4, days: 151 } })
    == :too_much_club_service

  expect fault_of(Balance { ..al, options_left: 3 }) is none
  expect fault_of(Balance { ..al, options_left: 4 }) == :too_many_options

  // Six seasons are still to come.
  expect fault_of(Balance { ..al, service: years(3_652_419) }) is none
  expect fault_of(Balance { ..al, service: years(3_652_420) }) == :too_much_service
}

test "only an optioned player needs an option, and only an unsigned one can't be injured" {
  level = each(Level.all)
  expect fault_of(Balance { ..balance(), level, options_left: 0 })
    == if level is :optioned { BalanceFault.out_of_options } else { none }
  expect fault_of(Balance { ..balance(), level, is_injured: true })
    == if level is :unsigned { BalanceFault.injured_unsigned } else { none }
}
