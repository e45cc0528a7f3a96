// Replays baseball roster moves into service time and option years. This is the module that other
// projects import. Each name is described where it's declared, in src/.

pub module

import csv
import time { Date }
import ./src/balances
import ./src/balances_csv
import ./src/book as books
import ./src/carry
import ./src/counts
import ./src/csv_records
import ./src/league as leagues
import ./src/milestones
import ./src/moves as records
import ./src/moves_csv
import ./src/player
import ./src/replay as replays
import ./src/report as reports
import ./src/rights
import ./src/scale

pub type SeasonDays = scale.SeasonDays

// What a league supplies.
pub type League = leagues.League
pub type Thresholds = leagues.Thresholds
pub type Calendar = leagues.Calendar
pub type Season = leagues.Season
pub type Scale = scale.Scale
pub type Clubs = leagues.Clubs
pub type Service = leagues.Service
pub type ServiceYears = leagues.ServiceYears
pub type DaysInYear = leagues.DaysInYear
pub type Days = leagues.Days
pub type Move = records.Move
pub type Kind = records.Kind
pub type Name = records.Name
pub type Sheet = moves_csv.Sheet
pub type MissingColumn = csv_records.MissingColumn
pub type Balance = balances.Balance
pub type BalanceFault = balances.BalanceFault
pub type BadBalance = balances.BadBalance
pub type BalanceSheet = balances_csv.BalanceSheet

// What its moves are replayed into.
pub type Book = books.Book
pub type Refusal = records.Refusal
pub type Player = player.Player
pub type Level = player.Level
pub type Counts = counts.Counts
pub type Limits = counts.Limits
pub type Prior = counts.Prior
pub type Tally = counts.Tally

// What's reported.
pub type Report = reports.Report
pub type BalanceLine = reports.BalanceLine
pub type SeasonLine = reports.SeasonLine
pub type Verdict = reports.Verdict
pub type Milestone = milestones.Milestone
pub type Dates = milestones.Dates
pub type Right = rights.Right
pub type Carried = carry.Carried

// Reads moves from CSV with the columns date, player, move and club.
pub fn read_moves(text: Str) -> Sheet fails csv.ParseError | csv.RecordError | MissingColumn {
  moves_csv.read_moves(text)
}

// Reads balances from CSV. `Book.from_balances` checks them against a league and each other.
pub fn read_balances(text: Str) -> BalanceSheet
    fails csv.ParseError | csv.RecordError | MissingColumn {
  balances_csv.read_balances(text)
}

// Writes the CSV that `read_balances` reads.
pub fn write_balances(rows: [Balance]) -> Text { balances_csv.write_balances(rows) }

// Records the moves up to `through`, in order of date. `on_refusal` gets the position in `moves` of
// each one that's refused, and can fail to stop the replay.
pub fn replay<E>(
  take league: League,
  moves: [Move],
  through: Date?,
  on_refusal: fn(Size, Refusal) fails E,
) -> Book fails E {
  replays.replay(league, moves, through, on_refusal)
}

// Like `replay`, but goes on from a book, such as the one that `Book.from_balances` makes.
pub fn replay_from<E>(
  take book: Book,
  moves: [Move],
  through: Date?,
  on_refusal: fn(Size, Refusal) fails E,
) -> Book fails E {
  replays.replay_from(book, moves, through, on_refusal)
}

// Reports on a player at the start of `date`, after any moves of that day.
pub fn report(book: Book, name: Name, date: Date) -> Report fails Refusal {
  reports.report(book, name, date)
}

// Replays the moves before `date` as `replay_from` does, and returns everyone's balance on that
// date.
pub fn carry_forward<E>(
  take book: Book,
  moves: [Move],
  date: Date,
  on_refusal: fn(Size, Refusal) fails E,
) -> Carried fails BalanceFault | E {
  carry.carry_forward(book, moves, date, on_refusal)
}
