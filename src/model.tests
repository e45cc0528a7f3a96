// Compares the library with a slow model, which keeps a diary of where a player spent each day and
// counts everything again from that. It calls nothing of the library's, and only builds its data.
import random { Rng }
import time { Date }
import ./balances { Balance }
import ./book { Book }
import ./carry { carry_forward }
import ./counts { Tally }
import ./fixtures { unplayed_years }
import ./league { League, Season, Service, Thresholds }
import ./milestones { Dates, Milestone }
import ./moves { Kind, Move, Name, Refusal }
import ./player { Level }
import ./replay { replay, replay_from }
import ./report { BalanceLine, Report, SeasonLine, Verdict, report }
import ./rights { Right }

// A league, with its thresholds in days and its dates as day numbers.
data Rules {
  year: Int,
  option_years: Int,
  option_days: Int,
  credits: Bool,
  waiver_days: Int,
  consent_days: Int,
  thresholds: List<Int?>,  // in the order of Right.all
  with_club: Int,
  seasons: List<Span>,  // those that are listed, and then enough estimates to earn any right
  listed: Int,
  earlier: Span,  // the estimate of the season before the first
  clubs: List<Name>?,
}

data Span { first: Int, last: Int, counts_as: Int? }

fn Span.years_later(self, years: Int) -> Span {
  Date { year, month, day } = Date.from_day_number(@first)
  opening = Date.of(year + years, month, day) else Date { year: year + years, month: 2, day: 28 }
  Span { ..self, first: opening.day_number(), last: opening.day_number() + @last - @first }
}

fn Span.season(self) -> Season {
  Season {
    first: Date.from_day_number(@first),
    last: Date.from_day_number(@last),
    counts_as: @counts_as,
  }
}

fn Span.scaled(self, days: Int) -> Int {
  length = @last - @first + 1
  shares = days * (@counts_as else length)
  shares / length + (if 2 * (shares % length) >= length { 1 } else { 0 })
}

// Most are only a little more than the season's length, or its first day would earn a whole year.
fn draw_counts_as(edit rng: Rng, length: Int) -> Int? {
  match rng.below(8) {
    0..=1 => none
    2 => 366 - rng.below(2)
    else => length + rng.below(2 * length)
  }
}

// Seasons last 1 to 10 days. Some have no winter between them, and some have more than a year. Half
// of the leagues scale some.
fn draw_rules(edit rng: Rng) -> Rules {
  listed = 1 + rng.below(16)
  is_scaled = rng.below(2) == 0
  var seasons = List<Span>(), day = 19_700 + rng.below(90)  // The calendar may pass 2024-02-29.
  for _ in 0..listed {
    last = day + rng.below(10)
    counts_as = if is_scaled { draw_counts_as(edit rng, last - day + 1) } else { none }
    seasons.push(Span { first: day, last, counts_as })
    day = last + 1 + (if rng.below(20) == 0 { 400 } else { rng.below(5) })
  }

  // An estimate is a listed season, moved by whole years to where it's off the calendar.
  (start, end) = (seasons[0].first, seasons[listed - 1].last)
  earlier = seasons.map(span => span.years_later(-1)).last_where(span => span.last < start)
    else panic("the first season is short")
  repeated = seasons.filter(span => span.years_later(1).first > end)
  for years in 1..=32 {
    seasons.extend(repeated.map(span => span.years_later(years)))
  }

  thresholds = List.filled_by(Right.all.size, _ => draw_threshold(edit rng))
  has_veto = thresholds[Int(Right.refuse_trade)] is not none
  Rules {
    year: 1 + rng.below(8),
    option_years: rng.below(4),
    option_days: 1 + rng.below(4),
    credits: rng.below(2) == 0,
    waiver_days: 1 + rng.below(4),
    consent_days: 1 + rng.below(4),
    thresholds,
    with_club: if not has_veto or rng.below(4) == 0 { 0 } else { 1 + rng.below(9) },
    seasons,
    listed,
    earlier,
    clubs: draw_clubs(edit rng),
  }
}

// Moves name Owls, Bats and Cats. A report's general lines are judged for Strangers.
fn draw_clubs(edit rng: Rng) -> List<Name>? {
  match rng.below(3) {
    0 => none
    1 => ["Owls", "Bats", "Cats", "Strangers"]
    else => ["Owls", "Bats", "cats", "Strangers"]
  }
}

fn draw_threshold(edit rng: Rng) -> Int? {
  match rng.below(8) {
    0 => none
    1 => 0
    2..=4 => 1 + rng.below(8)
    else => 1 + rng.below(30)
  }
}

fn Rules.service(self, days: Int) -> Service { Service { years: days / @year, days: days % @year } }

fn Rules.days(self, service: Service) -> Int { service.years * @year + service.days }

fn Rules.threshold(self, right: Right) -> Service? {
  @thresholds[Int(right)].map(days => @service(days))
}

fn Rules.league(self) -> League {
  seasons = @seasons[..@listed].map(span => span.season())
  League {
    days_per_year: @year,
    option_years: @option_years,
    option_days: @option_days,
    credits_short_options: @credits,
    waiver_days: @waiver_days,
    consent_days: @consent_days,
    rights: Thresholds {
      arbitration: @threshold(:arbitration),
      free_agency: @threshold(:free_agency),
      refuse_outright: @threshold(:refuse_outright),
      refuse_demotion: @threshold(:refuse_demotion),
      refuse_trade: @threshold(:refuse_trade),
      refuse_trade_with_club: @service(@with_club),
    },
    seasons,
    years_without_season: unplayed_years(seasons),
    clubs: @clubs,
  }
}

fn Rules.day_after_calendar(self) -> Int { @seasons[@listed - 1].last + 1 }

fn Rules.covers(self, day: Int) -> Bool { @earlier.last < day <= @day_after_calendar() }

// The days in or near a season, from the estimate before the calendar to the one after it.
fn Rules.busy_days(self) -> List<Int> {
  var days = List<Int>()
  for span in [@earlier] + @seasons[..@listed + 1] {
    for day in span.first - 3..=span.last + 3 { days.push_unique(day) }
  }

  days
}

type Paperwork = waivers | consent | trade_to(Text)

type Model {
  rules: Rules,
  today: Int,
  balance: BalanceLine? = none,
  diary: List<List<Level>> = [[]],  // by season, ending with the one that's under way or next
  level: Level = :unsigned,
  club: Text = "",
  service_elsewhere: Int = 0,
  is_hurt: Bool = false,
  paperwork: List<(Paperwork, Int)> = [],  // each with the first day that it's no longer good
  reached: Map<Right, Int> = Map(),        // the day that he was seen to earn each right
  began: Map<Right, Int> = Map(),          // the first day that he was seen to hold it
}

fn Model.new(rules: Rules) -> Model { Model { rules, today: rules.busy_days()[0] } }

fn Model.from_balance(rules: Rules, row: Balance) -> Model {
  var idle = Model.new(rules)
  idle.pass_to(row.date.day_number())
  option_years_used = rules.option_years - row.options_left
  Model {
    ..idle,
    balance: BalanceLine { date: row.date, service: row.service, option_years_used },
    level: row.level,
    club: row.club,
    service_elsewhere: rules.days(row.service) - rules.days(row.club_service),
    is_hurt: row.is_injured,
  }
}

fn Model.season(self) -> Span { @rules.seasons[@diary.size - 1] }

fn Model.pass_to(edit self, day: Int) {
  while @today < day {
    if @today < @season().first { @today = min(day, @season().first) } else { @play_day() }
  }
}

fn Model.play_day(edit self) {
  rights = Right.all.filter(right => not @has(right))
  if @level is :recalled { @level = :top }
  @diary[@diary.size - 1].push(@level)
  while @today >= @season().last {  // Two estimates may end on one day.
    @diary.push([])
    if @level is :optioned { @level = :recalled }
  }

  for right in rights {
    if @earns(right, @service()) { _ = @reached.get_or_insert(right, @today) }
    if @has(right) { @began[right] = @today + 1 }
  }

  @today += 1
}

fn Model.tally(self, position: Int) -> Tally {
  top_days = @diary[position].count(level => level is :top)
  option_days = @diary[position].count(level => level is :optioned)
  used_option = option_days >= @rules.option_days
  is_repaid = @rules.credits and position < @diary.size - 1 and not used_option
  days = top_days + (if is_repaid { option_days } else { 0 })
  service = min(@rules.seasons[position].scaled(days), @rules.year)
  Tally { top_days, option_days, service, used_option }
}

fn Model.tallies(self) -> List<Tally> { List.filled_by(@diary.size, position => @tally(position)) }

fn Model.service(self) -> Int {
  given = if @balance is some(balance) { @rules.days(balance.service) } else { 0 }
  given + @tallies().sum(tally => tally.service)
}

fn Model.options_used(self) -> Int {
  (@balance?.option_years_used else 0) + @tallies().count(tally => tally.used_option)
}

fn Model.is_free_to_send_down(self) -> Bool {
  @tally(@diary.size - 1).used_option or @options_used() < @rules.option_years
}

fn Model.earns(self, right: Right, service: Int) -> Bool {
  threshold = @rules.thresholds[Int(right)] else return false
  service >= threshold
    and (right is not :refuse_trade or service - @service_elsewhere >= @rules.with_club)
}

fn Model.has(self, right: Right) -> Bool {
  this_season = if right is :arbitration | :free_agency {
    @tally(@diary.size - 1).service
  } else {
    0
  }

  @earns(right, @service() - this_season)
}

fn Model.shows(self, item: Paperwork) -> Bool {
  @paperwork.any(((each, end)) => each == item and @today < end)
}

fn Model.objection(self, kind: Kind, club: Str) -> Refusal? {
  is_signing = kind is :sign_major | :sign_minor
  if not @rules.covers(@today) { return :outside_calendar }
  if kind.names_club and @rules.clubs is some(clubs) and not clubs.has(club) {
    return :unknown_club
  }

  if @level is :unsigned {
    return if is_signing { none } else { :unsigned }
  }

  if is_signing { return :already_signed }

  match kind {
    :promote if @level is :top => :already_up
    :demote if @level is :optioned => :already_down
    :demote | :outright if @level is :minors => :already_down
    :demote | :outright if @is_hurt and @level is :top | :optioned => :injured
    :injure if @is_hurt => :injured
    :demote => @demotion_objection(is_outright: not @is_free_to_send_down())
    :outright => @demotion_objection(is_outright: true)
    :trade | :consent_trade if club == @club => :same_club
    :trade if @has(:refuse_trade) and not @shows(:trade_to(club)) => :needs_consent
    :activate if not @is_hurt => :not_injured
    :elect_free_agency if not @has(:free_agency) => :not_eligible
    :elect_free_agency if @today >= @season().first => :in_season
    else => none
  }
}

fn Model.demotion_objection(self, is_outright: Bool) -> Refusal? {
  may_refuse = @has(:refuse_demotion) or (is_outright and @has(:refuse_outright))
  lacks_consent = may_refuse and not @shows(:consent)
  if is_outright and not @shows(:waivers) {
    return if lacks_consent { :needs_waivers_and_consent } else { :needs_waivers }
  }

  if lacks_consent { :needs_consent } else { none }
}

fn Model.make(edit self, kind: Kind, club: Str) {
  if kind is :sign_major | :sign_minor | :trade {
    if club != @club { @service_elsewhere = @service() }
    @club = club
    @paperwork.clear()
    if not @has(:refuse_trade) { _ = @reached.swap_remove(:refuse_trade) }
  }

  if kind is :demote | :outright { @paperwork.retain(((item, _)) => item is :trade_to(_)) }

  match kind {
    :sign_major | :promote => @level = :top
    :sign_minor | :outright => @level = :minors
    :demote => @level = if @is_free_to_send_down() { :optioned } else { :minors }
    :clear_waivers => @paperwork.push((:waivers, @today + @rules.waiver_days))
    :consent_demotion => @paperwork.push((:consent, @today + @rules.consent_days))
    :consent_trade => @paperwork.push((:trade_to(club), @today + @rules.consent_days))
    :injure | :activate => @is_hurt = kind is :injure
    :release | :elect_free_agency => {
      @level = :unsigned
      @is_hurt = false
    }
    :trade => {}
  }
}

fn Model.milestones(self) -> List<Milestone> {
  rights = Right.all.filter(right => @rules.thresholds[Int(right)] is not none)

  // He's kept up until he has every right.
  var future = Model { ..self, level: :top }
  while not rights.all(right => future.has(right)) {
    future.pass_to(max(future.today, future.season().first) + 1)
  }

  rights.map(right => {
    is_held = @has(right)
    dates = if is_held or @level is not :unsigned { future.dates(right) } else { none }
    Milestone { right, is_held, dates }
  })
}

fn Model.dates(self, right: Right) -> Dates? {
  reached = try @reached.get(right)
  Dates {
    reached: Date.from_day_number(reached),
    begins: Date.from_day_number(@began[right]),
    is_estimate: reached >= @rules.seasons[@rules.listed].first,
  }
}

fn Model.verdicts(self) -> List<Verdict> {
  moves = Kind.all.filter(move => move is not :clear_waivers | :consent_demotion | :consent_trade)
  var all = moves.map(move => Verdict { move, club: none, refusal: @objection(move, "Strangers") })
  for club in ["Bats", "Cats", "Owls"] {
    if @has(:refuse_trade) and @objection(:trade, club) is none {
      all.push(Verdict { move: :trade, club, refusal: none })
    }
  }

  all
}

fn Model.report(self, player: Str) -> Report {
  lines = List.filled_by(@diary.size, position => {
    SeasonLine { season: @rules.seasons[position].season(), tally: @tally(position) }
  })

  Report {
    player,
    date: Date.from_day_number(@today),
    club: if @level is :unsigned { none } else { @club },
    level: @level,
    is_injured: @is_hurt,
    service: @rules.service(@service()),
    option_years_used: @options_used(),
    option_years_left: @rules.option_years - @options_used(),
    balance: @balance,
    seasons: lines.filter(line => line.tally.top_days + line.tally.option_days > 0),
    rights: @milestones(),
    moves: @verdicts(),
  }
}

fn Model.row(self, player: Str) -> Balance {
  Balance {
    date: Date.from_day_number(@today),
    player,
    club: @club,
    level: @level,
    is_injured: @is_hurt,
    service: @rules.service(@service()),
    club_service: @rules.service(@service() - @service_elsewhere),
    options_left: @rules.option_years - @options_used(),
  }
}

fn Model.has_paperwork_to_lose(self) -> Bool {
  @level is not :unsigned and @paperwork.any(((item, _)) => @shows(item))
}

// Returns the reason that the move is refused, or makes it.
fn Model.record(edit self, move: Move) -> Refusal? {
  refusal = @objection(move.kind, move.club else "")
  if refusal is none { @make(move.kind, move.club else "") }
  refusal
}

fn draw_move(edit rng: Rng, day: Int, player: Str) -> Move {
  // Extra promotions and demotions, and few releases, let a career run into every limit.
  kinds: List<Kind> = copy Kind.all + [:promote, :promote, :demote, :demote, :activate, :sign_major]
  kind = kinds[rng.below(kinds.size)]
  club = ["Owls", "Bats", "Cats"][rng.below(3)]
  date = Date.from_day_number(day)
  Move { date, player, kind, club: if kind.names_club { club } else { none } }
}

fn expect_same(book: Book, player: Str, model: Model) {
  date = Date.from_day_number(model.today)
  if model.rules.covers(model.today) {
    expect report(book, player, date) == model.report(player)
  } else {
    expect report(book, player, date) fails Refusal.outside_calendar
  }
}

// Returns the next position in a list of days, which now and then is after a long quiet stretch.
fn next_stop(edit rng: Rng, position: Int) -> Int {
  if rng.below(3) > 0 { return position }
  position + (if rng.below(12) == 0 { rng.below(25) } else { 1 })
}

fn expect_same_career(edit rng: Rng, take book: Book, take model: Model) {
  days = model.rules.busy_days().filter(day => day >= model.today)
  var position = 0
  while position < days.size {
    if model.today < days[position] {
      expect_same(book, "Ann", model)
      model.pass_to(days[position])
      expect_same(book, "Ann", model)
    }

    move = draw_move(edit rng, model.today, "Ann")
    if model.record(move) is some(reason) {
      expect book.record(move) fails refusal and refusal == reason
    } else {
      book.record(move)
    }

    position = next_stop(edit rng, position)
  }
}

test "a career agrees with the model" (seed: u32) {
  var rng = random.new(seed)
  rules = draw_rules(edit rng)
  expect_same_career(edit rng, Book.new(rules.league()), Model.new(rules))
}

fn draw_balance_date(edit rng: Rng, rules: Rules) -> Date {
  listed = rules.seasons[..rules.listed]
  days = rules.busy_days().filter(day => {
    rules.covers(day) and listed.all(span => day <= span.first or day > span.last)
  })

  Date.from_day_number(days[rng.below(days.size)])
}

fn draw_balance(edit rng: Rng, rules: Rules) -> Balance {
  service = rng.below(32)
  options_left = rng.below(rules.option_years + 1)
  levels = Level.all.filter(level => level is not :optioned or options_left > 0)
  level = levels[rng.below(levels.size)]
  Balance {
    date: draw_balance_date(edit rng, rules),
    player: "Ann",
    club: "Owls",
    level,
    is_injured: level is not :unsigned and rng.below(4) == 0,
    service: rules.service(service),
    club_service: rules.service(rng.below(service + 1)),
    options_left,
  }
}

test "a career that starts from a balance agrees with the model" (seed: u32) {
  var rng = random.new(seed)
  rules = draw_rules(edit rng)
  balance = draw_balance(edit rng, rules)
  book = Book.from_balances(rules.league(), [balance])
  model = Model.from_balance(rules, balance)
  expect_same(book, "Ann", model)
  expect_same_career(edit rng, book, model)
}

// Ann, Bo and Cy have moves on the same days, and Di has none.
const names: List<Text> = ["Ann", "Bo", "Cy", "Di"]

// Returns a league's whole record, with its rows in no order.
fn draw_record(edit rng: Rng, days: [Int]) -> List<Move> {
  var moves = List<Move>(), position = 0
  while position < days.size {
    for player in names[..3] { moves.push(draw_move(edit rng, days[position], player)) }
    position = next_stop(edit rng, position)
  }

  rng.shuffle(edit moves)
  moves
}

test "a replay of several careers agrees with the model" (seed: u32, is_cut_off: Bool) {
  var rng = random.new(seed)
  rules = draw_rules(edit rng)

  // With no cut-off, the record ends while the calendar can still report on it.
  all_days = rules.busy_days().filter(day => is_cut_off or day <= rules.day_after_calendar())
  moves = draw_record(edit rng, all_days)
  days = if is_cut_off { all_days[..1 + rng.below(all_days.size)] } else { all_days[..] }

  var models = Map.of(names, name => (name, Model.new(rules)))
  var refusals = List<(Size, Refusal)>(), signed = Set<Name>()
  for day in days {
    for name in names { models[name].pass_to(day) }
    for position, move in moves {
      if move.date.day_number() != day { continue }
      match models[move.player].record(move) {
        some(reason) => refusals.push((position, reason))
        none => signed.add(move.player)
      }
    }
  }

  var refused = List<(Size, Refusal)>()
  through = if is_cut_off { Date.from_day_number(days[days.size - 1]) } else { none }
  book = replay(rules.league(), moves, through, (row, reason) => refused.push((row, reason)))
  expect refused == refusals
  expect Set.of(book.players.keys()) == signed
  for name, model in models { expect_same(book, name, model) }
}

test "carried balances, and whose paperwork is dropped, agree with the model" (seed: u32) {
  var rng = random.new(seed)
  rules = draw_rules(edit rng)
  moves = draw_record(edit rng, rules.busy_days())
  date = draw_balance_date(edit rng, rules)

  var models = Map.of(names, name => (name, Model.new(rules)))
  for move in moves.filter(each => each.date < date).sorted_by(each => each.date) {
    models[move.player].pass_to(move.date.day_number())
    _ = models[move.player].record(move)
  }

  for name in names { models[name].pass_to(date.day_number()) }
  known = names.filter(name => models[name].club != "")
  carried = carry_forward(Book.new(rules.league()), moves, date, (_, _) => {})
  expect carried.balances == known.map(name => models[name].row(name))
  expect carried.dropped_paperwork == known.filter(name => models[name].has_paperwork_to_lose())
}

// Leaves out of a report what carrying it forward to `date` may change.
fn since(date: Date, take report: Report) -> Report {
  report.balance = none
  report.seasons.retain(line => line.season.first >= date)
  for edit milestone in report.rights {
    if milestone.dates is some(dates) and dates.begins <= date { milestone.dates = none }
  }

  report
}

fn refusal_of(edit book: Book, move: Move) -> Refusal? {
  book.record(move) catch reason { return reason }
  none
}

test "carrying forward loses nothing" (seed: u32, has_balance: Bool) {
  var rng = random.new(seed)
  rules = draw_rules(edit rng)
  moves = draw_record(edit rng, rules.busy_days()).sorted_by(move => move.date)
  given: List<Balance> = if has_balance { [draw_balance(edit rng, rules)] } else { [] }
  drawn = draw_balance_date(edit rng, rules)
  date = max(drawn, given.first()?.date else drawn)

  var whole = Book.from_balances(rules.league(), given)
  carried = carry_forward(whole, moves, date, (_, _) => {})
  var rest = Book.from_balances(rules.league(), carried.balances)
  for move in moves {
    refusal = refusal_of(edit whole, move)
    if move.date < date or carried.dropped_paperwork.has(move.player) { continue }

    expect refusal_of(edit rest, move) == refusal
    if refusal is not :outside_calendar {
      expect since(date, report(rest, move.player, move.date))
        == since(date, report(whole, move.player, move.date))
    }
  }
}
