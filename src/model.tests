// Compares the library with a slow model, which keeps a diary of where a player spent each day and
// counts everything again from that. Day 0 is 1970-01-01. Each season is days 3 to 9 of every ten.
import random
import time { Date }
import ./book { Book }
import ./league { League, Season, Service, Thresholds }
import ./moves { Kind, Move }
import ./report { report }
import ./rights { Right }

type Small = Int where 1 <= it <= 4
type Threshold = Int where 1 <= it <= 30

// A league's numbers, with its thresholds in days.
data Rules {
  extra_days: Small,
  option_years: Small,
  option_days: Small,
  credits: Bool,
  waiver_days: Small,
  consent_days: Small,
  arbitration: Threshold,
  free_agency: Threshold,
  refuse_outright: Threshold,
  refuse_demotion: Threshold,
  refuse_trade: Threshold,
  with_club: Small,
}

fn Rules.year(self) -> Int { 4 + @extra_days }

fn Rules.service(self, days: Int) -> Service {
  Service { years: days / @year(), days: days % @year() }
}

fn Rules.league(self) -> League {
  League {
    days_per_year: @year(),
    option_years: @option_years - 1,
    option_days: @option_days,
    credits_short_options: @credits,
    waiver_days: @waiver_days,
    consent_days: @consent_days,
    rights: Thresholds {
      arbitration: @service(@arbitration),
      free_agency: @service(@free_agency),
      refuse_outright: @service(@refuse_outright),
      refuse_demotion: @service(@refuse_demotion),
      refuse_trade: @service(@refuse_trade),
      refuse_trade_with_club: @service(3 * (@with_club - 1)),
    },
    seasons: List.filled_by(40, i => {
      Season { first: Date.from_day_number(10 * i + 3), last: Date.from_day_number(10 * i + 9) }
    }),
  }
}

type Place = nowhere | farm | down | back | up

type Model {
  rules: Rules,
  diary: List<Place> = [],
  place: Place = :nowhere,
  club: Text = "",
  joined: Int = 0,
  is_hurt: Bool = false,
  papers: List<(Text, Int)> = [],  // each with the first day that it's no longer good
}

fn Model.end_day(edit self) {
  day = @diary.size % 10
  if day >= 3 and @place is :back { @place = :up }
  @diary.push(if day >= 3 { @place } else { :nowhere })
  if day == 9 and @place is :down { @place = :back }
}

fn Model.service_before(self, day: Int) -> Int {
  var total = 0
  for season in @diary[..day].chunks(10) {
    down = season.count(place => place is :down)
    is_repaid = @rules.credits and season.size == 10 and down < @rules.option_days
    total += min(
      season.count(place => place is :up) + (if is_repaid { down } else { 0 }),
      @rules.year(),
    )
  }

  total
}

fn Model.uses_option(self, season: [Place]) -> Bool {
  season.count(place => place is :down) >= @rules.option_days
}

fn Model.options_used(self) -> Int {
  var total = 0
  for season in @diary.chunks(10) {
    if @uses_option(season) { total += 1 }
  }

  total
}

fn Model.is_free_to_send_down(self) -> Bool {
  @uses_option(@diary[@diary.size / 10 * 10..]) or @options_used() < @rules.option_years - 1
}

fn Model.has(self, right: Right) -> Bool {
  now = @service_before(@diary.size)
  last_winter = @service_before(@diary.size / 10 * 10)
  match right {
    :arbitration => last_winter >= @rules.arbitration
    :free_agency => last_winter >= @rules.free_agency
    :refuse_outright => now >= @rules.refuse_outright
    :refuse_demotion => now >= @rules.refuse_demotion
    :refuse_trade =>
      now >= @rules.refuse_trade and now - @service_before(@joined) >= 3 * (@rules.with_club - 1)
  }
}

fn Model.shows(self, paper: Str) -> Bool {
  @papers.any(((name, end)) => name == paper and @diary.size < end)
}

fn Model.allows(self, kind: Kind, club: Str) -> Bool {
  if kind is :sign_major | :sign_minor { return @place is :nowhere }
  if @place is :nowhere { return false }

  may_go = not @is_hurt and (@shows("consent") or not @has(:refuse_demotion))
  may_stay = may_go and @shows("waivers") and (@shows("consent") or not @has(:refuse_outright))
  match kind {
    :promote => @place is not :up
    :demote => @place is :up | :back and (if @is_free_to_send_down() { may_go } else { may_stay })
    :outright => @place is not :farm and may_stay
    :trade => club != @club and (@shows(club) or not @has(:refuse_trade))
    :consent_trade => club != @club
    :injure => not @is_hurt
    :activate => @is_hurt
    :elect_free_agency => @has(:free_agency) and @diary.size % 10 < 3
    else => true
  }
}

fn Model.make(edit self, kind: Kind, club: Str) {
  today = @diary.size
  if kind is :sign_major | :sign_minor | :trade {
    if club != @club { @joined = today }
    @club = club
    @papers.clear()
  }

  if kind is :demote | :outright {
    @papers.retain(((name, _)) => name is not "waivers" | "consent")
  }

  match kind {
    :sign_major | :promote => @place = :up
    :sign_minor | :outright => @place = :farm
    :demote => @place = if @is_free_to_send_down() { :down } else { :farm }
    :clear_waivers => @papers.push(("waivers", today + @rules.waiver_days))
    :consent_demotion => @papers.push(("consent", today + @rules.consent_days))
    :consent_trade => @papers.push((club, today + @rules.consent_days))
    :injure | :activate => @is_hurt = kind is :injure
    :release | :elect_free_agency => {
      @place = :nowhere
      @is_hurt = false
    }
    :trade => {}
  }
}

// Keeps him up until he has the right, and returns that day.
fn Model.first_day_with(self, right: Right) -> Date {
  var future = Model { ..self, place: :up }
  while not future.has(right) { future.end_day() }
  Date.from_day_number(future.diary.size)
}

fn expect_same(book: Book, model: Model) {
  ann = report(book, "Ann", Date.from_day_number(model.diary.size))
  expect ann.service == model.rules.service(model.service_before(model.diary.size))
  expect ann.option_years_used == model.options_used()
  for verdict in ann.moves {
    expect (verdict.refusal is none) == model.allows(verdict.move, verdict.club else "Strangers")
  }

  for milestone in ann.rights {
    expect milestone.is_held == model.has(milestone.right)
    if not milestone.is_held and model.place is not :nowhere {
      expect milestone.dates?.begins == model.first_day_with(milestone.right)
    }
  }
}

test "a career agrees with the model" (rules: Rules, seed: u32) {
  // Extra promotions and demotions, and few releases, let a career run into every limit.
  kinds: List<Kind> = copy Kind.all + [:promote, :promote, :demote, :demote, :activate, :sign_major]
  clubs = ["Owls", "Bats", "Cats"]
  var rng = random.new(seed), book = Book.new(rules.league()), model = Model { rules }
  while model.diary.size < 120 {
    kind = kinds[rng.below(kinds.size)]
    club = clubs[rng.below(3)]
    date = Date.from_day_number(model.diary.size)
    move = Move { date, player: "Ann", kind, club: if kind.names_club { club } else { none } }
    if model.allows(kind, club) {
      book.record(move)
      model.make(kind, club)
    } else {
      expect book.record(move) fails
    }

    if rng.below(3) == 0 {
      for _ in 0..(if rng.below(12) == 0 { rng.below(25) } else { 1 }) { model.end_day() }
      expect_same(book, model)
    }
  }
}
