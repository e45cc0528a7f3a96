import ./fixtures { majors }

test "a season earns at most a full year" {
  var counts = Counts.new(majors())
  counts.add_top_days(1, 100)
  counts.add_top_days(101, 183)
  expect counts.current == Tally { top_days: 183, service: 172 }
  counts.finish_season(183)
  counts.add_top_days(366, 370)
  expect counts.service() == 177
}

test "the twentieth day on option uses the year, and later days use no more" {
  var counts = Counts.new(majors())
  counts.add_option_days(19)
  expect counts.options_left() == 3
  counts.add_option_days(1)
  expect counts.options_left() == 2
  counts.add_option_days(100)
  counts.finish_season(183)
  expect (counts.options_left(), counts.service()) == (2, 0)
}

test "the last option year lasts until its season ends" {
  var counts = Counts.new(League { ..majors(), option_years: 1 })
  counts.add_option_days(20)
  expect counts.has_option()
  counts.finish_season(183)
  expect not counts.has_option()
}

test "a short option is credited on the last day, if the league does that" {
  credits_short_options = each(false, true)
  var counts = Counts.new(League { ..majors(), credits_short_options })
  counts.add_top_days(1, 164)
  counts.add_option_days(19)
  expect counts.service() == 164
  counts.finish_season(183)
  expect counts.service() == if credits_short_options { 172 } else { 164 }
  expect counts.reached_on(165) == if credits_short_options { 183 } else { none }
  expect counts.options_left() == 3
}

test "each day of service has its date" {
  var counts = Counts.new(majors())
  counts.add_top_days(1, 10)
  counts.add_top_days(15, 183)
  expect [1, 10, 11, 172].map(days => counts.reached_on(days)) == [some(1), 10, 15, 176]
  expect counts.reached_on(173) is none
}

test "the service in a balance has no dates" {
  var counts = Counts.new(majors(), Prior { service: 100 })
  counts.add_top_days(1, 10)
  expect [100, 101, 110].map(days => counts.reached_on(days)) == [none, some(1), 10]
}

const short = Scale { length: 67, counts_as: 186 }

test "a scaled season's total is rounded, however its days are split" {
  split = each(1..30)
  var counts = Counts.new(majors())
  counts.add_top_days(1, split, short)
  counts.add_top_days(split + 11, 40, short)
  expect counts.current == Tally { top_days: 30, service: 83 }
}

test "a scaled season earns at most a full year too" {
  var counts = Counts.new(majors(), Prior { service: 100 })
  counts.add_top_days(1, 67, short)
  expect counts.current == Tally { top_days: 67, service: 172 }
  expect [269, 270, 272, 273].map(days => counts.reached_on(days)) == [some(61), 62, 62, none]
}

test "a short option joins his top days before they're scaled, and is dated on the last day" {
  var counts = Counts.new(majors())
  counts.add_top_days(1, 2, short)
  counts.add_option_days(2)
  counts.finish_season(67, short)
  expect counts.finished == [Tally { top_days: 2, option_days: 2, service: 11 }]
  expect [3, 4, 6, 7, 11].map(days => counts.reached_on(days)) == [some(1), 2, 2, 67, 67]
}
