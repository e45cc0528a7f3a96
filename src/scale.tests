test "days are scaled to the nearest day, with a half going up" {
  expect [0, 1, 2, 3, 30, 67].map(days => Scale { length: 67, counts_as: 186 }.service_for(days))
    == [0, 3, 6, 8, 83, 186]
  expect [1, 2, 3].map(days => Scale { length: 60, counts_as: 150 }.service_for(days)) == [3, 5, 8]
  expect Scale {}.service_for(30) == 30
}

test "service is earned on the first day that brings him to it or past it" {
  scale = Scale { length: 60, counts_as: 150 }
  expect [1, 3, 4, 5, 6, 150].map(service => scale.days_to_earn(service)) == [1, 1, 2, 2, 3, 60]
}
