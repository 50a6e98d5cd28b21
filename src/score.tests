import ./stars { Star, Stars }

fn ratings(count: Size, stars: Star, age_days: Int = 0) -> Tally {
  all = Stars { cleanliness: stars, service: stars, location: stars }
  Tally.of_one(all).times(count).times(weight(age_days))
}

const four = Scores { overall: 4, cleanliness: 4, service: 4, location: 4 }

test "a weight halves each year, never grows, and fades to nothing" {
  expect [0, 365, 730].map(age => Int(weight(age))) == [1_000_000, 500_000, 250_000]
  for age in 0..10_000 { expect weight(age + 1) <= weight(age) }
  expect weight(21 * 365 - 1) == 0 and weight(-1) == 0
}

test "a thin sample stays near the town's average, and a large one leaves it" {
  expect hotel_scores(Tally {}, four) == four
  expect hotel_scores(ratings(1, 5), four).overall == 4.05
  expect hotel_scores(ratings(20, 5), four).overall == 4.50
  expect hotel_scores(ratings(1_980, 5), four).overall == 4.99
}

test "forty ratings from a year ago count as twenty fresh ones" {
  expect hotel_scores(ratings(40, 2, age_days: 365), four).overall == 3.00
}

test "each aspect has its own score, and the overall one is their mean" {
  own = Tally.of_one(Stars { cleanliness: 5, service: 2, location: 1 }).times(20 * fresh)
  expect hotel_scores(own, four)
    == Scores { overall: 3.33, cleanliness: 4.5, service: 3, location: 2.5 }
}

test "a town's average is made up with neutral ratings only until it has ten" {
  expect town_average(Tally {}) == neutral
  expect town_average(ratings(1, 5)).overall == 3.20
  expect town_average(ratings(10, 5)).overall == 5.00
  expect town_average(ratings(30, 5).plus(ratings(10, 1))).overall == 4.00
}

test "a billion ratings don't overflow" {
  expect hotel_scores(ratings(1_000_000_000, 5), four).overall == 5.00
}
