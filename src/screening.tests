import ./score { Score }
import ./stars { Star }

fn lean_at(usual: Score, cleanliness: Star, service: Star, location: Star) -> Lean? {
  scores = Scores { overall: usual, cleanliness: usual, service: usual, location: usual }
  lean(Stars { cleanliness, service, location }, scores)
}

test "a rating leans from half a star overall" {
  expect lean_at(4.5, 5, 5, 5) == :high and lean_at(4.51, 5, 5, 5) is none
  expect lean_at(4.5, 4, 4, 4) == :low and lean_at(4.49, 4, 4, 4) is none
}

test "a rating leans from a star and a half in one aspect, whatever the others make up" {
  expect lean_at(4.5, 3, 5, 5) == :low and lean_at(4.49, 3, 5, 5) is none
  expect lean_at(2.5, 2, 2, 4) == :high and lean_at(2.51, 2, 2, 4) is none
  expect lean_at(3, 1, 3, 5) == :low
}

fn on_day(day: Int, suspects: Size, others: Size = 0) -> List<Seen> {
  [Seen { day, size: suspects, is_suspect: true }, Seen { day, size: others, is_suspect: false }]
}

test "a quiet hotel has a burst from five suspects in seven days" {
  expect find_burst([], :week, 10, 0) is none
  expect find_burst(on_day(10, 4, others: 50), :week, 10, 0) is none
  expect find_burst(on_day(4, 4) + on_day(10, 1), :week, 10, 0) == Span { first: 4, last: 10 }
  expect find_burst(on_day(3, 4) + on_day(10, 1), :week, 10, 0) is none
}

test "a burst is found whichever of its ratings comes last" {
  seen = on_day(16, 2) + on_day(10, 2) + on_day(13, 1)
  expect find_burst(seen, :week, each(10, 13, 16), 0) == Span { first: 10, last: 16 }
}

test "a busy hotel needs twice its usual week, with a usual week's worth of suspects" {
  ten_a_week = 120
  expect find_burst(on_day(10, 10, others: 10), :week, 10, ten_a_week) is not none
  expect find_burst(on_day(10, 19), :week, 10, ten_a_week) is none
  expect find_burst(on_day(10, 9, others: 100), :week, 10, ten_a_week) is none
}

test "a quiet hotel also has a burst from five suspects in 28 days" {
  expect find_burst(on_day(30, 4, others: 50), :month, 30, 0) is none
  expect find_burst(on_day(3, 4) + on_day(30, 1), :month, each(3, 30), 0)
    == Span { first: 3, last: 30 }
  expect find_burst(on_day(2, 4) + on_day(30, 1), :month, each(2, 30), 0) is none
}

test "the usual number for 28 days is a third of the 12 weeks', and isn't rounded" {
  expect find_burst(on_day(30, 8, others: 8), :month, 30, 24) is not none
  expect find_burst(on_day(30, 15), :month, 30, 24) is none
  expect find_burst(on_day(30, 7, others: 100), :month, 30, 24) is none
  expect find_burst(on_day(30, 8, others: 100), :month, 30, 25) is none
  expect find_burst(on_day(30, 16), :month, 30, 25) is none
  expect find_burst(on_day(30, 9, others: 8), :month, 30, 25) is not none
}
