// Which dates' ratings a sum takes in, and how much each counts for. Days are `Date.day_number()`s.
import ./score { Weight }
import ./tally { Part, Tally }

// A rating that's dated from `first` through `last` has the weight that it has faded to by the day
// `faded_on`. Without that day it counts as one.
pub data Weighing {
  first: Int = Int.min_value(),
  last: Int = Int.max_value(),
  faded_on: Int? = none,
}

// Takes in every rating as one, however old it is, so that a sum's size is a count.
pub const one_each = Weighing {}

pub inline fn Weighing.weight(self, rated: Int) -> Weight {
  claim result == @share(rated)

  if rated < @first or rated > @last { return 0 }
  if @faded_on is some(day) { score.weight(day - rated) } else { 1 }
}

pub spec fn Weighing.share(self, rated: Int) -> Int {
  opaque

  claim result >= 0

  if not (@first <= rated <= @last) { return 0 }
  if @faded_on is some(day) { score.weight_at(day - rated) } else { 1 }
}

// One field of a weighed sum. Every score and count is worked out from these, so sums that agree on
// every measure give the same replies.
pub data Measure { weighing: Weighing, part: Part }

// What some ratings of one date add to it.
pub spec fn Measure.of(self, rated: Int, sums: Tally) -> Int {
  opaque

  claim if sums == Tally {} { result == 0 }

  @weighing.share(rated) * sums.part(@part)
}
