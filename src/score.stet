// How ratings become scores: older ones fade, and a thin sample is pulled toward a wider average.
import json { Json }
import ./formula { Sums }
import ./stars { Aspect }
import ./tally { Tally }

// A score as it's displayed, or the difference between two.
pub type Points = Decimal(2)
pub type Score = Points where 1 <= it <= 5

pub data Scores is Json { overall: Score, cleanliness: Score, service: Score, location: Score }

pub fn Scores.get(self, aspect: Aspect) -> Score {
  match aspect {
    :overall => @overall
    :cleanliness => @cleanliness
    :service => @service
    :location => @location
  }
}

// The weight of a rating on the day that it's given.
pub const fresh = 1_000_000
pub type Weight = Int where 0 <= it <= fresh

const half_life_days = 365

// A hotel is scored as if it also had 20 fresh ratings at its town's average.
const town_pull = 20 * fresh

// A town with less weight than 10 fresh ratings has the rest made up with neutral ones.
const least_town_weight = 10 * fresh
const neutral = Scores { overall: 3, cleanliness: 3, service: 3, location: 3 }

// By age in days. After 21 years, a weight rounds to nothing.
const weights: List<Weight> = List.filled_by(21 * half_life_days, age => exact_weight(age))

fn exact_weight(age: Int) -> Weight {
  share = F64(0.5).pow(F64(age) / F64(half_life_days))
  (share * F64(fresh)).round().to_int(0, fresh) else panic("a share is from 0 to 1")
}

// A rating has no weight before its date, or once it has faded away.
pub fn weight(age_days: Int) -> Weight {
  claim result == weight_at(age_days)

  weights.get(age_days) else 0
}

// The proofs take the table of weights as it is, and the tests check what's in it.
pub spec fn weight_at(age_days: Int) -> Int {
  opaque

  claim 0 <= result <= fresh
  claim if age_days < 0 { result == 0 }

  if 0 <= age_days < weights.size { weights[age_days] } else { 0 }
}

// The mean of the ratings together with `pull` more weight at `toward`, to the nearest hundredth.
// A half rounds up.
fn blend(faded: Tally, aspect: Aspect, toward: Score, pull: Size) -> Score {
  require faded.size + pull > 0
  claim is_nearest(
    result.units,
    100 * faded.thirds(aspect) + 3 * pull * toward.units,
    3 * (faded.size + pull),
  )
  claim result.units == formula.mean(Sums.of(faded), aspect, toward.units, pull)

  total = 100 * faded.thirds(aspect) + 3 * pull * toward.units
  divisor = 3 * (faded.size + pull)
  Points.units((2 * total + divisor) / (2 * divisor))
}

spec fn is_nearest(answer: Int, total: Int, divisor: Int) -> Bool {
  (2 * answer - 1) * divisor <= 2 * total < (2 * answer + 1) * divisor
}

fn blend_all(faded: Tally, toward: Scores, pull: Size) -> Scores {
  Scores {
    overall: blend(faded, :overall, toward.overall, pull),
    cleanliness: blend(faded, :cleanliness, toward.cleanliness, pull),
    service: blend(faded, :service, toward.service, pull),
    location: blend(faded, :location, toward.location, pull),
  }
}

pub fn town_average(faded: Tally) -> Scores {
  claim every aspect: Aspect {
    result.get(aspect).units == formula.town_average(Sums.of(faded), aspect)
  }

  blend_all(faded, neutral, max(least_town_weight - faded.size, 0))
}

pub fn hotel_scores(faded: Tally, town: Scores) -> Scores {
  // Each is the weighted mean of the hotel's ratings and 20 fresh ones at the town's average.
  claim every aspect: Aspect {
    is_nearest(
      result.get(aspect).units,
      100 * faded.thirds(aspect) + 3 * 20 * fresh * town.get(aspect).units,
      3 * (faded.size + 20 * fresh),
    )
  }

  claim every aspect: Aspect {
    result.get(aspect).units
      == formula.mean(Sums.of(faded), aspect, town.get(aspect).units, 20_000_000)
  }

  blend_all(faded, town, town_pull)
}

// What more ratings can do to a score, while the town's average stays put.
pub proof fn effect_of_more(own: Tally, more: Tally, town: Scores, aspect: Aspect) {
  spec before = hotel_scores(own, town).get(aspect).units
  spec after = hotel_scores(own.plus(more), town).get(aspect).units

  // Five stars never lower it, and one star never raises it.
  claim if more.thirds(aspect) == 15 * more.size { after >= before }
  claim if more.thirds(aspect) == 3 * more.size { after <= before }

  // A dozen that escape a hold move a hotel that has the weight of 300 fresh ones by 0.15 at most.
  claim if own.size >= 300 * fresh and more.size <= 12 * fresh { -15 <= after - before <= 15 }

  if hotel_scores(own, town) returns _ and hotel_scores(own.plus(more), town) returns _ {
    spec total = 100 * own.thirds(aspect) + 3 * town_pull * town.get(aspect).units
    spec size = 3 * (own.size + town_pull)
    mean_moves(before, after, total, size, 100 * more.thirds(aspect), 3 * more.size)
  }
}

// How a rounded mean, in hundredths, moves when `added` more weight brings `more` to its total.
proof fn mean_moves(before: Int, after: Int, total: Int, size: Int, more: Int, added: Int) {
  require size > 0, 100 * added <= more <= 500 * added, 100 <= before <= 500
  require is_nearest(before, total, size), is_nearest(after, total + more, size + added)
  claim if more == 500 * added { after >= before }
  claim if more == 100 * added { after <= before }
  claim if 80 * added <= 3 * size { -15 <= after - before <= 15 }
}
