// README.md's "How scores are worked out", for claims. It has its own copy of each number and
// shares no code with score.stet, so that one slip can't change both. Scores here are in
// hundredths.
import ./stars { Aspect }
import ./tally { Tally }

// A Tally with no limits. A fresh rating has a weight of a million.
pub spec data Sums { size: Int, cleanliness: Int, service: Int, location: Int }

pub spec fn Sums.of(tally: Tally) -> Sums {
  Sums {
    size: tally.size,
    cleanliness: tally.cleanliness,
    service: tally.service,
    location: tally.location,
  }
}

pub spec fn Sums.minus(self, part: Sums) -> Sums {
  Sums {
    size: @size - part.size,
    cleanliness: @cleanliness - part.cleanliness,
    service: @service - part.service,
    location: @location - part.location,
  }
}

pub spec fn town_average(town: Sums, aspect: Aspect) -> Int {
  mean(town, aspect, 300, max(10_000_000 - town.size, 0))
}

pub spec fn hotel_score(own: Sums, town: Sums, aspect: Aspect) -> Int {
  mean(own, aspect, town_average(town, aspect), 20_000_000)
}

// The mean of the ratings and `extra` more weight at `level`. A half rounds up.
pub spec fn mean(sums: Sums, aspect: Aspect, level: Int, extra: Int) -> Int {
  opaque
  spec thirds = match aspect {
    :overall => sums.cleanliness + sums.service + sums.location
    :cleanliness => 3 * sums.cleanliness
    :service => 3 * sums.service
    :location => 3 * sums.location
  }

  spec weight = sums.size + extra
  if weight <= 0 {
    level
  } else {
    (200 * thirds + 6 * extra * level + 3 * weight) / (6 * weight)
  }
}
