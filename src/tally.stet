// Sums of ratings. They're whole numbers, so adding a rating and taking it away again leaves no
// trace.
import ./stars { Aspect, Stars }

// `size` counts ratings, and the other fields add up their stars. In a faded tally, each rating is
// multiplied by its weight in all four.
pub data Tally { size: Int = 0, cleanliness: Int = 0, service: Int = 0, location: Int = 0 }
  where 0 <= size
    and size <= cleanliness <= 5 * size
    and size <= service <= 5 * size
    and size <= location <= 5 * size

// A tally's fields, so that a claim can be made of each in turn.
pub type Part = size | cleanliness | service | location

pub spec fn Tally.part(self, part: Part) -> Int {
  match part {
    :size => @size
    :cleanliness => @cleanliness
    :service => @service
    :location => @location
  }
}

pub fn Tally.of_one(stars: Stars) -> Tally {
  Tally {
    size: 1,
    cleanliness: stars.cleanliness,
    service: stars.service,
    location: stars.location,
  }
}

pub fn Tally.plus(self, other: Tally) -> Tally {
  Tally {
    size: @size + other.size,
    cleanliness: @cleanliness + other.cleanliness,
    service: @service + other.service,
    location: @location + other.location,
  }
}

// Every rating in `part` has to be in this tally too.
pub fn Tally.minus(self, part: Tally) -> Tally {
  Tally {
    size: @size - part.size,
    cleanliness: @cleanliness - part.cleanliness,
    service: @service - part.service,
    location: @location - part.location,
  }
}

pub fn Tally.times(self, weight: Size) -> Tally {
  Tally {
    size: @size * weight,
    cleanliness: @cleanliness * weight,
    service: @service * weight,
    location: @location * weight,
  }
}

// The sum for an aspect in thirds of a star, so that the overall mean needs no rounding yet.
pub fn Tally.thirds(self, aspect: Aspect) -> Int {
  claim 3 * @size <= result <= 15 * @size

  match aspect {
    :overall => @cleanliness + @service + @location
    :cleanliness => 3 * @cleanliness
    :service => 3 * @service
    :location => 3 * @location
  }
}
