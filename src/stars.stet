// What a guest gives a hotel.
import json { Json }

pub type Star = Int where 1 <= it <= 5

pub data Stars is Json { cleanliness: Star, service: Star, location: Star }
pub Stars is Ordered

// What a score is about. `overall` is the mean of the other three.
pub type Aspect = overall | cleanliness | service | location
