// A hotel's latest ratings, as the public is shown them.
import json { Json }
import time { Date }
import ./stars { Stars }
import ./state { Ratings }

pub data PublicRating is Json { rated_on: Date, stars: Stars }

// Up to `most` of the ratings that count, so never one that's held or rejected. The newest come
// first, and those of one date are in the order of their stays' ids.
pub fn ratings_of(ratings: Ratings, hotel: Text, most: Size) -> List<PublicRating> {
  rows = ratings.all_by(it => it.newest_counting).under(hotel).limit(most).to_list()
  rows.map(((_, rating)) => PublicRating { rated_on: rating.rated_on, stars: rating.stars })
}
