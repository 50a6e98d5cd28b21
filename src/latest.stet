// A hotel's latest ratings, as the public is shown them.
part proofs/same_latest

import json { Json }
import time { Date }
import ./stars { Stars }
import ./state { Ratings }

pub data PublicRating is Json { rated_on: Date, stars: Stars }

// Up to `most` of the ratings that count, so never one that's held or rejected. The newest come
// first, and those of one date are in the order of their stays' ids.
pub fn ratings_of(ratings: Ratings, hotel: Text, most: u8) -> List<PublicRating> {
  claim are_latest(result, ratings, hotel, most)

  stays = newest_stays(ratings, hotel, most)
  stays.map(stay => {
    rating = ratings.get(stay) else panic("an index has only saved ratings")
    PublicRating { rated_on: rating.rated_on, stars: rating.stars }
  })
}

pub fn last_rated_on(ratings: Ratings, hotel: Text) -> Date? {
  claim is_last_date(result, ratings, hotel)

  ratings_of(ratings, hotel, 1).first()?.rated_on
}

fn newest_stays(ratings: Ratings, hotel: Text, most: u8) -> List<Text> {
  claim are_newest(result, ratings, hotel, most)

  stays = ratings.all_by(it => it.newest_counting).under(hotel).limit(most).keys()

  // A proof can't tell that a walk gives each of an index's entries just once.
  for at, stay in stays {
    invariant every i in 0..at {
      every j in 0..i { stays[j] != stays[i] }
    }

    if stays[..at].has(stay) { panic("a rating is in the index once") }
  }

  stays
}

pub spec fn are_latest(shown: [PublicRating], ratings: Ratings, hotel: Text, most: Int) -> Bool {
  opaque
  any stays: List<Text> {
    are_newest(stays, ratings, hotel, most) and are_from(shown, stays, ratings)
  }
}

// A rating that counts has that date, and none has a later one. It's none only if none counts.
pub spec fn is_last_date(last: Date?, ratings: Ratings, hotel: Text) -> Bool {
  opaque
  if last is some(date) {
    any stay: Text {
      counts_at(ratings, stay, hotel) and ratings.row(stay)?.rated_on == date
    }
      and every stay: Text {
        if counts_at(ratings, stay, hotel) and ratings.row(stay) is some(rating) {
          rating.rated_on <= date
        }
      }
  } else {
    every stay: Text { not counts_at(ratings, stay, hotel) }
  }
}

// Each has the date and the stars that its stay's guest gave.
spec fn are_from(shown: [PublicRating], stays: [Text], ratings: Ratings) -> Bool {
  shown.size == stays.size and every at in 0..stays.size {
    ratings.row(stays[at]) is some(rating)
      and shown[at].rated_on == rating.rated_on
      and shown[at].stars == rating.stars
  }
}

// Their ratings count and are in order, and another is left out only if `most` come before it.
spec fn are_newest(stays: [Text], ratings: Ratings, hotel: Text, most: Int) -> Bool {
  stays.size <= most
    and every stay in stays { counts_at(ratings, stay, hotel) }
    and every at in 0..stays.size {
      every earlier in 0..at { comes_before(ratings, stays[earlier], stays[at]) }
    }
    and every other: Text {
      if counts_at(ratings, other, hotel) and not stays.has(other) {
        stays.size == most and every stay in stays { comes_before(ratings, stay, other) }
      }
    }
}

spec fn counts_at(ratings: Ratings, stay: Text, hotel: Text) -> Bool {
  ratings.row(stay) is some(rating)
    and rating.hotel == hotel
    and rating.status is :counted | :released(_)
}

spec fn comes_before(ratings: Ratings, stay: Text, other: Text) -> Bool {
  ratings.row(stay) is some(first)
    and ratings.row(other) is some(second)
    and (first.rated_on > second.rated_on or (first.rated_on == second.rated_on and stay < other))
}
