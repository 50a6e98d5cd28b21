// Why held and rejected ratings make no difference to which ratings are the latest.
part of latest

// The same ratings count at a hotel in both tables, with the same dates and stars.
pub spec fn count_alike(one: Ratings, other: Ratings, hotel: Text) -> Bool {
  opaque
  every stay: Text {
    counts_at(one, stay, hotel) == counts_at(other, stay, hotel)
      and if counts_at(one, stay, hotel) {
        one.row(stay)?.rated_on == other.row(stay)?.rated_on
          and one.row(stay)?.stars == other.row(stay)?.stars
      } else {
        true
      }
  }
}

// Those ratings alone decide what's shown.
pub proof fn same_latest(one: Ratings, other: Ratings, hotel: Text, most: u8) {
  require count_alike(one, other, hotel)
  claim every first: List<PublicRating> {
    every second: List<PublicRating> {
      if are_latest(first, one, hotel, most) and are_latest(second, other, hotel, most) {
        identical(first, second)
      }
    }
  }

  prove every first: List<Text> {
    every second: List<Text> {
      if are_newest(first, one, hotel, most) and are_newest(second, other, hotel, most) {
        first == second
      }
    }
  } by {
    if are_newest(first, one, hotel, most) and are_newest(second, other, hotel, most) {
      same_start(first, second, one, hotel, most, min(first.size, second.size))
    }
  }
}

pub proof fn same_last_date(one: Ratings, other: Ratings, hotel: Text) {
  require count_alike(one, other, hotel)
  claim every first: Date? {
    every second: Date? {
      if is_last_date(first, one, hotel) and is_last_date(second, other, hotel) { first == second }
    }
  }
}

proof fn same_start(
  first: [Text],
  second: [Text],
  ratings: Ratings,
  hotel: Text,
  most: Int,
  count: Int,
) {
  require are_newest(first, ratings, hotel, most), are_newest(second, ratings, hotel, most)
  require 0 <= count <= min(first.size, second.size)
  claim every at in 0..count { first[at] == second[at] }
  claim (count == first.size) == (count == second.size)
  decreases count

  if count > 0 { same_start(first, second, ratings, hotel, most, count - 1) }
}
