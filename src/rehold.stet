// The record of each time that a rating was held again after a ruling.
import time { Date }
import server/store
import ./rating { Rating }
import ./tally { Tally }
import ./weighing { Weighing }

// `was` is the rating as the ruling left it, which is how that ruling's burst goes on showing it.
pub data Rehold { was: Rating, held_on: Date }

// `after_release` has the holds of released ratings, by hotel and the day of the hold.
pub data ReholdIndexes { after_release: store.Index<(Text, Int)> }

pub ReholdIndexes is store.Indexes<(Text, Text), Rehold> {
  fn add_keys(edit self, _key: (Text, Text), rehold: Rehold) {
    if rehold.was.status is :released(_) {
      @after_release.add((rehold.was.hotel, rehold.held_on.day_number()))
    }
  }
}

// The key is the ruled burst, and the rating's stay.
pub type Reholds = store.Table<(Text, Text), Rehold, store.InMemory, ReholdIndexes>

// Adds up a hotel's ratings, once for each time that they were released and then held again after
// one day and by the end of another.
pub fn undone_releases(
  reholds: Reholds,
  hotel: Text,
  after: Int,
  through: Int,
  weighing: Weighing,
) -> Tally {
  var total = Tally {}
  for row in reholds
      .all_by(it => it.after_release)
      .after((hotel, after))
      .through((hotel, through)) {
    released = row.value().was
    if released.moved_on.day_number() > after {
      weight = weighing.weight(released.rated_on.day_number())
      total = total.plus(Tally.of_one(released.stars).times(weight))
    }
  }

  total
}
