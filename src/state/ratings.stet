// The table of ratings, and its lookups. A row is a `Rating`, from src/rating.stet.
part of state

// `set_aside` has the held and rejected ratings, by hotel and day, and `rejected` just the latter.
// The ledger counts the others.
// `newest` has them all, by hotel and negated day, and `newest_counting` has just those that count.
// Its key ends with the stay, since a proof doesn't know the order of rows that share a key.
pub data RatingIndexes {
  batch: store.Index<BatchKey>,
  burst: store.Index<Text>,
  set_aside: store.Index<(Text, Int)>,
  rejected: store.Index<(Text, Int)>,
  newest: store.Index<(Text, Int)>,
  newest_counting: store.Index<(Text, Int, Text)>,
}

pub RatingIndexes is store.Indexes<Text, Rating> {
  fn add_keys(edit self, stay: Text, rating: Rating) {
    day = rating.rated_on.day_number()
    @batch.add(batch_key(rating.hotel, day, rating.stars, rating.status))
    @newest.add((rating.hotel, -day))
    if rating.status.counts() {
      @newest_counting.add((rating.hotel, -day, stay))
    } else {
      @set_aside.add((rating.hotel, day))
    }

    if rating.status is :rejected(_) { @rejected.add((rating.hotel, day)) }
    if rating.status.burst() is some(id) { @burst.add(id) }
  }
}

pub type Ratings = store.Table<Text, Rating, store.InMemory, RatingIndexes>

// A stay's rating, unless it's another hotel's.
pub fn State.rating_at(self, hotel: Str, stay: Str) -> Rating? {
  rating = try @ratings.get(stay)
  if rating.hotel == hotel { rating } else { none }
}

pub fn State.has_ratings(self, hotel: Str) -> Bool {
  claim result == any stay: Text { @ratings.row(stay) is some(rating) and rating.hotel == hotel }

  first = @ratings.all_by(it => it.batch).under(hotel).limit(1).keys()
  prove if first.size > 0 {
    @ratings.row(first[0]) is some(rating) and rating.hotel == hotel
  }

  not first.is_empty()
}

// How many of a date's places a hotel's ratings take up.
pub fn State.places_taken(self, hotel: Text, day: Int) -> Size {
  // Each that counts or is waiting for a ruling takes one, and nothing else does.
  claim result == @ratings.entries().count(row => {
    is_dated(row.1, hotel, day, day) and row.1.status is :counted | :held(_) | :released(_)
  })

  all: Count = @ratings.count_by(it => it.newest, (hotel, -day))
  rejected: Count = @ratings.count_by(it => it.rejected, (hotel, day))
  proof {
    table_sums.size_of_picked(
      @ratings.rows_with(it => it.newest, (hotel, -day)),
      @ratings.entries(),
      row => is_dated(row.1, hotel, day, day),
    )
    table_sums.size_of_picked(
      @ratings.rows_with(it => it.rejected, (hotel, day)),
      @ratings.entries(),
      row => is_dated(row.1, hotel, day, day) and row.1.status is :rejected(_),
    )
  }

  all - rejected
}

// The store stops counting at `1 << 50`, so a lower count is exact.
type Count = Int where 0 <= it < 1 << 50

fn rating_rules(before: State, after: State, edit tx: Tx) {
  State { hotels, ratings, .. } = after

  ratings_have_stays = ratings.all_changes(before.ratings, (id, was, now) => {
    was is not none or (now is some(rating) and after.has_stay_for(id, rating))
  })

  kept_link = tx.keeps_rule("a rating follows a stay at its hotel", ratings_have_stays)
  proved require kept_link

  towns_match = ratings.all_changes(before.ratings, (_, was, now) => {
    was is not none or (now is some(rating) and hotels.get(rating.hotel)?.town == rating.town)
  })

  kept_towns = tx.keeps_rule("a new rating is in its hotel's town", towns_match)
  proved require kept_towns

  ratings_are_final = ratings.all_changes(before.ratings, (_, was, now) => {
    was is none or (was is some(earlier) and now is some(later) and earlier.may_become(later))
  })

  kept_ratings = tx.keeps_rule("a rating is never replaced, redated or removed", ratings_are_final)
  proved require kept_ratings
}

fn State.has_stay_for(self, id: Text, rating: Rating) -> Bool {
  @stays.get(id) is some(stay)
    and stay.hotel == rating.hotel
    and stay.checked_out <= rating.rated_on
}
