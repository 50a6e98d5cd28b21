// How screening reads a hotel's ratings without visiting each one.
part of state

// A hotel's ratings that have the same date, stars and status, and so are all screened alike.
pub data Batch { day: Int, stars: Stars, status: Status, size: Size }

// The hotel, the day, the stars, the stage and any burst.
pub type BatchKey = (Text, Int, Stars, Text, Text)

fn batch_key(hotel: Text, day: Int, stars: Stars, status: Status) -> BatchKey {
  (hotel, day, stars, status.stage().name, status.burst() else "")
}

pub fn State.count_set_aside(self, hotel: Text, first: Int, last: Int) -> Size {
  claim result == number_set_aside(@ratings, hotel, first, last)

  var total = 0
  for day in first..last + 1 {
    invariant total == number_set_aside(@ratings, hotel, first, day - 1)

    count: Count = @ratings.count_by(it => it.set_aside, (hotel, day))
    proof table_sums.size_of_picked(
      @ratings.rows_with(it => it.set_aside, (hotel, day)),
      @ratings.entries(),
      row => is_dated(row.1, hotel, day, day) and copies(row.1.status) == 0,
    )
    total += count
  }

  total
}

fn State.batch_of(self, rating: Rating) -> Batch {
  claim result.has(rating.hotel, rating)
  claim result.size == @ratings.entries().count(row => result.has(rating.hotel, row.1))

  day = rating.rated_on.day_number()
  key = batch_key(rating.hotel, day, rating.stars, rating.status)
  size: Count = @ratings.count_by(it => it.batch, key)
  batch = Batch { day, stars: rating.stars, status: rating.status, size }
  proof table_sums.size_of_picked(
    @ratings.rows_with(it => it.batch, key),
    @ratings.entries(),
    row => batch.has(rating.hotel, row.1),
  )
  batch
}

// A hotel's ratings that are dated from one day through another, in batches, oldest first. It reads
// only one of each batch, so that its time hardly depends on how busy the hotel is. A proof can't
// follow those leaps through the index, so it checks that they found each of the `count` just once.
pub fn State.batches(self, hotel: Text, first: Int, last: Int, count: Size) -> List<Batch> {
  claim if count == number_dated(@ratings, hotel, first, last) {
    are_batches_of(result, @ratings, hotel, first, last)
  }

  var batches = List<Batch>(), key: BatchKey? = none
  loop {
    invariant batches.all_distinct(batch => (batch.day, batch.stars, batch.status))
    invariant every batch in batches {
      first <= batch.day <= last
        and batch.size == @ratings.entries().count(row => batch.has(hotel, row.1))
        and key is some(done)
        and batch_key(hotel, batch.day, batch.stars, batch.status) <= done
    }

    var rest = @ratings.all_by(it => it.batch).through((hotel, last))
    rest = if key is some(done) { rest.after(done) } else { rest.from((hotel, first)) }
    rating = (rest.next() else break).value()
    batch = @batch_of(rating)
    found = batch_key(hotel, batch.day, batch.stars, batch.status)
    is_next = rating.hotel == hotel
      and first <= batch.day <= last
      and (if key is some(done) { done < found } else { true })
    if not is_next { panic("the index is in order") }
    batches.push(batch)
    key = found
  }

  if batches.sum(batch => batch.size) != count { panic("the index has every rating") }
  proof {
    table_sums.sum_of_groups(
      @ratings.entries(),
      batches,
      (row, batch) => batch.has(hotel, row.1),
      batch => batch.size,
      _ => true,
    )
    table_sums.same_count(
      @ratings.entries(),
      row => batches.any(batch => batch.has(hotel, row.1)),
      row => is_dated(row.1, hotel, first, last),
    )
  }

  batches
}

// The stays whose ratings are in a batch now.
pub fn State.stays_in(self, hotel: Text, batch: Batch) -> List<Text> {
  claim every stay: Text {
    result.has(stay) == (@ratings.row(stay) is some(rating) and batch.has(hotel, rating))
  }

  key = batch_key(hotel, batch.day, batch.stars, batch.status)
  @ratings.all_with_key(it => it.batch, key).keys()
}
