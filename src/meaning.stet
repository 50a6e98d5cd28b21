// What the stored data means, in terms of the ratings themselves. This is only for claims, so it
// can be slow and obvious. `State.rules` proves that every change keeps `is_valid` true.
part of state

pub spec fn State.is_valid(self) -> Bool { @has_right_towns() and @has_right_sums() }

pub proof fn new_state_is_valid(day: Int) { claim State {}.is_valid() and State {}.ends_by(day) }

// Each rating is in the town that its hotel is in now.
pub spec fn State.has_right_towns(self) -> Bool {
  every stay: Text {
    if @ratings.row(stay) is some(rating) { @hotels.row(rating.hotel)?.town == rating.town }
  }
}

// Each hotel's and each town's sums are those of just its ratings that count.
pub spec fn State.has_right_sums(self) -> Bool {
  adds_up(@hotel_ledger, @ratings, :hotel) and adds_up(@town_ledger, @ratings, :town)
}

pub type Level = hotel | town

pub spec fn adds_up(ledger: Ledger, ratings: Ratings, level: Level) -> Bool {
  opaque
  every place: Text {
    every measure: Measure {
      ledger.total(place, measure) == total(ratings, level, place, measure)
    }
  }
}

// A measure of the ratings that count for a hotel or a town.
pub spec fn total(ratings: Ratings, level: Level, place: Text, measure: Measure) -> Int {
  opaque
  ratings.entries().sum(row => contribution(row.1, level, place, measure))
}

// A held or rejected rating adds nothing. A released one adds what it would have, if it had never
// been held.
pub spec fn contribution(rating: Rating, level: Level, place: Text, measure: Measure) -> Int {
  opaque
  spec own_place: Text = if level is :hotel { rating.hotel } else { rating.town }
  if own_place == place and copies(rating.status) == 1 { measure_of(rating, measure) } else { 0 }
}

pub spec fn measure_of(rating: Rating, measure: Measure) -> Int {
  opaque
  spec amount: Int = match measure.part {
    :size => 1
    :cleanliness => rating.stars.cleanliness
    :service => rating.stars.service
    :location => rating.stars.location
  }

  measure.weighing.share(time.epoch_day(rating.rated_on)) * amount
}

pub spec fn State.sums(self, level: Level, place: Text, weighing: Weighing) -> Sums {
  Sums {
    size: total(@ratings, level, place, Measure { weighing, part: :size }),
    cleanliness: total(@ratings, level, place, Measure { weighing, part: :cleanliness }),
    service: total(@ratings, level, place, Measure { weighing, part: :service }),
    location: total(@ratings, level, place, Measure { weighing, part: :location }),
  }
}

// The sums of the ratings that count now, with the weights that they have on `day`.
pub spec fn State.faded(self, level: Level, place: Text, day: Int) -> Sums {
  @sums(level, place, Weighing { faded_on: day })
}

// The sums that reports use for the end of a past day.
pub spec fn State.past_sums(self, day: Int, level: Level, place: Text, weighing: Weighing) -> Sums {
  spec ledger = if level is :hotel { @hotel_ledger } else { @town_ledger }
  Sums {
    size: ledger.total_at(day, place, Measure { weighing, part: :size }),
    cleanliness: ledger.total_at(day, place, Measure { weighing, part: :cleanliness }),
    service: ledger.total_at(day, place, Measure { weighing, part: :service }),
    location: ledger.total_at(day, place, Measure { weighing, part: :location }),
  }
}

// Nothing is recorded under a later day. That's so of today, unless the clock has been set back.
pub spec fn State.ends_by(self, day: Int) -> Bool {
  @hotel_ledger.ends_by(day)
    and @town_ledger.ends_by(day)
    and moved_by(@ratings, day)
    and settled_by(@hotels, day)
}

pub spec fn settled_by(hotels: Hotels, day: Int) -> Bool {
  opaque
  every id: Text {
    if hotels.row(id) is some(hotel) { hotel.is_settled_by(day) }
  }
}

pub spec fn Hotel.was_listed_by(self, day: Int) -> Bool {
  if @listed_on is some(date) { time.epoch_day(date) <= day } else { true }
}

pub spec fn Hotel.is_settled_by(self, day: Int) -> Bool {
  @was_listed_by(day) and every former in @former_towns { time.epoch_day(former.left_on) <= day }
}

// Each hotel that was listed by the end of that day still has the town that it had then.
pub spec fn towns_agree_on(hotels: Hotels, earlier: Hotels, day: Int) -> Bool {
  opaque

  claim if identical(hotels, earlier) { result }

  every id: Text {
    if earlier.row(id) is some(was) and was.was_listed_by(day) {
      hotels.row(id) is some(now)
        and now.was_listed_by(day)
        and now.town_on(day) == was.town_on(day)
    }
  }
}

pub spec fn moved_by(ratings: Ratings, day: Int) -> Bool {
  opaque
  every stay: Text {
    if ratings.row(stay) is some(rating) { time.epoch_day(rating.moved_on) <= day }
  }
}

pub spec fn State.agrees_on(self, other: State, day: Int) -> Bool {
  @hotel_ledger.agrees_on(other.hotel_ledger, day)
    and @town_ledger.agrees_on(other.town_ledger, day)
    and towns_agree_on(@hotels, other.hotels, day)
}

// A change that was made `today` has left each earlier day as it was, and recorded nothing under a
// later one.
pub spec fn State.only_changes(self, before: State, today: Date) -> Bool {
  every day: Int {
    if day < time.epoch_day(today) {
      @agrees_on(before, day)
    } else {
      if before.ends_by(day) { @ends_by(day) }
    }
  }
}

// All that `State.rules` proves about every row, in one line for a loop to keep.
pub spec fn State.keeps_books(self, before: State, today: Date) -> Bool {
  (not before.has_right_towns() or @has_right_towns())
    and (not before.has_right_sums() or @has_right_sums())
    and @only_changes(before, today)
}

// The sums that a report uses for a past day are those of the ratings that counted as it ended,
// which are the ones that were displayed. `then` is the state at that time.
pub proof fn past_is_as_it_was(
  then: State,
  now: State,
  day: Int,
  level: Level,
  place: Text,
  weighing: Weighing,
) {
  require then.is_valid(), then.ends_by(day), now.agrees_on(then, day)
  claim now.past_sums(day, level, place, weighing) == then.sums(level, place, weighing)
}

// And the town that it uses is the one that the hotel was displayed in.
pub proof fn past_town_is_as_it_was(then: State, now: State, day: Int, id: Text) {
  require then.ends_by(day), now.agrees_on(then, day)
  claim if then.hotels.row(id) is some(was) {
    now.hotels.row(id) is some(hotel) and hotel.town_on(day) == was.town
  }
}

// The sums at the end of a date, or now if that's today.
pub spec fn State.sums_on(
  self,
  date: Date,
  today: Date,
  level: Level,
  place: Text,
  weighing: Weighing,
) -> Sums {
  if date < today {
    @past_sums(time.epoch_day(date), level, place, weighing)
  } else {
    @sums(level, place, weighing)
  }
}

// The town that a hotel was in at the end of a date, or is in now if that's today.
pub spec fn Hotel.town_for(self, date: Date, today: Date) -> Text {
  if date < today { @town_on(time.epoch_day(date)) } else { @town }
}

pub spec fn State.faded_on(self, date: Date, today: Date, level: Level, place: Text) -> Sums {
  @sums_on(date, today, level, place, Weighing { faded_on: time.epoch_day(date) })
}

pub spec fn is_dated(rating: Rating, hotel: Text, first: Int, last: Int) -> Bool {
  rating.hotel == hotel and first <= time.epoch_day(rating.rated_on) <= last
}

// How many ratings a hotel has that are dated from one day through another, whatever their status.
pub spec fn number_dated(ratings: Ratings, hotel: Text, first: Int, last: Int) -> Int {
  ratings.entries().count(row => is_dated(row.1, hotel, first, last))
}

// How many of those are held or rejected.
pub spec fn number_set_aside(ratings: Ratings, hotel: Text, first: Int, last: Int) -> Int {
  ratings.entries().count(row => is_dated(row.1, hotel, first, last) and copies(row.1.status) == 0)
}

// The others are the size of those days' sum.
pub proof fn size_is_count(ratings: Ratings, hotel: Text, first: Int, last: Int) {
  spec measure = Measure { weighing: Weighing { first, last }, part: :size }
  claim total(ratings, :hotel, hotel, measure)
    == number_dated(ratings, hotel, first, last) - number_set_aside(ratings, hotel, first, last)

  prove every rating: Rating {
    contribution(rating, :hotel, hotel, measure)
      == if is_dated(rating, hotel, first, last) and copies(rating.status) == 1 { 1 } else { 0 }
  }
}

// If each stay adds the same amount in two tables, where no rating adds 0, they have the same sum.
pub proof fn same_sum(one: Ratings, other: Ratings, amount: fn(Rating) -> Int) {
  require every stay: Text {
    (if one.row(stay) is some(rating) { amount(rating) } else { 0 })
      == (if other.row(stay) is some(rating) { amount(rating) } else { 0 })
  }

  claim one.entries().sum(row => amount(row.1)) == other.entries().sum(row => amount(row.1))

  table_sums.sum_of_picked(one.contents(), one.entries(), _ => true, (_, it) => amount(it))
  table_sums.sum_of_picked(other.contents(), other.entries(), _ => true, (_, it) => amount(it))
  table_sums.same_amounts(one.contents(), other.contents(), amount)
}

pub proof fn same_number(one: Ratings, other: Ratings, is_wanted: fn(Rating) -> Bool) {
  require every stay: Text {
    (one.row(stay) is some(rating) and is_wanted(rating))
      == (other.row(stay) is some(rating) and is_wanted(rating))
  }

  claim one.entries().count(row => is_wanted(row.1))
    == other.entries().count(row => is_wanted(row.1))

  same_sum(one, other, rating => if is_wanted(rating) { 1 } else { 0 })
}

pub spec fn Batch.has(self, hotel: Text, rating: Rating) -> Bool {
  is_dated(rating, hotel, @day, @day) and rating.stars == @stars and rating.status == @status
}

// Each of a hotel's ratings of those days is in just one of the batches, whose sizes are right.
pub spec fn are_batches_of(
  batches: [Batch],
  ratings: Ratings,
  hotel: Text,
  first: Int,
  last: Int,
) -> Bool {
  opaque
  batches.all_distinct(batch => (batch.day, batch.stars, batch.status))
    and every batch in batches {
      batch.size == ratings.entries().count(row => batch.has(hotel, row.1))
    }
    and every row in ratings.entries() {
      if is_dated(row.1, hotel, first, last) { batches.any(batch => batch.has(hotel, row.1)) }
    }
}

// Whether a rating has been given a status if it was `picked`, and otherwise is as it was.
pub spec fn is_moved_if(picked: Bool, was: Rating, now: Rating?, status: Status) -> Bool {
  now is some(later) and if picked { later.status == status } else { later == was }
}

pub spec fn State.differs_only_in_disputes(self, before: State) -> Bool {
  identical(self, State { ..before, disputes: @disputes })
}
