// The stored data, and the rules that every change to it has to follow.
part meaning

import error
import json { Json }
import time { Date }
import server/saved_state { Tx }
import server/store
import ./access
import ./dispute { Dispute, DisputeKey, Reason }
import ./formula { Sums }
import ./ids { Id, Town }
import ./ledger { Ledger, Moves }
import ./proofs/table_sums
import ./rating { Rating, Status }
import ./rehold { Rehold, Reholds }
import ./score { Scores }
import ./screening { Lean }
import ./stars { Stars }
import ./tally { Tally }
import ./weighing { Measure, Weighing }

pub type HotelName = Text
  where 1 <= it.char_count() <= 200 and not it.is_blank(),
    "must be 1 to 200 characters, and not blank"

// `former_towns` are oldest first. A hotel that an early build saved has no `listed_on`.
pub data Hotel {
  name: HotelName,
  town: Town,
  listed_on: Date? = none,
  former_towns: List<FormerTown> = [],
}

pub data FormerTown { town: Town, left_on: Date }

// The town that it was in at the end of a day.
pub fn Hotel.town_on(self, day: Int) -> Town {
  @former_towns.first_where(former => day < former.left_on.day_number())?.town else @town
}

pub fn Hotel.move_to(edit self, town: Town, today: Date) {
  if town == @town { return }

  // A town that it's in for only part of a day is in no report, so it isn't kept.
  since = @former_towns.last()?.left_on else @listed_on
  if since != some(today) {
    @former_towns.push(FormerTown { town: @town, left_on: today })
  }

  @town = town
}

pub data HotelIndexes { town: store.Index<Text> }

pub HotelIndexes is store.Indexes<Text, Hotel> {
  fn add_keys(edit self, _id: Text, hotel: Hotel) { @town.add(hotel.town) }
}

pub type Hotels = store.Table<Text, Hotel, store.InMemory, HotelIndexes>

// The key itself is never stored.
pub data HotelierKey { hash: Text }

pub data KeyIndexes { hash: store.Index<Text> }

pub KeyIndexes is store.Indexes<Text, HotelierKey> {
  fn add_keys(edit self, _hotel: Text, key: HotelierKey) { @hash.add_unique(key.hash) }
}

// Only completed stays are stored.
pub data Stay { hotel: Id, guest: Id, checked_out: Date }

// A hotel's ratings that have the same date, stars and status, and so are all screened alike.
pub data Batch { day: Int, stars: Stars, status: Status, size: Size }

// The hotel, the day, the stars, the stage and any burst.
pub type BatchKey = (Text, Int, Stars, Text, Text)

fn batch_key(hotel: Text, day: Int, stars: Stars, status: Status) -> BatchKey {
  (hotel, day, stars, status.stage().name, status.burst() else "")
}

// `set_aside` has the held and rejected ratings, by hotel and day, and `rejected` just the latter.
// The ledger counts the others.
// `newest` has them all, by hotel and negated day, and `newest_counting` has just those that count.
// Its key ends with the stay, since a proof doesn't know the order of rows that share a key.
pub data RatingIndexes {
  batch: store.Index<BatchKey>,
  burst: store.Index<Text>,
  set_aside: store.Index<(Text, Int)>,
  rejected: store.Index<(Text, Int)>,
  newest: store.Index<(Text, Int)>,
  newest_counting: store.Index<(Text, Int, Text)>,
}

pub RatingIndexes is store.Indexes<Text, Rating> {
  fn add_keys(edit self, stay: Text, rating: Rating) {
    day = rating.rated_on.day_number()
    @batch.add(batch_key(rating.hotel, day, rating.stars, rating.status))
    @newest.add((rating.hotel, -day))
    match rating.status {
      :counted | :released(_) => @newest_counting.add((rating.hotel, -day, stay))
      :held(_) | :rejected(_) => @set_aside.add((rating.hotel, day))
    }

    if rating.status is :rejected(_) { @rejected.add((rating.hotel, day)) }
    if rating.status.burst() is some(id) { @burst.add(id) }
  }
}

pub type Ratings = store.Table<Text, Rating, store.InMemory, RatingIndexes>

pub type Verdict = release | reject
pub data Ruling is Json { verdict: Verdict, moderator: Text, ruled_on: Date }

// What a test looked for. `usual` and `usual_count` are what it compared the ratings with.
pub data Finding { lean: Lean, usual: Scores, usual_count: Int }

// How a burst came to be opened.
pub type Origin = found(Finding) | by_hand(reason: Reason, moderator: Text)

pub data Burst { hotel: Id, opened_on: Date, origin: Origin, ruling: Ruling? = none }

pub Burst is store.Row {
  version = 2

  fn upgrade(take old: BurstV1) -> Burst {
    finding = Finding { lean: old.lean, usual: old.usual, usual_count: old.usual_count }
    Burst {
      hotel: old.hotel,
      opened_on: old.opened_on,
      origin: :found(finding),
      ruling: old.ruling,
    }
  }
}

// A burst as it was saved while only a test could open one.
data BurstV1 {
  hotel: Id,
  lean: Lean,
  opened_on: Date,
  usual: Scores,
  usual_count: Int,
  ruling: Ruling? = none,
}

pub BurstV1 is store.Row

pub data BurstIndexes { is_open: store.Index<Bool> }

pub BurstIndexes is store.Indexes<Text, Burst> {
  fn add_keys(edit self, _id: Text, burst: Burst) { @is_open.add(burst.ruling is none) }
}

// These have only the open disputes, by hotel and by arrival.
pub data DisputeIndexes { open_at: store.Index<Text>, queue: store.Index<Text> }

pub DisputeIndexes is store.Indexes<DisputeKey, Dispute> {
  fn add_keys(edit self, key: DisputeKey, dispute: Dispute) {
    if dispute.status is :open {
      @open_at.add(key.0)
      @queue.add(dispute.arrival)
    }
  }
}

pub type Disputes = store.Table<DisputeKey, Dispute, store.InMemory, DisputeIndexes>

pub type State {
  pub hotels: store.Table<Text, Hotel, store.InMemory, HotelIndexes> = store.Table(),
  pub hotelier_keys: store.Table<Text, HotelierKey, store.InMemory, KeyIndexes> = store.Table(),
  pub stays: store.Table<Text, Stay> = store.Table(),
  // A rating's key is its stay's id, so a stay has no room for a second one.
  pub readonly ratings: Ratings = store.Table(),
  pub bursts: store.Table<Text, Burst, store.InMemory, BurstIndexes> = store.Table(),
  pub readonly reholds: Reholds = store.Table(),
  pub disputes: Disputes = store.Table(),
  pub readonly hotel_ledger: Ledger = Ledger(),
  pub readonly town_ledger: Ledger = Ledger(),
}

pub State is store.Tables

pub const database = saved_state.Database<State>.new()

// This and `move_rating` are the only ways to save a rating, and keep both ledgers in step with it.
pub fn State.add_rating(edit self, stay: Str, rating: Rating) {
  require rating.status is :counted
  claim @ledgers_gained(old self, rating, 1)
  claim if (old self).has_right_sums() { @has_right_sums() }
  claim @only_changes(old self, rating.moved_on)

  @ratings.insert(stay, rating)
  prove every level: Level {
    every place: Text {
      every measure: Measure {
        total(@ratings, level, place, measure) - total(old @ratings, level, place, measure)
          == contribution(rating, level, place, measure)
      }
    }
  }

  @record(rating)
}

pub fn State.move_rating(edit self, stay: Str, status: Status, today: Date) {
  // A hold takes just this rating out of both ledgers, a release puts it back under its original
  // date, and a rejection leaves it out. So does a hold of one that was rejected.
  claim (old @ratings).row(stay) is some(earlier)
    and @ratings.row(stay) is some(later)
    and later.status == status
    and later.rated_on == earlier.rated_on
    and @ledgers_gained(old self, earlier, copies(status) - copies(earlier.status))
  claim if (old self).has_right_sums() { @has_right_sums() }
  claim @only_changes(old self, today)
  claim @ratings.differs_only_at(old @ratings, stay)
  claim if (old @ratings).row(stay)?.status is some(:counted | :held(_)) {
    identical(@reholds, old @reholds)
  }

  was = @ratings.get(stay) else panic("only a saved rating is moved")
  if not was.status.may_become(status) { panic("a rating can't skip a stage or stay in one") }

  spec moving = was

  // If the clock has been set back, a rating still can't leave a score before it has entered it.
  rating = Rating {
    ..was,
    status,
    moved_on: if today < was.moved_on { was.moved_on } else { today },
  }

  if was.status is :released(burst) | :rejected(burst) {
    @reholds.insert((burst, stay), Rehold { was, held_on: rating.moved_on })
  }

  @ratings.put(stay, rating)
  prove every measure: Measure { measure_of(rating, measure) == measure_of(moving, measure) }
  prove every level: Level {
    every place: Text {
      every measure: Measure {
        total(@ratings, level, place, measure) - total(old @ratings, level, place, measure)
          == contribution(rating, level, place, measure)
            - contribution(moving, level, place, measure)
      }
    }
  }

  // A rejected rating is out of the scores already.
  if was.status is not :rejected(_) { @record(rating) }
}

// Records the move that gave a rating its status, under the rating's original date.
fn State.record(edit self, rating: Rating) {
  spec count = match rating.status {
    :counted | :released(_) => 1
    :held(_) => -1
    :rejected(_) => 0
  }

  claim @ledgers_gained(old self, rating, count)
  claim @only_changes(old self, rating.moved_on)
  claim every place: Text {
    every measure: Measure {
      spec gain = count * measure_of(rating, measure)
      @hotel_ledger.total(place, measure) - (old @hotel_ledger).total(place, measure)
          == (if place == rating.hotel { gain } else { 0 })
        and @town_ledger.total(place, measure) - (old @town_ledger).total(place, measure)
          == (if place == rating.town { gain } else { 0 })
    }
  }

  one = Tally.of_one(rating.stars)
  moves = match rating.status {
    :counted => Moves { added: one }
    :held(_) => Moves { held: one }
    :released(_) => Moves { released: one }
    :rejected(_) => return  // It left the scores when it was held.
  }

  (moved, rated) = (rating.moved_on.day_number(), rating.rated_on.day_number())
  prove every measure: Measure {
    moves.gain(rated, measure) == count * measure_of(rating, measure)
  }

  @hotel_ledger.record(rating.hotel, moved, rated, moves)
  @town_ledger.record(rating.town, moved, rated, moves)
}

// How many times a rating should count.
pub spec fn copies(status: Status) -> Int {
  if status is :held(_) | :rejected(_) { 0 } else { 1 }
}

spec fn State.ledgers_gained(self, before: State, rating: Rating, count: Int) -> Bool {
  spec rated = rating.rated_on.day_number()
  @hotel_ledger.gained(before.hotel_ledger, (rating.hotel, rated), count, rating.stars)
    and @town_ledger.gained(before.town_ledger, (rating.town, rated), count, rating.stars)
}

pub fn State.burst_size(self, id: Str) -> Int {
  @ratings.count_by(it => it.burst, id) + @reholds.count_under(id)
}

// A burst's stays in order, and their ratings with the statuses that it gave them.
pub fn State.burst_ratings(self, id: Str) -> List<(Text, Rating)> {
  present = @ratings.all_with_key(it => it.burst, id).to_list()
  former = @reholds.all().under(id).to_list().map(((key, rehold)) => (key.1, rehold.was))
  (present + former).sorted_by(member => member.0[..])
}

// A stay's rating, unless it's another hotel's.
pub fn State.rating_at(self, hotel: Str, stay: Str) -> Rating? {
  rating = try @ratings.get(stay)
  if rating.hotel == hotel { rating } else { none }
}

pub fn State.has_ratings(self, hotel: Str) -> Bool {
  claim result == any stay: Text { @ratings.row(stay) is some(rating) and rating.hotel == hotel }

  first = @ratings.all_by(it => it.batch).under(hotel).limit(1).keys()
  prove if first.size > 0 {
    @ratings.row(first[0]) is some(rating) and rating.hotel == hotel
  }

  not first.is_empty()
}

// How many of a date's places a hotel's ratings take up.
pub fn State.places_taken(self, hotel: Text, day: Int) -> Size {
  // Each that counts or is waiting for a ruling takes one, and nothing else does.
  claim result == @ratings.entries().count(row => {
    is_dated(row.1, hotel, day, day) and row.1.status is :counted | :held(_) | :released(_)
  })

  all: Count = @ratings.count_by(it => it.newest, (hotel, -day))
  rejected: Count = @ratings.count_by(it => it.rejected, (hotel, day))
  proof {
    table_sums.size_of_picked(
      @ratings.rows_with(it => it.newest, (hotel, -day)),
      @ratings.entries(),
      row => is_dated(row.1, hotel, day, day),
    )
    table_sums.size_of_picked(
      @ratings.rows_with(it => it.rejected, (hotel, day)),
      @ratings.entries(),
      row => is_dated(row.1, hotel, day, day) and row.1.status is :rejected(_),
    )
  }

  all - rejected
}

// The store stops counting at `1 << 50`, so a lower count is exact.
type Count = Int where 0 <= it < 1 << 50

pub fn State.count_set_aside(self, hotel: Text, first: Int, last: Int) -> Size {
  claim result == number_set_aside(@ratings, hotel, first, last)

  var total = 0
  for day in first..last + 1 {
    invariant total == number_set_aside(@ratings, hotel, first, day - 1)

    count: Count = @ratings.count_by(it => it.set_aside, (hotel, day))
    proof table_sums.size_of_picked(
      @ratings.rows_with(it => it.set_aside, (hotel, day)),
      @ratings.entries(),
      row => is_dated(row.1, hotel, day, day) and copies(row.1.status) == 0,
    )
    total += count
  }

  total
}

fn State.batch_of(self, rating: Rating) -> Batch {
  claim result.has(rating.hotel, rating)
  claim result.size == @ratings.entries().count(row => result.has(rating.hotel, row.1))

  day = rating.rated_on.day_number()
  key = batch_key(rating.hotel, day, rating.stars, rating.status)
  size: Count = @ratings.count_by(it => it.batch, key)
  batch = Batch { day, stars: rating.stars, status: rating.status, size }
  proof table_sums.size_of_picked(
    @ratings.rows_with(it => it.batch, key),
    @ratings.entries(),
    row => batch.has(rating.hotel, row.1),
  )
  batch
}

// A hotel's ratings that are dated from one day through another, in batches, oldest first. It reads
// only one of each batch, so that its time hardly depends on how busy the hotel is. A proof can't
// follow those leaps through the index, so it checks that they found each of the `count` just once.
pub fn State.batches(self, hotel: Text, first: Int, last: Int, count: Size) -> List<Batch> {
  claim if count == number_dated(@ratings, hotel, first, last) {
    are_batches_of(result, @ratings, hotel, first, last)
  }

  var batches = List<Batch>(), key: BatchKey? = none
  loop {
    invariant batches.all_distinct(batch => (batch.day, batch.stars, batch.status))
    invariant every batch in batches {
      first <= batch.day <= last
        and batch.size == @ratings.entries().count(row => batch.has(hotel, row.1))
        and key is some(done)
        and batch_key(hotel, batch.day, batch.stars, batch.status) <= done
    }

    var rest = @ratings.all_by(it => it.batch).through((hotel, last))
    rest = if key is some(done) { rest.after(done) } else { rest.from((hotel, first)) }
    rating = (rest.next() else break).value()
    batch = @batch_of(rating)
    found = batch_key(hotel, batch.day, batch.stars, batch.status)
    is_next = rating.hotel == hotel
      and first <= batch.day <= last
      and (if key is some(done) { done < found } else { true })
    if not is_next { panic("the index is in order") }
    batches.push(batch)
    key = found
  }

  if batches.sum(batch => batch.size) != count { panic("the index has every rating") }
  proof {
    table_sums.sum_of_groups(
      @ratings.entries(),
      batches,
      (row, batch) => batch.has(hotel, row.1),
      batch => batch.size,
      _ => true,
    )
    table_sums.same_count(
      @ratings.entries(),
      row => batches.any(batch => batch.has(hotel, row.1)),
      row => is_dated(row.1, hotel, first, last),
    )
  }

  batches
}

// The stays whose ratings are in a batch now.
pub fn State.stays_in(self, hotel: Text, batch: Batch) -> List<Text> {
  claim every stay: Text {
    result.has(stay) == (@ratings.row(stay) is some(rating) and batch.has(hotel, rating))
  }

  key = batch_key(hotel, batch.day, batch.stars, batch.status)
  @ratings.all_with_key(it => it.batch, key).keys()
}

pub State is saved_state.Stored {
  // Only hoteliers sign in with a stored key, which may have ended since their request began.
  fn check_caller(self, user: saved_state.AppUser, _now: Moment) {
    hash = user.key_hash else return
    if @hotelier_keys.find(it => it.hash, hash) is none { fail error.new(401) }
  }

  fn rules(before: State, after: State, edit tx: Tx) {
    // A new table won't compile until it's listed here.
    State {
      hotels,
      hotelier_keys,
      stays,
      ratings,
      bursts,
      reholds,
      disputes,
      hotel_ledger: _,
      town_ledger: _,
    } = after

    adds_bookings = not (hotels.all_changes(before.hotels, (_, _, _) => false)
      and hotelier_keys.all_changes(before.hotelier_keys, (_, _, _) => false)
      and stays.all_changes(before.stays, (_, _, _) => false)
      and ratings.all_changes(before.ratings, (_, was, _) => was is not none))
    tx.guard_rule(
      "only the booking system posts hotels, keys, stays and ratings",
      tx.role == access.booking_role or not adds_bookings,
    )

    towns_are_fixed = hotels.all_changes(before.hotels, (id, was, now) => {
      was?.town == now?.town or not after.has_ratings(id)
    })

    kept_hotels =
      tx.keeps_rule("a hotel stays in the town whose average has its ratings", towns_are_fixed)
    proved require kept_hotels

    stays_are_final = stays.all_changes(before.stays, (id, was, now) => {
      was is none or (now is none and not ratings.has(id))
    })

    kept_stays =
      tx.keeps_rule("a stay is never changed, or removed once it's rated", stays_are_final)
    proved require kept_stays

    today = time.date(tx.now)
    dates_have_come = stays.all_new_values(
      before.stays,
      it => it.checked_out,
      date => date <= today,
    ) and ratings.all_new_values(before.ratings, it => it.rated_on, date => date <= today)
    kept_dates = tx.keeps_rule("no stay or rating is dated in the future", dates_have_come)
    proved require kept_dates

    ratings_have_stays = ratings.all_changes(before.ratings, (id, was, now) => {
      was is not none or (now is some(rating) and after.has_stay_for(id, rating))
    })

    kept_link = tx.keeps_rule("a rating follows a stay at its hotel", ratings_have_stays)
    proved require kept_link

    towns_match = ratings.all_changes(before.ratings, (_, was, now) => {
      was is not none or (now is some(rating) and hotels.get(rating.hotel)?.town == rating.town)
    })

    kept_towns = tx.keeps_rule("a new rating is in its hotel's town", towns_match)
    proved require kept_towns

    ratings_are_final = ratings.all_changes(before.ratings, (_, was, now) => {
      was is none or (was is some(earlier) and now is some(later) and earlier.may_become(later))
    })

    kept_ratings =
      tx.keeps_rule("a rating is never replaced, redated or removed", ratings_are_final)
    proved require kept_ratings

    ends_no_hold = ratings.all_new_values(
      before.ratings,
      it => it.status,
      status => { status is :counted | :held(_) },
    )
    tx.guard_rule("only a moderator ends a hold", tx.role == access.moderator_role or ends_no_hold)

    rulings_are_final = bursts.all_old_rows(before.bursts, burst => burst.ruling is none)
    kept_rulings = tx.keeps_rule("a ruling is final", rulings_are_final)
    proved require kept_rulings

    // What a ruling gave a rating is put in `reholds` as it's held again, and nothing else ever is.
    members_are_kept = ratings.all_changes(before.ratings, (stay, was, _) => {
      if was?.status is some(:released(id) | :rejected(id)) {
        reholds.get((id, stay))?.was == was
      } else {
        true
      }
    })
      and reholds.all_changes(before.reholds, ((id, stay), was, now) => {
        was is none
          and now is some(rehold)
          and (rehold.was.status == :released(id) or rehold.was.status == :rejected(id))
          and before.ratings.get(stay) == some(rehold.was)
          and ratings.get(stay) != some(rehold.was)
      })

    kept_members =
      tx.keeps_rule("a ruled burst keeps its ratings as it left them", members_are_kept)
    proved require kept_members

    tx.guard_rule(
      "only a moderator holds a rating that has had a ruling",
      tx.role == access.moderator_role or reholds.all_changes(before.reholds, (_, _, _) => false),
    )

    // Otherwise a held rating would be in no moderator's queue.
    holds_are_open = ratings.all_new_values(
      before.ratings,
      it => it.status,
      status => {
        if status is :held(id) { after.is_open(id) } else { true }
      },
    )
      and bursts.all_changes(
        before.bursts,
        (id, _, _) => after.is_open(id) or not after.holds_any(id),
      )
    tx.guard_rule("every held rating is in an open burst", holds_are_open)

    hand_holds_are_whole = ratings.all_new_values(
      before.ratings,
      it => it.status,
      status => {
        if status is :held(id) {
          before.bursts.get(id)?.origin is not some(:by_hand(_, _))
        } else {
          true
        }
      },
    )
    tx.guard_rule("a burst that was opened by hand never grows", hand_holds_are_whole)

    moderates = not (ratings.all_changes(before.ratings, (_, _, _) => false)
      and bursts.all_changes(before.bursts, (_, _, _) => false))
    tx.guard_rule(
      "a hotelier changes no rating or burst",
      tx.role != access.hotelier_role or not moderates,
    )

    disputes_are_own = disputes.all_changes(before.disputes, (key, was, _) => {
      was is not none
        or (tx.role == access.hotelier_role and tx.user_id == access.hotelier_id(key.0))
    })

    tx.guard_rule("only a hotel's hotelier opens its disputes", disputes_are_own)

    disputes_have_ratings = disputes.all_changes(before.disputes, (key, was, _) => {
      was is not none or after.rating_at(key.0, key.1)?.status is some(:counted | :released(_))
    })

    kept_subjects =
      tx.keeps_rule("a new dispute is of a rating that counts at its hotel", disputes_have_ratings)
    proved require kept_subjects

    disputes_are_final = disputes.all_changes(before.disputes, (_, was, now) => {
      was is none or (was is some(earlier) and now is some(later) and earlier.may_become(later))
    })

    kept_disputes =
      tx.keeps_rule("a dispute changes only by being closed, once", disputes_are_final)
    proved require kept_disputes

    closes_no_dispute =
      disputes.all_new_values(before.disputes, it => it.status, status => status is :open)
    tx.guard_rule(
      "only a moderator closes a dispute",
      tx.role == access.moderator_role or closes_no_dispute,
    )

    // These are about every row, so they're only proved.
    if not tx.skips_proof {
      proved require if before.has_right_towns() { after.has_right_towns() }
      proved require if before.has_right_sums() { after.has_right_sums() }
      proved require after.only_changes(before, today)
    }
  }
}

fn State.has_stay_for(self, id: Text, rating: Rating) -> Bool {
  @stays.get(id) is some(stay)
    and stay.hotel == rating.hotel
    and stay.checked_out <= rating.rated_on
}

fn State.is_open(self, id: Str) -> Bool { @bursts.get(id) is some(burst) and burst.ruling is none }

fn State.holds_any(self, burst: Str) -> Bool {
  @ratings.all_with_key(it => it.burst, burst).values().any(rating => rating.status is :held(_))
}
