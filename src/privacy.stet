// Proves that no public reply depends on a held or rejected rating. Nothing calls this.
import error
import time { Date }
import ./latest
import ./listings { Listing, TownReply }
import ./paging { Wanted }
import ./rating { Rating }
import ./state { Level, State }
import ./weighing { Measure }

// Every route that anyone may call and that reads the stored data. Add a case for each new one.
pub type PublicGet = hotel(id: Text) | town(name: Text, wanted: Wanted)

type Outcome = hotel(Listing) | town(TownReply) | refused(error.Error)

fn outcome(stored: State, get: PublicGet, today: Int) -> Outcome fails nothing {
  match get {
    :hotel(id) => :hotel(listings.hotel_reply(stored, id, today) catch e { return :refused(e) })
    :town(name, wanted) =>
      :town(listings.town_reply(stored, name, wanted, today) catch e { return :refused(e) })
  }
}

// All that the public may learn of a stay's rating. One that's held or rejected looks like none,
// and one that's released looks as if it had never been held.
spec fn as_public(saved: Rating?) -> Rating? {
  rating = saved else return none
  if rating.status is :held(_) | :rejected(_) { return none }
  Rating { ..rating, status: :counted, moved_on: rating.rated_on }
}

// The two states may also differ in their stays, bursts, keys and history.
pub fn held_ratings_change_no_reply(
  one: State,
  other: State,
  get: PublicGet,
  today: Int,
) -> ProofOnly<Bool> fails nothing {
  proved require one.is_valid() and other.is_valid() and identical(one.hotels, other.hotels)
  proved require every stay: Text {
    as_public(one.ratings.row(stay)) == as_public(other.ratings.row(stay))
  }

  claim result

  prove every level: Level {
    every place: Text {
      every measure: Measure {
        state.total(one.ratings, level, place, measure)
          == state.total(other.ratings, level, place, measure)
      }
    }
  } by {
    state.same_sum(one.ratings, other.ratings, it => state.contribution(it, level, place, measure))
  }

  prove every hotel: Text { latest.count_alike(one.ratings, other.ratings, hotel) }
  prove every hotel: Text {
    every first: Date? {
      every second: Date? {
        if latest.is_last_date(first, one.ratings, hotel)
            and latest.is_last_date(second, other.ratings, hotel) {
          first == second
        }
      }
    }
  } by {
    latest.same_last_date(one.ratings, other.ratings, hotel)
  }

  proof if get is :hotel(id) { latest.same_latest(one.ratings, other.ratings, id, 5) }

  (first, second) = (outcome(one, get, today), outcome(other, get, today))
  proof_only(identical(first, second))
}
