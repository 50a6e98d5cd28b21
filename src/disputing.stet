// The routes by which hoteliers dispute ratings, and moderators read and dismiss those disputes.
import error
import format
import json { Json }
import time
import server/http { Later, Request, Response }
import server/saved_state { Tx }
import server/verbs { Verbs }
import ./access { Hotelier, Moderator }
import ./dispute { Dispute, DisputeKey, Reason, ShownDispute }
import ./ids { Id }
import ./paging { Wanted }
import ./query
import ./rating_list { ListedRating }
import ./state { database, Disputes, Ratings, State }

const max_open_disputes = 20

pub fn add_routes(edit router: http.Router<Text>) {
  router.write("PUT /hotels/:id/disputes/:stay", put_dispute)
  router.read("GET /disputes", list_disputes)
  router.write("POST /hotels/:id/disputes/:stay/dismissal", dismiss_dispute)
}

data NewDispute is Json { reason: Reason }

fn put_dispute(by: Hotelier, request: Request, stay: Id, new: NewDispute) -> Response {
  database.write(request, by.caller, (state, tx) => {
    status: u16 = if state.disputes.has((by.hotel, stay)) { 200 } else { 201 }
    http.json_of(status, open_dispute(edit state, edit tx, by.hotel, stay, new.reason))
  })
}

// Saves the dispute, unless it repeats one, and returns what's saved.
fn open_dispute(
  edit state: State,
  edit tx: Tx,
  hotel: Text,
  stay: Text,
  reason: Reason,
) -> ShownDispute {
  // This is all that a hotelier can send, and it changes nothing but that one dispute.
  claim state.differs_only_in_disputes(old state)
  claim state.disputes.differs_only_at(old state.disputes, (hotel, stay))
  claim if succeeds {
    result.hotel == hotel and result.stay == stay and result.reason == reason
  }

  // It's taken if it's a repeat, or the first of a rating that counts while the hotel has room.
  claim succeeds
    == ((old state).ratings.row(stay) is some(rating)
      and rating.hotel == hotel
      and if (old state).disputes.row((hotel, stay)) is some(saved) {
        saved.reason == reason
      } else {
        rating.status is :counted | :released(_)
          and (old state).disputes.rows_with(it => it.open_at, hotel).size() < 20
      })

  // Another hotel's stay has to look just like one that doesn't exist.
  rating = state.rating_at(hotel, stay) else fail error.not_found()
  key = (hotel, stay)
  if state.disputes.get(key) is some(saved) {
    if saved.reason != reason {
      fail error.conflict("this rating has been disputed already", code: "already_disputed")
    }

    return saved.shown(key)
  }

  if not rating.status.counts() {
    fail error.conflict("this rating isn't in the score", code: "not_counted")
  }

  if state.disputes.count_by(it => it.open_at, hotel) >= max_open_disputes {
    fail error.conflict("this hotel has too many open disputes", code: "too_many_disputes")
  }

  // Drawing an id is a write to the disk too, so a repeat mustn't do it.
  new = Dispute { reason, opened_on: time.date(tx.now), arrival: tx.new_id() }
  state.disputes.insert(key, new)
  new.shown(key)
}

data QueuedDispute is Json { dispute: format.Flat<ShownDispute>, rating: ListedRating }
data DisputeList is Json { disputes: List<QueuedDispute>, next: Text? }

fn list_disputes(_: Moderator, request: Request, sent: Later<Wanted>) -> DisputeList {
  wanted = query.read_strictly(request, sent)
  database.read(request, state => {
    queue = state.disputes.all_by(it => it.queue)
    page = queue.page(wanted.cursor, wanted.limit, (key, dispute) => {
      rating = state.ratings.get(key.1) else panic("every dispute has a rating")
      QueuedDispute {
        dispute: format.Flat(dispute.shown(key)),
        rating: rating_list.for_moderator(state, key.1, rating),
      }
    })

    DisputeList { disputes: page.items, next: page.next }
  })
}

fn dismiss_dispute(by: Moderator, request: Request, id: Id, stay: Id) -> Response {
  key: DisputeKey = (id, stay)
  database.write(request, by.caller, (state, _) => {
    var dispute = error.found(state.disputes.get(key))
    if dispute.status is not :open {
      fail error.conflict("this dispute is closed already", code: "already_closed")
    }

    dispute.status = :dismissed
    state.disputes.put(key, dispute)
    http.json_of(200, dispute.shown(key))
  })
}

// Closes any open disputes of ratings that have just had a ruling.
pub fn settle(edit disputes: Disputes, ratings: Ratings, stays: [Text]) {
  claim every key: DisputeKey {
    if (old disputes).row(key) is some(was) {
      is_settled_if(stays.has(key.1), key, was, disputes, ratings)
    }
  }

  for done, stay in stays {
    invariant every key: DisputeKey {
      if (old disputes).row(key) is some(was) {
        is_settled_if(stays[..done].has(key.1), key, was, disputes, ratings)
      }
    }

    rating = ratings.get(stay) else panic("only a saved rating has a ruling")
    var dispute = disputes.get((rating.hotel, stay)) else continue
    if dispute.status is not :open { continue }
    dispute.status = if rating.status is :rejected(_) { :upheld } else { :dismissed }
    disputes.put((rating.hotel, stay), dispute)
  }
}

// Whether a dispute has its rating's outcome if it was open and `picked`, and otherwise is as it
// was.
pub spec fn is_settled_if(
  picked: Bool,
  key: DisputeKey,
  was: Dispute,
  disputes: Disputes,
  ratings: Ratings,
) -> Bool {
  later = disputes.row(key) else return false
  if picked
      and was.status is :open
      and ratings.row(key.1) is some(rating)
      and rating.hotel == key.0 {
    if rating.status is :rejected(_) { later.status is :upheld } else { later.status is :dismissed }
  } else {
    later == was
  }
}
