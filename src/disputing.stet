// The routes by which hoteliers dispute ratings, and moderators read and dismiss those disputes.
import error
import format
import json { Json }
import time
import server/http { Request, Response }
import server/verbs { Verbs }
import ./access { Hotelier, Moderator }
import ./dispute { Dispute, DisputeKey, Reason, ShownDispute }
import ./ids { Id }
import ./paging { Wanted }
import ./rating_list { ListedRating }
import ./state { database, Disputes, State }

const max_open_disputes = 20

pub fn add_routes(edit router: http.Router<Text>) {
  router.write("PUT /hotels/:id/disputes/:stay", put_dispute)
  router.read("GET /disputes", list_disputes)
  router.write("POST /hotels/:id/disputes/:stay/dismissal", dismiss_dispute)
}

data NewDispute is Json { reason: Reason }

fn put_dispute(by: Hotelier, request: Request, stay: Id, new: NewDispute) -> Response {
  database.write(request, by.caller, (state, tx) => {
    wanted = Dispute { reason: new.reason, opened_on: time.date(tx.now), arrival: tx.new_id() }
    status: u16 = if state.disputes.has((by.hotel, stay)) { 200 } else { 201 }
    http.json_of(status, open_dispute(edit state, by.hotel, stay, wanted))
  })
}

// Saves the dispute, unless it repeats one, and returns what's saved.
fn open_dispute(edit state: State, hotel: Text, stay: Text, new: Dispute) -> ShownDispute {
  // Another hotel's stay has to look just like one that doesn't exist.
  rating = state.rating_at(hotel, stay) else fail error.not_found()
  key = (hotel, stay)
  if state.disputes.get(key) is some(saved) {
    if saved.reason != new.reason {
      fail error.conflict("this rating has been disputed already", code: "already_disputed")
    }

    return saved.shown(key)
  }

  if rating.status is :held(_) | :rejected(_) {
    fail error.conflict("this rating isn't in the score", code: "not_counted")
  }

  if state.disputes.count_by(it => it.open_at, hotel) >= max_open_disputes {
    fail error.conflict("this hotel has too many open disputes", code: "too_many_disputes")
  }

  state.disputes.insert(key, new)
  new.shown(key)
}

data QueuedDispute is Json { dispute: format.Flat<ShownDispute>, rating: ListedRating }
data DisputeList is Json { disputes: List<QueuedDispute>, next: Text? }

fn list_disputes(_: Moderator, request: Request, wanted: Wanted) -> DisputeList {
  database.read(request, state => {
    queue = state.disputes.all_by(it => it.queue)
    page = queue.page(wanted.cursor, wanted.limit, (key, dispute) => {
      rating = state.ratings.get(key.1) else panic("every dispute has a rating")
      QueuedDispute {
        dispute: format.Flat(dispute.shown(key)),
        rating: rating_list.for_moderator(state, key.1, rating),
      }
    })

    DisputeList { disputes: page.items, next: page.next }
  })
}

fn dismiss_dispute(by: Moderator, request: Request, id: Id, stay: Id) -> Response {
  key: DisputeKey = (id, stay)
  database.write(request, by.caller, (state, _) => {
    var dispute = error.found(state.disputes.get(key))
    if dispute.status is not :open {
      fail error.conflict("this dispute is closed already", code: "already_closed")
    }

    dispute.status = :dismissed
    state.disputes.put(key, dispute)
    http.json_of(200, dispute.shown(key))
  })
}

// Closes any open dispute of a rating that has just had a ruling.
pub fn settle(edit disputes: Disputes, key: DisputeKey, is_released: Bool) {
  var dispute = disputes.get(key) else return
  if dispute.status is not :open { return }
  dispute.status = if is_released { :dismissed } else { :upheld }
  disputes.put(key, dispute)
}
