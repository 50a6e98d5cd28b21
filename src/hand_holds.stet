// The route by which a moderator holds ratings that no search has caught.
import error
import json { Json }
import time { Date }
import server/http { Request, Response }
import server/verbs { Verbs }
import ./access { Moderator }
import ./dispute { Reason }
import ./ids { Id }
import ./moderation
import ./state { Burst, database, is_moved_if, max_burst_body, max_burst_size, State }

pub fn add_routes(edit router: http.Router<Text>) {
  router.with(
    http.Options { max_body: max_burst_body },
    group => group.write("POST /hotels/:id/holds", post_hold),
  )
}

type Stays = List<Id>
  where 1 <= it.size <= max_burst_size and Set.of(it).size == it.size,
    "must be 1 to 1,000 different ids"

data NewHold is Json { stays: Stays, reason: Reason }

fn post_hold(by: Moderator, request: Request, id: Id, new: NewHold) -> Response {
  database.write(request, by.caller, (state, tx) => {
    if not state.hotels.has(id) { fail error.not_found() }

    (burst_id, today) = (tx.new_id(), time.date(tx.now))
    hold_all(edit state, id, new.stays.map(stay => Text(stay)), burst_id, today)
    burst = Burst { hotel: id, opened_on: today, origin: :by_hand(new.reason, tx.user_id) }
    state.bursts.insert(burst_id, burst)
    http.json_of(201, moderation.summary(state, burst_id, burst))
  })
}

fn hold_all(edit state: State, hotel: Text, stays: [Text], burst: Text, today: Date) {
  // It's refused just when a stay has no rating at the hotel, or one that's held already.
  claim succeeds == every stay in stays {
    (old state).ratings.row(stay) is some(was) and was.hotel == hotel and was.status is not :held(_)
  }

  // Those ratings are then held in the burst, and no other changes. If it's refused, none does.
  claim every stay: Text {
    if (old state).ratings.row(stay) is some(was) {
      is_moved_if(succeeds and stays.has(stay), was, state.ratings.row(stay), :held(burst))
    }
  }

  claim state.keeps_books(old state, today)

  if stays.any(stay => state.rating_at(hotel, stay) is none) {
    fail error.new(422, "one of the stays has no rating at this hotel", code: "unknown_rating")
  }

  if stays.any(stay => state.ratings.get(stay)?.status is some(:held(_))) {
    fail error.conflict("one of the ratings is held already", code: "already_held")
  }

  for done, stay in stays {
    invariant state.keeps_books(old state, today)
    invariant every other: Text {
      if (old state).ratings.row(other) is some(was) {
        is_moved_if(stays[..done].has(other), was, state.ratings.row(other), :held(burst))
      }
    }

    state.move_rating(stay, :held(burst), today)
  }
}
