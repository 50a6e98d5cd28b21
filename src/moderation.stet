// The routes by which moderators read bursts and rule on them.
import error
import json { Json }
import time { Date }
import server/http { Later, Request, Response }
import server/verbs { Verbs }
import ./access { Moderator }
import ./dispute { DisputeKey }
import ./disputing
import ./ids { Id }
import ./paging { PageSize, default_page_size }
import ./query
import ./rating { Rating, Status }
import ./rating_list { ListedRating }
import ./score { Scores }
import ./screening { Lean, pace_weeks }
import ./state { Burst, database, is_moved_if, max_burst_body, Ruling, State, Verdict }

pub fn add_routes(edit router: http.Router<Text>) {
  router.read("GET /bursts", list_bursts)
  router.read("GET /bursts/:id", show_burst)
  router.with(
    http.Options { max_body: max_burst_body },
    group => group.write("POST /bursts/:id/ruling", rule),
  )
}

type Pace = Decimal(1)

// A burst that was opened by hand has `reason` and `opened_by`, in place of a lean and usual
// figures.
pub data Summary is Json {
  id: Text,
  hotel: Text,
  lean: Lean? = none,
  opened_on: Date,
  size: Int,
  usual_scores: Scores? = none,
  usual_per_week: Pace? = none,
  reason: Text? = none,
  opened_by: Text? = none,
  ruling: Ruling?,
}

pub fn summary(state: State, id: Str, burst: Burst) -> Summary {
  common = Summary {
    id,
    hotel: burst.hotel,
    opened_on: burst.opened_on,
    size: state.burst_size(id),
    ruling: burst.ruling,
  }

  match burst.origin {
    :found(finding) => Summary {
      ..common,
      lean: finding.lean,
      usual_scores: finding.usual,
      usual_per_week: Pace(finding.usual_count).div(pace_weeks, :half_up),
    }
    :by_hand(reason, moderator) => Summary { ..common, reason, opened_by: moderator }
  }
}

type Queue = open | ruled

data WantedBursts is http.Query {
  status: Queue = :open,
  cursor: Text = "",
  limit: PageSize = default_page_size,
}

data BurstList is Json { bursts: List<Summary>, next: Text? }

// The oldest come first.
fn list_bursts(_: Moderator, request: Request, sent: Later<WantedBursts>) -> BurstList {
  wanted = query.read_strictly(request, sent)
  database.read(request, state => {
    bursts = state.bursts.all_with_key(it => it.is_open, wanted.status is :open)
    page = bursts.page(wanted.cursor, wanted.limit, (id, burst) => summary(state, id, burst))
    BurstList { bursts: page.items, next: page.next }
  })
}

data Details is Json { burst: Summary, ratings: List<ListedRating> }

fn show_burst(_: Moderator, request: Request, id: Str) -> Details {
  database.read(request, state => {
    burst = error.found(state.bursts.get(id))
    members = state.burst_ratings(id)
    ratings = members.map(((stay, rating)) => rating_list.for_moderator(state, stay, rating))
    Details { burst: summary(state, id, burst), ratings }
  })
}

// `size` is the burst's size when the moderator read it. An open burst only grows, so the same size
// means the same ratings. The stays in `except` get the other verdict.
data NewRuling is Json { verdict: Verdict, size: Int, except: List<Id> = [] }

fn rule(by: Moderator, request: Request, id: Str, new: NewRuling) -> Response {
  database.write(request, by.caller, (state, tx) => {
    var burst = error.found(state.bursts.get(id))
    if burst.ruling is not none {
      fail error.conflict("this burst already has a ruling", code: "already_ruled")
    }

    today = time.date(tx.now)
    end_holds(edit state, id, new, today)
    burst.ruling = Ruling { verdict: new.verdict, moderator: tx.user_id, ruled_on: today }
    state.bursts.put(id, burst)
    http.json_of(200, summary(state, id, burst))
  })
}

fn end_holds(edit state: State, burst: Text, new: NewRuling, today: Date) {
  // It's refused only if the burst has another size than was read, or an exception isn't in it.
  spec members = (old state).ratings.rows_with(it => it.burst, burst)
  claim succeeds == (members.size() == new.size and every stay in new.except { members.has(stay) })

  // Each of the burst's ratings gets its verdict, and no other rating changes.
  claim every stay: Text {
    if succeeds and (old state).ratings.row(stay) is some(was) {
      is_moved_if(
        was.status.burst() == some(burst),
        was,
        state.ratings.row(stay),
        new.status_for(stay, burst),
      )
    }
  }

  // That closes the open disputes of those ratings, and changes no other dispute.
  claim every key: DisputeKey {
    if succeeds and (old state).disputes.row(key) is some(was) {
      disputing.is_settled_if(members.has(key.1), key, was, state.disputes, state.ratings)
    }
  }

  claim state.keeps_books(old state, today)

  stays = state.ratings.all_with_key(it => it.burst, burst).keys()
  if stays.size != new.size {
    fail error.conflict("the burst has another size now, so read it again", code: "burst_changed")
  }

  exceptions = Set.of(new.except.map(stay => Text(stay)))
  if not Set.of(stays).has_all(exceptions) {
    fail error.new(422, "a stay in except isn't in this burst", code: "not_in_burst")
  }

  for done, stay in stays {
    invariant state.keeps_books(old state, today)
    invariant every other: Text {
      if (old state).ratings.row(other) is some(was) {
        is_moved_if(
          stays[..done].has(other),
          was,
          state.ratings.row(other),
          new.status_for(other, burst),
        )
      }
    }

    is_released = (new.verdict is :release) != exceptions.has(stay)
    state.move_rating(
      stay,
      if is_released { Status.released(burst) } else { Status.rejected(burst) },
      today,
    )
  }

  disputing.settle(edit state.disputes, state.ratings, stays)
}

spec fn NewRuling.status_for(self, stay: Text, burst: Text) -> Status {
  match (@verdict, any listed in @except { listed == stay }) {
    (:release, false) | (:reject, true) => :released(burst)
    (:release, true) | (:reject, false) => :rejected(burst)
  }
}
