// The routes by which moderators read bursts and rule on them.
import error
import json { Json }
import time { Date }
import server/http { Request, Response }
import server/verbs { Verbs }
import ./access { Moderator }
import ./ids { Id }
import ./paging { PageSize }
import ./rating { Stage, Status }
import ./score { Scores }
import ./screening { Lean, pace_weeks }
import ./stars { Stars }
import ./state { Burst, database, Ruling, State, Verdict }

pub fn add_routes(edit router: http.Router<Text>) {
  router.read("GET /bursts", list_bursts)
  router.read("GET /bursts/:id", show_burst)

  // There's room to list every stay of the largest burst as an exception.
  router.with(
    http.Options { max_body: 131_072 },
    group => group.write("POST /bursts/:id/ruling", rule),
  )
}

type Pace = Decimal(1)

data Summary is Json {
  id: Text,
  hotel: Text,
  lean: Lean,
  opened_on: Date,
  size: Int,
  usual_scores: Scores,
  usual_per_week: Pace,
  ruling: Ruling?,
}

fn summary(state: State, id: Str, burst: Burst) -> Summary {
  Summary {
    id,
    hotel: burst.hotel,
    lean: burst.lean,
    opened_on: burst.opened_on,
    size: state.burst_size(id),
    usual_scores: burst.usual,
    usual_per_week: Pace(burst.usual_count).div(pace_weeks, :half_up),
    ruling: burst.ruling,
  }
}

type Queue = open | ruled
data WantedBursts is http.Query { status: Queue = :open, cursor: Text = "", limit: PageSize = 50 }
data BurstList is Json { bursts: List<Summary>, next: Text? }

// The oldest come first.
fn list_bursts(_: Moderator, request: Request, wanted: WantedBursts) -> BurstList {
  database.read(request, state => {
    bursts = state.bursts.all_with_key(it => it.is_open, wanted.status is :open)
    page = bursts.page(wanted.cursor, wanted.limit, (id, burst) => summary(state, id, burst))
    BurstList { bursts: page.items, next: page.next }
  })
}

data Member is Json {
  stay: Text,
  guest: Text,
  checked_out: Date,
  rated_on: Date,
  stars: Stars,
  status: Stage,
}

data Details is Json { burst: Summary, ratings: List<Member> }

fn show_burst(_: Moderator, request: Request, id: Str) -> Details {
  database.read(request, state => {
    burst = error.found(state.bursts.get(id))
    ratings = state.ratings.all_with_key(it => it.burst, id).to_list().map(((stay_id, rating)) => {
      stay = state.stays.get(stay_id) else panic("every rating has a stay")
      Member {
        stay: stay_id,
        guest: stay.guest,
        checked_out: stay.checked_out,
        rated_on: rating.rated_on,
        stars: rating.stars,
        status: rating.status.stage(),
      }
    })

    Details { burst: summary(state, id, burst), ratings }
  })
}

// `size` is the burst's size when the moderator read it. An open burst only grows, so the same size
// means the same ratings. The stays in `except` get the other verdict.
data NewRuling is Json { verdict: Verdict, size: Int, except: List<Id> = [] }

fn rule(by: Moderator, request: Request, id: Str, new: NewRuling) -> Response {
  database.write(request, by.caller, (state, tx) => {
    var burst = error.found(state.bursts.get(id))
    if burst.ruling is not none {
      fail error.conflict("this burst already has a ruling", code: "already_ruled")
    }

    stays = state.ratings.all_with_key(it => it.burst, id).keys()
    if stays.size != new.size {
      fail error.conflict("the burst has another size now, so read it again", code: "burst_changed")
    }

    exceptions = Set.of(new.except.map(stay => Text(stay)))
    if not Set.of(stays).has_all(exceptions) {
      fail error.new(422, "a stay in except isn't in this burst", code: "not_in_burst")
    }

    today = time.date(tx.now)
    spec before = state
    for stay in stays {
      invariant state.keeps_books(before, today)

      is_released = (new.verdict is :release) != exceptions.has(stay)
      state.move_rating(
        stay,
        if is_released { Status.released(id) } else { Status.rejected(id) },
        today,
      )
    }

    burst.ruling = Ruling { verdict: new.verdict, moderator: tx.user_id, ruled_on: today }
    state.bursts.put(id, burst)
    http.json_of(200, summary(state, id, burst))
  })
}
