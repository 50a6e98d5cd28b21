// Screens a hotel's ratings as each one arrives, and holds those that are part of a burst.
import time { Date }
import server/saved_state { Tx }
import ./ledger { Sample }
import ./rating { Rating }
import ./score { Scores }
import ./screening { Lean, Seen, least_burst, pace_weeks, week }
import ./state { Burst, State }

// A longer run goes on in a new burst, so that each can be read and ruled on in one request.
pub const max_burst_size = 1_000

// Call this in the change that adds `new`, so that a rating which completes a burst is never seen
// in a score.
pub fn screen(edit state: State, edit tx: Tx, new: Rating) {
  day = new.rated_on.day_number()
  nearby = state.ratings
    .all_by(it => it.hotel_day)
    .from((new.hotel, day - week + 1))
    .before((new.hotel, day + week))
    .to_list()
  if nearby.size < least_burst { return }

  own = state.hotel_ledger.present(new.hotel)
  usual = usual_scores(own, state.town_ledger.present(new.town), day)
  usual_count = count_for_pace(own, day)
  for lean in Lean.all {
    // Held and rejected ratings are still suspects, so a run that goes on is caught at once.
    seen = nearby.map(((_, rating)) => Seen {
      day: rating.rated_on.day_number(),
      is_suspect: rating.status is not :released(_)
        and screening.lean(rating.stars, usual) == some(lean),
    })

    span = screening.find_burst(seen, day, usual_count) else continue
    var suspects = List<(Text, Rating)>()
    for at, it in seen {
      if it.is_suspect and span.first <= it.day <= span.last { suspects.push(nearby[at]) }
    }

    burst = Burst { hotel: new.hotel, lean, opened_on: time.date(tx.now), usual, usual_count }
    hold(edit state, edit tx, suspects, burst)
  }
}

// The hotel's scores on `day` without its ratings of the week up to then, which are left out of the
// town's average too. Otherwise a burst would help to make itself look usual.
fn usual_scores(own: Sample, town: Sample, day: Int) -> Scores {
  earlier = own.sum(rated => if rated <= day - week { score.weight(day - rated) } else { 0 })
  average = score.town_average(town.faded(day).minus(own.faded(day)).plus(earlier))
  score.hotel_scores(earlier, average)
}

// How many ratings count from the weeks before that week.
fn count_for_pace(own: Sample, day: Int) -> Size {
  last = day - week
  own.sum(rated => if last - pace_weeks * week < rated <= last { 1 } else { 0 }).size
}

// Holds the suspects that still count. They join an open burst that has one of the others, or else
// `new_burst` is opened for them.
fn hold(edit state: State, edit tx: Tx, suspects: [(Text, Rating)], new_burst: Burst) {
  var open = joinable_burst(state, suspects, new_burst.lean)
  for (stay, rating) in suspects {
    if rating.status is not :counted { continue }

    id = if open is some(id) and has_room(state, id) { id } else { tx.new_id() }
    if not state.bursts.has(id) { state.bursts.insert(id, new_burst) }
    state.move_rating(stay, :held(id), time.date(tx.now))
    open = id
  }
}

fn joinable_burst(state: State, suspects: [(Text, Rating)], lean: Lean) -> Text? {
  for (_, rating) in reverse suspects {
    :held(id) = rating.status else continue
    if state.bursts.get(id)?.lean == some(lean) and has_room(state, id) { return id }
  }

  none
}

fn has_room(state: State, burst: Str) -> Bool { state.burst_size(burst) < max_burst_size }
