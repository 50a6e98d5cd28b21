// Screens a hotel's ratings as each one arrives, and holds those that are part of a burst.
import time { Date }
import server/saved_state { Tx }
import ./ledger { Sample }
import ./rating { Rating }
import ./score { Scores }
import ./screening { Lean, Period, Seen, least_burst, pace_days }
import ./state { Burst, State }

// A longer run goes on in a new burst, so that each can be read and ruled on in one request.
pub const max_burst_size = 1_000

// The suspects in a burst that one period's test found, and what to open if they have none to join.
data Run { suspects: List<(Text, Rating)>, burst: Burst }

// Call this in the change that adds `new`, so that a rating which completes a burst is never seen
// in a score.
pub fn screen(edit state: State, edit tx: Tx, new: Rating) {
  runs = Period.all.flat_map(period => find_runs(state, new, period, time.date(tx.now)))

  // Runs that lean the same way share a burst, so a moderator gets one for what both tests catch.
  var open = Map<Lean, Text>()
  for run in runs {
    if not open.has(run.burst.lean) and joinable_burst(state, run) is some(id) {
      open[run.burst.lean] = id
    }
  }

  for run in runs { hold(edit state, edit tx, run, edit open) }
}

fn find_runs(state: State, new: Rating, period: Period, today: Date) -> List<Run> {
  day = new.rated_on.day_number()
  nearby = state.ratings
    .all_by(it => it.hotel_day)
    .from((new.hotel, day - period.days + 1))
    .before((new.hotel, day + period.days))
    .to_list()
  if nearby.size < least_burst { return [] }

  own = state.hotel_ledger.present(new.hotel)
  usual = usual_scores(own, state.town_ledger.present(new.town), period, day)
  usual_count = count_for_pace(own, period, day)
  var runs = List<Run>()
  for lean in Lean.all {
    // Held and rejected ratings are still suspects, so a run that goes on is caught at once.
    seen = nearby.map(((_, rating)) => Seen {
      day: rating.rated_on.day_number(),
      is_suspect: rating.status is not :released(_)
        and screening.lean(rating.stars, usual) == some(lean),
    })

    span = screening.find_burst(seen, period, day, usual_count) else continue
    var suspects = List<(Text, Rating)>()
    for at, it in seen {
      if it.is_suspect and span.first <= it.day <= span.last { suspects.push(nearby[at]) }
    }

    burst = Burst { hotel: new.hotel, lean, opened_on: today, usual, usual_count }
    runs.push(Run { suspects, burst })
  }

  runs
}

// The hotel's scores on `day` without its ratings of the period up to then, which are left out of
// the town's average too. Otherwise a burst would help to make itself look usual.
fn usual_scores(own: Sample, town: Sample, period: Period, day: Int) -> Scores {
  earlier = own.sum(rated => if rated <= day - period.days { score.weight(day - rated) } else { 0 })
  average = score.town_average(town.faded(day).minus(own.faded(day)).plus(earlier))
  score.hotel_scores(earlier, average)
}

// How many ratings count from the weeks before that period.
fn count_for_pace(own: Sample, period: Period, day: Int) -> Size {
  last = day - period.days
  own.sum(rated => if last - pace_days < rated <= last { 1 } else { 0 }).size
}

// Holds the suspects that still count, in the open burst for their lean while it has room, and
// otherwise in a new one.
fn hold(edit state: State, edit tx: Tx, run: Run, edit open: Map<Lean, Text>) {
  for (stay, _) in run.suspects {
    // An earlier run may have held it since this one was found.
    if state.ratings.get(stay)?.status is not some(:counted) { continue }

    id = if open.get(run.burst.lean) is some(id) and has_room(state, id) { id } else { tx.new_id() }
    if not state.bursts.has(id) { state.bursts.insert(id, run.burst) }
    state.move_rating(stay, :held(id), time.date(tx.now))
    open[run.burst.lean] = id
  }
}

// An open burst that has one of the suspects already.
fn joinable_burst(state: State, run: Run) -> Text? {
  for (_, rating) in reverse run.suspects {
    :held(id) = rating.status else continue
    if state.bursts.get(id)?.lean == some(run.burst.lean) and has_room(state, id) { return id }
  }

  none
}

fn has_room(state: State, burst: Str) -> Bool { state.burst_size(burst) < max_burst_size }
