// Screens a hotel's ratings as each one arrives, and holds those that are part of a burst.
import time { Date }
import server/saved_state { Tx }
import ./ledger { Sample }
import ./rating { Rating }
import ./score { Scores }
import ./screening { Lean, Period, Seen, pace_days }
import ./state { Batch, Burst, State, number_dated, size_is_count }
import ./weighing { Weighing }

// A longer run goes on in a new burst, so that each can be read and ruled on in one request.
pub const max_burst_size = 1_000

// The suspects in a burst that one period's test found, and what to open if they have none to join.
data Run { suspects: List<Batch>, burst: Burst }

// Call this in the change that adds `new`, so that a rating which completes a burst is never seen
// in a score.
pub fn screen(edit state: State, edit tx: Tx, new: Rating) {
  claim if (old state).has_right_towns() { state.has_right_towns() }
  claim state.only_changes(old state, time.date(tx.now))

  runs = find_runs(state, new, time.date(tx.now))

  // Runs that lean the same way share a burst, so a moderator gets one for what both tests catch.
  var open = Map<Lean, Text>()
  for run in runs {
    if not open.has(run.burst.lean) and joinable_burst(state, run) is some(id) {
      open[run.burst.lean] = id
    }
  }

  for run in runs {
    invariant if (old state).has_right_towns() { state.has_right_towns() }
    invariant state.only_changes(old state, time.date(tx.now))

    hold(edit state, edit tx, run, edit open)
  }
}

// The week's runs come first.
fn find_runs(state: State, new: Rating, today: Date) -> List<Run> {
  day = new.rated_on.day_number()

  // No one period has more ratings than all that include `day`, so counting those is often enough.
  own = state.hotel_ledger.present(new.hotel)
  periods = Period.all.filter(period => {
    screening.is_rush(count_near(state, own, new, period), period, count_for_pace(own, period, day))
  })

  longest = periods.last() else return []
  nearby = state.batches(
    new.hotel,
    day - longest.days + 1,
    day + longest.days - 1,
    count_near(state, own, new, longest),
  )
  town = state.town_ledger.present(new.town)
  var runs = List<Run>()
  for period in periods {
    (usual, usual_count) = (usual_scores(own, town, period, day), count_for_pace(own, period, day))
    for lean in Lean.all {
      burst = Burst { hotel: new.hotel, lean, opened_on: today, usual, usual_count }
      if find_run(nearby, period, day, burst) is some(run) { runs.push(run) }
    }
  }

  runs
}

// How many ratings the hotel has in all the periods that include this one's date.
fn count_near(state: State, own: Sample, new: Rating, period: Period) -> Size {
  spec rated = time.epoch_day(new.rated_on)
  claim if state.is_valid() and own.is_present(state.hotel_ledger, new.hotel) {
    result
      == number_dated(state.ratings, new.hotel, rated - period.days + 1, rated + period.days - 1)
  }

  day = new.rated_on.day_number()
  (first, last) = (day - period.days + 1, day + period.days - 1)
  proof size_is_count(state.ratings, new.hotel, first, last)
  own.sum(Weighing { first, last }).size + state.count_set_aside(new.hotel, first, last)
}

fn find_run(nearby: [Batch], period: Period, day: Int, burst: Burst) -> Run? {
  // Held and rejected ratings are still suspects, so a run that goes on is caught at once.
  seen = nearby.map(batch => Seen {
    day: batch.day,
    size: batch.size,
    is_suspect: batch.status is not :released(_)
      and screening.lean(batch.stars, burst.usual) == some(burst.lean),
  })

  span = try screening.find_burst(seen, period, day, burst.usual_count)
  var suspects = List<Batch>()
  for at, it in seen {
    if it.is_suspect and span.first <= it.day <= span.last { suspects.push(nearby[at]) }
  }

  Run { suspects, burst }
}

// The hotel's scores on `day` without its ratings of the period up to then, which are left out of
// the town's average too. Otherwise a burst would help to make itself look usual.
fn usual_scores(own: Sample, town: Sample, period: Period, day: Int) -> Scores {
  earlier = own.sum(Weighing { last: day - period.days, faded_on: day })
  average = score.town_average(town.faded(day).minus(own.faded(day)).plus(earlier))
  score.hotel_scores(earlier, average)
}

// How many ratings count from the weeks before that period.
fn count_for_pace(own: Sample, period: Period, day: Int) -> Size {
  last = day - period.days
  own.sum(Weighing { first: last - pace_days + 1, last }).size
}

// Holds the suspects that still count, in the open burst for their lean while it has room, and
// otherwise in a new one.
fn hold(edit state: State, edit tx: Tx, run: Run, edit open: Map<Lean, Text>) {
  claim if (old state).has_right_towns() { state.has_right_towns() }
  claim state.only_changes(old state, time.date(tx.now))

  // The stays are looked up only now, since an earlier run may have held some of them.
  counted = run.suspects.filter(batch => batch.status is :counted)
  for stay in counted.flat_map(batch => state.stays_in(run.burst.hotel, batch)) {
    invariant if (old state).has_right_towns() { state.has_right_towns() }
    invariant state.only_changes(old state, time.date(tx.now))

    id = if open.get(run.burst.lean) is some(id) and has_room(state, id) { id } else { tx.new_id() }
    if not state.bursts.has(id) { state.bursts.insert(id, run.burst) }
    state.move_rating(stay, :held(id), time.date(tx.now))
    open[run.burst.lean] = id
  }
}

// An open burst that has one of the suspects already.
fn joinable_burst(state: State, run: Run) -> Text? {
  for batch in reverse run.suspects {
    :held(id) = batch.status else continue
    if state.bursts.get(id)?.lean == some(run.burst.lean) and has_room(state, id) { return id }
  }

  none
}

fn has_room(state: State, burst: Str) -> Bool { state.burst_size(burst) < max_burst_size }
