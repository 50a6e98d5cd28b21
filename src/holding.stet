// Screens a hotel's ratings as each one arrives, and holds those that are part of a burst.
part proofs/runs

import time { Date }
import server/saved_state { Tx }
import ./burst_rule { Search, Usual }
import ./ids { Id }
import ./ledger { Sample }
import ./proofs/table_sums
import ./rating { Rating }
import ./score { Scores }
import ./screening { Lean, Window, Seen, pace_days }
import ./state {
  Batch, Burst, Finding, Ratings, State, are_batches_of, is_dated, max_burst_size, number_dated,
  size_is_count,
}
import ./weighing { Weighing }

// The suspects in a burst that one window's search found.
data Run { hotel: Id, finding: Finding, suspects: List<Batch> }

spec fn Run.has(self, rating: Rating) -> Bool {
  opaque
  @suspects.any(batch => batch.has(@hotel, rating))
}

spec fn any_has(runs: [Run], rating: Rating) -> Bool {
  opaque
  runs.any(run => run.has(rating))
}

// This is the only way to add a rating, so one that completes a burst is never seen in a score.
pub fn add_and_screen(edit state: State, edit tx: Tx, stay: Str, new: Rating) {
  claim after State.add_rating(_, _, added) returned _ { screen(new: added) called }

  state.add_rating(stay, new)
  screen(edit state, edit tx, new)
}

// Whether a rating has been held if it counted and was `picked`, and otherwise is as it was.
spec fn is_held_if(picked: Bool, was: Rating, now: Rating?) -> Bool {
  now is some(later)
    and if picked and was.status is :counted { later.status is :held(_) } else { later == was }
}

// What the proof of `State.rules` needs from each step of screening. None holds a rating that has
// had a ruling, so `reholds` stays as it was, and every ruled burst keeps its ratings.
spec fn keeps_rules(after: State, before: State, today: Date) -> Bool {
  after.keeps_books(before, today) and identical(after.reholds, before.reholds)
}

fn screen(edit state: State, edit tx: Tx, new: Rating) {
  // It holds each rating that counts and is in a burst, and no other.
  claim every stay: Text {
    if (old state).has_right_sums() and (old state).ratings.row(stay) is some(was) {
      is_held_if(burst_rule.is_caught(old state, new, was), was, state.ratings.row(stay))
    }
  }

  claim keeps_rules(state, old state, time.date(tx.now))

  runs = find_runs(state, new)

  // Runs that lean the same way share a burst, so a moderator gets one for what both searches
  // catch.
  var open = Map<Lean, Text>()
  for run in runs {
    if not open.has(run.finding.lean) and joinable_burst(state, run) is some(id) {
      open[run.finding.lean] = id
    }
  }

  for done, run in runs {
    invariant every stay: Text {
      if (old state).ratings.row(stay) is some(was) {
        is_held_if(runs[..done].any(earlier => earlier.has(was)), was, state.ratings.row(stay))
      }
    }

    hold_run(edit state, edit tx, run, edit open)
  }
}

// The week's runs come first.
fn find_runs(state: State, new: Rating) -> List<Run> {
  claim every row in state.ratings.entries() {
    if state.has_right_sums() {
      any_has(result, row.1) == burst_rule.is_caught(state, new, row.1)
    }
  }

  // No one window has more ratings than all that include the date, so counting those is often
  // enough.
  own = state.hotel_ledger.present(new.hotel)
  windows = Window.all.filter(window => may_have_burst(state, own, new, window))
  longest = windows.last() else return []

  day = new.rated_on.day_number()
  (first, last) = (day - longest.days + 1, day + longest.days - 1)
  nearby = state.batches(new.hotel, first, last, count_near(state, own, new, longest))
  town = state.town_ledger.present(new.town)
  var runs = List<Run>()
  for done, window in windows {
    // The runs so far have just the ratings that the earlier windows' searches catch.
    invariant every row in state.ratings.entries() {
      if state.has_right_sums() {
        any_has(runs, row.1)
          == windows[..done].any(earlier => burst_rule.is_caught_in(state, new, earlier, row.1))
      }
    }

    usual = usual_scores(state, own, town, new, window)
    usual_count = count_for_pace(state, own, new, window)
    spec earlier_runs = runs
    for tried, lean in Lean.all {
      // They've gained just the ratings that this window's searches so far catch.
      invariant every row in state.ratings.entries() {
        spec is_found = Lean.all[..tried].any(way => {
          Search.of(state, new, window, way).catches(state.ratings, row.1)
        })

        if state.has_right_sums() {
          any_has(runs, row.1) == (any_has(earlier_runs, row.1) or is_found)
        }
      }

      finding = Finding { lean, usual, usual_count }
      if find_run(proof_only(state.ratings), nearby, new.hotel, window, day, finding) is some(run) {
        // Saying what one more run adds keeps the proof quick.
        prove every rating: Rating {
          any_has(runs + [run], rating) == (any_has(runs, rating) or run.has(rating))
        }

        runs.push(run)
      }
    }
  }

  runs
}

fn may_have_burst(state: State, own: Sample, new: Rating, window: Window) -> Bool {
  claim every rating: Rating {
    if state.has_right_sums() and own.is_present(state.hotel_ledger, new.hotel) and not result {
      not burst_rule.is_caught_in(state, new, window, rating)
    }
  }

  count = count_near(state, own, new, window)
  proof {
    too_few_for_a_burst(state.ratings, Search.of(state, new, window, :high))
    too_few_for_a_burst(state.ratings, Search.of(state, new, window, :low))
  }

  screening.is_rush(count, window, count_for_pace(state, own, new, window))
}

// How many ratings the hotel has in all the windows that include this one's date.
fn count_near(state: State, own: Sample, new: Rating, window: Window) -> Size {
  spec rated = time.epoch_day(new.rated_on)
  claim if state.has_right_sums() and own.is_present(state.hotel_ledger, new.hotel) {
    result
      == number_dated(state.ratings, new.hotel, rated - window.days + 1, rated + window.days - 1)
  }

  day = new.rated_on.day_number()
  (first, last) = (day - window.days + 1, day + window.days - 1)
  proof size_is_count(state.ratings, new.hotel, first, last)
  own.sum(Weighing { first, last }).size + state.count_set_aside(new.hotel, first, last)
}

fn find_run(
  ratings: ProofOnly<Ratings>,
  nearby: [Batch],
  hotel: Id,
  window: Window,
  day: Int,
  finding: Finding,
) -> Run? {
  spec search = Search {
    hotel,
    day,
    window,
    lean: finding.lean,
    usual: Usual.of(finding.usual),
    pace: finding.usual_count,
  }

  spec is_gathered =
    are_batches_of(nearby, ratings, hotel, day - window.days + 1, day + window.days - 1)
  claim every row in ratings.entries() {
    if is_gathered {
      (result is some(run) and run.has(row.1)) == search.catches(ratings, row.1)
    }
  }

  seen = nearby.map(batch => as_seen(batch, finding))

  prove every start in day - window.days + 1..=day {
    if is_gathered {
      screening.meets_rule(seen, window, start, search.pace) == search.has_burst(ratings, start)
    }
  } by {
    seen_as_ratings(seen, nearby, ratings, search, start)
  }

  span = try screening.find_burst(seen, window, day, finding.usual_count)
  var suspects = List<Batch>()
  for at, it in seen {
    invariant every batch: Batch {
      suspects.has(batch)
        == (nearby[..at].has(batch)
          and search.suspects(batch.stars, batch.status)
          and span.first <= batch.day <= span.last)
    }

    if it.is_suspect and span.first <= it.day <= span.last { suspects.push(nearby[at]) }
  }

  Run { hotel, finding, suspects }
}

// Held and rejected ratings that lean the burst's way are still suspects, so a run that goes on is
// caught at once. The others are left out, even of the pace, or they could get honest ones held.
fn as_seen(batch: Batch, finding: Finding) -> Seen {
  is_suspect = batch.status is not :released(_)
    and screening.lean(batch.stars, finding.usual) == some(finding.lean)
  adds_to_pace = is_suspect or batch.status.counts()
  Seen { day: batch.day, size: if adds_to_pace { batch.size } else { 0 }, is_suspect }
}

// The hotel's scores on the new rating's date without its ratings of the window up to then, which
// are left out of the town's average too. Otherwise a burst would help to make itself look usual.
fn usual_scores(state: State, own: Sample, town: Sample, new: Rating, window: Window) -> Scores {
  claim if state.has_right_sums()
      and own.is_present(state.hotel_ledger, new.hotel)
      and town.is_present(state.town_ledger, new.town) {
    Usual.of(result) == burst_rule.usual_for(state, new, window)
  }

  day = new.rated_on.day_number()
  earlier = own.sum(Weighing { last: day - window.days, faded_on: day })
  average = score.town_average(town.faded(day).minus(own.faded(day)).plus(earlier))
  score.hotel_scores(earlier, average)
}

// How many ratings count from the weeks before that window.
fn count_for_pace(state: State, own: Sample, new: Rating, window: Window) -> Size {
  claim if state.has_right_sums() and own.is_present(state.hotel_ledger, new.hotel) {
    result == burst_rule.pace_for(state.ratings, new, window)
  }

  last = new.rated_on.day_number() - window.days
  proof size_is_count(state.ratings, new.hotel, last - pace_days + 1, last)
  own.sum(Weighing { first: last - pace_days + 1, last }).size
}

// Holds the suspects that still count.
fn hold_run(edit state: State, edit tx: Tx, run: Run, edit open: Map<Lean, Text>) {
  claim every stay: Text {
    if (old state).ratings.row(stay) is some(was) {
      is_held_if(run.has(was), was, state.ratings.row(stay))
    }
  }

  claim keeps_rules(state, old state, time.date(tx.now))

  for done, batch in run.suspects {
    invariant every stay: Text {
      if (old state).ratings.row(stay) is some(was) {
        spec picked = run.suspects[..done].any(earlier => earlier.has(run.hotel, was))
        is_held_if(picked, was, state.ratings.row(stay))
      }
    }

    if batch.status is :counted { hold_batch(edit state, edit tx, batch, run, edit open) }
  }
}

// Holds them in the open burst for their lean while it has room, and otherwise in a new one.
fn hold_batch(edit state: State, edit tx: Tx, batch: Batch, run: Run, edit open: Map<Lean, Text>) {
  require batch.status is :counted
  claim every stay: Text {
    if (old state).ratings.row(stay) is some(was) {
      is_held_if(batch.has(run.hotel, was), was, state.ratings.row(stay))
    }
  }

  claim keeps_rules(state, old state, time.date(tx.now))

  // The stays are looked up only now, since an earlier run may have held some of them.
  stays = state.stays_in(run.hotel, batch)
  (lean, today) = (run.finding.lean, time.date(tx.now))
  burst = Burst { hotel: run.hotel, opened_on: today, origin: :found(run.finding) }
  for done, stay in stays {
    invariant every other: Text {
      if (old state).ratings.row(other) is some(was) {
        is_held_if(stays[..done].has(other), was, state.ratings.row(other))
      }
    }

    invariant keeps_rules(state, old state, time.date(tx.now))

    id = if open.get(lean) is some(id) and has_room(state, id) { id } else { tx.new_id() }
    if not state.bursts.has(id) { state.bursts.insert(id, burst) }
    state.move_rating(stay, :held(id), today)
    open[lean] = id
  }
}

// An open burst that has one of the suspects already. One that was opened by hand never grows.
fn joinable_burst(state: State, run: Run) -> Text? {
  for batch in reverse run.suspects {
    :held(id) = batch.status else continue
    some(:found(finding)) = state.bursts.get(id)?.origin else continue
    if finding.lean == run.finding.lean and has_room(state, id) { return id }
  }

  none
}

fn has_room(state: State, burst: Str) -> Bool { state.burst_size(burst) < max_burst_size }
