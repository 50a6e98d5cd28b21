// What counts as a burst: a week or a month with far more ratings than a hotel usually gets, many
// of which lean the same way from its usual scores. Days here are `Date.day_number()`s.
//
// The claims tie this code to burst_rule.stet, which proves what the rule catches and leaves alone.
import json { Json }
import ./burst_rule { Usual }
import ./score { Scores }
import ./stars { Aspect, Stars }
import ./tally { Tally }

// How long a burst may take. A hotel's ratings are searched for each, shortest first.
pub table Window | days: Int {
  week           | 7
  month          | 28
}

// The usual pace is taken over this many weeks.
pub const pace_weeks = 12
pub const pace_days = 7 * pace_weeks

pub const least_burst = 5

pub type Lean = high | low
pub Lean is Json

// A rating leans if it's half a star from the usual overall score. One that isn't can still lean
// by a star and a half in one aspect, so an attack on that aspect can't hide behind the other two.
pub fn lean(stars: Stars, usual: Scores) -> Lean? {
  // One star throughout leans at any hotel that scores 1.50 or more, and five at any up to 4.50.
  claim if Tally.of_one(stars).thirds(:overall) == 3 and usual.overall >= 1.5 {
    result is some(:low)
  }

  claim if Tally.of_one(stars).thirds(:overall) == 15 and usual.overall <= 4.5 {
    result is some(:high)
  }

  claim result == burst_rule.leaning(stars, Usual.of(usual))

  overall = gap(stars, usual, :overall)
  if overall <= -half_star { return :low }
  if overall >= half_star { return :high }
  if Aspect.all.any(aspect => gap(stars, usual, aspect) <= -3 * half_star) { return :low }
  if Aspect.all.any(aspect => gap(stars, usual, aspect) >= 3 * half_star) { return :high }
  none
}

// Gaps are in 300ths of a star, which both a mean of three and a score fit exactly.
const half_star = 150

fn gap(stars: Stars, usual: Scores, aspect: Aspect) -> Int {
  100 * Tally.of_one(stars).thirds(aspect) - 3 * usual.get(aspect).units
}

// Some of a hotel's ratings of one day, of which `size` add to its pace. Suspects lean the way
// that's being looked at.
pub data Seen { day: Int, size: Size, is_suspect: Bool }

// The first and last days of a burst.
pub data Span { first: Int, last: Int }

// Whether a window with `size` ratings has enough of them for a burst. `usual_count` is how many
// the hotel got in `pace_days`.
pub fn is_rush(size: Int, window: Window, usual_count: Size) -> Bool {
  size >= least_burst and size * pace_days >= 2 * usual_count * window.days
}

// The suspects are compared with the usual pace, and not with the window's other ratings, so
// padding can't dilute them.
fn is_burst(seen: [Seen], window: Window, start: Int, usual_count: Size) -> Bool {
  claim result == meets_rule(seen, window, start, usual_count)

  end = start + window.days
  size = seen.sum(it => if start <= it.day < end { it.size } else { 0 })
  suspects = seen.sum(it => if start <= it.day < end and it.is_suspect { it.size } else { 0 })
  suspects >= least_burst
    and suspects * pace_days >= usual_count * window.days
    and is_rush(size, window, usual_count)
}

// Looks at every such window that includes `day`, since ratings don't always arrive in the order of
// their dates. Returns the days that those with a burst cover.
pub fn find_burst(seen: [Seen], window: Window, day: Int, usual_count: Size) -> Span? {
  // The span is exactly that of the windows which meet the rule.
  claim every start in day - burst_rule.length(window) + 1..=day {
    if meets_rule(seen, window, start, usual_count) {
      result is some(span)
        and span.first <= start
        and start + burst_rule.length(window) - 1 <= span.last
    }
  }

  claim if result is some(span) {
    spec last_start = span.last - burst_rule.length(window) + 1
    day - burst_rule.length(window) < span.first <= last_start <= day
      and meets_rule(seen, window, span.first, usual_count)
      and meets_rule(seen, window, last_start, usual_count)
  }

  var found: Span? = none
  for start in day - window.days + 1..day + 1 {
    if is_burst(seen, window, start, usual_count) {
      found = Span { first: found?.first else start, last: start + window.days - 1 }
    }
  }

  found
}

pub spec fn meets_rule(seen: [Seen], window: Window, start: Int, usual_count: Int) -> Bool {
  opaque
  spec last = start + burst_rule.length(window) - 1
  burst_rule.is_enough(
    ratings_in(seen, start, last),
    suspects_in(seen, start, last),
    usual_count,
    window,
  )
}

pub spec fn ratings_in(seen: [Seen], first: Int, last: Int) -> Int {
  seen.sum(it => if first <= it.day <= last { it.size } else { 0 })
}

pub spec fn suspects_in(seen: [Seen], first: Int, last: Int) -> Int {
  seen.sum(it => if first <= it.day <= last and it.is_suspect { it.size } else { 0 })
}
