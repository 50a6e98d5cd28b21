// README.md's rule for a burst, in terms of the stored ratings, for claims. It has its own copy of
// each number and shares no code with screening.stet, so that one slip can't change both.
part proofs/set_aside

import time
import ./formula { Sums }
import ./rating { Rating, Status }
import ./score { Scores }
import ./screening { Lean, Window }
import ./stars { Stars }
import ./state { Level, Ratings, State, is_dated, number_dated, number_set_aside }
import ./weighing { Measure, Weighing }

pub spec fn length(window: Window) -> Int {
  if window is :week { 7 } else { 28 }
}

// A hotel's usual scores, in hundredths.
pub spec data Usual { overall: Int, cleanliness: Int, service: Int, location: Int }

pub spec fn Usual.of(scores: Scores) -> Usual {
  Usual {
    overall: scores.overall.units,
    cleanliness: scores.cleanliness.units,
    service: scores.service.units,
    location: scores.location.units,
  }
}

// The scores on a new rating's date, without the hotel's ratings of the window up to then.
pub spec fn usual_for(stored: State, new: Rating, window: Window) -> Usual {
  opaque
  spec day = time.epoch_day(new.rated_on)
  spec earlier =
    stored.sums(:hotel, new.hotel, Weighing { last: day - length(window), faded_on: day })
  spec own = stored.faded(:hotel, new.hotel, day)
  spec whole = stored.faded(:town, new.town, day)
  spec town = Sums {
    size: whole.size - own.size + earlier.size,
    cleanliness: whole.cleanliness - own.cleanliness + earlier.cleanliness,
    service: whole.service - own.service + earlier.service,
    location: whole.location - own.location + earlier.location,
  }

  Usual {
    overall: formula.hotel_score(earlier, town, :overall),
    cleanliness: formula.hotel_score(earlier, town, :cleanliness),
    service: formula.hotel_score(earlier, town, :service),
    location: formula.hotel_score(earlier, town, :location),
  }
}

// How many of its ratings count from the 12 weeks before that window.
pub spec fn pace_for(ratings: Ratings, new: Rating, window: Window) -> Int {
  spec last = time.epoch_day(new.rated_on) - length(window)
  number_dated(ratings, new.hotel, last - 83, last)
    - number_set_aside(ratings, new.hotel, last - 83, last)
}

// Half a star overall, or else a star and a half in one aspect. If it's both ways, it's low.
pub spec fn leaning(stars: Stars, usual: Usual) -> Lean? {
  opaque
  spec total = 100 * (stars.cleanliness + stars.service + stars.location)
  if total <= 3 * (usual.overall - 50) { return :low }
  if total >= 3 * (usual.overall + 50) { return :high }

  spec cleanliness = 100 * stars.cleanliness - usual.cleanliness
  spec service = 100 * stars.service - usual.service
  spec location = 100 * stars.location - usual.location
  if cleanliness <= -150 or service <= -150 or location <= -150 { return :low }
  if cleanliness >= 150 or service >= 150 or location >= 150 { :high } else { none }
}

// Whether a window with `size` ratings, of which `suspects` lean one way, is a burst.
pub spec fn is_enough(size: Int, suspects: Int, pace: Int, window: Window) -> Bool {
  spec in_12_weeks = if window is :week { 12 } else { 3 }
  suspects >= 5 and in_12_weeks * suspects >= pace and in_12_weeks * size >= 2 * pace
}

// One of the four searches that a new rating sets off. `day` is its date.
pub spec data Search { hotel: Text, day: Int, window: Window, lean: Lean, usual: Usual, pace: Int }

pub spec fn Search.of(stored: State, new: Rating, window: Window, lean: Lean) -> Search {
  Search {
    hotel: new.hotel,
    day: time.epoch_day(new.rated_on),
    window,
    lean,
    usual: usual_for(stored, new, window),
    pace: pace_for(stored.ratings, new, window),
  }
}

pub spec fn Search.suspects(self, stars: Stars, status: Status) -> Bool {
  status is not :released(_) and leaning(stars, @usual) == some(@lean)
}

// Whether a rating is a suspect in the window that begins on `start`.
pub spec fn Search.finds(self, rating: Rating, start: Int) -> Bool {
  is_dated(rating, @hotel, start, start + length(@window) - 1)
    and @suspects(rating.stars, rating.status)
}

pub spec fn Search.number_found(self, ratings: Ratings, start: Int) -> Int {
  ratings.entries().count(row => @finds(row.1, start))
}

// A held or rejected rating adds to the pace only for a burst that leans its own way.
pub spec fn Search.heeds(self, stars: Stars, status: Status) -> Bool {
  status is :counted | :released(_) or leaning(stars, @usual) == some(@lean)
}

// Whether a rating adds to the pace of the window that begins on `start`.
pub spec fn Search.paces(self, rating: Rating, start: Int) -> Bool {
  is_dated(rating, @hotel, start, start + length(@window) - 1)
    and @heeds(rating.stars, rating.status)
}

pub spec fn Search.number_in_pace(self, ratings: Ratings, start: Int) -> Int {
  ratings.entries().count(row => @paces(row.1, start))
}

pub spec fn Search.has_burst(self, ratings: Ratings, start: Int) -> Bool {
  opaque
  spec last = start + length(@window) - 1
  start <= @day <= last
    and is_enough(@number_in_pace(ratings, start), @number_found(ratings, start), @pace, @window)
}

pub spec fn Search.catches(self, ratings: Ratings, rating: Rating) -> Bool {
  opaque
  any start in @day - 27..=@day { @has_burst(ratings, start) and @finds(rating, start) }
}

// Whether a rating is in a burst that's found when `new` has been added.
pub spec fn is_caught(stored: State, new: Rating, rating: Rating) -> Bool {
  opaque
  is_caught_in(stored, new, :week, rating) or is_caught_in(stored, new, :month, rating)
}

pub spec fn is_caught_in(stored: State, new: Rating, window: Window, rating: Rating) -> Bool {
  Search.of(stored, new, window, :high).catches(stored.ratings, rating)
    or Search.of(stored, new, window, :low).catches(stored.ratings, rating)
}

// The harm that the rule is for. When a rating arrives, any dozen that lean one way in a week or in
// 28 days around it are caught, at a hotel that usually gets up to six in that time.
pub proof fn a_dozen_are_caught(
  stored: State,
  new: Rating,
  window: Window,
  lean: Lean,
  start: Int,
) {
  spec search = Search.of(stored, new, window, lean)

  require start <= time.epoch_day(new.rated_on) < start + length(window)
  require search.number_found(stored.ratings, start) >= 12
  require search.pace <= if window is :week { 6 * 12 } else { 6 * 3 }

  claim every rating: Rating {
    if search.finds(rating, start) { is_caught(stored, new, rating) }
  }

  prove search.has_burst(stored.ratings, start)
}

// An honest rating isn't caught by itself. It takes five at its hotel that lean its way in 28 days.
pub proof fn it_takes_five(stored: State, new: Rating, rating: Rating) {
  require is_caught(stored, new, rating)
  claim rating.hotel == new.hotel and rating.status is not :released(_)
  claim any window: Window {
    any lean: Lean {
      spec search = Search.of(stored, new, window, lean)
      any start in search.day - 27..=search.day {
        search.finds(rating, start) and search.number_found(stored.ratings, start) >= 5
      }
    }
  }
}

// Whether `aside` is held or rejected, and leans `rating`'s way in none of `new`'s searches.
pub spec fn is_unrelated(stored: State, new: Rating, rating: Rating, aside: Rating) -> Bool {
  aside.status is :held(_) | :rejected(_) and every window: Window {
    spec usual = usual_for(stored, new, window)
    leaning(aside.stars, usual) != leaning(rating.stars, usual)
  }
}

// Held and rejected ratings never help to hold one that leans another way. Take any of them away,
// and that rating is caught just when it was before.
pub proof fn held_ratings_catch_only_their_own_lean(
  stored: State,
  without: State,
  new: Rating,
  rating: Rating,
) {
  require every stay: Text {
    without.ratings.row(stay) == stored.ratings.row(stay)
      or (without.ratings.row(stay) is none
        and stored.ratings.row(stay) is some(aside)
        and is_unrelated(stored, new, rating, aside))
  }

  claim is_caught(stored, new, rating) == is_caught(without, new, rating)

  prove every window: Window {
    every lean: Lean {
      Search.of(stored, new, window, lean) == Search.of(without, new, window, lean)
    }
  } by {
    same_search(stored, without, new, window, lean)
  }

  prove every window: Window {
    every lean: Lean {
      spec search = Search.of(stored, new, window, lean)
      if leaning(rating.stars, search.usual) == some(lean) {
        search.catches(stored.ratings, rating) == search.catches(without.ratings, rating)
      }
    }
  } by {
    same_catch(stored.ratings, without.ratings, Search.of(stored, new, window, lean), rating)
  }
}
