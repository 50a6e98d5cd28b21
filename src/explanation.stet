// Why a score moved. The causes are applied one after another, and each is given the difference
// that it makes to the rounded score. So they add up exactly, with no remainder to share out.
import json { Json }
import ./formula { Sums }
import ./ledger { Moves }
import ./score { Points, Score, hotel_scores, town_average }
import ./stars { Aspect }
import ./tally { Tally }

pub type Cause = fading | new_ratings | held_ratings | released_ratings | town_average
pub data Effect is Json { cause: Cause, change: Points }

pub type Explanation {
  pub readonly before: Score,
  pub readonly after: Score,
  pub readonly change: Points,
  pub readonly causes: List<Effect>,
}
  claim @change == @after - @before
  claim @causes.sum(effect => effect.change) == @change

pub Explanation is Json

// The town that the first four causes are tried in, as its faded ratings stood at the start.
pub type Backdrop =
  // The other hotels' ratings, which the hotel's own join in the town's average.
  | neighbours(Tally)
  // The whole town's, if reports have the hotel in a town whose average doesn't have its ratings.
  | fixed(Tally)

// The town's ratings, if the hotel had these.
fn Backdrop.town_with(self, own: Tally) -> Tally {
  match self {
    :neighbours(others) => others.plus(own)
    :fixed(all) => all
  }
}

// Whether a town's sums are those of the backdrop, given the hotel's.
pub spec fn Backdrop.fits(self, town: Sums, own: Sums) -> Bool {
  match self {
    :neighbours(others) => town.minus(own) == Sums.of(others)
    :fixed(all) => town == Sums.of(all)
  }
}

// What happened to a hotel over a period. `start` is its faded ratings at the start, and `aged` is
// the same ratings with the weights that they have at the end, which `moves` has too. `town_end` is
// the faded ratings of the town that it was in at the end.
pub data Facts { start: Tally, aged: Tally, moves: Moves, backdrop: Backdrop, town_end: Tally }

// The hotel's score if it had these ratings, and the other hotels' stood as they did at the start.
fn Facts.score_with(self, own: Tally, aspect: Aspect) -> Score {
  score_in(@backdrop.town_with(own), own, aspect)
}

fn score_in(town: Tally, own: Tally, aspect: Aspect) -> Score {
  claim result.units == formula.hotel_score(Sums.of(own), Sums.of(town), aspect)

  hotel_scores(own, town_average(town)).get(aspect)
}

pub fn explain(facts: Facts, aspect: Aspect) -> Explanation {
  claim every town: Sums {
    if facts.backdrop.fits(town, Sums.of(facts.start)) {
      result.before.units == formula.hotel_score(Sums.of(facts.start), town, aspect)
    }
  }

  claim result.after.units
    == formula.hotel_score(facts.moves.sums_after(facts.aged), Sums.of(facts.town_end), aspect)

  // Nothing is put down to a cause that didn't happen.
  claim every effect in result.causes {
    if not happened(facts, effect.cause) { effect.change == 0 }
  }

  Facts { start, aged, moves, town_end, .. } = facts
  before = facts.score_with(start, aspect)
  faded = facts.score_with(aged, aspect)
  with_new = facts.score_with(aged.plus(moves.added), aspect)
  with_holds = facts.score_with(aged.plus(moves.added).minus(moves.held), aspect)
  with_releases = facts.score_with(moves.applied_to(aged), aspect)
  after = score_in(town_end, moves.applied_to(aged), aspect)

  causes: List<Effect> = [
    Effect { cause: :fading, change: faded - before },
    Effect { cause: :new_ratings, change: with_new - faded },
    Effect { cause: :held_ratings, change: with_holds - with_new },
    Effect { cause: :released_ratings, change: with_releases - with_holds },
    Effect { cause: :town_average, change: after - with_releases },
  ]

  Explanation { before, after, change: after - before, causes }
}

spec fn happened(facts: Facts, cause: Cause) -> Bool {
  match cause {
    :fading => facts.aged != facts.start
    :new_ratings => facts.moves.added.size > 0
    :held_ratings => facts.moves.held.size > 0
    :released_ratings => facts.moves.released.size > 0
    :town_average =>
      not facts.backdrop.fits(Sums.of(facts.town_end), facts.moves.sums_after(facts.aged))
  }
}
