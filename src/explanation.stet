// Why a score moved. The causes are applied one after another, and each is given the difference
// that it makes to the rounded score. So they add up exactly, with no remainder to share out.
import json { Json }
import ./formula { Sums }
import ./ledger { Moves }
import ./score { Points, Score, Scores, hotel_scores }
import ./stars { Aspect }
import ./tally { Tally }

pub type Cause = fading | new_ratings | held_ratings | released_ratings | town_average
pub data Effect is Json { cause: Cause, change: Points }

pub type Explanation {
  pub readonly before: Score,
  pub readonly after: Score,
  pub readonly change: Points,
  pub readonly causes: List<Effect>,
}
  claim @change == @after - @before
  claim @causes.sum(effect => effect.change) == @change

pub Explanation is Json

// What happened to a hotel over a period. `start` is its faded ratings at the start, and `aged` is
// the same ratings with the weights that they have at the end, which `moves` has too.
pub data Facts { start: Tally, aged: Tally, moves: Moves, town_start: Scores, town_end: Scores }

pub fn explain(facts: Facts, aspect: Aspect) -> Explanation {
  claim result.before == hotel_scores(facts.start, facts.town_start).get(aspect)
  claim result.after == hotel_scores(facts.moves.applied_to(facts.aged), facts.town_end).get(aspect)
  claim result.before.units
    == formula.mean(Sums.of(facts.start), aspect, facts.town_start.get(aspect).units, 20_000_000)
  claim result.after.units == formula.mean(
    facts.moves.sums_after(facts.aged),
    aspect,
    facts.town_end.get(aspect).units,
    20_000_000,
  )

  // Nothing is put down to a cause that didn't happen.
  claim every effect in result.causes {
    if not happened(facts, effect.cause) { effect.change == 0 }
  }

  Facts { start, aged, moves, town_start, town_end } = facts
  before = hotel_scores(start, town_start).get(aspect)
  faded = hotel_scores(aged, town_start).get(aspect)
  with_new = hotel_scores(aged.plus(moves.added), town_start).get(aspect)
  with_holds = hotel_scores(aged.plus(moves.added).minus(moves.held), town_start).get(aspect)
  with_releases = hotel_scores(moves.applied_to(aged), town_start).get(aspect)
  after = hotel_scores(moves.applied_to(aged), town_end).get(aspect)

  causes: List<Effect> = [
    Effect { cause: :fading, change: faded - before },
    Effect { cause: :new_ratings, change: with_new - faded },
    Effect { cause: :held_ratings, change: with_holds - with_new },
    Effect { cause: :released_ratings, change: with_releases - with_holds },
    Effect { cause: :town_average, change: after - with_releases },
  ]

  Explanation { before, after, change: after - before, causes }
}

spec fn happened(facts: Facts, cause: Cause) -> Bool {
  match cause {
    :fading => facts.aged != facts.start
    :new_ratings => facts.moves.added.size > 0
    :held_ratings => facts.moves.held.size > 0
    :released_ratings => facts.moves.released.size > 0
    :town_average => facts.town_end != facts.town_start
  }
}
