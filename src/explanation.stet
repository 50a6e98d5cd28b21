// Why a score moved. The causes are applied one after another, and each is given the difference
// that it makes to the rounded score. So they add up exactly, with no remainder to share out.
import json { Json }
import ./formula { Sums }
import ./ledger { Moves }
import ./score { Points, Score, hotel_scores, town_average }
import ./stars { Aspect }
import ./tally { Tally }

pub type Cause = fading | new_ratings | held_ratings | released_ratings | town_average
pub data Effect is Json { cause: Cause, change: Points }

pub type Explanation {
  pub readonly before: Score,
  pub readonly after: Score,
  pub readonly change: Points,
  pub readonly causes: List<Effect>,
}
  claim @change == @after - @before
  claim @causes.sum(effect => effect.change) == @change

pub Explanation is Json

// What happened to a hotel over a period. `start` is its faded ratings at the start, and `aged` is
// the same ratings with the weights that they have at the end, which `moves` has too. `town_start`
// and `town_end` are the faded ratings of the town that it was in at each end, and `is_in_town`
// says whether its own are among them.
pub data Facts {
  start: Tally,
  aged: Tally,
  moves: Moves,
  town_start: Tally,
  town_end: Tally,
  is_in_town: Bool,
}

// The hotel's score if it had these ratings, and the other hotels' stood as they did at the start.
fn Facts.score_with(self, own: Tally, aspect: Aspect) -> Score {
  town = if @is_in_town { @town_start.minus(@start).plus(own) } else { @town_start }
  score_in(town, own, aspect)
}

fn score_in(town: Tally, own: Tally, aspect: Aspect) -> Score {
  claim result.units == formula.hotel_score(Sums.of(own), Sums.of(town), aspect)

  hotel_scores(own, town_average(town)).get(aspect)
}

pub fn explain(facts: Facts, aspect: Aspect) -> Explanation {
  claim result.before.units
    == formula.hotel_score(Sums.of(facts.start), Sums.of(facts.town_start), aspect)
  claim result.after.units
    == formula.hotel_score(facts.moves.sums_after(facts.aged), Sums.of(facts.town_end), aspect)

  // Nothing is put down to a cause that didn't happen.
  claim every effect in result.causes {
    if not happened(facts, effect.cause) { effect.change == 0 }
  }

  Facts { start, aged, moves, town_start, town_end, .. } = facts
  before = score_in(town_start, start, aspect)
  faded = facts.score_with(aged, aspect)
  with_new = facts.score_with(aged.plus(moves.added), aspect)
  with_holds = facts.score_with(aged.plus(moves.added).minus(moves.held), aspect)
  with_releases = facts.score_with(moves.applied_to(aged), aspect)
  after = score_in(town_end, moves.applied_to(aged), aspect)

  causes: List<Effect> = [
    Effect { cause: :fading, change: faded - before },
    Effect { cause: :new_ratings, change: with_new - faded },
    Effect { cause: :held_ratings, change: with_holds - with_new },
    Effect { cause: :released_ratings, change: with_releases - with_holds },
    Effect { cause: :town_average, change: after - with_releases },
  ]

  Explanation { before, after, change: after - before, causes }
}

spec fn happened(facts: Facts, cause: Cause) -> Bool {
  match cause {
    :fading => facts.aged != facts.start
    :new_ratings => facts.moves.added.size > 0
    :held_ratings => facts.moves.held.size > 0
    :released_ratings => facts.moves.released.size > 0
    :town_average => if facts.is_in_town {
      Sums.of(facts.town_end).minus(facts.moves.sums_after(facts.aged))
        != Sums.of(facts.town_start).minus(Sums.of(facts.start))
    } else {
      facts.town_end != facts.town_start
    }
  }
}
