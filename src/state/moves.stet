// A rating's moves into and out of the scores: its arrival, its holds and their rulings.
part of state

// This and `move_rating` are the only ways to save a rating, and keep both ledgers in step with it.
pub fn State.add_rating(edit self, stay: Str, rating: Rating) {
  require rating.status is :counted
  claim @ledgers_gained(old self, rating, 1)
  claim if (old self).has_right_sums() { @has_right_sums() }
  claim @only_changes(old self, rating.moved_on)

  @ratings.insert(stay, rating)
  prove every level: Level {
    every place: Text {
      every measure: Measure {
        total(@ratings, level, place, measure) - total(old @ratings, level, place, measure)
          == contribution(rating, level, place, measure)
      }
    }
  }

  @record(rating)
}

pub fn State.move_rating(edit self, stay: Str, status: Status, today: Date) {
  // A hold takes just this rating out of both ledgers, a release puts it back under its original
  // date, and a rejection leaves it out. So does a hold of one that was rejected.
  claim (old @ratings).row(stay) is some(earlier)
    and @ratings.row(stay) is some(later)
    and later.status == status
    and later.rated_on == earlier.rated_on
    and @ledgers_gained(old self, earlier, copies(status) - copies(earlier.status))
  claim if (old self).has_right_sums() { @has_right_sums() }
  claim @only_changes(old self, today)
  claim @ratings.differs_only_at(old @ratings, stay)
  claim if (old @ratings).row(stay)?.status is some(:counted | :held(_)) {
    identical(@reholds, old @reholds)
  }

  was = @ratings.get(stay) else panic("only a saved rating is moved")
  if not was.status.may_become(status) { panic("a rating can't skip a stage or stay in one") }

  spec moving = was

  // If the clock has been set back, a rating still can't leave a score before it has entered it.
  rating = Rating {
    ..was,
    status,
    moved_on: if today < was.moved_on { was.moved_on } else { today },
  }

  if was.status is :released(burst) | :rejected(burst) {
    @reholds.insert((burst, stay), Rehold { was, held_on: rating.moved_on })
  }

  @ratings.put(stay, rating)
  prove every measure: Measure { measure_of(rating, measure) == measure_of(moving, measure) }
  prove every level: Level {
    every place: Text {
      every measure: Measure {
        total(@ratings, level, place, measure) - total(old @ratings, level, place, measure)
          == contribution(rating, level, place, measure)
            - contribution(moving, level, place, measure)
      }
    }
  }

  // A rejected rating is out of the scores already.
  if was.status is not :rejected(_) { @record(rating) }
}

// Records the move that gave a rating its status, under the rating's original date.
fn State.record(edit self, rating: Rating) {
  spec count = match rating.status {
    :counted | :released(_) => 1
    :held(_) => -1
    :rejected(_) => 0
  }

  claim @ledgers_gained(old self, rating, count)
  claim @only_changes(old self, rating.moved_on)
  claim every place: Text {
    every measure: Measure {
      spec gain = count * measure_of(rating, measure)
      @hotel_ledger.total(place, measure) - (old @hotel_ledger).total(place, measure)
          == (if place == rating.hotel { gain } else { 0 })
        and @town_ledger.total(place, measure) - (old @town_ledger).total(place, measure)
          == (if place == rating.town { gain } else { 0 })
    }
  }

  one = Tally.of_one(rating.stars)
  moves = match rating.status {
    :counted => Moves { added: one }
    :held(_) => Moves { held: one }
    :released(_) => Moves { released: one }
    :rejected(_) => return  // It left the scores when it was held.
  }

  (moved, rated) = (rating.moved_on.day_number(), rating.rated_on.day_number())
  prove every measure: Measure {
    moves.gain(rated, measure) == count * measure_of(rating, measure)
  }

  @hotel_ledger.record(rating.hotel, moved, rated, moves)
  @town_ledger.record(rating.town, moved, rated, moves)
}

// How many times a rating should count.
pub spec fn copies(status: Status) -> Int {
  if status is :held(_) | :rejected(_) { 0 } else { 1 }
}

spec fn State.ledgers_gained(self, before: State, rating: Rating, count: Int) -> Bool {
  spec rated = rating.rated_on.day_number()
  @hotel_ledger.gained(before.hotel_ledger, (rating.hotel, rated), count, rating.stars)
    and @town_ledger.gained(before.town_ledger, (rating.town, rated), count, rating.stars)
}
