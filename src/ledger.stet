// The sums that scores are worked out from, so that no read has to visit each rating. A place is a
// hotel or a town, and days are `Date.day_number()`s.
import server/store
import ./formula { Sums }
import ./proofs/table_sums
import ./score { Weight }
import ./stars { Stars }
import ./tally { Part, Tally }
import ./weighing { Measure, Weighing, one_each }

// Ratings that entered or left a score. Every rating is added when it arrives, even if the same
// change goes on to hold it.
pub data Moves { added: Tally = Tally {}, held: Tally = Tally {}, released: Tally = Tally {} }

// These two add before they subtract, since a hold may come before a release or after it.
pub fn Moves.applied_to(self, before: Tally) -> Tally {
  claim every part: Part { result.part(part) == before.part(part) + @net(part) }
  claim Sums.of(result) == @sums_after(before)

  before.plus(@added).plus(@released).minus(@held)
}

fn Moves.undone_in(self, after: Tally) -> Tally {
  claim every part: Part { result.part(part) == after.part(part) - @net(part) }

  after.plus(@held).minus(@released).minus(@added)
}

// Leaves out some releases, and the holds that undid them.
pub fn Moves.without(self, undone: Tally) -> Moves {
  claim every part: Part { result.net(part) == @net(part) }

  Moves { added: @added, held: @held.minus(undone), released: @released.minus(undone) }
}

// What they add to a sum, all told.
pub spec fn Moves.net(self, part: Part) -> Int {
  opaque

  claim if self == Moves {} { result == 0 }

  @added.part(part) - @held.part(part) + @released.part(part)
}

pub spec fn Moves.sums_after(self, before: Tally) -> Sums {
  Sums {
    size: before.size + @net(:size),
    cleanliness: before.cleanliness + @net(:cleanliness),
    service: before.service + @net(:service),
    location: before.location + @net(:location),
  }
}

// What they add to a measure, if their ratings are dated `rated`.
pub spec fn Moves.gain(self, rated: Int, measure: Measure) -> Int {
  opaque

  claim if self == Moves {} { result == 0 }

  measure.weighing.share(rated) * @net(measure.part)
}

fn Moves.plus(self, other: Moves) -> Moves {
  claim every part: Part { result.net(part) == @net(part) + other.net(part) }

  Moves {
    added: @added.plus(other.added),
    held: @held.plus(other.held),
    released: @released.plus(other.released),
  }
}

fn Moves.times(self, weight: Weight) -> Moves {
  claim every part: Part { result.net(part) == weight * @net(part) }

  Moves {
    added: @added.times(weight),
    held: @held.times(weight),
    released: @released.times(weight),
  }
}

// The ratings that count for a place at some time, by the day that they're dated.
pub type Sample { by_day: Map<Int, Tally> }

// It's inline so that the loop leaves out whichever of the weighing's tests a caller doesn't need.
pub inline fn Sample.sum(self, weighing: Weighing) -> Tally {
  claim every part: Part { result.part(part) == @total(Measure { weighing, part }) }
  claim Sums.of(result) == @sums(weighing)

  var total = Tally {}
  for rated, sums in @by_day { total = total.plus(sums.times(weighing.weight(rated))) }
  total
}

pub spec fn Sample.total(self, measure: Measure) -> Int {
  @by_day.entry_list().sum(row => measure.of(row.key, row.value))
}

pub spec fn Sample.sums(self, weighing: Weighing) -> Sums {
  Sums {
    size: @total(Measure { weighing, part: :size }),
    cleanliness: @total(Measure { weighing, part: :cleanliness }),
    service: @total(Measure { weighing, part: :service }),
    location: @total(Measure { weighing, part: :location }),
  }
}

pub spec fn Sample.is_present(self, ledger: Ledger, place: Text) -> Bool {
  every measure: Measure { @total(measure) == ledger.total(place, measure) }
}

pub fn Sample.faded(self, day: Int) -> Tally { @sum(Weighing { faded_on: day }) }

// How many ratings there are, however much they've faded.
pub fn Sample.size(self) -> Int { @sum(one_each).size }

pub type Ledger {
  // What counts now, by place and the day that the ratings are dated.
  counted: store.Table<(Text, Int), Tally> = store.Table(),
  // How it got there, by place, the day of the move, and the day that the ratings are dated.
  history: store.Table<(Text, Int, Int), Moves> = store.Table(),
}

pub Ledger is store.Tables

pub fn Ledger.new() -> Ledger { Ledger {} }

// One part of the sum of the ratings that count for a place now.
pub spec fn Ledger.total(self, place: Text, measure: Measure) -> Int {
  opaque
  @counted.entries().sum(row => if row.0.0 == place { measure.of(row.0.1, row.1) } else { 0 })
}

// How much of that is due to the moves that were made after `day`.
pub spec fn Ledger.gain_since(self, day: Int, place: Text, measure: Measure) -> Int {
  opaque

  claim if day == Int.max_value() { result == 0 }

  @history.entries()
    .sum(row => if row.0.0 == place and row.0.1 > day { row.1.gain(row.0.2, measure) } else { 0 })
}

// So this is what it was at the end of that day.
pub spec fn Ledger.total_at(self, day: Int, place: Text, measure: Measure) -> Int {
  @total(place, measure) - @gain_since(day, place, measure)
}

pub spec fn Ledger.agrees_on(self, other: Ledger, day: Int) -> Bool {
  opaque

  claim if identical(self, other) { result }

  every place: Text {
    every measure: Measure {
      @total_at(day, place, measure) == other.total_at(day, place, measure)
    }
  }
}

pub proof fn agreement_carries(first: Ledger, second: Ledger, third: Ledger, day: Int) {
  about second.agrees_on(first, day), third.agrees_on(second, day)
  claim if second.agrees_on(first, day) and third.agrees_on(second, day) {
    third.agrees_on(first, day)
  }
}

pub spec fn Ledger.ends_by(self, day: Int) -> Bool {
  opaque
  every place: Text {
    every measure: Measure { @gain_since(day, place, measure) == 0 }
  }
}

pub fn Ledger.record(edit self, place: Text, moved: Int, rated: Int, moves: Moves) {
  claim every other: Text {
    every measure: Measure {
      @total(other, measure) - (old self).total(other, measure)
        == if other == place { moves.gain(rated, measure) } else { 0 }
    }
  }

  claim every day: Int {
    every other: Text {
      every measure: Measure {
        @gain_since(day, other, measure) - (old self).gain_since(day, other, measure)
          == if other == place and moved > day { moves.gain(rated, measure) } else { 0 }
      }
    }
  }

  claim every day: Int {
    if day < moved { @agrees_on(old self, day) } else { @ends_by(day) == (old self).ends_by(day) }
  }

  row = (place, rated)
  entry = (place, moved, rated)
  (was, earlier) = (@counted.get(row) else Tally {}, @history.get(entry) else Moves {})
  (now, later) = (moves.applied_to(was), earlier.plus(moves))
  prove every measure: Measure {
    measure.of(rated, now) == measure.of(rated, was) + moves.gain(rated, measure)
  }

  prove every measure: Measure {
    later.gain(rated, measure) == earlier.gain(rated, measure) + moves.gain(rated, measure)
  }

  @counted.put(row, now)
  @history.put(entry, later)
}

pub fn Ledger.present(self, place: Text) -> Sample {
  claim result.is_present(self, place)

  var sample = Sample { by_day: Map() }
  rows = @counted.all().under(place)
  spec all = rows.rows_left()
  spec var left = all
  for row in rows {
    invariant left == _rest.rows_left()
    invariant every day: Int { not (left.has((place, day)) and sample.by_day.has(day)) }
    invariant every measure: Measure {
      sample.total(measure) + counted_in(left, measure) == counted_in(all, measure)
    }

    sample.by_day[row.key().1] = row.value()
    spec left = left.without(row.key())
  }

  prove every measure: Measure { counted_in(all, measure) == @total(place, measure) } by {
    table_sums.sum_of_picked(
      all,
      @counted.entries(),
      row => row.0.0 == place,
      (key, value) => measure.of(key.1, value),
    )
  }

  sample
}

spec fn counted_in(rows: SpecMap<(Text, Int), Tally>, measure: Measure) -> Int {
  rows.entry_list().sum(row => measure.of(row.key.1, row.value))
}

spec fn moved_in(rows: SpecMap<(Text, Int, Int), Moves>, measure: Measure) -> Int {
  rows.entry_list().sum(row => row.value.gain(row.key.2, measure))
}

fn moves_on(place: Text, day: Int) -> store.Prefix<(Text, Int, Int)> { (place, day) }

proof fn days_are_in_order(day: Int, key: (Text, Int, Int)) {
  claim moves_on(key.0, day).follows(key) == (key.1 < day)
  claim moves_on(key.0, day).covers(key) == (key.1 == day)
}

// The moves that were made after one day, to the end of another, latest first.
fn Ledger.between(
  self,
  place: Text,
  after: Int,
  through: Int,
) -> store.Iter<(Text, Int, Int), Moves> {
  require after <= through
  claim not result.has_started and result.plan.is_exact and not result.plan.is_limited
  claim every measure: Measure {
    moved_in(result.rows_left(), measure)
      == @gain_since(after, place, measure) - @gain_since(through, place, measure)
  }

  rows = @history.all()
    .under(place)
    .after(moves_on(place, after))
    .through(moves_on(place, through))
    .reversed()
  prove every key: (Text, Int, Int) {
    identical(
      rows.rows_left().get(key),
      if key.0 == place and after < key.1 <= through { @history.row(key) } else { none },
    )
  } by {
    days_are_in_order(after, key)
    days_are_in_order(through, key)
  }

  prove every measure: Measure {
    moved_in(rows.rows_left(), measure)
      == @gain_since(after, place, measure) - @gain_since(through, place, measure)
  } by {
    table_sums.sum_of_picked(
      rows.rows_left(),
      @history.entries(),
      row => row.0.0 == place and after < row.0.1 <= through,
      (key, value) => value.gain(key.2, measure),
    )
  }

  rows
}

// Takes a place's sample from the end of the day `from` back to the end of the day `to`.
pub fn Ledger.rewind(self, edit sample: Sample, place: Text, from: Int, to: Int) {
  require to <= from
  claim every measure: Measure {
    (old sample).total(measure) - sample.total(measure)
      == @gain_since(to, place, measure) - @gain_since(from, place, measure)
  }

  rows = @between(place, to, from)
  spec all = rows.rows_left()
  spec var left = all
  for row in rows {
    invariant left == _rest.rows_left()
    invariant every measure: Measure {
      sample.total(measure) - moved_in(left, measure)
        == (old sample).total(measure) - moved_in(all, measure)
    }

    (rated, moves) = (row.key().2, row.value())
    edit sums = sample.by_day.get_or_insert(rated, Tally {})
    spec later = sums
    sums = moves.undone_in(sums)
    prove every measure: Measure {
      measure.of(rated, sums) == measure.of(rated, later) - moves.gain(rated, measure)
    }

    spec left = left.without(row.key())
  }
}

// Adds up the moves that were made after one day, to the end of another.
pub fn Ledger.moves(self, place: Text, after: Int, through: Int, weighing: Weighing) -> Moves {
  require after <= through
  claim every part: Part {
    spec measure = Measure { weighing, part }
    result.net(part) == @gain_since(after, place, measure) - @gain_since(through, place, measure)
  }

  var total = Moves {}
  rows = @between(place, after, through)
  spec all = rows.rows_left()
  spec var left = all
  for row in rows {
    invariant left == _rest.rows_left()
    invariant every measure: Measure {
      if measure.weighing == weighing {
        total.net(measure.part) + moved_in(left, measure) == moved_in(all, measure)
      }
    }

    (rated, moves) = (row.key().2, row.value())
    weighed = moves.times(weighing.weight(rated))
    prove every measure: Measure {
      if measure.weighing == weighing { weighed.net(measure.part) == moves.gain(rated, measure) }
    }

    total = total.plus(weighed)
    spec left = left.without(row.key())
  }

  total
}

// Says that what counts is as it was `before`, except that one place and date has `copies` more
// ratings with these stars. A negative number takes them out.
pub spec fn Ledger.gained(
  self,
  before: Ledger,
  row: (Text, Int),
  copies: Int,
  stars: Stars,
) -> Bool {
  spec was = before.counted.row(row) else Tally {}
  spec now = @counted.row(row) else Tally {}
  now.size == was.size + copies
    and now.cleanliness == was.cleanliness + copies * stars.cleanliness
    and now.service == was.service + copies * stars.service
    and now.location == was.location + copies * stars.location
    and every other: (Text, Int) {
      other == row or @counted.row(other) == before.counted.row(other)
    }
}
