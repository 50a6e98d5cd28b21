// The sums that scores are worked out from, so that no read has to visit each rating. A place is a
// hotel or a town, and days are `Date.day_number()`s.
import server/store
import ./score { Weight }
import ./stars { Stars }
import ./tally { Tally }

// Ratings that entered or left a score. Every rating is added when it arrives, even if the same
// change goes on to hold it.
pub data Moves { added: Tally = Tally {}, held: Tally = Tally {}, released: Tally = Tally {} }

// These two go in the order of a rating's life, so nothing is taken out before it's been put in.
pub fn Moves.applied_to(self, before: Tally) -> Tally {
  before.plus(@added).minus(@held).plus(@released)
}

fn Moves.undone_in(self, after: Tally) -> Tally { after.minus(@released).plus(@held).minus(@added) }

fn Moves.plus(self, other: Moves) -> Moves {
  Moves {
    added: @added.plus(other.added),
    held: @held.plus(other.held),
    released: @released.plus(other.released),
  }
}

fn Moves.times(self, weight: Weight) -> Moves {
  Moves {
    added: @added.times(weight),
    held: @held.times(weight),
    released: @released.times(weight),
  }
}

// The ratings that count for a place at some time, by the day that they're dated.
pub type Sample { by_day: Map<Int, Tally> }

pub fn Sample.sum(self, weight_of: fn(Int) -> Weight) -> Tally {
  var total = Tally {}
  for rated, sums in @by_day { total = total.plus(sums.times(weight_of(rated))) }
  total
}

pub fn Sample.faded(self, day: Int) -> Tally { @sum(rated => score.weight(day - rated)) }

// How many ratings there are, however much they've faded.
pub fn Sample.size(self) -> Int { @sum(_ => 1).size }

pub type Ledger {
  // What counts now, by place and the day that the ratings are dated.
  counted: store.Table<(Text, Int), Tally> = store.Table(),
  // How it got there, by place, the day of the move, and the day that the ratings are dated.
  history: store.Table<(Text, Int, Int), Moves> = store.Table(),
}

pub Ledger is store.Tables

pub fn Ledger.new() -> Ledger { Ledger {} }

pub fn Ledger.record(edit self, place: Str, moved: Int, rated: Int, moves: Moves) {
  row = (Text(place), rated)
  entry = (Text(place), moved, rated)
  @counted.put(row, moves.applied_to(@counted.get(row) else Tally {}))
  @history.put(entry, (@history.get(entry) else Moves {}).plus(moves))
}

pub fn Ledger.present(self, place: Str) -> Sample {
  var by_day = Map<Int, Tally>()
  for row in @counted.all().under(place) { by_day[row.key().1] = row.value() }
  Sample { by_day }
}

// Takes a place's sample from the end of the day `from` back to the end of the day `to`.
pub fn Ledger.rewind(self, edit sample: Sample, place: Str, from: Int, to: Int) {
  for row in @history.all().after((place, to)).through((place, from)).reversed() {
    edit sums = sample.by_day.get_or_insert(row.key().2, Tally {})
    sums = row.value().undone_in(sums)
  }
}

// Adds up the moves that were made after one day, to the end of another. `weight_of` is given the
// day that the ratings are dated.
pub fn Ledger.moves(
  self,
  place: Str,
  after: Int,
  through: Int,
  weight_of: fn(Int) -> Weight,
) -> Moves {
  var total = Moves {}
  for row in @history.all().after((place, after)).through((place, through)) {
    total = total.plus(row.value().times(weight_of(row.key().2)))
  }

  total
}

// Says that what counts is as it was `before`, except that one place and date has `copies` more
// ratings with these stars. A negative number takes them out.
pub spec fn Ledger.gained(
  self,
  before: Ledger,
  row: (Text, Int),
  copies: Int,
  stars: Stars,
) -> Bool {
  spec was = before.counted.row(row) else Tally {}
  spec now = @counted.row(row) else Tally {}
  now.size == was.size + copies
    and now.cleanliness == was.cleanliness + copies * stars.cleanliness
    and now.service == was.service + copies * stars.service
    and now.location == was.location + copies * stars.location
    and every other: (Text, Int) {
      other == row or @counted.row(other) == before.counted.row(other)
    }
}
