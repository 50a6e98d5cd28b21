// Every movement of ratings into or out of a score, summed by day. A score on any day can be worked
// out from these sums, without reading each rating. Days here are `Date.day_number()`s.
import server/store
import ./score { Weight }
import ./stars { Stars }
import ./tally { Tally }

// Every rating is added when it arrives, even if the same change goes on to hold it.
pub data Moves { added: Tally = Tally {}, held: Tally = Tally {}, released: Tally = Tally {} }

// The ratings that count once these moves have been made.
pub fn Moves.net(self) -> Tally { @added.minus(@held).plus(@released) }

fn Moves.plus(self, other: Moves) -> Moves {
  Moves {
    added: @added.plus(other.added),
    held: @held.plus(other.held),
    released: @released.plus(other.released),
  }
}

fn Moves.times(self, weight: Weight) -> Moves {
  Moves {
    added: @added.times(weight),
    held: @held.times(weight),
    released: @released.times(weight),
  }
}

pub type Ledger {
  // By hotel or town, the day of the move, and the day that the ratings are dated.
  rows: store.Table<(Text, Int, Int), Moves> = store.Table(),
}

pub Ledger is store.Tables

pub fn Ledger.new() -> Ledger { Ledger {} }

pub fn Ledger.record(edit self, place: Str, moved: Int, rated: Int, moves: Moves) {
  key = (Text(place), moved, rated)
  @rows.put(key, (@rows.get(key) else Moves {}).plus(moves))
}

// Adds up a hotel's or a town's moves to the end of a day. `weight_of` is given the ratings' day.
pub fn Ledger.sum(self, place: Str, through: Int, weight_of: fn(Int) -> Weight) -> Moves {
  var total = Moves {}
  for row in @rows.all().under(place).through((place, through)) {
    total = total.plus(row.value().times(weight_of(row.key().2)))
  }

  total
}

// Says that the ledger is as it was `before`, except that one row counts `copies` more ratings with
// these stars. A negative number takes them out.
pub spec fn Ledger.gained(
  self,
  before: Ledger,
  row: (Text, Int, Int),
  copies: Int,
  stars: Stars,
) -> Bool {
  spec was = before.rows.row(row) else Moves {}
  spec now = @rows.row(row) else Moves {}
  every other: (Text, Int, Int) { other == row or @rows.row(other) == before.rows.row(other) }
    and balance(now, it => it.size) == balance(was, it => it.size) + copies
    and balance(now, it => it.cleanliness)
      == balance(was, it => it.cleanliness) + copies * stars.cleanliness
    and balance(now, it => it.service) == balance(was, it => it.service) + copies * stars.service
    and balance(now, it => it.location) == balance(was, it => it.location) + copies * stars.location
}

spec fn balance(moves: Moves, part: fn(Tally) -> Int) -> Int {
  part(moves.added) - part(moves.held) + part(moves.released)
}
