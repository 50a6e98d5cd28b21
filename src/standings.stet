// The scores of hotels and towns, as they're displayed on a given day.
import time { Date }
import ./ledger { Ledger, Moves }
import ./score { Scores }
import ./state { State }

// The end of a day in the past, or the present.
pub data AsOf { day: Int, moves_through: Int }

// The present takes in every move, so that setting the clock back can't undo one.
pub fn AsOf.new(date: Date, today: Date) -> AsOf {
  day = date.day_number()
  AsOf { day, moves_through: if date < today { day } else { Int.max_value() } }
}

pub fn AsOf.now(now: Moment) -> AsOf { AsOf(time.date(now), time.date(now)) }

pub fn faded(book: Ledger, place: Str, at: AsOf) -> Moves {
  book.sum(place, at.moves_through, rated => score.weight(at.day - rated))
}

pub fn unfaded(book: Ledger, place: Str, at: AsOf) -> Moves {
  book.sum(place, at.moves_through, _ => 1)
}

// How many ratings count, however much they've faded.
pub fn rating_count(book: Ledger, place: Str, at: AsOf) -> Int {
  unfaded(book, place, at).net().size
}

pub fn town_average(state: State, town: Str, at: AsOf) -> Scores {
  score.town_average(faded(state.town_ledger, town, at).net())
}

pub fn hotel_scores(state: State, hotel: Str, average: Scores, at: AsOf) -> Scores {
  score.hotel_scores(faded(state.hotel_ledger, hotel, at).net(), average)
}
