// The scores of a hotel and its town, as they were displayed at a given time.
import time { Date }
import ./ledger { Sample }
import ./score { Scores }
import ./state { State }

// The end of a day in the past, or the present.
pub data AsOf { day: Int, moves_through: Int }

// The present takes in every move, so that setting the clock back can't undo one.
const every_move = Int.max_value()

pub fn AsOf.new(date: Date, today: Date) -> AsOf {
  day = date.day_number()
  AsOf { day, moves_through: if date < today { day } else { every_move } }
}

// The ratings that count for a hotel and for its town at one time.
pub type Standing {
  hotel_id: Text,
  town_id: Text,
  pub readonly at: AsOf,
  pub readonly hotel: Sample,
  pub readonly town: Sample,
}

// The present ratings, weighed as they are on `date`.
pub fn Standing.new(state: State, hotel_id: Str, town_id: Str, date: Date) -> Standing {
  Standing {
    hotel_id,
    town_id,
    at: AsOf(date, date),
    hotel: state.hotel_ledger.present(hotel_id),
    town: state.town_ledger.present(town_id),
  }
}

pub fn Standing.rewind(edit self, state: State, to: AsOf) {
  require to.moves_through <= @at.moves_through

  state.hotel_ledger.rewind(edit @hotel, @hotel_id, @at.moves_through, to.moves_through)
  state.town_ledger.rewind(edit @town, @town_id, @at.moves_through, to.moves_through)
  @at = to
}

pub fn Standing.town_average(self) -> Scores { score.town_average(@town.faded(@at.day)) }
