// The scores of a hotel and its town, as they were displayed at a given time.
import time { Date }
import ./ledger { Sample }
import ./score { Scores }
import ./state { Hotel, State }
import ./weighing { Measure, Weighing }

// The end of a day in the past, or the present.
pub data AsOf { day: Int, moves_through: Int }

// The present takes in every move, so that setting the clock back can't undo one.
const every_move = Int.max_value()

pub fn AsOf.new(date: Date, today: Date) -> AsOf {
  day = date.day_number()
  AsOf { day, moves_through: if date < today { day } else { every_move } }
}

// The ratings that count for a hotel and for the town that it was in at one time.
pub type Standing {
  pub readonly hotel_id: Text,
  pub readonly listed: Hotel,
  pub readonly at: AsOf,
  pub readonly hotel: Sample,
  pub readonly town: Sample,
}

fn Standing.town_id(self) -> Text { @listed.town_on(@at.moves_through) }

pub spec fn Standing.is_from(self, state: State) -> Bool {
  every measure: Measure {
    @hotel.total(measure) == state.hotel_ledger.total_at(@at.moves_through, @hotel_id, measure)
      and @town.total(measure) == state.town_ledger.total_at(@at.moves_through, @town_id(), measure)
  }
}

// The present ratings, weighed as they are on `date`.
pub fn Standing.new(state: State, hotel_id: Text, listed: Hotel, date: Date) -> Standing {
  claim result.is_from(state) and result.at.moves_through == every_move
  claim result.hotel_id == hotel_id and result.listed == listed

  Standing {
    hotel_id,
    listed,
    at: AsOf(date, date),
    hotel: state.hotel_ledger.present(hotel_id),
    town: state.town_ledger.present(listed.town),
  }
}

pub fn Standing.rewind(edit self, state: State, to: AsOf) {
  require to.moves_through <= @at.moves_through
  claim if (old self).is_from(state) { @is_from(state) }
  claim @at == to and @hotel_id == old @hotel_id and @listed == old @listed

  state.hotel_ledger.rewind(edit @hotel, @hotel_id, @at.moves_through, to.moves_through)

  // If the hotel was in another town then, that one's sample has to come back from the present.
  town_id = @listed.town_on(to.moves_through)
  if town_id == @town_id() {
    state.town_ledger.rewind(edit @town, town_id, @at.moves_through, to.moves_through)
  } else {
    @town = state.town_ledger.present(town_id)
    state.town_ledger.rewind(edit @town, town_id, every_move, to.moves_through)
  }

  @at = to
}

pub fn Standing.town_average(self) -> Scores { score.town_average(@town.faded(@at.day)) }

// A standing for a date has the sums that were displayed then.
pub proof fn Standing.has_sums_of(self, state: State, date: Date, today: Date) {
  spec town = @listed.town_for(date, today)

  require @is_from(state), @at == AsOf(date, today)

  claim every weighing: Weighing {
    if state.is_valid() {
      @hotel.sums(weighing) == state.sums_on(date, today, :hotel, @hotel_id, weighing)
        and @town.sums(weighing) == state.sums_on(date, today, :town, town, weighing)
    }
  }
}
