// The stored data, and the rules that every change to it has to follow.
import server/saved_state { Tx }
import server/store
import ./access
import ./ids { Town }

pub type HotelName = Text
  where 1 <= it.char_count() <= 200 and not it.is_blank(),
    "must be 1 to 200 characters, and not blank"

pub data Hotel { name: HotelName, town: Town }

pub type State { pub hotels: store.Table<Text, Hotel> = store.Table() }
pub State is store.Tables

pub const database = saved_state.Database<State>.new()

pub State is saved_state.Stored {
  fn rules(before: State, after: State, edit tx: Tx) {
    State { hotels } = after  // A new table won't compile until it's listed here.
    is_booking_system = tx.role == access.booking_role

    hotels_stay =
      hotels.all_changes(before.hotels, (_, _, now) => is_booking_system and now is not none)
    tx.guard_rule("only the booking system saves hotels, and none is removed", hotels_stay)
  }
}
