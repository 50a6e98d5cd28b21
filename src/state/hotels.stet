// The stored hotels, and their hoteliers' keys.
part of state

pub type HotelName = Text
  where 1 <= it.char_count() <= 200 and not it.is_blank(),
    "must be 1 to 200 characters, and not blank"

// `former_towns` are oldest first. A hotel that an early build saved has no `listed_on`.
pub data Hotel {
  name: HotelName,
  town: Town,
  listed_on: Date? = none,
  former_towns: List<FormerTown> = [],
}

pub data FormerTown { town: Town, left_on: Date }

// The town that it was in at the end of a day.
pub fn Hotel.town_on(self, day: Int) -> Town {
  @former_towns.first_where(former => day < former.left_on.day_number())?.town else @town
}

pub fn Hotel.move_to(edit self, town: Town, today: Date) {
  if town == @town { return }

  // A town that it's in for only part of a day is in no report, so it isn't kept.
  since = @former_towns.last()?.left_on else @listed_on
  if since != some(today) {
    @former_towns.push(FormerTown { town: @town, left_on: today })
  }

  @town = town
}

pub data HotelIndexes { town: store.Index<Text> }

pub HotelIndexes is store.Indexes<Text, Hotel> {
  fn add_keys(edit self, _id: Text, hotel: Hotel) { @town.add(hotel.town) }
}

pub type Hotels = store.Table<Text, Hotel, store.InMemory, HotelIndexes>

// The key itself is never stored.
pub data HotelierKey { hash: Text }

pub data KeyIndexes { hash: store.Index<Text> }

pub KeyIndexes is store.Indexes<Text, HotelierKey> {
  fn add_keys(edit self, _hotel: Text, key: HotelierKey) { @hash.add_unique(key.hash) }
}

fn hotel_rules(before: State, after: State, edit tx: Tx) {
  towns_are_fixed = after.hotels.all_changes(before.hotels, (id, was, now) => {
    was?.town == now?.town or not after.has_ratings(id)
  })

  kept_hotels =
    tx.keeps_rule("a hotel stays in the town whose average has its ratings", towns_are_fixed)
  proved require kept_hotels
}
