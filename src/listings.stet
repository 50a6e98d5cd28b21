// The public routes, which show today's scores and the latest ratings. privacy.stet proves what
// their replies can't give away, so keep all logic out of the handlers.
import error
import json { Json }
import time { Date }
import server/http { Anyone, Request }
import server/store
import server/verbs { Verbs }
import ./formula { Sums }
import ./ids { Id, Town }
import ./latest { PublicRating }
import ./paging { Wanted }
import ./score { Scores }
import ./stars { Aspect }
import ./state { database, Hotel, Hotels, State }
import ./weighing { Weighing }

const max_latest_ratings = 5

pub fn add_routes(edit router: http.Router<Text>) {
  router.read("GET /hotels/:id", show_hotel)
  router.read("GET /towns/:town", show_town)
}

fn show_hotel(_: Anyone, request: Request, id: Id) -> Listing {
  today = time.date(Clock.now()).day_number()
  database.read(request, state => hotel_reply(state, id, today))
}

fn show_town(_: Anyone, request: Request, town: Town, wanted: Wanted) -> TownReply {
  today = time.date(Clock.now()).day_number()
  database.read(request, state => town_reply(state, town, wanted, today))
}

// A town's page leaves out `latest_ratings`.
pub data Listing is Json {
  id: Text,
  name: Text,
  town: Text,
  ratings: Int,
  scores: Scores,
  town_average: Scores,
  last_rated_on: Date?,
  latest_ratings: List<PublicRating>? = none,
}

pub fn hotel_reply(state: State, id: Text, today: Int) -> Listing {
  claim fails == (state.hotels.row(id) is none)
  claim if succeeds and state.is_valid() { result.id == id and result.is_right(state, today) }
  claim if succeeds {
    result.latest_ratings is some(shown)
      and latest.are_latest(shown, state.ratings, id, 5)
      and result.last_rated_on == shown.first()?.rated_on
  }

  hotel = error.found(state.hotels.get(id))
  Listing {
    ..listing(state, id, hotel, average_of(state, hotel.town, today), today),
    latest_ratings: latest.ratings_of(state.ratings, id, max_latest_ratings),
  }
}

pub data TownReply is Json { town: Text, average: Scores, hotels: List<Listing>, next: Text? }

pub fn town_reply(state: State, town: Text, wanted: Wanted, today: Int) -> TownReply {
  claim if succeeds and state.is_valid() {
    is_average(result.average, state, town, today)
      and every shown in result.hotels { shown.town == town and shown.is_right(state, today) }
  }

  claim if succeeds {
    every shown in result.hotels { shown.latest_ratings is none }
  }

  page = hotels_in(state.hotels, town, wanted)
  average = average_of(state, town, today)
  hotels = page.items.map(((id, hotel)) => listing(state, id, hotel, average, today))
  TownReply { town, average, hotels, next: page.next }
}

// This is given no ratings, so they can't decide which hotels are on a page.
fn hotels_in(hotels: Hotels, town: Text, wanted: Wanted) -> store.Page<(Text, Hotel)> {
  claim if succeeds {
    every (id, hotel) in result.items { hotels.row(id) == some(hotel) and hotel.town == town }
  }

  if hotels.count_by(it => it.town, town) == 0 { fail error.not_found() }
  hotels
    .all_with_key(it => it.town, town)
    .page(wanted.cursor, wanted.limit, (id, hotel) => (id, hotel))
}

fn listing(state: State, id: Text, hotel: Hotel, town_average: Scores, today: Int) -> Listing {
  claim result.id == id and result.name == hotel.name and result.town == hotel.town
  claim latest.is_last_date(result.last_rated_on, state.ratings, id)
  claim result.latest_ratings is none
  claim if state.is_valid()
      and state.hotels.row(id) == some(hotel)
      and is_average(town_average, state, hotel.town, today) {
    result.is_right(state, today)
  }

  own = state.hotel_ledger.present(id)
  faded = own.faded(today)

  // The ledger's sums are those of the ratings. Saying so keeps the proof quick.
  prove if state.is_valid() { Sums.of(faded) == state.faded(:hotel, id, today) }
  Listing {
    id,
    name: hotel.name,
    town: hotel.town,
    ratings: own.size(),
    scores: score.hotel_scores(faded, town_average),
    town_average,
    last_rated_on: latest.last_rated_on(state.ratings, id),
  }
}

fn average_of(state: State, town: Text, today: Int) -> Scores {
  claim if state.is_valid() { is_average(result, state, town, today) }

  score.town_average(state.town_ledger.present(town).faded(today))
}

// It shows the count and the scores that the formula gives for just the ratings that count, and the
// date of the newest of them.
pub spec fn Listing.is_right(self, state: State, today: Int) -> Bool {
  spec own = state.faded(:hotel, @id, today)
  spec town = state.faded(:town, @town, today)
  state.hotels.row(@id) is some(hotel)
    and hotel.name == @name
    and hotel.town == @town
    and @ratings == state.sums(:hotel, @id, Weighing {}).size
    and latest.is_last_date(@last_rated_on, state.ratings, @id)
    and is_average(@town_average, state, @town, today)
    and every aspect: Aspect {
      @scores.get(aspect).units == formula.hotel_score(own, town, aspect)
    }
}

pub spec fn is_average(shown: Scores, state: State, town: Text, today: Int) -> Bool {
  every aspect: Aspect {
    shown.get(aspect).units == formula.town_average(state.faded(:town, town, today), aspect)
  }
}
