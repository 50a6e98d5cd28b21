// The public routes, which show today's scores.
import error
import json { Json }
import time
import server/http { Anyone, Request }
import server/verbs { Verbs }
import ./ids { Id, Town }
import ./paging { Wanted }
import ./score { Scores }
import ./state { database, Hotel, State }

pub fn add_routes(edit router: http.Router<Text>) {
  router.read("GET /hotels/:id", show_hotel)
  router.read("GET /towns/:town", show_town)
}

data Listing is Json {
  id: Text,
  name: Text,
  town: Text,
  ratings: Int,
  scores: Scores,
  town_average: Scores,
}

fn listing(state: State, id: Str, hotel: Hotel, town_average: Scores, today: Int) -> Listing {
  own = state.hotel_ledger.present(id)
  Listing {
    id,
    name: hotel.name,
    town: hotel.town,
    ratings: own.size(),
    scores: score.hotel_scores(own.faded(today), town_average),
    town_average,
  }
}

fn average_of(state: State, town: Str, today: Int) -> Scores {
  score.town_average(state.town_ledger.present(town).faded(today))
}

fn show_hotel(_: Anyone, request: Request, id: Id) -> Listing {
  today = time.date(Clock.now()).day_number()
  database.read(request, state => {
    hotel = error.found(state.hotels.get(id))
    listing(state, id, hotel, average_of(state, hotel.town, today), today)
  })
}

data TownReply is Json { town: Text, average: Scores, hotels: List<Listing>, next: Text? }

fn show_town(_: Anyone, request: Request, town: Town, wanted: Wanted) -> TownReply {
  today = time.date(Clock.now()).day_number()
  database.read(request, state => {
    if state.hotels.count_by(it => it.town, town) == 0 { fail error.not_found() }
    average = average_of(state, town, today)
    hotels = state.hotels.all_with_key(it => it.town, town)
    page = hotels.page(
      wanted.cursor,
      wanted.limit,
      (id, hotel) => listing(state, id, hotel, average, today),
    )
    TownReply { town, average, hotels: page.items, next: page.next }
  })
}
