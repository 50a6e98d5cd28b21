// The public routes, which show today's scores.
import error
import json { Json }
import server/http { Anyone, Request }
import server/verbs { Verbs }
import ./ids { Id, Town }
import ./paging { Wanted }
import ./score { Scores }
import ./standings { AsOf }
import ./state { database, Hotel, State }

pub fn add_routes(edit router: http.Router<Text>) {
  router.read("GET /hotels/:id", show_hotel)
  router.read("GET /towns/:town", show_town)
}

data Listing is Json {
  id: Text,
  name: Text,
  town: Text,
  ratings: Int,
  scores: Scores,
  town_average: Scores,
}

fn listing(state: State, id: Str, hotel: Hotel, town_average: Scores, at: AsOf) -> Listing {
  Listing {
    id,
    name: hotel.name,
    town: hotel.town,
    ratings: standings.rating_count(state.hotel_ledger, id, at),
    scores: standings.hotel_scores(state, id, town_average, at),
    town_average,
  }
}

fn show_hotel(_: Anyone, request: Request, id: Id) -> Listing {
  at = AsOf.now(Clock.now())
  database.read(request, state => {
    hotel = error.found(state.hotels.get(id))
    listing(state, id, hotel, standings.town_average(state, hotel.town, at), at)
  })
}

data TownReply is Json { town: Text, average: Scores, hotels: List<Listing>, next: Text? }

fn show_town(_: Anyone, request: Request, town: Town, wanted: Wanted) -> TownReply {
  at = AsOf.now(Clock.now())
  database.read(request, state => {
    if state.hotels.count_by(it => it.town, town) == 0 { fail error.not_found() }
    average = standings.town_average(state, town, at)
    hotels = state.hotels.all_with_key(it => it.town, town)
    page = hotels.page(
      wanted.cursor,
      wanted.limit,
      (id, hotel) => listing(state, id, hotel, average, at),
    )
    TownReply { town, average, hotels: page.items, next: page.next }
  })
}
