// The route that lists a hotel's ratings of every status, for its hotelier and the moderators.
import error
import json { Json }
import time { Date }
import server/http { Later, Request }
import server/store
import server/verbs { Verbs }
import ./access { ReportReader }
import ./dispute { ShownDispute }
import ./paging { PageSize, default_page_size }
import ./period
import ./query
import ./rating { Rating, Stage }
import ./stars { Stars }
import ./state { database, Ratings, State }

pub fn add_routes(edit router: http.Router<Text>) {
  router.read("GET /hotels/:id/ratings", list_ratings)
}

// Only moderators get `guest` and `checked_out`.
pub data ListedRating is Json {
  stay: Text,
  guest: Text? = none,
  checked_out: Date? = none,
  rated_on: Date,
  stars: Stars,
  status: Stage,
  dispute: ShownDispute?,
}

fn for_hotelier(state: State, stay: Text, rating: Rating) -> ListedRating {
  key: (Text, Text) = (rating.hotel, stay)
  ListedRating {
    stay,
    rated_on: rating.rated_on,
    stars: rating.stars,
    status: rating.status.stage(),
    dispute: state.disputes.get(key).map(dispute => dispute.shown(key)),
  }
}

pub fn for_moderator(state: State, stay: Text, rating: Rating) -> ListedRating {
  booked = state.stays.get(stay) else panic("every rating has a stay")
  ListedRating {
    ..for_hotelier(state, stay, rating),
    guest: booked.guest,
    checked_out: booked.checked_out,
  }
}

data WantedRatings is http.Query {
  from: Date?,
  to: Date?,
  cursor: Text = "",
  limit: PageSize = default_page_size,
}

data RatingList is Json { ratings: List<ListedRating>, next: Text? }

fn list_ratings(reader: ReportReader, request: Request, sent: Later<WantedRatings>) -> RatingList {
  wanted = query.read_strictly(request, sent)
  if wanted.from is some(from) and wanted.to is some(to) { period.check_order(from, to) }
  database.read(request, state => page_of_ratings(state, reader, wanted))
}

fn page_of_ratings(state: State, reader: ReportReader, wanted: WantedRatings) -> RatingList {
  // Only a moderator is shown a guest, and nobody is shown what's another hotel's.
  claim if succeeds {
    every listed in result.ratings {
      listed.is_from(state, reader.hotel)
        and (reader.is_moderator or (listed.guest is none and listed.checked_out is none))
    }
  }

  if not state.hotels.has(reader.hotel) { fail error.not_found() }

  page = ratings_of(state.ratings, reader.hotel, wanted)
  ratings = page.items.map(((stay, rating)) => {
    if reader.is_moderator {
      for_moderator(state, stay, rating)
    } else {
      for_hotelier(state, stay, rating)
    }
  })

  RatingList { ratings, next: page.next }
}

// The newest come first, and those of one date are in the order of their stays' ids.
fn ratings_of(ratings: Ratings, hotel: Text, wanted: WantedRatings) -> store.Page<(Text, Rating)> {
  claim every (stay, rating) in result.items {
    ratings.row(stay) == some(rating) and rating.hotel == hotel
  }

  var rows = ratings.all_by(it => it.newest).under(hotel)
  if wanted.to is some(to) { rows = rows.from((hotel, -to.day_number())) }
  if wanted.from is some(from) { rows = rows.through((hotel, -from.day_number())) }
  page = rows.page(wanted.cursor, wanted.limit, (stay, rating) => (stay, rating))

  // The cursor comes from the caller, and a proof can't tell that a page keeps to an index's range.
  if page.items.any(item => item.1.hotel != hotel) { panic("a page keeps to its hotel") }
  page
}

// It's one of the hotel's ratings, with just its own dispute.
spec fn ListedRating.is_from(self, state: State, hotel: Text) -> Bool {
  state.ratings.row(@stay) is some(rating)
    and rating.hotel == hotel
    and rating.rated_on == @rated_on
    and rating.stars == @stars
    and rating.status.stage() == @status
    and @dispute?.reason == state.disputes.row((hotel, @stay))?.reason
    and if @dispute is some(shown) { shown.hotel == hotel and shown.stay == @stay } else { true }
}
