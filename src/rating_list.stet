// The route that lists a hotel's ratings of every status, for its hotelier and the moderators.
import error
import json { Json }
import time { Date }
import server/http { Request }
import server/verbs { Verbs }
import ./access { ReportReader }
import ./dispute { ShownDispute }
import ./paging { PageSize }
import ./rating { Rating, Stage }
import ./stars { Stars }
import ./state { database, State }

pub fn add_routes(edit router: http.Router<Text>) {
  router.read("GET /hotels/:id/ratings", list_ratings)
}

// Only moderators get `guest` and `checked_out`.
pub data ListedRating is Json {
  stay: Text,
  guest: Text? = none,
  checked_out: Date? = none,
  rated_on: Date,
  stars: Stars,
  status: Stage,
  dispute: ShownDispute?,
}

fn for_hotelier(state: State, stay: Text, rating: Rating) -> ListedRating {
  key: (Text, Text) = (rating.hotel, stay)
  ListedRating {
    stay,
    rated_on: rating.rated_on,
    stars: rating.stars,
    status: rating.status.stage(),
    dispute: state.disputes.get(key).map(dispute => dispute.shown(key)),
  }
}

pub fn for_moderator(state: State, stay: Text, rating: Rating) -> ListedRating {
  booked = state.stays.get(stay) else panic("every rating has a stay")
  ListedRating {
    ..for_hotelier(state, stay, rating),
    guest: booked.guest,
    checked_out: booked.checked_out,
  }
}

data WantedRatings is http.Query { from: Date?, to: Date?, cursor: Text = "", limit: PageSize = 50 }
data RatingList is Json { ratings: List<ListedRating>, next: Text? }

fn list_ratings(reader: ReportReader, request: Request, wanted: WantedRatings) -> RatingList {
  if wanted.from is some(from) and wanted.to is some(to) and from > to {
    fail error.bad_request("from can't be after to", code: "bad_period")
  }

  database.read(request, state => page_of_ratings(state, reader, wanted))
}

// The newest come first, and those of one date are in the order of their stays' ids.
fn page_of_ratings(state: State, reader: ReportReader, wanted: WantedRatings) -> RatingList {
  if not state.hotels.has(reader.hotel) { fail error.not_found() }

  var rows = state.ratings.all_by(it => it.newest).under(reader.hotel)
  if wanted.to is some(to) { rows = rows.from((reader.hotel, -to.day_number())) }
  if wanted.from is some(from) { rows = rows.through((reader.hotel, -from.day_number())) }
  page = rows.page(wanted.cursor, wanted.limit, (stay, rating) => {
    if reader.is_moderator {
      for_moderator(state, stay, rating)
    } else {
      for_hotelier(state, stay, rating)
    }
  })

  RatingList { ratings: page.items, next: page.next }
}
