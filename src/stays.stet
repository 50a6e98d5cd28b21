// The routes by which the booking system posts completed stays and their ratings, and removes a
// stay that's wrong. They take its own id, so posting one that's already saved changes nothing.
import error
import json { Json }
import time { Date }
import server/http { Request, Response }
import server/verbs { Verbs }
import ./access { BookingSystem }
import ./holding
import ./ids { Id }
import ./rating { Rating, Stage }
import ./stars { Stars }
import ./state { database, Stay }

// Several times what the largest hotel could get. It bounds how many ratings one search can hold.
// Rejected ratings are left out, or planted ones could shut out honest guests.
const max_daily_ratings = 1_000

pub fn add_routes(edit router: http.Router<Text>) {
  router.write("PUT /stays/:id", put_stay)
  router.write("DELETE /stays/:id", remove_stay)

  // One rating can have 55 full days of others held with it. If that ran out of time, the rating
  // would be refused at every retry, and the burst would go on counting.
  router.with(http.Options { cpu: 10s }, group => group.write("PUT /stays/:id/rating", put_rating))
}

data NewStay is Json { hotel: Id, guest: Id, checked_out: Date }
data StayReply is Json { id: Text, hotel: Text, guest: Text, checked_out: Date }

fn put_stay(by: BookingSystem, request: Request, id: Id, new: NewStay) -> Response {
  stay = Stay { hotel: new.hotel, guest: new.guest, checked_out: new.checked_out }
  reply = StayReply { id, hotel: new.hotel, guest: new.guest, checked_out: new.checked_out }

  database.write(request, by.caller, (state, tx) => {
    if state.stays.get(id) is some(saved) {
      if saved != stay {
        fail error.conflict("another stay has that id", code: "stay_differs")
      }

      return http.json_of(200, reply)
    }

    if not state.hotels.has(stay.hotel) {
      fail error.new(422, "there's no such hotel", code: "unknown_hotel")
    }

    if stay.checked_out > time.date(tx.now) {
      fail error.new(422, "the guest hasn't checked out yet", code: "stay_not_completed")
    }

    state.stays.insert(id, stay)
    http.json_of(201, reply)
  })
}

fn remove_stay(by: BookingSystem, request: Request, id: Id) -> Response {
  database.write(request, by.caller, (state, _) => {
    if not state.stays.has(id) { fail error.not_found("there's no such stay") }
    if state.ratings.has(id) {
      fail error.conflict("this stay already has a rating", code: "already_rated")
    }

    state.stays.remove(id)
    http.empty(204)
  })
}

data NewRating is Json { stars: Stars, rated_on: Date? }
data RatingReply is Json { stay: Text, stars: Stars, rated_on: Date, status: Stage }

fn RatingReply.new(stay: Str, rating: Rating) -> RatingReply {
  RatingReply {
    stay,
    stars: rating.stars,
    rated_on: rating.rated_on,
    status: rating.status.stage(),
  }
}

// A request with no date is still a repeat when it's retried on a later day.
fn NewRating.repeats(self, saved: Rating) -> Bool {
  @stars == saved.stars and (@rated_on else saved.rated_on) == saved.rated_on
}

fn put_rating(by: BookingSystem, request: Request, id: Id, new: NewRating) -> Response {
  database.write(request, by.caller, (state, tx) => {
    stay = state.stays.get(id) else fail error.not_found("there's no such stay")
    if state.ratings.get(id) is some(saved) {
      if not new.repeats(saved) {
        fail error.conflict("this stay already has a rating", code: "already_rated")
      }

      return http.json_of(200, RatingReply(id, saved))
    }

    today = time.date(tx.now)
    rated_on = new.rated_on else today
    if rated_on < stay.checked_out or rated_on > today {
      fail error.new(422, "rated_on must be from the check-out to today", code: "bad_date")
    }

    if state.places_taken(stay.hotel, rated_on.day_number()) >= max_daily_ratings {
      fail error.conflict("this hotel has too many ratings of that date", code: "over_quota")
    }

    hotel = state.hotels.get(stay.hotel) else panic("a hotel is never removed")
    rating = Rating {
      hotel: stay.hotel,
      town: hotel.town,
      stars: new.stars,
      rated_on,
      moved_on: today,
    }

    holding.add_and_screen(edit state, edit tx, id, rating)
    screened = state.ratings.get(id) else panic("the rating was just added")
    http.json_of(201, RatingReply(id, screened))
  })
}
