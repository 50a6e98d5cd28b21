// Helpers for the scripts that run the built server.
import error
import exec
import json
import settings
import tasks
import time
import web

const booking_token: Literal = "booking-token-for-the-script"
const moderator_token: Literal = "moderator-token-for-the-script"

// The most ratings that a hotel can have in a day, and in a burst.
pub const most = 1_000

pub fn start() -> exec.Child {
  program = settings.program("PROGRAM") else panic("PROGRAM isn't set")
  options = exec.Start {
    output: :pipe,
    settings: [
      exec.EnvVar { name: "BOOKING_TOKENS", value: "site:{booking_token}" },
      exec.EnvVar { name: "MODERATOR_TOKENS", value: "mo:{moderator_token}" },
    ],
    overrides: exec.any_environment(),
  }

  :started(server) = exec.start(program, options) else panic("the server didn't start")
  if Exec.stream(server, :output)?.next() is none { panic("the server didn't start") }
  server
}

fn client(token: Literal) -> web.Client {
  url = settings.url("URL") else panic("URL isn't set")
  web.Client { site: web.site(url), auth: web.bearer_from_secret(token, url) }
}

pub fn as_booking() -> web.Client { client(booking_token) }
pub fn as_moderator() -> web.Client { client(moderator_token) }

pub fn ensure(holds: Bool, what: LogLine) {
  if not holds { fail error.other(what) }
}

pub fn days_before(date: time.Date, days: Int) -> time.Date {
  date.plus_days(-days) else panic("it's a recent date")
}

// A hotel that's alone in its town, and how many stays it has had.
pub type Hotel { booking: web.Client, id: Text, stays: Int = 0 }

pub fn add_hotel(booking: web.Client, id: Str) -> Hotel {
  hotel = json.object().put("name", id).put("town", id).finish()
  _ = booking.request("/hotels/{id}", web.Request { method: "PUT", body: :json(hotel) })
  Hotel { booking, id }
}

pub fn Hotel.count(self) -> Int { @booking.get("/hotels/{@id}").json().at("ratings").int() }

// The dates of its latest ratings.
pub fn Hotel.latest(self) -> List<Text> {
  listing = @booking.get("/hotels/{@id}").json()
  listing.at("latest_ratings").items().map(rating => Text(rating.at("rated_on").text()))
}

// Returns the status of the rating's request.
pub fn Hotel.add_rating(self, number: Int, stars: Int, date: time.Date) -> u16? {
  id = "{@id}{number.zero_pad(64 - @id.size)}"  // as long as an id can be
  stay = json.object().put("hotel", @id).put("guest", "g{number}").put("checked_out", "{date}")
  _ = @booking.request("/stays/{id}", web.Request { method: "PUT", body: :json(stay.finish()) })

  all = json.object().put("cleanliness", stars).put("service", stars).put("location", stars)
  rating = json.object().object("stars", all).put("rated_on", "{date}").finish()
  @booking.send("/stays/{id}/rating", web.Request { method: "PUT", body: :json(rating) }).status()
}

pub fn Hotel.add_ratings(edit self, count: Int, stars: Int, date: time.Date) {
  _ = tasks.map_index(10, worker => {
    for number in worker..count by 10 {
      ensure(@add_rating(@stays + number, stars, date) == 201, "a rating was refused")
    }
  })

  @stays += count
}
