// Runs the built server at its limits: a hotel's full day of ratings, the largest burst, the
// largest ruling and the longest trend. It's killed in between, to show that the data is on the
// disk.
import error
import exec
import json
import settings
import tasks
import time
import web

const booking_token: Literal = "booking-token-for-the-script"
const moderator_token: Literal = "moderator-token-for-the-script"

// The most ratings that a hotel can have in a day, and in a burst.
const most = 1_000

fn start() -> exec.Child {
  program = settings.program("PROGRAM") else panic("PROGRAM isn't set")
  options = exec.Start {
    output: :pipe,
    settings: [
      exec.EnvVar { name: "BOOKING_TOKENS", value: "site:{booking_token}" },
      exec.EnvVar { name: "MODERATOR_TOKENS", value: "mo:{moderator_token}" },
    ],
    overrides: exec.any_environment(),
  }

  :started(server) = exec.start(program, options) else panic("the server didn't start")
  if Exec.stream(server, :output)?.next() is none { panic("the server didn't start") }
  server
}

fn ensure(holds: Bool, what: LogLine) {
  if not holds { fail error.other(what) }
}

// As long as an id can be.
fn stay_id(number: Int) -> Text { number.zero_pad(64) }

// Returns the status of the rating's request.
fn add_rating(booking: web.Client, number: Int, date: time.Date) -> u16? {
  stay = json.object().put("hotel", "ritz").put("guest", "g{number}").put("checked_out", "{date}")
  _ = booking.request("/stays/{stay_id(number)}", web.Request {
    method: "PUT",
    body: :json(stay.finish()),
  })

  stars = json.object().put("cleanliness", 5).put("service", 5).put("location", 5)
  rating = json.object().object("stars", stars).put("rated_on", "{date}").finish()
  booking.send("/stays/{stay_id(number)}/rating", web.Request {
    method: "PUT",
    body: :json(rating),
  }).status()
}

fn fill_day(booking: web.Client, date: time.Date) {
  hotel = json.object().put("name", "Ritz").put("town", "bath").finish()
  _ = booking.request("/hotels/ritz", web.Request { method: "PUT", body: :json(hotel) })
  _ = tasks.map_index(10, worker => {
    for number in worker..most by 10 {
      ensure(add_rating(booking, number, date) == 201, "a rating was refused")
    }
  })

  ensure(add_rating(booking, most, date) == 409, "a rating over the day's quota was taken")
  day_before = date.plus_days(-1) else panic("it's a recent date")
  ensure(add_rating(booking, most + 1, day_before) == 201, "another day's rating was refused")
}

fn release_by_exceptions(moderator: web.Client) {
  queue = moderator.get("/bursts").json()
  sizes = queue.at("bursts").items().map(burst => burst.at("size").int())
  ensure(sizes == [most, 1], "a full burst didn't go on in a second one")

  id = queue.at("bursts").item(0).at("id").text()
  details = moderator.get("/bursts/{id}").json()
  stays = details.at("ratings").items().map(rating => Text(rating.at("stay").text()))
  ruling = json.object().put("verdict", "reject").put("size", most).put("except", stays)
  _ = moderator.post("/bursts/{id}/ruling", :json(ruling.finish()))
}

fn main() {
  url = settings.url("URL") else panic("URL isn't set")
  booking = web.Client { site: web.site(url), auth: web.bearer_from_secret(booking_token, url) }
  moderator = web.Client { site: web.site(url), auth: web.bearer_from_secret(moderator_token, url) }
  today = time.date(Clock.now())

  var server = start()
  fill_day(booking, today)
  ensure(booking.get("/hotels/ritz").json().at("ratings").int() == 0, "held ratings count")

  _ = exec.stop(server, :kill, 0s)
  server = start()
  release_by_exceptions(moderator)
  ensure(
    booking.get("/hotels/ritz").json().at("ratings").int() == most,
    "released ratings don't count",
  )

  from = today.plus_days(-365) else panic("it's a recent date")
  trend = moderator.get("/hotels/ritz/trend?from={from}&to={today}").json()
  ensure(trend.at("points").items().count() == 366, "the longest trend is incomplete")
  ensure(exec.stop(server, :term, 10s) is :exited(0), "the server didn't stop cleanly")
}
