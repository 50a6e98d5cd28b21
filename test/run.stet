// Runs the built server at its limits: a hotel's full day of ratings, the largest burst, the
// largest ruling, the largest hold by hand, the longest trend and the largest hold by a test. It's
// killed in between, to show that the data is on the disk.
import error
import exec
import json
import settings
import tasks
import time
import web

const booking_token: Literal = "booking-token-for-the-script"
const moderator_token: Literal = "moderator-token-for-the-script"

// The most ratings that a hotel can have in a day, and in a burst.
const most = 1_000

fn start() -> exec.Child {
  program = settings.program("PROGRAM") else panic("PROGRAM isn't set")
  options = exec.Start {
    output: :pipe,
    settings: [
      exec.EnvVar { name: "BOOKING_TOKENS", value: "site:{booking_token}" },
      exec.EnvVar { name: "MODERATOR_TOKENS", value: "mo:{moderator_token}" },
    ],
    overrides: exec.any_environment(),
  }

  :started(server) = exec.start(program, options) else panic("the server didn't start")
  if Exec.stream(server, :output)?.next() is none { panic("the server didn't start") }
  server
}

fn ensure(holds: Bool, what: LogLine) {
  if not holds { fail error.other(what) }
}

fn days_before(date: time.Date, days: Int) -> time.Date {
  date.plus_days(-days) else panic("it's a recent date")
}

// A hotel that's alone in its town, and how many stays it has had.
type Hotel { booking: web.Client, id: Text, stays: Int = 0 }

fn add_hotel(booking: web.Client, id: Str) -> Hotel {
  hotel = json.object().put("name", id).put("town", id).finish()
  _ = booking.request("/hotels/{id}", web.Request { method: "PUT", body: :json(hotel) })
  Hotel { booking, id }
}

fn Hotel.count(self) -> Int { @booking.get("/hotels/{@id}").json().at("ratings").int() }

// The dates of its latest ratings.
fn Hotel.latest(self) -> List<Text> {
  listing = @booking.get("/hotels/{@id}").json()
  listing.at("latest_ratings").items().map(rating => Text(rating.at("rated_on").text()))
}

// Returns the status of the rating's request.
fn Hotel.add_rating(self, number: Int, stars: Int, date: time.Date) -> u16? {
  id = "{@id}{number.zero_pad(64 - @id.size)}"  // as long as an id can be
  stay = json.object().put("hotel", @id).put("guest", "g{number}").put("checked_out", "{date}")
  _ = @booking.request("/stays/{id}", web.Request { method: "PUT", body: :json(stay.finish()) })

  all = json.object().put("cleanliness", stars).put("service", stars).put("location", stars)
  rating = json.object().object("stars", all).put("rated_on", "{date}").finish()
  @booking.send("/stays/{id}/rating", web.Request { method: "PUT", body: :json(rating) }).status()
}

fn Hotel.add_ratings(edit self, count: Int, stars: Int, date: time.Date) {
  _ = tasks.map_index(10, worker => {
    for number in worker..count by 10 {
      ensure(@add_rating(@stays + number, stars, date) == 201, "a rating was refused")
    }
  })

  @stays += count
}

fn fill_day(edit hotel: Hotel, date: time.Date) {
  hotel.add_ratings(most, 5, date)
  ensure(hotel.add_rating(most + 1, 5, date) == 409, "a rating over the day's quota was taken")
  hotel.add_ratings(1, 5, days_before(date, 1))
}

// One rating can complete a burst on each side of it, and so have 55 full days held at once. These
// three-star ones only come to lean when older five-star ones have raised the usual score.
fn hold_the_most(edit hotel: Hotel, today: time.Date) {
  for days in reverse 0..55 {
    hotel.add_ratings(if days == 27 { most - 1 } else { most }, 3, days_before(today, days))
  }

  hotel.add_ratings(4, 5, days_before(today, 100))
  ensure(hotel.count() == 55 * most + 3, "usual ratings were held")
  ensure(hotel.latest() == List.filled(5, "{today}"), "the latest ratings aren't today's")
  hotel.add_ratings(1, 3, days_before(today, 27))
  ensure(hotel.count() == 4, "the longest run wasn't all held")
  older = List.filled(4, "{days_before(today, 100)}")
  ensure(hotel.latest() == older, "the latest ratings aren't those from before the held run")
}

fn release_by_exceptions(moderator: web.Client) {
  queue = moderator.get("/bursts").json()
  sizes = queue.at("bursts").items().map(burst => burst.at("size").int())
  ensure(sizes == [most, 1], "a full burst didn't go on in a second one")

  id = queue.at("bursts").item(0).at("id").text()
  details = moderator.get("/bursts/{id}").json()
  stays = details.at("ratings").items().map(rating => Text(rating.at("stay").text()))
  ruling = json.object().put("verdict", "reject").put("size", most).put("except", stays)
  _ = moderator.post("/bursts/{id}/ruling", :json(ruling.finish()))
}

// Lists the ratings of a full day in pages, and holds them all with the longest reason.
fn hold_by_hand(moderator: web.Client, date: time.Date) {
  var stays = List<Text>(), cursor = ""
  loop {
    page = moderator.get("/hotels/ritz/ratings?from={date}&limit=100&cursor={cursor}").json()
    for rating in page.at("ratings").items() { stays.push(rating.at("stay").text()) }
    cursor = page.at("next").opt_text() else break
  }

  ensure(stays.size == most and stays.is_sorted(), "the pages don't have the day's ratings")
  hold = json.object().put("stays", stays).put("reason", "🏨".repeat(500))
  burst = moderator.post("/hotels/ritz/holds", :json(hold.finish())).json()
  ensure(burst.at("size").int() == most, "the largest hold by hand is incomplete")
}

fn main() {
  url = settings.url("URL") else panic("URL isn't set")
  booking = web.Client { site: web.site(url), auth: web.bearer_from_secret(booking_token, url) }
  moderator = web.Client { site: web.site(url), auth: web.bearer_from_secret(moderator_token, url) }
  today = time.date(Clock.now())

  var server = start()
  var ritz = add_hotel(booking, "ritz")
  fill_day(edit ritz, today)
  ensure(ritz.count() == 0, "held ratings count")

  _ = exec.stop(server, :kill, 0s)
  server = start()
  release_by_exceptions(moderator)
  ensure(ritz.count() == most, "released ratings don't count")

  hold_by_hand(moderator, today)
  ensure(ritz.count() == 0, "ratings that were held by hand count")
  moved = moderator.get("/hotels/ritz/breakdown").json()
  ensure(moved.at("ratings").at("released").int() == 0, "undone releases are in the breakdown")

  from = days_before(today, 365)
  trend = moderator.get("/hotels/ritz/trend?from={from}&to={today}").json()
  ensure(trend.at("points").items().count() == 366, "the longest trend is incomplete")

  var grand = add_hotel(booking, "grand")
  hold_the_most(edit grand, today)
  ensure(exec.stop(server, :term, 10s) is :exited(0), "the server didn't stop cleanly")
}
