// Runs the built server at its limits: a hotel's full day of ratings, the largest burst, the
// largest ruling, the largest hold by hand and the longest trend. It's killed in between, to show
// that the data is on the disk. slow/largest_hold.stet has the largest hold by a search.
import exec
import json
import time
import web
import ./driver { Hotel, add_hotel, days_before, ensure, most, start }

fn fill_day(edit hotel: Hotel, date: time.Date) {
  hotel.add_ratings(most, 5, date)
  ensure(hotel.add_rating(most + 1, 5, date) == 409, "a rating over the day's quota was taken")
  hotel.add_ratings(1, 5, days_before(date, 1))
}

fn release_by_exceptions(moderator: web.Client) {
  queue = moderator.get("/bursts").json()
  sizes = queue.at("bursts").items().map(burst => burst.at("size").int())
  ensure(sizes == [most, 1], "a full burst didn't go on in a second one")

  id = queue.at("bursts").item(0).at("id").text()
  details = moderator.get("/bursts/{id}").json()
  stays = details.at("ratings").items().map(rating => Text(rating.at("stay").text()))
  ruling = json.object().put("verdict", "reject").put("size", most).put("except", stays)
  _ = moderator.post("/bursts/{id}/ruling", :json(ruling.finish()))
}

// Lists the ratings of a full day in pages, and holds them all with the longest reason.
fn hold_by_hand(moderator: web.Client, date: time.Date) {
  var stays = List<Text>(), cursor = ""
  loop {
    page = moderator.get("/hotels/ritz/ratings?from={date}&limit=100&cursor={cursor}").json()
    for rating in page.at("ratings").items() { stays.push(rating.at("stay").text()) }
    cursor = page.at("next").opt_text() else break
  }

  ensure(stays.size == most and stays.is_sorted(), "the pages don't have the day's ratings")
  hold = json.object().put("stays", stays).put("reason", "🏨".repeat(500))
  burst = moderator.post("/hotels/ritz/holds", :json(hold.finish())).json()
  ensure(burst.at("size").int() == most, "the largest hold by hand is incomplete")
}

// Rejects the newest burst, which has a full day's ratings.
fn reject_day(hotel: Hotel, moderator: web.Client, date: time.Date) {
  id = moderator.get("/bursts").json().at("bursts").item(1).at("id").text()
  ruling = json.object().put("verdict", "reject").put("size", most)
  _ = moderator.post("/bursts/{id}/ruling", :json(ruling.finish()))
  ensure(hotel.add_rating(most + 1, 3, date) == 201, "rejected ratings use up the day's quota")
}

fn main() {
  (booking, moderator) = (driver.as_booking(), driver.as_moderator())
  today = time.date(Clock.now())

  var server = start()
  var ritz = add_hotel(booking, "ritz")
  fill_day(edit ritz, today)
  ensure(ritz.count() == 0, "held ratings count")

  _ = exec.stop(server, :kill, 0s)
  server = start()
  release_by_exceptions(moderator)
  ensure(ritz.count() == most, "released ratings don't count")
  ensure(ritz.latest() == List.filled(5, "{today}"), "released ratings aren't the latest")

  hold_by_hand(moderator, today)
  ensure(ritz.count() == 0, "ratings that were held by hand count")
  ensure(ritz.latest().is_empty(), "held ratings are among the latest")
  moved = moderator.get("/hotels/ritz/breakdown").json()
  ensure(moved.at("ratings").at("released").int() == 0, "undone releases are in the breakdown")

  from = days_before(today, 365)
  trend = moderator.get("/hotels/ritz/trend?from={from}&to={today}").json()
  ensure(trend.at("points").items().count() == 366, "the longest trend is incomplete")

  reject_day(ritz, moderator, today)
  ensure(exec.stop(server, :term, 10s) is :exited(0), "the server didn't stop cleanly")
}
