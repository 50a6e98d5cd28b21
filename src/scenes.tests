// Helpers for the tests that run the real server on a simulated network, disk and clock.
import json
import time
import server/scenarios { Reply, TestClient, anonymous, as_user, checkpoint, day }
import ./main

const booking_token = "booking-token-for-tests"
const moderator_token = "moderator-token-for-tests"

pub fn with_server(scene: fn()) {
  settings = ["BOOKING_TOKENS=site:{booking_token}", "MODERATOR_TOKENS=mo:{moderator_token}"]
  scenarios.run(main.main, settings: settings, scene)
}

pub fn booking() -> TestClient {
  as_user("site").with_header("authorization", "Bearer {booking_token}")
}

pub fn moderator() -> TestClient {
  as_user("mo").with_header("authorization", "Bearer {moderator_token}")
}

// Gives the hotel a new key, and signs in with it.
pub fn hotelier(hotel: Str) -> TestClient {
  as_user(hotel).with_login(booking().post("/hotels/{hotel}/key", ""), token_at: "key")
}

pub fn add_hotel(id: Str, town: Str = "bath") -> Reply {
  booking().put("/hotels/{id}", json.object().put("name", "The {id}").put("town", town).finish())
}

// A scene begins on 2027-03-01.
pub fn date(days_ago: Int) -> Text {
  "{time.date(Moment.from_ms(checkpoint().at) - day * days_ago)}"
}

pub fn add_stay(id: Str, hotel: Str, days_ago: Int = 0) -> Reply {
  body =
    json.object().put("hotel", hotel).put("guest", "guest-{id}").put("checked_out", date(days_ago))
  booking().put("/stays/{id}", body.finish())
}

// The stars for cleanliness, service and location.
pub type Given = (Int, Int, Int)

// A rating, as it's both posted and shown to the public.
pub fn rating_json(given: Given, days_ago: Int = 0) -> Text {
  stars = json.object().put("cleanliness", given.0).put("service", given.1).put("location", given.2)
  json.object().put("rated_on", date(days_ago)).object("stars", stars).finish()
}

// Gives the same stars for all three aspects.
pub fn rate(stay: Str, stars: Int, days_ago: Int = 0) -> Reply {
  rate_mixed(stay, (stars, stars, stars), days_ago)
}

fn rate_mixed(stay: Str, given: Given, days_ago: Int) -> Reply {
  booking().put("/stays/{stay}/rating", rating_json(given, days_ago))
}

// Posts a stay and its rating.
pub fn add_rating(stay: Str, hotel: Str, stars: Int, days_ago: Int = 0) {
  add_mixed_rating(stay, hotel, (stars, stars, stars), days_ago)
}

pub fn add_mixed_rating(stay: Str, hotel: Str, given: Given, days_ago: Int = 0) {
  expect add_stay(stay, hotel, days_ago).status() == 201
  expect rate_mixed(stay, given, days_ago).status() == 201
}

// Posts stays and their ratings. The stays' ids are the prefix and a number from 0.
pub fn add_ratings(hotel: Str, prefix: Str, count: Int, stars: Int, days_ago: Int = 0) {
  for number in 0..count { add_rating("{prefix}{number}", hotel, stars, days_ago) }
}

pub fn overall(hotel: Str) -> Text { anonymous().get("/hotels/{hotel}").json_at("scores.overall") }

pub fn rating_count(hotel: Str) -> Int { anonymous().get("/hotels/{hotel}").int_at("ratings") }

pub fn count_and_score(hotel: Str) -> (Int, Text) { (rating_count(hotel), overall(hotel)) }

// A hotel in Bath with 20 four-star ratings, which are too old to count toward its pace. It scores
// 4.00, and so does Bath.
pub fn add_usual_hotel(id: Str) {
  expect add_hotel(id).status() == 201
  for round in 0..5 {
    add_ratings(id, "{id}-{round}-", 4, stars: 4, days_ago: 224 - 28 * round)
  }
}

// An inn in Bath, where s1 to s24 gave four stars each month for two years, until 40 days ago.
pub fn add_inn() {
  expect add_hotel("inn").status() == 201
  for number in 1..=24 {
    add_rating("s{number}", "inn", stars: 4, days_ago: 760 - 30 * number)
  }

  expect count_and_score("inn") == (24, "4.00")
}

// The lodge is in the inn's town, and has no ratings.
pub fn add_inn_and_lodge() {
  add_inn()
  expect add_hotel("lodge").status() == 201
}

// The inn, alone in Bath. Today p1 to p4 gave one star, which takes it from 4.00 to 3.27. Returns
// its hotelier.
pub fn add_planted_inn() -> TestClient {
  add_inn()
  for number in 1..=4 { add_rating("p{number}", "inn", stars: 1) }
  expect count_and_score("inn") == (28, "3.27")
  hotelier("inn")
}

// One field of each item in a reply's list.
pub fn fields(reply: Reply, list: Str, field: Str) -> List<Text> {
  List.filled_by(reply.int_at("{list}.size"), at => reply.text_at("{list}.{at}.{field}"))
}

// The id of the oldest burst that has no ruling.
pub fn open_burst() -> Text { moderator().get("/bursts").text_at("bursts.0.id") }

pub fn rule_on(burst: Str, verdict: Str, size: Int, except: List<Text> = []) -> Reply {
  body = json.object().put("verdict", verdict).put("size", size).put("except", except)
  moderator().post("/bursts/{burst}/ruling", body.finish())
}

pub fn dispute(by: TestClient, stay: Str, reason: Str = "Fake", hotel: Str = "inn") -> Reply {
  by.put("/hotels/{hotel}/disputes/{stay}", json.object().put("reason", reason).finish())
}

pub fn dismiss(stay: Str, hotel: Str = "inn") -> Reply {
  moderator().post("/hotels/{hotel}/disputes/{stay}/dismissal", "")
}

// The status of the dispute of one of the inn's ratings, as the list of ratings shows it.
pub fn dispute_status(stay: Str) -> Text {
  list = moderator().get("/hotels/inn/ratings")
  at = fields(list, "ratings", "stay").find(stay) else panic("the inn has no such rating")
  list.text_at("ratings.{at}.dispute.status")
}

// Holds some of a hotel's ratings by hand.
pub fn hold(stays: List<Text>, hotel: Str = "inn") -> Reply {
  body = json.object().put("stays", stays).put("reason", "Planted")
  moderator().post("/hotels/{hotel}/holds", body.finish())
}

// The change, and then those of fading, new, held and released ratings, and the town's average.
pub fn changes(hotel: Str, query: Str) -> Text {
  reply = moderator().get("/hotels/{hotel}/breakdown?{query}")
  causes = List.filled_by(5, at => reply.json_at("causes.{at}.change"))
  "{reply.json_at("change")} = {causes.join(" ")}"
}
