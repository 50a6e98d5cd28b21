import server/scenarios { anonymous, day, kill, move_clock, start }
import ./scenes {
  Given, add_hotel, add_inn_and_lodge, add_mixed_rating, add_ratings, add_stay, booking,
  count_and_score, date, dispute, fields, hold, hotelier, moderator, open_burst, rating_count,
  rating_json, rule_on, with_server,
}

with scenarios

// The lodge and the manor have no ratings.
fn with_town(scene: fn()) {
  with_server(() => {
    add_inn_and_lodge()
    _ = add_hotel("manor")
    scene()
  })
}

fn fours(days_ago: [Int]) -> List<Text> { days_ago.map(days => rating_json((4, 4, 4), days)) }

// The hotel's latest ratings are exactly these, and `last_rated_on` is the date of the first.
fn expect_latest(hotel: Str, wanted: [Text]) {
  reply = anonymous().get("/hotels/{hotel}")
  expect reply.json_at("latest_ratings") == "[{wanted.join(",")}]"
  if wanted.is_empty() {
    expect not reply.contains("last_rated_on")
  } else {
    expect reply.text_at("last_rated_on") == reply.text_at("latest_ratings.0.rated_on")
  }
}

test "every caller is shown the five newest ratings, with just their dates and stars" {
  with_town(() => {
    expect count_and_score("inn") == (24, "4.00")
    expect_latest("inn", fours([40, 70, 100, 130, 160]))
    for caller in [hotelier("inn"), hotelier("lodge"), moderator(), booking()] {
      expect caller.get("/hotels/inn").body == anonymous().get("/hotels/inn").body
    }
  })
}

test "a hotel shows as many ratings as it has, and only its own" {
  with_town(() => {
    expect_latest("lodge", [])
    _ = add_stay("unrated", "lodge")
    expect_latest("lodge", [])

    add_mixed_rating("l1", "lodge", (5, 4, 3), days_ago: 9)
    add_mixed_rating("l2", "lodge", (2, 3, 4), days_ago: 3)
    expect_latest("lodge", [rating_json((2, 3, 4), 3), rating_json((5, 4, 3), 9)])
    expect_latest("inn", fours([40, 70, 100, 130, 160]))

    // Its id is the start of the lodge's.
    _ = add_hotel("lo")
    expect_latest("lo", [])
  })
}

test "ratings of one date go by their stays' ids, in character order" {
  with_town(() => {
    add_mixed_rating("t9", "inn", (5, 4, 3))
    add_mixed_rating("t10", "inn", (3, 4, 5))
    expect_latest("inn", [rating_json((3, 4, 5)), rating_json((5, 4, 3))] + fours([40, 70, 100]))
  })
}

test "a rating goes by its date, whenever it was posted" {
  with_town(() => {
    add_mixed_rating("late", "inn", (3, 4, 4), days_ago: 85)
    add_mixed_rating("later", "inn", (5, 5, 5), days_ago: 200)
    expect_latest("inn", fours([40, 70]) + [rating_json((3, 4, 4), 85)] + fours([100, 130]))
  })
}

test "the stay's id settles who gets the fifth place" {
  with_town(() => {
    given: List<Given> = [(4, 4, 5), (4, 5, 4), (5, 4, 4), (4, 4, 3), (4, 3, 4), (3, 4, 4)]
    for at, stars in reverse given { add_mixed_rating("u{at + 1}", "inn", stars) }
    expect rating_count("inn") == 30
    expect_latest("inn", given[..5].map(stars => rating_json(stars)))
  })
}

test "a town's page says when each hotel was last rated, and lists no ratings" {
  with_town(() => {
    add_mixed_rating("l1", "lodge", (5, 4, 3), days_ago: 9)
    town = anonymous().get("/towns/bath")
    expect fields(town, "hotels", "id") == ["inn", "lodge", "manor"]
    expect town.text_at("hotels.0.last_rated_on") == date(40)
    expect town.text_at("hotels.1.last_rated_on") == date(9)
    expect not town.json_at("hotels.2").contains("last_rated_on")
    expect not town.contains("latest_ratings")
  })
}

test "the latest ratings outlast a restart, and are never too old" {
  with_town(() => {
    wanted = fours([40, 70, 100, 130, 160])
    kill()
    start([])
    expect_latest("inn", wanted)

    move_clock(day * 800)
    expect_latest("inn", wanted)
  })
}

fn public_replies() -> List<Text> {
  ["/hotels/inn", "/towns/bath"].map(path => anonymous().get(path).body)
}

test "a burst isn't shown while it's held or rejected, and is under its own date once released" {
  with_town(() => {
    before = public_replies()
    add_ratings("inn", "p", 5, stars: 1, days_ago: 2)
    expect public_replies() == before

    move_clock(day)
    expect rule_on(open_burst(), "reject", 5, except: ["p3"]).status() == 200
    expect_latest("inn", [rating_json((1, 1, 1), 3)] + fours([41, 71, 101, 131]))
    expect anonymous().get("/towns/bath").text_at("hotels.0.last_rated_on") == date(3)
  })
}

test "a disputed rating is shown until it's held by hand, and an older one then fills its place" {
  with_town(() => {
    expect dispute(hotelier("inn"), "s24").status() == 201
    expect_latest("inn", fours([40, 70, 100, 130, 160]))

    expect hold(["s24", "s22"]).status() == 201
    expect_latest("inn", fours([70, 130, 160, 190, 220]))
    expect rule_on(open_burst(), "release", 2).status() == 200
    expect_latest("inn", fours([40, 70, 100, 130, 160]))

    expect hold(["s24"]).status() == 201
    kill()
    start([])
    expect_latest("inn", fours([70, 100, 130, 160, 190]))
  })
}

test "a hotel whose ratings are all held looks as if it had never been rated" {
  with_town(() => {
    before = public_replies()
    add_ratings("lodge", "p", 5, stars: 1)
    expect_latest("lodge", [])
    expect public_replies() == before
  })
}

test "a rating that was saved while the clock ran ahead is shown, as it's counted" {
  with_town(() => {
    move_clock(day * 10)
    add_mixed_rating("ahead", "lodge", (5, 4, 3))
    move_clock(day * -10)
    expect rating_count("lodge") == 1
    expect_latest("lodge", [rating_json((5, 4, 3), -10)])
  })
}

test "a rating that has faded away is still counted and shown, and moves no score" {
  with_town(() => {
    add_mixed_rating("ancient", "lodge", (1, 1, 1), days_ago: 8_000)
    expect count_and_score("lodge") == (1, "4.00") and count_and_score("inn") == (24, "4.00")
    expect_latest("lodge", [rating_json((1, 1, 1), 8_000)])
  })
}
