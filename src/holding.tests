import tasks
import server/scenarios { anonymous, day, move_clock, stored_rows }
import ./scenes {
  add_hotel, add_ratings, add_stay, add_usual_hotel, moderator, overall, rate, with_server,
}

with scenarios

fn count(hotel: Str) -> Int { anonymous().get("/hotels/{hotel}").int_at("ratings") }

test "a dozen planted ratings leave the hotel and its town as they were" {
  with_server(() => {
    add_usual_hotel("ritz")
    _ = add_hotel("inn")
    before = anonymous().get("/towns/bath").body
    add_ratings("ritz", "planted", 12, stars: each(1, 5))
    expect anonymous().get("/towns/bath").body == before
    expect stored_rows("bursts").size == 1
  })
}

test "the fifth suspect in a week takes the first four out of the score" {
  with_server(() => {
    add_usual_hotel("ritz")
    add_ratings("ritz", "early", 4, stars: 1)
    expect count("ritz") == 24 and overall("ritz") != "4.00"
    move_clock(day * 6)
    add_ratings("ritz", "late", 1, stars: 1)
    expect count("ritz") == 20 and overall("ritz") == "4.00"
  })
}

test "a rush of usual ratings counts, and so does a trickle of low ones" {
  with_server(() => {
    add_usual_hotel("ritz")
    add_ratings("ritz", "rush", 12, stars: 4)
    add_ratings("ritz", "early", 4, stars: 1)
    move_clock(day * 7)
    add_ratings("ritz", "late", 4, stars: 1)
    expect count("ritz") == 40
  })
}

test "padding doesn't hide a burst, and isn't held with it" {
  with_server(() => {
    add_usual_hotel("ritz")
    for round in 0..6 {
      for stars in [1, 4, 5] { add_ratings("ritz", "s{round}-{stars}-", 1, stars) }
    }

    expect count("ritz") == 26 and overall("ritz") == "4.00"
    expect stored_rows("bursts").size == 2
  })
}

test "a burst is held when its ratings arrive latest first" {
  with_server(() => {
    add_usual_hotel("ritz")
    for days_ago in 0..7 { add_ratings("ritz", "s{days_ago}-", 1, stars: 1, days_ago) }
    expect count("ritz") == 20 and stored_rows("bursts").size == 1
  })
}

test "a new hotel's first ratings are compared with its town" {
  with_server(() => {
    add_usual_hotel("ritz")
    _ = (add_hotel("fair"), add_hotel("puffed"))
    add_ratings("fair", "f", 6, stars: 4)
    add_ratings("puffed", "p", 6, stars: 5)
    expect count("fair") == 6 and count("puffed") == 0
  })
}

test "a busy hotel's bad week isn't held until its pace has doubled" {
  with_server(() => {
    add_usual_hotel("ritz")
    add_ratings("ritz", "busy", 60, stars: 4, days_ago: 7)
    add_ratings("ritz", "bad", 9, stars: 1)
    expect count("ritz") == 89
    add_ratings("ritz", "tenth", 1, stars: 4)
    expect count("ritz") == 81
  })
}

test "ratings that arrive together make one burst" {
  with_server(() => {
    _ = add_hotel("ritz")
    for number in 0..6 { _ = add_stay("s{number}", "ritz") }
    _ = simulate(only: [], () => tasks.map_index(6, number => rate("s{number}", 5).status()))
    expect count("ritz") == 0 and stored_rows("bursts").size == 1
  })
}

// A hotel in Bath that has had a four-star rating each month for two years. Both score 4.00.
fn add_inn() {
  expect add_hotel("inn").status() == 201
  for month in 0..24 {
    add_ratings("inn", "inn-{month}-", 1, stars: 4, days_ago: 730 - 30 * month)
  }
}

// Posts four ratings for each date, and returns the status in each reply.
fn add_fours(hotel: Str, stars: Int, dates: [Int]) -> List<Text> {
  var statuses = List<Text>()
  for days_ago in dates {
    for number in 0..4 {
      stay = "{hotel}-{days_ago}-ago-{number}"
      expect add_stay(stay, hotel, days_ago).status() == 201
      statuses.push(rate(stay, stars, days_ago).text_at("status"))
    }
  }

  statuses
}

fn average(town: Str) -> Text { anonymous().get("/towns/{town}").json_at("average.overall") }

// The lean and the size of each open burst, oldest first.
fn queue() -> List<Text> {
  reply = moderator().get("/bursts")
  List.filled_by(reply.int_at("bursts.size"), at => {
    "{reply.text_at("bursts.{at}.lean")} {reply.int_at("bursts.{at}.size")}"
  })
}

test "a dozen one-star ratings in fifteen days are held, oldest or newest first" {
  with_server(() => {
    add_inn()
    statuses = add_fours("inn", stars: 1, dates: each([14, 7, 0], [0, 7, 14]))
    expect count("inn") == 24 and overall("inn") == "4.00" and average("bath") == "4.00"
    expect statuses == List.filled_by(12, at => Text(if at < 4 { "counted" } else { "held" }))
    expect queue() == ["low 12"]
  })
}

test "a dozen five-star ratings in fifteen days don't lift a new town" {
  with_server(() => {
    _ = (add_hotel("puffed", town: "ely"), add_hotel("neighbour", town: "ely"))
    _ = add_fours("puffed", stars: 5, dates: [14, 7, 0])
    for hotel in ["puffed", "neighbour"] { expect overall(hotel) == "3.00" and count(hotel) == 0 }
    expect average("ely") == "3.00" and queue() == ["high 12"]
  })
}

type UsualNumber = Int where 0 <= it <= 6
type Age = Int where 0 <= it < 28
type LeaningStars = Int where 1 <= it <= 5 and it != 3

// The hotel's own guests give three stars, `usual` times in every 28 days. They may have stopped by
// the time that the dozen are dated, and those are posted in any order.
test "no dozen that lean one way within 28 days move a hotel that usually gets up to six" (
  usual: UsualNumber,
  guests_go_on: Bool,
  ages: [Age; 12],
  stars: LeaningStars,
) {
  set_time_limit(120s)
  with_server(() => {
    _ = (add_hotel("ritz"), add_hotel("neighbour"))
    for round in reverse (if guests_go_on { 0 } else { 1 })..5 {
      add_ratings("ritz", "guest-{round}-", usual, stars: 3, days_ago: 28 * round)
    }

    before = anonymous().get("/towns/bath").body
    for number, days_ago in ages { add_ratings("ritz", "planted-{number}-", 1, stars, days_ago) }
    expect anonymous().get("/towns/bath").body == before
    expect stored_rows("bursts").size > 0
  })
}
