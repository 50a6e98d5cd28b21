import tasks
import server/scenarios { anonymous, day, move_clock, stored_rows }
import ./scenes {
  add_hotel, add_inn, add_inn_and_lodge, add_mixed_rating, add_rating, add_ratings, add_stay,
  add_usual_hotel, count_and_score, hold, moderator, open_burst, overall, rate, rating_count,
  rule_on, with_server,
}

with scenarios

test "a dozen planted ratings leave the hotel and its town as they were" {
  with_server(() => {
    add_usual_hotel("ritz")
    _ = add_hotel("inn")
    before = anonymous().get("/towns/bath").body
    add_ratings("ritz", "planted", 12, stars: each(1, 5))
    expect anonymous().get("/towns/bath").body == before
    expect stored_rows("bursts").size == 1
  })
}

test "the fifth suspect in a week takes the first four out of the score" {
  with_server(() => {
    add_usual_hotel("ritz")
    add_ratings("ritz", "early", 4, stars: 1)
    expect rating_count("ritz") == 24 and overall("ritz") != "4.00"
    move_clock(day * 6)
    add_ratings("ritz", "late", 1, stars: 1)
    expect count_and_score("ritz") == (20, "4.00")
  })
}

test "a rush of usual ratings counts, and so does a trickle of low ones" {
  with_server(() => {
    add_usual_hotel("ritz")
    add_ratings("ritz", "rush", 12, stars: 4)
    add_ratings("ritz", "early", 4, stars: 1)
    move_clock(day * 28)
    add_ratings("ritz", "late", 4, stars: 1)
    expect rating_count("ritz") == 40
  })
}

test "padding doesn't hide a burst, and isn't held with it" {
  with_server(() => {
    add_usual_hotel("ritz")
    for round in 0..6 {
      for stars in [1, 4, 5] { add_ratings("ritz", "s{round}-{stars}-", 1, stars) }
    }

    expect count_and_score("ritz") == (26, "4.00")
    expect stored_rows("bursts").size == 2
  })
}

test "a burst is held when its ratings arrive latest first" {
  with_server(() => {
    add_usual_hotel("ritz")
    for days_ago in 0..7 { add_ratings("ritz", "s{days_ago}-", 1, stars: 1, days_ago) }
    expect rating_count("ritz") == 20 and stored_rows("bursts").size == 1
  })
}

test "a new hotel's first ratings are compared with its town" {
  with_server(() => {
    add_usual_hotel("ritz")
    _ = (add_hotel("fair"), add_hotel("puffed"))
    add_ratings("fair", "f", 6, stars: 4)
    add_ratings("puffed", "p", 6, stars: 5)
    expect rating_count("fair") == 6 and rating_count("puffed") == 0
  })
}

test "a busy hotel's bad week isn't held until its pace has doubled" {
  with_server(() => {
    add_usual_hotel("ritz")
    add_ratings("ritz", "busy", 60, stars: 4, days_ago: 28)
    add_ratings("ritz", "bad", 9, stars: 1)
    expect rating_count("ritz") == 89
    add_ratings("ritz", "tenth", 1, stars: 4)
    expect rating_count("ritz") == 81
  })
}

test "ratings that arrive together make one burst" {
  with_server(() => {
    _ = add_hotel("ritz")
    for number in 0..6 { _ = add_stay("s{number}", "ritz") }
    _ = simulate(only: [], () => tasks.map_index(6, number => rate("s{number}", 5).status()))
    expect rating_count("ritz") == 0 and stored_rows("bursts").size == 1
  })
}

// Posts four ratings for each date, and returns the status in each reply.
fn add_fours(hotel: Str, stars: Int, dates: [Int]) -> List<Text> {
  var statuses = List<Text>()
  for days_ago in dates {
    for number in 0..4 {
      stay = "{hotel}-{days_ago}-ago-{number}"
      expect add_stay(stay, hotel, days_ago).status() == 201
      statuses.push(rate(stay, stars, days_ago).text_at("status"))
    }
  }

  statuses
}

fn average(town: Str) -> Text { anonymous().get("/towns/{town}").json_at("average.overall") }

// The lean and the size of each open burst, oldest first.
fn burst_queue() -> List<Text> {
  reply = moderator().get("/bursts")
  List.filled_by(reply.int_at("bursts.size"), at => {
    "{reply.text_at("bursts.{at}.lean")} {reply.int_at("bursts.{at}.size")}"
  })
}

test "a dozen one-star ratings in fifteen days are held, oldest or newest first" {
  with_server(() => {
    add_inn()
    statuses = add_fours("inn", stars: 1, dates: each([14, 7, 0], [0, 7, 14]))
    expect count_and_score("inn") == (24, "4.00") and average("bath") == "4.00"
    expect statuses == List.filled_by(12, at => Text(if at < 4 { "counted" } else { "held" }))
    expect burst_queue() == ["low 12"]
  })
}

test "a dozen five-star ratings in fifteen days don't lift a new town" {
  with_server(() => {
    _ = (add_hotel("puffed", town: "ely"), add_hotel("neighbour", town: "ely"))
    _ = add_fours("puffed", stars: 5, dates: [14, 7, 0])
    for hotel in ["puffed", "neighbour"] {
      expect overall(hotel) == "3.00" and rating_count(hotel) == 0
    }

    expect average("ely") == "3.00" and burst_queue() == ["high 12"]
  })
}

test "a month's burst counts from its original dates once it's released" {
  with_server(() => {
    add_inn()
    _ = add_fours("inn", stars: 1, dates: [14, 7, 0])
    expect rule_on(open_burst(), "release", 12).status() == 200
    expect count_and_score("inn") == (36, "2.54")
  })
}

test "the fifth suspect in 28 days takes the first four out of the score" {
  with_server(() => {
    add_inn()
    (days_ago, ratings, score) = each((27, 24, "4.00"), (28, 29, "3.17"))
    add_ratings("inn", "early", 4, stars: 1, days_ago)
    add_ratings("inn", "late", 1, stars: 1)
    expect count_and_score("inn") == (ratings, score)
  })
}

test "a dozen usual ratings in fifteen days count" {
  with_server(() => {
    add_inn()
    _ = add_fours("inn", stars: 4, dates: [14, 7, 0])
    expect count_and_score("inn") == (36, "4.00") and burst_queue().is_empty()
  })
}

test "a busy hotel's bad month isn't held until its pace has doubled" {
  with_server(() => {
    add_inn()
    _ = add_hotel("spa")
    add_ratings("spa", "pace", 24, stars: 4, days_ago: 60)
    add_ratings("spa", "usual", 8, stars: 4, days_ago: 21)
    add_ratings("spa", "early", 4, stars: 1, days_ago: 10)
    add_ratings("spa", "late", 3, stars: 1)
    expect count_and_score("spa") == (39, "3.48") and average("bath") == "3.57"

    add_ratings("spa", "last", 1, stars: 1)
    expect count_and_score("spa") == (32, "4.00") and burst_queue() == ["low 8"]
    expect moderator().get("/bursts").json_at("bursts.0.usual_per_week") == "2.0"
  })
}

test "a run that the month's search catches, and then the week's, is one burst" {
  with_server(() => {
    add_inn()
    add_ratings("inn", "early", 3, stars: 1, days_ago: 20)
    add_ratings("inn", "late", 5, stars: 1)
    expect burst_queue() == ["low 8"] and overall("inn") == "4.00"
  })
}

// The spa's usual number for 28 days is five, so only its tenth rating meets the month's search.
// That one is also the fifth of its week. The first five may be a week's burst already.
test "a run that both searches catch at once is one burst" {
  with_server(() => {
    add_inn()
    _ = add_hotel("spa")
    add_ratings("spa", "pace", 15, stars: 4, days_ago: 60)
    (first_date, held_early) = each((20, 5), (27, 0))
    add_ratings("spa", "first", 3, stars: 1, days_ago: first_date)
    add_ratings("spa", "second", 2, stars: 1, days_ago: 20)
    add_ratings("spa", "late", 4, stars: 1)
    expect rating_count("spa") == 24 - held_early

    add_ratings("spa", "last", 1, stars: 1)
    expect rating_count("spa") == 15 and burst_queue() == ["low 10"]
  })
}

test "a burst that both searches open shows what the week's search compared it with" {
  with_server(() => {
    add_inn()
    _ = add_hotel("spa")
    add_ratings("spa", "usual", 12, stars: 4, days_ago: 10)
    add_ratings("spa", "planted", 5, stars: 1)
    expect burst_queue() == ["low 5"]
    expect moderator().get("/bursts").json_at("bursts.0.usual_per_week") == "1.0"
  })
}

test "two open bursts that the month's search links stay two, and the run goes on in the later" {
  with_server(() => {
    add_inn()
    _ = add_hotel("spa")
    add_ratings("spa", "pace", 18, stars: 4, days_ago: 60)
    add_ratings("spa", "early", 5, stars: 1, days_ago: 20)
    add_ratings("spa", "late", 5, stars: 1)
    add_ratings("spa", "between", 2, stars: 1, days_ago: 10)
    expect burst_queue() == ["low 5", "low 7"] and rating_count("spa") == 18
  })
}

test "a hotel that's too busy for the month's search still has the week's, of just seven days" {
  with_server(() => {
    add_usual_hotel("ritz")
    add_ratings("ritz", "busy", 60, stars: 4, days_ago: 35)
    (days_ago, ratings) = each((6, 80), (7, 92))
    add_ratings("ritz", "early", 6, stars: 1, days_ago)
    add_ratings("ritz", "late", 6, stars: 1)
    expect rating_count("ritz") == ratings
  })
}

type UsualNumber = Int where 0 <= it <= 6
type Age = Int where 0 <= it < 28
type LeaningStars = Int where 1 <= it <= 5 and it != 3

// The hotel's own guests give three stars, `usual` times in every 28 days. They may have stopped by
// the time that the dozen are dated, and those are posted in any order.
test "no dozen that lean one way within 28 days move a hotel that usually gets up to six" (
  usual: UsualNumber,
  guests_go_on: Bool,
  ages: [Age; 12],
  stars: LeaningStars,
) {
  set_time_limit(120s)
  with_server(() => {
    _ = (add_hotel("ritz"), add_hotel("neighbour"))
    for round in reverse (if guests_go_on { 0 } else { 1 })..5 {
      add_ratings("ritz", "guest-{round}-", usual, stars: 3, days_ago: 28 * round)
    }

    before = anonymous().get("/towns/bath").body
    for number, days_ago in ages { add_ratings("ritz", "planted-{number}-", 1, stars, days_ago) }
    expect anonymous().get("/towns/bath").body == before
    expect stored_rows("bursts").size > 0
  })
}

// The inn, with 39 ratings and a usual number of six for 28 days. It still scores 4.00.
fn add_busier_inn() {
  add_inn()
  add_ratings("inn", "pace", 15, stars: 4, days_ago: 60)
}

// Six ratings in 28 days, which are too far apart for the week's search.
fn add_spread(stars: Int) {
  for days_ago in [26, 22, 18, 14, 10, 8] {
    add_ratings("inn", "honest-{days_ago}-", 1, stars, days_ago)
  }
}

// The inn's count and overall score, and the open bursts.
fn standing() -> (Int, Text, List<Text>) { (rating_count("inn"), overall("inn"), burst_queue()) }

test "held five-star ratings don't have honest one-star ones held" {
  with_server(() => {
    add_busier_inn()
    add_spread(stars: 1)
    expect standing() == (45, "3.45", [])
    add_ratings("inn", "planted", 6, stars: 5)
    expect standing() == (45, "3.45", ["high 6"])
  })
}

test "held one-star ratings don't have honest five-star ones held" {
  with_server(() => {
    add_busier_inn()
    add_spread(stars: 5)
    expect standing() == (45, "4.18", [])
    add_ratings("inn", "planted", 6, stars: 1)
    expect standing() == (45, "4.18", ["low 6"])
    add_ratings("inn", "more", 6, stars: 1)
    expect standing() == (45, "4.18", ["low 12"])
    add_ratings("inn", "late", 1, stars: 5)
    expect standing() == (46, "4.21", ["low 12"])
  })
}

test "rejected ratings only help to hold those that lean their way" {
  with_server(() => {
    add_busier_inn()
    add_spread(stars: 5)
    add_ratings("inn", "planted", 5, stars: 1)
    expect rule_on(open_burst(), "reject", 5).status() == 200
    add_ratings("inn", "usual", 1, stars: 4)
    expect standing() == (46, "4.18", [])
    add_ratings("inn", "more", 1, stars: 1)
    expect standing() == (46, "4.18", ["low 1"])
  })
}

test "a high burst has to double the pace without the low ratings that are held" {
  with_server(() => {
    add_busier_inn()
    add_spread(stars: 5)
    add_ratings("inn", "planted", 5, stars: 1)
    add_ratings("inn", "usual", 5, stars: 4)
    expect standing() == (50, "4.16", ["low 5"])
    add_ratings("inn", "sixth", 1, stars: 4)
    expect standing() == (45, "4.00", ["low 5", "high 6"])
  })
}

test "released ratings add to the pace for both leans, from the next rating on" {
  with_server(() => {
    add_busier_inn()
    add_spread(stars: 5)
    add_ratings("inn", "planted", 5, stars: 1)
    expect rule_on(open_burst(), "release", 5).status() == 200
    expect standing() == (50, "3.75", [])
    add_ratings("inn", "usual", 1, stars: 4)
    expect standing() == (45, "3.53", ["high 6"])
  })
}

// Four stars lean high from the week's usual score of 3.45, but not from the month's 4.00.
test "held ratings that lean neither way in a search add nothing to its pace" {
  with_server(() => {
    add_busier_inn()
    add_spread(stars: 1)
    add_ratings("inn", "planted", 12, stars: 4)
    expect standing() == (45, "3.45", ["high 12"])
  })
}

test "a held rating's lean is judged by the search that's being made, and not by its burst" {
  with_server(() => {
    add_busier_inn()
    add_ratings("inn", "bad", 60, stars: 1, days_ago: 200)
    add_ratings("inn", "middling", 6, stars: 3)
    expect standing() == (39, "4.00", ["low 60", "low 6"])

    // Once the bad ratings count, three stars lean high.
    expect rule_on(open_burst(), "release", 60).status() == 200
    add_spread(stars: 5)
    expect rating_count("inn") == 99 and burst_queue() == ["low 6", "high 6"]
  })
}

// The twins are in different towns, and get the same honest ratings. One has first had a burst
// planted, at the other end of the scale. Whether a rating is held has to be the same at both.
test "whatever is held or rejected, ratings that lean the other way fare as if it had never come" (
  usual: UsualNumber,
  planted_ages: [Age; 12],
  is_rejected: Bool,
  honest_ages: [Age; 12],
  are_honest_high: Bool,
) {
  set_time_limit(120s)
  (honest, planted) = if are_honest_high { (5, 1) } else { (1, 5) }
  with_server(() => {
    twins = ["castor", "pollux"]
    for twin in twins {
      _ = add_hotel(twin, town: twin)
      for round in reverse 2..5 {
        add_ratings(twin, "{twin}-{round}-", usual, stars: 3, days_ago: 28 * round - 1)
      }
    }

    for number, days_ago in planted_ages {
      add_ratings("castor", "planted-{number}-", 1, planted, days_ago)
    }

    expect rating_count("castor") == rating_count("pollux")
    while is_rejected and not burst_queue().is_empty() {
      size = moderator().get("/bursts").int_at("bursts.0.size")
      expect rule_on(open_burst(), "reject", size).status() == 200
    }

    for number, days_ago in honest_ages {
      for twin in twins {
        add_ratings(twin, "{twin}-honest-{number}-", 1, honest, days_ago)
      }

      expect count_and_score("castor") == count_and_score("pollux")
    }
  })
}

// The rest check the figures in README.md's "What can still be planted" and "When honest ratings
// are held".
test "four planted ratings in every 28 days aren't held" {
  (dates, inn, alone, neighbour) = each(
    ([0], "3.27", "4.00", "3.80"),
    ([28, 0], "2.85", "4.68", "4.56"),
    ([56, 28, 0], "2.57", "5.00", "5.00"),
  )

  with_server(() => {
    add_inn()
    _ = (add_hotel("puffed", town: "ely"), add_hotel("neighbour", town: "ely"))
    _ = (add_fours("inn", stars: 1, dates), add_fours("puffed", stars: 5, dates))
    expect overall("inn") == inn and average("bath") == inn and burst_queue().is_empty()
    expect overall("puffed") == alone and overall("neighbour") == neighbour
  })
}

test "a dozen aren't held once ordinary ratings have raised the usual number above six" {
  with_server(() => {
    add_inn()
    add_ratings("inn", "padding", 16, stars: 4, days_ago: 50)
    _ = add_fours("inn", stars: 1, dates: [14, 7, 0])
    expect overall("inn") == "3.09" and burst_queue().is_empty()
  })
}

test "a dozen in a day aren't held if eight of them don't lean" {
  with_server(() => {
    add_inn()
    add_ratings("inn", "low", 4, stars: 1)
    for number in 0..8 { add_mixed_rating("mild{number}", "inn", (3, 4, 4)) }
    expect overall("inn") == "3.40" and burst_queue().is_empty()
  })
}

test "a dozen in a day aren't held if three hotels in a town get four each" {
  (town, stars, inn, unrated) = each(("bath", 1, "3.09", "2.53"), ("ely", 5, "4.00", "5.00"))
  with_server(() => {
    add_inn()
    _ = add_hotel("unrated", town)
    for hotel in ["a", "b", "c"] {
      _ = add_hotel(hotel, town)
      add_ratings(hotel, hotel, 4, stars)
    }

    expect overall("inn") == inn and overall("unrated") == unrated and burst_queue().is_empty()
  })
}

test "one more one-star rating can raise a score, by having four others held" {
  with_server(() => {
    add_inn()
    add_ratings("inn", "honest", 4, stars: 1)
    expect overall("inn") == "3.27"
    add_ratings("inn", "planted", 1, stars: 1)
    expect overall("inn") == "4.00" and burst_queue() == ["low 5"]
  })
}

test "one rating can complete a high burst and a low one at once" {
  with_server(() => {
    add_busier_inn()
    add_spread(stars: 5)
    for days_ago in [25, 21, 17, 13, 9] {
      add_ratings("inn", "planted-{days_ago}-", 1, stars: 1, days_ago)
    }

    expect standing() == (50, "3.76", [])
    add_ratings("inn", "last", 1, stars: 1)
    expect standing() == (39, "4.00", ["high 6", "low 6"])
  })
}

// Eleven of the month's ratings count when the last arrives, and opens or joins a week's burst.
test "ratings add to the month's pace even as the week's search holds them" {
  (usual, planted) = each((1, 5), (5, 6))
  with_server(() => {
    add_busier_inn()
    add_spread(stars: 5)
    add_ratings("inn", "early", planted - 1, stars: 1)
    add_ratings("inn", "usual", usual, stars: 4)
    expect rating_count("inn") == 50
    add_ratings("inn", "last", 1, stars: 1)
    expect standing() == (39 + usual, "4.00", ["low {planted}", "high 6"])
  })
}

test "each release makes room for four more planted ratings" {
  with_server(() => {
    add_inn_and_lodge()
    for prefix in ["first", "second"] {
      add_ratings("inn", prefix, 4, stars: 1)
      burst = hold(List.filled_by(4, number => "{prefix}{number}")).text_at("id")
      expect rule_on(burst, "release", 4).status() == 200
    }

    add_ratings("inn", "third", 4, stars: 1)
    expect standing() == (36, "2.53", []) and stored_rows("bursts").size == 2
  })
}

test "a hold with no ruling feeds itself" {
  with_server(() => {
    add_inn_and_lodge()
    for week in reverse 0..26 {
      add_ratings("lodge", "week-{week}-", 2, stars: 1, days_ago: 7 * week)
    }

    expect count_and_score("lodge") == (0, "4.00") and burst_queue() == ["low 52"]
    expect rule_on(open_burst(), "release", 52).status() == 200
    expect count_and_score("lodge") == (52, "1.21")
  })
}

test "a seasonal hotel's honest ratings are held each time it reopens" {
  with_server(() => {
    add_inn_and_lodge()
    for season in 0..3 {
      for number in 0..5 {
        for stars in [5, 4, 3] { add_rating("{season}-{number}-{stars}", "lodge", stars) }
        move_clock(day)
      }

      expect burst_queue() == ["high 5", "low 5"]
      for _ in 0..2 { expect rule_on(open_burst(), "release", 5).status() == 200 }
      move_clock(day * 360)
    }
  })
}
