import tasks
import server/scenarios { anonymous, day, move_clock }
import ./scenes {
  add_hotel, add_inn_and_lodge, add_ratings, add_usual_hotel, booking, fields, hold, hotelier,
  moderator, open_burst, overall, rate, rating_count, rule_on, with_server,
}

with scenarios

fn plant_burst() -> Text {
  add_usual_hotel("ritz")
  add_ratings("ritz", "p", 6, stars: 1)
  open_burst()
}

test "a moderator sees a burst's ratings, and what they were compared with" {
  with_server(() => {
    add_usual_hotel("ritz")
    add_ratings("ritz", "usual", 6, stars: 4, days_ago: 10)
    add_ratings("ritz", "p", 5, stars: 1)
    shown = moderator().get("/bursts/{open_burst()}")
    expect shown.text_at("burst.lean") == "low" and shown.int_at("burst.size") == 5
    expect shown.json_at("burst.usual_scores.overall") == "4.00"
    expect shown.json_at("burst.usual_per_week") == "0.5"
    expect shown.text_at("ratings.4.guest") == "guest-p4"
      and shown.text_at("ratings.4.status") == "held"
  })
}

test "a burst that a search opened has its lean and usual figures, and no reason" {
  with_server(() => {
    id = plant_burst()
    expect moderator().get("/bursts").json_at("bursts.0").replace(id, "ID")
      == `{"id":"ID","hotel":"ritz","lean":"low","opened_on":"2027-03-01","size":6,"usual_scores":`
        + `{"overall":4.00,"cleanliness":4.00,"service":4.00,"location":4.00},"usual_per_week":0.0}`
  })
}

test "released ratings count from their original dates" {
  with_server(() => {
    burst = plant_burst()
    move_clock(day * 365)
    expect rule_on(burst, "release", 6).status() == 200

    // The 4s have the weight of 7.29 fresh ratings, and the 1s of 3. Dated today, they'd give 2.65.
    expect overall("ritz") == "3.13"
    expect rate("p0", 1, days_ago: 365).text_at("rated_on") == "2027-03-01"
  })
}

test "rejected ratings stay out, and the next one like them is held at once" {
  with_server(() => {
    expect rule_on(plant_burst(), "reject", 6).text_at("ruling.moderator") == "mo"
    expect moderator().get("/bursts").int_at("bursts.size") == 0
    expect moderator().get("/bursts?status=ruled").int_at("bursts.size") == 1
    expect rate("p0", 5).status() == 409

    add_ratings("ritz", "again", 1, stars: 1)
    expect overall("ritz") == "4.00"
    expect moderator().get("/bursts").int_at("bursts.0.size") == 1
  })
}

test "no search holds released ratings again, and they don't make others suspect" {
  with_server(() => {
    _ = rule_on(plant_burst(), "release", 6)
    add_ratings("ritz", "more", 4, stars: 1)
    expect moderator().get("/bursts").int_at("bursts.size") == 0
    add_ratings("ritz", "fifth", 1, stars: 1)
    expect moderator().get("/bursts").int_at("bursts.0.size") == 5
    expect rate("p0", 1).text_at("status") == "released"
  })
}

test "the exceptions to a ruling get the other verdict" {
  with_server(() => {
    burst = plant_burst()
    (verdict, most, one) =
      each(("reject", "rejected", "released"), ("release", "released", "rejected"))
    expect rule_on(burst, verdict, 6, except: ["ritz-0-0"]).text_at("error") == "not_in_burst"
    expect rule_on(burst, verdict, 6, except: ["p1", "p1"]).status() == 200
    expect rate("p0", 1).text_at("status") == most and rate("p1", 1).text_at("status") == one
  })
}

test "a ruling is refused if the burst has grown since it was read" {
  with_server(() => {
    burst = plant_burst()
    add_ratings("ritz", "late", 1, stars: 1)
    expect rule_on(burst, "release", 6).text_at("error") == "burst_changed"
    expect overall("ritz") == "4.00"
  })
}

test "of two rulings that race, one stands" {
  with_server(() => {
    _ = add_hotel("ritz")
    add_ratings("ritz", "p", 5, stars: 5)
    (burst, verdicts) = (open_burst(), ["release", "reject"])
    statuses =
      simulate(only: [], () => tasks.map_index(2, i => rule_on(burst, verdicts[i], 5).status()))
    expect statuses.sorted() == [200, 409]
    expect rating_count("ritz") == if statuses[0] == 200 { 5 } else { 0 }
  })
}

test "setting the clock back doesn't bring held ratings back, or lose released ones" {
  with_server(() => {
    add_usual_hotel("ritz")
    add_ratings("ritz", "early", 4, stars: 1)
    move_clock(day * 3)
    add_ratings("ritz", "late", 1, stars: 1)
    move_clock(day * -2)
    expect overall("ritz") == "4.00"
    expect rule_on(open_burst(), "release", 5).status() == 200
    expect rating_count("ritz") == 25
    expect moderator().get("/hotels/ritz/breakdown").json_at("after") == overall("ritz")
  })
}

test "the booking system can't moderate, and a moderator can't post" {
  with_server(() => {
    burst = plant_burst()
    expect booking().get("/bursts").status() == 403
    expect booking().post("/bursts/{burst}/ruling", `{"verdict":"release","size":6}`).status()
      == 403
    expect moderator().put("/hotels/inn", `{"name":"Inn","town":"bath"}`).status() == 403
  })
}

test "a hotelier can't read or release their own burst" {
  with_server(() => {
    (burst, ritz) = (plant_burst(), hotelier("ritz"))
    expect ritz.get("/bursts/{burst}").status() == 403
    expect ritz.post("/bursts/{burst}/ruling", `{"verdict":"release","size":6}`).status() == 403
  })
}

test "a ruling with a misspelled name is refused, and its burst stays open" {
  with_server(() => {
    add_inn_and_lodge()
    burst = hold(["s1", "s2"]).text_at("id")
    misspelled = `{"verdict":"release","size":2,"exept":["s1"]}`
    refused = moderator().post("/bursts/{burst}/ruling", misspelled)
    expect refused.status() == 400 and refused.text_at("error") == "unknown_name"
    expect open_burst() == burst
  })
}

test "a cursor keeps its place among the open bursts when an earlier one gets its ruling" {
  with_server(() => {
    add_inn_and_lodge()
    bursts = ["s1", "s2", "s3"].map(stay => hold([stay]).text_at("id"))
    first = moderator().get("/bursts?limit=2")
    expect fields(first, "bursts", "id") == bursts[..2]

    expect rule_on(bursts[0], "release", 1).status() == 200
    rest = moderator().get("/bursts?limit=2&cursor={first.text_at("next")}")
    expect fields(rest, "bursts", "id") == bursts[2..] and not rest.contains(`"next"`)
  })
}

test "a burst that doesn't exist can't be read or ruled on" {
  with_server(() => {
    add_inn_and_lodge()
    expect hold(["s1"]).status() == 201
    expect moderator().get("/bursts/nothing").status() == 404
    expect rule_on("nothing", "release", 1).status() == 404
  })
}
