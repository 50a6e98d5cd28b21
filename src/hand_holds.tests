import json
import tasks
import server/scenarios { anonymous, day, move_clock, stored_rows }
import ./scenes {
  add_hotel, add_inn_and_lodge, add_planted_inn, add_rating, add_stay, booking, changes,
  count_and_score, dismiss, dispute, dispute_status, fields, hold, hotelier, moderator, open_burst,
  rate, rating_count, rule_on, with_server,
}

with scenarios

const planted: List<Text> = ["p1", "p2", "p3", "p4"]

fn members(burst: Str, field: Str) -> List<Text> {
  fields(moderator().get("/bursts/{burst}"), "ratings", field)
}

test "a hold by hand opens a burst with a reason, in place of a lean and usual figures" {
  with_server(() => {
    _ = add_planted_inn()
    reply = hold(["p4", "p1"])
    id = open_burst()
    expect reply.status() == 201
    expect reply.body.replace(id, "ID")
      == `{"id":"ID","hotel":"inn","opened_on":"2027-03-01","size":2,"reason":"Planted",`
        + `"opened_by":"mo"}`
    expect moderator().get("/bursts/{id}").json_at("burst") == reply.body
    expect members(id, "stay") == ["p1", "p4"] and members(id, "status") == ["held", "held"]
  })
}

test "disputed ratings are held by hand, and the ruling closes their disputes" {
  with_server(() => {
    inn = add_planted_inn()
    for stay in ["p1", "p2", "p3"] { expect dispute(inn, stay).status() == 201 }
    expect dismiss("p3").status() == 200
    expect dismiss("p3").text_at("error") == "already_closed"

    expect hold(planted).int_at("size") == 4 and count_and_score("inn") == (24, "4.00")
    expect dispute(inn, "p4").text_at("error") == "not_counted"
    expect rule_on(open_burst(), "reject", 4, except: ["p2"]).status() == 200
    expect count_and_score("inn") == (25, "3.78")
    expect ["p1", "p2", "p3"].map(stay => dispute_status(stay))
      == ["upheld", "dismissed", "dismissed"]
    expect moderator().get("/disputes").int_at("disputes.size") == 0
  })
}

test "ratings that are held by hand help to catch a fifth, which gets a burst of its own" {
  with_server(() => {
    _ = add_planted_inn()
    _ = (hold(planted), add_stay("p5", "inn"))
    expect rate("p5", 1).text_at("status") == "held"
    queue = moderator().get("/bursts")
    expect queue.int_at("bursts.0.size") == 4
    expect queue.text_at("bursts.1.lean") == "low" and queue.int_at("bursts.1.size") == 1
  })
}

test "a hold by hand is all or nothing" {
  with_server(() => {
    _ = (add_planted_inn(), hold(planted), add_hotel("ritz", "york"), add_stay("unrated", "inn"))
    add_rating("p5", "inn", stars: 1)
    add_rating("theirs", "ritz", stars: 1)

    held = hold(["s24", "p5"])
    expect held.status() == 409 and held.text_at("error") == "already_held"
    for stay in ["nothing", "unrated", "theirs"] {
      unknown = hold(["s24", "p5", stay])
      expect unknown.status() == 422 and unknown.text_at("error") == "unknown_rating"
    }

    expect count_and_score("inn") == (24, "4.00") and stored_rows("bursts").size == 2
  })
}

test "a hold by hand sets off no search" {
  with_server(() => {
    _ = add_hotel("inn")
    usual = List.filled_by(18, number => "usual{number}")
    for stay in usual { add_rating(stay, "inn", stars: 3, days_ago: 28) }
    for number in reverse 0..5 {
      add_rating("low{number}", "inn", stars: 1, days_ago: 5 * number)
    }

    // Without its usual pace, the hotel's five low ratings are a burst, which the next rating
    // finds.
    expect hold(usual).status() == 201 and rating_count("inn") == 5
    add_rating("next", "inn", stars: 3)
    expect rating_count("inn") == 1
  })
}

test "a hold needs 1 to 1,000 different ids, and a reason" {
  with_server(() => {
    _ = add_planted_inn()
    most = List.filled_by(1_000, number => number.zero_pad(64))
    for stays in [[], ["p1", "p1"], ["p/1"], most + ["p1"]] { expect hold(stays).status() == 400 }
    expect hold(most).text_at("error") == "unknown_rating"

    for reason in ["", " ", "x".repeat(501)] {
      body = json.object().put("stays", planted).put("reason", reason).finish()
      expect moderator().post("/hotels/inn/holds", body).status() == 400
    }

    expect count_and_score("inn") == (28, "3.27")
  })
}

test "only a moderator holds by hand" {
  with_server(() => {
    (inn, body) = (add_planted_inn(), `{"stays":["p1"],"reason":"Planted"}`)
    expect moderator().post("/hotels/savoy/holds", body).status() == 404
    expect [inn, booking(), anonymous(), moderator()].map(
      client => client.post("/hotels/inn/holds", body).status()
    ) == [403, 403, 401, 201]
  })
}

test "of two holds that race for a rating, one gets all of its ratings and the other none" {
  with_server(() => {
    _ = add_planted_inn()
    wanted: List<List<Text>> = [["p1", "p2"], ["p3", "p2"]]
    statuses = simulate(only: [], () => tasks.map_index(2, i => hold(wanted[i]).status()))
    expect statuses.sorted() == [201, 409] and rating_count("inn") == 26
    expect members(open_burst(), "stay") == wanted[if statuses[0] == 201 { 0 } else { 1 }].sorted()
  })
}

// The query of a report from the end of one of the scene's first days to the end of another.
fn days(from: Int, to: Int) -> Text {
  first = Date { year: 2027, month: 3, day: 1 }.day_number()
  "from={Date.from_day_number(first + from)}&to={Date.from_day_number(first + to)}"
}

// How many ratings a breakdown says were held, and how many released.
fn moved(query: Str) -> (Int, Int) {
  reply = moderator().get("/hotels/inn/breakdown?{query}")
  (reply.int_at("ratings.held"), reply.int_at("ratings.released"))
}

test "a wrong rejection is undone by a hold, which shows nowhere, and a release" {
  with_server(() => {
    _ = add_planted_inn()
    add_rating("p5", "inn", stars: 1)
    expect rule_on(open_burst(), "reject", 5).status() == 200

    move_clock(day * 100)
    expect count_and_score("inn") == (24, "4.00")
    expect hold(planted + ["p5"]).status() == 201 and count_and_score("inn") == (24, "4.00")
    expect moved(days(99, 100)) == (0, 0)

    move_clock(day * 100)
    expect rule_on(open_burst(), "release", 5).status() == 200
    expect count_and_score("inn") == (29, "3.14")
    eve = moderator().get("/hotels/inn/trend?{days(199, 199)}")
    expect eve.int_at("points.0.ratings") == 24 and eve.json_at("points.0.scores.overall") == "3.89"

    whole = moderator().get("/hotels/inn/breakdown?{days(0, 200)}")
    expect whole.json_at("before") == "4.00" and whole.json_at("after") == "3.14"
    expect changes("inn", days(0, 200)) == "-0.86 = -0.11 0.00 0.00 -0.75 0.00"
    expect moved(days(0, 200)) == (0, 5)
  })
}

test "a ruled burst reads as it did, whichever of its ratings are held again" {
  with_server(() => {
    _ = (add_planted_inn(), hold(planted))
    first = open_burst()
    _ = rule_on(first, "reject", 4, except: ["p2"])
    reads = ["/bursts/{first}", "/bursts?status=ruled&limit=1"]
    before = (moderator().get(reads[0]).body, moderator().get(reads[1]).json_at("bursts"))

    for verdict in ["reject", "release"] {
      expect hold(["p3", "p2"]).status() == 201
      expect rule_on(open_burst(), verdict, 2).status() == 200
      expect (moderator().get(reads[0]).body, moderator().get(reads[1]).json_at("bursts")) == before
    }

    expect rule_on(first, "release", 4).text_at("error") == "already_ruled"
  })
}

test "a wrong release is undone by a hold and a rejection, and its dispute stays dismissed" {
  with_server(() => {
    inn = add_planted_inn()
    _ = dispute(inn, "p1")
    add_rating("p5", "inn", stars: 1)
    expect count_and_score("inn") == (24, "4.00") and dispute_status("p1") == "open"

    first = open_burst()
    expect rule_on(first, "release", 5).status() == 200
    expect count_and_score("inn") == (29, "3.14") and dispute_status("p1") == "dismissed"

    expect hold(planted + ["p5"]).status() == 201
    expect rule_on(open_burst(), "reject", 5).status() == 200
    expect count_and_score("inn") == (24, "4.00") and dispute_status("p1") == "dismissed"
    expect fields(inn.get("/hotels/inn/ratings?limit=5"), "ratings", "status")
      == List.filled(5, Text("rejected"))
    expect moderator().get("/bursts/{first}").int_at("burst.size") == 5
    expect members(first, "status") == List.filled(5, Text("released"))
  })
}

// Holds the planted ratings, or releases them if they're held.
fn hold_or_release() {
  if rating_count("inn") == 28 {
    expect hold(planted).status() == 201
  } else {
    expect rule_on(open_burst(), "release", 4).status() == 200
  }
}

fn trend(query: Str) -> List<Text> {
  reply = moderator().get("/hotels/inn/trend?{query}")
  List.filled_by(reply.int_at("points.size"), at => reply.json_at("points.{at}.scores.overall"))
}

test "a release and the hold after it cancel, if both are in a breakdown's period" {
  with_server(() => {
    _ = add_planted_inn()
    for _ in 1..=3 {
      move_clock(day)
      hold_or_release()
    }

    expect trend(days(0, 3)) == ["3.27", "4.00", "3.27", "4.00"]
    expect changes("inn", days(0, 3)) == "0.73 = 0.00 0.00 0.73 0.00 0.00"
    expect moved(days(0, 3)) == (4, 0)
    expect changes("inn", days(1, 3)) == "0.00 = 0.00 0.00 0.00 0.00 0.00"
    expect moved(days(1, 3)) == (0, 0)
    expect changes("inn", days(0, 2)) == "0.00 = 0.00 0.00 0.73 -0.73 0.00"
    expect moved(days(0, 2)) == (4, 4)
    expect moved(days(1, 2)) == (0, 4) and moved(days(2, 3)) == (4, 0)
  })
}

test "ratings that are held and released many times in a day count once" {
  with_server(() => {
    _ = add_planted_inn()
    move_clock(day)
    for _ in 0..3 {
      hold_or_release()
      expect trend(days(0, 1)) == ["3.27", "4.00"] and moved(days(0, 1)) == (4, 0)
      hold_or_release()
      expect trend(days(0, 1)) == ["3.27", "3.27"] and moved(days(0, 1)) == (4, 4)
    }
  })
}

test "a release is canceled by its next hold even if the clock was set back in between" {
  with_server(() => {
    _ = add_planted_inn()
    for step in [1, 3, -2] {
      move_clock(day * step)
      hold_or_release()
    }

    expect count_and_score("inn") == (24, "4.00")
    expect moved(days(0, 2)) == (4, 0) and moved(days(1, 2)) == (0, 0)
  })
}

test "a rating that's released after a hold by hand isn't held by screening" {
  with_server(() => {
    _ = add_planted_inn()
    for _ in 0..2 { hold_or_release() }
    for number in 5..=8 { add_rating("p{number}", "inn", stars: 1) }
    expect rating_count("inn") == 32
    add_rating("p9", "inn", stars: 1)
    expect members(open_burst(), "stay") == ["p5", "p6", "p7", "p8", "p9"]
  })
}

// The status that a burst gave its first rating, and that of the rating's dispute.
fn first_statuses(burst: Str) -> (Text, Text) {
  shown = moderator().get("/bursts/{burst}")
  (shown.text_at("ratings.0.status"), shown.text_at("ratings.0.dispute.status"))
}

test "a ruled burst shows a later dispute as it is now, and an upheld one outlasts a release" {
  with_server(() => {
    add_inn_and_lodge()
    first = hold(["s24"]).text_at("id")
    expect rule_on(first, "release", 1).status() == 200
    expect dispute(hotelier("inn"), "s24").status() == 201
    expect first_statuses(first) == ("released", "open")

    expect rule_on(hold(["s24"]).text_at("id"), "reject", 1).status() == 200
    expect rating_count("inn") == 23 and first_statuses(first) == ("released", "upheld")

    expect rule_on(hold(["s24"]).text_at("id"), "release", 1).status() == 200
    expect count_and_score("inn") == (24, "4.00") and dispute_status("s24") == "upheld"
  })
}
