import server/scenarios { Reply, anonymous, day, kill, move_clock, start }
import ./scenes {
  add_hotel, add_inn_and_lodge, add_ratings, add_stay, add_usual_hotel, booking, changes, date,
  fields, hold, hotelier, moderator, open_burst, overall, rate, rule_on, with_server,
}
import ./stars { Star }
import ./state { Verdict }

with scenarios

test "a trend has what was displayed at the end of each day" {
  with_server(() => {
    add_usual_hotel("ritz")
    var shown: List<Text> = [overall("ritz")]
    for step in 0..3 {
      move_clock(day)
      match step {
        0 => add_ratings("ritz", "early", 4, stars: 1)
        1 => add_ratings("ritz", "late", 1, stars: 1)
        else => expect rule_on(open_burst(), "release", 5).status() == 200
      }

      shown.push(overall("ritz"))
    }

    trend = hotelier("ritz").get("/hotels/ritz/trend?from=2027-03-01")
    expect List.filled_by(4, at => trend.json_at("points.{at}.scores.overall")) == shown
    expect List.filled_by(4, at => trend.int_at("points.{at}.ratings")) == [20, 24, 20, 25]
  })
}

test "a trend includes both ends of its period, which has to make sense" {
  with_server(() => {
    _ = add_hotel("ritz")
    ritz = hotelier("ritz")
    expect ritz.get("/hotels/ritz/trend").int_at("points.size") == 31
    expect ritz.get("/hotels/ritz/trend?from=2027-03-01").int_at("points.size") == 1
    expect ritz.get("/hotels/ritz/trend?from=2026-03-01").int_at("points.size") == 366

    weekly = ritz.get("/hotels/ritz/trend?from=2027-02-01&to=2027-02-10&step_days=7")
    expect weekly.text_at("points.1.date") == "2027-02-08"
    expect weekly.text_at("points.2.date") == "2027-02-10"

    for query in [
      "from=2026-02-28", "from=2027-03-02", "to=2027-03-02", "to=0000-01-01", "step_days=0",
    ] {
      expect ritz.get("/hotels/ritz/trend?{query}").status() == 400
    }
  })
}

test "a hotel's reports are for its hotelier and the moderators" {
  with_server(() => {
    _ = (add_hotel("ritz"), add_hotel("inn"))
    report = each("trend", "breakdown")
    clients = [hotelier("ritz"), moderator(), hotelier("inn"), booking(), anonymous()]
    expect clients.map(client => client.get("/hotels/ritz/{report}").status())
      == [200, 200, 403, 403, 401]
    expect moderator().get("/hotels/savoy/{report}").status() == 404
  })
}

test "a hotelier's key doesn't open the reports of a hotel with a similar id" {
  with_server(() => {
    others = ["Ritz", "rit", "ritz2", "ritz-"]
    for id in others { _ = add_hotel(id) }
    _ = add_hotel("ritz")
    (ritz, report) = (hotelier("ritz"), each("trend", "breakdown"))
    for id in others { expect ritz.get("/hotels/{id}/{report}").status() == 403 }

    // The caller is checked before the hotel or the query.
    expect ritz.get("/hotels/savoy/{report}").status() == 403
    expect ritz.get("/hotels/ritz2/{report}?from=never").status() == 403
  })
}

test "a hotelier's key ends when it's replaced or revoked" {
  with_server(() => {
    _ = add_hotel("ritz")
    (first, second) = (hotelier("ritz"), hotelier("ritz"))
    expect first.get("/hotels/ritz/trend").status() == 401
    expect second.get("/hotels/ritz/trend").status() == 200
    expect booking().delete("/hotels/ritz/key").status() == 204
    expect second.get("/hotels/ritz/trend").status() == 401
    expect booking().post("/hotels/savoy/key", "").status() == 404
  })
}

test "a breakdown puts each day's change down to what happened that day" {
  with_server(() => {
    add_usual_hotel("ritz")
    _ = add_hotel("inn")
    move_clock(day)
    add_ratings("ritz", "early", 4, stars: 1)
    move_clock(day)
    add_ratings("ritz", "late", 1, stars: 1)
    move_clock(day)
    _ = rule_on(open_burst(), "release", 5)

    // The Ritz's 4s have the weight of 14.5 fresh ratings, so it and Bath both fall to
    // (58 + 4) / 18.5 = 3.35.
    expect changes("ritz", "from=2027-03-01&to=2027-03-02") == "-0.65 = 0.00 -0.65 0.00 0.00 0.00"
    expect changes("ritz", "from=2027-03-02&to=2027-03-03") == "0.65 = 0.00 -0.12 0.77 0.00 0.00"
    expect changes("ritz", "from=2027-03-03") == "-0.77 = 0.00 0.00 0.00 -0.77 0.00"
    expect changes("inn", "from=2027-03-03") == "-0.77 = 0.00 0.00 0.00 0.00 -0.77"
    expect changes("ritz", "from=2027-03-04") == "0.00 = 0.00 0.00 0.00 0.00 0.00"

    whole = hotelier("ritz").get("/hotels/ritz/breakdown?from=2027-03-01")
    expect whole.json_at("before") == "4.00" and whole.json_at("after") == overall("ritz")
    expect whole.json_at("ratings") == `{"new":5,"held":5,"released":5}`
  })
}

test "a breakdown shows fading, for the aspect that's asked for" {
  with_server(() => {
    _ = add_hotel("ritz")
    _ = add_stay("s", "ritz")
    _ = booking().put("/stays/s/rating", `{"stars":{"cleanliness":5,"service":1,"location":3}}`)
    move_clock(day * 365)

    // (5 + 20 * 3.2) / 21 = 3.29, and then (2.5 + 20 * 3.1) / 20.5 = 3.15.
    expect changes("ritz", "from=2027-03-01&aspect=cleanliness")
      == "-0.14 = -0.14 0.00 0.00 0.00 0.00"
    expect changes("ritz", "from=2027-03-01&aspect=service") == "0.14 = 0.14 0.00 0.00 0.00 0.00"
    expect changes("ritz", "from=2027-03-01") == "0.00 = 0.00 0.00 0.00 0.00 0.00"
  })
}

// The overall score before and after a period, and its changes.
fn explained(hotel: Str, query: Str) -> Text {
  reply = moderator().get("/hotels/{hotel}/breakdown?{query}")
  "{reply.json_at("before")} to {reply.json_at("after")}: {changes(hotel, query)}"
}

test "the town isn't credited with the ratings of its only hotel" {
  with_server(() => {
    add_inn_and_lodge()
    _ = add_hotel("manor", "york")
    add_ratings("manor", "m", 4, stars: 5)
    expect explained("manor", "") == "3.00 to 4.00: 1.00 = 0.00 1.00 0.00 0.00 0.00"
  })
}

test "new, held and released ratings each take in what they did to the town's average" {
  with_server(() => {
    add_inn_and_lodge()
    move_clock(day)
    add_ratings("inn", "p", 4, stars: 1)
    move_clock(day)
    _ = hold(["p0", "p1", "p2", "p3"])
    move_clock(day)
    _ = rule_on(open_burst(), "reject", 4, except: ["p0", "p1"])

    first_day = "from=2027-03-01&to=2027-03-02"
    expect explained("inn", first_day) == "4.00 to 3.27: -0.73 = 0.00 -0.73 0.00 0.00 0.00"
    expect changes("lodge", first_day) == "-0.73 = 0.00 0.00 0.00 0.00 -0.73"
    expect changes("inn", "from=2027-03-02&to=2027-03-03") == "0.73 = 0.00 0.00 0.73 0.00 0.00"
    expect changes("inn", "from=2027-03-03") == "-0.42 = 0.00 0.00 0.00 -0.42 0.00"
    expect explained("inn", "from=2027-03-01") == "4.00 to 3.58: -0.42 = 0.00 -0.73 0.73 -0.42 0.00"
  })
}

test "the town's average gets what a neighbour's ratings did" {
  with_server(() => {
    add_inn_and_lodge()
    move_clock(day)
    add_ratings("inn", "p", 4, stars: 1)
    add_ratings("lodge", "q", 4, stars: 5)
    expect explained("inn", "from=2027-03-01") == "4.00 to 3.46: -0.54 = 0.00 -0.73 0.00 0.00 0.19"
    expect explained("lodge", "from=2027-03-01")
      == "4.00 to 3.84: -0.16 = 0.00 0.37 0.00 0.00 -0.53"
  })
}

test "a hotel's own ratings fade under fading, and a neighbour's under the town's average" {
  with_server(() => {
    add_inn_and_lodge()
    move_clock(day * 365)
    expect explained("inn", "from=2027-03-01") == "4.00 to 3.71: -0.29 = -0.29 0.00 0.00 0.00 0.00"
    expect explained("lodge", "from=2027-03-01")
      == "4.00 to 3.62: -0.38 = 0.00 0.00 0.00 0.00 -0.38"
  })
}

test "a breakdown puts a corrected town down to the town's average" {
  with_server(() => {
    _ = (add_hotel("ritz"), add_hotel("inn", "barth"))
    add_ratings("ritz", "s", 4, stars: 5)
    expect overall("inn") == "3.00"
    move_clock(day)
    _ = add_hotel("inn", "bath")
    expect overall("inn") == "3.80"
    expect changes("inn", "from=2027-03-01") == "0.80 = 0.00 0.00 0.00 0.00 0.80"
  })
}

test "a hotel that moves and is then rated has its ratings tried in the town that it left" {
  with_server(() => {
    _ = (add_hotel("ritz"), add_hotel("inn", "barth"))
    add_ratings("ritz", "s", 4, stars: 5)
    move_clock(day)
    _ = add_hotel("inn", "bath")
    add_ratings("inn", "p", 4, stars: 1)

    // In Barth it would have (4 + 20 * 2.2) / 24, and in Bath it has (4 + 20 * 3) / 24.
    expect explained("inn", "from=2027-03-01") == "3.00 to 2.67: -0.33 = 0.00 -1.00 0.00 0.00 0.67"
  })
}

test "a breakdown still adds up if the clock was set back past a change of town" {
  with_server(() => {
    _ = add_hotel("inn", "barth")
    move_clock(day * 3)
    _ = add_hotel("inn", "bath")
    move_clock(day * -2)
    add_ratings("inn", "s", 4, stars: 5)
    move_clock(day * 2)

    // Reports have it in Barth until today, though its ratings are in Bath's average.
    expect explained("inn", "from=2027-03-01&to=2027-03-02")
      == "3.00 to 3.33: 0.33 = 0.00 0.33 0.00 0.00 0.00"
    expect explained("inn", "from=2027-03-02") == "3.33 to 4.00: 0.67 = 0.00 0.00 0.00 0.00 0.67"
  })
}

test "a town that's corrected on a hotel's first day is in no report" {
  with_server(() => {
    _ = add_hotel("ritz")
    add_ratings("ritz", "s", 4, stars: 5)
    move_clock(day)
    _ = (add_hotel("inn", "barth"), add_hotel("inn", "bath"))
    expect changes("inn", "from=2027-03-01") == "0.00 = 0.00 0.00 0.00 0.00 0.00"
  })
}

test "a hotel's former towns outlast a new name and a crash" {
  with_server(() => {
    _ = (add_hotel("ritz"), add_hotel("dive", "york"), add_hotel("inn", "bath"))
    add_ratings("ritz", "ritz", 4, stars: 5)
    add_ratings("dive", "dive", 4, stars: 1)
    for towns in [["ely", "york"], ["york", "ely"], ["york", "bath"]] {
      move_clock(day)
      for town in towns { expect add_hotel("inn", town).status() == 200 }
    }

    expect booking().put("/hotels/inn", `{"name":"New Inn","town":"bath"}`).status() == 200
    kill()
    start([])
    trend = moderator().get("/hotels/inn/trend?from=2027-03-01")
    expect List.filled_by(4, at => trend.json_at("points.{at}.scores.overall"))
      == ["3.80", "2.20", "3.00", "3.80"]
  })
}

type Inn = bell | swan
type Place = bath | york | ely
type Few = Int where 1 <= it <= 5

// Each kind of write that can change what the public is shown.
type Write =
  | put(Inn, Place)
  | rate(Inn, count: Few, stars: Star, days_ago: Few)
  | rule(Verdict)
  | hold(Inn)

fn apply(write: Write, stay_prefix: Str) {
  match write {
    :put(inn, place) => {
      // It's refused if the inn has a rating and is in another town.
      expect add_hotel(inn.name, place.name).status() is 200 | 409
    }

    :rate(inn, count, stars, days_ago) => add_ratings(inn.name, stay_prefix, count, stars, days_ago)
    :hold(inn) => {
      list = moderator().get("/hotels/{inn.name}/ratings")
      statuses = fields(list, "ratings", "status")
      var stays = List<Text>()
      for at, stay in fields(list, "ratings", "stay") {
        if statuses[at] != "held" { stays.push(stay) }
      }

      if not stays.is_empty() { expect hold(stays, inn.name).status() == 201 }
    }

    :rule(verdict) => {
      queue = moderator().get("/bursts")
      if queue.int_at("bursts.size") == 0 { return }
      expect rule_on(open_burst(), verdict.name, queue.int_at("bursts.0.size")).status() == 200
    }
  }
}

// `at` is where a listing or a trend's point is in the reply.
fn figures(reply: Reply, at: Str = "") -> List<Text> {
  ["ratings", "scores", "town_average"].map(name => reply.json_at("{at}{name}"))
}

// This knows no formula. It writes down each day's last listing, and holds the reports to those.
test "whatever is written, reports show what was displayed" (days: [[Write; 2]; 5]) {
  set_time_limit(120s)
  with_server(() => {
    _ = (add_hotel("ritz", "bath"), add_hotel("dive", "york"))
    add_ratings("ritz", "ritz", 4, stars: 5)
    add_ratings("dive", "dive", 4, stars: 1)
    for inn in Inn.all { _ = add_hotel(inn.name, "ely") }

    var listings = List<List<Reply>>()
    for number, writes in days {
      if number > 0 { move_clock(day) }
      for at, write in writes { apply(write, "s{number}-{at}-") }
      listings.push(Inn.all.map(inn => anonymous().get("/hotels/{inn.name}")))
    }

    dates = List.filled_by(days.size, number => date(days.size - 1 - number))
    for inn in Inn.all {
      shown = listings.map(replies => replies[Int(inn)])
      trend = moderator().get("/hotels/{inn.name}/trend?from={dates[0]}")
      for first in 0..days.size {
        expect figures(trend, "points.{first}.") == figures(shown[first])
        for last in first..days.size {
          period = "from={dates[first]}&to={dates[last]}"
          breakdown = moderator().get("/hotels/{inn.name}/breakdown?{period}")
          expect breakdown.json_at("before") == shown[first].json_at("scores.overall")
          expect breakdown.json_at("after") == shown[last].json_at("scores.overall")
        }
      }
    }
  })
}
