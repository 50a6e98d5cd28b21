import server/scenarios { anonymous, day, move_clock }
import ./scenes {
  add_hotel, add_ratings, add_usual_hotel, booking, hotelier, moderator, open_burst, overall,
  rule_on, with_server,
}

with scenarios

test "a trend has what was displayed at the end of each day" {
  with_server(() => {
    add_usual_hotel("ritz")
    var shown: List<Text> = [overall("ritz")]
    for step in 0..3 {
      move_clock(day)
      match step {
        0 => add_ratings("ritz", "early", 4, stars: 1)
        1 => add_ratings("ritz", "late", 1, stars: 1)
        else => expect rule_on(open_burst(), "release", 5).status() == 200
      }

      shown.push(overall("ritz"))
    }

    trend = hotelier("ritz").get("/hotels/ritz/trend?from=2027-03-01")
    expect List.filled_by(4, at => trend.json_at("points.{at}.scores.overall")) == shown
    expect List.filled_by(4, at => trend.int_at("points.{at}.ratings")) == [20, 24, 20, 25]
  })
}

test "a trend includes both ends of its period, which has to make sense" {
  with_server(() => {
    _ = add_hotel("ritz")
    ritz = hotelier("ritz")
    expect ritz.get("/hotels/ritz/trend").int_at("points.size") == 31
    expect ritz.get("/hotels/ritz/trend?from=2027-03-01").int_at("points.size") == 1
    expect ritz.get("/hotels/ritz/trend?from=2026-03-01").int_at("points.size") == 366

    weekly = ritz.get("/hotels/ritz/trend?from=2027-02-01&to=2027-02-10&step_days=7")
    expect weekly.text_at("points.1.date") == "2027-02-08"
    expect weekly.text_at("points.2.date") == "2027-02-10"

    for query in [
      "from=2026-02-28", "from=2027-03-02", "to=2027-03-02", "to=0000-01-01", "step_days=0",
    ] {
      expect ritz.get("/hotels/ritz/trend?{query}").status() == 400
    }
  })
}

test "a hotel's reports are for its hotelier and the moderators" {
  with_server(() => {
    _ = (add_hotel("ritz"), add_hotel("inn"))
    clients = [hotelier("ritz"), moderator(), hotelier("inn"), booking(), anonymous()]
    expect clients.map(client => client.get("/hotels/ritz/trend").status())
      == [200, 200, 403, 403, 401]
    expect moderator().get("/hotels/savoy/trend").status() == 404
  })
}

test "a hotelier's key ends when it's replaced or revoked" {
  with_server(() => {
    _ = add_hotel("ritz")
    (first, second) = (hotelier("ritz"), hotelier("ritz"))
    expect first.get("/hotels/ritz/trend").status() == 401
    expect second.get("/hotels/ritz/trend").status() == 200
    expect booking().delete("/hotels/ritz/key").status() == 204
    expect second.get("/hotels/ritz/trend").status() == 401
    expect booking().post("/hotels/savoy/key", "").status() == 404
  })
}
