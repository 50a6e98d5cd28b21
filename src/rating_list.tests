import server/scenarios { Reply, anonymous }
import ./scenes {
  add_hotel, add_planted_inn, add_rating, add_ratings, booking, date, fields, hotelier, moderator,
  open_burst, rule_on, with_server,
}

with scenarios

fn stays(page: Reply) -> List<Text> { fields(page, "ratings", "stay") }

test "a hotel's ratings are listed newest first, in pages" {
  with_server(() => {
    inn = add_planted_inn()
    first = inn.get("/hotels/inn/ratings?limit=3")
    expect stays(first) == ["p1", "p2", "p3"]
    expect stays(inn.get("/hotels/inn/ratings?limit=3&cursor={first.text_at("next")}"))
      == ["p4", "s24", "s23"]

    whole = inn.get("/hotels/inn/ratings")
    expect whole.int_at("ratings.size") == 28 and not whole.contains("next")
  })
}

test "only moderators are shown a rating's guest and check-out" {
  with_server(() => {
    inn = add_planted_inn()
    rest = `"rated_on":"2027-03-01","stars":{"cleanliness":1,"service":1,"location":1}`
    shown = inn.get("/hotels/inn/ratings")
    expect shown.json_at("ratings.0") == `{"stay":"p1",` + rest + `,"status":"counted"}`
    expect not shown.contains("guest") and not shown.contains("checked_out")
    expect moderator().get("/hotels/inn/ratings").json_at("ratings.0")
      == `{"stay":"p1","guest":"guest-p1","checked_out":"2027-03-01",`
        + rest
        + `,"status":"counted"}`
  })
}

test "from and to limit the dates, and both are included" {
  with_server(() => {
    inn = add_planted_inn()
    expect stays(inn.get("/hotels/inn/ratings?from={date(70)}&to={date(40)}")) == ["s24", "s23"]
    expect stays(inn.get("/hotels/inn/ratings?from={date(69)}&to={date(41)}")).is_empty()
    expect stays(inn.get("/hotels/inn/ratings?to={date(700)}")) == ["s2", "s1"]
    expect stays(inn.get("/hotels/inn/ratings?from={date(0)}&to={date(-9)}")).size == 4
    for query in ["from={date(1)}&to={date(2)}", "from=never", "limit=0", "limit=101"] {
      expect inn.get("/hotels/inn/ratings?{query}").status() == 400
    }
  })
}

test "ratings of one date are in the character order of their stays, whatever their status" {
  with_server(() => {
    _ = add_hotel("inn")
    for stay in ["s2", "_", "s10", "S3", "s1"] { add_rating(stay, "inn", stars: 1) }
    _ = rule_on(open_burst(), "reject", 5, except: ["s2"])
    add_rating("-", "inn", stars: 1)
    add_rating("s", "inn", stars: 1)
    add_rating("s1-", "inn", stars: 3)
    _ = rule_on(open_burst(), "release", 2)
    add_rating("9", "inn", stars: 1)

    page = hotelier("inn").get("/hotels/inn/ratings")
    expect stays(page) == ["-", "9", "S3", "_", "s", "s1", "s1-", "s10", "s2"]
    expect fields(page, "ratings", "status").join(" ")
      == "released held rejected rejected released rejected counted rejected released"
  })
}

test "a hotel's ratings are for its hotelier and the moderators" {
  with_server(() => {
    _ = (add_hotel("inn"), add_hotel("ritz"))
    clients = [hotelier("inn"), moderator(), hotelier("ritz"), booking(), anonymous()]
    expect clients.map(client => client.get("/hotels/inn/ratings").status())
      == [200, 200, 403, 403, 401]
    expect moderator().get("/hotels/savoy/ratings").status() == 404
  })
}

test "no dates or cursor reach the ratings of a hotel with a similar id" {
  with_server(() => {
    hotels = ["in", "inn", "inn2"]
    for hotel in hotels {
      _ = add_hotel(hotel)
      add_ratings(hotel, "{hotel}-", 2, stars: 3)
    }

    inn = hotelier("inn")
    for other in ["in", "inn2"] {
      cursor = moderator().get("/hotels/{other}/ratings?limit=1").text_at("next")
      for dates in ["", "from=0000-01-01", "to=9999-12-31", "from=0000-01-01&to=9999-12-31"] {
        expect stays(inn.get("/hotels/inn/ratings?cursor={cursor}&{dates}")) == ["inn-0", "inn-1"]
      }
    }
  })
}
