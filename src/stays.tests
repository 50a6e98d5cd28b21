import tasks
import server/scenarios { anonymous, day, kill, move_clock, start, stored_rows }
import ./scenes {
  add_hotel, add_inn, add_inn_and_lodge, add_ratings, add_stay, booking, count_and_score, hold,
  hotelier, moderator, open_burst, rate, rating_count, rule_on, with_server,
}

with scenarios

test "a stay has to be over, and at a hotel that's listed" {
  with_server(() => {
    _ = add_hotel("ritz")
    expect add_stay("s1", "savoy").text_at("error") == "unknown_hotel"
    expect add_stay("s1", "ritz", days_ago: -1).text_at("error") == "stay_not_completed"
    expect add_stay("s1", "ritz").status() == 201
  })
}

test "a stay can be sent again, but not changed" {
  with_server(() => {
    _ = add_hotel("ritz")
    expect add_stay("s1", "ritz").status() == 201
    expect add_stay("s1", "ritz").status() == 200
    expect add_stay("s1", "ritz", days_ago: 1).text_at("error") == "stay_differs"
  })
}

test "a rating needs a stay, 1 to 5 stars, and a date from the check-out to today" {
  with_server(() => {
    _ = add_hotel("ritz")
    expect rate("s1", 4).status() == 404
    _ = add_stay("s1", "ritz", days_ago: 2)
    for stars in [0, 6] { expect rate("s1", stars).status() == 400 }
    for days_ago in [3, -1] {
      expect rate("s1", 4, days_ago).text_at("error") == "bad_date"
    }

    expect rate("s1", 4, days_ago: 2).text_at("rated_on") == "2027-02-27"
  })
}

test "a stay gets one rating, which can be sent again on a later day" {
  with_server(() => {
    _ = add_hotel("ritz")
    _ = add_stay("s1", "ritz")
    undated = `{"stars":{"cleanliness":4,"service":4,"location":4}}`
    expect booking().put("/stays/s1/rating", undated).status() == 201

    move_clock(day * 2)
    repeat = booking().put("/stays/s1/rating", undated)
    expect repeat.status() == 200 and repeat.text_at("rated_on") == "2027-03-01"
    expect rate("s1", 5, days_ago: 2).text_at("error") == "already_rated"
    expect rate("s1", 4).text_at("error") == "already_rated"
  })
}

test "of three ratings that race for a stay, one is saved" {
  with_server(() => {
    _ = add_hotel("ritz")
    _ = add_stay("s1", "ritz")
    statuses = simulate(only: [], () => tasks.map_index(3, i => rate("s1", i + 1).status()))
    expect statuses.sorted() == [201, 409, 409]
    expect stored_rows("ratings").size == 1
  })
}

test "a stay at the wrong hotel is removed and posted again, unless it has a rating" {
  with_server(() => {
    add_inn()
    _ = (add_hotel("lodge"), add_stay("x", "lodge"))
    expect add_stay("x", "inn").text_at("error") == "stay_differs"
    clients = [anonymous(), moderator(), hotelier("lodge"), booking()]
    expect clients.map(client => client.delete("/stays/x").status()) == [401, 403, 403, 204]

    kill()
    start([])
    expect booking().delete("/stays/x").status() == 404 and rate("x", 4).status() == 404
    expect add_stay("x", "inn").status() == 201 and rate("x", 4).status() == 201
    expect rating_count("inn") == 25 and rating_count("lodge") == 0

    refused = booking().delete("/stays/x")
    expect refused.status() == 409 and refused.text_at("error") == "already_rated"
    expect hold(["x"]).status() == 201
    expect booking().delete("/stays/x").text_at("error") == "already_rated"
    expect rule_on(open_burst(), each("reject", "release"), 1).status() == 200
    expect booking().delete("/stays/x").text_at("error") == "already_rated"
  })
}

type Booked = inn | lodge
type StayId = x | y
type Step = post(StayId, Booked) | rate(StayId) | remove(StayId)

// What the booking system has been told of a stay.
data Known { hotel: Booked, is_rated: Bool = false }

// Takes a step in a plain model, and returns the status that it should get.
fn model_status(edit known: Map<StayId, Known>, step: Step) -> Int {
  match step {
    :post(id, hotel) => {
      if known.get(id) is some(stay) {
        return if stay.hotel == hotel { 200 } else { 409 }
      }

      known[id] = Known { hotel }
      201
    }

    :rate(id) => {
      edit stay = known.get(id) else return 404
      if replace(edit stay.is_rated, true) { 200 } else { 201 }
    }

    :remove(id) => {
      stay = known.get(id) else return 404
      if stay.is_rated { return 409 }
      _ = known.swap_remove(id)
      204
    }
  }
}

test "any stay can be put right until it's rated, and its rating counts where it was last posted" (
  steps: [Step; 16],
) {
  with_server(() => {
    for hotel in Booked.all { _ = add_hotel(hotel.name) }
    var known = Map<StayId, Known>()
    for step in steps {
      reply = match step {
        :post(id, hotel) => add_stay(id.name, hotel.name)
        :rate(id) => rate(id.name, 4)
        :remove(id) => booking().delete("/stays/{id.name}")
      }

      expect reply.status() == model_status(edit known, step)
    }

    expect stored_rows("stays").size == known.size
    for hotel in Booked.all {
      expect rating_count(hotel.name)
        == known.count((_, stay) => stay.hotel == hotel and stay.is_rated)
    }
  })
}

test "of a removal and a rating that race for a stay, just one is saved" {
  with_server(() => {
    _ = (add_hotel("inn"), add_stay("x", "inn"))
    statuses = simulate(only: [], () => tasks.map_index(2, task => {
      (if task == 0 { booking().delete("/stays/x") } else { rate("x", 4) }).status()
    }))

    saved = stored_rows("ratings").size
    expect statuses == if saved == 1 { [409, 201] } else { [204, 404] }
    expect stored_rows("stays").size == saved
  })
}

test "held ratings count toward a date's 1,000, and rejected ones don't" {
  set_time_limit(120s)
  with_server(() => {
    add_inn()
    add_ratings("inn", "p", 1_000, stars: 1)
    _ = (add_stay("h", "inn"), add_stay("late", "inn"))
    refused = rate("h", 4)
    expect refused.status() == 409 and refused.text_at("error") == "over_quota"

    expect rule_on(open_burst(), "reject", 1_000).status() == 200
    expect rate("h", 4).status() == 201 and count_and_score("inn") == (25, "4.00")

    // Undoing the rejection takes the date past its limit, which refuses only new ratings.
    expect hold(List.filled_by(1_000, number => "p{number}")).status() == 201
    expect rate("late", 4).text_at("error") == "over_quota"
    expect rule_on(open_burst(), "release", 1_000).status() == 200
    expect rating_count("inn") == 1_025 and rate("late", 4).text_at("error") == "over_quota"
  })
}

test "a post or a removal that's repeated under its idempotency key isn't done again" {
  with_server(() => {
    _ = (add_hotel("inn"), add_hotel("lodge"))
    posting = booking().with_header("idempotency-key", "post")
    removing = booking().with_header("idempotency-key", "remove")
    wrong = `{"hotel":"lodge","guest":"ann","checked_out":"2027-03-01"}`
    for _ in 0..2 {
      expect posting.put("/stays/x", wrong).status() == 201
      expect stored_rows("stays").size == 1
    }

    expect removing.delete("/stays/x").status() == 204
    expect posting.put("/stays/x", wrong).status() == 201 and stored_rows("stays").is_empty()
    expect posting.put("/stays/x", wrong.replace("lodge", "inn")).text_at("error") == "key_reused"
    expect add_stay("x", "inn").status() == 201
    expect removing.delete("/stays/x").status() == 204 and stored_rows("stays").size == 1
  })
}

test "a rating with a misspelled name is refused, and not saved under today's date" {
  with_server(() => {
    add_inn_and_lodge()
    _ = add_stay("x", "inn", days_ago: 1)
    stars = `"stars":{"cleanliness":4,"service":4,"location":4}`
    refused = booking().put("/stays/x/rating", `{"rated":"2027-02-28",` + stars + "}")
    expect refused.status() == 400 and refused.text_at("error") == "unknown_name"
    expect refused.text_at("message") == "rated: isn't a known field"
    expect rating_count("inn") == 24
    expect booking().put("/stays/x/rating", `{` + stars + "}").status() == 201
  })
}

test "one guest's ratings of four stays all count" {
  with_server(() => {
    add_inn_and_lodge()
    stay = `{"hotel":"inn","guest":"ann","checked_out":"2027-03-01"}`
    for id in ["a", "b", "c", "d"] {
      expect booking().put("/stays/{id}", stay).status() == 201
      expect rate(id, 1).text_at("status") == "counted"
    }

    expect count_and_score("inn") == (28, "3.27")
  })
}
