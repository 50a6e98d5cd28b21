import tasks
import server/scenarios { anonymous, day, kill, move_clock, start, stored_rows, wait }
import ./scenes {
  add_hotel, add_inn, add_planted_inn, add_rating, add_stay, booking, count_and_score, dismiss,
  dispute, dispute_status, fields, hotelier, moderator, open_burst, rule_on, with_server,
}

with scenarios

fn dispute_queue() -> List<Text> { fields(moderator().get("/disputes"), "disputes", "stay") }

test "a disputed rating goes on counting, and its dispute joins the moderators' queue" {
  with_server(() => {
    inn = add_planted_inn()
    public = anonymous().get("/hotels/inn").body
    for stay in ["p3", "p1", "p2"] { expect dispute(inn, stay).status() == 201 }
    expect anonymous().get("/hotels/inn").body == public
    expect dispute_queue() == ["p3", "p1", "p2"]

    first = moderator().get("/disputes?limit=2")
    expect fields(moderator().get("/disputes?cursor={first.text_at("next")}"), "disputes", "stay")
      == ["p2"]
  })
}

test "a dispute is shown with its rating, and the rating with its dispute" {
  with_server(() => {
    inn = add_planted_inn()
    shown = `{"hotel":"inn","stay":"p1","reason":"Fake","opened_on":"2027-03-01","status":"open"}`
    expect dispute(inn, "p1").body == shown
    expect inn.get("/hotels/inn/ratings").json_at("ratings.0.dispute") == shown
    expect not inn.get("/hotels/inn/ratings").json_at("ratings.1").contains("dispute")

    listed = moderator().get("/hotels/inn/ratings").json_at("ratings.0")
    expect moderator().get("/disputes").json_at("disputes.0")
      == shown.trim_suffix("}") + `,"rating":` + listed + "}"

    add_rating("p5", "inn", stars: 1)
    expect moderator().get("/bursts/{open_burst()}").json_at("ratings.0.dispute") == shown
  })
}

test "a rating is disputed only once, even if it has been held since" {
  with_server(() => {
    inn = add_planted_inn()
    first = dispute(inn, "p1")
    move_clock(day)
    if each(false, true) { add_rating("p5", "inn", stars: 1) }

    again = dispute(inn, "p1")
    expect again.status() == 200 and again.body == first.body
    other = dispute(inn, "p1", "Rude")
    expect other.status() == 409 and other.text_at("error") == "already_disputed"
  })
}

test "a dispute ignores its idempotency key, and a repeat saves nothing" {
  with_server(() => {
    add_inn()
    inn = hotelier("inn")
    keyed = inn.with_header("idempotency-key", "first")
    expect dispute(keyed, "s1").status() == 201

    saved = stored_rows()
    for number in 0..1_000 {
      expect dispute(inn.with_header("idempotency-key", "key-{number}"), "s1").status() == 200
    }

    expect stored_rows().size == saved.size
    expect dispute(keyed, "s1").status() == 200 and stored_rows() == saved

    // Even a key that the other routes would refuse is ignored.
    for odd in ["", "é"] {
      expect dispute(inn.with_header("idempotency-key", odd), "s1").status() == 200
    }

    expect dispute(keyed, "s2").status() == 201

    expect dismiss("s1").status() == 200
    again = dispute(keyed, "s1")
    expect again.status() == 200 and again.text_at("status") == "dismissed"
  })
}

test "another hotel's stay gets the same 404 as one that's unrated or doesn't exist" {
  with_server(() => {
    _ = (add_hotel("inn"), add_hotel("ritz"), add_stay("unrated", "inn"))
    for stay in ["theirs", "disputed"] { add_rating(stay, "ritz", stars: 1) }
    expect dispute(hotelier("ritz"), "disputed", hotel: "ritz").status() == 201

    inn = hotelier("inn")
    missing = dispute(inn, "nothing")
    for stay in ["theirs", "disputed", "unrated"] {
      reply = dispute(inn, stay)
      expect reply.status() == 404 and reply.body == missing.body
    }
  })
}

test "a held or rejected rating can't be disputed, and a released one can" {
  with_server(() => {
    inn = add_planted_inn()
    add_rating("p5", "inn", stars: 1)
    refused = dispute(inn, "p1")
    expect refused.status() == 409 and refused.text_at("error") == "not_counted"
    _ = rule_on(open_burst(), "reject", 5, except: ["p2"])
    expect dispute(inn, "p1").text_at("error") == "not_counted"
    expect dispute(inn, "p2").status() == 201
  })
}

test "a reason has 1 to 500 characters, and isn't blank" {
  with_server(() => {
    inn = add_planted_inn()
    for reason in ["", " \n", "\u{3000}", "é".repeat(501)] {
      expect dispute(inn, "p1", reason).status() == 400
    }

    expect inn.put("/hotels/inn/disputes/p1", `{}`).status() == 400
    expect dispute(inn, "p1", "é".repeat(500)).status() == 201
  })
}

test "only a hotel's hotelier disputes its ratings, and only moderators read the queue" {
  with_server(() => {
    (inn, _) = (add_planted_inn(), add_hotel("ritz"))
    clients = [moderator(), hotelier("ritz"), booking(), anonymous(), inn]
    expect clients.map(client => dispute(client, "p4").status()) == [403, 403, 403, 401, 201]
    expect clients.map(client => client.get("/disputes").status()) == [200, 403, 403, 401, 403]
  })
}

// The body is only a little slow, since the library itself refuses a revoked key's slower request.
test "a key that's revoked while its dispute is on the way saves nothing" {
  with_server(() => {
    inn = add_planted_inn()
    statuses = tasks.map_index(2, task => {
      if task == 0 { return dispute(inn.with_slow_body(200ms), "p1").status() }
      wait(100ms)
      booking().delete("/hotels/inn/key").status()
    })

    expect statuses == [401, 204] and dispute_queue().is_empty()
  })
}

test "of disputes that race for a hotel's last place, one gets it" {
  with_server(() => {
    inn = add_planted_inn()
    for number in 1..=19 { _ = dispute(inn, "s{number}") }
    statuses = simulate(only: [], () => tasks.map_index(3, i => dispute(inn, "p{i + 1}").status()))
    expect statuses.sorted() == [201, 409, 409] and stored_rows("disputes").size == 20

    // Another hotel has its own 20.
    _ = add_hotel("ritz", "york")
    add_rating("r", "ritz", stars: 1)
    expect dispute(hotelier("ritz"), "r", hotel: "ritz").status() == 201
    expect count_and_score("inn") == (28, "3.27")
  })
}

test "a dismissal closes a dispute for good, and changes no rating" {
  with_server(() => {
    inn = add_planted_inn()
    _ = dispute(inn, "p1")
    expect dismiss("p1").text_at("status") == "dismissed"
    expect count_and_score("inn") == (28, "3.27") and dispute_queue().is_empty()

    second = dismiss("p1")
    expect second.status() == 409 and second.text_at("error") == "already_closed"
    again = dispute(inn, "p1")
    expect again.status() == 200 and again.text_at("status") == "dismissed"
    expect dispute(inn, "p1", "Rude").text_at("error") == "already_disputed"
  })
}

test "only a moderator dismisses a dispute, and only under its own hotel" {
  with_server(() => {
    (inn, _) = (add_planted_inn(), add_hotel("ritz"))
    _ = dispute(inn, "p1")
    expect dismiss("p2").status() == 404
    expect dismiss("p1", hotel: "ritz").status() == 404
    expect [inn, booking(), anonymous(), moderator()].map(
      client => client.post("/hotels/inn/disputes/p1/dismissal", "").status()
    ) == [403, 403, 401, 200]
  })
}

test "a ruling closes its ratings' open disputes, and no others" {
  with_server(() => {
    inn = add_planted_inn()
    for stay in ["p1", "p2", "p3", "s24"] { _ = dispute(inn, stay) }
    add_rating("p5", "inn", stars: 1)
    expect dispute_queue() == ["p1", "p2", "p3", "s24"]
    expect dismiss("p3").status() == 200

    (verdict, most, one) =
      each(("reject", "upheld", "dismissed"), ("release", "dismissed", "upheld"))
    expect rule_on(open_burst(), verdict, 5, except: ["p2"]).status() == 200
    expect ["p1", "p2", "p3"].map(stay => dispute_status(stay)) == [most, one, "dismissed"]
    expect dispute_queue() == ["s24"]
  })
}

test "a hotel has up to 20 open disputes, which keep their order after a restart" {
  with_server(() => {
    inn = add_planted_inn()
    for number in 1..=20 { expect dispute(inn, "s{number}").status() == 201 }
    refused = dispute(inn, "p1")
    expect refused.status() == 409 and refused.text_at("error") == "too_many_disputes"
    expect dispute(inn, "s1").status() == 200

    // The other checks come first.
    expect dispute(inn, "nothing").status() == 404
    expect dispute(inn, "s1", "Rude").text_at("error") == "already_disputed"

    expect dismiss("s1").status() == 200 and dispute(inn, "p1").status() == 201
    kill()
    start([])
    expect dispute_queue() == List.filled_by(19, at => "s{at + 2}") + ["p1"]

    add_rating("p5", "inn", stars: 1)
    expect dispute(inn, "p2").text_at("error") == "not_counted"
  })
}

test "of a dismissal and a ruling that race, the first closes the dispute" {
  with_server(() => {
    _ = dispute(add_planted_inn(), "p1")
    add_rating("p5", "inn", stars: 1)
    burst = open_burst()
    statuses = simulate(only: [], () => tasks.map_index(2, task => {
      (if task == 0 { dismiss("p1") } else { rule_on(burst, "reject", 5) }).status()
    }))

    expect statuses == [if dispute_status("p1") == "upheld" { 409 } else { 200 }, 200]
    expect dispute_queue().is_empty()
  })
}
