// Tests of the whole server: faults, who may see what, and generated requests.
import json
import tasks
import server/access_test { Customer }
import server/request_search
import server/scenarios {
  anonymous, fill_in_path, main_host, run_command, served_routes, stored_rows,
}
import ./scenes {
  add_hotel, add_rating, add_ratings, add_stay, booking, dispute, dispute_status, hold, hotelier,
  moderator, open_burst, overall, rate, rating_count, rule_on, with_server,
}

with scenarios

// A scene's disk starts with the usual data folder, so this names another.
test "the server won't start if a moderator has the booking system's name or token" {
  clashing = each("site:a-token-for-the-moderator", "mo:a-token-for-the-booking-system")
  moderators = "MODERATOR_TOKENS={clashing}"
  environment: List<Str> = [
    "BOOKING_TOKENS=site:a-token-for-the-booking-system",
    moderators,
    "DATA=new-data",
  ]
  scenarios.run(main, autostart: false, settings: environment, () => {
    refused = run_command("")
    expect refused.exit_code == 2 and refused.stderr.contains("MODERATOR_TOKENS")
    expect refused.stderr.contains("shares a name or a token")
    expect not main_host().edit_disk(disk => disk.is_folder("new-data"))
  })
}

test "whatever fails, acknowledged ratings are kept, and a burst is held whole or not at all" {
  with_server(() => {
    _ = add_hotel("ritz")
    add_ratings("ritz", "early", 3, stars: 5)
    for number in 0..2 { _ = add_stay("s{number}", "ritz") }
    replies = simulate(() => tasks.map_index(2, number => rate("s{number}", 5)))

    saved = stored_rows("ratings").size
    expect rating_count("ritz") == if saved == 5 { 0 } else { saved }
    for number, reply in replies {
      retry = rate("s{number}", 5).status()
      expect retry == 200 or (retry == 201 and reply.end is not :status(201))
    }

    expect rating_count("ritz") == 0 and moderator().get("/bursts").int_at("bursts.0.size") == 5
  })
}

test "whatever fails, a release is saved whole and counts once" {
  with_server(() => {
    _ = add_hotel("ritz")
    add_ratings("ritz", "s", 5, stars: 5)
    burst = open_burst()
    reply = simulate(() => rule_on(burst, "release", 5))

    was_saved = rating_count("ritz") == 5
    expect was_saved or (rating_count("ritz") == 0 and reply.end is not :status(200))
    expect rule_on(burst, "release", 5).status() == if was_saved { 409 } else { 200 }
    expect rating_count("ritz") == 5 and overall("ritz") == "4.20"
  })
}

test "whatever fails, a second hold and its ruling are saved whole, with the dispute's end" {
  with_server(() => {
    _ = add_hotel("inn")
    add_ratings("inn", "s", 5, stars: 5)
    first = open_burst()
    _ = (rule_on(first, "release", 5), dispute(hotelier("inn"), "s0"))
    held = simulate(() => hold(["s0", "s1"]))

    was_held = rating_count("inn") == 3
    expect was_held or (rating_count("inn") == 5 and held.end is not :status(201))
    expect hold(["s0", "s1"]).status() == if was_held { 409 } else { 201 }
    second = open_burst()
    ruled = simulate(() => rule_on(second, "release", 2))

    was_ruled = rating_count("inn") == 5
    expect was_ruled or (rating_count("inn") == 3 and ruled.end is not :status(200))
    expect dispute_status("s0") == if was_ruled { "dismissed" } else { "open" }
    expect moderator().get("/bursts/{first}").int_at("burst.size") == 5
  })
}

// A hotel with both kinds of open burst, a dispute, and a stay that hasn't been rated.
fn set_up_hotel(name: Str) -> Customer {
  _ = add_hotel(name, town: name)
  add_ratings(name, "{name}-ruled", 5, stars: 1, days_ago: 30)
  ruled = newest_burst()
  add_ratings(name, "{name}-held", 5, stars: 5)
  add_rating("{name}-by-hand", name, stars: 3)
  _ = add_stay("{name}-unrated", name)
  people = [hotelier(name)]
  expect rule_on(ruled, "release", 5).status() == 200
  reason = "Nobody like this stayed at {name}"
  expect dispute(people[0], "{name}-ruled0", reason, hotel: name).status() == 201
  expect hold(["{name}-by-hand", "{name}-ruled1"], name).status() == 201
  Customer {
    people,
    staff: [booking(), moderator()],
    staff_only: [
      "PUT /hotels/:id", "/hotels/:id/key", "/stays/*", "/bursts/*", "/disputes",
      "/hotels/:id/holds", "/hotels/:id/disputes/:stay/dismissal",
    ],
  }
}

fn newest_burst() -> Text {
  queue = moderator().get("/bursts")
  queue.text_at("bursts.{queue.int_at("bursts.size") - 1}.id")
}

test "a hotelier can't use the staff's routes, or see or change what's another hotel's" {
  set_time_limit(5m)
  access_test.run(with_server, set_up_hotel, [
    :shared("GET /hotels/:id"),
    :shared("GET /towns/:town"),
  ])
}

// The search sends its requests as `people`, so the staff are among them.
fn set_up_writers(name: Str) -> Customer {
  hotel = set_up_hotel(name)
  Customer { people: hotel.staff + hotel.people }
}

test "no sequence of requests breaks a rule" (seed: request_search.Seed) {
  set_time_limit(5m)
  request_search.run(with_server, seed, set_up_writers)
}

// The library stores rows of its own, which `State.rules` can't see, so this looks at the disk.
test "whatever a hotelier sends to any route, nothing is kept but a new dispute" {
  key = each("", "same", "new")
  with_server(() => {
    ritz = set_up_hotel("ritz").people[0]
    var sent = 0
    for (method, pattern) in served_routes() {
      for path in fill_in_path(pattern, ["ritz", "ritz-ruled2", "ritz-held0"]) {
        for reason in ["Fake", "Fake", "Rude"] {
          sent += 1
          client = match key {
            "" => ritz
            "same" => ritz.with_header("idempotency-key", "same")
            else => ritz.with_header("idempotency-key", "key-{sent}")
          }

          body = if method == "GET" { "" } else { json.object().put("reason", reason).finish() }
          (rows, disputes) = (stored_rows(), stored_rows("disputes").size)
          if client.call(method, path, body).status() == 201 {
            expect stored_rows("disputes").size == disputes + 1
            expect stored_rows().size == rows.size + 1
          } else {
            expect stored_rows().filter(row => not rows.has(row)) == []
          }
        }
      }
    }

    expect stored_rows("disputes").size == 2
  })
}
