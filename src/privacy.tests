// The proof in privacy.stet stops at the replies' records. These compare all that the whole server
// sends to the public and to another hotelier, byte for byte.
import json
import server/scenarios { Reply, TestClient, anonymous, day, move_clock }
import server/two_worlds
import ./scenes {
  add_hotel, add_ratings, booking, dispute, hotelier, moderator, open_burst, rate, rule_on,
  with_server,
}

with scenarios

// The Ritz and the inn are neighbours, and the inn's hotelier is one of the outsiders.
fn set_up_town() -> List<TestClient> {
  _ = (add_hotel("ritz"), add_hotel("inn"))
  for hotel in ["ritz", "inn"] {
    add_ratings(hotel, "{hotel}-usual", 2, stars: 3, days_ago: 40)
  }

  [anonymous(), hotelier("inn")]
}

fn plant(stars: Int) -> Reply {
  add_ratings("ritz", "planted", 5, stars)
  moderator().get("/bursts")
}

const other_reads: List<Text> = ["/towns/bath?limit=1", "/hotels/inn/breakdown?aspect=service"]

test "outsiders can't tell that a hotel has held or rejected ratings" {
  set_time_limit(5m)
  is_rejected = each(false, true)
  two_worlds.run(with_server, worlds => {
    outsiders = set_up_town()
    _ = worlds.secretly(owner: moderator(), outsiders: outsiders, () => {
      queue = plant(stars: 1)
      if is_rejected { rule_on(open_burst(), "reject", 5) } else { queue }
    })

    move_clock(day)
    worlds.also_get(other_reads)
  })
}

test "outsiders can't tell whether held ratings are high or low" {
  set_time_limit(5m)
  two_worlds.run(with_server, worlds => {
    outsiders = set_up_town()
    _ = worlds.secretly_either(moderator(), outsiders, () => plant(stars: 1), () => plant(stars: 5))
    worlds.also_get(other_reads)
  })
}

test "outsiders can't tell that a hotelier has disputed a rating" {
  set_time_limit(5m)
  two_worlds.run(with_server, worlds => {
    (outsiders, ritz) = (set_up_town(), hotelier("ritz"))
    _ = worlds.secretly(owner: ritz, outsiders: outsiders, () => {
      dispute(ritz, "ritz-usual0", hotel: "ritz")
    })

    _ = dispute(outsiders[1], "ritz-usual0")
  })
}

test "a hotelier can't tell who a rating's guest is" {
  set_time_limit(5m)
  two_worlds.run(with_server, worlds => {
    outsiders = set_up_town()
    _ = worlds.secretly_either(moderator(), outsiders, () => book("ann"), () => book("bob"))
    _ = (rate("secret", 1), dispute(outsiders[1], "secret"))
  })
}

fn book(guest: Str) -> Reply {
  stay = json.object().put("hotel", "inn").put("guest", guest).put("checked_out", "2027-03-01")
  booking().put("/stays/secret", stay.finish())
}
