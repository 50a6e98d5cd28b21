import server/scenarios { anonymous, day, kill, move_clock, start }
import ./scenes { add_hotel, add_ratings, overall, rating_count, with_server }

with scenarios

test "a hotel with no ratings shows its own town's average" {
  with_server(() => {
    _ = (add_hotel("ritz"), add_hotel("inn"), add_hotel("far", "york"))
    add_ratings("ritz", "s", 4, stars: 5)

    // The average is (4 * 5 + 6 * 3) / 10, and the Ritz has (4 * 5 + 20 * 3.8) / 24.
    expect ["ritz", "inn", "far"].map(id => overall(id)) == ["4.00", "3.80", "3.00"]
    expect rating_count("ritz") == 4
    expect anonymous().get("/hotels/savoy").status() == 404
  })
}

test "ratings survive a crash, and fade as time passes" {
  with_server(() => {
    _ = add_hotel("ritz")
    add_ratings("ritz", "s", 4, stars: 5)
    kill()
    start([])
    expect overall("ritz") == "4.00"

    // The average is (2 * 5 + 8 * 3) / 10, and the Ritz has (2 * 5 + 20 * 3.4) / 22.
    move_clock(day * 365)
    expect overall("ritz") == "3.55"
  })
}

test "a town lists its hotels in pages" {
  with_server(() => {
    _ = (add_hotel("a"), add_hotel("b"), add_hotel("c"), add_hotel("far", "bath-spa"))
    add_ratings("c", "s", 4, stars: 5)
    first = anonymous().get("/towns/bath?limit=2")
    expect first.int_at("hotels.size") == 2 and first.json_at("average.service") == "3.80"

    rest = anonymous().get("/towns/bath?limit=2&cursor={first.text_at("next")}")
    expect rest.int_at("hotels.size") == 1 and rest.json_at("hotels.0.scores.overall") == "4.00"
    expect anonymous().get("/towns/york").status() == 404
  })
}
