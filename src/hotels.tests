import tasks
import server/scenarios { anonymous, as_user, kill, start }
import ./scenes {
  add_hotel, add_inn_and_lodge, add_ratings, add_stay, booking, overall, rate, with_server,
}

with scenarios

test "a hotel survives a crash, and can be renamed" {
  with_server(() => {
    expect add_hotel("ritz").status() == 201
    kill()
    start([])
    renamed = booking().put("/hotels/ritz", `{"name":"New Ritz","town":"bath"}`)
    expect renamed.status() == 200 and renamed.text_at("name") == "New Ritz"
  })
}

test "a hotel needs a name, a well-formed town and the booking system's token" {
  with_server(() => {
    expect add_hotel("ritz", "Bath").status() == 400
    expect booking().put("/hotels/ritz", `{"name":" ","town":"bath"}`).status() == 400
    expect anonymous().put("/hotels/ritz", `{"name":"Ritz","town":"bath"}`).status() == 401
  })
}

test "a hotel's town can be corrected until it has a rating" {
  with_server(() => {
    _ = add_hotel("ritz", "barth")
    expect add_hotel("ritz", "bath").status() == 200
    add_ratings("ritz", "s", 1, stars: 4)
    refused = add_hotel("ritz", "york")
    expect refused.status() == 409 and refused.text_at("error") == "conflict"
    expect refused.text_at("message") == "A hotel can't change its town once it has ratings."
    expect add_hotel("ritz", "bath").status() == 200
  })
}

test "a hotel that moves as it gets its first rating takes the rating with it, or stays" {
  with_server(() => {
    _ = (add_hotel("ritz"), add_hotel("inn"), add_hotel("far", "york"), add_stay("s", "ritz"))
    (moved, rated) = simulate(
      only: [],
      () => tasks.all(() => add_hotel("ritz", "york").status(), () => rate("s", 5).status()),
    )
    expect rated == 201 and (moved == 200 or moved == 409)
    expect [overall("inn"), overall("far")]
      == if moved == 200 { ["3.00", "3.20"] } else { ["3.20", "3.00"] }
  })
}

test "a key that's asked for twice under one idempotency key is shown once, and goes on working" {
  with_server(() => {
    add_inn_and_lodge()
    keyed = booking().with_header("idempotency-key", "once")
    first = keyed.post("/hotels/inn/key", "")
    expect first.status() == 201

    again = keyed.post("/hotels/inn/key", "")
    expect again.status() == 409 and again.text_at("error") == "already_done"
    expect not again.contains(`"key"`) and not again.contains(first.text_at("key"))

    inn = as_user("inn").with_login(first, token_at: "key")
    expect inn.get("/hotels/inn/trend").status() == 200
  })
}
