import server/scenarios { anonymous, kill, start }
import ./scenes { booking, add_hotel, add_ratings, with_server }

with scenarios

test "a hotel survives a crash, and can be renamed" {
  with_server(() => {
    expect add_hotel("ritz").status() == 201
    kill()
    start([])
    renamed = booking().put("/hotels/ritz", `{"name":"New Ritz","town":"bath"}`)
    expect renamed.status() == 200 and renamed.text_at("name") == "New Ritz"
  })
}

test "a hotel needs a name, a well-formed town and the booking system's token" {
  with_server(() => {
    expect add_hotel("ritz", "Bath").status() == 400
    expect booking().put("/hotels/ritz", `{"name":" ","town":"bath"}`).status() == 400
    expect anonymous().put("/hotels/ritz", `{"name":"Ritz","town":"bath"}`).status() == 401
  })
}

test "a hotel's town can be corrected until it has a rating" {
  with_server(() => {
    _ = add_hotel("ritz", "barth")
    expect add_hotel("ritz", "bath").status() == 200
    add_ratings("ritz", "s", 1, stars: 4)
    expect add_hotel("ritz", "york").status() == 409
    expect add_hotel("ritz", "bath").status() == 200
  })
}
