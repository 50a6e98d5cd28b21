// The routes by which the booking system lists its hotels, and gives their hoteliers keys.
import codec
import error
import json { Json }
import time
import server/auth
import server/http { Request, Response }
import server/verbs { Verbs }
import ./access { BookingSystem }
import ./ids { Id, Town }
import ./state { database, Hotel, HotelierKey, HotelName }

pub fn add_routes(edit router: http.Router<Text>) {
  router.write("PUT /hotels/:id", put_hotel)
  router.write("POST /hotels/:id/key", issue_key)
  router.write("DELETE /hotels/:id/key", revoke_key)
}

data NewHotel is Json { name: HotelName, town: Town }
data HotelReply is Json { id: Text, name: Text, town: Text }

fn put_hotel(by: BookingSystem, request: Request, id: Id, new: NewHotel) -> Response {
  database.write(request, by.caller, (state, tx) => {
    if state.hotels.get(id)?.town != some(new.town) and state.has_ratings(id) {
      fail error.conflict("A hotel can't change its town once it has ratings.")
    }

    status: u16 = if state.hotels.has(id) { 200 } else { 201 }
    today = time.date(tx.now)
    var hotel = state.hotels.get(id) else Hotel { name: new.name, town: new.town, listed_on: today }
    hotel.name = new.name
    hotel.move_to(new.town, today)
    state.hotels.put(id, hotel)
    http.json_of(status, HotelReply { id, name: new.name, town: new.town })
  })
}

// A hotel has one key, so this ends the one before.
fn issue_key(by: BookingSystem, request: Request, id: Id) -> Response {
  token = auth.new_token()
  database.write(request, by.caller, (state, _) => {
    if not state.hotels.has(id) { fail error.not_found() }
    state.hotelier_keys.put(id, HotelierKey { hash: codec.hex(token.hash) })
    http.json(201, json.object().put("hotel", id).finish()).with_token("key", token)
  })
}

fn revoke_key(by: BookingSystem, request: Request, id: Id) -> Response {
  database.write(request, by.caller, (state, tx) => {
    if not state.hotels.has(id) { fail error.not_found() }
    tx.allow_when_full()
    state.hotelier_keys.remove(id)
    http.empty(204)
  })
}
