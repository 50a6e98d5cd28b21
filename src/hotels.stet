// The routes by which the booking system lists its hotels.
import json { Json }
import server/http { Request, Response }
import server/verbs { Verbs }
import ./access { BookingSystem }
import ./ids { Id, Town }
import ./state { database, Hotel, HotelName }

pub fn add_routes(edit router: http.Router<Text>) { router.write("PUT /hotels/:id", put_hotel) }

data NewHotel is Json { name: HotelName, town: Town }
data HotelReply is Json { id: Text, name: Text, town: Text }

fn put_hotel(by: BookingSystem, request: Request, id: Id, new: NewHotel) -> Response {
  database.write(request, by.caller, (state, _) => {
    status: u16 = if state.hotels.has(id) { 200 } else { 201 }
    state.hotels.put(id, Hotel { name: new.name, town: new.town })
    http.json_of(status, HotelReply { id, name: new.name, town: new.town })
  })
}
