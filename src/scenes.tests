// Helpers for the tests that run the real server on a simulated network, disk and clock.
import json
import server/scenarios { Reply, TestClient, as_user }
import ./main

const booking_token = "booking-token-for-tests"

pub fn with_server(scene: fn()) {
  scenarios.run(main.main, settings: ["BOOKING_TOKENS=site:{booking_token}"], scene)
}

pub fn booking() -> TestClient {
  as_user("site").with_header("authorization", "Bearer {booking_token}")
}

pub fn add_hotel(id: Str, town: Str = "bath") -> Reply {
  booking().put("/hotels/{id}", json.object().put("name", "The {id}").put("town", town).finish())
}
