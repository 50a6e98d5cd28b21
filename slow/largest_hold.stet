// Has the built server hold 55,000 ratings at once. That's too slow for the gate, so run it by
// hand:
//
//     stet build
//     PROGRAM=tmp/main DATA=$(mktemp -d) URL=http://127.0.0.1:8080 stet run slow/largest_hold.stet
import exec
import time
import /test/driver { Hotel, add_hotel, days_before, ensure, most, start }

// One rating can complete a burst on each side of it, and so have 55 full days held at once. These
// three-star ones only come to lean when older five-star ones have raised the usual score.
fn hold_the_most(edit hotel: Hotel, today: time.Date) {
  for days in reverse 0..55 {
    hotel.add_ratings(if days == 27 { most - 1 } else { most }, 3, days_before(today, days))
  }

  hotel.add_ratings(4, 5, days_before(today, 100))
  ensure(hotel.count() == 55 * most + 3, "usual ratings were held")
  ensure(hotel.latest() == List.filled(5, "{today}"), "the latest ratings aren't today's")
  hotel.add_ratings(1, 3, days_before(today, 27))
  ensure(hotel.count() == 4, "the longest run wasn't all held")
  older = List.filled(4, "{days_before(today, 100)}")
  ensure(hotel.latest() == older, "the latest ratings aren't those from before the held run")
}

fn main() {
  server = start()
  var grand = add_hotel(driver.as_booking(), "grand")
  hold_the_most(edit grand, time.date(Clock.now()))
  ensure(exec.stop(server, :term, 10s) is :exited(0), "the server didn't stop cleanly")
}
