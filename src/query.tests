import server/scenarios { anonymous, fill_in_path, served_routes }
import ./scenes { add_hotel, add_inn, booking, moderator, with_server }

with scenarios

test "a misspelled query is refused, and not answered as another question" {
  with_server(() => {
    add_inn()
    for (path, name) in [
      ("/hotels/inn/ratings?status=held", "status"),
      ("/hotels/inn/breakdown?form=2026-01-01", "form"),
      ("/hotels/inn/trend?step=7", "step"),
      ("/bursts?state=", "state"),
      ("/disputes?limit=5&hotel=inn", "hotel"),
    ] {
      refused = moderator().get(path)
      expect refused.status() == 400 and refused.text_at("error") == "unknown_name"
      expect refused.text_at("message") == "{name}: isn't a known field"
      expect anonymous().get(path).status() == 401 and booking().get(path).status() == 403
    }

    expect moderator().get("/bursts?status=ruled&limit=5").status() == 200
    expect anonymous().get("/hotels/inn?ref=mail").status() == 200
  })
}

// The routes that refuse a query's unknown names, and the names that they take.
const strict_routes: List<(Text, Text)> = [
  ("/hotels/:id/ratings", "from to cursor limit"),
  ("/hotels/:id/trend", "from to step_days"),
  ("/hotels/:id/breakdown", "from to aspect"),
  ("/bursts", "status cursor limit"),
  ("/disputes", "cursor limit"),
]

// Each name that any of them takes, with a good value.
const good_pairs: List<(Text, Text)> = [
  ("from", "2027-02-01"),
  ("to", "2027-02-20"),
  ("cursor", ""),
  ("limit", "5"),
  ("step_days", "7"),
  ("aspect", "service"),
  ("status", "ruled"),
]

test "a list or a report takes just its own query names, and other routes ignore any" (
  drawn: Text,
) {
  with_server(() => {
    _ = add_hotel("inn", town: "inn")
    odd = Text(drawn.first_bytes(40)) + "_"
    pairs = good_pairs + [(odd, "1"), (odd, ""), ("", "1"), ("Limit", "5"), ("limit[]", "5")]
    for (method, pattern) in served_routes() {
      if method != "GET" { continue }
      path = fill_in_path(pattern, ["inn"])[0]
      taken = strict_routes.first_where(route => route.0 == pattern)?.1
      for (name, value) in pairs {
        reply = moderator().get("{path}?{name.percent_encode()}={value}")
        if taken is some(known) and not known.words().has(name) {
          expect reply.status() == 400 and reply.text_at("error") == "unknown_name"
        } else {
          expect reply.status() == moderator().get(path).status()
        }
      }
    }
  })
}

test "a query's names are checked as they're decoded, and before its values" {
  with_server(() => {
    expect moderator().get(each("/bursts?", "/bursts?&%6cimit=5&")).status() == 200
    expect moderator().get("/bursts?limit=0").text_at("error") == "bad_request"
    for query in ["limit=0&state=open", "state", "%ff=1", "%zz", "x".repeat(2_000)] {
      expect moderator().get("/bursts?{query}").text_at("error") == "unknown_name"
    }
  })
}
