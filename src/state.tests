// These tests break each rule in `State.rules` on purpose. The routes never do, so nothing else
// would notice if a rule were weakened or removed.
import ./access { booking_role, hotelier_role, moderator_role }
import ./stars { Stars }

const monday = Date { year: 2027, month: 3, day: 1 }
const sunday = Date { year: 2027, month: 2, day: 28 }
const tuesday = Date { year: 2027, month: 3, day: 2 }
const ritz = Hotel { name: "Ritz", town: "bath" }
const stay = Stay { hotel: "ritz", guest: "ann", checked_out: monday }
const five_stars = Stars { cleanliness: 5, service: 5, location: 5 }

const given = Rating {
  hotel: "ritz",
  town: "bath",
  stars: five_stars,
  rated_on: monday,
  moved_on: monday,
}

const usual = Scores { overall: 3, cleanliness: 3, service: 3, location: 3 }
const finding = Finding { lean: :high, usual, usual_count: 7 }
const burst = Burst { hotel: "ritz", opened_on: monday, origin: :found(finding) }

const ruled = Burst {
  ..burst,
  ruling: Ruling { verdict: :reject, moderator: "mo", ruled_on: monday },
}

const challenge = Dispute { reason: "Fake", opened_on: monday, arrival: "1" }
const upheld = Dispute { ..challenge, status: :upheld }

fn sample_state() -> State {
  var state = State {}
  state.hotels.insert("ritz", ritz)
  for id in ["rated", "unrated", "held", "rejected"] { state.stays.insert(id, stay) }
  state.ratings.insert("rated", given)
  state.ratings.insert("theirs", Rating { ..given, hotel: "inn" })
  state.disputes.insert(("ritz", "open"), challenge)
  state.disputes.insert(("ritz", "closed"), upheld)
  state.bursts.insert("open", burst)
  state.bursts.insert("ruled", ruled)
  state.bursts.insert("by hand", Burst { ..burst, origin: :by_hand("Planted", "mo") })
  for id in ["held", "rejected"] { set_status(edit state, id, :rejected("ruled")) }
  state.move_rating("held", :held("open"), monday)
  state
}

// Whatever the role, the caller has the name of the Ritz's hotelier.
fn is_allowed(role: Int, make_edit: fn(edit State)) -> Bool {
  before = sample_state()
  now = Moment.epoch() + 24h * monday.day_number()
  var after = copy before, tx = saved_state.fake_tx("hotelier:ritz", now, role)
  make_edit(edit after)
  saved_state.run_rules(before, after, edit tx)
  tx.broken_rule is none
}

test "only the booking system changes hotels, keys and stays, or adds ratings" {
  role = each(0..3)
  may = role == booking_role
  expect is_allowed(role, state => state.hotels.insert("savoy", ritz)) == may
  expect is_allowed(role, state => state.hotelier_keys.put("ritz", HotelierKey { hash: "00" }))
    == may
  expect is_allowed(role, state => state.stays.insert("new", stay)) == may
  expect is_allowed(role, state => state.stays.remove("unrated")) == may
  expect is_allowed(role, state => state.ratings.insert("unrated", given)) == may
}

test "a stay is never changed, or removed once it's rated" {
  for id in ["rated", "held", "rejected"] {
    expect not is_allowed(booking_role, state => state.stays.remove(id))
  }

  changed = Stay { ..stay, guest: "bo" }
  expect not is_allowed(booking_role, state => state.stays.put(each("rated", "unrated"), changed))
  expect not is_allowed(booking_role, state => {
    state.ratings.insert("unrated", given)
    state.stays.remove("unrated")
  })
}

test "no stay or rating is dated in the future" {
  unfinished = Stay { ..stay, checked_out: tuesday }
  expect not is_allowed(booking_role, state => state.stays.insert("new", unfinished))
  postdated = Rating { ..given, rated_on: tuesday }
  expect not is_allowed(booking_role, state => state.ratings.insert("unrated", postdated))
}

test "a rating follows a stay at its hotel" {
  expect not is_allowed(booking_role, state => state.ratings.insert("no-stay", given))
  wrong = each(Rating { ..given, hotel: "savoy" }, Rating { ..given, rated_on: sunday })
  expect not is_allowed(booking_role, state => state.ratings.insert("unrated", wrong))
}

test "a new rating is in its hotel's town" {
  elsewhere = Rating { ..given, town: "york" }
  expect not is_allowed(booking_role, state => state.ratings.insert("unrated", elsewhere))
}

test "a hotel that has a rating isn't moved or removed" {
  expect not is_allowed(booking_role, state => state.hotels.put("ritz", Hotel {
    ..ritz,
    town: "york",
  }))

  expect not is_allowed(booking_role, state => state.hotels.remove("ritz"))
  expect is_allowed(booking_role, state => state.hotels.put("ritz", Hotel { ..ritz, name: "New" }))
}

test "a rating is never replaced, redated or removed" {
  expect not is_allowed(booking_role, state => state.ratings.remove("rated"))
  changed = each(
    Rating { ..given, rated_on: sunday },
    Rating { ..given, stars: Stars { ..five_stars, service: 1 } },
  )
  expect not is_allowed(booking_role, state => state.ratings.put("rated", changed))
}

fn set_status(edit state: State, id: Str, status: Status) {
  state.ratings.put(id, Rating { ..given, status })
}

test "a rating can't be redated as it's released, or go back a stage" {
  redated = Rating { ..given, status: :released("open"), rated_on: sunday }
  expect not is_allowed(moderator_role, state => state.ratings.put("held", redated))
  expect not is_allowed(moderator_role, state => set_status(edit state, "held", :counted))
  expect not is_allowed(
    moderator_role,
    state => set_status(edit state, "rejected", :released("ruled")),
  )
}

test "only a moderator ends a hold" {
  (role, status) = (each(0..3), each(Status.released("open"), Status.rejected("open")))
  expect is_allowed(role, state => set_status(edit state, "held", status))
    == (role == moderator_role)
}

test "only a moderator holds a rating that has had a ruling" {
  role = each(0..3)
  expect is_allowed(role, state => state.move_rating("rejected", :held("open"), monday))
    == (role == moderator_role)
}

test "a ruled burst keeps its ratings as it left them" {
  expect not is_allowed(moderator_role, state => set_status(edit state, "rejected", :held("open")))
  expect not is_allowed(moderator_role, state => state.reholds.remove(("ruled", "held")))

  // Nor can it gain a rating, or have one twice.
  (id, was) = (each("rated", "rejected"), Rating { ..given, status: :rejected("ruled") })
  rehold = Rehold { was, held_on: monday }
  expect not is_allowed(moderator_role, state => state.reholds.insert(("ruled", id), rehold))
}

test "a ruling is final" {
  expect not is_allowed(moderator_role, state => state.bursts.put("ruled", burst))
}

test "every held rating is in an open burst" {
  expect is_allowed(booking_role, state => set_status(edit state, "rated", :held("open")))
  expect not is_allowed(booking_role, state => set_status(edit state, "rated", :held("ruled")))
  expect not is_allowed(moderator_role, state => state.bursts.put("open", ruled))
}

test "a burst that was opened by hand never grows" {
  expect not is_allowed(each(0..3), state => set_status(edit state, "rated", :held("by hand")))
}

test "a hotelier changes no rating or burst" {
  expect not is_allowed(hotelier_role, state => set_status(edit state, "rated", :held("open")))
  expect not is_allowed(hotelier_role, state => state.bursts.insert("new", burst))
}

test "only a hotel's hotelier opens its disputes" {
  role = each(0..3)
  expect is_allowed(role, state => state.disputes.insert(("ritz", "rated"), challenge))
    == (role == hotelier_role)
  expect not is_allowed(role, state => state.disputes.insert(("inn", "theirs"), challenge))
}

test "a new dispute is of a rating that counts at its hotel" {
  id = each("unrated", "held", "rejected", "theirs")
  expect not is_allowed(hotelier_role, state => state.disputes.insert(("ritz", id), challenge))
}

test "a dispute changes only by being closed, once" {
  (id, changed) = each(
    ("closed", challenge),
    ("closed", Dispute { ..challenge, status: :dismissed }),
    ("open", Dispute { ..upheld, reason: "Rude" }),
  )
  expect not is_allowed(moderator_role, state => state.disputes.put(("ritz", id), changed))
  expect not is_allowed(moderator_role, state => state.disputes.remove(("ritz", id)))
}

test "only a moderator closes a dispute" {
  role = each(0..3)
  expect is_allowed(role, state => state.disputes.put(("ritz", "open"), upheld))
    == (role == moderator_role)
}

type NearEpoch = Int where -2 <= it <= 2
type Fate = counted | held | held_later | released | rejected
data Posted { is_ours: Bool, day: NearEpoch, stars: Stars, fate: Fate, is_twice: Bool }

fn post(edit state: State, id: Str, posted: Posted) {
  hotel: Id = if posted.is_ours { "ritz" } else { "ritz-2" }
  rated_on = Date.from_day_number(posted.day)
  state.add_rating(id, Rating { ..given, hotel, stars: posted.stars, rated_on })
  if posted.fate is :counted { return }
  state.move_rating(id, :held(if posted.fate is :held_later { "b10" } else { "b1" }), monday)
  if posted.fate is :released { state.move_rating(id, :released("b1"), monday) }
  if posted.fate is :rejected { state.move_rating(id, :rejected("b1"), monday) }
}

// `batches` is only proved of the calls that pass its own check, so this shows that they do.
test "gathering batches never gives up" (all: List<Posted>, first: NearEpoch, last: NearEpoch) {
  var state = State {}, count = 0
  for at, posted in all {
    for repeat in 0..(if posted.is_twice { 2 } else { 1 }) {
      post(edit state, "s{at}-{repeat}", posted)
      if posted.is_ours and first <= posted.day <= last { count += 1 }
    }
  }

  batches = state.batches("ritz", first, last, count)
  expect batches.map(batch => batch.day).is_sorted()
  expect batches.sum(batch => state.stays_in("ritz", batch).size) == count
}
