# Hotel review scores

This is an HTTP service for a travel site. It turns guests' ratings into hotel scores that are hard to
swing with planted ratings. A guest gives one to five stars each for cleanliness, service and location.
The service fades older ratings, pulls a hotel with few ratings toward its town's average, and sets
suspicious ratings aside until a person has looked at them.

It has four kinds of caller:

- **The booking system** lists the hotels, and posts each completed stay and its guest's rating.
- **Moderators** decide what happens to suspicious ratings.
- **A hotelier** runs one hotel. They see its ratings, its trend and a breakdown of why its score moved.
  They can also dispute a rating, which asks a moderator to look at it.
- **The public** reads hotels' scores and latest ratings, without signing in.

These words have a fixed meaning here:

- A rating **counts** while it's part of its hotel's score and its town's average. Most count from the
  moment that they arrive.
- A rating **leans** high or low if it's well above or below its hotel's usual scores.
- A **burst** is a group of a hotel's ratings that a moderator rules on together. The service opens one
  when a hotel gets ratings much faster than usual, and many lean the same way. A moderator can also
  open one by hand.
- **Screening** is the search for bursts that each new rating sets off.
- A burst's ratings are **held**, which means that they're stored but don't count. The moderator's ruling
  either **releases** each one, so that it counts under its original date, or **rejects** it, so that it
  stays out.

## Running it

Run these steps in one shell, from the project's top folder. They need `curl` and `openssl`. First, build
the server and start it on an empty data folder, with its log in tmp/log.

    stet build
    SITE=$(openssl rand -hex 16) MO=$(openssl rand -hex 16)
    BOOKING_TOKENS=site:$SITE MODERATOR_TOKENS=mo:$MO DATA=$(mktemp -d) tmp/main > tmp/log 2>&1 &
    server=$!

    url=http://127.0.0.1:8080
    public() { curl -s -w '\n' "$@"; }
    site() { public -H "Authorization: Bearer $SITE" "$@"; }
    mo() { public -H "Authorization: Bearer $MO" "$@"; }
    public --retry 5 --retry-connrefused $url/healthz

`BOOKING_TOKENS` and `MODERATOR_TOKENS` are lists of `name:token`, separated by commas. The server
listens on `HOST` and `PORT`, which default to 127.0.0.1 and 8080. It saves its data in the folder `DATA`,
which defaults to `data`. `HOSTS` lists the domain names that it answers to.

### From a first rating to a breakdown

The booking system lists a hotel, and posts a stay and its five-star rating.

    site -X PUT $url/hotels/ritz --json '{"name": "The Ritz", "town": "bath"}'
    rate() {
      site -X PUT $url/stays/s$1 --json '{"hotel": "ritz", "guest": "g'$1'", "checked_out": "2026-12-30"}'
      site -X PUT $url/stays/s$1/rating --json '{"stars": {"cleanliness": 5, "service": 5, "location": 5}}'
    }
    rate 1
    public $url/hotels/ritz

The rating's `status` is `counted`. The hotel has 1 rating and scores only 3.29, since it's pulled toward
its town's average of 3.20. Four more five-star ratings arrive on the same day.

    for n in 2 3 4 5; do rate $n; done
    public $url/hotels/ritz

Three are `counted`, but the last completes a burst, and its `status` is `held`. The first four are held
with it, so the hotel is back to 0 ratings and 3.00. A moderator reads the burst, and releases all but one.

    burst=$(mo $url/bursts | cut -d '"' -f 6)
    mo $url/bursts/$burst
    mo $url/bursts/$burst/ruling --json '{"verdict": "release", "size": 5, "except": ["s5"]}'
    public $url/hotels/ritz

The burst has a `lean` of `high` and a `size` of 5. After the ruling, the hotel has 4 ratings and scores
4.00. The booking system issues a key to the hotelier, who asks why the score moved.

    key=$(site -X POST $url/hotels/ritz/key | cut -d '"' -f 8)
    hotelier() { public -H "Authorization: Bearer $key" "$@"; }
    hotelier $url/hotels/ritz/breakdown

The score went from 3.00 to 4.00, so its `change` is 1.00. The causes add up to that: 1.20 for
`new_ratings`, -1.20 for `held_ratings`, 1.00 for `released_ratings` and 0.00 for the other two.

### A dispute from start to end

The hotelier looks through the ratings, and disputes one.

    hotelier $url/hotels/ritz/ratings
    hotelier -X PUT $url/hotels/ritz/disputes/s1 --json '{"reason": "This guest never arrived."}'

The dispute is `open`, and the rating goes on counting. A moderator finds it in the queue of disputes,
and could dismiss it. This one holds the rating by hand instead, and then rejects it.

    mo $url/disputes
    burst=$(mo $url/hotels/ritz/holds --json '{"stays": ["s1"], "reason": "A no-show."}' | cut -d '"' -f 4)
    public $url/hotels/ritz
    mo $url/bursts/$burst/ruling --json '{"verdict": "reject", "size": 1}'
    hotelier "$url/hotels/ritz/ratings?limit=1"

The hold leaves the hotel with 3 ratings and 3.78. The ruling closes the dispute, so the hotelier sees that
the rating is `rejected`, and the dispute `upheld`. Stop the server when you're done.

    kill $server

## Routes

| Who | Route | What it does |
|-|-|-|
| The public | `GET /hotels/:id` | The hotel's scores, its count of ratings, its town's average, `latest_ratings` and `last_rated_on` |
| | `GET /towns/:town` | The town's average, and a page of its hotels, with `last_rated_on` but no `latest_ratings` |
| | `GET /healthz` | Whether the server is ready |
| The booking system | `PUT /hotels/:id` | Adds or renames a hotel: `name`, `town` |
| | `PUT /stays/:id` | Adds a completed stay: `hotel`, `guest`, `checked_out` |
| | `DELETE /stays/:id` | Removes a stay that has no rating, and frees its id. One with a rating of any status gets 409 `already_rated` |
| | `PUT /stays/:id/rating` | Adds its rating: `stars`, each 1 to 5, and `rated_on`, which defaults to today |
| | `POST /hotels/:id/key` | Issues the hotelier's key, which is shown once and replaces the last |
| | `DELETE /hotels/:id/key` | Revokes it |
| Moderators | `GET /bursts` | A page of the open bursts, oldest first, or with `status=ruled` of the others |
| | `GET /bursts/:id` | A burst with its ratings, their disputes, and the statuses that it gave them. One that was opened by hand has `reason` and `opened_by`, in place of a lean and usual figures |
| | `POST /bursts/:id/ruling` | `verdict` is `release` or `reject`, and `size` is the burst's size as it was read. The stays in `except` get the other verdict |
| | `POST /hotels/:id/holds` | Holds the ratings of 1 to 1,000 `stays` in a new burst, with a `reason`. It's all or nothing. Released and rejected ratings can be held too, which is how a wrong ruling is undone |
| | `GET /disputes` | A page of the open disputes in order of arrival, each with its `rating` |
| | `POST /hotels/:id/disputes/:stay/dismissal` | Closes a dispute as `dismissed`, and changes no rating. Otherwise the next ruling on its rating closes it, as `upheld` if that's rejected |
| The hotelier | `PUT /hotels/:id/disputes/:stay` | Disputes a rating that counts, with a `reason` of up to 500 characters. A rating can be disputed once, and a hotel can have 20 open disputes |
| The hotelier, and moderators | `GET /hotels/:id/ratings` | A page of the hotel's ratings of every status, newest first, dated from `from` through `to` if those are given. Only moderators get `guest` and `checked_out` |
| | `GET /hotels/:id/trend` | The scores every `step_days` (1) from `from` to `to`, in up to 366 points |
| | `GET /hotels/:id/breakdown` | Why the score for an `aspect` (`overall`) moved between `from` and `to` |

Dates are in UTC. A report's period defaults to the last 30 days, and runs from the end of `from` to the end
of `to`, or to now. Pages take a `limit` of up to 100, and the last page's `next` as their `cursor`.
An error is `{"error": CODE, "message": …}`. A stay or a rating that's sent again gets 200, and a
different one under the same id gets 409. A write that's repeated within a day under the same
`Idempotency-Key` isn't done again, and gets its first reply unless that had a hotelier's key. A
dispute ignores that header.

A name that a body doesn't take gets 400 `unknown_name`. So does one in the query of a hotel's ratings,
trend or breakdown, `GET /bursts` or `GET /disputes`, even with an empty value. Other routes ignore a
query's unknown names, since links add their own.

### A hotel's latest ratings

    "last_rated_on": "2027-01-05",
    "latest_ratings": [
      {"rated_on": "2027-01-05", "stars": {"cleanliness": 2, "service": 3, "location": 4}},
      {"rated_on": "2026-12-30", "stars": {"cleanliness": 5, "service": 4, "location": 3}}
    ]

- **`latest_ratings`** has the hotel's five newest ratings that count, or as many as it has, however
  old they are. The newest `rated_on` comes first, and those of one date go by stay id in character
  order. They name no guest or stay.
- **`last_rated_on`** is the date of the first of them, and is left out if there are none.

A held or rejected rating is in neither, and a released one is back under its original date.

## How scores are worked out

There's a score from 1.00 to 5.00 for cleanliness, service and location, and an overall one from the
mean of each rating's three.

- **Fading.** A rating's weight halves every 365 days from its `rated_on`.
- **A town's average** is the weighted mean of all its ratings. If they weigh less than 10 fresh
  ones, the rest is made up with ratings of 3.
- **A hotel's score** is the weighted mean of its ratings and 20 fresh ones at the town's average.

A trend shows the scores as they were displayed at the end of each day. So a rating that's posted late,
as in an import, is in no earlier day's point.

A breakdown applies its causes in order: `fading`, `new_ratings`, `held_ratings`, `released_ratings` and
`town_average`. Each gets the difference that it makes to the rounded score.

- **The first four** take in all that the hotel's own ratings did, both directly and through its town's
  average. For those, the town is the one that it was in at `from`, and the other hotels' ratings stay
  as they stood then, with that day's weights.
- **`town_average`** gets the rest: what other hotels' ratings did, including their fading, and any
  change of town.
- **If a rating is released and then held again** within the period, those two cancel, in the counts
  too. A hold of a rejected rating shows nowhere.

## How bursts are found

Each new rating sets off a search of every 7 days that include its date, and then one of every 28. A run
of ratings that both catch is one burst.

- **The usual scores** leave out the hotel's ratings of the 7 or 28 days up to that date. **The usual
  number** is a twelfth or a third of those that count from the 12 weeks before.
- **A rating leans** high or low if it's at least half a star from the usual overall score, or else a
  star and a half in one aspect.
- **A burst** is any such 7 or 28 days in which the hotel has at least twice its usual number of ratings,
  of which at least five, and at least the usual number, lean the same way. Only the ratings that lean
  that way are held, and screening never holds a released one.
- **The doubled pace** takes in every rating that counts, including released ones. One that's held or
  rejected adds to it only for a burst that leans its own way, judged against the usual scores of the
  search that's being made. For any other, it's as if it had never come. All of a new rating's searches
  go by what was held or rejected just before it arrived, so it always adds to the pace itself, and can
  complete a high burst and a low one at once.

The numbers for fading, the pull and bursts are a judgment, and haven't been tuned on real ratings.

## What can still be planted

No rule can tell every planted rating from an honest one. These aren't held, unless a moderator
holds them by hand:

- **Four in every 28 days** that lean one way, at any hotel. That's 52 a year.
- **More at a busier hotel,** while they're fewer than its usual number or don't double its pace. At
  one that usually gets six in 28 days, that's five beside its six honest ones, or eleven if it gets
  no others, at up to four a week.
- **Any number that don't lean.** At a hotel that scores over 4.50, even five stars throughout may not.

Only the weight of the other ratings and the town's pull resist those, so they do move a hotel with
few ratings, most of all if its town has few too. Here an inn has had a four-star rating each month
for two years, and has the only ratings in its town. A new hotel is in a town that has none.

| Planted, four every 28 days | The inn and its town, with one star | The new hotel, with five stars | Its unrated neighbour |
|-|-|-|-|
| None | 4.00 | 3.00 | 3.00 |
| 4 in a day | 3.27 | 4.00 | 3.80 |
| 8 in 29 days | 2.85 | 4.68 | 4.56 |
| 12 in 57 days | 2.57 | 5.00 | 5.00 |

Planted ratings that count also become part of what's usual, so someone patient can raise these
limits. After 16 extra four-star ratings, the inn's usual number is above six. A dozen one-star ones
at four a week, five weeks later, then aren't held, and take it to 3.09.

A dozen in one day can get through too:

- **If they're dated far apart.** Only `rated_on` is screened, and not when a rating arrives. A dozen
  one-star ratings that are posted together, with four each dated 56, 28 and 0 days ago, take the inn to
  2.57 at once.
- **If a moderator releases some.** Each release makes room for four more. Say the inn gets four one-star
  ratings that are held by hand and released, and then four more that are too. A third four aren't held,
  and it falls to 2.53.
- **If most don't lean.** Four one-star ratings and eight of 3, 4 and 4 take the inn to 3.40.
- **If they're spread over a town,** since each hotel is screened alone. Four one-star ratings at each
  of three neighbours take the inn to 3.09, and five-star ones take a new town's hotels to 5.00.

## When honest ratings are held

Screening can hold honest ratings, and they stay out until a moderator releases them.

- **A hold with no ruling feeds itself,** since held ratings never become part of what's usual. Say a bad
  new hotel beside the inn gets two one-star ratings a week for six months. All 52 are held in one burst,
  and it shows no ratings and 4.00. Once they're released, it shows 1.21.
- **A seasonal hotel's honest ratings are held each time it reopens.** After 12 weeks with no ratings its
  usual number is 0, so five that lean one way are a burst.

Planted ratings can also get honest ones held:

- **Those that lean their own way.** If the inn has four honest one-star ratings in 28 days, a planted
  fifth has them all held, and lifts it from 3.27 to 4.00.
- **Those that lean the other way, but only while the planted ones count.** A burst's first ratings
  add to the pace for both leans until they're held, and so does each later one as it arrives. Say the
  inn usually gets six in 28 days, and has had six honest five-star ones. Six one-star ones that are
  spread over that time have all twelve held, and take it from 4.18 to 4.00.

## What's proved, and what's only tested

A proof covers every input, and a test covers only those that it tries. `stet prove` checks the proofs,
and with `--list-claims` says exactly what they claim. `stet test --scripts` runs the tests.

### The three promises

SPEC.md makes three promises, and each is proved.

1. **Each completed stay contributes at most one rating.** A rating is stored under its stay's id, and
   needs a stay at its hotel that ended by its date. It's never replaced, redated or removed, and its
   stay is never changed or removed.
2. **Held ratings affect neither the hotel's score nor the town's average, and releasing them restores
   their original dates.** The scores that the public is shown are what the formulas above give for just
   the ratings that count, each under its original date. Both public pages answer as if held and rejected
   ratings weren't stored. How long they take isn't covered, and anyone who keeps watching can still see
   a rating count and then go.
3. **The listed causes of a score's change add up to the displayed change.** A breakdown's `before` and
   `after`, like a trend's points, are what was displayed at the end of those days, unless the clock was
   set back past a midnight. How the change is shared among the causes is only tested.

### The rest

| Subject | What's proved | What's only tested |
|-|-|-|
| Stored data | No stay or rating is saved with a future date. Every rating is in its hotel's town, and a rated hotel keeps its town. | An unrated stay can be removed. |
| A date's limit | The count for a hotel's 1,000 ratings of one date has all but the rejected ones. | The limit refuses a new rating, and never a hold or a ruling. |
| Scores | Five stars never lower a score, and one star never raises it. A dozen ratings move a hotel with the weight of 300 fresh ones by 0.15 at most. Both leave out what ratings do to the town's average, and any others that they get held. | A weight halves every 365 days. |
| Latest ratings | `latest_ratings` and `last_rated_on` are as described above. | Every caller gets the same reply. |
| Breakdowns | A cause gets 0.00 if nothing was found for it. `town_average` does if the hotel's town, and the other hotels' faded totals there, are the same at both ends. | The right holds and releases are found, canceled and counted. A hotel with no rated neighbour meets that condition on totals. |
| Screening | It holds just the ratings that the rule above picks. So a dozen that lean one way and are dated within 7 or 28 days are held, if the hotel's usual number for that time is then up to six. It takes five to hold any, though held and rejected ones can be among those. They never help to hold a rating unless they lean its way in one of the searches. | A held rating joins the right burst, and a moderator is shown the right figures. |
| Rulings and holds by hand | A ruling on an open burst, or a hold at a listed hotel, is accepted just when its stays and any `size` are right. It gives its ratings the status that was asked for, and changes no others. A ruling and the statuses that it gave are kept for good. | A ruled burst is shown with those statuses. |
| Disputes | A new dispute is accepted just when its rating counts at that hotel and fewer than 20 are open there, and it changes no other table. It's closed at most once. A ruling closes just its own ratings' open disputes, with the right outcome. | A dispute is saved and queued in order, a repeat saves nothing, and a dismissal closes it. |
| Who sees what | A key signs in only its own hotelier, and staff need a token from their own list. Only moderators and its own hotelier read a hotel's reports and list of ratings, and that list shows guests only to moderators. No other route works out past scores. | Only moderators read bursts and the queue of disputes. A key ends when it's replaced or revoked. |

Some rules are checked on every call instead, and a request that would break one fails:

- Only the booking system posts or removes anything about a stay or a hotel. Only a hotel's hotelier opens
  its disputes, and a hotelier changes no rating or burst.
- Only a moderator ends a hold, holds a rating that has had a ruling, or closes a dispute.
- Every held rating is in an open burst, and one that was opened by hand never grows.
- Screening sees each nearby rating just once, no rating comes twice among the latest, and a list of
  ratings has only its own hotel's.

Everything else is only tested. That includes reading a request and the clock, so it isn't proved that a
valid rating is accepted, or that a route uses the stars, date, verdict or period that was sent. It also
includes writing a reply as JSON, choosing an error, and which items are on a page. The proofs start from
an empty store, so nothing rechecks data that an earlier build saved. They trust the library's store and
sign-in, and don't rule out a panic, which fails its request.

The tests compare scores, latest ratings, holds, trends and breakdowns with a plain model over random
histories. They try ratings, holds and rulings under races, crashes and disk faults. test/run.stet runs the
built server at its limits, and slow/largest_hold.stet, which is run by hand, makes the largest hold.

## Sizes and times

All data is kept in memory, and saved to the disk. These figures are from a machine with four cores.

- **A million ratings,** over ten years at 100 hotels in one town, take 165 to 200 MB, and a restart
  takes 2.5 s. The town's page of 100 hotels takes about 20 ms.
- **At a hotel with 100,000 of those,** its scores or a page of 100 ratings take under 1 ms, a breakdown
  about 1 ms, and the longest trend 8 ms. Holding 1,000 by hand takes 25 ms, and ruling on them 15 ms. A
  breakdown visits each release in its period that was undone, and takes 60 ms with 100,000 of them.
- **A stay and its rating** take under 1 ms at a hotel that usually gets 1,000 ratings a day. While a busy
  hotel is new, or has doubled its pace, the time grows with how varied the stars are. With all 125 mixes
  every day it's 6 ms, or 12 ms for a rating that's dated four weeks back.
- **The largest hold,** of 55,000 ratings at once, takes about 1.5 s, and other writes wait for it. With
  the longest ids, it needs more than `STET_MEMORY=256M`. There the rating that completes it gets 500, and
  the others go on counting. At 512M they're all held.
