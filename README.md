# Hotel review scores

An HTTP service that turns guests' ratings into hotel scores. It fades older ratings, pulls thinly
reviewed hotels toward their town's average, and holds suspicious bursts for a moderator. Hoteliers
see their trend and why their score moved, and can dispute a rating. Moderators can hold any rating
by hand.

## Running it

    stet build
    export SITE=$(openssl rand -hex 16) MO=$(openssl rand -hex 16)
    BOOKING_TOKENS=site:$SITE MODERATOR_TOKENS=mo:$MO tmp/main &

Both settings are lists of `name:token`, separated by commas. It listens on `HOST` and `PORT`
(127.0.0.1:8080), and saves its data in the folder `DATA` (data). `HOSTS` lists the domain names
that it answers to.

    url=http://127.0.0.1:8080
    site() { curl -s -w '\n' -H "Authorization: Bearer $SITE" "$@"; }
    mo() { curl -s -w '\n' -H "Authorization: Bearer $MO" "$@"; }

    # Five top ratings in one day at a new hotel. The fifth has them all held.
    site -X PUT $url/hotels/ritz --json '{"name": "The Ritz", "town": "bath"}'
    for n in 1 2 3 4 5; do
      site -X PUT $url/stays/s$n --json '{"hotel": "ritz", "guest": "g'$n'", "checked_out": "2026-12-30"}'
      site -X PUT $url/stays/s$n/rating --json '{"stars": {"cleanliness": 5, "service": 5, "location": 5}}'
    done
    curl -s -w '\n' $url/hotels/ritz

    # A moderator releases all but one.
    burst=$(mo $url/bursts | cut -d '"' -f 6)
    mo $url/bursts/$burst
    mo $url/bursts/$burst/ruling --json '{"verdict": "release", "size": 5, "except": ["s5"]}'

    # The hotelier asks why the score moved.
    key=$(site -X POST $url/hotels/ritz/key | cut -d '"' -f 8)
    curl -s -w '\n' -H "Authorization: Bearer $key" $url/hotels/ritz/breakdown

### A dispute from start to end

    hotelier() { curl -s -w '\n' -H "Authorization: Bearer $key" "$@"; }

    # The hotelier looks through the ratings, and disputes one. It's `open`, and s1 goes on counting.
    hotelier $url/hotels/ritz/ratings
    hotelier -X PUT $url/hotels/ritz/disputes/s1 --json '{"reason": "This guest never arrived."}'

    # A moderator finds it in the queue, and holds the rating by hand. The hotel goes from 4 ratings
    # to 3. To turn the dispute down instead: mo -X POST $url/hotels/ritz/disputes/s1/dismissal
    mo $url/disputes
    burst=$(mo $url/hotels/ritz/holds --json '{"stays": ["s1"], "reason": "A no-show."}' | cut -d '"' -f 4)
    curl -s -w '\n' $url/hotels/ritz

    # The ruling closes the dispute. The hotelier sees that s1 is `rejected`, and the dispute `upheld`.
    mo $url/bursts/$burst/ruling --json '{"verdict": "reject", "size": 1}'
    hotelier "$url/hotels/ritz/ratings?limit=1"

## Routes

| Who | Route | What it does |
|-|-|-|
| Anyone | `GET /hotels/:id` | The hotel's scores, its count of ratings, its town's average, `latest_ratings` and `last_rated_on` |
| | `GET /towns/:town` | The town's average, and a page of its hotels, with `last_rated_on` but no `latest_ratings` |
| | `GET /healthz` | Whether the server is ready |
| The booking system | `PUT /hotels/:id` | Adds or renames a hotel: `name`, `town` |
| | `PUT /stays/:id` | Adds a completed stay: `hotel`, `guest`, `checked_out` |
| | `DELETE /stays/:id` | Removes a stay that has no rating, and frees its id. One with a rating of any status gets 409 `already_rated` |
| | `PUT /stays/:id/rating` | Adds its rating: `stars`, each 1 to 5, and `rated_on`, which defaults to today |
| | `POST /hotels/:id/key` | Issues the hotelier's key, which is shown once and replaces the last |
| | `DELETE /hotels/:id/key` | Revokes it |
| Moderators | `GET /bursts` | A page of the open bursts, oldest first, or with `status=ruled` of the others |
| | `GET /bursts/:id` | A burst with its ratings, their disputes, and the statuses that it gave them. One that was opened by hand has `reason` and `opened_by`, in place of a lean and usual figures |
| | `POST /bursts/:id/ruling` | `verdict` is `release` or `reject`, and `size` is the burst's size as it was read. The stays in `except` get the other verdict |
| | `POST /hotels/:id/holds` | Holds the ratings of 1 to 1,000 `stays` in a new burst, with a `reason`. It's all or nothing. Released and rejected ratings can be held too, which is how a wrong ruling is undone |
| | `GET /disputes` | A page of the open disputes in order of arrival, each with its `rating` |
| | `POST /hotels/:id/disputes/:stay/dismissal` | Closes a dispute as `dismissed`, and changes no rating. Otherwise the next ruling on its rating closes it, as `upheld` if that's rejected |
| The hotelier | `PUT /hotels/:id/disputes/:stay` | Disputes a rating that counts, with a `reason` of up to 500 characters. A rating can be disputed once, and a hotel can have 20 open disputes |
| The hotelier, and moderators | `GET /hotels/:id/ratings` | A page of the hotel's ratings of every status, newest first, dated from `from` through `to` if those are given. Only moderators get `guest` and `checked_out` |
| | `GET /hotels/:id/trend` | The scores every `step_days` (1) from `from` to `to`, in up to 366 points |
| | `GET /hotels/:id/breakdown` | Why the score for an `aspect` (`overall`) moved between `from` and `to` |

Dates are in UTC. A report's period defaults to the last 30 days, and runs from the end of `from` to the end
of `to`, or to now. Pages take a `limit` of up to 100, and the last page's `next` as their `cursor`.
An error is `{"error": CODE, "message": …}`. A stay or a rating that's sent again gets 200, and a
different one under the same id gets 409. A write that's repeated within a day under the same
`Idempotency-Key` isn't done again, and gets its first reply unless that had a hotelier's key. A
dispute ignores that header.

A name that a body doesn't take gets 400 `unknown_name`. So does one in the query of a hotel's ratings,
trend or breakdown, `GET /bursts` or `GET /disputes`, even with an empty value. Other routes ignore a
query's unknown names, since links add their own.

### A hotel's latest ratings

    "last_rated_on": "2027-01-05",
    "latest_ratings": [
      {"rated_on": "2027-01-05", "stars": {"cleanliness": 2, "service": 3, "location": 4}},
      {"rated_on": "2026-12-30", "stars": {"cleanliness": 5, "service": 4, "location": 3}}
    ]

- **`latest_ratings`** has the hotel's five newest ratings that count, or as many as it has, however
  old they are. The newest `rated_on` comes first, and those of one date go by stay id in character
  order. They name no guest or stay.
- **`last_rated_on`** is the date of the first of them, and is left out if there are none.

A held or rejected rating is in neither, and a released one is back under its original date.

## How scores are worked out

There's a score from 1.00 to 5.00 for cleanliness, service and location, and an overall one from the
mean of each rating's three.

- **Fading.** A rating's weight halves every 365 days from its `rated_on`.
- **A town's average** is the weighted mean of all its ratings. If they weigh less than 10 fresh
  ones, the rest is made up with ratings of 3.
- **A hotel's score** is the weighted mean of its ratings and 20 fresh ones at the town's average.
- **A rating leans** high or low if it's half a star from the hotel's usual overall score, or else a
  star and a half in one aspect.
- **A burst** is any 7 days, or any 28, in which a hotel has at least twice its usual number of
  ratings, of which at least five, and at least the usual number, lean the same way. The usual score
  leaves out the hotel's ratings of the latest 7 or 28 days, and the usual number is a twelfth or a
  third of those that count from the 12 weeks before. Only the ratings that lean that way are held.
  The seven-day test comes first, and a run that both catch is one burst.
- **The doubled pace** takes in every rating that counts, including released ones. One that's held or
  rejected adds to it only for a burst that leans its own way, judged against the usual scores of the
  test that's being made. For any other, it's as if it had never come. All of a new rating's tests go
  by what was held or rejected just before it arrived, so it always adds to the pace itself, and can
  complete a high burst and a low one at once.
- **A breakdown** applies its causes in order: `fading`, `new_ratings`, `held_ratings`,
  `released_ratings` and `town_average`. Each gets the difference that it makes to the rounded score.
  The first four take in all that the hotel's own ratings did, both directly and through its town's
  average. For those, the town is the one that it was in at `from`, and the other hotels' ratings stay
  as they stood then, with that day's weights. `town_average` gets the rest: what other hotels' ratings
  did, including their fading, and any change of town.
  If a rating is released and then held again within the period, those two cancel, in the counts too.
  A hold of a rejected rating shows nowhere.

## What can still be planted

No rule can tell every planted rating from an honest one. These aren't held, unless a moderator
holds them by hand:

- **Four in every 28 days** that lean one way, at any hotel. That's 52 a year.
- **More at a busier hotel,** while they're fewer than its usual number or don't double its pace. At
  one that usually gets six in 28 days, that's five beside its six honest ones, or eleven if it gets
  no others, at up to four a week.
- **Any number that don't lean.**

Only the weight of the other ratings and the town's pull resist those, so they do move a hotel with
few ratings, most of all if its town has few too. Here an inn has had a four-star rating each month
for two years, and has the only ratings in its town. A new hotel is in a town that has none.

| Planted, four every 28 days | The inn and its town, with one star | The new hotel, with five stars | Its unrated neighbour |
|-|-|-|-|
| None | 4.00 | 3.00 | 3.00 |
| 4 in a day | 3.27 | 4.00 | 3.80 |
| 8 in 29 days | 2.85 | 4.68 | 4.56 |
| 12 in 57 days | 2.57 | 5.00 | 5.00 |

Planted ratings that count also become part of what's usual, so someone patient can raise these
limits. After 16 extra four-star ratings, the inn's usual number is above six. A dozen one-star ones
at four a week, five weeks later, then aren't held, and take it to 3.09.

A dozen in one day can get through too:

- **If most don't lean.** Four one-star ratings and eight of 3, 4 and 4 take the inn to 3.40.
- **If they're spread over a town,** since each hotel is screened alone. Four one-star ratings at each
  of three neighbours take the inn to 3.09, and five-star ones take a new town's hotels to 5.00.

Planted ratings can also get honest ones held, until a moderator releases them:

- **Those that lean their own way.** If the inn has four honest one-star ratings in 28 days, a planted
  fifth has them all held, and lifts it from 3.27 to 4.00.
- **Those that lean the other way, but only while the planted ones count.** A burst's first ratings
  add to the pace for both leans until they're held, and so does each later one as it arrives. Say the
  inn usually gets six in 28 days, and has had six honest five-star ones. Six one-star ones that are
  spread over that time have all twelve held, and take it from 4.18 to 4.00.

## What's proved, and what isn't

`stet prove --list-claims` lists the claims. All the rules below share these limits:

- **Reading a request is only tested.** So it isn't proved that a valid stay or rating is accepted, or
  that it's saved with the stars and date that were sent. Nor is it proved that a route uses the
  verdict or period that was asked for, or takes the right day from the clock.
- **Writing a reply as JSON is only tested,** including that it has no other fields.
- The proofs start from an empty store, so nothing rechecks data that an earlier build saved.
- They trust the library's store and sign-in, and don't rule out a panic, which fails its request.
  So does breaking a rule that's "checked on every call".

**Proved of the stored data, after every route**
- No rating is replaced, redated or removed, or saved without a stay at its hotel that ended by its
  date. A stay has at most one, since ratings are stored under their stays' ids. No stay or rating
  is saved with a date in the future.
- No stay is changed, and none that has a rating is removed. That an unrated one can be is only tested.
- Every rating is in its hotel's town, and a rated hotel keeps its town.
- The totals behind each hotel's score and each town's average have just the ratings that count, under
  their original dates. A held or rejected one adds nothing, and a released one adds what it did before.
- No change alters an earlier day's totals, or the town that a hotel was in then.
- A burst's ruling is never changed. When one of its ratings is held again, the status that it gave
  that rating is kept, and never changed or removed. Showing the burst from those is only tested.
- A new dispute is of a rating that counts at its hotel. It's never removed, and changes only by
  being closed, once.

**Proved of scores and reports**
- The count, the scores and the town's average that the public is shown are those that the formulas
  above give for the ratings that count, to the nearest hundredth. That the table of weights halves
  every 365 days is only tested, and so is which of a town's hotels are on a page.
- A trend's points, and a breakdown's `before` and `after`, are what was displayed at the end of
  those days, for every aspect, unless the clock was set back past a midnight. So a rating that's
  posted late, as in an import, is in no earlier day's point.
- A breakdown's causes add up to its change, which is `after` minus `before`. A cause gets 0 if nothing
  was found for it. Finding what happened in the period, and how much each cause gets, are only
  tested. So are the counts of new, held and released ratings, and which releases and holds cancel.
- `town_average` is 0.00 if the hotel is in the same town at both ends of the period, and that town's
  faded totals, less the hotel's own, are the same at both. That this is so whenever it has no rated
  neighbour is only tested.
- Five stars never lower a score, one star never raises it, and a dozen ratings move a hotel with the
  weight of 300 fresh ones by 0.15 at most. This leaves out what they do to the town's average, and
  any other ratings that they get held.

**Proved of the latest ratings**
- `latest_ratings` has the dates and stars of the hotel's own five newest ratings that count, or all
  if it has fewer, in the order above. That no rating comes twice is checked on every call.
- On both routes, `last_rated_on` is the date of the hotel's newest rating that counts, and is missing
  just when none does. A town's page has no `latest_ratings`.
- That every caller gets the same reply is only tested.

**Proved of bursts**
- Each new rating sets off the tests above, for every 7 and 28 days that include its date. They hold
  the ratings that lean a burst's way, and change no other. Released ratings are never among those
  that lean. That the tests see each nearby rating just once is checked on every call.
- So a dozen that lean one way and are dated within a week are held, at a hotel that usually gets up
  to six a week. So are a dozen within 28 days, at one that usually gets up to six in that time.
  What's usual is judged as of the new rating's date. A dozen that arrive together but are dated
  further apart aren't covered.
- One star throughout leans low at a usual score of 1.50 or more, and five stars lean high at up to
  4.50. Beyond those scores, they may not lean, and then no number of them is held.
- A test holds a rating only if at least five lean its way. Those can include held and rejected
  ones, so a rating can be held alone.
- Held and rejected ratings make no difference to whether another is held, unless they lean its way
  in the seven-day test or the 28-day one.
- A ruling on an open burst is accepted just when its `size` is right and each stay in `except` is in
  the burst. Each of the burst's ratings then gets its verdict, and no other rating changes.
- The count for a hotel's limit of 1,000 ratings of one date has all but the rejected ones. Refusing
  a rating at that limit, and never a hold or a ruling, is only tested.
- Which burst a held rating joins, and what a moderator is shown of it, are only tested.

**Proved of disputes and holds by hand**
- Opening a dispute changes nothing else in the service's tables. A rating's first dispute is accepted
  just when the rating counts at that hotel, and the hotel has fewer than 20 open. A repeat is accepted
  just when it has the same reason. That an accepted dispute is saved, and reaches the queue, is only
  tested. So is that a repeat saves nothing, and that no idempotency key is kept for a hotelier.
- A ruling closes the open disputes of its ratings, as `upheld` for those that it rejects and
  `dismissed` for the others, and changes no other dispute.
- At a hotel that exists, a hold by hand is accepted just when each stay has a rating there that isn't
  held. Those ratings are then held in its burst, and no other changes. If it's refused, none does.
- Which error a refusal gets, dismissals and the queue's order are only tested.

**Proved of who sees what**
- Only moderators and a hotel's own hotelier can read its trend, its breakdown and its list of ratings.
  No other route works out its past scores. Only its hotelier can dispute its ratings.
- That list shows `guest` and `checked_out` only to moderators. Each item is a stored rating, with no
  dispute but its own. That it's this hotel's is checked on every call. Which ratings are on a page,
  and their order, are only tested.
- Bursts and the queue of disputes show guests too. That only moderators can read them is only tested.
- A key signs in only its own hotel's hotelier. Moderators and the booking system each need a token
  from their own list. Replacing and revoking a key are only tested.
- `GET /hotels/:id` and `GET /towns/:town` answer as if held and rejected ratings weren't stored. How
  long they take isn't covered. Anyone who keeps watching can still see ratings count and then go,
  from the score and from the latest ratings.

**Checked at every change:** only the booking system posts or removes, and only a hotel's hotelier
opens its disputes. A hotelier changes no rating or burst. Only a moderator ends a hold, holds a
rating that has had a ruling, or closes a dispute. Every held rating is in an open burst, and one that
was opened by hand never grows.

**Only tested:** everything else. Scores, latest ratings, holds, trends and each cause of a breakdown
are compared with a plain model over random histories, for past periods too. Ratings, holds by hand
and rulings are tried under races, crashes and disk faults, and test/run.stet runs the built server at
its limits. The largest hold is in slow/largest_hold.stet, which is run by hand.

All data is kept in memory. With a million ratings over ten years in one town, the server took about
160 MB, a hotel's score under 10 ms, and the slowest read 60 ms. That was before ratings could be
listed or shown as latest, which each take about 40 bytes more for a rating with a short stay id.

At a hotel with 100,000 ratings, a page of 100 took under 1 ms, and holding 1,000 by hand 40 ms. A
breakdown visits each release in its period that was undone, and took 95 ms with 100,000 of them.
The hotel's scores and latest ratings took 0.3 ms, even with all but its oldest rating held, and its
town's page of 100 hotels 1 ms.

At a hotel that gets 1,000 ratings every day, a stay and its rating took 1 to 3 ms. While such a
hotel is new, or has doubled its pace, the time grows with how varied the stars are. With all 125
mixes every day it was 20 ms, or 30 for a rating dated four weeks back. The largest hold, of 55,000
ratings at once, took 1.6 s, and other writes wait for it.
