# Notes

README.md explains the words that are used here, such as "counts", "burst", "lean" and "search".

## Rules that must always hold
1. A completed stay contributes at most one rating, and there's no rating without one. A guest can't
   correct a rating, and a rejected one still uses up its stay. A rated stay is never changed or
   removed, even if a removal and a rating arrive together.
2. A held or rejected rating affects neither its hotel's score nor its town's average, and no public
   reply shows that it's there, even among a hotel's latest ratings.
3. From the day of its release, a rating counts under its original date, as if it had never been held.
   However often it's held and released, it counts at most once.
4. The listed causes of a score's change add up to the displayed change. `town_average` is 0.00 if the
   hotel kept its town, and no other hotel there had a rating that counted at either end of the period.
5. A dozen ratings that lean one way are held, if they're dated within a week or within 28 days at a
   hotel that usually gets up to six in that time. README.md lists what can still swing a score.
6. A rating that's already held or rejected never helps to get a rating held that leans the other way.
   Both leans are those of the search that's being made, whichever burst it was held in.
7. Only a moderator ends a hold, only once, and only for ratings that they were shown. Only a
   moderator holds a released or rejected rating.
8. A burst that's opened by hand never grows. A ruled burst keeps its size, its ruling, and its
   ratings with the statuses that it gave them.
9. A rating is in its hotel's town, so a hotel can change its town only until it has a rating.
10. Reports show past scores as they were displayed at the end of each day, whatever has been held or
    released since. The exceptions are a clock that ran ahead and was corrected, and a change of town
    that was saved by a build that didn't keep former towns.
11. Only the booking system posts stays and ratings, or removes a stay.
12. A hotelier is never shown a guest's id, or anything of another hotel's reports, ratings, stays or
    disputes beyond what the public is shown.
13. Nothing that hoteliers send changes a score, a rating's status or a public reply. However many
    requests they send, the server keeps nothing for them but their disputes.
14. A rating is disputed at most once, by its own hotelier, and a closed dispute never changes. So once
    a wrong ruling is undone, a dispute can stay `upheld` though its rating counts, or `dismissed`
    though it's rejected.
15. A hotel's latest ratings are its own, with the dates and stars that their guests gave, and they
    name no guest or stay. Every caller is shown the same ones.

## Other rules that a user would notice

### Hotels, stays and ratings
- Ids have 1 to 64 letters, digits, hyphens or underscores. A town is such an id in lower case, so
  two towns with one name need different ids. A hotel's name has up to 200 characters.
- A hotel with no ratings shows its town's average, with `ratings` of 0. A rating that has faded to no
  weight is still in its hotel's `ratings`.
- Nothing is ever deleted but a key or an unrated stay, so a closed hotel stays on its town's page.
- Nothing remembers a removed stay, so a late retry of its `PUT` adds it again. One under its first
  `Idempotency-Key` gets its first 201 instead, and adds nothing. So a corrected stay needs a new key.
- A stay is refused until its check-out date, and a rating's date has to be from then to today.
- The booking system is trusted with who rates, and how late. Its id is what makes a stay distinct, so
  one guest can rate any number of stays, and a stay from years ago can get a rating of full weight today.
- A new rating gets 409 `over_quota` if its hotel has 1,000 of that date, counting held ones but not
  rejected ones. That never refuses a hold or a ruling, so undoing a rejection can take a date past it.

### Screening
- Only a new rating sets off a search. A hold by hand or a ruling doesn't, so saved ratings aren't
  screened again until one arrives with a date near theirs.
- A search goes by each rating's present status, whether screening or a moderator gave it. Held and
  rejected ratings are still among the five or more that lean their way. Released ones add only to
  the pace.
- A new hotel has no usual pace and is compared with its town, or with 3.00 if that's new too. So
  the first months of an imported history are likely to be held. Import it oldest first.
- A burst that screening opened shows the usual scores and pace of the search that found it, which is
  the 7-day one if both did. The pace is always per week.
- Such a burst grows while its run goes on, for as long as it takes to get a ruling. Past 1,000
  ratings, the run goes on in a new burst.
- Two open bursts that a 28-day search links stay two, and a held rating never changes its burst.
  Further ratings join one of them, and no third is opened.

### Rulings, holds by hand and disputes
- A ruling gets 409 `burst_changed` if its `size` is out of date, and `already_ruled` if it's the second.
  Each stay in its `except` has to be in the burst.
- A hold by hand replies with the burst as a ruling does, without its ratings. It gets 400 if a stay is
  listed twice, and 404 at a hotel that doesn't exist. Each stay needs a rating there that isn't held.
- A dispute stays open while its rating is held, is still one of the hotel's 20, and can be dismissed.
- A repeated dispute gets 200 and the dispute as it is now, even if it's closed. Its reason has to be
  exactly the same.
- A ruled burst shows each of its ratings' disputes as it is now, even one that was opened later.

### Reports and lists
- Reports use the town that a hotel was in at the end of each day. For days before it was listed,
  they use the town of its first day.
- Past scores are worked out on demand, so a change to the fading or the pull would change past
  trends too.
- A rating that's held on arrival shows in a breakdown as both new and held.
- A release cancels in a breakdown only with the hold that follows it, so hold, release, hold, release
  shows as one hold and one release.
- A report or a list of ratings gets 400 `bad_period` if `from` is after `to`. Only the list's dates
  may be in the future.
- A query with an unknown name and a bad value gets `unknown_name`, for the first such name.

### Running the server
- The server won't start if a moderator and the booking system share a name or a token.
- Keeping the clock right is the operator's job. If it runs days ahead, what's saved keeps those
  dates. Until they come, those ratings have no weight, and a breakdown can show a change that wasn't
  displayed. They're in the hotel's count all the same, and first among its latest ratings.
- If the clock is set back past a change of town, a report can have a rated hotel in its former town.
  Its ratings aren't in that town's average, so a breakdown then counts only what they did directly.
