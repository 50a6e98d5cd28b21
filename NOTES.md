# Notes

## Open questions
The spec is a brief, so these were decided here. Each is the owner's to overrule.

1. **Does a hold or a release rewrite the past?** No. A trend shows what was displayed at the end of
   each day, so a rating that was counted on Monday and held on Tuesday is still in Monday's point.
   A released rating has the weight of its original date, from the day of its release on.
2. **How strong are the fading, the pull and the test for a burst?** The spec gives no numbers. Those
   in README.md are a judgment, and haven't been tuned on real reviews. Past scores are worked out
   on demand, so changing the fading or the pull would change past trends too.
3. **Must a burst depart in both pace and scores?** Yes. A rush of ordinary ratings isn't held, and
   nor is a trickle of up to four extreme ones in 28 days. README.md says how far that moves a score.
4. **What is the average of a town with hardly any ratings?** It's made up with neutral ratings, or
   a town's only hotel would be pulled toward itself.
5. **Can a guest correct a rating?** No, it's final.
6. **Are held and rejected ratings among a hotel's latest?** No. The ticket asks for the five newest
   and names no status, but rule 2 outranks it. So `latest_ratings` and `last_rated_on` go by the
   ratings that count, and an older one takes the place of one that's held.

## Rules that must always hold
1. A completed stay contributes at most one rating, and there's no rating without one. A rated stay is
   never changed or removed, even if a removal and a rating arrive together.
2. A held or rejected rating affects neither its hotel's score nor its town's average, and no public
   reply shows that it's there.
3. A released rating counts from its original date, as if it had never been held. However often a
   rating is held and released, it counts at most once, and reports of past days stay as they were.
4. The listed causes of a score's change add up to the displayed change. `town_average` is 0.00 if the
   hotel kept its town, and no other hotel there had a rating that counted at either end of the period.
5. A dozen ratings that lean one way are held, if they're dated within a week or within 28 days at a
   hotel that usually gets up to six in that time. README.md lists what can still swing a score.
6. Only a moderator ends a hold, only once, and only for ratings that they were shown. A ruled burst
   keeps its size, its ruling, and its ratings with the statuses that it gave them.
7. Only the booking system posts stays and ratings, or removes a stay. A hotelier is never shown a
   guest's id, or anything of another hotel's reports, ratings, stays or disputes beyond what the
   public is shown.
8. A rating is in its hotel's town, and reports show past scores as they were displayed, unless the
   clock ran ahead and was corrected, or the town was changed before former towns were kept.
9. A rating that's already held or rejected never helps to get a rating held that leans the other way.
   Both leans are those of the test that's being made, whichever burst it was held in.
10. Nothing that a hotelier sends changes a score, a rating's status or a public reply.
11. A rating is disputed at most once, by its own hotelier, and a closed dispute never changes.
12. Only a moderator holds a released or rejected rating, and a burst that's opened by hand never grows.
13. A hotel's latest ratings are its own, with the dates and stars that their guests gave, and they
    name no guest or stay. Every caller is shown the same ones.
14. However many requests hoteliers send, the server keeps nothing for them but their disputes.

## Other rules that a user would notice
- Ids have 1 to 64 letters, digits, hyphens or underscores. A town is such an id in lower case, so
  two towns with one name need different ids. A hotel's name has up to 200 characters.
- A hotel can change its town only until it has a rating. Nothing is ever deleted but a key or an
  unrated stay.
- Reports use the town that a hotel was in at the end of each day. For days before it was listed,
  they use the town of its first day.
- If the clock is set back past a change of town, a report can have a rated hotel in its former town.
  Its ratings aren't in that town's average, so a breakdown then counts only what they did directly.
- The booking system's id is what makes a stay distinct, so two bookings by one guest are two stays.
- Nothing remembers a removed stay, so a late retry of its `PUT` adds it again. One under its first
  `Idempotency-Key` gets its first 201 instead, and adds nothing. So a corrected stay needs a new key.
- A stay is refused until its check-out date, and a rating's date has to be from then to today.
- "Today" is UTC's, and the booking system sends its dates in UTC.
- The booking system is trusted with who rates, and how late. Nothing limits one guest's ratings, and
  a stay from years ago can get a rating of full weight today.
- Keeping the clock right is the operator's job. If it runs days ahead, what's saved keeps those
  dates. Until they come, those ratings have no weight, and a breakdown can show a change that wasn't
  displayed. They're in the hotel's count all the same, and first among its latest ratings.
- A new rating gets 409 `over_quota` if its hotel has 1,000 of that date, counting held ones but not
  rejected ones. That never refuses a hold or a ruling, so undoing a rejection can take a date past it.
- A hotel with no ratings shows its town's average, with `ratings` of 0.
- A new hotel has no usual pace and is compared with its town, or with 3.00 if that's new too. So
  the first months of an imported history are likely to be held. Import it oldest first.
- A burst's first ratings count until the one that completes it arrives, and are then taken out.
- A rating that's held on arrival shows in a breakdown as both new and held.
- Held and rejected ratings are still among the five or more that lean, for a burst that leans their
  way. Released ones add only to the pace, and no test holds them again. Tests go by a rating's
  present status, whether a test or a moderator gave it.
- Only a new rating sets off the tests, for the periods that include its date. Saved ratings aren't
  screened again until then.
- A burst that a test opened shows that test's usual scores and pace, which are the seven-day one's
  if both did. The pace is always per week.
- A burst waits for as long as it takes to get a ruling. One that a test opened grows while its run
  goes on. Past 1,000 ratings, the run goes on in a new burst.
- Two open bursts that the 28-day test links stay two, and a held rating never changes its burst.
  Further ratings join one of them, and no third is opened.
- A ruling gets 409 `burst_changed` if its `size` is out of date, and `already_ruled` if it's the second.
- A rejected rating still uses up its stay.
- A list of ratings gets 400 `bad_period` if `from` is after `to`, but its dates may be in the future.
- A query with an unknown name and a bad value gets `unknown_name`, for the first such name.
- A hold by hand at a hotel that doesn't exist gets 404.
- A hold by hand replies with the burst as a ruling does, without its ratings. A stay that's listed
  twice gets 400.
- A release cancels in a breakdown only with the hold that follows it, and only if both are in the
  period. So hold, release, hold, release shows as one hold and one release.
- A dispute stays open while its rating is held, still counts toward the hotel's 20, and can be
  dismissed. A released rating can be disputed.
- A rating is never disputed twice, even after a wrong ruling. So a dispute can stay `upheld` though
  its rating counts again, or `dismissed` though it's rejected.
- A repeated dispute gets 200 and the dispute as it is now, even if it's closed, under any
  `Idempotency-Key` or none. Its reason has to be exactly the same.
- A ruled burst shows each of its ratings' disputes as it is now, even one that was opened later.
- The server won't start if a moderator and the booking system share a name or a token.
