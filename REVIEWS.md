# Reviews

## 2027-01-07, at 71b5e92

**No bug was found.**

### What was tried
- **A separate model,** written for this review, against 24 random histories of some months each in
  scenes. They had 3,678 ratings, with holds, rulings, disputes, changes of town and power losses.
  Every score, status, list, trend point and cause of a breakdown agreed.
- **Input,** on the built server: dates from the year 0 to 9999, odd text and JSON, garbled cursors
  and other hotels', repeated idempotency keys, and each private route as each kind of caller.
- **Races** for one stay, the 20 disputes, overlapping holds, one ruling and a hotel's key.
- **Storage:** five kills while busy lost no accepted rating. A journal that was cut short or missing
  was refused, and so was a second server. A linked folder and the first release's data both opened.
- **Size:** 199,000 ratings at 100 hotels in one town, with 100,000 at one. Reads took under 20 ms,
  a hold or a ruling of 1,000 under 80 ms, and a restart 1 s.
- README.md's examples, as written.

### For the owner to decide
Each of these follows README.md or NOTES.md, but could hurt a user. All were run, and the worst come
first. The inn is README.md's, which scores 4.00 and has the only ratings in its town.

1. **A dozen planted ratings still swing a thinly reviewed hotel in one day,** which SPEC.md says
   they mustn't. Nothing was held in any of these:
   - Twelve one-star ratings that are posted together, with four each dated today, 28 days ago and 56
     days ago, take the inn to **2.57**. Only `rated_on` is screened, and not when they arrive. This
     matters if a guest can choose the date, or ratings are posted in batches. README.md gives this
     score only for a wait of 57 days.
   - Four one-star ratings at each of three neighbours take it to 3.09.
   - Four one-star ratings and eight of 3, 4, 4 take it to 3.40. The four alone take it to 3.27, and
     fill four of its five `latest_ratings`.
   - Four each of 1, 1, 1 and 1, 5, 5 and 2, 3, 4 take a new hotel's cleanliness from 3.00 to 1.33.
     The second four lean high, so the eight with one star for cleanliness aren't a burst.
2. **A hotel above 4.50 can plant any number of five-star ratings,** unless one aspect is at 3.50 or
   less. At 4.60, a dozen in a day gave 4.80 and a hundred gave 4.96, with none held. So can anyone
   whose ratings are mild: a hundred of 3, 4, 4 in a day took the inn's cleanliness to 3.04.
3. **One guest can rate many old stays at full weight.** Four stays by one guest that ended in 2015,
   each given one star today, took the inn to 3.27 and were shown as its latest ratings.
4. **One planted rating can hide honest complaints.** A fifth one-star rating has the other four held,
   and lifts the inn from 3.27 to 4.00 until a moderator rules. And after four were rejected by hand,
   an honest 3, 3, 4 was held alone.
5. **A breakdown credits the town with the hotel's own ratings.** A new town's only hotel got four
   five-star ratings and rose by 1.00. It was told 0.33 for `new_ratings`, and 0.67 for `town_average`.
6. **An imported history has no trend.** With two years of ratings posted today, the inn's trend has
   0 ratings and 3.00 for each earlier day, though that was never displayed for it.
7. **A wrong town can't be corrected** once the hotel has a rating. It gets 409, and stays in that
   town's average for good.
8. **A clock that runs ahead leaves wrong dates for good.** Four one-star ratings were posted with it
   20 days ahead. Once it was corrected, the inn showed a `last_rated_on` in the future, and 4.00 until
   that date, when it fell to 3.25. A breakdown of a quiet day in between listed them as new.
9. **Rejected ratings use up a date's 1,000.** After 1,000 were rejected, an honest rating of that date
   got 409 `over_quota`.

## 2027-01-07, at a7d136a

**No bug was found.** This second review looked where the first didn't.

### What was tried
- **Which burst a rating joins,** and the lean, usual scores and pace that a moderator is shown. A
  model written from README.md and NOTES.md agreed with the built server after each of 15,000
  ratings, posted in and out of order among rulings and holds by hand. They opened 541 bursts.
- **Upgrades** from four earlier releases, each directly and all in turn, after a stop and after a
  kill, with open and ruled bursts, disputes and keys. Every saved score, report and burst was as
  before. Going back was either refused or lost nothing.
- **Pages:** ties, ids that begin with other ids, dates around 1970, a cursor with every other
  period, and both queues while they were being emptied. The queues kept their order through
  restarts and a clock that was set back.
- **The largest hold,** of 55,000, with the longest ids and beside 150,000 other ratings. It took up to
  4 s, was whole or absent after each of seven kills, and its 55 bursts could all be released.
- **A full disk,** full memory, a clock set back over midnight, misspelled fields, another hotel's id
  in a query or a body, and tokens in the log or the data.
- **A town of 100 hotels** with seven years of daily ratings. Its page took 41 ms. With 64 strangers
  asking for it at once, none was refused, and a stay and its rating took at most 23 ms.
- **Honest traffic** over six months to two years, at steady, seasonal and new hotels.

### For the owner to decide
None of these breaks a rule in README.md or NOTES.md, but each could hurt a user. All were run, and
the worst come first. The inn is README.md's.

1. **A hold that gets no ruling feeds itself,** since held ratings never become part of the usual
   pace or score. A bad new hotel beside the inn got two honest one-star ratings a week for six
   months. All 52 were held in one burst, and travellers saw **4.00** and no ratings. Once they were
   released, it showed 1.21.
2. **A seasonal hotel's honest ratings are held each time it reopens,** since its usual pace is then
   0. One got a five, a four and a three every day for 180 days a year. In its second season, a
   moderator who released daily had 12 bursts to rule on, with 60 ratings. With no ruling, 360 of the
   540 were held. Steady hotels with one to seven ratings a week had up to two honest bursts a year.
3. **A release makes room for four more planted ratings.** Four one-star ratings at the inn were held
   by hand and released, and then four more. With a third four, all dated that day, no test had held
   any of the dozen, and the inn showed 2.53.
4. **Hoteliers can use up the server's memory.** The limit of 20 disputes doesn't cover repeats of one
   under new `Idempotency-Key`s, which the server library keeps for a day. One hotelier sent 100,000
   in 40 s, and took the server to 144 MB. With `STET_MEMORY=256M`, four filled it. About 45,000
   ratings later, new ratings, holds and rulings got 507, even after those hoteliers' keys were revoked.
5. **A closed hotel can't be taken off its town's page,** and a stay that was posted at the wrong
   hotel can't be corrected, even before it's rated. `DELETE` gets 405, and the right stay gets 409.
6. **The largest hold needs more than a small server has.** With the longest ids and
   `STET_MEMORY=256M`, the rating that completes it got 500, and all the others went on counting.
   With 512M it was held.
7. **A query's unknown names are ignored,** though a body's get 400. So `ratings?status=held` lists
   every status, and `breakdown?form=…` explains the last 30 days.
