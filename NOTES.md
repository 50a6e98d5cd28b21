# Notes

## Open questions
The spec is a brief, so these were decided here. Each is the owner's to overrule.

1. **Does a hold or a release rewrite the past?** No. A trend shows what was displayed at the end of
   each day, so a rating that was counted on Monday and held on Tuesday is still in Monday's point.
   A released rating has the weight of its original date, from the day of its release on.
2. **How strong are the fading, the pull and the test for a burst?** The spec gives no numbers. Those
   in README.md are a judgment, and haven't been tuned on real reviews. Past scores are worked out
   on demand, so changing the fading or the pull would change past trends too.
3. **Must a burst depart in both pace and scores?** Yes. A rush of ordinary ratings isn't held, and
   nor is a slow trickle of extreme ones, which only the pull toward the town's average resists.
4. **What is the average of a town with hardly any ratings?** It's made up with neutral ratings, or
   a town's only hotel would be pulled toward itself.
5. **Can a guest correct a rating, or a moderator a ruling?** No, both are final.

## Rules that must always hold
1. A completed stay contributes at most one rating, and there's no rating without one.
2. A held or rejected rating affects neither its hotel's score nor its town's average.
3. A released rating counts from its original date, as if it had never been held.
4. The listed causes of a score's change add up to the displayed change.
5. A dozen planted ratings in a week can't swing a score.
6. Only a moderator ends a hold, only once, and only for ratings that they were shown.
7. Only the booking system posts stays and ratings, and a hotelier sees only their own reports.
