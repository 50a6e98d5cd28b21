// The stored stays.
part of state

// Only completed stays are stored.
pub data Stay { hotel: Id, guest: Id, checked_out: Date }

fn stay_rules(before: State, after: State, edit tx: Tx) {
  State { stays, ratings, .. } = after

  are_new_or_removed_unrated = stays.all_changes(before.stays, (id, was, now) => {
    was is none or (now is none and not ratings.has(id))
  })

  kept_stays =
    tx.keeps_rule("a stay is never changed, or removed once it's rated", are_new_or_removed_unrated)
  proved require kept_stays

  today = time.date(tx.now)
  dates_have_come = stays.all_new_values(before.stays, it => it.checked_out, date => date <= today)
    and ratings.all_new_values(before.ratings, it => it.rated_on, date => date <= today)
  kept_dates = tx.keeps_rule("no stay or rating is dated in the future", dates_have_come)
  proved require kept_dates
}
