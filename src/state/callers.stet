// The rules on who may make each change. src/access.stet refuses the wrong caller first, so these
// only catch a route that takes the wrong kind.
part of state

fn caller_rules(before: State, after: State, edit tx: Tx) {
  State { hotels, hotelier_keys, stays, ratings, bursts, reholds, disputes, .. } = after
  is_moderator = tx.role == access.moderator_role
  is_hotelier = tx.role == access.hotelier_role

  leaves_bookings_alone = is_unchanged(hotels, before.hotels)
    and is_unchanged(hotelier_keys, before.hotelier_keys)
    and is_unchanged(stays, before.stays)
    and ratings.all_changes(before.ratings, (_, was, _) => was is not none)
  tx.guard_rule(
    "only the booking system changes hotels, keys and stays, or adds ratings",
    tx.role == access.booking_role or leaves_bookings_alone,
  )

  ends_no_hold =
    ratings.all_new_values(before.ratings, it => it.status, status => status is :counted | :held(_))
  tx.guard_rule("only a moderator ends a hold", is_moderator or ends_no_hold)

  tx.guard_rule(
    "only a moderator holds a rating that has had a ruling",
    is_moderator or is_unchanged(reholds, before.reholds),
  )

  closes_no_dispute =
    disputes.all_new_values(before.disputes, it => it.status, status => status is :open)
  tx.guard_rule("only a moderator closes a dispute", is_moderator or closes_no_dispute)

  moderates_nothing = is_unchanged(ratings, before.ratings) and is_unchanged(bursts, before.bursts)
  tx.guard_rule("a hotelier changes no rating or burst", not is_hotelier or moderates_nothing)

  disputes_are_own = disputes.all_changes(before.disputes, (key, was, _) => {
    was is not none or (is_hotelier and tx.user_id == access.hotelier_id(key.0))
  })

  tx.guard_rule("only a hotel's hotelier opens its disputes", disputes_are_own)
}

// Whether no row has been added, edited or removed.
fn is_unchanged<K: store.SavedKey, V: Copy + Owned + Equal, By: store.Indexes<K, V>>(
  after: store.Table<K, V, store.InMemory, By>,
  before: store.Table<K, V, store.InMemory, By>,
) -> Bool {
  after.all_changes(before, (_, _, _) => false)
}
