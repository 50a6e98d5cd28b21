// The table of disputes. A row is a `Dispute`, from src/dispute.stet.
part of state

// These have only the open disputes, by hotel and by arrival.
pub data DisputeIndexes { open_at: store.Index<Text>, queue: store.Index<Text> }

pub DisputeIndexes is store.Indexes<DisputeKey, Dispute> {
  fn add_keys(edit self, key: DisputeKey, dispute: Dispute) {
    if dispute.status is :open {
      @open_at.add(key.0)
      @queue.add(dispute.arrival)
    }
  }
}

pub type Disputes = store.Table<DisputeKey, Dispute, store.InMemory, DisputeIndexes>

fn dispute_rules(before: State, after: State, edit tx: Tx) {
  // This checks the route's use of `Status.counts`, so it has its own list of statuses.
  disputes_have_ratings = after.disputes.all_changes(before.disputes, (key, was, _) => {
    was is not none or after.rating_at(key.0, key.1)?.status is some(:counted | :released(_))
  })

  kept_subjects =
    tx.keeps_rule("a new dispute is of a rating that counts at its hotel", disputes_have_ratings)
  proved require kept_subjects

  disputes_are_final = after.disputes.all_changes(before.disputes, (_, was, now) => {
    was is none or (was is some(earlier) and now is some(later) and earlier.may_become(later))
  })

  kept_disputes = tx.keeps_rule("a dispute changes only by being closed, once", disputes_are_final)
  proved require kept_disputes
}
