// The table of disputes. A row is a `Dispute`, from src/dispute.stet.
part of state

// These have only the open disputes, by hotel and by arrival.
pub data DisputeIndexes { open_at: store.Index<Text>, queue: store.Index<Text> }

pub DisputeIndexes is store.Indexes<DisputeKey, Dispute> {
  fn add_keys(edit self, key: DisputeKey, dispute: Dispute) {
    if dispute.status is :open {
      @open_at.add(key.0)
      @queue.add(dispute.arrival)
    }
  }
}

pub type Disputes = store.Table<DisputeKey, Dispute, store.InMemory, DisputeIndexes>
