// The stored data, and the rules that every change to it has to follow. Each subject's rows and
// rules are in a part of their own, in src/state/.
part state/hotels, state/stays, state/ratings, state/moves, state/batches, state/bursts
part state/disputes, state/callers, meaning

import error
import json { Json }
import time { Date }
import server/saved_state { Tx }
import server/store
import ./access
import ./dispute { Dispute, DisputeKey, Reason }
import ./formula { Sums }
import ./ids { Id, Town }
import ./ledger { Ledger, Moves }
import ./proofs/table_sums
import ./rating { Rating, Status }
import ./rehold { Rehold, Reholds }
import ./score { Scores }
import ./screening { Lean }
import ./stars { Stars }
import ./tally { Tally }
import ./weighing { Measure, Weighing }

pub type State {
  pub hotels: store.Table<Text, Hotel, store.InMemory, HotelIndexes> = store.Table(),
  pub hotelier_keys: store.Table<Text, HotelierKey, store.InMemory, KeyIndexes> = store.Table(),
  pub stays: store.Table<Text, Stay> = store.Table(),
  // A rating's key is its stay's id, so a stay has no room for a second one.
  pub readonly ratings: Ratings = store.Table(),
  pub bursts: store.Table<Text, Burst, store.InMemory, BurstIndexes> = store.Table(),
  pub readonly reholds: Reholds = store.Table(),
  pub disputes: Disputes = store.Table(),
  pub readonly hotel_ledger: Ledger = Ledger(),
  pub readonly town_ledger: Ledger = Ledger(),
}

pub State is store.Tables

pub const database = saved_state.Database<State>.new()

pub State is saved_state.Stored {
  // Only hoteliers sign in with a stored key, which may have ended since their request began.
  fn check_caller(self, user: saved_state.AppUser, _now: Moment) {
    hash = user.key_hash else return
    if @hotelier_keys.find(it => it.hash, hash) is none { fail error.new(401) }
  }

  fn rules(before: State, after: State, edit tx: Tx) {
    // A new table won't compile until it's listed here, as a reminder to give it rules.
    State {
      hotels: _,
      hotelier_keys: _,
      stays: _,
      ratings: _,
      bursts: _,
      reholds: _,
      disputes: _,
      hotel_ledger: _,
      town_ledger: _,
    } = after

    caller_rules(before, after, edit tx)
    hotel_rules(before, after, edit tx)
    stay_rules(before, after, edit tx)
    rating_rules(before, after, edit tx)
    burst_rules(before, after, edit tx)
    dispute_rules(before, after, edit tx)

    // These are about every row, so they're only proved.
    if not tx.skips_proof {
      proved require if before.has_right_towns() { after.has_right_towns() }
      proved require if before.has_right_sums() { after.has_right_sums() }
      proved require after.only_changes(before, time.date(tx.now))
    }
  }
}
