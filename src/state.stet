// The stored data, and the rules that every change to it has to follow.
part state/hotels, state/stays, state/ratings, state/moves, state/batches, state/bursts
part state/disputes, meaning

import error
import json { Json }
import time { Date }
import server/saved_state { Tx }
import server/store
import ./access
import ./dispute { Dispute, DisputeKey, Reason }
import ./formula { Sums }
import ./ids { Id, Town }
import ./ledger { Ledger, Moves }
import ./proofs/table_sums
import ./rating { Rating, Status }
import ./rehold { Rehold, Reholds }
import ./score { Scores }
import ./screening { Lean }
import ./stars { Stars }
import ./tally { Tally }
import ./weighing { Measure, Weighing }

pub type State {
  pub hotels: store.Table<Text, Hotel, store.InMemory, HotelIndexes> = store.Table(),
  pub hotelier_keys: store.Table<Text, HotelierKey, store.InMemory, KeyIndexes> = store.Table(),
  pub stays: store.Table<Text, Stay> = store.Table(),
  // A rating's key is its stay's id, so a stay has no room for a second one.
  pub readonly ratings: Ratings = store.Table(),
  pub bursts: store.Table<Text, Burst, store.InMemory, BurstIndexes> = store.Table(),
  pub readonly reholds: Reholds = store.Table(),
  pub disputes: Disputes = store.Table(),
  pub readonly hotel_ledger: Ledger = Ledger(),
  pub readonly town_ledger: Ledger = Ledger(),
}

pub State is store.Tables

pub const database = saved_state.Database<State>.new()

pub State is saved_state.Stored {
  // Only hoteliers sign in with a stored key, which may have ended since their request began.
  fn check_caller(self, user: saved_state.AppUser, _now: Moment) {
    hash = user.key_hash else return
    if @hotelier_keys.find(it => it.hash, hash) is none { fail error.new(401) }
  }

  fn rules(before: State, after: State, edit tx: Tx) {
    // A new table won't compile until it's listed here.
    State {
      hotels,
      hotelier_keys,
      stays,
      ratings,
      bursts,
      reholds,
      disputes,
      hotel_ledger: _,
      town_ledger: _,
    } = after

    adds_bookings = not (hotels.all_changes(before.hotels, (_, _, _) => false)
      and hotelier_keys.all_changes(before.hotelier_keys, (_, _, _) => false)
      and stays.all_changes(before.stays, (_, _, _) => false)
      and ratings.all_changes(before.ratings, (_, was, _) => was is not none))
    tx.guard_rule(
      "only the booking system posts hotels, keys, stays and ratings",
      tx.role == access.booking_role or not adds_bookings,
    )

    towns_are_fixed = hotels.all_changes(before.hotels, (id, was, now) => {
      was?.town == now?.town or not after.has_ratings(id)
    })

    kept_hotels =
      tx.keeps_rule("a hotel stays in the town whose average has its ratings", towns_are_fixed)
    proved require kept_hotels

    stays_are_final = stays.all_changes(before.stays, (id, was, now) => {
      was is none or (now is none and not ratings.has(id))
    })

    kept_stays =
      tx.keeps_rule("a stay is never changed, or removed once it's rated", stays_are_final)
    proved require kept_stays

    today = time.date(tx.now)
    dates_have_come = stays.all_new_values(
      before.stays,
      it => it.checked_out,
      date => date <= today,
    ) and ratings.all_new_values(before.ratings, it => it.rated_on, date => date <= today)
    kept_dates = tx.keeps_rule("no stay or rating is dated in the future", dates_have_come)
    proved require kept_dates

    ratings_have_stays = ratings.all_changes(before.ratings, (id, was, now) => {
      was is not none or (now is some(rating) and after.has_stay_for(id, rating))
    })

    kept_link = tx.keeps_rule("a rating follows a stay at its hotel", ratings_have_stays)
    proved require kept_link

    towns_match = ratings.all_changes(before.ratings, (_, was, now) => {
      was is not none or (now is some(rating) and hotels.get(rating.hotel)?.town == rating.town)
    })

    kept_towns = tx.keeps_rule("a new rating is in its hotel's town", towns_match)
    proved require kept_towns

    ratings_are_final = ratings.all_changes(before.ratings, (_, was, now) => {
      was is none or (was is some(earlier) and now is some(later) and earlier.may_become(later))
    })

    kept_ratings =
      tx.keeps_rule("a rating is never replaced, redated or removed", ratings_are_final)
    proved require kept_ratings

    ends_no_hold = ratings.all_new_values(
      before.ratings,
      it => it.status,
      status => { status is :counted | :held(_) },
    )
    tx.guard_rule("only a moderator ends a hold", tx.role == access.moderator_role or ends_no_hold)

    rulings_are_final = bursts.all_old_rows(before.bursts, burst => burst.ruling is none)
    kept_rulings = tx.keeps_rule("a ruling is final", rulings_are_final)
    proved require kept_rulings

    // What a ruling gave a rating is put in `reholds` as it's held again, and nothing else ever is.
    members_are_kept = ratings.all_changes(before.ratings, (stay, was, _) => {
      if was?.status is some(:released(id) | :rejected(id)) {
        reholds.get((id, stay))?.was == was
      } else {
        true
      }
    })
      and reholds.all_changes(before.reholds, ((id, stay), was, now) => {
        was is none
          and now is some(rehold)
          and (rehold.was.status == :released(id) or rehold.was.status == :rejected(id))
          and before.ratings.get(stay) == some(rehold.was)
          and ratings.get(stay) != some(rehold.was)
      })

    kept_members =
      tx.keeps_rule("a ruled burst keeps its ratings as it left them", members_are_kept)
    proved require kept_members

    tx.guard_rule(
      "only a moderator holds a rating that has had a ruling",
      tx.role == access.moderator_role or reholds.all_changes(before.reholds, (_, _, _) => false),
    )

    // Otherwise a held rating would be in no moderator's queue.
    holds_are_open = ratings.all_new_values(
      before.ratings,
      it => it.status,
      status => {
        if status is :held(id) { after.is_open(id) } else { true }
      },
    )
      and bursts.all_changes(
        before.bursts,
        (id, _, _) => after.is_open(id) or not after.holds_any(id),
      )
    tx.guard_rule("every held rating is in an open burst", holds_are_open)

    hand_holds_are_whole = ratings.all_new_values(
      before.ratings,
      it => it.status,
      status => {
        if status is :held(id) {
          before.bursts.get(id)?.origin is not some(:by_hand(_, _))
        } else {
          true
        }
      },
    )
    tx.guard_rule("a burst that was opened by hand never grows", hand_holds_are_whole)

    moderates = not (ratings.all_changes(before.ratings, (_, _, _) => false)
      and bursts.all_changes(before.bursts, (_, _, _) => false))
    tx.guard_rule(
      "a hotelier changes no rating or burst",
      tx.role != access.hotelier_role or not moderates,
    )

    disputes_are_own = disputes.all_changes(before.disputes, (key, was, _) => {
      was is not none
        or (tx.role == access.hotelier_role and tx.user_id == access.hotelier_id(key.0))
    })

    tx.guard_rule("only a hotel's hotelier opens its disputes", disputes_are_own)

    disputes_have_ratings = disputes.all_changes(before.disputes, (key, was, _) => {
      was is not none or after.rating_at(key.0, key.1)?.status is some(:counted | :released(_))
    })

    kept_subjects =
      tx.keeps_rule("a new dispute is of a rating that counts at its hotel", disputes_have_ratings)
    proved require kept_subjects

    disputes_are_final = disputes.all_changes(before.disputes, (_, was, now) => {
      was is none or (was is some(earlier) and now is some(later) and earlier.may_become(later))
    })

    kept_disputes =
      tx.keeps_rule("a dispute changes only by being closed, once", disputes_are_final)
    proved require kept_disputes

    closes_no_dispute =
      disputes.all_new_values(before.disputes, it => it.status, status => status is :open)
    tx.guard_rule(
      "only a moderator closes a dispute",
      tx.role == access.moderator_role or closes_no_dispute,
    )

    // These are about every row, so they're only proved.
    if not tx.skips_proof {
      proved require if before.has_right_towns() { after.has_right_towns() }
      proved require if before.has_right_sums() { after.has_right_sums() }
      proved require after.only_changes(before, today)
    }
  }
}

fn State.has_stay_for(self, id: Text, rating: Rating) -> Bool {
  @stays.get(id) is some(stay)
    and stay.hotel == rating.hotel
    and stay.checked_out <= rating.rated_on
}

fn State.is_open(self, id: Str) -> Bool { @bursts.get(id) is some(burst) and burst.ruling is none }

fn State.holds_any(self, burst: Str) -> Bool {
  @ratings.all_with_key(it => it.burst, burst).values().any(rating => rating.status is :held(_))
}
