// The stored bursts, and their rulings.
part of state

// A longer run goes on in a new burst, so that each can be read and ruled on in one request.
pub const max_burst_size = 1_000

// A request's body has room to list every stay of the largest burst.
pub const max_burst_body = 131_072

pub type Verdict = release | reject
pub data Ruling is Json { verdict: Verdict, moderator: Text, ruled_on: Date }

// What a search looked for. `usual` and `usual_count` are what it compared the ratings with.
pub data Finding { lean: Lean, usual: Scores, usual_count: Int }

// How a burst came to be opened.
pub type Origin = found(Finding) | by_hand(reason: Reason, moderator: Text)

pub data Burst { hotel: Id, opened_on: Date, origin: Origin, ruling: Ruling? = none }

pub Burst is store.Row {
  version = 2

  fn upgrade(take old: BurstV1) -> Burst {
    finding = Finding { lean: old.lean, usual: old.usual, usual_count: old.usual_count }
    Burst {
      hotel: old.hotel,
      opened_on: old.opened_on,
      origin: :found(finding),
      ruling: old.ruling,
    }
  }
}

// A burst as it was saved while only a search could open one.
data BurstV1 {
  hotel: Id,
  lean: Lean,
  opened_on: Date,
  usual: Scores,
  usual_count: Int,
  ruling: Ruling? = none,
}

pub BurstV1 is store.Row

pub data BurstIndexes { is_open: store.Index<Bool> }

pub BurstIndexes is store.Indexes<Text, Burst> {
  fn add_keys(edit self, _id: Text, burst: Burst) { @is_open.add(burst.ruling is none) }
}

pub fn State.burst_size(self, id: Str) -> Int {
  @ratings.count_by(it => it.burst, id) + @reholds.count_under(id)
}

// A burst's stays in order, and their ratings with the statuses that it gave them.
pub fn State.burst_ratings(self, id: Str) -> List<(Text, Rating)> {
  present = @ratings.all_with_key(it => it.burst, id).to_list()
  former = @reholds.all().under(id).to_list().map(((key, rehold)) => (key.1, rehold.was))
  (present + former).sorted_by(member => member.0[..])
}

fn burst_rules(before: State, after: State, edit tx: Tx) {
  rulings_are_final = after.bursts.all_old_rows(before.bursts, burst => burst.ruling is none)
  kept_rulings = tx.keeps_rule("a ruling is final", rulings_are_final)
  proved require kept_rulings

  kept_members =
    tx.keeps_rule("a ruled burst keeps its ratings as it left them", after.keeps_members(before))
  proved require kept_members

  // Otherwise a held rating would be in no moderator's queue.
  holds_are_open = after.all_new_holds(before, id => after.is_open(id))
  rulings_end_holds = after.bursts.all_changes(
    before.bursts,
    (id, _, _) => after.is_open(id) or not after.holds_any(id),
  )
  tx.guard_rule("every held rating is in an open burst", holds_are_open and rulings_end_holds)

  hand_holds_are_whole =
    after.all_new_holds(before, id => before.bursts.get(id)?.origin is not some(:by_hand(_, _)))
  tx.guard_rule("a burst that was opened by hand never grows", hand_holds_are_whole)
}

// What a ruling gave a rating is put in `reholds` as it's held again, and nothing else ever is.
fn State.keeps_members(self, before: State) -> Bool {
  all_are_recorded = @ratings.all_changes(before.ratings, (stay, was, _) => {
    if was?.status is some(:released(id) | :rejected(id)) {
      @reholds.get((id, stay))?.was == was
    } else {
      true
    }
  })

  all_are_recorded and @reholds.all_changes(before.reholds, ((id, stay), was, now) => {
    was is none
      and now is some(rehold)
      and (rehold.was.status == :released(id) or rehold.was.status == :rejected(id))
      and before.ratings.get(stay) == some(rehold.was)
      and @ratings.get(stay) != some(rehold.was)
  })
}

// Whether each rating that has just been held is in a burst that `may_grow`.
fn State.all_new_holds(self, before: State, may_grow: fn(Text) -> Bool) -> Bool {
  @ratings.all_new_values(
    before.ratings,
    it => it.status,
    status => if status is :held(id) { may_grow(id) } else { true },
  )
}

fn State.is_open(self, id: Str) -> Bool { @bursts.get(id) is some(burst) and burst.ruling is none }

fn State.holds_any(self, burst: Str) -> Bool {
  @ratings.all_with_key(it => it.burst, burst).values().any(rating => rating.status is :held(_))
}
