// The stored bursts, and their rulings.
part of state

pub type Verdict = release | reject
pub data Ruling is Json { verdict: Verdict, moderator: Text, ruled_on: Date }

// What a test looked for. `usual` and `usual_count` are what it compared the ratings with.
pub data Finding { lean: Lean, usual: Scores, usual_count: Int }

// How a burst came to be opened.
pub type Origin = found(Finding) | by_hand(reason: Reason, moderator: Text)

pub data Burst { hotel: Id, opened_on: Date, origin: Origin, ruling: Ruling? = none }

pub Burst is store.Row {
  version = 2

  fn upgrade(take old: BurstV1) -> Burst {
    finding = Finding { lean: old.lean, usual: old.usual, usual_count: old.usual_count }
    Burst {
      hotel: old.hotel,
      opened_on: old.opened_on,
      origin: :found(finding),
      ruling: old.ruling,
    }
  }
}

// A burst as it was saved while only a test could open one.
data BurstV1 {
  hotel: Id,
  lean: Lean,
  opened_on: Date,
  usual: Scores,
  usual_count: Int,
  ruling: Ruling? = none,
}

pub BurstV1 is store.Row

pub data BurstIndexes { is_open: store.Index<Bool> }

pub BurstIndexes is store.Indexes<Text, Burst> {
  fn add_keys(edit self, _id: Text, burst: Burst) { @is_open.add(burst.ruling is none) }
}

pub fn State.burst_size(self, id: Str) -> Int {
  @ratings.count_by(it => it.burst, id) + @reholds.count_under(id)
}

// A burst's stays in order, and their ratings with the statuses that it gave them.
pub fn State.burst_ratings(self, id: Str) -> List<(Text, Rating)> {
  present = @ratings.all_with_key(it => it.burst, id).to_list()
  former = @reholds.all().under(id).to_list().map(((key, rehold)) => (key.1, rehold.was))
  (present + former).sorted_by(member => member.0[..])
}
