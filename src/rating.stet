// A guest's rating, and the stages that it goes through.
import json { Json }
import time { Date }
import ./ids { Id, Town }
import ./stars { Stars }

// Each case but the first has the id of the rating's burst.
pub type Status = counted | held(Text) | released(Text) | rejected(Text)

// A status as callers see it.
pub type Stage = counted | held | released | rejected
pub Stage is Json

pub fn Status.stage(self) -> Stage {
  match self {
    :counted => :counted
    :held(_) => :held
    :released(_) => :released
    :rejected(_) => :rejected
  }
}

// Whether the rating is in its hotel's score and its town's average.
pub fn Status.counts(self) -> Bool {
  match self {
    :counted | :released(_) => true
    :held(_) | :rejected(_) => false
  }
}

pub fn Status.burst(self) -> Text? {
  match self {
    :counted => none
    :held(burst) | :released(burst) | :rejected(burst) => burst
  }
}

pub fn Status.may_become(self, next: Status) -> Bool {
  match self {
    :counted | :released(_) | :rejected(_) => next is :held(_)
    :held(burst) => next == :released(burst) or next == :rejected(burst)
  }
}

// `rated_on` is the guest's date, which sets its weight. `moved_on` is when it got its status.
pub data Rating {
  hotel: Id,
  town: Town,
  stars: Stars,
  rated_on: Date,
  status: Status = :counted,
  moved_on: Date,
}

pub fn Rating.may_become(self, next: Rating) -> Bool {
  next == Rating { ..self, status: next.status, moved_on: next.moved_on }
    and @status.may_become(next.status)
}
