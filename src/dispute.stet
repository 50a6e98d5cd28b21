// A hotelier's challenge to a rating. It only asks a moderator to look, and is in no score.
import json { Json }
import time { Date }

// Why a rating is disputed, or held by hand.
pub type Reason = Text
  where 1 <= it.char_count() <= 500 and not it.is_blank(),
    "must be 1 to 500 characters, and not blank"

pub type DisputeStatus = open | upheld | dismissed
pub DisputeStatus is Json

// The hotel, and the rating's stay.
pub type DisputeKey = (Text, Text)

// `arrival` sorts after those of earlier disputes. It's never shown to a hotelier, since it counts
// other hotels' too.
pub data Dispute { reason: Reason, opened_on: Date, arrival: Text, status: DisputeStatus = :open }

pub fn Dispute.may_become(self, next: Dispute) -> Bool {
  @status is :open and next == Dispute { ..self, status: next.status }
}

pub data ShownDispute is Json {
  hotel: Text,
  stay: Text,
  reason: Text,
  opened_on: Date,
  status: DisputeStatus,
}

pub fn Dispute.shown(self, key: DisputeKey) -> ShownDispute {
  ShownDispute {
    hotel: key.0,
    stay: key.1,
    reason: @reason,
    opened_on: @opened_on,
    status: @status,
  }
}
