// Holds one encounter's summary until it's on the card, or has been given up on.
import ../board { Status }
import ./encounters { Summary }
import ./fate { Fate, fate_of_wait, fate_of_write }

// What came of a summary. It's `skipped` if the outbox still held an earlier one.
pub type SummaryFate = saved | camera_stuck | card_failed | card_stuck | skipped
pub data Receipt { summary: Summary, fate: SummaryFate }

// The time is when the wait or the write began.
pub type Outbox = empty | waiting(Summary, Duration) | writing(Summary, Duration)

pub spec fn Outbox.held(self) -> Summary? {
  match self {
    :empty => none
    :waiting(summary, _) | :writing(summary, _) => summary
  }
}

// Lets go of the summary if its fate is now known. `has_turn` means that since the last wake the
// camera has been on, with no picture in hand.
pub fn Outbox.release(
  edit self,
  now: Duration,
  status: Status,
  has_turn: Bool,
  timeout: Duration,
) -> Receipt? {
  (summary, fate) = match self {
    :empty => return none
    // Time that's spent behind an animal or a picture says nothing against the hardware.
    :waiting(held, _) if not has_turn or can_take_summary(status) => {
      self = :waiting(held, now)
      return none
    }
    :waiting(held, since) => (held, try fate_of_wait(status.card, now - since, timeout))
    :writing(held, since) => (held, try fate_of_write(status.card, now - since, timeout))
  }

  self = :empty
  Receipt { summary, fate: summary_fate(fate) }
}

// Takes in the summary of an encounter that has just ended, or skips it if there's no room.
pub fn Outbox.offer(edit self, summary: Summary, now: Duration) -> Receipt? {
  if self is not :empty { return Receipt { summary, fate: :skipped } }
  self = :waiting(summary, now)
  none
}

// Returns the summary whose write has to start now. Call it only if the camera is on and free.
pub fn Outbox.start_write(edit self, now: Duration, status: Status) -> Summary? {
  :waiting(summary, _) = self else return none
  if not can_take_summary(status) { return none }
  self = :writing(summary, now)
  summary
}

fn can_take_summary(status: Status) -> Bool { status.camera is :ready and status.card is not :busy }

table summary_fate(fate: Fate) -> SummaryFate {
  :saved        => :saved
  :camera_stuck => :camera_stuck
  :card_failed  => :card_failed
  :card_stuck   => :card_stuck
}
