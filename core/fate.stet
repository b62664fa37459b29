// Says what came of a write, or of the wait before it. Pictures and summaries go by the same rules.
import ../board { CardState }

pub type Fate = saved | camera_stuck | card_failed | card_stuck

// The fate of something that still can't be written after this long, or none if it may wait on.
pub fn fate_of_wait(card: CardState, lasted: Duration, timeout: Duration) -> Fate? {
  if lasted <= timeout { return none }
  if card is :busy { :card_stuck } else { :camera_stuck }
}

// The fate of a write that began this long ago, or none if it's still under way.
pub fn fate_of_write(card: CardState, lasted: Duration, timeout: Duration) -> Fate? {
  match card {
    :idle => :saved
    :failed => :card_failed
    :busy => if lasted > timeout { :card_stuck } else { none }
  }
}
