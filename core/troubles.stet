// Notices the troubles that can go on for a long time without making a trigger.

pub type Trouble = | wary
pub type Change = began | ended

pub fn change(held: Bool, holds: Bool) -> Change? {
  if held == holds { return none }
  if holds { Change.began } else { Change.ended }
}

// One false alarm is a glint of sun. This many, with none longer than `longest_lull` after the
// last, are flickering leaves or a loose wire.
const run_length = 5
const longest_lull = 10m

// The run of hints that have come to nothing.
pub type FalseAlarms { pub readonly count: Int = 0, pub readonly last_at: Duration = 0s }
  where 0 <= count <= run_length

pub fn FalseAlarms.new() -> FalseAlarms { FalseAlarms {} }

// Call it at every wake, before any `add`.
pub fn FalseAlarms.expire(edit self, now: Duration) {
  if now - @last_at > longest_lull { @count = 0 }
}

pub fn FalseAlarms.add(edit self, now: Duration) {
  @count = min(@count + 1, run_length)
  @last_at = now
}

pub fn FalseAlarms.is_wary(self) -> Bool {
  claim result == (@count >= 5)

  @count == run_length
}
