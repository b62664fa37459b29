// Notices the troubles that can go on for a long time without making a trigger.
import ./detector { Reading }
import ./settings { Level }

pub type Trouble = wary | chattering | off_zero
pub type Change = began | ended

pub fn change(held: Bool, holds: Bool) -> Change? {
  if held == holds { return none }
  if holds { Change.began } else { Change.ended }
}

// One false alarm is a glint of sun. This many, with none longer than `longest_lull` after the
// last, are flickering leaves or a loose wire.
const run_length = 5
const longest_lull = 10m

// The run of hints that have come to nothing.
pub type FalseAlarms { pub readonly count: Int = 0, pub readonly last_at: Duration = 0s }
  where 0 <= count <= run_length

pub fn FalseAlarms.new() -> FalseAlarms { FalseAlarms {} }

// Call it at every wake, before any `add`.
pub fn FalseAlarms.expire(edit self, now: Duration) {
  if now - @last_at > longest_lull { @count = 0 }
}

pub fn FalseAlarms.add(edit self, now: Duration) {
  @count = min(@count + 1, run_length)
  @last_at = now
}

pub fn FalseAlarms.is_wary(self) -> Bool {
  claim result == (@count >= 5)

  @count == run_length
}

// A comparator that ends this many sleeps in a row this soon, for nothing, is given a rest.
const most_brief_sleeps = 20
const sound_sleep = 50ms
const rest = 1m

pub type Comparator {
  pub readonly is_chattering: Bool = false,
  pub readonly brief_sleeps: Int = 0,  // In a row, and all on the comparator.
  pub readonly rests_until: Duration = 0s,
} where 0 <= brief_sleeps <= most_brief_sleeps

pub fn Comparator.new() -> Comparator { Comparator {} }

pub fn Comparator.is_usable(self, now: Duration) -> Bool {
  @brief_sleeps < most_brief_sleeps and now >= @rests_until
}

// Takes in the sleep that ended now. `slept` is its length, or none if it wasn't on the comparator.
pub fn Comparator.record(edit self, now: Duration, slept: Duration?, is_hinted: Bool) {
  proved require slept is none or @brief_sleeps < most_brief_sleeps

  is_brief = slept is some(time) and time < sound_sleep
  @brief_sleeps = if is_brief { @brief_sleeps + 1 } else { 0 }
  if slept is not none and not is_brief { @is_chattering = false }

  // A hint is followed without the comparator, so only the last sleep of a row can have given one.
  if @brief_sleeps == most_brief_sleeps and not is_hinted {
    @is_chattering = true
    @rests_until = now + rest
  }
}

// No animal's pulse keeps to one side of zero for this long.
const longest_pulse = 1m

pub type Offset {
  pub readonly is_off_zero: Bool = false,

  // The first of the latest readings that have all been away from zero, on the same side.
  first: Reading? = none,
}

pub fn Offset.new() -> Offset { Offset {} }

pub fn Offset.observe(edit self, reading: Reading, lowest: Level) {
  if reading.strength() < lowest {
    @first = none
  } else if not (@first is some(first) and (first.signal > 0) == (reading.signal > 0)) {
    @first = reading
  }

  @is_off_zero = @first is some(first) and reading.at - first.at >= longest_pulse
}
