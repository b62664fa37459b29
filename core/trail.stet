// Keeps an animal that's close behind another from being reported as going the opposite way. In a
// file, one animal's second pulse and the next one's first look like an animal going backward.
import ./detector { Direction, Evidence, Reading }
import ./settings { Level }

// This much calm on end parts an animal from the one ahead.
const parting_calm = 2s

pub type Trail {
  // The direction that was reported for the animal ahead.
  pub readonly ahead: Direction = :unknown,

  // The first reading to end enough calm since that animal. At the start, there's nothing ahead.
  pub readonly parted_at: Duration? = 0s,

  // The first of the latest readings that have all been calm.
  pub readonly calm_since: Duration? = none,
}

pub fn Trail.new() -> Trail { Trail {} }

// Call it at every wake, before any `add`.
//
// This times a calm from its first reading to the one that ends it, and not as `Herd` does. An idle
// trap may sleep through the calm's last second, and be woken by the next animal's own hint. And
// counting from the last movement would part two animals on less calm than the readings show.
pub fn Trail.observe(edit self, reading: Reading, hint: Level) {
  if @parted_at is none and @calm_since is some(since) and reading.at - since >= parting_calm {
    @parted_at = reading.at
  }

  @calm_since = if reading.strength() >= hint { none } else { @calm_since else reading.at }
}

// Takes it that there's an animal ahead that wasn't seen.
pub fn Trail.add_unseen(edit self) {
  @ahead = :unknown
  @parted_at = none
}

// Takes in a confirmed animal, and returns its evidence with the direction that's to be reported.
pub fn Trail.add(edit self, evidence: Evidence) -> Evidence {
  // Only the direction changes, and it's never a guess.
  claim result == evidence or result == Evidence { ..evidence, direction: :unknown }

  is_parted = @parted_at is some(at) and at <= evidence.hinted_at
  @ahead = if is_parted or evidence.direction == @ahead { evidence.direction } else { :unknown }
  @parted_at = none
  Evidence { ..evidence, direction: @ahead }
}
