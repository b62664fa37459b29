// Says which readings are hints with no calm before them. A herd in file leaves no calm between its
// animals, so the detector alone would take all but the first for waving grass. The trap therefore
// awaits a large pulse behind a large animal, and also after the filter has moved at dusk or dawn,
// when the motor may have hidden the head of a herd.
import ./camera { Sighting }
import ./detector { Evidence, Reading, calm_time }
import ./settings { Level, Settings }
import ./tuner { Thresholds }

const longest_wait = 5s

// What a hint with no calm before it is behind.
pub type Ahead = leader | unseen

pub type Herd {
  // The last confirmed animal, if it may have a follower.
  pub readonly leader: Evidence? = none,

  // The filter has moved at dusk or dawn, and the detector has been restless ever since. The move
  // at the start doesn't count. The background isn't known then, so any wind would pass for a herd.
  pub readonly may_be_hidden: Bool = false,

  // The animals since the signal was last calm. The herd limit applies to these as well as to the
  // places, or with a short `encounter_gap` violent grass would be in place 1 for good.
  pub readonly length: Int = 0,
  pub readonly last_movement: Duration = 0s,
}

pub fn Herd.new() -> Herd { Herd {} }

// Call it at every wake, before any `add`.
//
// This times a calm as the detector does, from the last movement to a reading that's still calm.
// Timed as `Trail` does it, the count would outlive a calm that had made the detector quiet, and
// the next herd would reach the limit early.
pub fn Herd.observe(edit self, reading: Reading, hint: Level) {
  if reading.strength() >= hint {
    @last_movement = reading.at
  } else if reading.at - @last_movement >= calm_time {
    @length = 0
  }
}

pub fn Herd.add(edit self, sighting: Sighting, settings: Settings) {
  evidence = sighting.evidence
  @length += 1
  has_room = max(sighting.place, @length) < settings.herd_limit
  is_leader = has_room and is_large(evidence.first, evidence.thresholds, settings)
  @leader = if is_leader { evidence } else { none }
}

// Call it as the filter begins to move at dusk or dawn.
pub fn Herd.expect_hidden(edit self) { @may_be_hidden = true }

// Call it whenever the detector stops being restless.
pub fn Herd.stop_expecting(edit self) {
  @leader = none
  @may_be_hidden = false
}

pub fn Herd.expects_follower(self, now: Duration) -> Bool {
  @leader is some(leader) and now - leader.second.at <= longest_wait
}

// What this reading is behind, or none if it needs calm before it as usual.
pub fn Herd.ahead_of(self, reading: Reading, thresholds: Thresholds, settings: Settings) -> Ahead? {
  if @expects_follower(reading.at) and @leader is some(leader) {
    is_same_side = (reading.signal > 0) == (leader.first.signal > 0)
    if is_same_side and is_large(reading, leader.thresholds, settings) { :leader } else { none }
  } else {
    // Either side will do, since there's no telling which of an animal's pulses this is.
    if @may_be_hidden and is_large(reading, thresholds, settings) { :unseen } else { none }
  }
}

// This divides, since the owner's factor could make a product overflow.
fn is_large(reading: Reading, thresholds: Thresholds, settings: Settings) -> Bool {
  reading.strength() / thresholds.confirm >= settings.large_factor
}
