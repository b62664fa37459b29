// Expects a follower after a large animal. A herd in file leaves no calm between its animals, so
// the detector alone would take all but the first for waving grass.
import ./camera { Sighting }
import ./detector { Evidence, Reading, calm_time }
import ./settings { Level, Settings }
import ./tuner { Thresholds }

const longest_wait = 5s

pub type Herd {
  // The last confirmed animal, if it may have a follower.
  pub readonly leader: Evidence? = none,

  // The animals since the signal was last calm. The herd limit applies to these as well as to the
  // places, or with a short `encounter_gap` violent grass would be in place 1 for good.
  pub readonly length: Int = 0,
  pub readonly last_movement: Duration = 0s,
}

pub fn Herd.new() -> Herd { Herd {} }

// Call it at every wake, before any `add`.
pub fn Herd.observe(edit self, reading: Reading, hint: Level) {
  if reading.strength() >= hint {
    @last_movement = reading.at
  } else if reading.at - @last_movement >= calm_time {
    @length = 0
  }
}

pub fn Herd.add(edit self, sighting: Sighting, settings: Settings) {
  evidence = sighting.evidence
  @length += 1
  has_room = max(sighting.place, @length) < settings.herd_limit
  is_leader = has_room and is_large(evidence.first, evidence.thresholds, settings)
  @leader = if is_leader { evidence } else { none }
}

pub fn Herd.stop_expecting(edit self) { @leader = none }

pub fn Herd.expects_follower(self, now: Duration) -> Bool {
  @leader is some(leader) and now - leader.second.at <= longest_wait
}

pub fn Herd.is_follower(self, reading: Reading, settings: Settings) -> Bool {
  @expects_follower(reading.at)
    and @leader is some(leader)
    and (reading.signal > 0) == (leader.first.signal > 0)
    and is_large(reading, leader.thresholds, settings)
}

// This divides, since the owner's factor could make a product overflow.
pub fn is_large(reading: Reading, thresholds: Thresholds, settings: Settings) -> Bool {
  reading.strength() / thresholds.confirm >= settings.large_factor
}
