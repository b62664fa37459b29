// Finds an animal in the sensor's readings. A body that crosses the sensor's view passes one
// element and then the other, which makes a pulse on each side of zero.
import ./settings { Settings, Temperature }
import ./tuner { Strength, Thresholds }

// The signal is the left element minus the right. Times count from when the driver was made.
pub data Reading { at: Duration, signal: i16 }

pub type Direction = left_to_right | right_to_left | unknown

// Why the driver believed that there was an animal.
pub data Evidence {
  hinted_at: Duration,  // When the first pulse was taken as a hint.
  first: Reading,       // The first pulse's peak.
  second: Reading,      // The reading of the second pulse that confirmed it.
  thresholds: Thresholds,
  air: Temperature,
  direction: Direction,
}

// What it takes to confirm an animal: two strong pulses on opposite sides of zero, a plausible time
// apart.
pub spec fn is_confirmation(evidence: Evidence, settings: Settings) -> Bool {
  first = Int(evidence.first.signal)
  second = Int(evidence.second.signal)
  needed = evidence.thresholds.confirm

  ((first >= needed and second <= -needed) or (first <= -needed and second >= needed))
    and settings.min_gap <= evidence.second.at - evidence.first.at <= settings.max_gap
    and settings.bounds.lowest <= evidence.thresholds.hint <= needed <= settings.bounds.highest
}

pub spec fn completes_pair(
  peak: Reading,
  reading: Reading,
  thresholds: Thresholds,
  settings: Settings,
) -> Bool {
  first = Int(peak.signal)
  second = Int(reading.signal)

  (first > 0) != (second > 0)
    and min(first.abs(), second.abs()) >= thresholds.confirm
    and 3 * second.abs() >= first.abs()
    and settings.min_gap <= reading.at - peak.at <= settings.max_gap
}

// After any strong pulse, the signal has to stay under the hint threshold for this long before the
// next one counts. Waving grass doesn't, so it can't make one pair after another.
pub const calm_time = 500ms

// If the signal never calms, the detector starts again anyway, at the first dip after this long.
// Otherwise a gale would blind the trap, however low the owner had set the highest threshold.
const longest_restlessness = 10s

// A pulse has ended once the signal has been calm after it and any rebound. Its pair may still
// come.
pub data Pulse {
  alerted_at: Duration,  // Its own hint, or that of the first pulse whose place it has taken.
  hinted_at: Duration,
  peak: Reading,
  last_movement: Duration,
  has_ended: Bool = false,
  has_rebounded: Bool = false,  // The signal has moved on the other side of zero since the peak.
  rival: Rival? = none,
}

// A strong pulse on the other side from one that has ended, and so far too low to be its pair. It
// may yet grow into that, or else it's the first pulse of something new.
pub data Rival { hinted_at: Duration, peak: Reading }

// What a reading is to the pulse that's being followed.
type Turn =
  | pair       // It's the second pulse.
  | mistimed   // It's too late to be the second pulse, or it would be that but is too soon.
  | faded      // The pulse was too weak to confirm anything, and has fallen.
  | new_pulse  // It's a strong or higher pulse on the same side, after this one has ended.
  | new_peak   // It's a better peak for this pulse.
  | rival      // It begins or continues a `Rival`.
  | other

pub type Side = above | below

// How the signal has moved during some unrest. One pulse keeps to one side of zero, one animal
// crosses it once, and waving goes on crossing it. A side is that of the last movement.
pub type Motion = still | one_sided(Side) | crossed_once(Side) | waving

pub data Unrest { since: Duration, last_movement: Duration, motion: Motion = :still }

pub type Detector = quiet | following(Pulse) | restless(Unrest)

// What a reading is judged by, besides the settings.
pub data Conditions {
  thresholds: Thresholds,
  air: Temperature,
  is_wary: Bool = false,
  may_hide_animal: Bool = false,  // Unrest may have both of an animal's pulses still to come.
}

// A false alarm is a hint that was given up on.
pub type Finding = nothing | background(Strength) | false_alarm | animal(Evidence)

pub fn Reading.strength(self) -> Strength { Int(@signal).abs() }

// A detector that has forgotten everything, and waits for the signal to be calm.
pub fn restless_from(now: Duration) -> Detector {
  :restless(Unrest { since: now, last_movement: now })
}

// A detector that has taken this reading as a hint.
pub fn following_from(reading: Reading) -> Detector {
  at = reading.at
  :following(Pulse { alerted_at: at, hinted_at: at, peak: reading, last_movement: at })
}

// A pulse that takes another's place is followed for as long as any other. But it only has what's
// left of that one's time with the camera, or a row of glints would hold it on.
pub fn Pulse.may_hold_camera(self, now: Duration, settings: Settings) -> Bool {
  now - @alerted_at <= longest_hint(settings)
}

// Left as a call, this adds a tenth to the time of the driver's step.
pub inline fn Detector.observe(
  edit self,
  reading: Reading,
  conditions: Conditions,
  settings: Settings,
) -> Finding {
  proved require if conditions.is_wary and self is :following(pulse) { not pulse.has_ended }

  claim never allocates

  // A quiet detector takes every hint, and nothing less.
  claim if old self is :quiet {
    (self is :following(_)) == (Int(reading.signal).abs() >= conditions.thresholds.hint)
  }

  // A pair of matching pulses is never passed over.
  claim if old self is :following(pulse)
      and completes_pair(pulse.peak, reading, conditions.thresholds, settings) {
    result is :animal(evidence) and evidence.first == pulse.peak and evidence.second == reading
  }

  // A hint runs out. Another only takes its place as a false alarm, and nothing that the signal
  // does can renew its time with the camera.
  claim if self is :following(pulse) {
    reading.at - pulse.hinted_at <= settings.max_gap * 2
      and if old self is :following(before) {
        pulse.alerted_at == before.alerted_at
          and (pulse.hinted_at == before.hinted_at or result is :false_alarm)
      } else {
        pulse.alerted_at == reading.at and pulse.hinted_at == reading.at
      }
  }

  (next, finding) = match self {
    :quiet => (listen(reading, conditions.thresholds), Finding.nothing)
    :following(pulse) => follow(pulse, reading, conditions, settings)
    :restless(unrest) => wait_for_calm(unrest, reading, conditions, settings)
  }

  self = next
  finding
}

fn listen(reading: Reading, thresholds: Thresholds) -> Detector {
  if reading.strength() < thresholds.hint { :quiet } else { following_from(reading) }
}

// Every way that a hint can end is a `return` here, and every way that another can take its place
// sets `is_replaced`. Either is a false alarm, unless an animal or a weak pulse is found.
fn follow(
  before: Pulse,
  reading: Reading,
  conditions: Conditions,
  settings: Settings,
) -> (Detector, Finding) {
  Conditions { thresholds, air, is_wary, .. } = conditions

  // Calm ends a wary trap's hint, so that separate spikes can't pair up.
  if is_wary and before.after(reading, thresholds).has_ended { return (:quiet, :false_alarm) }

  // A rival takes over first, since this very reading may be its pair.
  var pulse = before, is_replaced = false
  if before.rival is some(rival) and before.gives_way_to(rival, reading, thresholds, settings) {
    pulse = before.successor(rival.hinted_at, rival.peak, reading.at)
    is_replaced = true
  }

  match pulse.turn(reading, thresholds, settings) {
    :pair => {
      evidence = pulse.evidence(reading, thresholds, air, settings)
      return (restless_from(reading.at), :animal(evidence))
    }
    :mistimed => return (give_up(pulse, reading, thresholds), :false_alarm)
    :faded =>
      return (:quiet, if is_replaced { :false_alarm } else { :background(pulse.peak.strength()) })
    :new_pulse => {
      pulse = pulse.successor(reading.at, reading, reading.at)
      is_replaced = true
    }
    :new_peak => pulse = pulse.successor(pulse.hinted_at, reading, reading.at)
    :rival => pulse = pulse.with_rival(reading)
    :other => pulse = pulse.after(reading, thresholds)
  }

  if pulse.has_run_out(reading.at, settings) {
    return (give_up(pulse, reading, thresholds), :false_alarm)
  }

  (:following(pulse), if is_replaced { :false_alarm } else { :nothing })
}

fn Pulse.turn(self, reading: Reading, thresholds: Thresholds, settings: Settings) -> Turn {
  gap = reading.at - @peak.at
  if gap > settings.max_gap { return :mistimed }
  if @is_matched_by(reading, thresholds) {
    return if gap < settings.min_gap { :mistimed } else { :pair }
  }

  // A strong pulse on the same side as one that's over takes its place, even if it's lower. A gap
  // from the earlier peak would make a running animal seem slow, and still in the frame.
  height = @peak.height_of(reading)
  is_over = @has_ended or @has_rebounded
  if height > @peak.strength() or (is_over and height >= thresholds.confirm) {
    return if @has_ended { :new_pulse } else { :new_peak }
  }

  if @peak.strength() < thresholds.confirm {
    return if @peak.has_fallen(reading, thresholds) { :faded } else { :other }
  }

  // A glint's rebound comes with no calm before it, so it's never a rival.
  if @has_ended and -height >= thresholds.confirm { :rival } else { :other }
}

// The two elements see the same body, so their pulses are alike. A flash of sunlight makes one
// pulse and only a small rebound.
fn Pulse.is_matched_by(self, reading: Reading, thresholds: Thresholds) -> Bool {
  first = @peak.strength()
  second = -@peak.height_of(reading)
  min(first, second) >= thresholds.confirm and second >= first / 3
}

// A rival takes a pulse's place once it can no longer grow into that one's pair.
fn Pulse.gives_way_to(
  self,
  rival: Rival,
  reading: Reading,
  thresholds: Thresholds,
  settings: Settings,
) -> Bool {
  gap = reading.at - @peak.at
  if gap > settings.max_gap { return true }
  if gap >= settings.min_gap and @is_matched_by(reading, thresholds) { return false }
  rival.peak.has_fallen(reading, thresholds) or @has_run_out(reading.at, settings)
}

// Without the camera, calm ends a hint as it does a wary trap's. Otherwise a glint could pair with
// a fast animal, which would be gone by the time that the camera had started. But an animal that's
// so slow as to leave calm between its own pulses is spared. Its first lasts at least as long.
fn Pulse.has_run_out(self, now: Duration, settings: Settings) -> Bool {
  is_slow = not @has_rebounded and @last_movement - @hinted_at >= calm_time
  now - @hinted_at > longest_hint(settings)
    or (@has_ended and not is_slow and not @may_hold_camera(now, settings))
}

// Each new peak starts the gap again, so a signal that keeps creeping up would hold the camera on
// for good. An animal's pulse takes no longer to rise than the gap that follows it.
fn longest_hint(settings: Settings) -> Duration { settings.max_gap * 2 }

// The calm so far still counts, since waiting for another would hide an animal that's just
// arriving.
fn give_up(pulse: Pulse, reading: Reading, thresholds: Thresholds) -> Detector {
  if pulse.has_ended { return :quiet }
  :restless(Unrest {
    since: reading.at,
    last_movement: pulse.after(reading, thresholds).last_movement,
  })
}

// A pulse that's followed afresh from this peak, and keeps only this one's time with the camera.
fn Pulse.successor(self, hinted_at: Duration, peak: Reading, now: Duration) -> Pulse {
  Pulse { alerted_at: @alerted_at, hinted_at, peak, last_movement: now }
}

fn Pulse.after(self, reading: Reading, thresholds: Thresholds) -> Pulse {
  if @has_ended { return self }
  if reading.strength() >= thresholds.hint {
    has_rebounded = @has_rebounded or @peak.height_of(reading) < 0
    return Pulse { ..self, last_movement: reading.at, has_rebounded }
  }

  Pulse { ..self, has_ended: reading.at - @last_movement >= calm_time }
}

fn Pulse.with_rival(self, reading: Reading) -> Pulse {
  var rival = @rival else Rival { hinted_at: reading.at, peak: reading }
  if reading.strength() > rival.peak.strength() { rival.peak = reading }
  Pulse { ..self, rival }
}

fn Pulse.evidence(
  self,
  second: Reading,
  thresholds: Thresholds,
  air: Temperature,
  settings: Settings,
) -> Evidence {
  Evidence {
    hinted_at: @hinted_at,
    first: @peak,
    second,
    thresholds,
    air,

    // With calm between them, the first pulse may have been a glint, and not the animal's.
    direction: if @has_ended {
      :unknown
    } else {
      direction(@peak.signal, air, settings.coat_temperature)
    },
  }
}

// How far a reading is from zero. It's positive on the same side as this one.
fn Reading.height_of(self, reading: Reading) -> Int {
  if @signal > 0 { Int(reading.signal) } else { -Int(reading.signal) }
}

// Whether the pulse with this peak has fallen by this reading. It has to fall well below the hint,
// or noise on an animal's rising edge would end it.
fn Reading.has_fallen(self, reading: Reading, thresholds: Thresholds) -> Bool {
  @height_of(reading) <= thresholds.hint / 2
}

fn wait_for_calm(
  unrest: Unrest,
  reading: Reading,
  conditions: Conditions,
  settings: Settings,
) -> (Detector, Finding) {
  lasted = reading.at - unrest.since
  if reading.strength() < conditions.thresholds.hint {
    is_over = reading.at - unrest.last_movement >= calm_time or lasted >= longest_restlessness
    return (if is_over { :quiet } else { :restless(unrest) }, :nothing)
  }

  next = Unrest { ..unrest, last_movement: reading.at, motion: unrest.motion.after(reading) }
  is_background = lasted > patience(next.motion, conditions.may_hide_animal, settings)
  (:restless(next), if is_background { :background(reading.strength()) } else { :nothing })
}

fn Motion.after(self, movement: Reading) -> Motion {
  side: Side = if movement.signal > 0 { :above } else { :below }
  match self {
    :still => :one_sided(side)
    :one_sided(last) => if side == last { self } else { :crossed_once(side) }
    :crossed_once(last) => if side == last { self } else { :waving }
    :waving => :waving
  }
}

// How long movement has to go on to be background. Waving has to be learned well before the
// detector starts again. Movement on one side may be the rest of an animal's second pulse, which
// takes up to a gap to rise and another to fall. A whole animal takes twice that.
fn patience(motion: Motion, may_hide_animal: Bool, settings: Settings) -> Duration {
  match motion {
    :still | :one_sided(_) => settings.max_gap * 2
    :crossed_once(_) if may_hide_animal => settings.max_gap * 4
    :crossed_once(_) | :waving => min(settings.max_gap, longest_restlessness / 2)
  }
}

// In air that's hotter than its coat an animal looks cold, so its pulses come the other way round.
// Within two degrees of the coat, there's no telling which.
fn direction(first_signal: i16, air: Temperature, coat: Temperature) -> Direction {
  contrast = Int(coat) - air
  if contrast.abs() < 20 { return :unknown }
  if (first_signal > 0) == (contrast > 0) { :left_to_right } else { :right_to_left }
}
