// The driver on a board whose readings are set by hand. The tests on the simulated board are in
// tests/.
import ./board { Climate }

// A board whose readings are set by hand. Every sleep runs to its limit, or to `longest_sleep`.
shared type Bench {
  status: Status = Status { signal: 0, camera: :ready, card: :idle, is_flash_charged: true },
  climate: Climate = Climate { air: 100, lux: 0 },
  elapsed: Span = 0s,
  longest_sleep: Span = 1s,
  comparator_trips_after: Span = 1s,  // Whatever the signal is.
}

Bench is Board {
  fn lap(edit self) -> Span { replace(edit @elapsed, 0s) }

  fn sleep(edit self, limit: Span, threshold: Level?) {
    @elapsed += min(
      min(limit, @longest_sleep),
      if threshold is none { limit } else { @comparator_trips_after },
    )
  }

  fn read(self) -> Status { @status }
  fn read_climate(self) -> Climate { @climate }
  fn set_pins(self, _pins: Pins) {}
  fn fire_shutter(edit self, _has_flash: Bool) { @status.camera = :has_picture }
  fn start_write(edit self, _shot: Shot) { @status.camera = :ready }
  fn start_summary_write(self, _summary: Summary) {}
}

with Board = Bench {}

// The thresholds in the bench's air, with nothing in the background.
const resting = Thresholds { hint: 80, confirm: 160 }

// A driver that has moved its filter, and is quiet.
fn settled(settings: Settings = Settings {}) -> Driver {
  var driver = Driver(settings)
  _ = driver.hold(0, 3s)
  driver
}

// Holds the signal for at least this long, and returns the triggers.
fn Driver.hold(edit self, signal: i16, time: Duration) -> List<Trigger> {
  Board.status.signal = signal
  end = @now() + time
  var triggers = List<Trigger>()
  while @now() < end {
    if @step().trigger is some(trigger) { triggers.push(trigger) }
  }

  triggers
}

// Gives the two pulses of an animal, and returns the triggers.
fn Driver.swing(edit self) -> List<Trigger> {
  @hold(900, 1ms) + @hold(900, 100ms) + @hold(-900, 1ms)
}

// Swings the signal from side to side for two minutes, and returns the triggers.
fn Driver.wave(edit self, height: i16, quarter_period: Duration) -> List<Trigger> {
  end = @now() + 2m
  var triggers = List<Trigger>()
  while @now() < end {
    for signal in [height, 0, -height, 0] { triggers += @hold(signal, quarter_period) }
  }

  triggers
}

// Gives one pulse and then a lull, which should make no trigger.
fn Driver.lone_pulse(edit self, signal: i16, lull: Duration = 4s) {
  expect @hold(signal, 1ms) + @hold(0, lull) == []
}

fn Driver.make_wary(edit self) {
  for _ in 0..5 { @lone_pulse(900) }
}

fn Driver.step_until(edit self, is_there: fn(Driver) -> Bool) {
  while not is_there(self) { _ = @step() }
}

// ---- Pictures, and the camera.

test "an animal at night is hinted, shot with the flash, and written with its evidence" {
  var driver = settled()
  expect driver.pins == Pins {}

  Board.status.is_flash_charged = false
  expect driver.hold(90, 1ms) == []
  expect driver.pins == Pins { is_camera_on: true, is_charger_on: true }

  Board.status.is_flash_charged = true
  [:shot(shot)] = driver.swing() else panic("there was no shot")
  expect shot.has_flash and shot.evidence.direction == :left_to_right
  expect driver.step() == Report { trigger: none, picture: none }
  expect Board.start_write.calls.map(call => call.args.shot) == [shot]
  expect driver.step().picture == Picture { shot, fate: :saved }

  _ = driver.hold(0, 3s)
  expect driver.pins == Pins {}
}

test "a shot's evidence has the thresholds that confirmed it, though they've moved since" {
  var driver = settled()
  _ = driver.hold(100, 1ms) + driver.hold(0, 1ms) + driver.hold(0, 2s)
  Board.status.camera = :busy
  expect driver.hold(900, 2500ms) + driver.hold(-900, 1ms) == []
  confirmed_by = driver.thresholds()
  expect confirmed_by.confirm > 200

  Board.climate.air = -300
  expect driver.hold(0, 2s) == [] and driver.thresholds() != confirmed_by

  Board.status.camera = :ready
  [:shot(shot)] = driver.hold(0, 1ms) else panic("there was no shot")
  expect shot.evidence.thresholds == confirmed_by and shot.evidence.air == 100
}

test "the slowest animal and a dead camera keep it on for 14 seconds between reports" {
  var driver = settled()
  Board.status.camera = :busy
  expect driver.swing() + driver.hold(0, 220ms) == []
  expect driver.hold(0, 1ms) is [:miss(_)]
  reported_at = driver.now()
  camera_before = driver.account.camera

  // The next hint comes as the camera's lingering ends, and peaks as late as it can.
  expect driver.hold(0, 1950ms) == []
  for step in 0..=300 { expect driver.hold(i16(600 + step), 1ms) == [] }
  expect driver.hold(0, 2990ms) + driver.hold(-900, 1ms) == []
  [:miss(miss)] = driver.hold(0, 7s) else panic("there was no miss")
  expect miss.at - reported_at == 14s + 10ms
  expect driver.account.camera - camera_before == driver.now() - reported_at
}

test "a camera that hung stays off, and doesn't linger" {
  var driver = settled()
  _ = driver.swing()
  Board.status.camera = :busy
  while driver.step().picture is none {}

  before = driver.account.camera
  _ = driver.hold(0, 5s)
  expect driver.account.camera == before
}

// ---- Sleep, and the account.

// The limit of each sleep in the next while.
fn Driver.sleeps(edit self, signal: i16, time: Duration) -> List<Span> {
  before = Board.sleep.calls.size
  _ = @hold(signal, time)
  Board.sleep.calls[before..].map(call => call.args.limit)
}

test "an idle driver sleeps a second at a time, with the comparator at the hint threshold" {
  var driver = settled()
  before = Board.sleep.calls.size
  _ = driver.hold(0, 60s)
  sleeps = Board.sleep.calls[before..].map(call => (call.args.limit, call.args.threshold))
  expect sleeps == List.filled(60, (1s, some(80)))
}

test "the driver looks every 10 ms while the flash recharges, and every 50 ms as the camera lingers" {
  var driver = settled()
  _ = driver.swing()
  Board.status.is_flash_charged = false
  _ = driver.hold(0, 20ms)
  expect driver.pins.is_charger_on and driver.sleeps(0, 500ms) == List.filled(50, 10ms)

  Board.status.is_flash_charged = true
  expect driver.sleeps(0, 1010ms) == [10ms] + List.filled(20, 50ms)
  expect driver.pins == Pins { is_camera_on: true }
}

test "a stuck sensor wakes the processor twenty times a second" {
  var driver = settled()
  _ = driver.hold(32_767, 5s)
  expect driver.sleeps(32_767, 10s) == List.filled(200, 50ms)
}

test "the account has the time between sleeps as the processor's" {
  var driver = settled()
  before = driver.account
  Board.elapsed = 7ms
  _ = driver.step()
  expect driver.account == Account { ..before, elapsed: before.elapsed + 1007ms, processor: 7ms }
  expect driver.account.motor == 200ms
}

// ---- The thresholds, and waving grass.

type GrassHeight = i16 where 200 <= it <= 1300
type QuarterPeriodMs = Int where 100 <= it <= 400

test "the thresholds follow the air and the background" {
  var driver = settled()
  Board.climate.air = 200
  _ = driver.hold(0, 10s)
  expect driver.thresholds() == Thresholds { hint: 40, confirm: 80 }

  _ = driver.hold(60, 1ms) + driver.hold(0, 1ms)
  expect driver.thresholds() == Thresholds { hint: 91, confirm: 136 }

  _ = driver.hold(0, 10m)
  expect driver.thresholds() == Thresholds { hint: 40, confirm: 80 }
}

test "the owner's coat temperature and sensitivity set the thresholds and the direction" {
  var driver = settled(Settings { coat_temperature: 0, counts_per_degree: 20 })
  expect driver.thresholds() == Thresholds { hint: 100, confirm: 200 }
  [:shot(shot)] = driver.swing() else panic("there was no shot")
  expect shot.evidence.direction == :right_to_left
}

test "the background halves in about three minutes, however often the processor wakes" {
  var driver = settled()
  _ = driver.hold(150, 1ms) + driver.hold(0, 1ms)
  Board.longest_sleep = each(1s, 999ms, 100ms, 10ms)
  _ = driver.hold(0, 150s)
  expect driver.background.strength() > 75

  _ = driver.hold(0, 30s)
  expect driver.background.strength() < 75
}

test "waving grass is learned when the longest gap is set for a tortoise" {
  var driver = settled(Settings { max_gap: 10s })
  expect driver.wave(600, 300ms).size == 1
}

test "grass that the bounds have room for makes one picture, or the herd limit if it's violent" (
  height: GrassHeight,
  quarter_period: QuarterPeriodMs,
  extra_gap_quarters: u8,
  is_night: Bool,
) {
  Board.climate.lux = if is_night { 0 } else { 500 }
  herd_limit = each(1, 20)
  var driver = settled(Settings { max_gap: 1s + 250ms * extra_gap_quarters, herd_limit })
  expect driver.wave(height, 1ms * quarter_period).size
    == if height >= 640 { herd_limit } else { 1 }
  expect driver.thresholds().confirm > height
}

test "violent grass costs no more when encounters are short" {
  // Past the herd limit, grass that beats the upper bound gets a picture after each ten seconds of
  // unrest.
  (height, pictures) = each((1300, 20), (30_000, 28))
  Board.climate.lux = each(u32(0), 500)

  // Otherwise a dip would last for a whole idle sleep, and so be a calm.
  Board.longest_sleep = 50ms
  var driver = settled(Settings { encounter_gap: each(1m, 5s, 1s, 0s) })
  expect driver.wave(i16(height), 300ms).size == pictures
}

// ---- The flash, the motor and the climate.

test "the flash's ringing makes no picture, and doesn't raise the thresholds" {
  var driver = settled()
  expect driver.swing().size == 1

  // A lull in it would be long enough for the detector alone to start again.
  expect driver.hold(0, 600ms) + driver.swing() + driver.hold(0, 600ms) == []
  expect driver.thresholds() == resting
  expect driver.swing().size == 1
}

test "the motor waits for an animal's picture, and its own noise makes none" {
  var driver = settled()
  Board.climate.lux = 500
  _ = driver.hold(0, 15s)
  _ = driver.hold(900, 2500ms)
  expect driver.now() > 20.1s and driver.pins.motor == :off
  expect driver.hold(-900, 1ms) is [:shot(Shot { has_flash: true, .. })]

  _ = driver.hold(0, 20ms)
  expect driver.pins.motor == :to_day
  expect driver.swing() + driver.hold(0, 700ms) + driver.swing() + driver.hold(0, 1s) == []
  expect driver.swing() is [:shot(Shot { has_flash: false, .. })]
}

test "the settling time counts from the end of a slow wake that stopped the motor" {
  var driver = Driver()
  _ = driver.hold(0, 1ms)
  driver.step_until(so_far => so_far.pins.motor is :off)

  // The board may have taken this long to get to its pins, so the sensor has only begun to ring.
  woke_at = driver.now()
  Board.elapsed = 790ms
  expect driver.hold(0, 1ms) + driver.swing() == []
  expect driver.disturbed_at == woke_at + 790ms
}

test "the filter's travel counts from the end of a slow wake that started the motor" {
  var driver = Driver()
  _ = driver.step()
  expect driver.pins.motor == :to_night

  // That wake read the climate, and the board may have taken this long to get to its pins.
  Board.elapsed = 120ms
  started_at = driver.now() + 120ms
  driver.step_until(so_far => so_far.pins.motor is :off)
  expect driver.now() - started_at == 200ms
}

test "waving that's going on as the motor stops is learned, and makes no picture" {
  // At the start, that's so however violent it is.
  (is_start, height) = each((true, 1300), (false, 600))
  Board.climate.lux = 500
  var driver = if is_start { Driver() } else { settled() }
  Board.climate.lux = 0
  driver.step_until(so_far => so_far.pins.motor is not :off)
  expect driver.wave(i16(height), 300ms) == [] and driver.thresholds().confirm > height
}

test "the owner's light levels and travel time move the filter" {
  Board.climate.lux = 99
  var driver = settled(Settings { dusk_lux: 100, dawn_lux: 200, filter_travel: 350ms })
  expect driver.filter.is_set_for_night() and driver.account.motor == 350ms

  Board.climate.lux = 200
  _ = driver.hold(0, 22s)
  expect driver.filter.is_set_for_night()

  Board.climate.lux = 201
  _ = driver.hold(0, 22s)
  expect not driver.filter.is_set_for_night() and driver.account.motor == 700ms
}

test "the climate is read every ten seconds, however often the processor wakes" {
  var driver = settled()
  Board.longest_sleep = each(1s, 100ms)
  before = Board.read_climate.calls.size
  _ = driver.hold(0, 10m)
  expect Board.read_climate.calls.size - before == 60
}

test "the flash isn't taken for daylight" {
  var driver = settled()
  Board.climate.lux = 500
  _ = driver.hold(0, 15s)
  expect driver.swing() is [:shot(Shot { has_flash: true, .. })] and driver.now() < 20s

  // The exposure lasts past the time for the next reading, which would be the second bright one.
  Board.status.camera = :busy
  Board.climate.lux = 50_000
  _ = driver.hold(0, 2s)
  Board.status.camera = :has_picture
  Board.climate.lux = 0
  _ = driver.hold(0, 3s)
  expect Board.set_pins.calls.all(call => call.args.pins.motor is not :to_day)
}

// ---- Hints that come to nothing, and wariness.

// How long the camera is on in ten minutes of this signal, which should make no trigger.
fn Driver.camera_time_with(edit self, signal_at: fn(Duration) -> Int) -> Duration {
  start = @now()
  before = @account.camera
  while @now() < start + 10m {
    Board.status.signal = i16(signal_at(@now() - start))
    expect @step().trigger is none
  }

  @account.camera - before
}

type PulseHeight = i16 where it >= 160
type LullMs = Int where 600 <= it <= 595_000

test "a sensor that drifts makes one hint, which runs out" {
  side = each(1, -1)
  var driver = settled()
  _ = driver.hold(0, 17s)
  expect driver.camera_time_with(since => side * (200 + since / 500ms)) == 6010ms
  expect driver.pins == Pins {}
}

test "the owner's longest gap sets how long a hint lasts, and when movement becomes background" {
  var driver = settled(Settings { max_gap: 5s })
  for step in 0..1000 { _ = driver.hold(i16(200 + step), 1ms) }
  expect driver.pins.is_camera_on

  _ = driver.hold(1500, 20ms)
  expect not driver.pins.is_camera_on

  _ = driver.hold(1500, 10s)
  expect driver.thresholds().hint == 80

  _ = driver.hold(1500, 1ms)
  expect driver.thresholds().hint == 2000
}

test "a pulse that takes another's place is followed in full, but doesn't renew the camera" {
  var driver = settled()
  expect driver.hold(900, 1ms) + driver.hold(0, 2s) + driver.hold(900, 1ms) == []
  expect driver.hold(0, 2500ms) + driver.hold(900, 2s) == []
  expect driver.account.camera == 6010ms and driver.pins == Pins {}
  expect driver.hold(-900, 100ms) is [:shot(_)]
}

test "lone pulses leave the thresholds alone, and the fifth makes the trap wary" {
  var driver = settled()
  for count in 1..=6 {
    driver.lone_pulse(900)
    expect driver.thresholds() == resting
    expect driver.has(:wary) == (count >= 5)
  }
}

test "a sensor that crackles soon stops starting the camera" {
  var driver = settled()
  period = each(2s, 4s, 20s)
  crackle = driver.camera_time_with(since => if since % period < 1s { 900 } else { 0 })
  expect crackle < 30s

  // Once it has stopped, the trap trusts a hint again.
  _ = driver.hold(0, 15m)
  expect driver.thresholds() == resting
  expect driver.hold(900, 1ms) == [] and driver.pins.is_camera_on
}

test "a crackle that beats the upper bound starts the camera five times, for one hint each" {
  var driver = settled()
  for _ in 0..20 { driver.lone_pulse(30_000) }
  expect driver.account.camera == 3010ms * 5 and driver.pins == Pins {}
  expect driver.thresholds() == resting
}

test "a run of lone pulses stops costing camera time, and never costs the next animal" (
  height: PulseHeight,
  lull: LullMs,
  is_above: Bool,
) {
  var driver = settled()
  signal = if is_above { height } else { -height }
  for _ in 0..7 { driver.lone_pulse(signal, 1ms * lull) }

  before = driver.account.camera
  for _ in 0..2 { driver.lone_pulse(signal, 1ms * lull) }

  expect driver.account.camera == before
  expect driver.thresholds() == resting
  expect driver.hold(0, 4s) + driver.swing() + driver.hold(0, 1ms) is [:shot(_)]
}

test "the end of wariness is reported though a shot comes at the same wake" {
  var driver = settled()
  driver.make_wary()
  deadline = driver.false_alarms.last_at + 10m
  _ = driver.hold(0, deadline - 3s - driver.now())
  expect driver.hold(900, 1ms) == []
  expect driver.hold(900, deadline - 10ms - driver.now()) + driver.hold(-900, 1ms) == []
  expect driver.now() == deadline and driver.has(:wary)
  expect driver.step() is Report { trigger: some(:shot(_)), wary: some(:ended), .. }
}

// ---- Followers.

// A driver in daylight that has just shot an animal, and that wakes every 10 ms.
fn after_animal(peak: i16, settings: Settings = Settings {}) -> Driver {
  Board.climate.lux = 500
  Board.longest_sleep = 10ms
  var driver = settled(settings)
  expect driver.hold(peak, 100ms) + driver.hold(-peak, 1ms) is [:shot(_)]
  driver
}

test "a follower is a reading on its leader's side, and both have to be large" {
  side = each(i16(1), -1)
  (peak, signal, is_hint) =
    each((640, 640, true), (639, 900, false), (900, 639, false), (900, -900, false))
  var driver = after_animal(i16(peak) * side)
  _ = driver.hold(i16(signal) * side, 1ms)
  expect (driver.detector is :following(_)) == is_hint
}

test "a follower is expected through five seconds, and only then is movement learned" {
  var driver = after_animal(900)
  _ = driver.hold(-400, 1s) + driver.hold(400, 3990ms)
  signal = each(i16(400), 900)
  _ = driver.hold(signal, 1ms)
  expect (driver.detector is :following(_)) == (signal == 900)
  expect driver.thresholds() == resting

  if signal == 400 {
    _ = driver.hold(900, 1ms)
    expect driver.detector is :restless(_) and driver.thresholds().hint == 1351
  }
}

test "a follower's hint that comes to nothing ends the expectation" {
  var driver = after_animal(900)

  // This pair is too quick for an animal.
  expect driver.hold(900, 1ms) + driver.hold(-900, 1ms) + driver.swing() == []
  expect driver.false_alarms.count == 1
}

test "calm ends the expectation, so a weak pulse after it is learned" {
  var driver = after_animal(900)
  _ = driver.hold(0, 500ms) + driver.hold(100, 1ms) + driver.hold(0, 1ms)
  expect driver.thresholds().hint == 151
}

test "a follower is judged by its leader's threshold, though the air has changed" {
  var driver = after_animal(900)
  driver.air = -300
  expect driver.thresholds().confirm == 480
  expect driver.hold(640, 100ms) + driver.hold(-640, 1ms) is [:shot(Shot { place: 2, .. })]
}

test "a wary trap's follower doesn't start the camera until it's confirmed" {
  Board.climate.lux = 500
  var driver = settled(Settings { linger: 0s })
  driver.make_wary()
  expect driver.swing() + driver.hold(-900, 100ms) is [:shot(_)]

  before = driver.account.camera
  expect driver.hold(900, 500ms) == [] and driver.account.camera == before
  expect driver.hold(-900, 100ms) is [:shot(Shot { place: 2, .. })]
}

// ---- Encounters.

test "a confirmation at the wake that ends an encounter begins the next" {
  (delay, is_over) = each((3s, false), (3010ms, true))
  var driver = settled(Settings { encounter_gap: 3s })
  Board.longest_sleep = 10ms
  [:shot(first)] = driver.swing() else panic("there was no shot")
  expect driver.hold(0, 2500ms) + driver.hold(900, 1ms) == []
  expect driver.hold(900, first.at + delay - 10ms - driver.now()) == []

  Board.status.signal = -900
  report = driver.step()
  some(:shot(second)) = report.trigger else panic("there was no second shot")
  expect second.at - first.at == delay and (report.summary is not none) == is_over
  expect (second.encounter, second.place) == if is_over { (2, 1) } else { (1, 2) }
}

test "an animal that waits for the camera holds its encounter open, and is counted once it's missed" {
  var driver = settled(Settings { encounter_gap: 0s, coat_temperature: 100 })
  Board.status.camera = :busy
  expect driver.swing() == []
  waiting = Summary { number: 1, first_at: driver.now(), last_at: driver.now() }
  expect driver.hold(0, 220ms) == [] and driver.open_encounter() == waiting
  expect driver.step()
    is Report { trigger: some(:miss(Miss { encounter: 1, place: 1, .. })), summary: none, .. }
  expect driver.step().summary == Summary { ..waiting, misses: 1, unknown: 1 }
  expect driver.open_encounter() is none
}

// ---- A chattering comparator.

// The steps, out of this many, that report a change in the comparator's trouble.
fn Driver.chatter_reports(edit self, steps: Size, sleep: Span) -> List<(Int, Change)> {
  Board.comparator_trips_after = sleep
  var reports = List<(Int, Change)>()
  for step in 1..=steps {
    if @step().chattering is some(change) { reports.push((step, change)) }
  }

  reports
}

type SleepMs = Int where 0 <= it <= 60

test "a chattering comparator rests for a minute, and is then tried again by the same rule" {
  var driver = settled()
  expect driver.chatter_reports(19, 0s) + driver.chatter_reports(1, 50ms) == []
  expect driver.chatter_reports(20, 49_999us) == [(20, Change.began)]
  for _ in 0..2 {
    before = Board.sleep.calls.size
    expect driver.chatter_reports(1220, 0s) == []
    sleeps =
      Board.sleep.calls[before..].map(call => (call.args.limit.ms(), call.args.threshold is none))
    expect sleeps == List.filled(1200, (50, true)) + List.filled(20, (1000, false))
  }

  expect driver.chatter_reports(1201, 50ms) == [(1201, Change.ended)]
}

test "a hint starts the count of brief sleeps again" {
  var driver = settled()
  expect driver.chatter_reports(each(10, 19), 1ms) == []
  _ = driver.hold(90, 1ms) + driver.hold(0, 1ms)
  expect driver.chatter_reports(20, 1ms) == [(20, Change.began)]
}

test "any comparator leaves the processor 50 ms of sleep in every 21 wakes" (
  pattern: List<SleepMs>,
  brief_sleeps: u8,
) {
  // It cuts its sleeps to these lengths in turn, and can't touch the others.
  lengths = List.filled(Int(brief_sleeps) % 25 + 1, 0ms) + pattern.map(length => 1ms * length)
  var driver = settled(), wakes = List<Duration>()
  for step in 0..200 {
    Board.comparator_trips_after = lengths[step % lengths.size]
    _ = driver.step()
    wakes.push(driver.now())
  }

  for step in 21..200 { expect wakes[step] - wakes[step - 21] >= 50ms }
}

test "the worst comparator that isn't chattering has the processor awake for 3.8% of the time" {
  var driver = settled()
  before = driver.account
  for step in 1..=2000 {
    Board.elapsed = 100us
    expect driver.chatter_reports(1, if step % 20 == 0 { 50ms } else { 0s }) == []
  }

  expect driver.account.processor - before.processor == 200ms
  expect driver.now() - before.elapsed == 5200ms
}

// ---- A sensor that's off zero.

// Holds the signal until this time, and returns the wakes that report a change in the sensor's
// trouble.
fn Driver.offset_reports(edit self, signal: i16, end: Duration) -> List<(Duration, Change)> {
  Board.status.signal = signal
  var reports = List<(Duration, Change)>()
  while @now() < end {
    if @step().off_zero is some(change) { reports.push((@now(), change)) }
  }

  reports
}

test "a stuck sensor is reported after a minute, and its end at the first reading at rest" {
  var driver = settled()
  expect driver.offset_reports(0, 19s) + driver.offset_reports(32_000, 20s) == []
  stuck_at = driver.now()
  [(began, :began)] = driver.offset_reports(32_000, 200s) else panic("it wasn't reported once")
  expect 1m <= began - stuck_at < 1m + 50ms and driver.has(:off_zero)

  next_wake = driver.now() + 50ms
  expect driver.offset_reports(0, 5m) == [(next_wake, Change.ended)] and not driver.has(:off_zero)
}

test "a sensor that recovers within the minute isn't reported" {
  var driver = settled()
  expect driver.offset_reports(0, 19s) + driver.offset_reports(32_000, 70s) == []
  expect driver.offset_reports(0, 5m) == []
}

test "a sensor that rests away from zero is reported if that's as far as the lower bound" {
  (signal, lowest, reports) = each((20, 30, 0), (-30, 30, 1), (29, 30, 0), (20, 20, 1))
  var driver = settled(Settings { bounds: Bounds { lowest, highest: 2000 } })
  expect driver.offset_reports(i16(signal), 10m).size == reports
}
