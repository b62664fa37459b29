// Accounts for the battery. It keeps times and not energies, so nothing is rounded until it's asked
// for, and one account can be priced for different hardware.
import ../board { Pins }
import ./settings { Span }

// `standby` is the sensor, the comparator and the timer, which are never off.
pub type Load = standby | processor | camera | charger | card | motor

// What each load draws while it's on, in microwatts.
pub data Draw {
  standby: u32 = 150,
  processor: u32 = 15_000,
  camera: u32 = 600_000,
  charger: u32 = 2_500_000,
  card: u32 = 300_000,
  motor: u32 = 500_000,
}

pub fn Draw.microwatts(self, load: Load) -> u32 {
  match load {
    :standby => @standby
    :processor => @processor
    :camera => @camera
    :charger => @charger
    :card => @card
    :motor => @motor
  }
}

// How long each load has been on.
pub data Account {
  elapsed: Span = 0s,
  processor: Span = 0s,
  camera: Span = 0s,
  charger: Span = 0s,
  card: Span = 0s,
  motor: Span = 0s,
}

// Adds the time from one wake to the next.
pub fn record(edit account: Account, awake: Span, asleep: Span, pins: Pins, is_writing: Bool) {
  time = awake + asleep
  account.elapsed += time
  account.processor += awake
  if pins.is_camera_on { account.camera += time }
  if pins.is_charger_on { account.charger += time }
  if is_writing { account.card += time }
  if pins.motor is not :off { account.motor += time }
}

pub fn Account.time_on(self, load: Load) -> Span {
  match load {
    :standby => @elapsed
    :processor => @processor
    :camera => @camera
    :charger => @charger
    :card => @card
    :motor => @motor
  }
}

// What one load has used, rounded down.
pub fn Account.millijoules(self, load: Load, draw: Draw = Draw {}) -> Int {
  Int(@picojoules(load, draw) / 1_000_000_000)
}

// The whole trap's average draw, rounded down. It's none until some time has passed.
pub fn Account.average_microwatts(self, draw: Draw = Draw {}) -> Int? {
  if @elapsed == 0s { return none }
  total = @picojoules(:standby, draw)
    + @picojoules(:processor, draw)
    + @picojoules(:camera, draw)
    + @picojoules(:charger, draw)
    + @picojoules(:card, draw)
    + @picojoules(:motor, draw)
  Int.of(total / @elapsed.micros())
}

fn Account.picojoules(self, load: Load, draw: Draw) -> i128 {
  i128(@time_on(load).micros()) * draw.microwatts(load)
}
