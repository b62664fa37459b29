// A driver that wakes a camera trap in stages, from a two-element heat sensor.

pub module

must not panic

import ./board { Board, Pins, Status }
import ./core/camera { Camera, Situation }
import ./core/detector { Detector }
import ./core/energy
import ./core/filter { Filter }
import ./core/settings
import ./core/tuner { Background }

pub type BadBounds = settings.BadBounds
pub type Bounds = settings.Bounds
pub type Level = settings.Level
pub type Settings = settings.Settings
pub type Span = settings.Span
pub type Temperature = settings.Temperature

pub type Strength = tuner.Strength
pub type Thresholds = tuner.Thresholds

pub type Direction = detector.Direction
pub type Evidence = detector.Evidence
pub type Reading = detector.Reading

pub type Account = energy.Account
pub type Draw = energy.Draw
pub type Load = energy.Load

pub type Fate = camera.Fate
pub type Miss = camera.Miss
pub type MissReason = camera.MissReason
pub type Picture = camera.Picture
pub type Shot = camera.Shot
pub type Trigger = camera.Trigger

// How long the processor sleeps while it follows a pulse or has work in hand, while it waits for
// the sensor to calm or the camera to linger, and when there's nothing to do.
const busy_sleep = 10ms
const waiting_sleep = 50ms
const idle_sleep = 1s

// This is a little under `idle_sleep`, so that a timer that's early doesn't skip every other one.
const survey_interval = 900ms
const climate_interval = 10s

// What happened in one step. Nearly always, it's nothing.
pub data Report { trigger: Trigger?, picture: Picture? }

// It's unique because it stands for the board. A copy wouldn't know about the other's flashes.
pub unique type Driver {
  pub readonly settings: Settings,
  pub readonly account: Account = Account {},  // It's up to date as of the last wake.

  // The last wake at which the flash or the motor may have been on. A driver starts out disturbed,
  // in case the processor was reset just after a flash.
  pub readonly disturbed_at: Span = 0s,

  air: Temperature = 0,
  background: Background = Background(),
  detector: Detector = detector.restless_from(0s),
  camera: Camera = Camera(),
  filter: Filter = Filter(),
  pins: Pins = Pins {},
  next_survey: Duration = 0s,
  next_climate: Duration = 0s,
}

pub fn Driver.new(settings: Settings = Settings {}) -> Driver { Driver { settings } }

// The time of the last wake, counted from when the driver was made.
pub fn Driver.now(self) -> Span { @account.elapsed }

pub fn Driver.thresholds(self) -> Thresholds {
  tuner.thresholds(@settings, @air, @background.strength())
}

// Sleeps until there may be something to do, and does it. Call it again as soon as it returns.
pub fn Driver.step(edit self) -> Report uses board.Board {
  @sleep()
  now = @now()
  if @is_disturbing() { @disturbed_at = now }
  @check_climate()

  status = Board.read()
  @listen(Reading { at: now, signal: status.signal })

  is_hinted = @detector is :following(_)
  needs_flash = @filter.is_set_for_night()
  orders = @camera.advance(Situation { now, status, is_hinted, needs_flash }, @settings)
  @filter.advance(now, not is_hinted and not @camera.is_occupied(), @settings)
  if @is_disturbing() {
    @disturbed_at = now
    @detector = detector.restless_from(now)
  }

  // The pins go first, so that the charger has stopped before a write starts.
  @pins = Pins {
    is_camera_on: @camera.is_powered,
    is_charger_on: orders.should_charge,
    motor: @filter.motor,
  }

  Board.set_pins(@pins)
  if orders.trigger is some(:shot(shot)) { Board.fire_shutter(shot.has_flash) }
  if orders.write is some(shot) { Board.start_write(shot) }
  Report { trigger: orders.trigger, picture: orders.finished }
}

fn Driver.is_disturbing(self) -> Bool { @filter.motor is not :off or @camera.is_flashing() }

fn Driver.sleep(edit self) {
  // Unless the signal is quiet, it may well be over the threshold, and there'd be no sleep at all.
  threshold: Level? = if @detector is :quiet { @thresholds().hint } else { none }
  awake = Board.lap()
  Board.sleep(@sleep_limit(), threshold)
  asleep = Board.lap()
  energy.record(edit @account, awake, asleep, @pins, @camera.work is :writing(_, _))
}

fn Driver.sleep_limit(self) -> Span {
  has_work = @camera.is_occupied() or @pins.is_charger_on or @pins.motor is not :off
  if has_work or @detector is :following(_) { return busy_sleep }
  if @camera.is_powered or @detector is :restless(_) { waiting_sleep } else { idle_sleep }
}

fn Driver.check_climate(edit self) {
  // The flash would pass for daylight.
  if @now() < @next_climate or @camera.is_flashing() { return }

  climate = Board.read_climate()
  @air = climate.air
  @filter.see_light(climate.lux, @settings)
  @next_climate = @now() + climate_interval
}

fn Driver.listen(edit self, reading: Reading) {
  // The trap's own noise is neither an animal nor background. And the camera takes one animal at a
  // time.
  if reading.at - @disturbed_at <= @settings.settle or @camera.waiting is not none {
    @detector = detector.restless_from(reading.at)
    return
  }

  match @detector.observe(reading, @thresholds(), @air, @settings) {
    :animal(evidence) => @camera.confirm(evidence)
    // More than the upper bound can't raise the thresholds, and would only take longer to fade.
    :background(strength) => @background.learn(min(strength, @settings.bounds.highest))
    :nothing => if @detector is :quiet and reading.at >= @next_survey {
      @background.survey(reading.strength())
      @next_survey = reading.at + survey_interval
    }
  }
}
