// A simulated board. It can be told to fail, and it panics if its driver breaks a rule of the
// hardware.

pub module

import ./board { Board, CameraState, Climate, Pins, Status }
import ./scene { Scene, Visit, pulse_pair }
import ./trapwake { Account, Level, Shot, Span, Summary }

pub data Hardware {
  camera_start: Span = 600ms,
  exposure: Span = 40ms,
  write: Span = 400ms,
  flash_charge: Span = 900ms,  // From empty.
  ringing: Span = 700ms,       // How long the sensor rings after a flash, or after the motor stops.
  wake: Span = 100us,          // How long the processor is busy for each reading.
}

pub type Fault =
  | camera_dead
  | exposure_hangs
  | charger_dead
  | card_fails
  | card_hangs
  | sensor_stuck
  | comparator_chatters  // It ends every sleep that's on it at once, whatever the signal is.

// A picture on the card, and the animal that was really in it.
pub data Photo { shot: Shot, subject: Visit? }

type Contents = picture(Shot) | summary(Summary)

type Stage = off | starting | ready | exposing | holding | writing

// The comparator is analog, and is simulated by looking at the signal this often.
const comparator_step = 10ms

// A full capacitor would leak away in this long. It counts as charged until it has lost a tenth.
const leak_time = 10m

// The ringing is the worst that it could be: one pair of pulses as it starts and another as it
// ends, each just like a running animal's.
const ring_counts = 1500.0
const ring_length = 300ms

pub type Simulator {
  pub readonly scene: Scene,
  pub fault: Fault? = none,

  // What's on the card.
  pub readonly photos: List<Photo> = [],
  pub readonly summaries: List<Summary> = [],

  // The board's own measurement, to hold the driver's account against.
  pub readonly meter: Account = Account {},
  pub readonly pins: Pins = Pins {},

  hardware: Hardware,
  last_lap: Duration = 0s,
  stage: Stage = :off,
  stage_began: Duration = 0s,
  subject: Visit? = none,
  last_write: Contents? = none,
  has_write_failed: Bool = false,
  charge: F64 = 0.0,  // From 0 to 1.
  is_flash_charged: Bool = false,
  disturbed_at: Duration? = none,
}

pub fn Simulator.new(take scene: Scene, hardware: Hardware = Hardware {}) -> Simulator {
  Simulator { scene, hardware }
}

pub Simulator is Board {
  fn lap(edit self) -> Span { @now() - replace(edit @last_lap, @now()) }

  fn sleep(edit self, limit: Span, threshold: Level?) {
    var slept = limit
    if threshold is some(level) {
      if @fault == :comparator_chatters { return }
      slept = 0s
      while slept < limit and Int(@signal(@now() + slept)).abs() < level {
        slept = min(slept + comparator_step, limit)
      }
    }

    @pass(slept)
  }

  fn read(edit self) -> Status {
    signal = @signal(@now())
    @pass(@hardware.wake)
    @meter.processor += @hardware.wake

    camera: CameraState = match @stage {
      :ready => :ready
      :holding => :has_picture
      :off | :starting | :exposing | :writing => :busy
    }

    Status {
      signal,
      camera,
      card: if @stage is :writing { :busy } else if @has_write_failed { :failed } else { :idle },
      is_flash_charged: @is_flash_charged,
    }
  }

  fn read_climate(self) -> Climate {
    weather = @scene.weather_at(@now())
    Climate {
      air: i16((weather.celsius * 10.0).round().to_int_clamped(-32_768, 32_767)),
      lux: u32(weather.lux.to_int_clamped(0, 4_294_967_295)),
    }
  }

  fn set_pins(edit self, pins: Pins) {
    if @stage is :writing {
      if pins.is_charger_on { panic("the charger was started during a write") }
      if not pins.is_camera_on and @fault != :card_hangs { panic("a write lost its power") }
    }

    if not pins.is_camera_on { @begin(:off) } else if @stage is :off { @begin(:starting) }
    if pins.motor != @pins.motor { @disturbed_at = @now() }
    @pins = pins
  }

  fn fire_shutter(edit self, has_flash: Bool) {
    if @stage is not :ready { panic("the shutter fired before the camera was ready") }
    if @pins.motor is not :off { panic("the shutter fired while the filter was moving") }
    if has_flash {
      if not @is_flash_charged { panic("the flash fired before it was charged") }
      @charge = 0.0
      @is_flash_charged = false
      @disturbed_at = @now()
    }

    @subject = @scene.subject(@now())
    @begin(:exposing)
  }

  fn start_write(edit self, shot: Shot) {
    if @stage is not :holding { panic("a write started with no picture") }
    @begin_write(:picture(shot))
  }

  fn start_summary_write(edit self, summary: Summary) {
    if @stage is not :ready {
      panic("a summary's write started before the camera was ready")
    }

    @begin_write(:summary(summary))
  }
}

fn Simulator.now(self) -> Duration { @meter.elapsed }

// What the converter reads. Like a real one, it stops at the ends of its range.
fn Simulator.signal(self, at: Duration) -> i16 {
  if @fault == :sensor_stuck { return 32_767 }

  var signal = @scene.signal(at)
  if @disturbed_at is some(start) {
    length = min(ring_length, @hardware.ringing)
    echo = start + @hardware.ringing - length
    signal += ring_counts * (pulse_pair(at - start, length) + pulse_pair(at - echo, length))
  }

  i16(signal.to_int_clamped(-32_768, 32_767))
}

fn Simulator.begin(edit self, stage: Stage) {
  @stage = stage
  @stage_began = @now()
}

fn Simulator.begin_write(edit self, contents: Contents) {
  if @pins.is_charger_on { panic("a write started while the flash was charging") }
  @last_write = contents
  @begin(:writing)
}

fn Simulator.pass(edit self, time: Span) {
  @meter.elapsed += time
  if @pins.is_camera_on { @meter.camera += time }
  if @pins.is_charger_on { @meter.charger += time }
  if @pins.motor is not :off { @meter.motor += time }

  @charge_flash(time)
  lasted = @now() - @stage_began
  match @stage {
    :off | :ready | :holding => {}
    :starting => if lasted >= @hardware.camera_start and @fault != :camera_dead { @begin(:ready) }
    :exposing => if lasted >= @hardware.exposure and @fault != :exposure_hangs { @begin(:holding) }
    :writing if lasted < @hardware.write or @fault == :card_hangs => @meter.card += time
    :writing => {
      @meter.card += max(@hardware.write - (lasted - time), 0s)
      @finish_write()
    }
  }
}

fn Simulator.charge_flash(edit self, time: Span) {
  if @pins.is_charger_on and @fault != :charger_dead {
    is_full = time >= @hardware.flash_charge
    @charge = if is_full {
      1.0
    } else {
      min(@charge + time.float_seconds() / @hardware.flash_charge.float_seconds(), 1.0)
    }
  } else {
    @charge = max(@charge - time.float_seconds() / leak_time.float_seconds(), 0.0)
  }

  @is_flash_charged = @charge >= if @is_flash_charged { 0.9 } else { 1.0 }
}

fn Simulator.finish_write(edit self) {
  contents = @last_write else panic("a write has its contents")
  @has_write_failed = @fault == :card_fails
  if not @has_write_failed {
    match contents {
      :picture(shot) => @photos.push(Photo { shot, subject: @subject })
      :summary(summary) => @summaries.push(summary)
    }
  }

  @begin(:ready)
}
