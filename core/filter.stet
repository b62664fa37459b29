// Moves the infrared filter at dusk and dawn. The motor blinds the sensor, so that's done between
// animals and not on a hint, when it would hide the second pulse.
import ../board { Motor }
import ./settings { Settings }

type Position = unknown | day | night

pub type Filter {
  is_dark: Bool = false,
  was_bright: Bool = false,       // Whether the last light reading was above `dawn_lux`.
  position: Position = :unknown,  // Where it is, or is on its way to.
  pub readonly motor: Motor = :off,

  // The end of the wake that started the motor. It's none until that wake is over.
  pub readonly started_at: Duration? = none,
}
  claim if @motor is :off { @started_at is none }

pub fn Filter.new() -> Filter { Filter {} }

pub fn Filter.is_set_for_night(self) -> Bool { @position is :night }

pub fn Filter.see_light(edit self, lux: u32, settings: Settings) {
  // One bright reading may be headlights.
  is_bright = lux > settings.dawn_lux
  @is_dark = if @is_dark { not (is_bright and @was_bright) } else { lux < settings.dusk_lux }
  @was_bright = is_bright
}

// Starts or stops the motor, and returns whether a move at dusk or dawn has just begun. The motor
// also runs once at the start, to put the filter in a known position.
pub fn Filter.advance(edit self, now: Duration, may_start: Bool, settings: Settings) -> Bool {
  if @motor is not :off {
    if @started_at is some(at) and now - at >= settings.filter_travel {
      @motor = :off
      @started_at = none
    }

    return false
  }

  wanted: Position = if @is_dark { :night } else { :day }
  if not may_start or @position == wanted { return false }
  @motor = if @is_dark { :to_night } else { :to_day }
  replace(edit @position, wanted) is not :unknown
}

// The motor's travel counts from here, since the pins may not have been set any earlier.
pub fn Filter.end_wake(edit self, at: Duration) {
  if @motor is not :off and @started_at is none { @started_at = at }
}
