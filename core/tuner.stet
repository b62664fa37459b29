// Chooses the thresholds, from the air's temperature and the movement in the background.
import ./settings { Level, Settings, Temperature }

// A reading as large as `hint` starts the camera. A pair as large as `confirm` trips the shutter.
pub data Thresholds { hint: Level, confirm: Level } where hint <= confirm

// The size of a reading, without its sign.
pub type Strength = Int where 0 <= it <= 32_768

// The background is kept in 256ths of a count, so that a small one can still fade.
const scale = 256

// Follows the peaks of whatever moves and isn't an animal. It rises at once and falls slowly, so
// the thresholds stay up in the lull between two gusts.
pub type Background { scaled: Int = 0 } where 0 <= scaled <= 32_768 * scale

pub fn Background.new() -> Background { Background {} }

pub fn Background.strength(self) -> Strength { @scaled / scale }

// Takes in a movement that's known not to be an animal.
pub fn Background.learn(edit self, strength: Strength) { @scaled = max(@scaled, strength * scale) }

// Takes in a routine reading, about once a second. It only counts for a quarter, since it may be
// the start of an animal's pulse. With nothing moving, the background halves in 177 readings.
pub fn Background.survey(edit self, strength: Strength) {
  excess = strength * scale - @scaled
  if excess > 0 { @scaled += excess / 4 } else { @scaled -= @scaled / 256 }
}

// Warm air hides an animal, so it lowers the thresholds. Moving grass raises them.
pub fn thresholds(settings: Settings, air: Temperature, background: Strength) -> Thresholds {
  claim settings.bounds.lowest <= result.hint <= result.confirm <= settings.bounds.highest

  // The background alone doesn't wake the camera, unless the owner's bound leaves no room.
  claim result.hint > background or result.hint == settings.bounds.highest

  contrast = (Int(settings.coat_temperature) - air).abs()
  faintest_animal = contrast * settings.counts_per_degree / 10
  hint = max(faintest_animal / 2, background * 3 / 2 + 1)
  confirm = max(faintest_animal, background * 9 / 4 + 1)
  Thresholds {
    hint: hint.clamp(settings.bounds.lowest, settings.bounds.highest),
    confirm: confirm.clamp(settings.bounds.lowest, settings.bounds.highest),
  }
}

pub proof fn more_movement_never_lowers_a_threshold(
  settings: Settings,
  air: Temperature,
  calm: Strength,
  windy: Strength,
) {
  require calm <= windy

  claim thresholds(settings, air, calm).hint <= thresholds(settings, air, windy).hint
  claim thresholds(settings, air, calm).confirm <= thresholds(settings, air, windy).confirm
}

pub proof fn air_nearer_the_coat_never_raises_a_threshold(
  settings: Settings,
  near: Temperature,
  far: Temperature,
  background: Strength,
) {
  require far <= near <= settings.coat_temperature or settings.coat_temperature <= near <= far

  claim thresholds(settings, near, background).hint <= thresholds(settings, far, background).hint
  claim thresholds(settings, near, background).confirm
    <= thresholds(settings, far, background).confirm
}
