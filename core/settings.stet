// What the owner chooses, and the units that it's given in.

// The size of a sensor reading, in the converter's counts. Zero is left out, since a threshold of
// zero would be crossed by silence.
pub type Level = Int where 1 <= it <= 32_767

// Tenths of a degree Celsius.
pub type Temperature = i16

// A length of time that isn't negative.
pub type Span = Duration where it >= 0s

pub type Positive = Int where it >= 1

// The range that both thresholds stay in, whatever the weather does.
pub data Bounds { lowest: Level, highest: Level } where lowest <= highest

pub data BadBounds { lowest: Int, highest: Int }

BadBounds is Shown {
  fn text(self) -> Text {
    "the bounds have to be in order and from 1 to 32767, but are {@lowest} and {@highest}"
  }
}

// Checks bounds that come from outside, such as a menu or a file.
pub fn Bounds.new(lowest: Int, highest: Int) -> Bounds fails BadBounds {
  claim succeeds == (1 <= lowest <= highest <= 32_767)
  claim if succeeds { result.lowest == lowest and result.highest == highest }

  if not (1 <= lowest <= highest <= 32_767) { fail BadBounds { lowest, highest } }
  Bounds { lowest, highest }
}

pub data Settings {
  bounds: Bounds = Bounds { lowest: 30, highest: 2000 },

  // How warm an animal's coat is. The sensor only sees how much that differs from the air.
  coat_temperature: Temperature = 300,

  // The faintest pulse that's worth a picture, in counts for each degree of that difference.
  counts_per_degree: u8 = 8,

  // The time from the first pulse's peak to the second pulse. Anything quicker is an insect or an
  // electrical spike, and anything slower is two separate things.
  min_gap: Span = 50ms,
  max_gap: Span = 3s,

  // How long an animal stays in the frame once it's confirmed, as a number of its own gaps, so that
  // a running one gets less time than a walking one. A later picture would only show its tail.
  gaps_in_frame: u8 = 2,

  // How long the camera stays on after it has dealt with an animal, in case another follows.
  linger: Span = 2s,

  // An encounter ends once it has gone for longer than this without a confirmation.
  encounter_gap: Span = 1m,

  // Whether each encounter's summary is written to the card. It's reported either way.
  saves_summaries: Bool = true,

  // An animal is large if its first pulse is at least this many times the confirm threshold. The
  // trap then expects a follower, if that animal's place in its encounter is below `herd_limit`.
  large_factor: Positive = 4,
  herd_limit: Positive = 20,

  // How long an exposure, a write or a summary's wait for the camera and the card may take before
  // the camera's power is cut.
  picture_timeout: Span = 5s,

  // Night begins below `dusk_lux`, and lasts until two readings in a row are above `dawn_lux`.
  dusk_lux: u32 = 10,
  dawn_lux: u32 = 30,

  // How long the motor has to run to move the infrared filter.
  filter_travel: Span = 200ms,

  // How long the sensor goes on ringing after a flash, or after the motor has stopped.
  settle: Span = 800ms,
} where min_gap <= max_gap and dusk_lux <= dawn_lux
