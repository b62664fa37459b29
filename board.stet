// What the driver needs from the hardware.

pub module

import ./trapwake { Level, Shot, Span, Summary, Temperature }

// Only `sleep` may take long. The rest start their work and return.
pub port Board {
  // The time since the last call, or for the first call, since the driver was made.
  lap() -> Span

  // Stops the processor for `limit`. If there's a threshold, the comparator ends the sleep as soon
  // as the signal is that far from zero, on either side.
  sleep(limit: Span, threshold: Level?)

  read() -> Status
  read_climate() -> Climate

  // Sets the pins, which stay as they are until the next call.
  set_pins(pins: Pins)

  // Starts an exposure. The camera has to read as `busy` until that and any flash are over.
  fire_shutter(has_flash: Bool)

  // Starts writing the camera's picture to the card, with its evidence, encounter and place. The
  // card has to read as `busy` until that's over.
  start_write(shot: Shot)

  // Starts writing an encounter's summary to the card. It's only called while the camera is `ready`
  // and the card isn't `busy`, and both have to read as `busy` until it's over.
  start_summary_write(summary: Summary)
}

// A camera that's off, starting or exposing is `busy`. It holds a picture until that's written.
pub type CameraState = busy | ready | has_picture

// `failed` means that the card is idle, and that its last write didn't work.
pub type CardState = idle | busy | failed

pub data Status {
  signal: i16,  // The sensor's left element minus its right. Zero is at rest.
  camera: CameraState,
  card: CardState,
  is_flash_charged: Bool,
}

// The motor moves the infrared filter in front of the lens for the day, and away for the night.
pub type Motor = off | to_day | to_night

pub data Climate { air: Temperature, lux: u32 }

// The card is on the camera's power.
pub data Pins { is_camera_on: Bool = false, is_charger_on: Bool = false, motor: Motor = :off }
