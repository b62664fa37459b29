// What the driver needs from the hardware.

pub module

// A camera that's off, starting or exposing is `busy`. It holds a picture until that's written.
pub type CameraState = busy | ready | has_picture

// `failed` means that the card is idle, and that its last write didn't work.
pub type CardState = idle | busy | failed

pub data Status {
  signal: i16,  // The sensor's left element minus its right. Zero is at rest.
  camera: CameraState,
  card: CardState,
  is_flash_charged: Bool,
}

// The motor moves the infrared filter in front of the lens for the day, and away for the night.
pub type Motor = off | to_day | to_night
