import ../board { CameraState, CardState }
import ./detector { Reading }
import ./tuner { Thresholds }

// It's confirmed at 1 s with a gap of 400 ms, so it's in the frame until 1.8 s.
const fox = Evidence {
  hinted_at: 300ms,
  first: Reading { at: 600ms, signal: 400 },
  second: Reading { at: 1s, signal: -250 },
  thresholds: Thresholds { hint: 100, confirm: 200 },
  air: 100,
  direction: :left_to_right,
}

const night_shot = Shot { at: 1s, has_flash: true, evidence: fox, encounter: 3, place: 2 }

fn Camera.wake(
  edit self,
  now: Duration,
  camera: CameraState,
  card: CardState = :idle,
  is_flash_charged: Bool = false,
  has_trusted_hint: Bool = false,
  needs_flash: Bool = true,
) -> Orders {
  status = Status { signal: 0, camera, card, is_flash_charged }
  @advance(Situation { now, status, has_trusted_hint, needs_flash }, Settings {})
}

fn with_fox_waiting() -> Camera {
  var camera = Camera()
  _ = camera.wake(300ms, :busy, has_trusted_hint: true)
  camera.confirm(Sighting { evidence: fox, encounter: 3, place: 2 })
  camera
}

fn exposing() -> Camera {
  var camera = with_fox_waiting()
  _ = camera.wake(1s, :ready, is_flash_charged: true)
  camera
}

test "a hint starts the camera, and the charger if it's dark, but not the shutter" {
  is_dark = each(false, true)
  var camera = Camera()
  expect not camera.wake(0s, :busy, needs_flash: is_dark).should_charge and not camera.is_powered

  orders = camera.wake(1s, :busy, has_trusted_hint: true, needs_flash: is_dark)
  expect camera.is_powered and orders.should_charge == is_dark

  charged =
    camera.wake(2s, :ready, is_flash_charged: true, has_trusted_hint: true, needs_flash: is_dark)
  expect camera.is_powered and not charged.should_charge and charged.trigger is none

  // The hint came to nothing.
  expect not camera.wake(2010ms, :ready, needs_flash: is_dark).should_charge
    and not camera.is_powered
}

test "after an animal, the camera lingers and the flash recharges" {
  var camera = exposing()
  _ = camera.wake(1.1s, :has_picture)
  _ = camera.wake(1.5s, :ready)
  expect camera.wake(3499ms, :ready).should_charge and camera.is_powered
  expect not camera.wake(3.5s, :ready).should_charge and not camera.is_powered
}

test "the shutter waits for the camera, and then for the flash" {
  var camera = with_fox_waiting()
  expect camera.wake(1s, :busy, is_flash_charged: true).trigger is none
  expect camera.wake(1.2s, :ready).trigger is none
  expect camera.wake(1.8s, :ready, is_flash_charged: true).trigger
    == :shot(Shot { ..night_shot, at: 1.8s })
}

test "by day the shutter doesn't wait for the flash" {
  var camera = with_fox_waiting()
  expect camera.wake(1s, :ready, needs_flash: false).trigger
    == :shot(Shot { ..night_shot, has_flash: false })
}

fn reason_for_miss(state: CameraState, is_flash_charged: Bool) -> MissReason? {
  var camera = with_fox_waiting()
  :miss(miss) = try camera.wake(1801ms, state, :idle, is_flash_charged).trigger else return none
  miss.reason
}

test reason_for_miss {
  :busy, true   => :camera_not_ready
  :ready, false => :flash_not_ready
  :ready, true  => :too_late
}

test "the charger waits from the shutter until the write has ended" {
  (card, fate) = each((CardState.idle, Fate.saved), (CardState.failed, Fate.card_failed))
  var camera = exposing()
  nothing = Orders { should_charge: false, trigger: none, write: none, finished: none }
  expect camera.wake(1.1s, :busy, has_trusted_hint: true) == nothing
  expect camera.wake(1.2s, :has_picture) == Orders { ..nothing, write: night_shot }
  expect camera.wake(1.3s, :busy, :busy, has_trusted_hint: true) == nothing
  expect camera.wake(1.4s, :ready, card)
    == Orders { ..nothing, should_charge: true, finished: Picture { shot: night_shot, fate } }
}

test "an exposure that hangs is reported, and the power is cut" {
  var camera = exposing()
  expect camera.wake(6s, :busy).finished is none and camera.is_powered
  expect camera.wake(6001ms, :busy, has_trusted_hint: true).finished?.fate == :camera_stuck
  expect not camera.is_powered and not camera.is_occupied()
}

test "a picture that times out behind a busy card is the card's fault" {
  state = each(CameraState.busy, CameraState.has_picture)
  var camera = exposing()
  expect camera.wake(6s, state, :busy) is Orders { write: none, finished: none, .. }
  expect camera.wake(6001ms, state, :busy).finished?.fate == :card_stuck
}

test "a write that hangs is reported, and the charger stays off while the card is busy" {
  var camera = exposing()
  _ = camera.wake(2s, :has_picture)
  expect camera.wake(7s, :busy, :busy).finished is none and camera.is_powered
  expect camera.wake(7001ms, :busy, :busy).finished?.fate == :card_stuck and not camera.is_powered
  expect not camera.wake(8s, :busy, :busy, has_trusted_hint: true).should_charge
    and camera.is_powered
}
