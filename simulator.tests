import sim
import tasks
import ./scene { Weather }
import ./trapwake { Evidence, Reading, Thresholds }

const camera_on = Pins { is_camera_on: true }
const charging = Pins { is_camera_on: true, is_charger_on: true }

const any_shot = Shot {
  at: 0s,
  has_flash: true,
  evidence: Evidence {
    hinted_at: 0s,
    first: Reading { at: 0s, signal: 1 },
    second: Reading { at: 1s, signal: -1 },
    thresholds: Thresholds { hint: 1, confirm: 1 },
    air: 0,
    direction: :unknown,
  },
  encounter: 1,
  place: 1,
}

const any_summary = Summary { number: 1, first_at: 1s, last_at: 1s, misses: 1, unknown: 1 }

fn at_night() -> Simulator {
  Simulator(Scene([Weather { celsius: 10.0, lux: 0.0 }], [Visit { at: 60s }]))
}

with Board = at_night()

fn after(time: Span) -> Status {
  Board.sleep(time, none)
  Board.read()
}

fn take_a_picture() {
  Board.set_pins(charging)
  _ = after(1s)
  Board.set_pins(camera_on)
  Board.fire_shutter(true)
  _ = after(40ms)
}

test "the comparator ends a sleep when an animal comes" {
  Board.sleep(1h, 100)
  expect Board.lap() == 60.04s
}

test "the camera and the flash are slow, and the flash leaks" {
  Board.set_pins(charging)
  expect after(590ms) is Status { camera: :busy, is_flash_charged: false, .. }
  expect after(10ms) is Status { camera: :ready, is_flash_charged: false, .. }
  expect after(300ms).is_flash_charged

  Board.set_pins(Pins {})
  expect after(59s).is_flash_charged
  expect not after(2s).is_flash_charged
}

test "the flash rings the sensor, and the picture takes a while to write" {
  take_a_picture()
  Board.start_write(any_shot)
  expect after(35ms) is Status { card: :busy, signal: 1400..=1600, .. }
  expect after(550ms) is Status { card: :idle, signal: -1600..=-1400, .. }
  expect Board.photos == [Photo { shot: any_shot, subject: none }]
}

test "a summary takes as long to write as a picture, and isn't on the card if that fails" {
  is_failing = each(false, true)
  if is_failing { Board.fault = :card_fails }
  Board.set_pins(camera_on)
  _ = after(1s)
  Board.start_summary_write(any_summary)
  expect after(399ms) is Status { camera: :busy, card: :busy, .. } and Board.summaries == []

  status = after(1ms)
  expect status.camera is :ready and status.card == if is_failing { :failed } else { :idle }
  expect Board.summaries == if is_failing { [] } else { [any_summary] }
  expect Board.photos == [] and Board.meter.card == 400ms
}

// The signal at each millisecond of the second after a flash.
fn signals_after_flash(ringing: Span) -> List<i16> {
  with Board = Simulator(at_night().scene, Hardware { ringing, wake: 0s }) {
    Board.set_pins(charging)
    _ = after(1s)
    Board.fire_shutter(true)
    List.filled_by(1000, _ => after(1ms).signal)
  }
}

fn is_hiss(signal: i16) -> Bool { -6 <= signal <= 6 }

test "a sensor that's given no ringing doesn't ring" { expect signals_after_flash(0s).all(is_hiss) }

type RingingMs = Int where 20 <= it <= 900

test "the sensor rings until its time is nearly up, and not after" (ringing: RingingMs) {
  signals = signals_after_flash(1ms * ringing)
  expect not signals[ringing - 5..ringing].all(is_hiss)
  expect signals[ringing..].all(is_hiss)
}

type Misuse =
  | early_shutter
  | charge_during_write
  | write_during_charge
  | summary_before_picture
  | summary_without_power
  | summary_during_charge

fn commit(misuse: Misuse) {
  take_a_picture()
  match misuse {
    :early_shutter => Board.fire_shutter(false)
    :charge_during_write => {
      Board.start_write(any_shot)
      Board.set_pins(charging)
    }
    :write_during_charge => {
      Board.set_pins(charging)
      Board.start_write(any_shot)
    }
    :summary_before_picture => Board.start_summary_write(any_summary)
    :summary_without_power => {
      Board.set_pins(Pins {})
      Board.start_summary_write(any_summary)
    }
    :summary_during_charge => {
      Board.start_write(any_shot)
      _ = after(1s)
      Board.set_pins(charging)
      Board.start_summary_write(any_summary)
    }
  }
}

test "a driver that breaks a rule of the hardware is caught" {
  sim.allow_panics(1)
  misuse = each(Misuse.all)
  expect tasks.isolated(() => with Board = at_night() { commit(misuse) }) fails tasks.StopReport {
    ..,
  }
}
