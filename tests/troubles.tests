// The driver on a board whose sensor and comparator keep to one mood for a while, so that troubles
// have time to begin and end. The reports are checked against the board's own record.
import random
import trapwake { Driver, Level, Shot, Span, Summary, Trouble }
import trapwake/board { Board, Climate, Pins, Status }

// One wake, as the board saw it.
data Wake { at: Duration, slept: Duration, threshold: Level?, signal: i16 }

type Moody {
  signal: i16 = 0,
  trips_after: Span = 1s,
  lateness: Span = 0s,  // How long the caller takes between steps.
  now: Duration = 0s,
  last_lap: Duration = 0s,
  wakes: List<Wake> = [],
}

Moody is Board {
  fn lap(edit self) -> Span { @now - replace(edit @last_lap, @now) }

  fn sleep(edit self, limit: Span, threshold: Level?) {
    slept = if threshold is none { limit } else { min(limit, @trips_after) }
    @now += slept
    @wakes.push(Wake { at: @now, slept, threshold, signal: @signal })
  }

  fn read(edit self) -> Status {
    @now += @lateness
    Status { signal: @signal, camera: :busy, card: :idle, is_flash_charged: true }
  }

  fn read_climate(self) -> Climate { Climate { air: 100, lux: 500 } }
  fn set_pins(self, _pins: Pins) {}
  fn fire_shutter(self, _has_flash: Bool) {}
  fn start_write(self, _shot: Shot) {}
  fn start_summary_write(self, _summary: Summary) {}
}

const signals: [i16] = [0, 0, 0, 29, 30, -29, -30, 900, -32_768]
const trips: [Span] = [0s, 0s, 49ms, 50ms, 1s]
const lateness: [Span] = [0s, 950ms, 2s, 15s]

fn is_off_zero(wakes: [Wake]) -> Bool {
  last = wakes[wakes.size - 1]
  for wake in reverse wakes {
    if Int(wake.signal).abs() < 30 or (wake.signal > 0) != (last.signal > 0) { return false }
    if last.at - wake.at >= 1m { return true }
  }

  false
}

// The air never changes here, so a hint is a reading that reaches the comparator's level.
fn was_for_nothing(wake: Wake) -> Bool {
  wake.threshold is some(level) and wake.slept < 50ms and Int(wake.signal).abs() < level
}

test "troubles are reported in turn, and as the board's record shows them" (seed: u64) {
  var dice = random.new(seed), driver = Driver(), board = Moody {}
  var reported = Set<Trouble>(), is_chattering = false, rests_until = 0s
  for _ in 0..1500 {
    if dice.chance(0.04) { board.signal = signals[dice.below(signals.size)] }
    if dice.chance(0.03) { board.trips_after = trips[dice.below(trips.size)] }
    if dice.chance(0.03) { board.lateness = lateness[dice.below(lateness.size)] }

    previous_wake = driver.now()
    report = with Board = edit board { driver.step() }
    for trouble in Trouble.all {
      match report.change(trouble) {
        some(:began) => expect reported.add(trouble)
        some(:ended) => expect reported.swap_remove(trouble)
        none => {}
      }

      expect driver.has(trouble) == reported.has(trouble)
    }

    wake = board.wakes[board.wakes.size - 1]
    if previous_wake < rests_until { expect wake.threshold is none and wake.slept <= 50ms }
    if wake.threshold is not none and wake.slept >= 50ms { is_chattering = false }
    if board.wakes.size >= 20 and board.wakes.last_items(20).all(was_for_nothing) {
      is_chattering = true
      rests_until = wake.at + 1m
    }

    expect reported.has(:chattering) == is_chattering
    expect reported.has(:off_zero) == is_off_zero(board.wakes)
  }
}
