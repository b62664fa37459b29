// The driver on a board that answers at random. The rules are then checked the slow and obvious
// way, on the record of all that happened, without using any of the driver's own state.
import random
import trapwake {
  Bounds, Driver, Evidence, Level, Miss, Reading, Receipt, Report, Settings, Shot, Span, Summary,
  SummaryFate, Trigger,
}
import trapwake/board { Board, CameraState, CardState, Climate, Pins, Status }

// One wake, as the board saw it.
data Wake {
  at: Duration,
  threshold: Level?,
  status: Status,
  pins: Pins = Pins {},
  has_fired: Bool = false,
  has_flashed: Bool = false,
  has_started_write: Bool = false,
  summary: Summary? = none,  // The one whose write was started.
}

type Hostile {
  dice: random.Rng,
  now: Duration = 0s,
  last_lap: Duration = 0s,
  wakes: List<Wake> = [],
  hangs: F64 = 0.0,  // The chance that the camera and the card read as they did at the last wake.
}

const signals: [i16] = [0, 0, 0, 0, 0, 0, 0, 0, 45, -45, 700, -700, 700, -700, 32_767, -32_768]
const lateness = [0s, 0s, 0s, 50ms, 100ms, 100ms, 500ms, 500ms, 800ms, 4s]

Hostile is Board {
  fn lap(edit self) -> Span { @now - replace(edit @last_lap, @now) }

  fn sleep(edit self, limit: Span, threshold: Level?) {
    @now += limit * @dice.below(2) + lateness[@dice.below(lateness.size)]
    var status = Status {
      signal: signals[@dice.below(signals.size)],
      camera: CameraState.all[@dice.below(3)],
      card: CardState.all[@dice.below(3)],
      is_flash_charged: @dice.chance(0.6),
    }

    if @wakes.last() is some(last) and @dice.chance(@hangs) {
      status = Status { ..status, camera: last.status.camera, card: last.status.card }
    }

    @wakes.push(Wake { at: @now, threshold, status })
  }

  fn read(self) -> Status { @wakes[@wakes.size - 1].status }

  fn read_climate(edit self) -> Climate {
    Climate { air: i16(@dice.between(-400, 600)), lux: u32(@dice.below(45)) }
  }

  fn set_pins(edit self, pins: Pins) { @wakes[@wakes.size - 1].pins = pins }

  fn fire_shutter(edit self, has_flash: Bool) {
    @wakes[@wakes.size - 1].has_fired = true
    @wakes[@wakes.size - 1].has_flashed = has_flash
  }

  fn start_write(edit self, _shot: Shot) { @wakes[@wakes.size - 1].has_started_write = true }
  fn start_summary_write(edit self, summary: Summary) { @wakes[@wakes.size - 1].summary = summary }
}

fn was_read(reading: Reading, wakes: [Wake]) -> Bool {
  wakes.any(wake => wake.at == reading.at and wake.status.signal == reading.signal)
}

// Checks a shot against the wakes that came before the one at which it was taken.
fn audit(shot: Shot, wakes: [Wake], settings: Settings) {
  first = shot.evidence.first
  second = shot.evidence.second
  gap = second.at - first.at
  expect was_read(first, wakes) and was_read(second, wakes)
  expect Int(first.signal) * second.signal < 0 and 50ms <= gap <= 3s
  expect min(Int(first.signal).abs(), Int(second.signal).abs()) >= settings.bounds.lowest
  expect shot.at - second.at <= gap * 2

  for index in 0..wakes.size - 1 {
    wake = wakes[index]
    if wake.has_fired { expect first.at > wake.at }
    if wake.has_flashed { expect first.at > wake.at + settings.settle }
    if wake.pins.motor is not :off { expect first.at > wakes[index + 1].at + settings.settle }
  }
}

test "the rules hold whatever the board says" (seed: u64, settle_ms: u8, is_narrow: Bool) {
  bounds = if is_narrow { Bounds(40, 40) } else { Bounds(20, 600) }
  settings = Settings { bounds, settle: 4ms * settle_ms }
  var driver = Driver(settings), board = Hostile { dice: random.new(seed) }
  var shots = List<Shot>(), finished = List<Shot>()
  var was_camera_on = false, silent_since = 0s, triggered_at = 0s
  for _ in 0..1500 {
    report = with Board = edit board { driver.step() }
    wake = board.wakes[board.wakes.size - 1]
    if report.picture is some(picture) { finished.push(picture.shot) }
    if report.trigger is some(:shot(shot)) {
      expect wake.has_fired and wake.status.camera is :ready and shot.at == wake.at
      expect shot.has_flash == wake.has_flashed
      audit(shot, board.wakes, settings)
      shots.push(shot)
    } else {
      expect not wake.has_fired
    }

    if report.trigger is some(:shot(Shot { evidence, .. }) | :miss(Miss { evidence, .. })) {
      expect evidence.hinted_at > triggered_at
      triggered_at = wake.at
    }

    // No step of this board takes more than 5 s.
    has_news = report.trigger is not none
      or report.picture is not none
      or report.summary is not none
      or report.receipt is not none
    if has_news or not was_camera_on { silent_since = wake.at }

    was_camera_on = wake.pins.is_camera_on
    if was_camera_on { expect wake.at - silent_since <= 17s + 5s }

    if wake.pins.is_charger_on {
      expect wake.pins.is_camera_on and wake.status.card is not :busy and not wake.has_started_write
      expect wake.summary is none
    }

    if wake.threshold is some(level) { expect bounds.lowest <= level <= bounds.highest }
  }

  // Every picture's fate is reported once and in order, though the last may still be in hand.
  expect shots.size > 0 and shots.size - finished.size <= 1
  expect finished == shots[..finished.size]
  expect driver.now() == board.now
}

// A confirmed animal, as it was reported.
data Animal { evidence: Evidence, encounter: Int, place: Int, is_shot: Bool }

fn animal_of(trigger: Trigger) -> Animal {
  :shot(Shot { evidence, encounter, place, .. }) | :miss(Miss { evidence, encounter, place, .. }) =
    trigger
  Animal { evidence, encounter, place, is_shot: trigger is :shot(_) }
}

// Adds up the reports of one encounter, which has to have had a shot or a miss.
fn add_up(number: Int, reports: [Report]) -> Summary {
  animals = reports
    .filter_map(report => report.trigger.map(animal_of))
    .filter(animal => animal.encounter == number)
  expect animals.map(animal => animal.place) == List.filled_by(animals.size, index => index + 1)

  Summary {
    number,
    first_at: animals[0].evidence.second.at,
    last_at: animals[animals.size - 1].evidence.second.at,
    shots: animals.count(animal => animal.is_shot),
    misses: animals.count(animal => not animal.is_shot),
    saved: reports.count(
      report => report.picture is some(picture)
        and picture.shot.encounter == number
        and picture.fate is :saved
    ),
    left_to_right: animals.count(animal => animal.evidence.direction is :left_to_right),
    right_to_left: animals.count(animal => animal.evidence.direction is :right_to_left),
    unknown: animals.count(animal => animal.evidence.direction is :unknown),
  }
}

test "encounters end on time, and their summaries add up, whatever the board says" (seed: u64) {
  gap = each(0s, 4s, 1m)
  var driver = Driver(Settings { bounds: Bounds(40, 40), encounter_gap: gap })
  var board = Hostile { dice: random.new(seed) }

  // The wakes are named by their indexes here, since several may have the same time.
  var reports = List<Report>(), confirming_wakes = List<Int>()
  for index in 0..1000 {
    before = driver.open_encounter()
    reports.push(with Board = edit board { driver.step() })
    if driver.open_encounter() is some(open) and open.last_at != before?.last_at {
      confirming_wakes.push(index)
    }
  }

  animals = reports.filter_map(report => report.trigger.map(animal_of))
  confirmations = confirming_wakes.map(index => board.wakes[index].at)
  expect animals.size > 0 and confirmations.size - animals.size <= 1
  expect animals.map(animal => animal.evidence.second.at) == confirmations[..animals.size]

  // `unfinished` counts the animals that are waiting and the pictures that are in hand.
  var number = 1, last_confirmed: Duration? = none, unfinished = 0
  for index, report in reports {
    now = board.wakes[index].at
    if last_confirmed is some(at) and now - at > gap and unfinished == 0 {
      expect report.summary == add_up(number, reports)
      number += 1
      last_confirmed = none
    } else {
      expect report.summary is none
    }

    if confirming_wakes.has(index) {
      last_confirmed = now
      unfinished += 1
    }

    if report.trigger is some(trigger) { expect animal_of(trigger).encounter == number }
    if report.trigger is some(:miss(_)) { unfinished -= 1 }
    if report.picture is not none { unfinished -= 1 }
  }
}

// What the card's record says of a write that began at this wake: its fate, and at which wake.
fn end_of_write(start: Int, wakes: [Wake]) -> (Int, SummaryFate)? {
  for index in start + 1..wakes.size {
    match wakes[index].status.card {
      :idle => return (index, SummaryFate.saved)
      :failed => return (index, SummaryFate.card_failed)
      :busy => if wakes[index].at - wakes[start].at > 5s { return (index, SummaryFate.card_stuck) }
    }
  }

  none
}

fn can_take_summary(wake: Wake) -> Bool {
  wake.status.camera is :ready and wake.status.card is not :busy
}

// Checks a summary that was reported at the wake `start`, and given up on unwritten at `end`.
fn audit_wait(start: Int, end: Int, fate: SummaryFate, wakes: [Wake]) {
  expect fate == if wakes[end].status.card is :busy { :card_stuck } else { :camera_stuck }
  expect wakes[end].at - wakes[start].at > 5s
  for index in start + 1..=end {
    if wakes[end].at - wakes[index].at <= 5s {
      expect wakes[index - 1].pins.is_camera_on and not can_take_summary(wakes[index])
    }
  }
}

test "each summary is written at most once and has one true fate, whatever the board says" (
  seed: u64,
) {
  (encounter_gap, hangs) = each((0s, 0.0), (0s, 0.9), (4s, 0.8))
  var driver = Driver(Settings { bounds: Bounds(40, 40), encounter_gap })
  var board = Hostile { dice: random.new(seed), hangs }
  var reports = List<Report>(), unfinished = 0
  for index in 0..1500 {
    was_on = board.wakes.last()?.pins.is_camera_on == true
    before = driver.open_encounter()
    report = with Board = edit board { driver.step() }
    reports.push(report)

    // This counts the animals that are waiting and the pictures that are in hand.
    if driver.open_encounter() is some(open) and open.last_at != before?.last_at { unfinished += 1 }
    if report.trigger is some(:miss(_)) { unfinished -= 1 }
    if report.picture is not none { unfinished -= 1 }

    wake = board.wakes[index]
    if wake.summary is not none {
      expect was_on and wake.pins.is_camera_on and can_take_summary(wake) and unfinished == 0
    }

    if driver.has(:wary) and wake.pins.is_camera_on and not was_on {
      expect unfinished > 0 or report.trigger is not none
    }
  }

  wakes = board.wakes
  summaries = reports.filter_map(report => report.summary)
  written = wakes.filter_map(wake => wake.summary)
  expect written == summaries.filter(summary => written.has(summary))
  expect reports.all(
    report => report.receipt is none or summaries.any(each => each == report.receipt?.summary)
  )

  // `free_from` is the wake at which the last summary that was taken in got its fate.
  var free_from = 0
  for start, report in reports {
    summary = report.summary else continue
    expect reports.count(each => each.receipt?.summary == summary) <= 1
    if start < free_from {
      expect report.receipt == Receipt { summary, fate: :skipped } and not written.has(summary)
      continue
    }

    free_from = reports.find_where(each => each.receipt?.summary == summary) else reports.size
    ending = reports.get(free_from)?.receipt.map(receipt => (free_from, receipt.fate))
    if wakes.find_where(wake => wake.summary == summary) is some(began) {
      expect began >= start and ending == end_of_write(began, wakes)
      for wake in wakes[began..free_from] {
        expect wake.pins.is_camera_on and not wake.pins.is_charger_on and not wake.has_fired
      }
    } else if ending is some((end, fate)) {
      audit_wait(start, end, fate, wakes)
    }

    if ending is some((end, :camera_stuck | :card_stuck)) {
      expect not wakes[end].pins.is_camera_on
    }
  }
}

// Whether the readings show two seconds of calm on end between these times, with a hint threshold
// of 40. A calm lasts from its first reading until the one that ends it.
fn has_long_calm(from: Duration, to: Duration, wakes: [Wake]) -> Bool {
  between = wakes.filter(wake => from <= wake.at <= to)
  for start, first in between {
    for last in between[start..] {
      if last.at - first.at >= 2s { return true }
      if Int(last.status.signal).abs() >= 40 { break }
    }
  }

  false
}

test "an animal close behind another goes its way or is unknown, whatever the board says" (
  seed: u64,
) {
  var driver = Driver(Settings { bounds: Bounds(40, 40), encounter_gap: each(0s, 1m) })
  var board = Hostile { dice: random.new(seed) }, last: Evidence? = none
  for _ in 0..1000 {
    report = with Board = edit board { driver.step() }
    evidence = report.trigger.map(animal_of)?.evidence else continue
    if last is some(ahead) and not has_long_calm(ahead.second.at, evidence.hinted_at, board.wakes) {
      expect evidence.direction is :unknown or evidence.direction == ahead.direction
    }

    last = evidence
  }

  expect last is not none
}
