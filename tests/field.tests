// The whole driver on the simulated board.
import random
import trapwake {
  Account, Bounds, Direction, Fate, Load, MissReason, Receipt, Settings, Shot, Summary, SummaryFate,
  Trouble,
}
import trapwake/board { Pins }
import trapwake/scene { Glint, Scene, Spike, Visit, Weather }
import trapwake/simulator { Fault, Hardware }
import ./scenery {
  Percent, between, body_size, dawn, day, deer, dusk, five_glints, fox, glints_at, heading,
  headlights, hind, in_file, mild, mild_night, names, night, resting, windy_afternoon,
}
import ./trial { Notice, Trial, is_near }

test "an animal gets one picture, with its direction, at any pace and in any light" {
  weather = each(day, night, Weather { ..day, celsius: 38.0 })
  visit = Visit { at: 20s, crossing: each(1s, 2s, 8s), is_from_left: each(true, false) }
  var trial = Trial(Scene([weather], [visit]))
  trial.run_until(45s)
  expect trial.subjects() == ["fox"] and trial.fates == [:saved]

  shot = trial.board.photos[0].shot
  expect trial.triggers == [:shot(shot)]
  expect shot.has_flash == (weather == night)
  expect shot.evidence.direction == heading(visit.is_from_left)
}

test "an animal that outruns the camera is a miss, and the one behind it finds the camera ready" {
  hares = [Visit { at: 20s, crossing: 300ms }, Visit { at: 21.5s, crossing: 300ms, name: "second" }]
  var trial = Trial(Scene([day], hares))
  trial.run_until(30s)
  expect trial.misses() == [:camera_not_ready] and trial.subjects() == ["second"]
}

test "a deer that ambles past doesn't hide the fox that comes a minute later" {
  visits = [deer(20s, 8s), Visit { at: 80s }]
  var trial = Trial(Scene([day], visits))
  trial.run_until(90s)
  expect trial.subjects() == ["deer", "fox"]
}

test "a lone animal never raises the thresholds" (
  slowness: Percent,
  size: Percent,
  longest_gap: Percent,
  is_from_left: Bool,
  is_night: Bool,
) {
  // Its gap is a little over a quarter of its crossing, so the slowest are too slow to confirm.
  max_gap = between(1s, 4s, longest_gap)
  crossing = between(300ms, max_gap * 7 / 2, slowness)
  visit = Visit { at: 10s, crossing, size: body_size(size), is_from_left }
  var trial = Trial(Scene([if is_night { night } else { day }], [visit]), Settings { max_gap })
  trial.run_until(9s)
  before = trial.driver.thresholds()
  trial.run_until(15s + crossing)
  expect trial.driver.thresholds() == before
}

test "a faint animal on a warm day is caught, though that signal would be ignored in a frost" {
  var warm = Trial(Scene([Weather { ..day, celsius: 27.0 }], [Visit { at: 20s, size: 20.0 }]))
  var frosty = Trial(Scene([Weather { ..day, celsius: 0.0 }], [Visit { at: 20s, size: 2.0 }]))
  warm.run_until(30s)
  frosty.run_until(30s)
  expect warm.subjects() == ["fox"] and frosty.board.meter.camera == 0s
}

test "a rising wind makes no pictures, and a deer is still caught in it" {
  seed = each(u64(1), 2, 3)
  weather = [Weather { ..day, at: 10s }, Weather { ..day, at: 2m, grass: 300.0 }]
  var trial = Trial(Scene(weather, [deer(8m, 2s)], seed: seed))
  trial.run_until(10m)
  expect trial.subjects() == ["deer"]
}

test "the same wind fills the card if the thresholds can't move" {
  weather = [Weather { ..day, at: 10s }, Weather { ..day, at: 2m, grass: 300.0 }]
  var trial = Trial(Scene(weather, seed: 1), Settings { bounds: Bounds(120, 120) })
  trial.run_until(10m)
  expect trial.subjects().count(name => name == "nothing") > 30
}

test "a glint of sun starts the camera, but makes no picture" {
  var trial = Trial(Scene([day], glints: [Glint { at: 20s }, Glint { at: 40s, counts: -2000.0 }]))
  trial.run_until(60s)
  expect trial.triggers == [] and trial.board.meter.camera > 0s
}

test "a fox that comes two seconds after a glint has faded is photographed" {
  var trial = Trial(Scene([day], [Visit { at: 23s }], [Glint { at: 20s }]))
  trial.run_until(30s)
  expect trial.subjects() == ["fox"]
}

test "a glint doesn't give the fox behind it the wrong direction" {
  has_glint = each(true, false)
  glints: List<Glint> = if has_glint { [Glint { at: 20s }] } else { [] }
  var trial = Trial(Scene([mild], [fox(22s, is_from_left: false)], glints))
  trial.run_until(30s)
  [:shot(shot)] = trial.triggers else panic("there wasn't one shot")
  expect shot.evidence.direction == if has_glint { :unknown } else { :right_to_left }
}

test "an animal is photographed however soon it follows a glint's calm, and never as going the wrong way" (
  delay: Percent,
  slowness: Percent,
  size: Percent,
  is_from_left: Bool,
  is_night: Bool,
  is_glint_above: Bool,
) {
  // The glint is over at 11 s.
  visit = Visit {
    at: between(11.6s, 15s, delay),
    crossing: between(1s, 4s, slowness),
    size: 5.0 + body_size(size),
    is_from_left,
  }

  glint = Glint { at: 10s, counts: if is_glint_above { 900.0 } else { -900.0 } }
  var trial = Trial(Scene([if is_night { night } else { day }], [visit], [glint]))
  trial.run_until(25s)
  expect trial.subjects() == ["fox"] and trial.misses() == []
  expect trial.board.photos[0].shot.evidence.direction != heading(not is_from_left)
}

// The times from 20 s on, for an hour.
fn hour_of(period: Duration) -> List<Duration> {
  List.filled_by(1h / period + 1, index => 20s + period * index)
}

test "an hour of a loose wire or of glints has the camera on for under 20 seconds, and is reported" {
  // The fifth pulse is given up on three seconds after its peak, and the last after its calm.
  (scene, fifth_alarm, last_alarm) = each(
    (Scene([mild], spikes: hour_of(3.3s).map(at => Spike { at })), 36.2s, 3617.6s),
    (Scene([mild], glints: glints_at(hour_of(61s))), 267.25s, 3620.4s),
  )

  var trial = Trial(scene)
  trial.run_until(1h + 20s)
  expect trial.board.meter.camera < 20s
  expect trial.triggers == [] and trial.driver.thresholds() == resting

  // An idle trap wakes once a second.
  trial.run_until(1h + 12m)
  (began, ended) = trial.spell(:wary)
  expect -20ms < began - fifth_alarm < 120ms
  expect 10m < ended - last_alarm < 10m + 1.1s
}

test "five glints don't hide the fox that comes five minutes later" {
  glints = glints_at([30s, 60s, 90s, 120s, 150s], 1500.0)
  var trial = Trial(Scene([mild], [fox(450s)], glints))
  trial.run_until(460s)
  expect trial.subjects() == ["fox"]
}

test "a wary trap starts the camera at the confirmation, so it misses a fast fox" {
  (glints, crossing, is_caught) = each((5, 1.5s, true), (5, 800ms, false), (4, 800ms, true))
  var trial = Trial(Scene([mild], [fox(170s, crossing)], five_glints[..glints]))
  trial.run_until(160s)
  started_at = trial.run_to(so_far => so_far.board.pins.is_camera_on)
  trial.run_until(180s)
  if is_caught {
    expect trial.subjects() == ["fox"]
  } else {
    expect trial.misses() == [:camera_not_ready]
  }

  [evidence] = trial.evidence() else panic("there wasn't one trigger")
  expect started_at == if glints == 5 { evidence.second.at } else { evidence.hinted_at }
}

test "spikes on either side stop pairing up once the trap is wary" {
  var dice = random.new(each(u64(1), 2))
  spikes =
    hour_of(2s).map(at => Spike { at, counts: if dice.chance(0.5) { 1000.0 } else { -1000.0 } })
  var trial = Trial(Scene([mild], spikes: spikes))
  expect trial.run_to(so_far => so_far.driver.has(:wary)) < 5m

  before = trial.triggers.size
  trial.run_until(1h + 20s)
  expect before > 0 and trial.triggers.size == before
}

test "a fox that comes just after headlights is photographed with the flash" {
  // The light is read a little after 20 s.
  var trial = Trial(Scene(headlights(20s, 1s), [fox(23.5s)]))
  trial.run_until(5s)
  motor_before = trial.board.meter.motor
  trial.run_until(1m)
  expect trial.triggers is [:shot(Shot { has_flash: true, .. })] and trial.subjects() == ["fox"]
  expect trial.board.meter.motor == motor_before
}

test "no light that passes in under ten seconds moves the filter, or costs a fox its flash" (
  start: Percent,
  length: Percent,
  delay: Percent,
) {
  at = between(5s, 25s, start)
  visit = fox(at + between(0s, 20s, delay))
  var trial = Trial(Scene(headlights(at, between(0s, 9.9s, length)), [visit]))
  trial.run_until(4s)
  motor_before = trial.board.meter.motor
  trial.run_until(1m)
  expect trial.triggers is [:shot(Shot { has_flash: true, .. })]
  expect trial.board.meter.motor == motor_before
}

test "a ringing sensor makes no pictures, unless the settling time is set too short for it" {
  weather = [Weather { ..day, at: 20s }, Weather { ..night, at: 25s }]
  scene = Scene(weather, [Visit { at: 45s }])
  hardware = Hardware { ringing: 2s, camera_start: 50ms, flash_charge: 50ms }
  var trial = Trial(scene, Settings { settle: 2s }, hardware)
  var hasty = Trial(scene, Settings { settle: 0s }, hardware)
  trial.run_until(70s)
  hasty.run_until(70s)
  expect trial.subjects() == ["fox"] and trial.triggers.size == 1
  expect hasty.subjects().has("nothing")
}

test "an animal that comes during a slow write waits for it, and so does the charger" {
  visits = [Visit { at: 20s }, Visit { at: 23s, name: "cub", crossing: 4s }]
  var trial = Trial(Scene([night], visits), hardware: Hardware { write: 4s })
  trial.run_until(40s)
  expect trial.subjects() == ["fox", "cub"]

  // The many short sleeps of a write aren't the comparator's fault.
  expect trial.notices == []
}

table symptoms(fault: Fault) -> (List<MissReason>, List<Fate>) {
  :camera_dead         => ([:camera_not_ready], [])
  :exposure_hangs      => ([], [:camera_stuck])
  :charger_dead        => ([:flash_not_ready], [])
  :card_fails          => ([], [:card_failed])
  :card_hangs          => ([], [:card_stuck])
  :sensor_stuck        => ([], [])
  :comparator_chatters => ([], [:saved])
}

test "a fault has its symptoms, leaves nothing on, and is got over once it clears" {
  fault = each(Fault.all)
  var trial = Trial(Scene([night], [Visit { at: 20s }, Visit { at: 10m, name: "badger" }]))
  trial.run_until(10s)
  trial.board.fault = fault
  trial.run_until(80s)
  for_fox = trial.board.meter.camera
  expect trial.board.pins == Pins {} and for_fox < 10s

  // The fox's summary costs the camera's start and one timeout at most.
  trial.run_until(2m)
  expect (trial.misses(), trial.fates) == symptoms(fault)
  expect trial.board.pins == Pins {} and trial.board.meter.camera - for_fox < 5.7s
  expect trial.board.meter.processor * 100 < trial.board.meter.elapsed

  trial.board.fault = none
  trial.run_until(10m + 10s)
  expect trial.subjects()
    == if fault is :comparator_chatters { ["fox", "badger"] } else { ["badger"] }
}

test "an hour of a chattering comparator is reported, and costs neither the battery nor a fox" {
  var trial = Trial(Scene([mild], [fox(30m)]))
  trial.run_until(20s)
  failed_at = trial.driver.now()
  trial.board.fault = :comparator_chatters
  trial.run_until(1h + 20s)
  expect trial.board.meter.processor * 100 < trial.board.meter.elapsed
  expect trial.subjects() == ["fox"] and trial.driver.has(:chattering)

  mended_at = trial.driver.now()
  trial.board.fault = none
  trial.run_until(1h + 5m)
  (began, ended) = trial.spell(:chattering)
  expect began - failed_at == 100us * 20 and 0s < ended - mended_at <= 62s
}

test "the account agrees with the board's own meter, and the processor sleeps" {
  weather = [Weather { ..day, at: 5m }, Weather { ..night, at: 6m }]
  var trial = Trial(Scene(weather, [Visit { at: 2m }, Visit { at: 8m }]))
  trial.run_until(10m)

  // The driver hasn't yet counted the wake that it's in. And it only sees that a write has ended at
  // its next wake, which for each of these two pictures and two summaries is 4 ms later.
  meter = trial.board.meter
  expect trial.driver.account == Account {
    ..meter,
    elapsed: meter.elapsed - 100us,
    processor: meter.processor - 100us,
    card: meter.card + 16ms,
  }

  expect Load.all.all(load => meter.time_on(load) > 0s)
  expect meter.processor * 2000 < meter.elapsed
}

test "the simulated board can show all three troubles at once" {
  var trial = Trial(Scene([mild], glints: five_glints))
  trial.run_until(3m)
  trial.board.fault = :comparator_chatters
  trial.run_until(3m + 30s)
  trial.board.fault = :sensor_stuck
  trial.run_until(5m)
  expect Trouble.all.all(trouble => trial.driver.has(trouble))

  trial.board.fault = none
  trial.run_until(15m)
  expect trial.notices.map(notice => "{notice.trouble} {notice.change}") == [
    "wary began",
    "chattering began",
    "off_zero began",
    "off_zero ended",
    "chattering ended",
    "wary ended",
  ]
}

test "foxes within a minute of each other are one encounter, and a later one begins the next" {
  var trial = Trial(Scene([mild], [fox(20s), fox(79s), fox(141s)]))
  trial.run_until(150s)
  expect trial.places() == [(1, 1), (1, 2), (2, 1)]

  confirmed = trial.board.photos.map(photo => photo.shot.evidence.second.at)
  (reported_at, summary) = trial.only_summary()
  expect confirmed[1] + 1m < reported_at < confirmed[2]
  expect summary == Summary {
    number: 1,
    first_at: confirmed[0],
    last_at: confirmed[1],
    shots: 2,
    saved: 2,
    left_to_right: 2,
  }

  expect trial.driver.open_encounter() is some(Summary { number: 2, shots: 1, saved: 1, .. })
}

test "a glint neither begins an encounter nor prolongs one" {
  var trial = Trial(Scene([mild], [fox(100s)], glints_at([20s, 150s], 1500.0)))
  trial.run_until(each(20.5s, 99s))
  expect trial.driver.open_encounter() is none

  trial.run_until(5m)
  (reported_at, summary) = trial.only_summary()
  expect summary.number == 1 and is_near(summary.last_at, 101.1s) and reported_at < 162.2s
}

test "an encounter ends only at the wake after its picture is given up on" {
  var trial = Trial(Scene([mild], [fox(20s)]), Settings { encounter_gap: 1s })
  trial.board.fault = :card_hangs
  _ = trial.run_to(so_far => so_far.fates.size > 0)
  expect trial.fates == [:card_stuck] and trial.summaries == []

  trial.step()
  expect trial.summaries is [(_, Summary { number: 1, shots: 1, misses: 0, saved: 0, .. })]
}

test "an open encounter keeps nothing on, and costs no wake" {
  scene = Scene([each(day, night)], [fox(20s), fox(50s)])
  var open = Trial(scene, Settings { encounter_gap: 1h })
  var closed = Trial(scene, Settings { encounter_gap: 0s, saves_summaries: false })
  open.run_until(2m)
  closed.run_until(2m)
  expect open.places() == [(1, 1), (1, 2)] and closed.places() == [(1, 1), (2, 1)]
  expect open.board.meter == closed.board.meter
}

test "each deer in a file gets one picture, and none is learned as grass" {
  count = each(1, 10, 20)
  is_from_left = each(true, false)
  herd = in_file(count, hind(20s, is_from_left), lag: each(0s, 400ms))
  var trial = Trial(Scene([each(mild, mild_night)], herd))
  trial.run_until(75s)
  expect trial.subjects() == names(count) and trial.triggers.size == count
  expect trial.places() == List.filled_by(count, index => (1, index + 1))
  expect trial.board.photos.all(photo => photo.shot.evidence.direction == heading(is_from_left))
  expect trial.driver.thresholds() == resting
}

test "the fox behind a herd is photographed, and one summary has them all" {
  var trial = Trial(Scene([mild], in_file(10, hind(20s)) + [fox(70s, is_from_left: false)]))
  trial.run_until(10s)
  expect trial.driver.open_encounter() is none

  trial.run_until(60s)
  expect trial.driver.open_encounter() is some(Summary { shots: 10, saved: 10, .. })

  trial.run_until(140s)
  expect trial.driver.open_encounter() is none
  expect trial.subjects() == names(10) + ["fox"] and trial.places()[10] == (1, 11)

  (reported_at, summary) = trial.only_summary()
  expect 131s < reported_at < 133s
  expect is_near(summary.first_at, 21.1s) and is_near(summary.last_at, 71.1s)
  expect summary is Summary {
    number: 1,
    shots: 11,
    misses: 0,
    saved: 11,
    left_to_right: 10,
    right_to_left: 1,
    unknown: 0,
    ..,
  }
}

test "a herd past the limit is learned as grass, and its encounter is still reported" {
  (count, settings, caught) = each((25, Settings {}, 20), (10, Settings { herd_limit: 1 }, 1))
  var trial = Trial(Scene([mild], in_file(count, hind(20s))), settings)
  trial.run_until(130s)
  expect trial.subjects() == names(caught) and trial.triggers.size == caught
  expect trial.driver.thresholds().hint > 80 and trial.driver.thresholds().confirm > 160
  expect trial.reported().map(summary => summary.saved) == [caught]
}

test "only a large animal is followed, and the owner says what's large" {
  (height, large_factor, caught) =
    each((600, 4, 1), (700, 4, 10), (600, 3, 10), (1500, Int.max_value(), 1))
  herd = in_file(10, Visit { ..hind(20s), size: F64(height) / 20.0 })
  var trial = Trial(Scene([mild], herd), Settings { large_factor })
  trial.run_until(50s)
  expect trial.subjects() == names(caught) and trial.triggers.size == caught
}

test "fawns between deer aren't photographed, and aren't learned as grass" {
  var herd = in_file(9, hind(20s))
  for index in 1..9 by 2 { herd[index].size = 20.0 }
  var trial = Trial(Scene([mild], herd))
  trial.run_until(50s)
  expect trial.subjects() == ["1", "3", "5", "7", "9"] and trial.triggers.size == 5
  expect trial.driver.thresholds() == resting
}

test "a herd at night with a dead charger is a miss for each deer" {
  var trial = Trial(Scene([mild_night], in_file(10, hind(20s))))
  trial.board.fault = :charger_dead
  trial.run_until(2m)
  expect trial.misses() == List.filled(10, MissReason.flash_not_ready)
  expect trial.summaries is [(_, Summary { shots: 0, misses: 10, saved: 0, left_to_right: 10, .. })]
}

test "a wary trap follows a herd, once its first deer has started the camera" {
  var trial = Trial(Scene([mild], in_file(10, hind(170s)), five_glints))
  trial.run_until(160s)
  started_at = trial.run_to(so_far => so_far.board.pins.is_camera_on)
  trial.run_until(200s)
  expect trial.driver.has(:wary) and started_at == trial.board.photos[0].shot.evidence.second.at
  expect trial.subjects() == names(10)
  expect trial.places() == List.filled_by(10, index => (1, index + 1))
}

test "with no gap each deer is an encounter, and the herd limit counts from the last calm" {
  herds = in_file(20, hind(20s)) + in_file(25, hind(62s))
  var trial = Trial(Scene([each(mild, mild_night)], herds), Settings { encounter_gap: 0s })
  trial.run_until(2m)
  expect trial.subjects() == names(20) + names(20)
  expect trial.places() == List.filled_by(40, index => (index + 1, 1))
}

test "a summary is on the card a second after it's reported, and the camera goes off at once" {
  var trial = Trial(Scene([mild], [fox(20s)]))
  trial.run_until(60s)
  expect trial.subjects() == ["fox"] and trial.board.summaries == []

  began_at = trial.run_into_write()
  (reported_at, summary) = trial.only_summary()
  expect 81.1s < reported_at < 82.2s and is_near(began_at - reported_at, 600ms)

  saved_at = trial.run_to(so_far => so_far.receipts.size > 0)
  expect is_near(saved_at - reported_at, 1s) and trial.board.pins == Pins {}

  trial.run_until(120s)
  expect trial.receipts == [(saved_at, Receipt { summary, fate: :saved })]
  expect trial.subjects() == ["fox"] and trial.board.summaries == [summary]
  expect summary is Summary { number: 1, shots: 1, misses: 0, saved: 1, .. }
}

test "a summary costs a second of the camera and no charge, unless the owner turns it off" {
  // By the time of the summary, the flash has leaked enough to need charging.
  scene = Scene([each(mild, mild_night)], [fox(20s)])
  encounter_gap = each(60s, 90s)
  var on = Trial(scene, Settings { encounter_gap })
  var off = Trial(scene, Settings { encounter_gap, saves_summaries: false })
  on.run_until(120s)
  off.run_until(120s)
  expect off.subjects() == ["fox"] and off.board.summaries == [] and off.receipts == []
  expect off.summaries == on.summaries
  expect is_near(on.driver.account.camera - off.driver.account.camera, 1s)
  expect 400ms <= on.driver.account.card - off.driver.account.card <= 410ms
  expect on.driver.account.charger == off.driver.account.charger
}

test "the summaries on the card are the ones that were reported, in order" {
  var trial = Trial(Scene([mild], [fox(20s), fox(79s), fox(200s)]))
  trial.run_until(300s)
  expect trial.board.photos.size == 3 and trial.board.summaries == trial.reported()
  expect trial.board.summaries.map(summary => (summary.number, summary.shots)) == [(1, 2), (2, 1)]
}

test "a missed animal leaves its summary on the card" {
  var trial = Trial(Scene([mild], [fox(20s, 300ms)]))
  trial.run_until(120s)
  expect trial.misses() == [:camera_not_ready] and trial.board.photos == []
  expect trial.board.summaries is [Summary { number: 1, shots: 0, misses: 1, saved: 0, .. }]
}

test "a summary whose write fails is reported once, and isn't tried again" {
  var trial = Trial(Scene([mild], [fox(20s), fox(200s)]))
  trial.run_until(60s)
  trial.board.fault = :card_fails
  trial.run_until(120s)
  trial.board.fault = none
  trial.run_until(300s)
  expect trial.summary_fates() == [(1, SummaryFate.card_failed), (2, SummaryFate.saved)]
  expect trial.board.photos.size == 2 and trial.board.summaries == [trial.reported()[1]]
}

test "a card or a camera that hangs on a summary has its power cut for good after five seconds" {
  (fault, fate) =
    each((Fault.card_hangs, SummaryFate.card_stuck), (Fault.camera_dead, SummaryFate.camera_stuck))
  var trial = Trial(Scene([mild], [fox(20s)]))
  trial.run_until(60s)
  trial.board.fault = fault
  reported_at = trial.run_to(so_far => so_far.summaries.size > 0)
  since = if fault is :card_hangs { trial.run_into_write() } else { reported_at }
  expect is_near(trial.run_to(so_far => so_far.receipts.size > 0) - since, 5s)
  expect trial.board.pins == Pins {}

  before = trial.board.meter.camera
  trial.run_until(10m)
  expect trial.summary_fates() == [(1, fate)] and trial.board.meter.camera == before
}

test "a summary is skipped while an earlier one has no fate" {
  var trial = Trial(Scene([mild], [fox(20s), fox(23s, 1s)]), Settings { encounter_gap: 1s })
  trial.run_until(22s)
  trial.board.fault = :card_hangs
  expect is_near(trial.run_into_write(), 22.2s)

  trial.run_until(60s)
  expect trial.misses() == [:camera_not_ready] and trial.board.summaries == []
  expect trial.summary_fates() == [(2, SummaryFate.skipped), (1, SummaryFate.card_stuck)]
  expect is_near(trial.summaries[1].0, 24.6s) and trial.receipts[0].0 == trial.summaries[1].0
  expect is_near(trial.receipts[1].0, 27.2s)
}

test "a wary trap holds a summary at no cost, and writes it when the wariness ends" {
  var trial = Trial(Scene([mild], [fox(80s)], five_glints))
  trial.run_until(110s)
  before = trial.board.meter
  trial.run_until(660s)
  expect trial.summaries.size == 1 and trial.receipts == []
  expect trial.board.meter.camera == before.camera
  expect trial.board.meter.processor - before.processor <= 100us * 551

  trial.run_until(670s)
  (_, ended) = trial.spell(:wary)
  expect trial.board.summaries == trial.reported() and is_near(trial.receipts[0].0 - ended, 1s)
}

test "a wary trap writes the summary that it holds once the next animal has started the camera" {
  crossing = each(2s, 300ms)
  var trial = Trial(Scene([mild], [fox(170s), fox(300s, crossing)], five_glints))
  trial.run_until(305s)
  expect trial.driver.has(:wary) and trial.summary_fates() == [(1, SummaryFate.saved)]
  expect trial.board.photos.size == if crossing == 2s { 2 } else { 1 }
}

test "a summary doesn't take up the lingering that a hang cut short" {
  var trial = Trial(Scene([mild_night], [fox(20s)]), Settings { encounter_gap: 0s })
  trial.board.fault = :exposure_hangs
  cut_at = trial.run_to(so_far => so_far.fates.size > 0)
  before = trial.board.meter.charger
  expect trial.run_to(so_far => so_far.receipts.size > 0) - cut_at < 2s
  expect trial.board.pins == Pins {} and trial.board.meter.charger == before
  expect trial.summary_fates() == [(1, SummaryFate.saved)]
}

test "a summary waits behind a herd for longer than the timeout, and is still saved" {
  // The first deer is confirmed before the camera is ready for the summary, and from then on each
  // is waiting by the time that the last one's slow write ends.
  herd = in_file(8, hind(80.1s))
  var trial =
    Trial(Scene([mild], [fox(20s)] + herd), hardware: Hardware { camera_start: 1.5s, write: 2s })
  trial.run_until(120s)
  expect trial.subjects() == ["fox"] + names(8)
  expect trial.summary_fates() == [(1, SummaryFate.saved)]
  expect trial.receipts[0].0 - trial.summaries[0].0 > 15s
}

test "a fox that comes at any moment of a summary's write is photographed, and both are saved" (
  delay: Percent,
  is_night: Bool,
) {
  visits = [fox(20s), fox(between(80.1s, 83.5s, delay))]
  var trial = Trial(Scene([if is_night { mild_night } else { mild }], visits))
  trial.run_until(150s)
  expect trial.subjects() == ["fox", "fox"]
  expect trial.board.summaries.size == 2 and trial.board.summaries == trial.reported()
}

test "a glint doesn't reverse the herd behind it" {
  herd = in_file(6, deer(each(21.5s, 22s, 23s), is_from_left: false))
  var trial = Trial(Scene([mild], herd, [Glint { at: 20s }]))
  var unlit = Trial(Scene([mild], herd))
  trial.run_until(110s)
  unlit.run_until(110s)
  expect trial.subjects() == names(6)
  expect trial.board.summaries is [Summary { shots: 6, left_to_right: 0, .. }]
  expect unlit.board.summaries is [Summary { shots: 6, right_to_left: 6, .. }]
}

test "no deer of a herd in afternoon wind goes the wrong way" {
  from = 1s * each(100..200)
  var trial = Trial(Scene([windy_afternoon], in_file(6, deer(from))))
  trial.run_until(from + 25s)
  expect trial.board.photos.size > 0 and not trial.directions().has(:right_to_left)
}

test "no deer past the herd limit goes the wrong way in a frost" {
  herd = in_file(40, deer(20s, 2.5s))
  var trial = Trial(Scene([Weather { ..mild, celsius: -10.0 }], herd))
  trial.run_until(130s)
  expect trial.subjects()[..20] == names(20)
  expect trial.directions()[..20] == List.filled(20, Direction.left_to_right)
  expect not trial.directions().has(:right_to_left)
}

test "a fox that comes the other way is unknown, until there have been two seconds of calm" {
  // The first fox's signal is calm from 21.96 s, and the second's hint is 0.04 s after it comes.
  (at, is_parted) = each((23s, false), (23.8s, false), (24s, true), (25s, true))
  is_from_left = each(true, false)
  scene = Scene([each(mild, mild_night)], [fox(20s), fox(at, 2s, is_from_left)])
  var trial = Trial(scene, Settings { encounter_gap: each(0s, 1m) })
  trial.run_until(30s)
  expect trial.subjects() == ["fox", "fox"]
  expect trial.directions() == [
    Direction.left_to_right,
    if is_parted or is_from_left { heading(is_from_left) } else { :unknown },
  ]
}

test "everything close behind an unknown animal is unknown" {
  visits = [20s, 23s, 26s, 31s].map(at => fox(at, is_from_left: at != 23s))
  var trial = Trial(Scene([mild], visits))
  trial.run_until(100s)
  expect trial.directions() == [Direction.left_to_right, :unknown, :unknown, :left_to_right]
  expect trial.board.summaries is [Summary { left_to_right: 2, right_to_left: 0, unknown: 2, .. }]
}

test "wind never turns a deer in a herd round" (
  seed: u64,
  wind: Percent,
  slowness: Percent,
  is_from_left: Bool,
) {
  // The trap has had time to learn the wind, which is too weak to hide the first deer.
  weather = Weather { ..windy_afternoon, grass: 1.4 * F64(wind) }
  herd = in_file(6, deer(100s, between(2s, 4s, slowness), is_from_left))
  var trial = Trial(Scene([weather], herd, seed: seed))
  trial.run_until(99s)
  before = trial.triggers.size
  trial.run_until(130s)
  expect not trial.directions()[before..].has(heading(not is_from_left))
}

test "a spike doesn't hide the deer that come from the right a second later" {
  count = each(1, 6)
  herd = in_file(count, deer(21s, is_from_left: false))
  var trial = Trial(Scene([mild], herd, spikes: [Spike { at: 20s }]))
  trial.run_until(50s)
  expect trial.subjects() == names(count) and not trial.directions().has(:left_to_right)
}

test "a bright glint doesn't hide a fox from the right" {
  glint = Glint { at: 20s, counts: 2500.0 }
  var trial = Trial(Scene([mild], [fox(22s, is_from_left: false)], [glint]))
  trial.run_until(30s)
  expect trial.subjects() == ["fox"] and not trial.directions().has(:left_to_right)
}

test "two glints don't hide the herd that comes well after them" {
  var trial = Trial(Scene([mild], in_file(6, deer(25s)), glints_at([20s, 22.5s])))
  trial.run_until(50s)
  expect trial.subjects() == names(6) and trial.driver.thresholds() == resting
}

test "after half a second of calm, no glints or spikes cost an animal its trigger" (
  seed: u64,
  slowness: Percent,
  size: Percent,
  is_from_left: Bool,
  is_night: Bool,
) {
  set_time_limit(120s)

  // They keep to one side, or they'd pair up. A fifth would make the trap wary.
  var dice = random.new(seed), glints = List<Glint>(), spikes = List<Spike>(), at = 10s
  side = if dice.chance(0.5) { 1.0 } else { -1.0 }
  for _ in 0..dice.between(1, 4) {
    counts = side * F64(dice.between(200, if dice.chance(0.5) { 3000 } else { 30_000 }))
    is_glint = dice.chance(0.5)
    if is_glint { glints.push(Glint { at, counts }) } else { spikes.push(Spike { at, counts }) }
    at += (if is_glint { 1s } else { 100ms }) + 1ms * dice.between(520, 3500)
  }

  crossing = between(300ms, 7s, slowness)
  visit = Visit { at, crossing, size: 12.0 + 0.8 * F64(size), is_from_left }
  var trial =
    Trial(Scene([if is_night { mild_night } else { mild }], [visit], glints, spikes: spikes))
  trial.run_until(at + 12s)
  expect trial.triggers.size == 1 and not trial.subjects().has("nothing")
  expect not trial.directions().has(heading(not is_from_left))
}

test "no row of glints or spikes has the camera on for more than five hints" (
  period: Percent,
  is_glint: Bool,
  is_uneven: Bool,
) {
  set_time_limit(120s)

  // In an uneven row, each is too low to pair with the one before, or is on the same side.
  heights = if is_uneven { [30_000.0, -3000.0, 300.0] } else { [900.0, 900.0, 900.0] }
  row = List.filled_by(30, index => (10s + between(1.6s, 4s, period) * index, heights[index % 3]))
  var trial = Trial(
    if is_glint {
      Scene([mild], glints: row.map(((at, counts)) => Glint { at, counts }))
    } else {
      Scene([mild], spikes: row.map(((at, counts)) => Spike { at, counts }))
    }
  )

  trial.run_until(140s)
  expect trial.triggers == [] and trial.board.meter.camera < 3.3s * 5
}

test "a herd that arrives as the filter moves is photographed, and so is the fox behind it" {
  var trial = Trial(Scene(each(dusk, dawn), in_file(6, deer(31s)) + [fox(100s)]))
  trial.run_until(110s)
  expect trial.subjects().last_items(6) == names(6)[1..] + ["fox"]
  expect not trial.directions().has(:right_to_left) and trial.directions().last() == :left_to_right
}

test "a badger that arrives as the filter moves doesn't deafen the trap" {
  badger = Visit { at: 31.2s, name: "badger", crossing: 4s, size: 45.0 }
  var trial = Trial(Scene(each(dusk, dawn), [badger, fox(100s)]))
  trial.run_until(110s)
  expect trial.subjects().last() == "fox" and trial.directions().last() == :left_to_right
}

test "with no animal, the filter's move makes no trigger" {
  var trial = Trial(Scene(each(dusk, dawn)))
  trial.run_until(30s)
  before = trial.board.meter.motor
  trial.run_until(110s)
  expect trial.board.meter.motor > before and trial.triggers == []
}

test "whenever a herd meets the filter's move, each deer behind the first gets a picture" (
  delay: Percent,
  slowness: Percent,
  is_from_left: Bool,
  is_dusk: Bool,
) {
  herd = in_file(6, deer(between(29.5s, 32.5s, delay), between(2s, 4s, slowness), is_from_left))
  var trial = Trial(Scene(if is_dusk { dusk } else { dawn }, herd))
  trial.run_until(60s)
  expect trial.subjects() == names(6) or trial.subjects() == names(6)[1..]
  expect not trial.directions().has(heading(not is_from_left))
  expect trial.driver.thresholds() == resting
}

test "a lone animal that meets the filter's move never raises the thresholds" (
  delay: Percent,
  slowness: Percent,
  size: Percent,
  is_from_left: Bool,
  is_dusk: Bool,
) {
  at = between(29.5s, 32.5s, delay)
  visit = Visit { at, crossing: between(300ms, 9s, slowness), size: body_size(size), is_from_left }
  var trial = Trial(Scene(if is_dusk { dusk } else { dawn }, [visit]))
  trial.run_until(45s)
  expect trial.driver.thresholds() == resting and trial.triggers.size <= 1
  expect not trial.subjects().has("nothing")
    and not trial.directions().has(heading(not is_from_left))
}

test "a wary trap misses a fast fox that comes just after a glint, as it does without it" {
  glints = each(five_glints + [Glint { at: 100s }], five_glints)
  var trial = Trial(Scene([mild], [fox(101.1s, 300ms)], glints))
  trial.run_until(110s)
  expect trial.misses() == [:camera_not_ready] and trial.triggers.size == 1
  expect trial.board.photos == []
}

test "a glint on an animal's side lends it no time in the frame, however soon it comes" (
  delay: Percent,
  slowness: Percent,
  size: Percent,
  brightness: Percent,
  is_night: Bool,
) {
  // The camera is late either because the trap is wary or because it's slow to start.
  (earlier, camera_start) = each((five_glints, 600ms), (List<Glint>(), 2.5s))
  glint = Glint { at: 70s, counts: 200.0 + 48.0 * F64(brightness) }
  visit = Visit {
    at: between(71s, 71.6s, delay),
    crossing: between(300ms, 1s, slowness),
    size: body_size(size),
  }

  scene = Scene([if is_night { mild_night } else { mild }], [visit], earlier + [glint])
  var trial = Trial(scene, hardware: Hardware { camera_start })
  trial.run_until(76s)
  [evidence] = trial.evidence() else panic("there wasn't one trigger")
  expect evidence.first.at >= visit.at and not trial.subjects().has("nothing")
}

test "a spike that makes the trap wary delays the picture of the deer behind it" {
  visit = deer(61s, is_from_left: false)
  var trial = Trial(Scene([mild], [visit], five_glints[..4], spikes: [Spike { at: 60s }]))
  var unspiked = Trial(Scene([mild], [visit], five_glints[..4]))
  trial.run_until(70s)
  unspiked.run_until(70s)
  [Notice { at, trouble: :wary, change: :began }] = trial.notices else panic("it wasn't just wary")
  expect 62s < at < 63s and unspiked.notices == []
  expect trial.subjects() == ["deer"] and trial.directions() == [:right_to_left]
  expect unspiked.subjects() == ["deer"] and unspiked.directions() == [:right_to_left]
  expect trial.board.photos[0].shot.at > max(at, unspiked.board.photos[0].shot.at)
}

test "a fast fox that comes late in a row of glints is a miss" {
  glints = glints_at([20s, 22.7s], 3000.0)
  visit = fox(25.8s, 800ms, is_from_left: false)
  var trial = Trial(Scene([mild_night], [visit], glints))
  var after_one = Trial(Scene([mild_night], [visit], glints[1..]))
  trial.run_until(35s)
  after_one.run_until(35s)
  expect trial.misses() == [:camera_not_ready] and trial.directions() == [:right_to_left]
  expect after_one.triggers is [:shot(Shot { has_flash: true, .. })]
  expect after_one.subjects() == ["fox"]
}

test "a wary trap loses an animal that's so faint and slow as to leave calm between its pulses" {
  visit = Visit { at: 100s, name: "hedgehog", crossing: 5s, size: 12.0 }
  var trusting = Trial(Scene([mild], [visit]))
  var wary = Trial(Scene([mild], [visit], five_glints))
  trusting.run_until(115s)
  wary.run_until(115s)
  expect trusting.subjects() == ["hedgehog"] and trusting.directions() == [:unknown]
  expect wary.triggers == []
}

test "a glint that's too weak to confirm is learned, and hides a faint animal but not a fox" {
  (size, has_glint, is_caught) = each((12.0, true, false), (12.0, false, true), (35.0, true, true))
  glints: List<Glint> = if has_glint { [Glint { at: 20s, counts: 150.0 }] } else { [] }
  var trial = Trial(Scene([mild], [Visit { ..fox(23s), size }], glints))
  trial.run_until(35s)
  if is_caught {
    expect trial.subjects() == ["fox"] and trial.directions() == [:left_to_right]
  } else {
    expect trial.triggers == []
  }
}

test "a herd keeps its direction in air that's hotter than its coats" {
  var trial = Trial(Scene([Weather { ..mild, celsius: 38.0 }], in_file(6, deer(20s))))
  trial.run_until(110s)
  expect trial.subjects() == names(6) and trial.triggers.size == 6
  expect trial.board.summaries is [Summary { shots: 6, left_to_right: 6, .. }]
}

test "a deer in air that's nearly as warm as its coat is photographed, with no direction" {
  var trial = Trial(Scene([Weather { ..mild, celsius: 29.0 }], [deer(20s)]))
  trial.run_until(30s)
  expect trial.subjects() == ["deer"] and trial.directions() == [:unknown]
}

test "a running herd at night outpaces the flash, so every other deer is a miss" {
  herd = in_file(10, deer(20s, 1s))
  var trial = Trial(Scene([mild_night], herd))
  trial.run_until(100s)
  expect trial.subjects() == ["1", "3", "5", "7", "9"]
  expect trial.misses() == List.filled(4, MissReason.flash_not_ready)
  expect trial.board.summaries is [Summary { shots: 5, misses: 4, left_to_right: 9, .. }]
}

test "only a large animal is picked up as the filter moves, and neither hides the fox after it" {
  is_large = each(true, false)
  visit = Visit {
    at: 31.2s,
    name: "badger",
    crossing: 4s,
    size: if is_large { 45.0 } else { 20.0 },
  }

  var trial = Trial(Scene(dusk, [visit, fox(100s)]))
  trial.run_until(110s)
  if is_large {
    expect trial.subjects() == ["badger", "fox"] and trial.board.photos[0].shot.has_flash
    expect trial.directions() == [:unknown, :left_to_right]
  } else {
    expect trial.subjects() == ["fox"] and trial.directions() == [:left_to_right]
  }
}

test "headlights that last for two light readings end the night for a while" {
  var trial = Trial(Scene(headlights(19s, 13s), [fox(35s), fox(60s)]))
  trial.run_until(70s)
  expect trial.subjects() == ["fox", "fox"]
  expect trial.triggers
    is [:shot(Shot { has_flash: false, .. }), :shot(Shot { has_flash: true, .. })]
}
