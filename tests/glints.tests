// Glints and spikes, and the animals behind them.
import random
import trapwake { Shot }
import trapwake/scene { Glint, Scene, Spike, Visit }
import trapwake/simulator { Hardware }
import ./scenery {
  Percent, between, body_size, day, deer, five_glints, fox, glints_at, heading, in_file, mild,
  mild_night, names, night, resting,
}
import ./trial { Trial }

test "a glint of sun starts the camera, but makes no picture" {
  var trial = Trial(Scene([day], glints: [Glint { at: 20s }, Glint { at: 40s, counts: -2000.0 }]))
  trial.run_until(60s)
  expect trial.triggers == [] and trial.board.meter.camera > 0s
}

test "a fox that comes two seconds after a glint has faded is photographed" {
  var trial = Trial(Scene([day], [Visit { at: 23s }], [Glint { at: 20s }]))
  trial.run_until(30s)
  expect trial.subjects() == ["fox"]
}

test "a bright glint doesn't hide a fox from the right" {
  glint = Glint { at: 20s, counts: 2500.0 }
  var trial = Trial(Scene([mild], [fox(22s, is_from_left: false)], [glint]))
  trial.run_until(30s)
  expect trial.subjects() == ["fox"] and not trial.directions().has(:left_to_right)
}

test "a spike doesn't hide the deer that come from the right a second later" {
  count = each(1, 6)
  herd = in_file(count, deer(21s, is_from_left: false))
  var trial = Trial(Scene([mild], herd, spikes: [Spike { at: 20s }]))
  trial.run_until(50s)
  expect trial.subjects() == names(count) and not trial.directions().has(:left_to_right)
}

test "two glints don't hide the herd that comes well after them" {
  var trial = Trial(Scene([mild], in_file(6, deer(25s)), glints_at([20s, 22.5s])))
  trial.run_until(50s)
  expect trial.subjects() == names(6) and trial.driver.thresholds() == resting
}

test "five glints don't hide the fox that comes five minutes later" {
  glints = glints_at([30s, 60s, 90s, 120s, 150s], 1500.0)
  var trial = Trial(Scene([mild], [fox(450s)], glints))
  trial.run_until(460s)
  expect trial.subjects() == ["fox"]
}

test "an animal is photographed however soon it follows a glint's calm, and never as going the wrong way" (
  delay: Percent,
  slowness: Percent,
  size: Percent,
  is_from_left: Bool,
  is_night: Bool,
  is_glint_above: Bool,
) {
  // The glint is over at 11 s.
  visit = Visit {
    at: between(11.6s, 15s, delay),
    crossing: between(1s, 4s, slowness),
    size: 5.0 + body_size(size),
    is_from_left,
  }

  glint = Glint { at: 10s, counts: if is_glint_above { 900.0 } else { -900.0 } }
  var trial = Trial(Scene([if is_night { night } else { day }], [visit], [glint]))
  trial.run_until(25s)
  expect trial.subjects() == ["fox"] and trial.misses() == []
  expect trial.board.photos[0].shot.evidence.direction != heading(not is_from_left)
}

test "after half a second of calm, no glints or spikes cost an animal its trigger" (
  seed: u64,
  slowness: Percent,
  size: Percent,
  is_from_left: Bool,
  is_night: Bool,
) {
  set_time_limit(120s)

  // They keep to one side, or they'd pair up. A fifth would make the trap wary.
  var dice = random.new(seed), glints = List<Glint>(), spikes = List<Spike>(), at = 10s
  side = if dice.chance(0.5) { 1.0 } else { -1.0 }
  for _ in 0..dice.between(1, 4) {
    counts = side * F64(dice.between(200, if dice.chance(0.5) { 3000 } else { 30_000 }))
    is_glint = dice.chance(0.5)
    if is_glint { glints.push(Glint { at, counts }) } else { spikes.push(Spike { at, counts }) }
    at += (if is_glint { 1s } else { 100ms }) + 1ms * dice.between(520, 3500)
  }

  crossing = between(300ms, 7s, slowness)
  visit = Visit { at, crossing, size: 12.0 + 0.8 * F64(size), is_from_left }
  var trial =
    Trial(Scene([if is_night { mild_night } else { mild }], [visit], glints, spikes: spikes))
  trial.run_until(at + 12s)
  expect trial.triggers.size == 1 and not trial.subjects().has("nothing")
  expect not trial.directions().has(heading(not is_from_left))
}

test "a glint on an animal's side lends it no time in the frame, however soon it comes" (
  delay: Percent,
  slowness: Percent,
  size: Percent,
  brightness: Percent,
  is_night: Bool,
) {
  // The camera is late either because the trap is wary or because it's slow to start.
  (earlier, camera_start) = each((five_glints, 600ms), (List<Glint>(), 2.5s))
  glint = Glint { at: 70s, counts: 200.0 + 48.0 * F64(brightness) }
  visit = Visit {
    at: between(71s, 71.6s, delay),
    crossing: between(300ms, 1s, slowness),
    size: body_size(size),
  }

  scene = Scene([if is_night { mild_night } else { mild }], [visit], earlier + [glint])
  var trial = Trial(scene, hardware: Hardware { camera_start })
  trial.run_until(76s)
  [evidence] = trial.evidence() else panic("there wasn't one trigger")
  expect evidence.first.at >= visit.at and not trial.subjects().has("nothing")
}

test "a fast fox that comes late in a row of glints is a miss" {
  glints = glints_at([20s, 22.7s], 3000.0)
  visit = fox(25.8s, 800ms, is_from_left: false)
  var trial = Trial(Scene([mild_night], [visit], glints))
  var after_one = Trial(Scene([mild_night], [visit], glints[1..]))
  trial.run_until(35s)
  after_one.run_until(35s)
  expect trial.misses() == [:camera_not_ready] and trial.directions() == [:right_to_left]
  expect after_one.triggers is [:shot(Shot { has_flash: true, .. })]
  expect after_one.subjects() == ["fox"]
}

test "a glint that's too weak to confirm is learned, and hides a faint animal but not a fox" {
  (size, has_glint, is_caught) = each((12.0, true, false), (12.0, false, true), (35.0, true, true))
  glints: List<Glint> = if has_glint { [Glint { at: 20s, counts: 150.0 }] } else { [] }
  var trial = Trial(Scene([mild], [Visit { ..fox(23s), size }], glints))
  trial.run_until(35s)
  if is_caught {
    expect trial.subjects() == ["fox"] and trial.directions() == [:left_to_right]
  } else {
    expect trial.triggers == []
  }
}

test "no row of glints or spikes has the camera on for more than five hints" (
  period: Percent,
  is_glint: Bool,
  is_uneven: Bool,
) {
  set_time_limit(120s)

  // In an uneven row, each is too low to pair with the one before, or is on the same side.
  heights = if is_uneven { [30_000.0, -3000.0, 300.0] } else { [900.0, 900.0, 900.0] }
  row = List.filled_by(30, index => (10s + between(1.6s, 4s, period) * index, heights[index % 3]))
  var trial = Trial(
    if is_glint {
      Scene([mild], glints: row.map(((at, counts)) => Glint { at, counts }))
    } else {
      Scene([mild], spikes: row.map(((at, counts)) => Spike { at, counts }))
    }
  )

  trial.run_until(140s)
  expect trial.triggers == [] and trial.board.meter.camera < 3.3s * 5
}
