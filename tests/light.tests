// Headlights, the filter's move at dusk and dawn, and the trap's own noise.
import trapwake { Settings, Shot }
import trapwake/scene { Scene, Visit, Weather }
import trapwake/simulator { Hardware }
import ./scenery {
  Percent, between, body_size, dawn, day, deer, dusk, fox, heading, headlights, in_file, names,
  night, resting,
}
import ./trial { Trial }

test "a fox that comes just after headlights is photographed with the flash" {
  // The light is read a little after 20 s.
  var trial = Trial(Scene(headlights(20s, 1s), [fox(23.5s)]))
  trial.run_until(5s)
  motor_before = trial.board.meter.motor
  trial.run_until(1m)
  expect trial.triggers is [:shot(Shot { has_flash: true, .. })] and trial.subjects() == ["fox"]
  expect trial.board.meter.motor == motor_before
}

test "no light that passes in under ten seconds moves the filter, or costs a fox its flash" (
  start: Percent,
  length: Percent,
  delay: Percent,
) {
  at = between(5s, 25s, start)
  visit = fox(at + between(0s, 20s, delay))
  var trial = Trial(Scene(headlights(at, between(0s, 9.9s, length)), [visit]))
  trial.run_until(4s)
  motor_before = trial.board.meter.motor
  trial.run_until(1m)
  expect trial.triggers is [:shot(Shot { has_flash: true, .. })]
  expect trial.board.meter.motor == motor_before
}

test "headlights that last for two light readings end the night for a while" {
  var trial = Trial(Scene(headlights(19s, 13s), [fox(35s), fox(60s)]))
  trial.run_until(70s)
  expect trial.subjects() == ["fox", "fox"]
  expect trial.triggers
    is [:shot(Shot { has_flash: false, .. }), :shot(Shot { has_flash: true, .. })]
}

test "a ringing sensor makes no pictures, unless the settling time is set too short for it" {
  weather = [Weather { ..day, at: 20s }, Weather { ..night, at: 25s }]
  scene = Scene(weather, [Visit { at: 45s }])
  hardware = Hardware { ringing: 2s, camera_start: 50ms, flash_charge: 50ms }
  var trial = Trial(scene, Settings { settle: 2s }, hardware)
  var hasty = Trial(scene, Settings { settle: 0s }, hardware)
  trial.run_until(70s)
  hasty.run_until(70s)
  expect trial.subjects() == ["fox"] and trial.triggers.size == 1
  expect hasty.subjects().has("nothing")
}

test "with no animal, the filter's move makes no trigger" {
  var trial = Trial(Scene(each(dusk, dawn)))
  trial.run_until(30s)
  before = trial.board.meter.motor
  trial.run_until(110s)
  expect trial.board.meter.motor > before and trial.triggers == []
}

test "a herd that arrives as the filter moves is photographed, and so is the fox behind it" {
  var trial = Trial(Scene(each(dusk, dawn), in_file(6, deer(31s)) + [fox(100s)]))
  trial.run_until(110s)
  expect trial.subjects().last_items(6) == names(6)[1..] + ["fox"]
  expect not trial.directions().has(:right_to_left) and trial.directions().last() == :left_to_right
}

test "whenever a herd meets the filter's move, each deer behind the first gets a picture" (
  delay: Percent,
  slowness: Percent,
  is_from_left: Bool,
  is_dusk: Bool,
) {
  herd = in_file(6, deer(between(29.5s, 32.5s, delay), between(2s, 4s, slowness), is_from_left))
  var trial = Trial(Scene(if is_dusk { dusk } else { dawn }, herd))
  trial.run_until(60s)
  expect trial.subjects() == names(6) or trial.subjects() == names(6)[1..]
  expect not trial.directions().has(heading(not is_from_left))
  expect trial.driver.thresholds() == resting
}

test "a badger that arrives as the filter moves doesn't deafen the trap" {
  badger = Visit { at: 31.2s, name: "badger", crossing: 4s, size: 45.0 }
  var trial = Trial(Scene(each(dusk, dawn), [badger, fox(100s)]))
  trial.run_until(110s)
  expect trial.subjects().last() == "fox" and trial.directions().last() == :left_to_right
}

test "only a large animal is picked up as the filter moves, and neither hides the fox after it" {
  is_large = each(true, false)
  visit = Visit {
    at: 31.2s,
    name: "badger",
    crossing: 4s,
    size: if is_large { 45.0 } else { 20.0 },
  }

  var trial = Trial(Scene(dusk, [visit, fox(100s)]))
  trial.run_until(110s)
  if is_large {
    expect trial.subjects() == ["badger", "fox"] and trial.board.photos[0].shot.has_flash
    expect trial.directions() == [:unknown, :left_to_right]
  } else {
    expect trial.subjects() == ["fox"] and trial.directions() == [:left_to_right]
  }
}

test "a lone animal that meets the filter's move never raises the thresholds" (
  delay: Percent,
  slowness: Percent,
  size: Percent,
  is_from_left: Bool,
  is_dusk: Bool,
) {
  at = between(29.5s, 32.5s, delay)
  visit = Visit { at, crossing: between(300ms, 9s, slowness), size: body_size(size), is_from_left }
  var trial = Trial(Scene(if is_dusk { dusk } else { dawn }, [visit]))
  trial.run_until(45s)
  expect trial.driver.thresholds() == resting and trial.triggers.size <= 1
  expect not trial.subjects().has("nothing")
    and not trial.directions().has(heading(not is_from_left))
}
