// Lone animals, the air and the wind, and the energy account.
import trapwake { Account, Bounds, Load, Settings }
import trapwake/scene { Scene, Visit, Weather }
import trapwake/simulator { Hardware }
import ./scenery { Percent, between, body_size, day, deer, heading, night }
import ./trial { Trial }

test "an animal gets one picture, with its direction, at any pace and in any light" {
  weather = each(day, night, Weather { ..day, celsius: 38.0 })
  visit = Visit { at: 20s, crossing: each(1s, 2s, 8s), is_from_left: each(true, false) }
  var trial = Trial(Scene([weather], [visit]))
  trial.run_until(45s)
  expect trial.subjects() == ["fox"] and trial.fates == [:saved]

  shot = trial.board.photos[0].shot
  expect trial.triggers == [:shot(shot)]
  expect shot.has_flash == (weather == night)
  expect shot.evidence.direction == heading(visit.is_from_left)
}

test "an animal that outruns the camera is a miss, and the one behind it finds the camera ready" {
  hares = [Visit { at: 20s, crossing: 300ms }, Visit { at: 21.5s, crossing: 300ms, name: "second" }]
  var trial = Trial(Scene([day], hares))
  trial.run_until(30s)
  expect trial.misses() == [:camera_not_ready] and trial.subjects() == ["second"]
}

test "an animal that comes during a slow write waits for it, and so does the charger" {
  visits = [Visit { at: 20s }, Visit { at: 23s, name: "cub", crossing: 4s }]
  var trial = Trial(Scene([night], visits), hardware: Hardware { write: 4s })
  trial.run_until(40s)
  expect trial.subjects() == ["fox", "cub"]

  // The many short sleeps of a write aren't the comparator's fault.
  expect trial.notices == []
}

test "a deer that ambles past doesn't hide the fox that comes a minute later" {
  visits = [deer(20s, 8s), Visit { at: 80s }]
  var trial = Trial(Scene([day], visits))
  trial.run_until(90s)
  expect trial.subjects() == ["deer", "fox"]
}

test "a lone animal never raises the thresholds" (
  slowness: Percent,
  size: Percent,
  longest_gap: Percent,
  is_from_left: Bool,
  is_night: Bool,
) {
  // Its gap is a little over a quarter of its crossing, so the slowest are too slow to confirm.
  max_gap = between(1s, 4s, longest_gap)
  crossing = between(300ms, max_gap * 7 / 2, slowness)
  visit = Visit { at: 10s, crossing, size: body_size(size), is_from_left }
  var trial = Trial(Scene([if is_night { night } else { day }], [visit]), Settings { max_gap })
  trial.run_until(9s)
  before = trial.driver.thresholds()
  trial.run_until(15s + crossing)
  expect trial.driver.thresholds() == before
}

test "a faint animal on a warm day is caught, though that signal would be ignored in a frost" {
  var warm = Trial(Scene([Weather { ..day, celsius: 27.0 }], [Visit { at: 20s, size: 20.0 }]))
  var frosty = Trial(Scene([Weather { ..day, celsius: 0.0 }], [Visit { at: 20s, size: 2.0 }]))
  warm.run_until(30s)
  frosty.run_until(30s)
  expect warm.subjects() == ["fox"] and frosty.board.meter.camera == 0s
}

test "a rising wind makes no pictures, and a deer is still caught in it" {
  seed = each(u64(1), 2, 3)
  weather = [Weather { ..day, at: 10s }, Weather { ..day, at: 2m, grass: 300.0 }]
  var trial = Trial(Scene(weather, [deer(8m, 2s)], seed: seed))
  trial.run_until(10m)
  expect trial.subjects() == ["deer"]
}

test "the same wind fills the card if the thresholds can't move" {
  weather = [Weather { ..day, at: 10s }, Weather { ..day, at: 2m, grass: 300.0 }]
  var trial = Trial(Scene(weather, seed: 1), Settings { bounds: Bounds(120, 120) })
  trial.run_until(10m)
  expect trial.subjects().count(name => name == "nothing") > 30
}

test "the account agrees with the board's own meter, and the processor sleeps" {
  weather = [Weather { ..day, at: 5m }, Weather { ..night, at: 6m }]
  var trial = Trial(Scene(weather, [Visit { at: 2m }, Visit { at: 8m }]))
  trial.run_until(10m)

  // The driver hasn't yet counted the wake that it's in. And it only sees that a write has ended at
  // its next wake, which for each of these two pictures and two summaries is 4 ms later.
  meter = trial.board.meter
  expect trial.driver.account == Account {
    ..meter,
    elapsed: meter.elapsed - 100us,
    processor: meter.processor - 100us,
    card: meter.card + 16ms,
  }

  expect Load.all.all(load => meter.time_on(load) > 0s)
  expect meter.processor * 2000 < meter.elapsed
}
