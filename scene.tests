const mild = Weather { celsius: 10.0, lux: 500.0 }

fn is_near(signal: F64, expected: F64) -> Bool { (signal - expected).abs() <= hiss_counts }

test "the weather changes evenly, and holds before the first and after the last" {
  scene =
    Scene([Weather { at: 3h, celsius: 20.0, lux: 0.0, grass: 80.0 }, Weather { ..mild, at: 1h }])
  expect scene.weather_at(0s) == mild
  expect scene.weather_at(2h) == Weather { at: 2h, celsius: 15.0, lux: 250.0, grass: 40.0 }
  expect scene.weather_at(9h) == Weather { at: 9h, celsius: 20.0, lux: 0.0, grass: 80.0 }
}

test "an animal makes a pair of pulses, whose order depends on its side and on the air" {
  (celsius, is_from_left, first) =
    each((10.0, true, 800.0), (10.0, false, -800.0), (40.0, true, -400.0))
  scene = Scene([Weather { ..mild, celsius }], [Visit { at: 10s, is_from_left }])
  expect is_near(scene.signal(9.9s), 0.0) and is_near(scene.signal(12.1s), 0.0)
  expect is_near(scene.signal(10.5s), first) and is_near(scene.signal(11.5s), -first)
}

test "a glint makes one pulse and a small rebound" {
  scene = Scene([mild], glints: [Glint { at: 10s }])
  expect is_near(scene.signal(10.25s), 900.0) and is_near(scene.signal(10.75s), -180.0)
}

test "a spike lasts for a tenth of a second" {
  scene = Scene([mild], spikes: [Spike { at: 20s, counts: -1000.0 }, Spike { at: 10s }])
  expect is_near(scene.signal(9999ms), 0.0) and is_near(scene.signal(10.1s), 0.0)
  expect is_near(scene.signal(10s), 30_000.0) and is_near(scene.signal(10_099ms), 30_000.0)
  expect is_near(scene.signal(20.05s), -1000.0)
}

test "grass swings to both sides, up to its peak" {
  scene = Scene([Weather { ..mild, grass: 300.0 }])
  signals = List.filled_by(6000, tick => scene.signal(100ms * tick))
  expect signals.all(signal => signal.abs() <= 306.0)
  expect signals.any(signal => signal > 250.0) and signals.any(signal => signal < -250.0)
}

test "a picture shows an animal until a little after it has crossed" {
  scene = Scene([mild], [Visit { at: 20s, name: "deer" }, Visit { at: 10s }])
  expect [9.9s, 10s, 13.5s, 13.6s, 21s].map(at => scene.subject(at)?.name else "nothing")
    == ["nothing", "fox", "fox", "nothing", "deer"]
}
