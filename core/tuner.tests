fn by_default(air: Temperature, background: Strength) -> (Int, Int) {
  chosen = thresholds(Settings {}, air, background)
  (chosen.hint, chosen.confirm)
}

test by_default {
  -100, 0     => (160, 320)  // Frost makes an animal stand out.
  100, 0      => (80, 160)
  250, 0      => (30, 40)
  300, 0      => (30, 30)
  400, 0      => (40, 80)  // So does air that's hotter than its coat.
  100, 200    => (301, 451)
  100, 1000   => (1501, 2000)
  100, 32_768 => (2000, 2000)
  -32_768, 0  => (2000, 2000)
}

test "the background rises at once, and halves in about three minutes" {
  var background = Background()
  background.learn(400)
  background.learn(100)
  expect background.strength() == 400

  for _ in 0..177 { background.survey(0) }
  expect background.strength() == 200

  for _ in 0..3600 { background.survey(0) }
  expect background.strength() == 0
}

test "a routine reading only counts for a quarter" {
  var background = Background()
  background.survey(400)
  expect background.strength() == 100
}
