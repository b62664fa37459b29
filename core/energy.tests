fn a_night_picture() -> Account {
  var account = Account {}
  record(edit account, 1s, 989s, Pins {}, false)
  record(edit account, 0s, 2s, Pins { is_camera_on: true, is_charger_on: true }, false)
  record(edit account, 1s, 3s, Pins { is_camera_on: true }, true)
  record(edit account, 0s, 4s, Pins { motor: :to_day }, false)
  account
}

test "each load pays for the time that it was on" {
  account = a_night_picture()
  expect Load.all.map(load => account.time_on(load)) == [1000s, 2s, 6s, 2s, 4s, 4s]
  expect Load.all.map(load => account.millijoules(load)) == [150, 30, 3600, 5000, 1200, 2000]
  expect account.average_microwatts() == 11_980
}

expect Account {}.average_microwatts() is none

test "a century at the largest draw doesn't overflow" {
  century = 24h * 36_500
  account = Account { elapsed: century, camera: century }
  draw = Draw { standby: 0, camera: 4_294_967_295 }
  expect account.millijoules(:camera, draw) == 13_544_608_861_512_000
  expect account.average_microwatts(draw) == 4_294_967_295
}
