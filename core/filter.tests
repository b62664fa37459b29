// Shows the filter each light level in turn, and returns what the motor does for each.
fn moves(levels: [u32]) -> List<Motor> {
  var filter = Filter(), motors = List<Motor>()
  for index, lux in levels {
    filter.see_light(lux, Settings {})
    _ = filter.advance(10s * index, true, Settings {})
    motors.push(filter.motor)
    filter.end_wake(10s * index)
    _ = filter.advance(10s * index + 1s, true, Settings {})
  }

  motors
}

test "the filter is moved at the start, since it could be anywhere" {
  expect moves([500, 500]) == [:to_day, :off]
  expect moves([0, 0]) == [:to_night, :off]
}

test "flickering twilight doesn't move it back and forth" {
  expect moves([500, 10, 9, 30, 9, 31, 31, 10])
    == [:to_day, :off, :to_night, :off, :off, :off, :to_day, :off]
}

test "night ends only at the second bright reading in a row" {
  expect moves([0, 500, 0, 500, 0]) == [:to_night, :off, :off, :off, :off]
  expect moves([0, 500, 20, 500]) == [:to_night, :off, :off, :off]
  expect moves([0, 500, 30, 500]) == [:to_night, :off, :off, :off]
  expect moves([0, 500, 500]) == [:to_night, :off, :to_day]

  // The day before doesn't count.
  expect moves([500, 0, 500, 500]) == [:to_day, :to_night, :off, :to_day]
}

test "it waits for leave to start, and then runs for the whole of its travel" {
  var filter = Filter()
  filter.see_light(0, Settings {})
  _ = filter.advance(1s, false, Settings {})
  expect filter.motor == :off and not filter.is_set_for_night()

  _ = filter.advance(2s, true, Settings {})
  filter.end_wake(2s)
  _ = filter.advance(2199ms, false, Settings {})
  expect filter.motor == :to_night

  _ = filter.advance(2200ms, false, Settings {})
  expect filter.motor == :off and filter.is_set_for_night()
}

test "only the wake that begins a move at dusk or dawn says so" {
  var filter = Filter()
  for index, lux in [u32(500), 0, 500] {
    for _ in 0..2 { filter.see_light(lux, Settings {}) }
    expect filter.advance(10s * index, true, Settings {}) == (index > 0)
    filter.end_wake(10s * index)
    for wait in [100ms, 200ms, 1s] {
      expect not filter.advance(10s * index + wait, true, Settings {})
    }
  }
}
