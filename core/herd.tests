test "a herd's count starts again at a calm reading that's half a second after the last movement" {
  (at, signal, length) = each((499ms, 0, 3), (500ms, 0, 0), (2s, 100, 3))
  var herd = Herd { length: 3 }
  herd.observe(Reading { at: 0s, signal: 100 }, 100)
  herd.observe(Reading { at: 50ms, signal: 0 }, 100)
  herd.observe(Reading { at, signal: i16(signal) }, 100)
  expect herd.length == length
}
