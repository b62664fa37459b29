test "animals are parted by any reading that's two seconds after the first calm one" {
  (at, is_parted) = each((2049ms, false), (2050ms, true))
  var trail = Trail { parted_at: none }
  trail.observe(Reading { at: 0s, signal: 100 }, 100)
  trail.observe(Reading { at: 50ms, signal: 0 }, 100)
  trail.observe(Reading { at, signal: each(i16(0), 100) }, 100)
  expect (trail.parted_at is not none) == is_parted
}
