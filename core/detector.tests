const fixed = Thresholds { hint: 100, confirm: 200 }
const usual = Conditions { thresholds: fixed, air: 100 }

// Gives a quiet detector a reading at each step, and returns all that it finds.
fn findings(signals: [i16], step: Duration = 100ms, is_wary: Bool = false) -> List<Finding> {
  var detector = Detector.quiet, found = List<Finding>()
  for index, signal in signals {
    finding = detector.observe(
      Reading { at: step * index, signal },
      Conditions { ..usual, is_wary },
      Settings {},
    )
    if finding is not :nothing { found.push(finding) }
  }

  found
}

fn animals(signals: [i16], step: Duration = 100ms) -> Int {
  findings(signals, step).count(finding => finding is :animal(_))
}

test "a pair of pulses is an animal, and the evidence says why" {
  evidence = Evidence {
    hinted_at: 100ms,
    first: Reading { at: 200ms, signal: 400 },
    second: Reading { at: 600ms, signal: -250 },
    thresholds: fixed,
    air: 100,
    direction: :left_to_right,
  }

  expect findings([0, 120, 400, 300, 0, -150, -250, -400, 0]) == [:animal(evidence)]
}

test direction {
  400, 100, 300  => :left_to_right
  -400, 100, 300 => :right_to_left
  400, 380, 300  => :right_to_left
  -400, 380, 300 => :left_to_right
  400, 280, 300  => :left_to_right
  400, 281, 300  => :unknown
  400, 319, 300  => :unknown
}

test "both pulses have to reach the confirm threshold" {
  expect animals([200, -200]) == 1
  expect animals([-200, 200]) == 1
  expect animals([199, -200, 0]) == 0
  expect animals([200, -199, 0]) == 0
  expect animals([-32_768, 32_767]) == 1
}

test "the gap has to be an animal's" {
  expect animals([300, -300], 49ms) == 0
  expect animals([300, -300], 50ms) == 1
  expect animals([300, -300], 3s) == 1
  expect animals([300, -300], 3001ms) == 0
}

test "a lone pulse, with or without a rebound, is neither an animal nor background" {
  expect findings([900, 0, 0, 900, 0]) == []
  expect findings([900, 0, -299, 0]) == []
  expect animals([900, 0, -300, 0]) == 1
}

test "a pulse that has rebounded gives way to a lower one at once" {
  (rebound, peak) = each((-100, 400), (-99, 900))
  [:animal(evidence)] = findings([900, i16(rebound), 400, -400]) else panic("there was no animal")
  expect evidence.first.signal == peak
}

test "any other lone pulse gives way to a lower one only after half a second of calm" {
  [:animal(hump)] = findings([900, 0, 0, 0, 0, 400, -400]) else panic("there was no animal")
  expect hump.first.signal == 900

  [:false_alarm, :animal(later)] =
    findings([900, 0, 0, 0, 0, 0, 400, -400]) else panic("there was no animal after a false alarm")
  expect later.first.signal == 400 and later.hinted_at == 600ms
}

test "half a second of calm between the pulses leaves the direction unknown" {
  expect findings([900, 0, 0, 0, 0, -400]) is [:animal(Evidence { direction: :left_to_right, .. })]
  expect findings([900, 0, 0, 0, 0, 0, -150, -400])
    is [:animal(Evidence { direction: :unknown, .. })]

  // This calm came before the pair.
  expect findings([900, 0, 0, 0, 0, 0, 400, -400])
    is [:false_alarm, :animal(Evidence { direction: :left_to_right, .. })]
}

test "a pulse on the other side of one that has ended is its pair, or else takes its place" {
  spike = [i16(3000), 0, 0, 0, 0, 0]
  [:animal(pair)] = findings(spike + [-400, -1000]) else panic("there was no pair")
  expect pair.first.signal == 3000 and pair.direction == :unknown

  [:false_alarm, :animal(later)] = findings(spike + [-400, -999, -400, 0, 400])
    else panic("there was no animal after a false alarm")
  expect later.hinted_at == 600ms and later.first == Reading { at: 700ms, signal: -999 }
  expect later.direction == :right_to_left

  // Its own pair may come at the very next reading, or after the spike's wait is over.
  expect findings(spike + [-400, 400]) is [:animal(Evidence { direction: :right_to_left, .. })]
  expect findings(spike + List.filled(27, -400) + [400])
    is [:false_alarm, :animal(Evidence { direction: :right_to_left, .. })]
}

test "the calm before a hint is given up on counts toward the half second" {
  (calm, found) = each((4, 0), (5, 1))
  expect animals(List.filled(29, 900) + List.filled(calm, 0) + [300, -300]) == found
}

test "a weak pulse doesn't take the place of one that's waiting for its pair" {
  expect findings([900, 0, 0, 0, 0, 0, 199, 0, -400]) is [:animal(_)]
}

test "a lone pulse that's followed by calm leaves the detector quiet, and any other restless" {
  expect findings([900, 0, 0, 0, 0, 300, -300], 1s) is [:false_alarm, :animal(_)]
  expect animals([900, 500, 500, 500, 0, 300, -300], 1s) == 0
}

test "a weak pulse is background, and doesn't hide the animal that follows it" {
  expect findings([99, 0]) == []
  expect findings([100, 150, 50]) == [:background(150)]
  expect animals([150, 0, 300, -300]) == 1
  expect animals([150, -120, -300, 300]) == 1
}

test "noise on a rising edge doesn't end the pulse" {
  expect findings([105, 51, 130, 300, -300]) is [:animal(_)]
}

test "a second animal counts once the signal has been calm for half a second" {
  expect animals([300, -300, 0, 0, 0, 0, 300, -300]) == 1
  expect animals([300, -300, 0, 0, 0, 0, 0, 300, -300]) == 2
}

fn waving(cycles: Size) -> List<i16> {
  var signals = List<i16>()
  for _ in 0..cycles { signals.extend([500, 0, -500, 0]) }
  signals
}

test "steady waving counts once, and is background after three seconds" {
  expect findings(waving(8)) is [:animal(_)]
  expect findings(waving(9)) is [:animal(_), :background(500)]
}

test "a second pulse that keeps to its side is only background after six seconds" {
  side = each(i16(1), -1)
  expect findings([500 * side] + List.filled(61, -500 * side)) is [:animal(_)]
  expect findings([500 * side] + List.filled(62, -500 * side)) is [:animal(_), :background(500)]
}

test "waving that the thresholds can't rise above counts every ten seconds" {
  expect animals(waving(75)) == 3
}

test "a stuck sensor makes one hint and no more" {
  var detector = Detector.quiet
  for tick in 0..600 {
    _ = detector.observe(Reading { at: 100ms * tick, signal: 900 }, usual, Settings {})
    expect (detector is :following(_)) == (tick <= 30)
  }
}

// A first pulse that rises by a count at each step.
fn creeping(steps: Size) -> List<i16> { List.filled_by(steps, step => i16(200 + step)) }

test "a pulse that keeps rising is followed for six seconds, and no longer" {
  expect animals(creeping(61) + [-300]) == 1
  expect animals(creeping(62) + [-300]) == 0
}

test "a hint that's given up on is a false alarm" {
  expect findings([900, 0], 3001ms) == [:false_alarm]
  expect findings([900, -900], 49ms) == [:false_alarm]
  expect findings(creeping(62)) == [:false_alarm]
}

test "half a second of calm ends a wary trap's hint, and the next pulse starts a new one" {
  expect findings([900, 0, 0, 0, 0, -900], is_wary: true) is [:animal(_)]
  expect findings([900, 0, 0, 0, 0, 0, -900], is_wary: true) == [:false_alarm]
  expect findings([900, 0, 0, 0, 0, 0, -900, 900], is_wary: true) is [:false_alarm, :animal(_)]
}

test "a wary trap still takes a weak pulse for background" {
  expect findings([100, 150, 50], is_wary: true) == [:background(150)]
}
