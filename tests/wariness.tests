// A trap that false alarms have made wary.
import random
import trapwake/scene { Glint, Scene, Spike, Visit }
import ./scenery { deer, five_glints, fox, glints_at, hind, in_file, mild, names, resting }
import ./trial { Notice, Trial }

// The times from 20 s on, for an hour.
fn hour_of(period: Duration) -> List<Duration> {
  List.filled_by(1h / period + 1, index => 20s + period * index)
}

test "an hour of a loose wire or of glints has the camera on for under 20 seconds, and is reported" {
  // The fifth pulse is given up on three seconds after its peak, and the last after its calm.
  (scene, fifth_alarm, last_alarm) = each(
    (Scene([mild], spikes: hour_of(3.3s).map(at => Spike { at })), 36.2s, 3617.6s),
    (Scene([mild], glints: glints_at(hour_of(61s))), 267.25s, 3620.4s),
  )

  var trial = Trial(scene)
  trial.run_until(1h + 20s)
  expect trial.board.meter.camera < 20s
  expect trial.triggers == [] and trial.driver.thresholds() == resting

  // An idle trap wakes once a second.
  trial.run_until(1h + 12m)
  (began, ended) = trial.spell(:wary)
  expect -20ms < began - fifth_alarm < 120ms
  expect 10m < ended - last_alarm < 10m + 1.1s
}

test "spikes on either side stop pairing up once the trap is wary" {
  var dice = random.new(each(u64(1), 2))
  spikes =
    hour_of(2s).map(at => Spike { at, counts: if dice.chance(0.5) { 1000.0 } else { -1000.0 } })
  var trial = Trial(Scene([mild], spikes: spikes))
  expect trial.run_to(so_far => so_far.driver.has(:wary)) < 5m

  before = trial.triggers.size
  trial.run_until(1h + 20s)
  expect before > 0 and trial.triggers.size == before
}

test "a wary trap starts the camera at the confirmation, so it misses a fast fox" {
  (glints, crossing, is_caught) = each((5, 1.5s, true), (5, 800ms, false), (4, 800ms, true))
  var trial = Trial(Scene([mild], [fox(170s, crossing)], five_glints[..glints]))
  trial.run_until(160s)
  started_at = trial.run_to(so_far => so_far.board.pins.is_camera_on)
  trial.run_until(180s)
  if is_caught {
    expect trial.subjects() == ["fox"]
  } else {
    expect trial.misses() == [:camera_not_ready]
  }

  [evidence] = trial.evidence() else panic("there wasn't one trigger")
  expect started_at == if glints == 5 { evidence.second.at } else { evidence.hinted_at }
}

test "a wary trap misses a fast fox that comes just after a glint, as it does without it" {
  glints = each(five_glints + [Glint { at: 100s }], five_glints)
  var trial = Trial(Scene([mild], [fox(101.1s, 300ms)], glints))
  trial.run_until(110s)
  expect trial.misses() == [:camera_not_ready] and trial.triggers.size == 1
  expect trial.board.photos == []
}

test "a spike that makes the trap wary delays the picture of the deer behind it" {
  visit = deer(61s, is_from_left: false)
  var trial = Trial(Scene([mild], [visit], five_glints[..4], spikes: [Spike { at: 60s }]))
  var unspiked = Trial(Scene([mild], [visit], five_glints[..4]))
  trial.run_until(70s)
  unspiked.run_until(70s)
  [Notice { at, trouble: :wary, change: :began }] = trial.notices else panic("it wasn't just wary")
  expect 62s < at < 63s and unspiked.notices == []
  expect trial.subjects() == ["deer"] and trial.directions() == [:right_to_left]
  expect unspiked.subjects() == ["deer"] and unspiked.directions() == [:right_to_left]
  expect trial.board.photos[0].shot.at > max(at, unspiked.board.photos[0].shot.at)
}

test "a wary trap loses an animal that's so faint and slow as to leave calm between its pulses" {
  visit = Visit { at: 100s, name: "hedgehog", crossing: 5s, size: 12.0 }
  var trusting = Trial(Scene([mild], [visit]))
  var wary = Trial(Scene([mild], [visit], five_glints))
  trusting.run_until(115s)
  wary.run_until(115s)
  expect trusting.subjects() == ["hedgehog"] and trusting.directions() == [:unknown]
  expect wary.triggers == []
}

test "a wary trap follows a herd, once its first deer has started the camera" {
  var trial = Trial(Scene([mild], in_file(10, hind(170s)), five_glints))
  trial.run_until(160s)
  started_at = trial.run_to(so_far => so_far.board.pins.is_camera_on)
  trial.run_until(200s)
  expect trial.driver.has(:wary) and started_at == trial.board.photos[0].shot.evidence.second.at
  expect trial.subjects() == names(10)
  expect trial.places() == List.filled_by(10, index => (1, index + 1))
}
