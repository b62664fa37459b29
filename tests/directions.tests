// The direction that's reported, and when it's `unknown`.
import trapwake { Direction, Settings, Summary }
import trapwake/scene { Glint, Scene, Weather }
import ./scenery {
  Percent, between, deer, fox, heading, in_file, mild, mild_night, names, windy_afternoon,
}
import ./trial { Trial }

test "a herd keeps its direction in air that's hotter than its coats" {
  var trial = Trial(Scene([Weather { ..mild, celsius: 38.0 }], in_file(6, deer(20s))))
  trial.run_until(110s)
  expect trial.subjects() == names(6) and trial.triggers.size == 6
  expect trial.board.summaries is [Summary { shots: 6, left_to_right: 6, .. }]
}

test "a deer in air that's nearly as warm as its coat is photographed, with no direction" {
  var trial = Trial(Scene([Weather { ..mild, celsius: 29.0 }], [deer(20s)]))
  trial.run_until(30s)
  expect trial.subjects() == ["deer"] and trial.directions() == [:unknown]
}

test "a glint doesn't give the fox behind it the wrong direction" {
  has_glint = each(true, false)
  glints: List<Glint> = if has_glint { [Glint { at: 20s }] } else { [] }
  var trial = Trial(Scene([mild], [fox(22s, is_from_left: false)], glints))
  trial.run_until(30s)
  [:shot(shot)] = trial.triggers else panic("there wasn't one shot")
  expect shot.evidence.direction == if has_glint { :unknown } else { :right_to_left }
}

test "a glint doesn't reverse the herd behind it" {
  herd = in_file(6, deer(each(21.5s, 22s, 23s), is_from_left: false))
  var trial = Trial(Scene([mild], herd, [Glint { at: 20s }]))
  var unlit = Trial(Scene([mild], herd))
  trial.run_until(110s)
  unlit.run_until(110s)
  expect trial.subjects() == names(6)
  expect trial.board.summaries is [Summary { shots: 6, left_to_right: 0, .. }]
  expect unlit.board.summaries is [Summary { shots: 6, right_to_left: 6, .. }]
}

test "a fox that comes the other way is unknown, until there have been two seconds of calm" {
  // The first fox's signal is calm from 21.96 s, and the second's hint is 0.04 s after it comes.
  (at, is_parted) = each((23s, false), (23.8s, false), (24s, true), (25s, true))
  is_from_left = each(true, false)
  scene = Scene([each(mild, mild_night)], [fox(20s), fox(at, 2s, is_from_left)])
  var trial = Trial(scene, Settings { encounter_gap: each(0s, 1m) })
  trial.run_until(30s)
  expect trial.subjects() == ["fox", "fox"]
  expect trial.directions() == [
    Direction.left_to_right,
    if is_parted or is_from_left { heading(is_from_left) } else { :unknown },
  ]
}

test "everything close behind an unknown animal is unknown" {
  visits = [20s, 23s, 26s, 31s].map(at => fox(at, is_from_left: at != 23s))
  var trial = Trial(Scene([mild], visits))
  trial.run_until(100s)
  expect trial.directions() == [Direction.left_to_right, :unknown, :unknown, :left_to_right]
  expect trial.board.summaries is [Summary { left_to_right: 2, right_to_left: 0, unknown: 2, .. }]
}

test "no deer of a herd in afternoon wind goes the wrong way" {
  from = 1s * each(100..200)
  var trial = Trial(Scene([windy_afternoon], in_file(6, deer(from))))
  trial.run_until(from + 25s)
  expect trial.board.photos.size > 0 and not trial.directions().has(:right_to_left)
}

test "wind never turns a deer in a herd round" (
  seed: u64,
  wind: Percent,
  slowness: Percent,
  is_from_left: Bool,
) {
  // The trap has had time to learn the wind, which is too weak to hide the first deer.
  weather = Weather { ..windy_afternoon, grass: 1.4 * F64(wind) }
  herd = in_file(6, deer(100s, between(2s, 4s, slowness), is_from_left))
  var trial = Trial(Scene([weather], herd, seed: seed))
  trial.run_until(99s)
  before = trial.triggers.size
  trial.run_until(130s)
  expect not trial.directions()[before..].has(heading(not is_from_left))
}

test "no deer past the herd limit goes the wrong way in a frost" {
  herd = in_file(40, deer(20s, 2.5s))
  var trial = Trial(Scene([Weather { ..mild, celsius: -10.0 }], herd))
  trial.run_until(130s)
  expect trial.subjects()[..20] == names(20)
  expect trial.directions()[..20] == List.filled(20, Direction.left_to_right)
  expect not trial.directions().has(:right_to_left)
}
