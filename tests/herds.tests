// Animals in file.
import trapwake { MissReason, Settings, Summary }
import trapwake/scene { Scene, Visit }
import ./scenery { deer, fox, heading, hind, in_file, mild, mild_night, names, resting }
import ./trial { Trial, is_near }

test "each deer in a file gets one picture, and none is learned as grass" {
  count = each(1, 10, 20)
  is_from_left = each(true, false)
  herd = in_file(count, hind(20s, is_from_left), lag: each(0s, 400ms))
  var trial = Trial(Scene([each(mild, mild_night)], herd))
  trial.run_until(75s)
  expect trial.subjects() == names(count) and trial.triggers.size == count
  expect trial.places() == List.filled_by(count, index => (1, index + 1))
  expect trial.board.photos.all(photo => photo.shot.evidence.direction == heading(is_from_left))
  expect trial.driver.thresholds() == resting
}

test "the fox behind a herd is photographed, and one summary has them all" {
  var trial = Trial(Scene([mild], in_file(10, hind(20s)) + [fox(70s, is_from_left: false)]))
  trial.run_until(10s)
  expect trial.driver.open_encounter() is none

  trial.run_until(60s)
  expect trial.driver.open_encounter() is some(Summary { shots: 10, saved: 10, .. })

  trial.run_until(140s)
  expect trial.driver.open_encounter() is none
  expect trial.subjects() == names(10) + ["fox"] and trial.places()[10] == (1, 11)

  (reported_at, summary) = trial.only_summary()
  expect 131s < reported_at < 133s
  expect is_near(summary.first_at, 21.1s) and is_near(summary.last_at, 71.1s)
  expect summary is Summary {
    number: 1,
    shots: 11,
    misses: 0,
    saved: 11,
    left_to_right: 10,
    right_to_left: 1,
    unknown: 0,
    ..,
  }
}

test "only a large animal is followed, and the owner says what's large" {
  (height, large_factor, caught) =
    each((600, 4, 1), (700, 4, 10), (600, 3, 10), (1500, Int.max_value(), 1))
  herd = in_file(10, Visit { ..hind(20s), size: F64(height) / 20.0 })
  var trial = Trial(Scene([mild], herd), Settings { large_factor })
  trial.run_until(50s)
  expect trial.subjects() == names(caught) and trial.triggers.size == caught
}

test "fawns between deer aren't photographed, and aren't learned as grass" {
  var herd = in_file(9, hind(20s))
  for index in 1..9 by 2 { herd[index].size = 20.0 }
  var trial = Trial(Scene([mild], herd))
  trial.run_until(50s)
  expect trial.subjects() == ["1", "3", "5", "7", "9"] and trial.triggers.size == 5
  expect trial.driver.thresholds() == resting
}

test "a herd past the limit is learned as grass, and its encounter is still reported" {
  (count, settings, caught) = each((25, Settings {}, 20), (10, Settings { herd_limit: 1 }, 1))
  var trial = Trial(Scene([mild], in_file(count, hind(20s))), settings)
  trial.run_until(130s)
  expect trial.subjects() == names(caught) and trial.triggers.size == caught
  expect trial.driver.thresholds().hint > 80 and trial.driver.thresholds().confirm > 160
  expect trial.reported().map(summary => summary.saved) == [caught]
}

test "with no gap each deer is an encounter, and the herd limit counts from the last calm" {
  herds = in_file(20, hind(20s)) + in_file(25, hind(62s))
  var trial = Trial(Scene([each(mild, mild_night)], herds), Settings { encounter_gap: 0s })
  trial.run_until(2m)
  expect trial.subjects() == names(20) + names(20)
  expect trial.places() == List.filled_by(40, index => (index + 1, 1))
}

test "a running herd at night outpaces the flash, so every other deer is a miss" {
  herd = in_file(10, deer(20s, 1s))
  var trial = Trial(Scene([mild_night], herd))
  trial.run_until(100s)
  expect trial.subjects() == ["1", "3", "5", "7", "9"]
  expect trial.misses() == List.filled(4, MissReason.flash_not_ready)
  expect trial.board.summaries is [Summary { shots: 5, misses: 4, left_to_right: 9, .. }]
}

test "a herd at night with a dead charger is a miss for each deer" {
  var trial = Trial(Scene([mild_night], in_file(10, hind(20s))))
  trial.board.fault = :charger_dead
  trial.run_until(2m)
  expect trial.misses() == List.filled(10, MissReason.flash_not_ready)
  expect trial.summaries is [(_, Summary { shots: 0, misses: 10, saved: 0, left_to_right: 10, .. })]
}
