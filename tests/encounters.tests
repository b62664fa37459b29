// When encounters begin and end.
import trapwake { Settings, Summary }
import trapwake/scene { Scene }
import ./scenery { day, fox, glints_at, mild, night }
import ./trial { Trial, is_near }

test "foxes within a minute of each other are one encounter, and a later one begins the next" {
  var trial = Trial(Scene([mild], [fox(20s), fox(79s), fox(141s)]))
  trial.run_until(150s)
  expect trial.places() == [(1, 1), (1, 2), (2, 1)]

  confirmed = trial.board.photos.map(photo => photo.shot.evidence.second.at)
  (reported_at, summary) = trial.only_summary()
  expect confirmed[1] + 1m < reported_at < confirmed[2]
  expect summary == Summary {
    number: 1,
    first_at: confirmed[0],
    last_at: confirmed[1],
    shots: 2,
    saved: 2,
    left_to_right: 2,
  }

  expect trial.driver.open_encounter() is some(Summary { number: 2, shots: 1, saved: 1, .. })
}

test "a glint neither begins an encounter nor prolongs one" {
  var trial = Trial(Scene([mild], [fox(100s)], glints_at([20s, 150s], 1500.0)))
  trial.run_until(each(20.5s, 99s))
  expect trial.driver.open_encounter() is none

  trial.run_until(5m)
  (reported_at, summary) = trial.only_summary()
  expect summary.number == 1 and is_near(summary.last_at, 101.1s) and reported_at < 162.2s
}

test "an encounter ends only at the wake after its picture is given up on" {
  var trial = Trial(Scene([mild], [fox(20s)]), Settings { encounter_gap: 1s })
  trial.board.fault = :card_hangs
  _ = trial.run_to(so_far => so_far.fates.size > 0)
  expect trial.fates == [:card_stuck] and trial.summaries == []

  trial.step()
  expect trial.summaries is [(_, Summary { number: 1, shots: 1, misses: 0, saved: 0, .. })]
}

test "an open encounter keeps nothing on, and costs no wake" {
  scene = Scene([each(day, night)], [fox(20s), fox(50s)])
  var open = Trial(scene, Settings { encounter_gap: 1h })
  var closed = Trial(scene, Settings { encounter_gap: 0s, saves_summaries: false })
  open.run_until(2m)
  closed.run_until(2m)
  expect open.places() == [(1, 1), (1, 2)] and closed.places() == [(1, 1), (2, 1)]
  expect open.board.meter == closed.board.meter
}
