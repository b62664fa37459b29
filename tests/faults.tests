// Hardware that fails.
import trapwake { Fate, MissReason, Trouble }
import trapwake/board { Pins }
import trapwake/scene { Scene, Visit }
import trapwake/simulator { Fault }
import ./scenery { five_glints, fox, mild, night }
import ./trial { Trial }

table symptoms(fault: Fault) -> (List<MissReason>, List<Fate>) {
  :camera_dead         => ([:camera_not_ready], [])
  :exposure_hangs      => ([], [:camera_stuck])
  :charger_dead        => ([:flash_not_ready], [])
  :card_fails          => ([], [:card_failed])
  :card_hangs          => ([], [:card_stuck])
  :sensor_stuck        => ([], [])
  :comparator_chatters => ([], [:saved])
}

test "a fault has its symptoms, leaves nothing on, and is got over once it clears" {
  fault = each(Fault.all)
  var trial = Trial(Scene([night], [Visit { at: 20s }, Visit { at: 10m, name: "badger" }]))
  trial.run_until(10s)
  trial.board.fault = fault
  trial.run_until(80s)
  for_fox = trial.board.meter.camera
  expect trial.board.pins == Pins {} and for_fox < 10s

  // The fox's summary costs the camera's start and one timeout at most.
  trial.run_until(2m)
  expect (trial.misses(), trial.fates) == symptoms(fault)
  expect trial.board.pins == Pins {} and trial.board.meter.camera - for_fox < 5.7s
  expect trial.board.meter.processor * 100 < trial.board.meter.elapsed

  trial.board.fault = none
  trial.run_until(10m + 10s)
  expect trial.subjects()
    == if fault is :comparator_chatters { ["fox", "badger"] } else { ["badger"] }
}

test "an hour of a chattering comparator is reported, and costs neither the battery nor a fox" {
  var trial = Trial(Scene([mild], [fox(30m)]))
  trial.run_until(20s)
  failed_at = trial.driver.now()
  trial.board.fault = :comparator_chatters
  trial.run_until(1h + 20s)
  expect trial.board.meter.processor * 100 < trial.board.meter.elapsed
  expect trial.subjects() == ["fox"] and trial.driver.has(:chattering)

  mended_at = trial.driver.now()
  trial.board.fault = none
  trial.run_until(1h + 5m)
  (began, ended) = trial.spell(:chattering)
  expect began - failed_at == 100us * 20 and 0s < ended - mended_at <= 62s
}

test "the simulated board can show all three troubles at once" {
  var trial = Trial(Scene([mild], glints: five_glints))
  trial.run_until(3m)
  trial.board.fault = :comparator_chatters
  trial.run_until(3m + 30s)
  trial.board.fault = :sensor_stuck
  trial.run_until(5m)
  expect Trouble.all.all(trouble => trial.driver.has(trouble))

  trial.board.fault = none
  trial.run_until(15m)
  expect trial.notices.map(notice => "{notice.trouble} {notice.change}") == [
    "wary began",
    "chattering began",
    "off_zero began",
    "off_zero ended",
    "chattering ended",
    "wary ended",
  ]
}
