// The summaries' way to the card.
import trapwake { Receipt, Settings, Summary, SummaryFate }
import trapwake/board { Pins }
import trapwake/scene { Scene }
import trapwake/simulator { Fault, Hardware }
import ./scenery { Percent, between, five_glints, fox, hind, in_file, mild, mild_night, names }
import ./trial { Trial, is_near }

test "a summary is on the card a second after it's reported, and the camera goes off at once" {
  var trial = Trial(Scene([mild], [fox(20s)]))
  trial.run_until(60s)
  expect trial.subjects() == ["fox"] and trial.board.summaries == []

  began_at = trial.run_into_write()
  (reported_at, summary) = trial.only_summary()
  expect 81.1s < reported_at < 82.2s and is_near(began_at - reported_at, 600ms)

  saved_at = trial.run_to(so_far => so_far.receipts.size > 0)
  expect is_near(saved_at - reported_at, 1s) and trial.board.pins == Pins {}

  trial.run_until(120s)
  expect trial.receipts == [(saved_at, Receipt { summary, fate: :saved })]
  expect trial.subjects() == ["fox"] and trial.board.summaries == [summary]
  expect summary is Summary { number: 1, shots: 1, misses: 0, saved: 1, .. }
}

test "a summary costs a second of the camera and no charge, unless the owner turns it off" {
  // By the time of the summary, the flash has leaked enough to need charging.
  scene = Scene([each(mild, mild_night)], [fox(20s)])
  encounter_gap = each(60s, 90s)
  var on = Trial(scene, Settings { encounter_gap })
  var off = Trial(scene, Settings { encounter_gap, saves_summaries: false })
  on.run_until(120s)
  off.run_until(120s)
  expect off.subjects() == ["fox"] and off.board.summaries == [] and off.receipts == []
  expect off.summaries == on.summaries
  expect is_near(on.driver.account.camera - off.driver.account.camera, 1s)
  expect 400ms <= on.driver.account.card - off.driver.account.card <= 410ms
  expect on.driver.account.charger == off.driver.account.charger
}

test "the summaries on the card are the ones that were reported, in order" {
  var trial = Trial(Scene([mild], [fox(20s), fox(79s), fox(200s)]))
  trial.run_until(300s)
  expect trial.board.photos.size == 3 and trial.board.summaries == trial.reported()
  expect trial.board.summaries.map(summary => (summary.number, summary.shots)) == [(1, 2), (2, 1)]
}

test "a missed animal leaves its summary on the card" {
  var trial = Trial(Scene([mild], [fox(20s, 300ms)]))
  trial.run_until(120s)
  expect trial.misses() == [:camera_not_ready] and trial.board.photos == []
  expect trial.board.summaries is [Summary { number: 1, shots: 0, misses: 1, saved: 0, .. }]
}

test "a fox that comes at any moment of a summary's write is photographed, and both are saved" (
  delay: Percent,
  is_night: Bool,
) {
  visits = [fox(20s), fox(between(80.1s, 83.5s, delay))]
  var trial = Trial(Scene([if is_night { mild_night } else { mild }], visits))
  trial.run_until(150s)
  expect trial.subjects() == ["fox", "fox"]
  expect trial.board.summaries.size == 2 and trial.board.summaries == trial.reported()
}

test "a summary waits behind a herd for longer than the timeout, and is still saved" {
  // The first deer is confirmed before the camera is ready for the summary, and from then on each
  // is waiting by the time that the last one's slow write ends.
  herd = in_file(8, hind(80.1s))
  var trial =
    Trial(Scene([mild], [fox(20s)] + herd), hardware: Hardware { camera_start: 1.5s, write: 2s })
  trial.run_until(120s)
  expect trial.subjects() == ["fox"] + names(8)
  expect trial.summary_fates() == [(1, SummaryFate.saved)]
  expect trial.receipts[0].0 - trial.summaries[0].0 > 15s
}

test "a summary whose write fails is reported once, and isn't tried again" {
  var trial = Trial(Scene([mild], [fox(20s), fox(200s)]))
  trial.run_until(60s)
  trial.board.fault = :card_fails
  trial.run_until(120s)
  trial.board.fault = none
  trial.run_until(300s)
  expect trial.summary_fates() == [(1, SummaryFate.card_failed), (2, SummaryFate.saved)]
  expect trial.board.photos.size == 2 and trial.board.summaries == [trial.reported()[1]]
}

test "a card or a camera that hangs on a summary has its power cut for good after five seconds" {
  (fault, fate) =
    each((Fault.card_hangs, SummaryFate.card_stuck), (Fault.camera_dead, SummaryFate.camera_stuck))
  var trial = Trial(Scene([mild], [fox(20s)]))
  trial.run_until(60s)
  trial.board.fault = fault
  reported_at = trial.run_to(so_far => so_far.summaries.size > 0)
  since = if fault is :card_hangs { trial.run_into_write() } else { reported_at }
  expect is_near(trial.run_to(so_far => so_far.receipts.size > 0) - since, 5s)
  expect trial.board.pins == Pins {}

  before = trial.board.meter.camera
  trial.run_until(10m)
  expect trial.summary_fates() == [(1, fate)] and trial.board.meter.camera == before
}

test "a summary doesn't take up the lingering that a hang cut short" {
  var trial = Trial(Scene([mild_night], [fox(20s)]), Settings { encounter_gap: 0s })
  trial.board.fault = :exposure_hangs
  cut_at = trial.run_to(so_far => so_far.fates.size > 0)
  before = trial.board.meter.charger
  expect trial.run_to(so_far => so_far.receipts.size > 0) - cut_at < 2s
  expect trial.board.pins == Pins {} and trial.board.meter.charger == before
  expect trial.summary_fates() == [(1, SummaryFate.saved)]
}

test "a summary is skipped while an earlier one has no fate" {
  var trial = Trial(Scene([mild], [fox(20s), fox(23s, 1s)]), Settings { encounter_gap: 1s })
  trial.run_until(22s)
  trial.board.fault = :card_hangs
  expect is_near(trial.run_into_write(), 22.2s)

  trial.run_until(60s)
  expect trial.misses() == [:camera_not_ready] and trial.board.summaries == []
  expect trial.summary_fates() == [(2, SummaryFate.skipped), (1, SummaryFate.card_stuck)]
  expect is_near(trial.summaries[1].0, 24.6s) and trial.receipts[0].0 == trial.summaries[1].0
  expect is_near(trial.receipts[1].0, 27.2s)
}

test "a wary trap holds a summary at no cost, and writes it when the wariness ends" {
  var trial = Trial(Scene([mild], [fox(80s)], five_glints))
  trial.run_until(110s)
  before = trial.board.meter
  trial.run_until(660s)
  expect trial.summaries.size == 1 and trial.receipts == []
  expect trial.board.meter.camera == before.camera
  expect trial.board.meter.processor - before.processor <= 100us * 551

  trial.run_until(670s)
  (_, ended) = trial.spell(:wary)
  expect trial.board.summaries == trial.reported() and is_near(trial.receipts[0].0 - ended, 1s)
}

test "a wary trap writes the summary that it holds once the next animal has started the camera" {
  crossing = each(2s, 300ms)
  var trial = Trial(Scene([mild], [fox(170s), fox(300s, crossing)], five_glints))
  trial.run_until(305s)
  expect trial.driver.has(:wary) and trial.summary_fates() == [(1, SummaryFate.saved)]
  expect trial.board.photos.size == if crossing == 2s { 2 } else { 1 }
}
