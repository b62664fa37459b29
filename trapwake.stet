// A driver that wakes a camera trap in stages, from a two-element heat sensor. A caller makes
// a `Driver`, and calls `Driver.step` in a loop. That's in rules.stet, with all that it promises.

pub module

must only panic explicitly

part rules, terms

import ./board { Board, Pins, Status }
import ./core/camera { Camera, Sighting, Situation, has_left, has_summary_hung, sighting_of }
import ./core/detector { Conditions, Detector, completes_pair, is_confirmation }
import ./core/encounters { Encounters, adds_up }
import ./core/energy
import ./core/fate
import ./core/filter { Filter }
import ./core/herd { Herd }
import ./core/outbox
import ./core/settings
import ./core/trail { Trail }
import ./core/troubles { Comparator, FalseAlarms, Offset }
import ./core/tuner { Background }

pub type BadBounds = settings.BadBounds
pub type Bounds = settings.Bounds
pub type Level = settings.Level
pub type Positive = settings.Positive
pub type Settings = settings.Settings
pub type Span = settings.Span
pub type Temperature = settings.Temperature

pub type Strength = tuner.Strength
pub type Thresholds = tuner.Thresholds

pub type Direction = detector.Direction
pub type Evidence = detector.Evidence
pub type Reading = detector.Reading

pub type Change = troubles.Change
pub type Trouble = troubles.Trouble

pub type Account = energy.Account
pub type Draw = energy.Draw
pub type Load = energy.Load

pub type Fate = fate.Fate
pub type Miss = camera.Miss
pub type MissReason = camera.MissReason
pub type Picture = camera.Picture
pub type Shot = camera.Shot
pub type Trigger = camera.Trigger

pub type Receipt = outbox.Receipt
pub type Summary = encounters.Summary
pub type SummaryFate = outbox.SummaryFate

// How long the processor sleeps while it follows a pulse or has work in hand, while it waits for
// the sensor to calm, the camera to linger or the comparator to rest, and when there's nothing to
// do.
const busy_sleep = 10ms
const waiting_sleep = 50ms
const idle_sleep = 1s

// This is a little under `idle_sleep`, so that a timer that's early doesn't skip every other one.
const survey_interval = 900ms
const climate_interval = 10s

// What happened in one step. Nearly always, it's nothing.
pub data Report {
  trigger: Trigger?,
  picture: Picture?,
  wary: Change? = none,
  chattering: Change? = none,
  off_zero: Change? = none,
  summary: Summary? = none,  // Of the encounter that has just ended.
  receipt: Receipt? = none,  // A summary, and whether it reached the card.
}

// Whether this trouble began or ended in the step.
pub fn Report.change(self, trouble: Trouble) -> Change? {
  match trouble {
    :wary => @wary
    :chattering => @chattering
    :off_zero => @off_zero
  }
}

// It's unique because it stands for the board. A copy wouldn't know about the other's flashes.
pub unique type Driver {
  pub readonly settings: Settings,
  pub readonly account: Account = Account {},  // It's up to date as of the last wake.

  // The last moment at which the flash or the motor may have been on. A driver starts out
  // disturbed, in case the processor was reset just after a flash.
  pub readonly disturbed_at: Span = 0s,

  air: Temperature = 0,
  background: Background = Background(),
  false_alarms: FalseAlarms = FalseAlarms(),
  comparator: Comparator = Comparator(),
  offset: Offset = Offset(),
  detector: Detector = detector.restless_from(0s),
  herd: Herd = Herd(),
  trail: Trail = Trail(),
  camera: Camera = Camera(),
  encounters: Encounters = Encounters(),
  filter: Filter = Filter(),
  pins: Pins = Pins {},
  next_survey: Duration = 0s,
  next_climate: Duration = 0s,

  // The rest is only for the proofs, and is never worked out.
  heard: ProofOnly<List<Reading>> = proof_only([]),    // Every reading so far.
  triggered_at: ProofOnly<Duration> = proof_only(0s),  // The last wake with a shot or a miss.
  longest_step: ProofOnly<Duration> = proof_only(0s),  // The longest time from a wake to the next.

  // The last wake that found the camera off, or that had something to report.
  silent_since: ProofOnly<Duration> = proof_only(0s),

  // The number of the last summary whose write was started.
  last_written: ProofOnly<Int> = proof_only(0),
}
  claim @disturbed_at <= @account.elapsed and @pins.motor == @filter.motor
  claim @pins.is_camera_on == @camera.is_powered and (@camera.is_powered or @camera.work is :idle)

  // While the trap is making noise, there's no animal in hand.
  claim if is_disturbing(@filter, @camera) {
    @disturbed_at == @account.elapsed and @detector is not :following(_) and @camera.waiting is none
  }

  claim if @detector is :quiet {
    @camera.waiting is none and @account.elapsed - @disturbed_at > @settings.settle
  }

  claim if @detector is :following(pulse) {
    @camera.waiting is none
      and @heard.has(pulse.peak)
      and pulse.peak.at <= @account.elapsed
      and pulse.peak.at - @disturbed_at > @settings.settle
  }

  claim if @detector is :following(pulse) and pulse.rival is some(rival) {
    pulse.has_ended
      and @heard.has(rival.peak)
      and pulse.peak.at <= rival.hinted_at <= rival.peak.at <= @account.elapsed
  }

  // A wary trap holds on to no pulse that has ended.
  claim if @false_alarms.is_wary() and @detector is :following(pulse) { not pulse.has_ended }

  claim if @camera.waiting is some(Sighting { evidence, .. }) {
    is_confirmation(evidence, @settings)
      and @heard.has(evidence.first)
      and @heard.has(evidence.second)
      and evidence.second.at <= @account.elapsed
      and evidence.first.at - @disturbed_at > @settings.settle
  }

  // A trigger uses up its pulses. Any that the driver has in hand came later.
  claim @triggered_at <= @account.elapsed and match @detector {
    :quiet => @triggered_at < @account.elapsed
    :following(pulse) => @triggered_at < pulse.peak.at <= pulse.last_movement <= @account.elapsed
    :restless(unrest) => @triggered_at <= unrest.since <= @account.elapsed
      and @triggered_at <= unrest.last_movement <= @account.elapsed
  }

  claim if @camera.waiting is some(Sighting { evidence, .. }) { @triggered_at < evidence.first.at }

  // Whatever the camera has in hand belongs to the open encounter, whose places have no gaps.
  claim if @camera.is_occupied() { @encounters.open is not none }
  claim if @camera.shot_in_hand() is some(shot) { shot.encounter == @encounters.number }
  claim if @camera.waiting is some(sighting) {
    sighting.encounter == @encounters.number and sighting.place == @encounters.place
  }

  claim if @encounters.open is some(summary) {
    1 <= @encounters.place
      and @encounters.place
        == summary.shots + summary.misses + if @camera.waiting is none { 0 } else { 1 }
  }

  // The camera is on for an animal's sake or for a summary, and the card takes one write at a time.
  claim if @camera.is_alert { @camera.is_powered }
  claim if @camera.outbox is :empty { @camera.is_powered == @camera.is_alert }
  claim if @camera.outbox is :writing(_, _) { @camera.is_powered and @camera.work is :idle }

  // A summary that's waiting is of an encounter that has ended, and is newer than all on the card.
  claim @settings.saves_summaries or @camera.outbox is :empty
  claim @last_written <= @encounters.ended()
  claim if @camera.outbox is :waiting(summary, _) {
    @last_written < summary.number <= @encounters.ended()
  }

  // No follower is expected once the herd limit is reached, so with a limit of 1 none ever is.
  claim if @herd.leader is not none {
    @detector is :restless(_)
      and 1 <= @encounters.place < @settings.herd_limit
      and @herd.length < @settings.herd_limit
  }

  claim if @herd.may_be_hidden { @detector is :restless(_) }

  // A new driver is on schedule, and stays so. That can't be a plain claim of the type, since the
  // clock moves at the start of a step, and the stages only catch up by its end.
  claim every pub method {
    if (old self).is_on_schedule() { @is_on_schedule() }
  }

pub fn Driver.new(settings: Settings = Settings {}) -> Driver {
  claim result.is_on_schedule() and result.settings == settings and result.now() == 0s
  claim every trouble: Trouble { not result.has(trouble) }
  claim result.open_encounter() is none and result.encounters.ended() == 0
  claim result.encounters.triggers == [] and result.encounters.pictures == []
  claim result.camera.outbox is :empty and not result.herd.may_be_hidden

  Driver { settings }
}

// The time of the last wake, counted from when the driver was made.
pub fn Driver.now(self) -> Span { @account.elapsed }

// Whether this trouble holds, as of the last wake.
pub fn Driver.has(self, trouble: Trouble) -> Bool {
  match trouble {
    :wary => @false_alarms.is_wary()
    :chattering => @comparator.is_chattering
    :off_zero => @offset.is_off_zero
  }
}

// The summary so far of the encounter that's open, as of the last wake.
pub fn Driver.open_encounter(self) -> Summary? {
  claim if result is some(summary) { adds_up(summary, @encounters.triggers, @encounters.pictures) }

  @encounters.open
}

pub fn Driver.thresholds(self) -> Thresholds {
  claim @settings.bounds.lowest <= result.hint <= result.confirm <= @settings.bounds.highest

  tuner.thresholds(@settings, @air, @background.strength())
}

// The work of `Driver.step`.
inline fn Driver.sleep_and_act(edit self) -> Report {
  spec previous_wake = @now()
  was_wary = @has(:wary)
  was_chattering = @has(:chattering)
  was_off_zero = @has(:off_zero)

  // Sleep, and read the board.
  comparator_sleep = @sleep()
  now = @now()
  @check_climate()
  status = Board.read()

  // End what has lapsed. This comes first, since the reading may begin the next run of false alarms
  // or the next encounter.
  @false_alarms.expire(now)
  summary = if @camera.is_occupied() {
    none
  } else {
    @encounters.expire(now, @settings.encounter_gap)
  }

  // Judge the reading.
  @listen(status.signal)
  is_hinted = @detector is :following(_)
  is_wary = @false_alarms.is_wary()
  @comparator.record(now, comparator_sleep, is_hinted)

  // Decide what the camera and the filter do.
  situation = Situation {
    now,
    status,
    has_trusted_hint: @has_trusted_hint(),
    needs_flash: @filter.is_set_for_night(),
    is_wary,
    summary: if @settings.saves_summaries { summary } else { none },
  }

  orders = @camera.advance(situation, @settings)
  prove if is_disturbing(@filter, @camera) { @camera.waiting is none }
  @encounters.record(orders.trigger, orders.finished)
  is_between_animals = not is_hinted and not @camera.is_occupied()
  if @filter.advance(now, is_between_animals, @settings) { @herd.expect_hidden() }
  if is_disturbing(@filter, @camera) {
    @disturbed_at = now
    @detector = detector.restless_from(now)
  }

  report = Report {
    trigger: orders.trigger,
    picture: orders.finished,
    wary: troubles.change(was_wary, is_wary),
    chattering: troubles.change(was_chattering, @comparator.is_chattering),
    off_zero: troubles.change(was_off_zero, @offset.is_off_zero),
    summary,
    receipt: orders.receipt,
  }

  // Keep the history that the claims go by.
  @longest_step = proof_only(max(@longest_step, now - previous_wake))
  @triggered_at = proof_only(if report.trigger is none { @triggered_at } else { now })
  @last_written = proof_only(orders.summary_write?.number else @last_written)
  @silent_since =
    proof_only(if @pins.is_camera_on and report.is_silent(@settings) { @silent_since } else { now })

  // Tell the board. The pins go first, so that the charger has stopped before a write starts.
  @pins = Pins {
    is_camera_on: @camera.is_powered,
    is_charger_on: orders.should_charge,
    motor: @filter.motor,
  }

  Board.set_pins(@pins)
  if orders.trigger is some(:shot(shot)) { Board.fire_shutter(shot.has_flash) }
  if orders.write is some(shot) { Board.start_write(shot) }
  if orders.summary_write is some(written) { Board.start_summary_write(written) }
  report
}

fn Driver.has_trusted_hint(self) -> Bool {
  @detector is :following(pulse)
    and pulse.may_hold_camera(@now(), @settings)
    and not @false_alarms.is_wary()
}

fn is_disturbing(filter: Filter, camera: Camera) -> Bool {
  filter.motor is not :off or camera.is_flashing()
}

// Returns how long the sleep lasted, if it was on the comparator.
//
// Left as a call, this adds a tenth to the time of a step.
inline fn Driver.sleep(edit self) -> Span? {
  // Unless the signal is quiet, it may well be over the threshold, and there'd be no sleep at all.
  // And a busy sleep is so short that a healthy comparator would seem to be chattering.
  limit = @sleep_limit()
  is_on_comparator = @detector is :quiet and limit != busy_sleep and @comparator.is_usable(@now())
  threshold: Level? = if is_on_comparator { @thresholds().hint } else { none }
  awake = Board.lap()
  Board.sleep(limit, threshold)
  asleep = Board.lap()

  // A wake is dated by its start, but it may have started or stopped the motor at its very end.
  @filter.end_wake(@now() + awake)
  if @disturbed_at == @now() { @disturbed_at += awake }
  energy.record(edit @account, awake, asleep, @pins, @camera.is_writing())
  if is_disturbing(@filter, @camera) { @disturbed_at = @account.elapsed }
  if is_on_comparator { asleep } else { none }
}

fn Driver.sleep_limit(self) -> Span {
  has_work = @camera.is_occupied()
    or @camera.is_wanted_for_summary(@false_alarms.is_wary())
    or @pins.is_charger_on
    or @pins.motor is not :off
  if has_work or @detector is :following(_) { return busy_sleep }
  is_waiting = @camera.is_powered or @detector is :restless(_) or not @comparator.is_usable(@now())
  if is_waiting { waiting_sleep } else { idle_sleep }
}

fn Driver.check_climate(edit self) {
  // The flash would pass for daylight.
  if @now() < @next_climate or @camera.is_flashing() { return }

  climate = Board.read_climate()
  @air = climate.air
  @filter.see_light(climate.lux, @settings)
  @next_climate = @now() + climate_interval
}

fn Driver.listen(edit self, signal: i16) {
  reading = Reading { at: @now(), signal }
  @heard = proof_only(@heard + [reading])
  @offset.observe(reading, @settings.bounds.lowest)
  thresholds = @thresholds()
  @herd.observe(reading, thresholds.hint)
  @trail.observe(reading, thresholds.hint)

  // The trap's own noise is neither an animal nor background. And the camera takes one animal at a
  // time.
  if reading.at - @disturbed_at <= @settings.settle or @camera.waiting is not none {
    @detector = detector.restless_from(reading.at)
    return
  }

  // A herd's next animal needs no calm before it. But it has to come after the last one's trigger,
  // even if the board's clock has stood still.
  if @detector is :restless(unrest)
      and reading.at > unrest.since
      and @herd.ahead_of(reading, thresholds, @settings) is some(ahead) {
    @detector = detector.following_from(reading)
    @herd.stop_expecting()
    if ahead is :unseen { @trail.add_unseen() }
    return
  }

  conditions = Conditions {
    thresholds,
    air: @air,
    is_wary: @false_alarms.is_wary(),
    may_hide_animal: @herd.may_be_hidden,
  }

  match @detector.observe(reading, conditions, @settings) {
    :animal(evidence) => {
      sighting = @encounters.admit(@trail.add(evidence))
      @camera.confirm(sighting)
      @herd.add(sighting, @settings)
    }
    :background(_) if @herd.expects_follower(reading.at) => {}
    // More than the upper bound can't raise the thresholds, and would only take longer to fade.
    :background(strength) => @background.learn(min(strength, @settings.bounds.highest))
    :false_alarm => @false_alarms.add(reading.at)
    :nothing => if @detector is :quiet and reading.at >= @next_survey {
      @background.survey(reading.strength())
      @next_survey = reading.at + survey_interval
    }
  }

  if @detector is :quiet { @herd.stop_expecting() }
}
