// A driver that wakes a camera trap in stages, from a two-element heat sensor.

pub module

must only panic explicitly

part terms

import ./board { Board, Pins, Status }
import ./core/camera { Camera, Sighting, Situation, has_left, has_summary_hung, sighting_of }
import ./core/detector { Conditions, Detector, completes_pair, is_confirmation }
import ./core/encounters { Encounters, adds_up }
import ./core/energy
import ./core/fate
import ./core/filter { Filter }
import ./core/herd { Herd }
import ./core/outbox
import ./core/settings
import ./core/trail { Trail }
import ./core/troubles { Comparator, FalseAlarms, Offset }
import ./core/tuner { Background }

pub type BadBounds = settings.BadBounds
pub type Bounds = settings.Bounds
pub type Level = settings.Level
pub type Positive = settings.Positive
pub type Settings = settings.Settings
pub type Span = settings.Span
pub type Temperature = settings.Temperature

pub type Strength = tuner.Strength
pub type Thresholds = tuner.Thresholds

pub type Direction = detector.Direction
pub type Evidence = detector.Evidence
pub type Reading = detector.Reading

pub type Change = troubles.Change
pub type Trouble = troubles.Trouble

pub type Account = energy.Account
pub type Draw = energy.Draw
pub type Load = energy.Load

pub type Fate = fate.Fate
pub type Miss = camera.Miss
pub type MissReason = camera.MissReason
pub type Picture = camera.Picture
pub type Shot = camera.Shot
pub type Trigger = camera.Trigger

pub type Receipt = outbox.Receipt
pub type Summary = encounters.Summary
pub type SummaryFate = outbox.SummaryFate

// How long the processor sleeps while it follows a pulse or has work in hand, while it waits for
// the sensor to calm, the camera to linger or the comparator to rest, and when there's nothing to
// do.
const busy_sleep = 10ms
const waiting_sleep = 50ms
const idle_sleep = 1s

// This is a little under `idle_sleep`, so that a timer that's early doesn't skip every other one.
const survey_interval = 900ms
const climate_interval = 10s

// What happened in one step. Nearly always, it's nothing.
pub data Report {
  trigger: Trigger?,
  picture: Picture?,
  wary: Change? = none,
  chattering: Change? = none,
  off_zero: Change? = none,
  summary: Summary? = none,  // Of the encounter that has just ended.
  receipt: Receipt? = none,  // A summary, and whether it reached the card.
}

// Whether this trouble began or ended in the step.
pub fn Report.change(self, trouble: Trouble) -> Change? {
  match trouble {
    :wary => @wary
    :chattering => @chattering
    :off_zero => @off_zero
  }
}

// It's unique because it stands for the board. A copy wouldn't know about the other's flashes.
pub unique type Driver {
  pub readonly settings: Settings,
  pub readonly account: Account = Account {},  // It's up to date as of the last wake.

  // The last moment at which the flash or the motor may have been on. A driver starts out
  // disturbed, in case the processor was reset just after a flash.
  pub readonly disturbed_at: Span = 0s,

  air: Temperature = 0,
  background: Background = Background(),
  false_alarms: FalseAlarms = FalseAlarms(),
  comparator: Comparator = Comparator(),
  offset: Offset = Offset(),
  detector: Detector = detector.restless_from(0s),
  herd: Herd = Herd(),
  trail: Trail = Trail(),
  camera: Camera = Camera(),
  encounters: Encounters = Encounters(),
  filter: Filter = Filter(),
  pins: Pins = Pins {},
  next_survey: Duration = 0s,
  next_climate: Duration = 0s,

  // The rest is only for the proofs, and is never worked out.
  heard: ProofOnly<List<Reading>> = proof_only([]),    // Every reading so far.
  triggered_at: ProofOnly<Duration> = proof_only(0s),  // The last wake with a shot or a miss.
  longest_step: ProofOnly<Duration> = proof_only(0s),  // The longest time from a wake to the next.

  // The last wake that found the camera off, or that had something to report.
  silent_since: ProofOnly<Duration> = proof_only(0s),

  // The number of the last summary whose write was started.
  last_written: ProofOnly<Int> = proof_only(0),
}
  claim @disturbed_at <= @account.elapsed and @pins.motor == @filter.motor
  claim @pins.is_camera_on == @camera.is_powered and (@camera.is_powered or @camera.work is :idle)

  // While the trap is making noise, there's no animal in hand.
  claim if is_disturbing(@filter, @camera) {
    @disturbed_at == @account.elapsed and @detector is not :following(_) and @camera.waiting is none
  }

  claim if @detector is :quiet {
    @camera.waiting is none and @account.elapsed - @disturbed_at > @settings.settle
  }

  claim if @detector is :following(pulse) {
    @camera.waiting is none
      and @heard.has(pulse.peak)
      and pulse.peak.at <= @account.elapsed
      and pulse.peak.at - @disturbed_at > @settings.settle
  }

  claim if @detector is :following(pulse) and pulse.rival is some(rival) {
    pulse.has_ended
      and @heard.has(rival.peak)
      and pulse.peak.at <= rival.hinted_at <= rival.peak.at <= @account.elapsed
  }

  // A wary trap holds on to no pulse that has ended.
  claim if @false_alarms.is_wary() and @detector is :following(pulse) { not pulse.has_ended }

  claim if @camera.waiting is some(Sighting { evidence, .. }) {
    is_confirmation(evidence, @settings)
      and @heard.has(evidence.first)
      and @heard.has(evidence.second)
      and evidence.second.at <= @account.elapsed
      and evidence.first.at - @disturbed_at > @settings.settle
  }

  // A trigger uses up its pulses. Any that the driver has in hand came later.
  claim @triggered_at <= @account.elapsed and match @detector {
    :quiet => @triggered_at < @account.elapsed
    :following(pulse) => @triggered_at < pulse.peak.at <= pulse.last_movement <= @account.elapsed
    :restless(unrest) => @triggered_at <= unrest.since <= @account.elapsed
      and @triggered_at <= unrest.last_movement <= @account.elapsed
  }

  claim if @camera.waiting is some(Sighting { evidence, .. }) { @triggered_at < evidence.first.at }

  // Whatever the camera has in hand belongs to the open encounter, whose places have no gaps.
  claim if @camera.is_occupied() { @encounters.open is not none }
  claim if @camera.shot_in_hand() is some(shot) { shot.encounter == @encounters.number }
  claim if @camera.waiting is some(sighting) {
    sighting.encounter == @encounters.number and sighting.place == @encounters.place
  }

  claim if @encounters.open is some(summary) {
    1 <= @encounters.place
      and @encounters.place
        == summary.shots + summary.misses + if @camera.waiting is none { 0 } else { 1 }
  }

  // The camera is on for an animal's sake or for a summary, and the card takes one write at a time.
  claim if @camera.is_alert { @camera.is_powered }
  claim if @camera.outbox is :empty { @camera.is_powered == @camera.is_alert }
  claim if @camera.outbox is :writing(_, _) { @camera.is_powered and @camera.work is :idle }

  // A summary that's waiting is of an encounter that has ended, and is newer than all on the card.
  claim @settings.saves_summaries or @camera.outbox is :empty
  claim @last_written <= @encounters.ended()
  claim if @camera.outbox is :waiting(summary, _) {
    @last_written < summary.number <= @encounters.ended()
  }

  // No follower is expected once the herd limit is reached, so with a limit of 1 none ever is.
  claim if @herd.leader is not none {
    @detector is :restless(_)
      and 1 <= @encounters.place < @settings.herd_limit
      and @herd.length < @settings.herd_limit
  }

  claim if @herd.may_be_hidden { @detector is :restless(_) }

  // A new driver is on schedule, and stays so. That can't be a plain claim of the type, since the
  // clock moves at the start of a step, and the stages only catch up by its end.
  claim every pub method {
    if (old self).is_on_schedule() { @is_on_schedule() }
  }

pub fn Driver.new(settings: Settings = Settings {}) -> Driver {
  claim result.is_on_schedule() and result.settings == settings and result.now() == 0s
  claim every trouble: Trouble { not result.has(trouble) }
  claim result.open_encounter() is none and result.encounters.ended() == 0
  claim result.encounters.triggers == [] and result.encounters.pictures == []
  claim result.camera.outbox is :empty and not result.herd.may_be_hidden

  Driver { settings }
}

// The time of the last wake, counted from when the driver was made.
pub fn Driver.now(self) -> Span { @account.elapsed }

// Whether this trouble holds, as of the last wake.
pub fn Driver.has(self, trouble: Trouble) -> Bool {
  match trouble {
    :wary => @false_alarms.is_wary()
    :chattering => @comparator.is_chattering
    :off_zero => @offset.is_off_zero
  }
}

// The summary so far of the encounter that's open, as of the last wake.
pub fn Driver.open_encounter(self) -> Summary? {
  claim if result is some(summary) { adds_up(summary, @encounters.triggers, @encounters.pictures) }

  @encounters.open
}

pub fn Driver.thresholds(self) -> Thresholds {
  claim @settings.bounds.lowest <= result.hint <= result.confirm <= @settings.bounds.highest

  tuner.thresholds(@settings, @air, @background.strength())
}

// Sleeps until there may be something to do, and does it. Call it again as soon as it returns.
pub fn Driver.step(edit self) -> Report uses board.Board {
  claim terminates
  claim @settings == old @settings

  // The driver's clock is the sum of the board's laps. One is taken on each side of the sleep, and
  // before the board is read or told anything.
  claim Board.lap.calls.size == 2
    and Board.lap.calls[0].result is some(awake)
    and Board.lap.calls[1].result is some(asleep)
    and @now() == old @now() + awake + asleep

  claim before Board.sleep(_, _) { Board.lap.calls.size == 1 }
  claim before Board.lap() { Board.lap.calls.size == Board.sleep.calls.size }
  claim before Board.read() { Board.lap.calls.size == 2 and Board.read never called }
  claim before Board.set_pins(_) { Board.read called }

  // Rule 1 of NOTES.md: no picture without a confirmation and a ready camera.
  //
  // The shutter fires only for a reported shot, and only if the camera and any flash are ready.
  claim Board.fire_shutter.calls.size == if result.trigger is some(:shot(_)) { 1 } else { 0 }
  claim every Board.fire_shutter(has_flash) returned _ {
    result.trigger is some(:shot(shot)) and shot.has_flash == has_flash
  }

  claim before Board.fire_shutter(has_flash) {
    last Board.read returned status
      and status.camera is :ready
      and (status.is_flash_charged or not has_flash)
  }

  claim before Board.fire_shutter(_) {
    last Board.set_pins(pins) returned _ and pins.is_camera_on and pins.motor is :off
  }

  // A shot has a confirmation, made of two readings that the board really gave.
  claim last Board.read returned status
    and @heard == old @heard + [Reading { at: @now(), signal: status.signal }]

  claim if result.trigger is some(:shot(shot)) {
    is_confirmation(shot.evidence, @settings)
      and @heard.has(shot.evidence.first)
      and @heard.has(shot.evidence.second)
  }

  // An animal is confirmed by this wake's reading, against the thresholds that are in force, and
  // those go by the last temperature that the board gave. Its evidence never changes after that.
  claim if old @camera.waiting is some(sighting) { @sighting(result) == sighting }
  claim if old @camera.waiting is none and @animal(result) is some(evidence) {
    evidence.second.at == @now()
      and evidence.thresholds == @thresholds()
      and evidence.air == @air
      and @background == old @background
  }

  claim every Board.read_climate() returned climate { @air == climate.air }
  claim Board.read_climate called or @air == old @air

  // No pulse makes two triggers, since each trigger's pulses come after the trigger before it.
  claim @triggered_at == if result.trigger is none { old @triggered_at } else { @now() }
  claim if @animal(result) is some(evidence) {
    old @triggered_at < evidence.first.at <= evidence.second.at <= @now()
  }

  // Rule 2: the trap's own flash and motor never cause a picture.
  //
  // Every flash and every run of the motor is remembered, up to the end of its last wake, and a
  // shot's pulses come after the sensor has settled from them.
  claim @disturbed_at >= old @disturbed_at
  claim every Board.fire_shutter(has_flash) returned _ { not has_flash or @disturbed_at == @now() }
  claim every Board.set_pins(pins) returned _ { pins == @pins }
  claim if @pins.motor is not :off or old @pins.motor is not :off { @disturbed_at == @now() }
  claim if old @disturbed_at == old @now() {
    Board.lap.calls[0].result is some(awake) and @disturbed_at >= old @now() + awake
  }

  claim if result.trigger is some(:shot(shot)) {
    shot.evidence.first.at - old @disturbed_at > @settings.settle and old @disturbed_at < old @now()
  }

  // Nothing else counts as a disturbance, or the trap could stay deaf for good.
  claim if not is_disturbing(old @filter, old @camera) and not is_disturbing(@filter, @camera) {
    Board.lap.calls[0].result is some(awake)
      and @disturbed_at
        == old @disturbed_at + if old @disturbed_at == old @now() { awake } else { 0s }
  }

  // The motor gets the whole of its travel, from the end of the wake that started it, and is
  // stopped at the first wake after that.
  claim Board.lap.calls[0].result is some(awake)
    and if old @pins.motor is not :off {
      since = (old @filter.started_at) else (old @now() + awake)
      if @now() - since >= @settings.filter_travel {
        @pins.motor is :off
      } else {
        @pins.motor == old @pins.motor and @filter.started_at == since
      }
    }

  claim if old @pins.motor is :off or @pins.motor is :off { @filter.started_at is none }

  // The climate is read every ten seconds, but never while the flash may be firing.
  claim before Board.read_climate() {
    Board.fire_shutter never called and not (old @camera.work is :exposing(shot) and shot.has_flash)
  }

  claim if @now() >= old @next_climate and not (old @camera).is_flashing() {
    Board.read_climate.calls.size == 1 and @next_climate == @now() + 10s
  } else {
    Board.read_climate never called and @next_climate == old @next_climate
  }

  // Rule 3: the flash never charges during a write.
  //
  // The charger is never on while the card is busy, and a write never starts while it's on.
  claim Board.set_pins.calls.size == 1
  claim before Board.set_pins(pins) {
    not pins.is_charger_on
      or (Board.start_write never called
        and Board.start_summary_write never called
        and last Board.read returned status
        and status.card is not :busy)
  }

  claim before Board.start_write(_) {
    last Board.set_pins(pins) returned _ and not pins.is_charger_on
  }

  claim before Board.start_summary_write(_) {
    last Board.set_pins(pins) returned _ and not pins.is_charger_on
  }

  // Rule 4: the thresholds stay in bounds. `thresholds` has the other half of it.
  //
  // The comparator is set to the hint threshold, and never outside the owner's bounds.
  claim before Board.sleep(_, threshold) {
    if threshold is some(level) {
      level == (old self).thresholds().hint
        and old @settings.bounds.lowest <= level <= old @settings.bounds.highest
    }
  }

  // Rule 5: an animal is photographed as soon as it can be, or the owner is told why not.
  //
  // A quiet driver takes every hint and nothing less.
  claim last Board.read returned status
    and if old @detector is :quiet {
      (@detector is :following(_)) == is_hint(status, @thresholds_with(old @background))
    }

  // It never passes over a matching second pulse.
  claim last Board.read returned status
    and if old @detector is :following(pulse) {
      reading = Reading { at: @now(), signal: status.signal }
      if completes_pair(pulse.peak, reading, @thresholds_with(old @background), @settings) {
        @animal(result) is some(evidence) and evidence.first == pulse.peak
      }
    }

  // Once the sensor has settled and no animal is waiting, it's quiet again after half a second of
  // calm, or at the first dip after ten seconds. Until then it takes no hint but a follower or a
  // large pulse after the motor, and it takes those at once.
  claim last Board.read returned status
    and if old @detector is :restless(unrest) and old @camera.waiting is none and @is_settled() {
      is_awaited = (old self).is_follower(status, @now())
        or (old self).is_out_of_hiding(status, @thresholds_with(old @background), @now())
      if is_awaited and @now() > unrest.since {
        @detector is :following(pulse) and pulse.hinted_at == @now()
      } else if is_hint(status, @thresholds_with(old @background)) {
        @detector is :restless(next) and next.since == unrest.since and next.last_movement == @now()
      } else if @now() - unrest.last_movement >= 500ms or @now() - unrest.since >= 10s {
        @detector is :quiet
      } else {
        @detector == old @detector
      }
    }

  // Only the motor's start begins the wait for such a pulse, and it lasts as long as the unrest.
  claim if old @pins.motor is not :off or @pins.motor is :off {
    @herd.may_be_hidden == (old @herd.may_be_hidden and @detector is :restless(_))
  }

  // Unless it has just hung, the camera is on for any animal or picture, and for any hint that's
  // trusted. The flash charges whenever it's needed and the card allows.
  claim if not has_hung(result) {
    if @camera.is_occupied() or @trusts_hint() { @pins.is_camera_on }
  }

  // A hint's time with the camera begins with it, unless it has taken the place of another.
  claim if @detector is :following(pulse) {
    pulse.alerted_at == if old @detector is :following(before) { before.alerted_at } else { @now() }
  }

  claim last Board.read returned status
    and @pins.is_charger_on
      == (@camera.is_alert
        and not (old self).is_flash_ready(status)
        and @camera.work is :idle
        and @camera.outbox is not :writing(_, _)
        and status.card is not :busy)

  // A confirmed animal is shot at the first wake that allows it, and is a miss exactly when it has
  // left the frame. The reason for a miss is true.
  claim last Board.read returned status
    and if @animal(result) is some(evidence) {
      is_free = (old @camera.work is :idle or result.picture is not none)
        and (old @camera.outbox is not :writing(_, _) or result.has_released())
        and not has_hung(result)
      is_camera_ready = old @pins.is_camera_on and is_free and status.camera is :ready
      is_flash_ready = (old self).is_flash_ready(status)

      if has_left(evidence, @now(), @settings) {
        result.trigger is some(:miss(miss)) and miss.at == @now() and match miss.reason {
          :camera_not_ready => not is_camera_ready
          :flash_not_ready => is_camera_ready and not is_flash_ready
          :too_late => is_camera_ready and is_flash_ready
        }
      } else if is_camera_ready and is_flash_ready {
        result.trigger is some(:shot(shot))
          and shot.at == @now()
          and shot.has_flash == (old @filter).is_set_for_night()
      } else {
        result.trigger is none
      }
    }

  // Each shot is in hand until its fate is reported. It's written once, as soon as the board has
  // its picture and the card is free.
  claim if result.picture is some(picture) { (old @camera).shot_in_hand() == picture.shot }
  claim if result.trigger is some(:shot(shot)) {
    @camera.work == :exposing(shot) and (old @camera.work is :idle or result.picture is not none)
  } else if result.picture is not none {
    @camera.work is :idle
  } else {
    @camera.shot_in_hand() == (old @camera).shot_in_hand()
  }

  claim last Board.read returned status
    and if old @camera.work is :exposing(shot) and can_write(status) {
      Board.start_write.calls.size == 1
        and Board.start_write(shot) called
        and @camera.work == :writing(shot, @now())
    } else {
      Board.start_write never called
        and (@camera.work == old @camera.work
          or result.picture is not none
          or old @camera.work is :idle)
    }

  // A picture's fate is true. Whatever hung has its power cut, and a busy card takes the blame.
  claim last Board.read returned status
    and result.picture?.fate == match old @camera.work {
      :idle => none
      :exposing(shot) if can_write(status) or @now() - shot.at <= @settings.picture_timeout => none
      :exposing(_) => if status.card is :busy { Fate.card_stuck } else { Fate.camera_stuck }
      :writing(_, since) => match status.card {
        :idle => Fate.saved
        :failed => Fate.card_failed
        :busy => if @now() - since > @settings.picture_timeout { Fate.card_stuck } else { none }
      }
    }

  claim if has_hung(result) { not @pins.is_camera_on }

  // Rule 6: the processor sleeps, and nothing that's broken keeps the camera or the charger on.
  //
  // Whatever is broken, the camera is never on for long without a report, and the charger is only
  // on when the camera is.
  claim @longest_step == max(old @longest_step, @now() - old @now())
  claim @silent_since
    == if old @pins.is_camera_on and result.is_silent(@settings) {
      old @silent_since
    } else {
      @now()
    }

  claim if (old self).is_on_schedule() and (@pins.is_camera_on or @pins.is_charger_on) {
    @now() <= @silent_since + longest_silence(@settings) + @longest_step
  }

  // Every step sleeps. With nothing to do, that's for a whole second unless the comparator trips,
  // or for 50 ms while it's resting.
  claim Board.sleep.calls.size == 1
  claim before Board.sleep(limit, threshold) {
    limit >= 10ms
      and if (old self).is_idle() {
        if (old self).trusts_comparator() {
          limit == 1s and threshold is not none
        } else {
          limit == 50ms
        }
      }
  }

  // It sleeps for 10 ms exactly when there's work in hand, and otherwise for 50 ms or more.
  claim before Board.sleep(limit, threshold) {
    (limit == 10ms) == (old self).has_work()
      and if not (old self).has_work() { limit >= 50ms }
      and (threshold is not none)
        == (old @detector is :quiet
          and not (old self).has_work()
          and (old self).trusts_comparator())
  }

  // No comparator keeps the processor awake, since it can't cut more than 20 sleeps short in a row.
  claim every Board.sleep(_, threshold) returned _ {
    Board.lap.calls[1].result is some(asleep)
      and @comparator.brief_sleeps
        == if threshold is not none and asleep < 50ms {
          old @comparator.brief_sleeps + 1
        } else {
          0
        }
      and @comparator.brief_sleeps <= 20
  }

  // If the twentieth gives no hint, it's chattering, and rests for a minute. That's over at the
  // first sleep on it that lasts 50 ms.
  claim every Board.sleep(_, threshold) returned _ {
    Board.lap.calls[1].result is some(asleep)
      and if @comparator.brief_sleeps == 20 and @detector is not :following(_) {
        @has(:chattering) and @comparator.rests_until == @now() + 1m
      } else {
        @has(:chattering) == ((old self).has(:chattering) and (threshold is none or asleep < 50ms))
          and @comparator.rests_until == old @comparator.rests_until
      }
  }

  // Rule 7: while the trap is wary, only a confirmed animal switches the camera on.
  claim if @has(:wary) and @pins.is_camera_on and not old @pins.is_camera_on {
    @animal(result) is not none
  }

  // Nothing but a summary keeps it on either, for longer than it lingers after an animal or its
  // picture. Not even that keeps the charger on.
  claim @camera.last_occupied
    == if @animal(result) is none and old @camera.work is :idle {
      old @camera.last_occupied
    } else {
      @now()
    }

  claim if @has(:wary)
      and ((@pins.is_camera_on and @camera.outbox is :empty) or @pins.is_charger_on) {
    @camera.last_occupied is some(at) and (at == @now() or @now() - at < @settings.linger)
  }

  // Rule 8: a trouble is reported exactly when the answer of `has` changes, so its reports take
  // turns.
  claim every trouble: Trouble {
    match result.change(trouble) {
      some(:began) => not (old self).has(trouble) and @has(trouble)
      some(:ended) => (old self).has(trouble) and not @has(trouble)
      none => @has(trouble) == (old self).has(trouble)
    }
  }

  // A run of false alarms ends only after ten minutes without one. Each is the end of a pulse that
  // was being followed, is never an animal, and is never learned.
  claim (@false_alarms.count == run_at(old @false_alarms, @now())
      and @false_alarms.last_at == old @false_alarms.last_at)
    or (@false_alarms.count == min(run_at(old @false_alarms, @now()) + 1, 5)
      and @false_alarms.last_at == @now()
      and old @detector is :following(_)
      and @animal(result) is none
      and @background == old @background)

  // Rule 9: every shot and miss is in one encounter, whose summary is reported once and is exact.
  //
  // An encounter ends at the first wake that's past its gap and begins with nothing in hand.
  claim result.summary
    == if old @encounters.open is some(open)
        and @now() - open.last_at > @settings.encounter_gap
        and not (old @camera).is_occupied() {
          open
        } else {
          none
        }

  // A confirmation joins the encounter that's still open, or begins one. Nothing else does either.
  claim {
    still_open = if result.summary is none { old @encounters.open } else { none }
    if @newcomer(result, old @camera) is some(sighting) {
      @encounters.open is some(open)
        and open.first_at == (still_open?.first_at else @now())
        and open.last_at == @now()
        and sighting.place
          == if still_open is some(before) { before.shots + before.misses + 1 } else { 1 }
    } else {
      @encounters.open?.first_at == still_open?.first_at
        and @encounters.open?.last_at == still_open?.last_at
    }
  }

  // The summaries are numbered in order. An animal or a picture is always in the first encounter
  // that hasn't had its summary, so none comes too late to be counted.
  claim if result.summary is some(summary) {
    summary.number == (old @encounters).ended() + 1 and @encounters.ended() == summary.number
  } else {
    @encounters.ended() == (old @encounters).ended()
  }

  claim if @sighting(result) is some(sighting) { sighting.encounter == @encounters.ended() + 1 }
  claim if result.picture is some(picture) { picture.shot.encounter == @encounters.ended() + 1 }

  // A summary agrees with all that the steps have reported.
  claim @encounters.triggers
    == if result.trigger is some(trigger) {
      old @encounters.triggers + [trigger]
    } else {
      old @encounters.triggers
    }

  claim @encounters.pictures
    == if result.picture is some(picture) {
      old @encounters.pictures + [picture]
    } else {
      old @encounters.pictures
    }

  claim if result.summary is some(summary) {
    adds_up(summary, @encounters.triggers, @encounters.pictures)
  }

  // Rule 10: a summary on the card is one that was reported, and each is newer than the last.
  claim Board.start_summary_write.calls.size <= 1
  claim every Board.start_summary_write(written) returned _ {
    (written == result.summary or written == (old @camera.outbox).held())
      and old @last_written < written.number
      and @last_written == written.number
  }

  claim Board.start_summary_write called or @last_written == old @last_written
  claim if not @settings.saves_summaries {
    Board.start_summary_write never called and result.receipt is none
  }

  // The board is only given one that it can take, and never ahead of an animal or a picture.
  claim before Board.start_summary_write(_) {
    last Board.read returned status and can_write_summary(status)
  }

  claim if Board.start_summary_write called {
    old @pins.is_camera_on
      and @pins.is_camera_on
      and @camera.waiting is none
      and @camera.work is :idle
      and Board.start_write never called
      and Board.fire_shutter never called
  }

  // It's written at the first wake that allows it. Until then, its wait is timed from the last wake
  // at which the camera or the card wasn't to blame.
  claim last Board.read returned status and {
    is_new = old @camera.outbox is :empty or result.has_released()
    is_free = old @pins.is_camera_on and not has_hung(result) and not @camera.is_occupied()
    match @camera.outbox {
      :empty => Board.start_summary_write never called
      :waiting(_, since) => Board.start_summary_write never called
        and not (is_free and can_write_summary(status))
        and if not is_new and (old self).is_stalled(status) {
          @camera.outbox == old @camera.outbox
        } else {
          since == @now() and (is_new or old @camera.outbox is :waiting(_, _))
        }
      :writing(held, since) => if not is_new and old @camera.outbox is :writing(_, _) {
        Board.start_summary_write never called and @camera.outbox == old @camera.outbox
      } else {
        Board.start_summary_write(held) called and since == @now()
      }
    }
  }

  // The camera is on for a summary until its fate, as far as rule 7 allows. It's otherwise on just
  // as it would be for the hints and the animals, so a summary never makes it linger.
  claim @pins.is_camera_on
    == (@camera.is_alert
      or (@camera.outbox is not :empty
        and not has_hung(result)
        and (old @pins.is_camera_on or not @has(:wary))))

  claim {
    is_needed = @animal(result) is not none or old @camera.work is not :idle or @trusts_hint()
    is_lingering =
      old @camera.is_alert and @camera.last_occupied is some(at) and @now() - at < @settings.linger
    @camera.is_alert == (not has_hung(result) and (is_needed or is_lingering))
  }

  // Rule 11: each summary is held until its fate is reported, or is reported as skipped at once
  // because another still is.
  claim {
    held = (old @camera.outbox).held()
    fresh = result.for_card(@settings)
    if held is none {
      result.receipt is none and @camera.outbox.held() == fresh
    } else if result.has_released() {
      result.receipt?.summary == held and @camera.outbox.held() == fresh
    } else {
      result.receipt?.summary == fresh and @camera.outbox.held() == held
    }
  }

  // Any other fate is what the card said of that summary's write, or the part that timed out.
  claim last Board.read returned status and {
    timeout = @settings.picture_timeout
    (if result.has_released() { result.receipt?.fate } else { none }) == match old @camera.outbox {
      :empty => none
      :waiting(_, since) if not (old self).is_stalled(status) or @now() - since <= timeout => none
      :waiting(_, _) => if status.card is :busy {
        SummaryFate.card_stuck
      } else {
        SummaryFate.camera_stuck
      }
      :writing(_, since) => match status.card {
        :idle => SummaryFate.saved
        :failed => SummaryFate.card_failed
        :busy => if @now() - since > timeout { SummaryFate.card_stuck } else { none }
      }
    }
  }

  // Rule 12: an animal that's close behind another is never reported as going the opposite way.
  //
  // It's `unknown` or goes the way of the one ahead, unless they were parted by the time of its
  // hint.
  claim if @newcomer(result, old @camera) is some(Sighting { evidence, .. }) {
    is_parted = (old self).parted_at(@now()) is some(at) and at <= evidence.hinted_at
    (is_parted or evidence.direction is :unknown or evidence.direction == old @trail.ahead)
      and @trail.ahead == evidence.direction
      and @trail.parted_at is none
      and @trail.calm_since is none
  } else if old @herd.may_be_hidden
      and @detector is :following(_)
      and not (old @herd).expects_follower(@now()) {
    @trail.ahead is :unknown and @trail.parted_at is none
  } else {
    @trail.ahead == old @trail.ahead and @trail.parted_at == (old self).parted_at(@now())
  }

  // The calm that parts them is timed from its first reading, and any movement ends it.
  claim last Board.read returned status
    and @trail.calm_since
      == if is_hint(status, @thresholds_with(old @background)) {
        none
      } else {
        (old @trail.calm_since) else @now()
      }

  // Herds. A follower is expected after exactly the large animals that are below the herd limit.
  claim if @newcomer(result, old @camera) is some(Sighting { evidence, place, .. }) {
    is_leader = Int(evidence.first.signal).abs() >= large_level(evidence, @settings)
    has_room = place < @settings.herd_limit and @herd.length < @settings.herd_limit
    @herd.leader == if is_leader and has_room { evidence } else { none }
  } else {
    // The motor can start at the very wake that made the detector quiet.
    has_motor_started = old @pins.motor is :off and @pins.motor is not :off
    @herd.leader == old @herd.leader
      or (@herd.leader is none and (@detector is not :restless(_) or has_motor_started))
  }

  // Every animal counts toward that limit until half a second of calm, whatever its encounter.
  claim last Board.read returned status and {
    is_moving = is_hint(status, @thresholds_with(old @background))
    is_calm = not is_moving and @now() - old @herd.last_movement >= 500ms
    @herd.last_movement == (if is_moving { @now() } else { old @herd.last_movement })
      and @herd.length
        == (if is_calm { 0 } else { old @herd.length })
          + if @newcomer(result, old @camera) is none { 0 } else { 1 }
  }

  // Nothing is learned while one is expected.
  claim if @herd.leader is some(leader) and @now() - leader.second.at <= 5s {
    @background == old @background
  }

  spec previous_wake = @now()
  was_wary = @has(:wary)
  was_chattering = @has(:chattering)
  was_off_zero = @has(:off_zero)
  comparator_sleep = @sleep()
  now = @now()
  @longest_step = proof_only(max(@longest_step, now - previous_wake))
  @check_climate()

  status = Board.read()
  @false_alarms.expire(now)

  // This comes before the reading, which may confirm the first animal of the next encounter.
  summary = if @camera.is_occupied() {
    none
  } else {
    @encounters.expire(now, @settings.encounter_gap)
  }

  @listen(status.signal)

  is_hinted = @detector is :following(_)
  @comparator.record(now, comparator_sleep, is_hinted)

  is_wary = @false_alarms.is_wary()
  situation = Situation {
    now,
    status,
    has_trusted_hint: @detector is :following(pulse)
      and pulse.may_hold_camera(now, @settings)
      and not is_wary,
    needs_flash: @filter.is_set_for_night(),
    is_wary,
    summary: if @settings.saves_summaries { summary } else { none },
  }

  orders = @camera.advance(situation, @settings)
  is_between_animals = not is_hinted and not @camera.is_occupied()
  if @filter.advance(now, is_between_animals, @settings) { @herd.expect_hidden() }
  @encounters.record(orders.trigger, orders.finished)
  report = Report {
    trigger: orders.trigger,
    picture: orders.finished,
    wary: troubles.change(was_wary, is_wary),
    chattering: troubles.change(was_chattering, @comparator.is_chattering),
    off_zero: troubles.change(was_off_zero, @offset.is_off_zero),
    summary,
    receipt: orders.receipt,
  }

  @triggered_at = proof_only(if report.trigger is none { @triggered_at } else { now })
  @last_written = proof_only(orders.summary_write?.number else @last_written)
  @silent_since =
    proof_only(if @pins.is_camera_on and report.is_silent(@settings) { @silent_since } else { now })
  if is_disturbing(@filter, @camera) {
    @disturbed_at = now
    @detector = detector.restless_from(now)
  }

  // The pins go first, so that the charger has stopped before a write starts.
  @pins = Pins {
    is_camera_on: @camera.is_powered,
    is_charger_on: orders.should_charge,
    motor: @filter.motor,
  }

  Board.set_pins(@pins)
  if orders.trigger is some(:shot(shot)) { Board.fire_shutter(shot.has_flash) }
  if orders.write is some(shot) { Board.start_write(shot) }
  if orders.summary_write is some(written) { Board.start_summary_write(written) }
  report
}

fn is_disturbing(filter: Filter, camera: Camera) -> Bool {
  filter.motor is not :off or camera.is_flashing()
}

// Returns how long the sleep lasted, if it was on the comparator.
//
// Left as a call, this adds a tenth to the time of a step.
inline fn Driver.sleep(edit self) -> Span? {
  // Unless the signal is quiet, it may well be over the threshold, and there'd be no sleep at all.
  // And a busy sleep is so short that a healthy comparator would seem to be chattering.
  limit = @sleep_limit()
  is_on_comparator = @detector is :quiet and limit != busy_sleep and @comparator.is_usable(@now())
  threshold: Level? = if is_on_comparator { @thresholds().hint } else { none }
  awake = Board.lap()
  Board.sleep(limit, threshold)
  asleep = Board.lap()

  // A wake is dated by its start, but it may have started or stopped the motor at its very end.
  @filter.end_wake(@now() + awake)
  if @disturbed_at == @now() { @disturbed_at += awake }
  energy.record(edit @account, awake, asleep, @pins, @camera.is_writing())
  if is_disturbing(@filter, @camera) { @disturbed_at = @account.elapsed }
  if is_on_comparator { asleep } else { none }
}

fn Driver.sleep_limit(self) -> Span {
  has_work = @camera.is_occupied()
    or @camera.is_wanted_for_summary(@false_alarms.is_wary())
    or @pins.is_charger_on
    or @pins.motor is not :off
  if has_work or @detector is :following(_) { return busy_sleep }
  is_waiting = @camera.is_powered or @detector is :restless(_) or not @comparator.is_usable(@now())
  if is_waiting { waiting_sleep } else { idle_sleep }
}

fn Driver.check_climate(edit self) {
  // The flash would pass for daylight.
  if @now() < @next_climate or @camera.is_flashing() { return }

  climate = Board.read_climate()
  @air = climate.air
  @filter.see_light(climate.lux, @settings)
  @next_climate = @now() + climate_interval
}

fn Driver.listen(edit self, signal: i16) {
  reading = Reading { at: @now(), signal }
  @heard = proof_only(@heard + [reading])
  @offset.observe(reading, @settings.bounds.lowest)
  thresholds = @thresholds()
  @herd.observe(reading, thresholds.hint)
  @trail.observe(reading, thresholds.hint)

  // The trap's own noise is neither an animal nor background. And the camera takes one animal at a
  // time.
  if reading.at - @disturbed_at <= @settings.settle or @camera.waiting is not none {
    @detector = detector.restless_from(reading.at)
    return
  }

  // A herd's next animal needs no calm before it. But it has to come after the last one's trigger,
  // even if the board's clock has stood still.
  if @detector is :restless(unrest)
      and reading.at > unrest.since
      and @herd.ahead_of(reading, thresholds, @settings) is some(ahead) {
    @detector = detector.following_from(reading)
    @herd.stop_expecting()
    if ahead is :unseen { @trail.add_unseen() }
    return
  }

  conditions = Conditions {
    thresholds,
    air: @air,
    is_wary: @false_alarms.is_wary(),
    may_hide_animal: @herd.may_be_hidden,
  }

  match @detector.observe(reading, conditions, @settings) {
    :animal(evidence) => {
      sighting = @encounters.admit(@trail.add(evidence))
      @camera.confirm(sighting)
      @herd.add(sighting, @settings)
    }
    :background(_) if @herd.expects_follower(reading.at) => {}
    // More than the upper bound can't raise the thresholds, and would only take longer to fade.
    :background(strength) => @background.learn(min(strength, @settings.bounds.highest))
    :false_alarm => @false_alarms.add(reading.at)
    :nothing => if @detector is :quiet and reading.at >= @next_survey {
      @background.survey(reading.strength())
      @next_survey = reading.at + survey_interval
    }
  }

  if @detector is :quiet { @herd.stop_expecting() }
}
