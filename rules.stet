// What `Driver.step` is proved to do, rule by rule. The code that does it is `Driver.sleep_and_act`
// in trapwake.stet, and the terms that these claims use are in terms.stet.
//
// Rules 1 to 12 are those of NOTES.md, and each begins with its plainest claim. The sections after
// them say exactly what each part does: the clock and the pins, hints, herds, the camera's power,
// pictures, the filter's motor, the climate, false alarms and the comparator.

part of trapwake

// Sleeps until there may be something to do, and does it. Call it again as soon as it returns.
pub fn Driver.step(edit self) -> Report uses board.Board {
  claim terminates
  claim @settings == old @settings

  // ---- Rule 1: no picture without a confirmation and a ready camera.

  // A shot has a confirmation, made of two readings that the board really gave.
  claim if result.trigger is some(:shot(shot)) {
    is_confirmation(shot.evidence, @settings)
      and @heard.has(shot.evidence.first)
      and @heard.has(shot.evidence.second)
  }

  claim last Board.read returned status
    and @heard == old @heard + [Reading { at: @now(), signal: status.signal }]

  // The shutter fires only for a reported shot, and only if the camera and any flash are ready.
  claim Board.fire_shutter.calls.size == if result.trigger is some(:shot(_)) { 1 } else { 0 }
  claim every Board.fire_shutter(has_flash) returned _ {
    result.trigger is some(:shot(shot)) and shot.has_flash == has_flash
  }

  claim before Board.fire_shutter(has_flash) {
    last Board.read returned status
      and status.camera is :ready
      and (status.is_flash_charged or not has_flash)
  }

  claim before Board.fire_shutter(_) {
    last Board.set_pins(pins) returned _ and pins.is_camera_on and pins.motor is :off
  }

  // An animal is confirmed by this wake's reading, against the thresholds that are in force, and
  // those go by the last temperature that the board gave. Its evidence never changes after that.
  claim if old @camera.waiting is some(sighting) { @sighting(result) == sighting }
  claim if old @camera.waiting is none and @animal(result) is some(evidence) {
    evidence.second.at == @now()
      and evidence.thresholds == @thresholds()
      and evidence.air == @air
      and @background == old @background
  }

  // No pulse makes two triggers, since each trigger's pulses come after the trigger before it.
  claim @triggered_at == if result.trigger is none { old @triggered_at } else { @now() }
  claim if @animal(result) is some(evidence) {
    old @triggered_at < evidence.first.at <= evidence.second.at <= @now()
  }

  // ---- Rule 2: the trap's own flash and motor never cause a picture.

  // A shot's pulses come after the sensor has settled from the last disturbance.
  claim if result.trigger is some(:shot(shot)) {
    shot.evidence.first.at - old @disturbed_at > @settings.settle and old @disturbed_at < old @now()
  }

  // Every flash and every run of the motor is a disturbance, up to the end of its last wake.
  claim @disturbed_at >= old @disturbed_at
  claim every Board.fire_shutter(has_flash) returned _ { not has_flash or @disturbed_at == @now() }
  claim if @pins.motor is not :off or old @pins.motor is not :off { @disturbed_at == @now() }
  claim if old @disturbed_at == old @now() {
    Board.lap.calls[0].result is some(awake) and @disturbed_at >= old @now() + awake
  }

  // Nothing else counts as one, or the trap could stay deaf for good.
  claim if not is_disturbing(old @filter, old @camera) and not is_disturbing(@filter, @camera) {
    Board.lap.calls[0].result is some(awake)
      and @disturbed_at
        == old @disturbed_at + if old @disturbed_at == old @now() { awake } else { 0s }
  }

  // ---- Rule 3: the flash never charges during a write.

  // The charger is never on while the card is busy, and a write never starts while it's on.
  claim before Board.set_pins(pins) {
    not pins.is_charger_on
      or (Board.start_write never called
        and Board.start_summary_write never called
        and last Board.read returned status
        and status.card is not :busy)
  }

  claim before Board.start_write(_) {
    last Board.set_pins(pins) returned _ and not pins.is_charger_on
  }

  claim before Board.start_summary_write(_) {
    last Board.set_pins(pins) returned _ and not pins.is_charger_on
  }

  // ---- Rule 4: the thresholds stay in bounds. `Driver.thresholds` has the other half of it.

  // The comparator is set to the hint threshold, and never outside the owner's bounds.
  claim before Board.sleep(_, threshold) {
    if threshold is some(level) {
      level == (old self).thresholds().hint
        and old @settings.bounds.lowest <= level <= old @settings.bounds.highest
    }
  }

  // ---- Rule 5: an animal is photographed as soon as it can be, or the owner is told why not.

  // A confirmed animal is shot at the first wake that allows it, and is a miss exactly when it has
  // left the frame. The reason for a miss is true.
  claim last Board.read returned status
    and if @animal(result) is some(evidence) {
      is_free = (old @camera.work is :idle or result.picture is not none)
        and (old @camera.outbox is not :writing(_, _) or result.has_released())
        and not has_hung(result)
      is_camera_ready = old @pins.is_camera_on and is_free and status.camera is :ready
      is_flash_ready = (old self).is_flash_ready(status)

      if has_left(evidence, @now(), @settings) {
        result.trigger is some(:miss(miss)) and miss.at == @now() and match miss.reason {
          :camera_not_ready => not is_camera_ready
          :flash_not_ready => is_camera_ready and not is_flash_ready
          :too_late => is_camera_ready and is_flash_ready
        }
      } else if is_camera_ready and is_flash_ready {
        result.trigger is some(:shot(shot))
          and shot.at == @now()
          and shot.has_flash == (old @filter).is_set_for_night()
      } else {
        result.trigger is none
      }
    }

  // ---- Rule 6: the processor sleeps, and nothing that's broken keeps the camera or charger on.

  // Every step sleeps. That's for 10 ms with work in hand, for a whole second with nothing to do
  // unless the comparator trips or is resting, and otherwise for 50 ms.
  claim Board.sleep.calls.size == 1
  claim before Board.sleep(limit, threshold) {
    may_use_comparator = not (old self).has_work() and (old self).trusts_comparator()
    (threshold is not none) == (may_use_comparator and old @detector is :quiet)
      and if (old self).has_work() {
        limit == 10ms
      } else if (old self).is_idle() and may_use_comparator {
        limit == 1s
      } else {
        limit == 50ms
      }
  }

  // No comparator keeps the processor awake, since it can't cut more than 20 sleeps short in a row.
  claim every Board.sleep(_, threshold) returned _ {
    Board.lap.calls[1].result is some(asleep)
      and @comparator.brief_sleeps
        == if threshold is not none and asleep < 50ms {
          old @comparator.brief_sleeps + 1
        } else {
          0
        }
      and @comparator.brief_sleeps <= 20
  }

  // Whatever is broken, the camera and the charger are never on for long without a report.
  claim if (old self).is_on_schedule() and (@pins.is_camera_on or @pins.is_charger_on) {
    @now() <= @silent_since + longest_silence(@settings) + @longest_step
  }

  claim @longest_step == max(old @longest_step, @now() - old @now())
  claim @silent_since
    == if old @pins.is_camera_on and result.is_silent(@settings) {
      old @silent_since
    } else {
      @now()
    }

  // ---- Rule 7: while the trap is wary, only a confirmed animal switches the camera on.

  claim if @has(:wary) and @pins.is_camera_on and not old @pins.is_camera_on {
    @animal(result) is not none
  }

  // Nothing but a summary keeps it on either, for longer than it lingers after an animal or its
  // picture. Not even that keeps the charger on.
  claim if @has(:wary)
      and ((@pins.is_camera_on and @camera.outbox is :empty) or @pins.is_charger_on) {
    @camera.last_occupied is some(at) and (at == @now() or @now() - at < @settings.linger)
  }

  // ---- Rule 8: each trouble's reports take turns, and agree with `has`.

  // A trouble is reported exactly when the answer of `has` changes.
  claim every trouble: Trouble {
    match result.change(trouble) {
      some(:began) => not (old self).has(trouble) and @has(trouble)
      some(:ended) => (old self).has(trouble) and not @has(trouble)
      none => @has(trouble) == (old self).has(trouble)
    }
  }

  // ---- Rule 9: every shot and miss is in one encounter, whose summary is reported once and exact.

  // A summary agrees with all that the steps have reported.
  claim if result.summary is some(summary) {
    adds_up(summary, @encounters.triggers, @encounters.pictures)
  }

  claim @encounters.triggers
    == if result.trigger is some(trigger) {
      old @encounters.triggers + [trigger]
    } else {
      old @encounters.triggers
    }

  claim @encounters.pictures
    == if result.picture is some(picture) {
      old @encounters.pictures + [picture]
    } else {
      old @encounters.pictures
    }

  // The summaries are numbered in order. An animal or a picture is always in the first encounter
  // that hasn't had its summary, so none comes too late to be counted.
  claim if result.summary is some(summary) {
    summary.number == (old @encounters).ended() + 1 and @encounters.ended() == summary.number
  } else {
    @encounters.ended() == (old @encounters).ended()
  }

  claim if @sighting(result) is some(sighting) { sighting.encounter == @encounters.ended() + 1 }
  claim if result.picture is some(picture) { picture.shot.encounter == @encounters.ended() + 1 }

  // An encounter ends at the first wake that's past its gap and begins with nothing in hand.
  claim result.summary
    == if old @encounters.open is some(open)
        and @now() - open.last_at > @settings.encounter_gap
        and not (old @camera).is_occupied() {
          open
        } else {
          none
        }

  // A confirmation joins the encounter that's still open, or begins one. Nothing else does either.
  claim {
    still_open = if result.summary is none { old @encounters.open } else { none }
    if @newcomer(result, old @camera) is some(sighting) {
      @encounters.open is some(open)
        and open.first_at == (still_open?.first_at else @now())
        and open.last_at == @now()
        and sighting.place
          == if still_open is some(before) { before.shots + before.misses + 1 } else { 1 }
    } else {
      @encounters.open?.first_at == still_open?.first_at
        and @encounters.open?.last_at == still_open?.last_at
    }
  }

  // ---- Rule 10: a summary on the card is one that was reported, and each is newer than the last.

  claim every Board.start_summary_write(written) returned _ {
    (written == result.summary or written == (old @camera.outbox).held())
      and old @last_written < written.number
      and @last_written == written.number
  }

  claim Board.start_summary_write.calls.size <= 1
  claim Board.start_summary_write called or @last_written == old @last_written
  claim if not @settings.saves_summaries {
    Board.start_summary_write never called and result.receipt is none
  }

  // The board is only given one that it can take, and never ahead of an animal or a picture.
  claim before Board.start_summary_write(_) {
    last Board.read returned status and can_write_summary(status)
  }

  claim if Board.start_summary_write called {
    old @pins.is_camera_on
      and @pins.is_camera_on
      and @camera.waiting is none
      and @camera.work is :idle
      and Board.start_write never called
      and Board.fire_shutter never called
  }

  // It's written at the first wake that allows it. Until then, its wait is timed from the last wake
  // at which the camera or the card wasn't to blame.
  claim last Board.read returned status and {
    is_new = old @camera.outbox is :empty or result.has_released()
    is_free = old @pins.is_camera_on and not has_hung(result) and not @camera.is_occupied()
    match @camera.outbox {
      :empty => Board.start_summary_write never called
      :waiting(_, since) => Board.start_summary_write never called
        and not (is_free and can_write_summary(status))
        and if not is_new and (old self).is_stalled(status) {
          @camera.outbox == old @camera.outbox
        } else {
          since == @now() and (is_new or old @camera.outbox is :waiting(_, _))
        }
      :writing(held, since) => if not is_new and old @camera.outbox is :writing(_, _) {
        Board.start_summary_write never called and @camera.outbox == old @camera.outbox
      } else {
        Board.start_summary_write(held) called and since == @now()
      }
    }
  }

  // ---- Rule 11: no summary is dropped without its fate being reported, and that fate is true.

  // Each is held until its fate is reported, or is reported as skipped at once because another
  // still is.
  claim {
    held = (old @camera.outbox).held()
    fresh = result.for_card(@settings)
    if held is none {
      result.receipt is none and @camera.outbox.held() == fresh
    } else if result.has_released() {
      result.receipt?.summary == held and @camera.outbox.held() == fresh
    } else {
      result.receipt?.summary == fresh and @camera.outbox.held() == held
    }
  }

  // Any other fate is what the card said of that summary's write, or the part that timed out.
  claim last Board.read returned status and {
    timeout = @settings.picture_timeout
    (if result.has_released() { result.receipt?.fate } else { none }) == match old @camera.outbox {
      :empty => none
      :waiting(_, since) if not (old self).is_stalled(status) or @now() - since <= timeout => none
      :waiting(_, _) => if status.card is :busy {
        SummaryFate.card_stuck
      } else {
        SummaryFate.camera_stuck
      }
      :writing(_, since) => match status.card {
        :idle => SummaryFate.saved
        :failed => SummaryFate.card_failed
        :busy => if @now() - since > timeout { SummaryFate.card_stuck } else { none }
      }
    }
  }

  // ---- Rule 12: an animal that's close behind another is never reported as going the other way.

  // It's `unknown` or goes the way of the one ahead, unless they were parted by the time of its
  // hint. A hint that the motor may have hidden is close behind an `unknown` animal.
  claim if @newcomer(result, old @camera) is some(Sighting { evidence, .. }) {
    is_parted = (old self).parted_at(@now()) is some(at) and at <= evidence.hinted_at
    (is_parted or evidence.direction is :unknown or evidence.direction == old @trail.ahead)
      and @trail.ahead == evidence.direction
      and @trail.parted_at is none
      and @trail.calm_since is none
  } else if old @herd.may_be_hidden
      and @detector is :following(_)
      and not (old @herd).expects_follower(@now()) {
    @trail.ahead is :unknown and @trail.parted_at is none
  } else {
    @trail.ahead == old @trail.ahead and @trail.parted_at == (old self).parted_at(@now())
  }

  // The calm that parts them is timed from its first reading, and any movement ends it.
  claim last Board.read returned status
    and @trail.calm_since
      == if is_hint(status, @thresholds_with(old @background)) {
        none
      } else {
        (old @trail.calm_since) else @now()
      }

  // ---- The clock and the pins.

  // The driver's clock is the sum of the board's laps. One is taken on each side of the sleep, and
  // before the board is read or told anything.
  claim Board.lap.calls.size == 2
    and Board.lap.calls[0].result is some(awake)
    and Board.lap.calls[1].result is some(asleep)
    and @now() == old @now() + awake + asleep

  claim before Board.sleep(_, _) { Board.lap.calls.size == 1 }
  claim before Board.lap() { Board.lap.calls.size == Board.sleep.calls.size }
  claim before Board.read() { Board.lap.calls.size == 2 and Board.read never called }
  claim before Board.set_pins(_) { Board.read called }

  // The board is given the driver's pins once in each step, so a claim on those is true of it too.
  claim Board.set_pins.calls.size == 1
  claim every Board.set_pins(pins) returned _ { pins == @pins }

  // ---- Hints.

  // A quiet driver takes every hint and nothing less.
  claim last Board.read returned status
    and if old @detector is :quiet {
      (@detector is :following(_)) == is_hint(status, @thresholds_with(old @background))
    }

  // It never passes over a matching second pulse.
  claim last Board.read returned status
    and if old @detector is :following(pulse) {
      reading = Reading { at: @now(), signal: status.signal }
      if completes_pair(pulse.peak, reading, @thresholds_with(old @background), @settings) {
        @animal(result) is some(evidence) and evidence.first == pulse.peak
      }
    }

  // Once the sensor has settled and no animal is waiting, it's quiet again after half a second of
  // calm, or at the first dip after ten seconds. Until then it takes no hint but a follower or a
  // large pulse after the motor, and it takes those at once.
  claim last Board.read returned status
    and if old @detector is :restless(unrest) and old @camera.waiting is none and @is_settled() {
      is_awaited = (old self).is_follower(status, @now())
        or (old self).is_out_of_hiding(status, @thresholds_with(old @background), @now())
      if is_awaited and @now() > unrest.since {
        @detector is :following(pulse) and pulse.hinted_at == @now()
      } else if is_hint(status, @thresholds_with(old @background)) {
        @detector is :restless(next) and next.since == unrest.since and next.last_movement == @now()
      } else if @now() - unrest.last_movement >= 500ms or @now() - unrest.since >= 10s {
        @detector is :quiet
      } else {
        @detector == old @detector
      }
    }

  // A hint's time with the camera begins with it, unless it has taken the place of another.
  claim if @detector is :following(pulse) {
    pulse.alerted_at == if old @detector is :following(before) { before.alerted_at } else { @now() }
  }

  // ---- Herds.

  // A follower is expected after exactly the large animals that are below the herd limit.
  claim if @newcomer(result, old @camera) is some(Sighting { evidence, place, .. }) {
    is_leader = Int(evidence.first.signal).abs() >= large_level(evidence, @settings)
    has_room = place < @settings.herd_limit and @herd.length < @settings.herd_limit
    @herd.leader == if is_leader and has_room { evidence } else { none }
  } else {
    // The motor can start at the very wake that made the detector quiet.
    has_motor_started = old @pins.motor is :off and @pins.motor is not :off
    @herd.leader == old @herd.leader
      or (@herd.leader is none and (@detector is not :restless(_) or has_motor_started))
  }

  // Every animal counts toward that limit until half a second of calm, whatever its encounter.
  claim last Board.read returned status and {
    is_moving = is_hint(status, @thresholds_with(old @background))
    is_calm = not is_moving and @now() - old @herd.last_movement >= 500ms
    @herd.last_movement == (if is_moving { @now() } else { old @herd.last_movement })
      and @herd.length
        == (if is_calm { 0 } else { old @herd.length })
          + if @newcomer(result, old @camera) is none { 0 } else { 1 }
  }

  // Nothing is learned while one is expected.
  claim if @herd.leader is some(leader) and @now() - leader.second.at <= 5s {
    @background == old @background
  }

  // Only the motor's start begins the wait for a hidden herd, and that lasts as long as the unrest.
  claim if old @pins.motor is not :off or @pins.motor is :off {
    @herd.may_be_hidden == (old @herd.may_be_hidden and @detector is :restless(_))
  }

  // ---- The camera's power.

  // It's alert for any animal, picture or trusted hint, and lingers after the first two. A hang
  // ends all of that.
  claim {
    is_needed = @animal(result) is not none or old @camera.work is not :idle or @trusts_hint()
    is_lingering =
      old @camera.is_alert and @camera.last_occupied is some(at) and @now() - at < @settings.linger
    @camera.is_alert == (not has_hung(result) and (is_needed or is_lingering))
  }

  claim @camera.last_occupied
    == if @animal(result) is none and old @camera.work is :idle {
      old @camera.last_occupied
    } else {
      @now()
    }

  // It's on while it's alert, and for a summary until its fate, as far as rule 7 allows. So a
  // summary never makes it linger, and whatever hangs has its power cut.
  claim @pins.is_camera_on
    == (@camera.is_alert
      or (@camera.outbox is not :empty
        and not has_hung(result)
        and (old @pins.is_camera_on or not @has(:wary))))

  // The flash charges whenever an alert camera needs it and the card allows.
  claim last Board.read returned status
    and @pins.is_charger_on
      == (@camera.is_alert
        and not (old self).is_flash_ready(status)
        and @camera.work is :idle
        and @camera.outbox is not :writing(_, _)
        and status.card is not :busy)

  // ---- Pictures.

  // Each shot is in hand until its fate is reported. It's written once, as soon as the board has
  // its picture and the card is free.
  claim if result.picture is some(picture) { (old @camera).shot_in_hand() == picture.shot }
  claim if result.trigger is some(:shot(shot)) {
    @camera.work == :exposing(shot) and (old @camera.work is :idle or result.picture is not none)
  } else if result.picture is not none {
    @camera.work is :idle
  } else {
    @camera.shot_in_hand() == (old @camera).shot_in_hand()
  }

  claim last Board.read returned status
    and if old @camera.work is :exposing(shot) and can_write(status) {
      Board.start_write.calls.size == 1
        and Board.start_write(shot) called
        and @camera.work == :writing(shot, @now())
    } else {
      Board.start_write never called
        and (@camera.work == old @camera.work
          or result.picture is not none
          or old @camera.work is :idle)
    }

  // A picture's fate is true. If something hangs, a busy card takes the blame.
  claim last Board.read returned status
    and result.picture?.fate == match old @camera.work {
      :idle => none
      :exposing(shot) if can_write(status) or @now() - shot.at <= @settings.picture_timeout => none
      :exposing(_) => if status.card is :busy { Fate.card_stuck } else { Fate.camera_stuck }
      :writing(_, since) => match status.card {
        :idle => Fate.saved
        :failed => Fate.card_failed
        :busy => if @now() - since > @settings.picture_timeout { Fate.card_stuck } else { none }
      }
    }

  // ---- The filter's motor.

  // It gets the whole of its travel, from the end of the wake that started it, and is stopped at
  // the first wake after that.
  claim Board.lap.calls[0].result is some(awake)
    and if old @pins.motor is not :off {
      since = (old @filter.started_at) else (old @now() + awake)
      if @now() - since >= @settings.filter_travel {
        @pins.motor is :off
      } else {
        @pins.motor == old @pins.motor and @filter.started_at == since
      }
    }

  claim if old @pins.motor is :off or @pins.motor is :off { @filter.started_at is none }

  // ---- The climate.

  // It's read every ten seconds, but never while the flash may be firing.
  claim before Board.read_climate() {
    Board.fire_shutter never called and not (old @camera.work is :exposing(shot) and shot.has_flash)
  }

  claim if @now() >= old @next_climate and not (old @camera).is_flashing() {
    Board.read_climate.calls.size == 1 and @next_climate == @now() + 10s
  } else {
    Board.read_climate never called and @next_climate == old @next_climate
  }

  // The air's temperature is the last that the board gave.
  claim every Board.read_climate() returned climate { @air == climate.air }
  claim Board.read_climate called or @air == old @air

  // ---- False alarms.

  // A run of them ends only after ten minutes without one. Each is the end of a pulse that was
  // being followed, is never an animal, and is never learned.
  claim (@false_alarms.count == run_at(old @false_alarms, @now())
      and @false_alarms.last_at == old @false_alarms.last_at)
    or (@false_alarms.count == min(run_at(old @false_alarms, @now()) + 1, 5)
      and @false_alarms.last_at == @now()
      and old @detector is :following(_)
      and @animal(result) is none
      and @background == old @background)

  // ---- The comparator.

  // If the twentieth short sleep in a row gives no hint, it's chattering, and rests for a minute.
  // That's over at the first sleep on it that lasts 50 ms.
  claim every Board.sleep(_, threshold) returned _ {
    Board.lap.calls[1].result is some(asleep)
      and if @comparator.brief_sleeps == 20 and @detector is not :following(_) {
        @has(:chattering) and @comparator.rests_until == @now() + 1m
      } else {
        @has(:chattering) == ((old self).has(:chattering) and (threshold is none or asleep < 50ms))
          and @comparator.rests_until == old @comparator.rests_until
      }
  }

  report = @sleep_and_act()

  // The search for this is too long unless it's taken a stage of the camera at a time.
  prove if (old self).is_on_schedule() { @is_on_schedule() } by {
    cases @camera.work, @camera.outbox
  }

  report
}
