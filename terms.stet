// The terms that the driver's claims are stated in. None of this is built.

part of trapwake

// The confirmed animal that a step has just reported, or that's still waiting after it.
spec fn Driver.sighting(self, report: Report) -> Sighting? {
  if report.trigger is some(trigger) { sighting_of(trigger) } else { @camera.waiting }
}

spec fn Driver.animal(self, report: Report) -> Evidence? { @sighting(report)?.evidence }

// The animal that a step confirmed, given the camera as it was before that step.
spec fn Driver.newcomer(self, report: Report, before: Camera) -> Sighting? {
  if before.waiting is none { @sighting(report) } else { none }
}

// The size of reading that makes this animal large, and that its follower has to reach.
spec fn large_level(evidence: Evidence, settings: Settings) -> Int {
  evidence.thresholds.confirm * settings.large_factor
}

spec fn Driver.is_follower(self, status: Status, now: Duration) -> Bool {
  @herd.leader is some(leader)
    and now - leader.second.at <= 5s
    and (status.signal > 0) == (leader.first.signal > 0)
    and Int(status.signal).abs() >= large_level(leader, @settings)
}

// Whether a reading is a large pulse that may be of an animal that the motor hid.
spec fn Driver.is_out_of_hiding(
  self,
  status: Status,
  thresholds: Thresholds,
  now: Duration,
) -> Bool {
  @herd.may_be_hidden
    and not (@herd.leader is some(leader) and now - leader.second.at <= 5s)
    and Int(status.signal).abs() >= thresholds.confirm * @settings.large_factor
}

// When the signal had first been calm for two seconds since the last animal, as of a wake at `now`.
spec fn Driver.parted_at(self, now: Duration) -> Duration? {
  if @trail.parted_at is not none { return @trail.parted_at }
  if @trail.calm_since is some(since) and now - since >= 2s { now } else { none }
}

// The thresholds that a wake's reading is judged by, before it has moved the background.
spec fn Driver.thresholds_with(self, background: Background) -> Thresholds {
  tuner.thresholds(@settings, @air, background.strength())
}

spec fn Driver.is_settled(self) -> Bool { @now() - @disturbed_at > @settings.settle }

spec fn is_hint(status: Status, thresholds: Thresholds) -> Bool {
  Int(status.signal).abs() >= thresholds.hint
}

spec fn Driver.trusts_hint(self) -> Bool {
  @detector is :following(pulse)
    and @now() - pulse.alerted_at <= @settings.max_gap * 2
    and not @has(:wary)
}

spec fn Driver.is_flash_ready(self, status: Status) -> Bool {
  status.is_flash_charged or not @filter.is_set_for_night()
}

// The summary that a step has reported, if it's meant for the card.
spec fn Report.for_card(self, settings: Settings) -> Summary? {
  if settings.saves_summaries { @summary } else { none }
}

// Whether a step has reported the fate of the summary that was held before it.
spec fn Report.has_released(self) -> Bool {
  @receipt is some(receipt) and receipt.fate is not :skipped
}

// A trouble doesn't count, since it's no reason for the camera to be on.
spec fn Report.is_silent(self, settings: Settings) -> Bool {
  @trigger is none and @picture is none and @for_card(settings) is none and @receipt is none
}

// A hint may come as the camera stops lingering, last two gaps, be confirmed by a wake that's up to
// a gap late, and then wait for the camera. Or an exposure and its write may each take all of their
// time, and so may a summary's wait and its write. Or an animal may be confirmed as that wait ends.
spec fn longest_silence(settings: Settings) -> Duration {
  in_frame = settings.max_gap * settings.gaps_in_frame
  max(
    max(settings.linger + settings.max_gap * 3 + in_frame, settings.picture_timeout * 2),
    if settings.saves_summaries { settings.picture_timeout + in_frame } else { 0s },
  )
}

// Each stage that holds the camera on began in time, and hasn't outlasted its own limit.
spec fn Driver.is_on_schedule(self) -> Bool {
  now = @account.elapsed
  timeout = @settings.picture_timeout
  latest_hint = @silent_since + @settings.linger + @longest_step
  latest_write = @silent_since + timeout + @longest_step
  latest_confirmation = if @camera.outbox is :empty {
    latest_hint + @settings.max_gap * 3
  } else {
    latest_write
  }

  is_stage_in_time = match @camera.work {
    :exposing(shot) => 0s <= shot.at <= @silent_since and now <= shot.at + timeout
    :writing(_, since) => 0s <= since <= latest_write and now <= since + timeout
    :idle if @camera.outbox is :writing(_, since) =>
      0s <= since <= latest_write and now <= since + timeout
    :idle if @camera.waiting is some(Sighting { evidence, .. }) =>
      evidence.second.at <= latest_confirmation and not has_left(evidence, now, @settings)
    :idle if @camera.outbox is :waiting(_, since) =>
      since <= @silent_since and now <= since + timeout
    :idle if @detector is :following(pulse) and @trusts_hint() => pulse.alerted_at <= latest_hint
    :idle => now <= @silent_since + @settings.linger
  }

  0s <= @silent_since <= now
    and @longest_step >= 0s
    and if @camera.is_powered { is_stage_in_time } else { @camera.work is :idle }
    and if @detector is :following(pulse) {
      pulse.alerted_at <= now and 0s <= now - pulse.hinted_at <= @settings.max_gap * 2
    }
    and if @camera.outbox is :waiting(_, since) { 0s <= since <= now }
    and if not @camera.is_occupied() and @camera.last_occupied is some(at) { at <= @silent_since }
}

spec fn can_write(status: Status) -> Bool {
  status.camera is :has_picture and status.card is not :busy
}

spec fn can_write_summary(status: Status) -> Bool {
  status.camera is :ready and status.card is not :busy
}

// Whether a wake's status shows a summary kept waiting by the camera or the card, and nothing else.
spec fn Driver.is_stalled(self, status: Status) -> Bool {
  @pins.is_camera_on and @camera.work is :idle and not can_write_summary(status)
}

spec fn has_hung(report: Report) -> Bool {
  (report.picture is some(picture) and picture.fate is :camera_stuck | :card_stuck)
    or has_summary_hung(report.receipt)
}

// A summary that's held for a wary trap's next animal isn't work in hand.
spec fn Driver.has_summary_to_write(self) -> Bool {
  @camera.outbox is not :empty and (@pins.is_camera_on or not @has(:wary))
}

spec fn Driver.has_work(self) -> Bool {
  @detector is :following(_)
    or @camera.waiting is not none
    or @camera.work is not :idle
    or @has_summary_to_write()
    or @pins.is_charger_on
    or @pins.motor is not :off
}

spec fn Driver.is_idle(self) -> Bool {
  @detector is :quiet
    and @pins == Pins {}
    and not @camera.is_powered
    and not @camera.is_occupied()
    and not @has_summary_to_write()
}

spec fn Driver.trusts_comparator(self) -> Bool {
  @comparator.brief_sleeps < 20 and @now() >= @comparator.rests_until
}

// How many of these false alarms still count.
spec fn run_at(alarms: FalseAlarms, now: Duration) -> Int {
  if now - alarms.last_at > 10m { 0 } else { alarms.count }
}
