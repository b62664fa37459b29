// Takes the camera through its stages: power and charge on a hint, the shutter on confirmation, and
// then the write. Summaries go to the card between pictures. It only decides, and leaves the
// hardware to the driver.
import ../board { Status }
import ./detector { Evidence }
import ./encounters { Summary }
import ./fate { Fate, fate_of_wait, fate_of_write }
import ./outbox { Outbox, Receipt }
import ./settings { Settings }

// A confirmed animal, with its encounter's number and its own place in that. Both count from 1.
pub data Sighting { evidence: Evidence, encounter: Int, place: Int }

pub data Shot { at: Duration, has_flash: Bool, evidence: Evidence, encounter: Int, place: Int }

// `too_late` means that everything was ready, but only once the animal had left.
pub type MissReason = camera_not_ready | flash_not_ready | too_late
pub data Miss { at: Duration, reason: MissReason, evidence: Evidence, encounter: Int, place: Int }

// What came of a confirmed animal.
pub type Trigger = shot(Shot) | miss(Miss)

// What came of a shot.
pub data Picture { shot: Shot, fate: Fate }

pub type Work = idle | exposing(Shot) | writing(Shot, Duration)

pub type Camera {
  pub readonly is_powered: Bool = false,
  pub readonly is_alert: Bool = false,  // It's on for an animal's sake, and not just for a summary.
  pub readonly last_occupied: Duration? = none,
  pub readonly waiting: Sighting? = none,  // A confirmed animal that the camera isn't ready for.
  pub readonly work: Work = :idle,
  pub readonly outbox: Outbox = :empty,
}

// What the camera has to go on at one wake.
pub data Situation {
  now: Duration,
  status: Status,
  has_trusted_hint: Bool,
  needs_flash: Bool,
  is_wary: Bool = false,
  summary: Summary? = none,  // A new one for the card.
}

pub data Orders {
  should_charge: Bool,
  trigger: Trigger?,  // If it's a shot, the shutter has to fire now.
  write: Shot?,
  finished: Picture?,
  summary_write: Summary? = none,
  receipt: Receipt? = none,
}

pub spec fn has_left(evidence: Evidence, now: Duration, settings: Settings) -> Bool {
  gap = evidence.second.at - evidence.first.at
  now > evidence.second.at + gap * settings.gaps_in_frame
}

pub spec fn sighting_of(trigger: Trigger) -> Sighting {
  match trigger {
    :shot(Shot { evidence, encounter, place, .. }) => Sighting { evidence, encounter, place }
    :miss(Miss { evidence, encounter, place, .. }) => Sighting { evidence, encounter, place }
  }
}

pub spec fn has_summary_hung(receipt: Receipt?) -> Bool {
  receipt is some(Receipt { fate: :camera_stuck | :card_stuck, .. })
}

pub spec fn Camera.shot_in_hand(self) -> Shot? {
  match @work {
    :idle => none
    :exposing(shot) | :writing(shot, _) => shot
  }
}

pub fn Camera.new() -> Camera { Camera {} }

pub fn Camera.is_occupied(self) -> Bool { @waiting is not none or @work is not :idle }

pub fn Camera.is_flashing(self) -> Bool { @work is :exposing(shot) and shot.has_flash }

pub fn Camera.is_writing(self) -> Bool { @work is :writing(_, _) or @outbox is :writing(_, _) }

// Whether there's a summary that the camera should be on for. While the trap is wary, only an
// animal may switch the camera on, so a summary that finds it off has to wait.
pub fn Camera.is_wanted_for_summary(self, is_wary: Bool) -> Bool {
  @outbox is not :empty and (@is_powered or not is_wary)
}

// Hands over a confirmed animal, for `advance` to photograph or give up on.
pub fn Camera.confirm(edit self, sighting: Sighting) {
  // One that was already waiting would be dropped without a word.
  proved require @waiting is none

  @waiting = sighting
}

// Does one wake's work, in four stages. Each goes by what the one before has left in hand.
//
// Left as a call, this adds half to the time of the driver's step.
pub inline fn Camera.advance(edit self, situation: Situation, settings: Settings) -> Orders {
  claim never allocates

  // A confirmed animal waits until it's reported, as a shot or as a miss.
  claim match result.trigger {
    some(trigger) => old @waiting == sighting_of(trigger) and @waiting is none
    none => @waiting == old @waiting
  }

  // It's shot at the first chance, and is a miss exactly when it has left the frame.
  claim if old @waiting is some(Sighting { evidence, .. }) {
    is_ready = old @is_powered
      and old @work is :idle
      and old @outbox is not :writing(_, _)
      and not has_summary_hung(result.receipt)
      and situation.status.camera is :ready
      and (situation.status.is_flash_charged or not situation.needs_flash)

    if has_left(evidence, situation.now, settings) {
      result.trigger is some(:miss(_))
    } else {
      not result.trigger is some(:miss(_)) and (not is_ready or result.trigger is some(:shot(_)))
    }
  }

  // A trusted hint starts an idle camera, and at night its charger.
  claim if situation.has_trusted_hint
      and not (old self).is_occupied()
      and not has_summary_hung(result.receipt) {
    status = situation.status
    is_card_free = status.card is not :busy and @outbox is not :writing(_, _)
    @is_powered
      and result.should_charge
        == (situation.needs_flash and not status.is_flash_charged and is_card_free)
  }

  Situation { now, status, .. } = situation

  // These look at what the wake began with, so the camera lingers from the wake that's done with an
  // animal or a picture. Most hints are grass, so they don't make it linger.
  is_needed = situation.has_trusted_hint or @is_occupied()
  if @is_occupied() { @last_occupied = now }
  has_summary_had_turn = @is_powered and @work is :idle

  // 1. Old work goes first, so that the wake that finishes it can also start the next.
  released = @outbox.release(now, status, has_summary_had_turn, settings.picture_timeout)
  (write, finished) = @advance_picture(now, status, settings.picture_timeout)

  // 2. Cutting the power is the only way to reset a camera or a card that hangs. It comes before
  // any new work, which would be lost with it.
  is_stuck = finished?.fate is some(:camera_stuck | :card_stuck)
    or released?.fate is some(:camera_stuck | :card_stuck)
  if is_stuck { @is_powered = false }

  // 3. New work. An animal won't stay, so it gets the camera ahead of a summary.
  trigger = @shoot_or_miss(situation, settings)
  skipped = if situation.summary is some(summary) { @outbox.offer(summary, now) } else { none }
  is_free = @is_powered and not @is_occupied()
  summary_write = if is_free { @outbox.start_write(now, status) } else { none }

  // 4. The power comes last, since a camera that's only switched on now can't start anything yet.
  // And the charger has to know of any write that has just begun.
  is_lingering = @is_alert and @last_occupied is some(at) and now - at < settings.linger
  @is_alert = not is_stuck and (is_needed or is_lingering)
  @is_powered = @is_alert or (not is_stuck and @is_wanted_for_summary(situation.is_wary))
  should_charge = @should_charge(situation)

  // A release leaves the outbox empty, so no wake has both that and a skip.
  Orders { should_charge, trigger, write, finished, summary_write, receipt: released else skipped }
}

// The charger's surge could brown the card out, so it waits from the shutter to the write's end.
fn Camera.should_charge(self, situation: Situation) -> Bool {
  status = situation.status
  is_card_safe = not @is_in_use() and status.card is not :busy
  @is_alert and situation.needs_flash and not status.is_flash_charged and is_card_safe
}

fn Camera.is_in_use(self) -> Bool { @work is not :idle or @outbox is :writing(_, _) }

// Returns the shot whose write has to start now, and the picture that's now finished with.
fn Camera.advance_picture(
  edit self,
  now: Duration,
  status: Status,
  timeout: Duration,
) -> (Shot?, Picture?) {
  (shot, fate) = match @work {
    :idle => return (none, none)
    :exposing(held) if status.camera is :has_picture and status.card is not :busy => {
      @work = :writing(held, now)
      return (held, none)
    }
    :exposing(held) => (held, fate_of_wait(status.card, now - held.at, timeout))
    :writing(held, since) => (held, fate_of_write(status.card, now - since, timeout))
  }

  picture = Picture { shot, fate: fate else return (none, none) }
  @work = :idle
  (none, picture)
}

// Shoots the waiting animal if it can, or gives up if it has left. Returns none if it still waits.
fn Camera.shoot_or_miss(edit self, situation: Situation, settings: Settings) -> Trigger? {
  Sighting { evidence, encounter, place } = try @waiting
  now = situation.now
  obstacle = @obstacle(situation)
  if now > last_moment_in_frame(evidence, settings) {
    @waiting = none
    return :miss(Miss { at: now, reason: obstacle else :too_late, evidence, encounter, place })
  }

  if obstacle is not none { return none }
  shot = Shot { at: now, has_flash: situation.needs_flash, evidence, encounter, place }
  @waiting = none
  @work = :exposing(shot)
  :shot(shot)
}

fn Camera.obstacle(self, situation: Situation) -> MissReason? {
  if not @is_powered or @is_in_use() or situation.status.camera is not :ready {
    return :camera_not_ready
  }

  if situation.needs_flash and not situation.status.is_flash_charged {
    :flash_not_ready
  } else {
    none
  }
}

fn last_moment_in_frame(evidence: Evidence, settings: Settings) -> Duration {
  evidence.second.at + (evidence.second.at - evidence.first.at) * settings.gaps_in_frame
}
