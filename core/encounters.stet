// Groups the confirmed animals into encounters, and keeps the tally of the one that's open.
import ./camera { Picture, Sighting, Trigger }
import ./detector { Evidence }
import ./settings { Span }

pub data Summary {
  number: Int,
  first_at: Duration,  // The first confirmation.
  last_at: Duration,   // The last one.
  shots: Int = 0,
  misses: Int = 0,
  saved: Int = 0,

  // The animals that were shot or missed, by their direction.
  left_to_right: Int = 0,
  right_to_left: Int = 0,
  unknown: Int = 0,
}

pub type Encounters {
  pub readonly open: Summary? = none,

  // The last confirmed animal's encounter and place. Both are 0 until there has been one.
  pub readonly number: Int = 0,
  pub readonly place: Int = 0,
}

pub fn Encounters.new() -> Encounters { Encounters {} }

// Ends the open encounter if its last confirmation was more than `gap` ago.
pub fn Encounters.expire(edit self, now: Duration, gap: Span) -> Summary? {
  if @open is some(summary) and now - summary.last_at > gap { @open.take() } else { none }
}

// Gives a confirmed animal its place, in a new encounter if none is open.
pub fn Encounters.admit(edit self, evidence: Evidence) -> Sighting {
  at = evidence.second.at
  if edit @open is some(summary) {
    summary.last_at = at
    @place += 1
  } else {
    @number += 1
    @place = 1
    @open = Summary { number: @number, first_at: at, last_at: at }
  }

  Sighting { evidence, encounter: @number, place: @place }
}

// Counts what a step reports.
pub fn Encounters.record(edit self, trigger: Trigger?, picture: Picture?) {
  proved require @open is not none or (trigger is none and picture is none)

  edit summary = @open else return
  if picture?.fate == :saved { summary.saved += 1 }
  evidence = match trigger {
    some(:shot(shot)) => {
      summary.shots += 1
      shot.evidence
    }
    some(:miss(miss)) => {
      summary.misses += 1
      miss.evidence
    }
    none => return
  }

  match evidence.direction {
    :left_to_right => summary.left_to_right += 1
    :right_to_left => summary.right_to_left += 1
    :unknown => summary.unknown += 1
  }
}
