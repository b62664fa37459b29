// Groups the confirmed animals into encounters, and keeps the tally of the one that's open.
import ./camera { Picture, Sighting, Trigger, sighting_of }
import ./detector { Direction, Evidence }
import ./settings { Span }

pub data Summary {
  number: Int,
  first_at: Duration,  // The first confirmation.
  last_at: Duration,   // The last one.
  shots: Int = 0,
  misses: Int = 0,
  saved: Int = 0,

  // The animals that were shot or missed, by their direction.
  left_to_right: Int = 0,
  right_to_left: Int = 0,
  unknown: Int = 0,
}

// Whether a summary's counts are those of its encounter's triggers and pictures.
pub spec fn adds_up(summary: Summary, triggers: [Trigger], pictures: [Picture]) -> Bool {
  number = summary.number

  summary.shots == triggers.count(each => each is :shot(shot) and shot.encounter == number)
    and summary.misses == triggers.count(each => each is :miss(miss) and miss.encounter == number)
    and summary.saved
      == pictures.count(each => each.shot.encounter == number and each.fate is :saved)
    and summary.left_to_right == heading(:left_to_right, number, triggers)
    and summary.right_to_left == heading(:right_to_left, number, triggers)
    and summary.unknown == heading(:unknown, number, triggers)
}

spec fn heading(direction: Direction, number: Int, triggers: [Trigger]) -> Int {
  triggers.count(
    each => sighting_of(each).encounter == number
      and sighting_of(each).evidence.direction == direction
  )
}

pub type Encounters {
  pub readonly open: Summary? = none,

  // The last confirmed animal's encounter and place. Both are 0 until there has been one.
  pub readonly number: Int = 0,
  pub readonly place: Int = 0,

  // All that has been reported. These are only for the proofs, and are never worked out.
  pub readonly triggers: ProofOnly<List<Trigger>> = proof_only([]),
  pub readonly pictures: ProofOnly<List<Picture>> = proof_only([]),
}
  claim every trigger in @triggers { sighting_of(trigger).encounter <= @number }
  claim every picture in @pictures { picture.shot.encounter <= @number }
  claim if @open is some(summary) {
    summary.number == @number and adds_up(summary, @triggers, @pictures)
  }

// How many encounters have ended.
pub spec fn Encounters.ended(self) -> Int {
  if @open is none { @number } else { @number - 1 }
}

pub fn Encounters.new() -> Encounters { Encounters {} }

// Ends the open encounter if its last confirmation was more than `gap` ago.
pub fn Encounters.expire(edit self, now: Duration, gap: Span) -> Summary? {
  if @open is some(summary) and now - summary.last_at > gap { @open.take() } else { none }
}

// Gives a confirmed animal its place, in a new encounter if none is open.
pub fn Encounters.admit(edit self, evidence: Evidence) -> Sighting {
  at = evidence.second.at
  if edit @open is some(summary) {
    summary.last_at = at
    @place += 1
  } else {
    @number += 1
    @place = 1
    @open = Summary { number: @number, first_at: at, last_at: at }
  }

  Sighting { evidence, encounter: @number, place: @place }
}

// Counts what a step reports.
pub fn Encounters.record(edit self, trigger: Trigger?, picture: Picture?) {
  proved require @open is not none or (trigger is none and picture is none)
  proved require if trigger is some(each) { sighting_of(each).encounter == @number }
  proved require if picture is some(each) { each.shot.encounter == @number }

  @triggers = proof_only(if trigger is some(each) { @triggers + [each] } else { @triggers })
  @pictures = proof_only(if picture is some(each) { @pictures + [each] } else { @pictures })
  edit summary = @open else return
  if picture?.fate == :saved { summary.saved += 1 }
  evidence = match trigger {
    some(:shot(shot)) => {
      summary.shots += 1
      shot.evidence
    }
    some(:miss(miss)) => {
      summary.misses += 1
      miss.evidence
    }
    none => return
  }

  match evidence.direction {
    :left_to_right => summary.left_to_right += 1
    :right_to_left => summary.right_to_left += 1
    :unknown => summary.unknown += 1
  }
}
