// Runs a trap in a simulated meadow, and prints its triggers, encounters, troubles and energy
// account. It takes the number of days as an argument, which is 1 if it's left out.
import trapwake {
  Account, Bounds, Change, Driver, Evidence, Load, Settings, Summary, Trigger, Trouble,
}
import trapwake/board { Board }
import trapwake/scene { Scene }
import trapwake/simulator { Simulator }
import ./meadow { meadow }

// Four AA cells, in microwatt-hours.
const battery = 12_000_000

type Event = trigger(Trigger) | encounter(Duration, Summary) | trouble(Duration, Trouble, Change)

data Run { events: List<Event>, account: Account, board: Simulator }

fn run(scene: Scene, settings: Settings, length: Duration) -> Run {
  var driver = Driver(settings), board = Simulator(scene), events = List<Event>()
  with Board = edit board {
    while driver.now() < length {
      report = driver.step()
      if report.summary is some(summary) { events.push(:encounter(driver.now(), summary)) }
      if report.trigger is some(trigger) { events.push(:trigger(trigger)) }
      for trouble in Trouble.all {
        if report.change(trouble) is some(change) {
          events.push(:trouble(driver.now(), trouble, change))
        }
      }

      if report.picture is some(picture) and picture.fate is not :saved {
        Log.line("a picture was lost: {picture.fate}")
      }

      if report.receipt is some(receipt) and receipt.fate is not :saved {
        Log.line("summary {receipt.summary.number} was lost: {receipt.fate}")
      }
    }
  }

  Run { events, account: driver.account, board }
}

fn time_of_day(at: Duration) -> Text {
  seconds = at.seconds()
  "{(seconds / 3600 % 24).zero_pad(2)}:{(seconds / 60 % 60).zero_pad(2)}:{(seconds % 60).zero_pad(2)}"
}

fn event_line(event: Event, scene: Scene) -> Text {
  match event {
    :trigger(trigger) => trigger_line(trigger, scene)
    :encounter(at, summary) => "{time_of_day(at)}  {encounter_text(summary)}"
    :trouble(at, trouble, change) => "{time_of_day(at)}  trouble  {trouble} {change}"
  }
}

fn encounter_text(summary: Summary) -> Text {
  times = "{time_of_day(summary.first_at)} to {time_of_day(summary.last_at)}"
  pictures = "{summary.shots} shot, {summary.misses} missed, {summary.saved} saved"
  known = "{summary.left_to_right} left to right, {summary.right_to_left} right to left"
  "encounter {summary.number}, {times}: {pictures}; {known}, {summary.unknown} unknown"
}

fn trigger_line(trigger: Trigger, scene: Scene) -> Text {
  (at, evidence, outcome) = match trigger {
    :shot(shot) => (shot.at, shot.evidence, if shot.has_flash { "flash" } else { "daylight" })
    :miss(miss) => (miss.at, miss.evidence, miss.reason.name)
  }

  subject = scene.subject(evidence.second.at)?.name else "nothing"
  "{time_of_day(at)}  {subject.pad_end(7)}  {outcome.pad_end(16)}  {evidence_text(evidence)}"
}

fn evidence_text(evidence: Evidence) -> Text {
  gap = evidence.second.at - evidence.first.at
  pulses = "{evidence.first.signal} then {evidence.second.signal}, {gap.ms()} ms apart"
  "{evidence.direction.name.pad_end(13)}  {pulses} (needed {evidence.thresholds.confirm})"
}

fn print_account(account: Account) {
  for load in Load.all {
    seconds = account.time_on(load).float_seconds().to_fixed(1).pad_start(10)
    energy = account.millijoules(load).with_commas().pad_start(10)
    Console.print("{load.name.pad_end(9)} {seconds} s {energy} mJ")
  }

  asleep = 100.0 * (1.0 - account.processor.float_seconds() / account.elapsed.float_seconds())
  Console.print("The processor slept {asleep.to_fixed(3)}% of the time.")
}

fn tally(run: Run) -> Text {
  subjects = run.board.photos.filter_map(photo => photo.subject?.at)
  empty = run.board.photos.size - subjects.size
  microwatts = run.account.average_microwatts() else panic("a run lasts at least a day")
  caught = "{Set.of(subjects).size} of {run.board.scene.visits.size} animals"
  "{caught}, {empty.with_noun("empty picture", "empty pictures")}, {battery / microwatts / 24} days on four AA cells"
}

fn summaries_line(run: Run) -> Text {
  reported = run.events.count(event => event is :encounter(_, _))
  "Summaries on the card: {run.board.summaries.size} of {reported}"
}

fn main() -> u8 {
  days = match Env.args() {
    [] => 1
    [argument] if argument.to_int() is some(number) and number >= 1 => number
    else => {
      Log.line("usage: demo [DAYS]")
      return 2
    }
  }

  scene = meadow(days, 1)
  tuned = run(scene, Settings {}, 24h * days)
  for event in tuned.events { Console.print(event_line(event, scene)) }
  Console.print("\n{summaries_line(tuned)}\n")
  print_account(tuned.account)

  // Bounds with no room between them make a trap that can't tune itself.
  fixed = run(scene, Settings { bounds: Bounds { lowest: 100, highest: 100 } }, 24h * days)
  Console.print("\nTuned thresholds: {tally(tuned)}")
  Console.print("Fixed thresholds: {tally(fixed)}")
  0
}
