# trapwake
This is a driver for a wildlife camera trap that runs on a small battery. It's meant to photograph each animal that passes, and not waving grass or a departing tail. It's a Stet package for other programs to import, and comes with a simulated board. It hasn't met a real sensor yet.

The trap's heat sensor has two elements side by side. A passing animal makes a pulse in one and then the other, and their order gives its direction. The driver wakes the camera in stages:

1. **It sleeps.** A comparator watches the sensor. The processor wakes once a second to measure the **background**, which is whatever moves and isn't an animal.
2. **One pulse is a hint.** That starts the slow camera and, at night, the flash charger.
3. **A matching pulse from the other element confirms an animal.** The driver takes a **shot** as soon as the camera is ready. If the animal has left by then, it reports a **miss** and the reason. Either one is a **trigger**, and comes with the readings that are its evidence.
4. **The picture is written to the card,** while the charger waits.

One threshold says how large a hint has to be, and another how large a confirmation's pulses do. The driver tunes both to the air's temperature and the background, within bounds that you set. The signal is **calm** while it's under the hint threshold. At dusk and dawn, a motor moves the camera's infrared filter.

## Running the demo
The demo runs a trap in a simulated meadow, where a herd of six deer passes at 22:00 each night. From this folder, run:

    stet build demo/main.stet -o tmp/demo
    tmp/demo 60

That simulates 60 days, and with no number it simulates one. It prints each trigger, each group of animals and any trouble, and ends with the energy account and a comparison:

    The processor slept 99.989% of the time.

    Tuned thresholds: 1019 of 1080 animals, 0 empty pictures, 337 days on four AA cells
    Fixed thresholds: 1023 of 1080 animals, 4,178 empty pictures, 186 days on four AA cells

The tuned trap meets no trouble there, and photographs every deer of every herd. A step of the driver takes 20 to 40 ns on a desktop processor, with a board that does no work.

## Using it in a program
Make a program, and add this package to it:

    stet new watcher tool empty
    cd watcher
    stet add PATH/TO/THIS/FOLDER wild/trapwake

Put this in its src/main.stet. It runs the driver for an hour of a simulated night, in which one fox passes.

```stet
import wild/trapwake { Bounds, Driver, Settings, Trouble }
import wild/trapwake/board { Board }
import wild/trapwake/scene { Scene, Visit, Weather }
import wild/trapwake/simulator { Simulator }

fn main() {
  night = Scene([Weather { celsius: 8.0, lux: 0.0 }], [Visit { at: 20s }])
  var driver = Driver(Settings { bounds: Bounds(40, 1500) })
  with Board = Simulator(night) {
    while driver.now() < 1h {
      report = driver.step()  // This sleeps until there's something to do.
      match report.trigger {
        some(:shot(shot)) => Console.print("shot at {shot.at}, {shot.evidence.direction}")
        some(:miss(miss)) => Console.print("missed: {miss.reason}")
        none => {}
      }

      if report.picture is some(picture) { Console.print("picture {picture.fate}") }
      if report.summary is some(summary) {
        Console.print("encounter {summary.number}: {summary.shots} shot, {summary.misses} missed")
      }

      if report.receipt is some(receipt) {
        Console.print("summary {receipt.summary.number} {receipt.fate}")
      }

      for trouble in Trouble.all {
        if report.change(trouble) is some(change) { Console.print("{trouble} {change}") }
      }
    }
  }

  Console.print("the camera used {driver.account.millijoules(:camera)} mJ")
}
```

`stet run` then prints:

    shot at 21.1171s, left_to_right
    picture saved
    encounter 1: 1 shot, 0 missed
    summary 1 saved
    the camera used 2727 mJ

### On a board of your own
The driver assumes one signed reading (the left element minus the right), a comparator that can wake the processor, and a card that shares the camera's power. Provide the eight operations in [board.stet](board.stet), and give your board's times and levels in `Settings` ([core/settings.stet](core/settings.stet)). The defaults suit the simulated board, so measure your own.

- `settle` has to be as long as your sensor rings after a flash or the motor.
- `picture_timeout` has to be well over your card's slowest write and your camera's slowest start.
- Round each sleep up to your timer's tick, since 50 ms sleeps that end a little early look like a chattering comparator.
- Leave the card to the driver, which can't stop the charger for a write that you start between steps.
- `Draw` has the power figures that price the energy account.

Settings that contradict each other, such as a `min_gap` above `max_gap`, cause a panic. `Bounds(lowest, highest)` fails instead, so use it for numbers that come from outside.

## Encounters and herds
Animals that are confirmed within a minute of the last (`encounter_gap`) are one **encounter**. Each shot and miss has its encounter's number and its own `place` in that. Both count from 1, and go to the card with the picture. The step at which an encounter ends reports its **summary**, which has the number, the times of the first and last confirmations, the shots, misses and saved pictures, and the animals in each direction. `driver.open_encounter()` gives the summary so far, for when you change the card.

A herd in file leaves no calm between its animals, and so looks like waving grass. After a large animal, the trap therefore expects a follower for up to five seconds. It does that for up to 20 animals (`herd_limit`), and a limit of 1 turns it off. The sensor is ignored for about a second as the filter moves, but a herd of large animals that arrives then is still photographed, with `unknown` directions.

The signal can't always say where one animal ends and the next begins. So an animal that's **close behind** another, with no two seconds of calm between them, keeps its direction only if that's the one that was reported for the animal ahead. Otherwise it's `unknown`, and so is everything close behind it.

## Summaries on the card
Each summary is also written to the card, as soon as the camera and the card are ready and no animal or picture needs them. That takes about a second of the camera on the simulated board, with no lingering and no flash charging. The step that learns what came of it has a `receipt`, with the summary and one of these **fates**. A picture has one of the first four. No write is ever tried again.

| Fate | What it means |
|-|-|
| `saved` | It's on the card |
| `card_failed` | The card said that the write didn't work |
| `card_stuck` | The write, or the wait before it, outlasted `picture_timeout` with the card busy, and the power was cut |
| `camera_stuck` | The wait outlasted `picture_timeout` with the camera not ready, and the power was cut |
| `skipped` | The trap holds one summary at a time, and an earlier one still had no fate |

Set `saves_summaries` to false to turn all of this off. The summaries are then only reported.

## Troubles
A step reports each of these once when it begins and once when it ends, and `driver.has(trouble)` says whether it holds now. [NOTES.md](NOTES.md) has their exact rules.

| Trouble | What it means | What the driver does | To simulate it |
|-|-|-|-|
| `wary` | Hint after hint has come to nothing | Starts the camera only at a confirmation, and never just for a summary | Give the `Scene` glints or spikes |
| `chattering` | The comparator keeps tripping on nothing | Reads the sensor every 50 ms, and tries the comparator again each minute | `fault = :comparator_chatters` |
| `off_zero` | The sensor has been stuck on one side of zero for a minute | Only reports it | `fault = :sensor_stuck` |

## Limits
### An animal has no picture and no miss
- Small animals close together are undercounted. Ten in file get one picture, and a fawn between two deer gets none. Nor does a deer that goes against the file.
- In warm wind, a herd mostly counts as one animal. A herd just behind a dim glint of sun may be undercounted too.
- A glint that's too weak to confirm is learned as background, and can hide a faint animal.
- An animal may be lost if its pulses meet a spike from a loose wire, or if it comes with less than half a second of calm after a glint or a spike. So may a herd behind it. A wire that spikes every 3.3 s costs about half of the foxes.
- A wary trap loses an animal that's so faint and slow that there's half a second of calm between its pulses.
- An animal that passes as the filter moves may be lost.
- A sensor that dies at zero can't be told from a still night.

### The trap is deaf for some minutes
Each of these can be learned as grass, which raises the thresholds until it fades. A lower upper bound shortens that, at the cost of more pictures of grass.
- A herd goes on past the herd limit. Of 25 deer in file, the last five make no trigger, and nor does a fox five minutes later.
- A herd of very large animals runs past at night.
- Small animals come in file, or a fawn is at the head of a herd.
- An animal takes 13 s to cross, or the sensor sticks for 10 s.
- A file of small animals arrives as the filter moves, or any herd is passing as the driver starts.

### A fast animal is a miss
- At night a running herd outpaces the flash. Of deer that are 1 s apart, every other one gets a picture.
- A wary trap starts its camera late, so it misses more fast animals. Any trap can miss one that comes late in a row of glints.
- A summary's write holds up the shutter and the charger. That's likelier to cost a picture with a short `encounter_gap`.

### A picture, a count or a direction is wrong
- An animal that meets a spike, or has less than half a second of calm after a glint or a spike, may get an empty picture or the wrong direction. A herd behind it may get that direction too.
- A spike can count one deer twice, and spikes that pair up count as animals.
- A file that meets an animal going the other way may be given that animal's direction.
- A violent squall may cost up to the herd limit in pictures before it's learned.
- Headlights that last for two light readings, which are ten seconds apart, end the night. An animal that comes just after them is photographed without the flash.

### Something is missing from the card
- A summary is skipped if its encounter ends while an earlier one has no fate.
- A wary trap holds a summary until the next animal or the end of the wariness, so the card may lack the last one.
- A new driver, such as after a reset, cuts the power to a write that's under way. The simulator panics if that happens.
- A new driver also loses the open encounter and any held summary, with no fate. Its numbers start again at 1, so a card can have two summaries with the same number.

### The battery runs down early
- Each hint that comes to nothing has the camera on for about 3 s, until the trap is wary. One just over every ten minutes empties four AA cells in five months, and four at a time do in six weeks. Those figures are for daylight, and are worse at night, when each also charges the flash.
- A wire whose spikes strictly alternate sides every 2 s gets 895 pictures in an hour, with the camera on throughout and no trouble reported. That empties four AA cells in under a day.
- A comparator that ends 19 sleeps at once and every twentieth after 50 ms is never reported as chattering. With wakes of 100 µs, the processor then sleeps only 96% of the time.

## What's proved
These are proved for any settings, and whatever the board answers. They have the same numbers in [NOTES.md](NOTES.md), and in [rules.stet](rules.stet), which has the exact claims.

1. The shutter fires only after two real readings have confirmed an animal, and only when the camera and any flash are ready.
2. The trap's own flash and motor never cause a picture.
3. The flash never charges while the card is being written.
4. The thresholds stay within your bounds.
5. A confirmed animal is photographed at the first chance, or reported as a miss with the true reason. It's never photographed once its time in the frame is up. Each picture's fate is reported once, and is true.
6. Every step asks to sleep, and a faulty comparator can't cut more than 20 sleeps short in a row. With the default settings, the camera and the charger are never on for more than 17 s, plus the longest step, without a report of an animal, a picture or a summary.
7. While the trap is wary, only a confirmed animal switches the camera on.
8. A trouble is reported exactly when it begins and when it ends, as `has` shows it.
9. Every shot and miss is in one encounter. Each encounter that ends is reported once, and its summary agrees with what was reported for it.
10. Each summary that's written to the card is one that was reported. None is written twice or out of order.
11. No summary that's meant for the card is dropped without a report of its true fate.
12. An animal that's close behind another is never reported as going the opposite way to it.

The claims also say when a hint is taken, when a herd's follower is expected, when the camera and the charger are on, and how long the motor runs. A step can't overflow, short of counting 2⁶³ animals, and it ends if the board's operations do.

### Where the proofs stop
- They're about one driver's calls to its board, from when it was made. They take it that the board tells the truth about the time and its parts, that it obeys the pins, and that your sensor stops ringing within `settle`.
- They start at a confirmation. Whether a real animal gets that far is only tested, and one that doesn't makes no miss.
- A confirmation is any two readings that match, so they may be from a glint and an animal, or from two animals. A summary is proved to agree with the reports, and not with what really passed. A file's directions are proved not to conflict, and can still all be wrong.
- An animal's time in the frame is an estimate from the gap between its pulses (`gaps_in_frame`). A reading and a shot are dated by the start of the wake that they're in.
- Rule 6 limits each spell that the camera is on, and not how often a new hint starts another. It counts sleeps, and says nothing of how long a wake takes.
- Rule 11 doesn't say how soon a summary gets its fate. A wary trap may hold it for as long as it's wary.
- It's proved of the tuner alone that more background never lowers a threshold, and that air nearer an animal's temperature never raises one. It's proved of the detector alone that only a false alarm renews a hint. That the whole driver keeps to those is only tested.

## What's only tested
These are tested on simulated boards:
- The driver tells animals from grass, glints and spikes, and gives the true direction where it can.
- Unless the trap is wary, an animal makes a trigger if there has been half a second of calm since any spike, or any glint that's strong enough to confirm. A glint on its side doesn't lengthen its time in the frame.
- Each animal of a herd gets one picture, and so does each behind the first in a herd that meets the filter's move.
- Waving grass and squalls raise the thresholds, a lone animal of an ordinary pace doesn't, and the background fades in time.
- The right hints count as false alarms, a wary trap doesn't pair separate spikes, and a stuck sensor is reported.
- The filter moves the right way at dusk and dawn, and not for passing headlights. That decides whether the flash is used.
- The driver gets over seven kinds of hardware fault, and a sensor that drifts or crackles stops starting the camera.
- The processor sleeps almost all the time, and the energy account agrees with the board's own meter.

Two boards that answer at random also check the main proved rules a second way, from their own records.

## Changing it
`stet prove --thorough` and then `stet test --thorough --scripts` check all of the above. [NOTES.md](NOTES.md) has the exact rules that this page leaves out.

| Where | What's there |
|-|-|
| trapwake.stet | The driver, and the work of a step |
| rules.stet, terms.stet | `Driver.step` with its claims, and the terms that they use |
| core/ | The parts that decide, such as the detector and the camera. None of them touches the board |
| board.stet, simulator.stet, scene.stet | What the driver needs of a board, and the simulated one |
| trapwake.tests | Tests on a board whose readings are set by hand |
| tests/ | Tests on the simulated board by subject, with their helpers in trial.tests and scenery.tests. The random boards are in hostile.tests and troubles.tests |
