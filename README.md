# trapwake
A driver for a wildlife camera trap. It reads a two-element heat sensor, tunes its thresholds to the air's temperature and to waving grass, and wakes the camera in stages:

1. **Asleep.** A comparator watches the sensor, and the processor wakes once a second to measure the background.
2. **Hint.** One pulse starts the slow camera and, at night, the flash charger, unless the trap is wary (see Troubles).
3. **Confirmation.** A matching pulse from the other element gives the animal's direction, and trips the shutter as soon as the camera is ready. If the animal has left by then, you get a miss with its reason, and not a picture of its tail.
4. **Write.** The picture goes to the card with its evidence, its encounter's number and its place in that, while the charger waits. The encounter's summary follows when that ends.

## Using it
Add the package with `stet add PATH/TO/THIS/FOLDER wild/trapwake`. This program runs the driver on the simulated board that comes with it:

```stet
import wild/trapwake { Bounds, Driver, Settings, Trouble }
import wild/trapwake/board { Board }
import wild/trapwake/scene { Scene, Visit, Weather }
import wild/trapwake/simulator { Simulator }

fn main() {
  night = Scene([Weather { celsius: 8.0, lux: 0.0 }], [Visit { at: 20s }])
  var driver = Driver(Settings { bounds: Bounds(40, 1500) })
  with Board = Simulator(night) {
    while driver.now() < 1h {
      report = driver.step()  // This sleeps until there's something to do.
      match report.trigger {
        some(:shot(shot)) => Console.print("shot at {shot.at}, {shot.evidence.direction}")
        some(:miss(miss)) => Console.print("missed: {miss.reason}")
        none => {}
      }

      if report.picture is some(picture) { Console.print("picture {picture.fate}") }
      if report.summary is some(summary) {
        Console.print("encounter {summary.number}: {summary.shots} shot, {summary.misses} missed")
      }

      if report.receipt is some(receipt) {
        Console.print("summary {receipt.summary.number} {receipt.fate}")
      }

      for trouble in Trouble.all {
        if report.change(trouble) is some(change) { Console.print("{trouble} {change}") }
      }
    }
  }

  Console.print("the camera used {driver.account.millijoules(:camera)} mJ")
}
```

For a board of your own, provide the eight operations in [board.stet](board.stet), and set its times and levels in `Settings` ([core/settings.stet](core/settings.stet)). Above all, `settle` has to be as long as your sensor rings after a flash or the motor, and `picture_timeout` well over your card's slowest write and your camera's slowest start. Round a sleep up to your timer's tick, since 50 ms sleeps that end a little early look like a chattering comparator. The simulator panics if a write that hasn't hung loses its power. `Draw` has the power figures that price the energy account. Leave the card to the driver, which can't stop the charger for a write that you start between steps.

## Encounters and herds
Animals that are confirmed within a minute of the last (`encounter_gap`) are one encounter. Each shot and miss has its `encounter` and its `place`, both from 1. The step at which an encounter ends has its `summary`: the number, the times of the first and last confirmations, the shots, misses and saved pictures, and the animals in each direction. `driver.open_encounter()` gives the summary so far, for when you change the card. A new driver starts again at encounter 1.

A herd in file leaves no calm between its animals, and so looks like waving grass. After a large animal, whose first pulse is four times the confirm threshold (`large_factor`), the trap therefore expects a follower for up to five seconds. A pulse on the same side that reaches that level is a hint at once, and nothing is learned as background. That stops at the twentieth animal of an encounter (`herd_limit`), or the twentieth with no calm between them, however short you make the gap. A limit of 1 turns it off. [NOTES.md](NOTES.md) has the exact rules.

The signal can't always say where one animal ends and the next begins. So an animal that's **close behind** another, with no two seconds of calm between them, keeps its direction only if that's the one that was reported for the animal ahead. Otherwise it's `unknown`, and so is everything close behind it.

The sensor is ignored for about a second as the filter moves at dusk and dawn. A large pulse just after that is a hint at once, so a herd that arrives then is photographed, with `unknown` directions.

## Summaries on the card
Each summary is also written to the card, as soon as the camera and the card are ready and no animal or picture needs them. That takes about a second of the camera on the simulated board, with no lingering and no flash charging. The step that learns its fate has a `receipt`, with the summary and one of these. A summary is never tried again.

| Fate | What it means |
|-|-|
| `saved` | It's on the card |
| `card_failed` | The card said that the write didn't work |
| `card_stuck` | The write, or the wait before it, outlasted `picture_timeout` with the card busy, and the power was cut |
| `camera_stuck` | The wait outlasted `picture_timeout` with the camera not ready, and the power was cut |
| `skipped` | An earlier summary was still without a fate (see Limits) |

Set `saves_summaries` to false to turn all of this off. The summaries are then only reported.

## Troubles
A step reports each of these once when it begins and once when it ends, and `driver.has(trouble)` says whether it holds now. [NOTES.md](NOTES.md) has their exact rules.

| Trouble | What it means | What the driver does | To simulate it |
|-|-|-|-|
| `wary` | Hint after hint has come to nothing | Starts the camera only at a confirmation, so more fast animals are misses, and a summary may be held | Give the `Scene` glints or spikes |
| `chattering` | The comparator keeps tripping on nothing | Reads the sensor every 50 ms, and tries the comparator again each minute | `fault = :comparator_chatters` |
| `off_zero` | The sensor has been stuck on one side of zero for a minute | Only reports it | `fault = :sensor_stuck` |

## Limits
- The trap holds one summary at a time. If an encounter ends while an earlier summary has no fate, the new one is `skipped`, and isn't written.
- A wary trap doesn't switch the camera on for a summary. It holds it until the next animal or the end of the wariness, so the card may lack the last one. A reset loses it, with no fate.
- A summary's write holds up the shutter and the charger, so a fast animal that comes just then can be a miss. That's likelier with a short `encounter_gap`.
- A sensor that dies at zero can't be told from a still night.
- An animal that comes with less than half a second of calm after a glint or a spike may be lost, get an empty picture or get the wrong direction, along with a herd behind it. So may any animal whose pulses meet a spike. A wire that spikes every 3.3 s costs about half of the foxes.
- A herd just behind a dim glint may be undercounted.
- A file that meets an animal going the other way may be given that animal's direction.
- A wary trap loses an animal that's so faint and slow that there's half a second of calm between its pulses, with no miss.
- An animal that passes as the filter moves may be lost, with no miss. A file of small animals that arrives then is lost and learned as grass, and so is any herd that's passing as the driver starts.
- Small animals close together are undercounted. Ten in file that aren't large get one picture, and a fawn between two deer gets none. Nor does a deer that goes against the file. None of those makes a miss.
- A herd past the limit is still learned as grass. Of 25 deer in file, the last five make no trigger, and a fox five minutes later gets none. A lower upper bound trades that for more pictures of grass.
- A violent squall may cost up to the herd limit in pictures before it's learned.
- At night a running herd outpaces the flash. Deer that are 1 s apart get a picture of every other one.
- Each false alarm before the trap is wary has the camera on for about 3 s. One just over every ten minutes empties four AA cells in five months, and four at a time do in six weeks.
- Spikes that pair up count as animals. A wire whose spikes strictly alternate sides every 2 s gets 895 pictures in an hour, with the camera on throughout and no trouble reported, which empties four AA cells in under a day.
- A comparator that ends 19 sleeps at once and every twentieth after 50 ms is never reported as chattering. With wakes of 100 µs, the processor then sleeps only 96% of the time.

## The demo
    stet build demo/main.stet -o tmp/demo
    tmp/demo        # or tmp/demo 60, for 60 days

It prints each trigger in a simulated meadow with its evidence, each encounter's summary, and any trouble as it begins and ends. A herd of six deer passes at 22:00 each night. Then come the number of summaries that reached the card, the energy account and a comparison. This is for 60 days:

    Summaries on the card: 745 of 745
    ...
    Tuned thresholds: 1019 of 1080 animals, 0 empty pictures, 337 days on four AA cells
    Fixed thresholds: 1023 of 1080 animals, 4,178 empty pictures, 186 days on four AA cells

The tuned trap meets no trouble there, it photographs every deer of every herd, and its processor sleeps 99.99% of the time. A step takes 20 to 40 ns on a desktop processor, with a board that does no work. These figures come from the simulation, and the driver hasn't met a real sensor.

## What's proved
These are proved of `Driver.step`, for any settings and whatever the board answers. The numbers are those of the rules in [NOTES.md](NOTES.md).

1. **Confirmation.** The shutter fires only when the board has just said that the camera, and the flash if it's used, is ready. It fires only for two readings that the board really gave, on opposite sides of zero and within the allowed gap. Both are as large as the confirm threshold in the evidence, which is the one that was in force at the second reading. Both come after the last shot or miss, so no reading is used twice.
2. **The trap's own noise.** Both readings come more than `settle` after the end of the last wake that fired the flash, or that ran or stopped the motor. The motor runs for all of `filter_travel`, from the end of the wake that started it, and is stopped at the first wake after that. The driver's clock is the sum of the board's laps. The light is never read between firing the flash and the end of that exposure.
3. **The charger** is on only if the card has just read as not busy and no write has started since. It's switched off before a write starts, whether of a picture or a summary.
4. **The thresholds** stay within the owner's bounds, and the comparator is only ever set to the hint threshold. More background movement never lowers a threshold, and air that's nearer the coat's temperature never raises one.
5. **No animal is dropped once it's confirmed.**
   - It's shot at the first wake that finds the camera ready and free of any picture or summary's write, and the flash charged if the filter is set for the night. If it has left the frame by then, it's reported as a miss, with the true reason, and is never shot.
   - A quiet driver takes every hint. While it's following one, it never passes over a second pulse that matches the first one's peak.
   - While it's waiting for calm, it takes no hint but an expected follower's, or a large pulse after the filter's motor has run. Once the sensor has settled and no animal is waiting, half a second of calm makes it quiet again. So does any reading under the hint threshold after ten seconds without calm.
   - The camera is on for every waiting animal, and for every hint unless the trap is wary, except at the one wake that resets it after a hang. Hints that take each other's place share twice `max_gap` of that. At night the flash charges too, whenever no picture is in hand, no summary is being written and the card allows.
   - Each picture is written at most once, as soon as the camera has it and the card is free. Its fate is reported once, and is what the board said or the part that timed out.
6. **Nothing stays on.**
   - One hint lasts for at most twice `max_gap`. The camera is never on for more than 17 s, plus the longest step so far, without a report of an animal, a picture or a summary for the card. That's with the default settings, and `longest_silence` in [terms.stet](terms.stet) has the formula. The charger is on only while the camera is.
   - Every step asks to sleep: for 10 ms while there's work in hand, for a second when there's nothing to do and the comparator isn't resting, and otherwise for at least 50 ms. It ends if the board's operations do, and no sum or conversion in it can overflow, short of counting 2⁶³ animals.
   - Of any 21 sleeps in a row, at least one lasts 50 ms or is out of the comparator's reach. After 20 that it cut under 50 ms, unless the last gave a hint, it's chattering and isn't used for a minute. That trouble ends at the first sleep on it that lasts 50 ms.
7. **While the trap is wary,** the camera is switched on only for a confirmed animal. It and the charger stay on only for an animal or its picture, and for `linger` after. A summary also keeps the camera on until its fate. All of rule 5 holds then too. The trap is wary from the fifth false alarm of a run until ten minutes pass without one, and a false alarm is never a confirmation and never moves the background.
8. **Reports of trouble.** A new driver has none, and a step reports that one began or ended exactly when the answer of `has` changes. So each trouble's reports take turns.
9. **Encounters.**
   - A confirmation joins the open encounter or begins one, and nothing else does either. Places count up from 1 with no gaps. The shot that's written to the card is the one that was reported, with the same numbers.
   - An encounter ends at exactly the first wake that's past its gap and begins with no animal waiting and no picture in hand, and that step reports its summary. The summaries are numbered 1, 2, 3 and so on, and no shot, miss or picture's fate comes after its encounter's summary.
   - Each count in a summary, including the open encounter's, is that of the shots, misses and saved pictures that the steps have reported for it. Its times are those of its first and last confirmations.
10. **Summaries on the card.**
    - Each summary that's given to the board is exactly one that a step reported. It has a higher number than the last, so none is written twice or out of order.
    - A held summary's write begins at exactly the first wake that allows it. The camera has to be on and ready, and the card not busy. That wake mustn't cut the power, or leave an animal waiting or a picture in hand.
    - The camera is on while a summary is held, except at a wake that resets it after a hang, or if it's off and the trap is wary. A summary never starts the charger or makes the camera linger.
11. **Their fates.** Each summary is held until its fate is reported, once, and is `skipped` exactly when an earlier one is still held. Any other fate is what the card said after that summary's write began, or names the part that timed out and had its power cut. Time with the camera off or a picture in hand never counts toward the timeout. With `saves_summaries` off, none is written or has a fate.
12. **Directions.** An animal is `unknown`, or has the direction that was reported for the last confirmed one, unless the readings showed two seconds of calm between that confirmation and the hint in its evidence. That it keeps a true direction where it may is only tested.

**Herds.** All of the above holds while the trap follows a herd.
- It expects a follower after a confirmation exactly when the first pulse is large and the animal is below the herd limit. That goes both by its place and by the count since the last calm, so with a limit of 1 it never expects one.
- It then takes a follower's reading as a hint at once, unless it's ignoring the sensor or the clock hasn't moved since the last animal.
- The background doesn't move while it expects one. That ends after five seconds, when it's quiet again, or at the follower's hint. If that hint comes to nothing, the rest of the herd can be learned as grass.

### Where the proofs stop
- They're about the driver's calls to the board. They take it that the laps and the status are true, that the pins are obeyed, and that your sensor stops ringing within `settle`.
- They're about one driver, from when it was made. A reset loses the open encounter and any held summary, and numbers start again at 1, so a card can have two summaries with the same number.
- A reading and a shot are dated by the start of their wake. "Left the frame" means `gaps_in_frame` gaps after the confirmation, by that clock.
- Rule 6 limits each spell that the camera is on, and not how often a new hint starts another. Wariness does that, but which hints are false alarms is only tested. Spikes that always pair up can still keep the camera on (see Limits).
- Rule 11 says that a held summary is never dropped, and not how soon it gets its fate. A wary trap may hold it for as long as it's wary.
- The limit on the comparator is a count of sleeps. The share of time asleep also depends on how long a wake takes, and is only tested.
- Which way the thresholds move is proved of the tuner, and that only a false alarm renews a hint is proved of the detector. That the step doesn't undo those is only tested.
- Rule 5 starts at a confirmation. Whether an animal gets that far is only tested, and one that doesn't makes no miss.
- A confirmation is any two readings that match, so they may be from a glint and an animal, or from two animals. A summary is proved to agree with the reports, and not with what really passed. Rule 12 makes a file's directions agree, and they can still all be wrong (see Limits).

## What's only tested
On simulated boards:
- Following a pulse to its peak, telling animals from grass and glints, and the direction, including when it's `unknown`.
- That an animal makes a trigger after half a second of calm behind any glint or spike, and that a glint on its side doesn't lengthen its time in the frame.
- That a herd that meets the filter's move is photographed, and that a lone animal then leaves the thresholds alone.
- That each animal of a herd gets one picture, that a squall is learned once it has cost the herd limit, and that an open encounter changes nothing in the energy account.
- That a summary's write is in the account as the card's time.
- Which hints are false alarms, and that a wary trap doesn't pair separate spikes.
- When the sensor is off zero.
- The thresholds' values, what's learned as background, and how fast that fades. That covers a lone animal leaving the thresholds alone, and waving grass raising them whatever `max_gap` is.
- Which way the filter moves at dusk and dawn, and so whether the flash is used. That covers headlights.
- Getting over seven kinds of hardware fault, and that a sensor that drifts or crackles stops starting the camera.
- The share of time asleep, and the energy account, against the board's own meter.

A board that answers at random checks the main proved rules a second way, from its own record of what happened, and checks the summaries and their fates against that and the reports. Another does that for the reports of trouble.

Settings that contradict each other, such as a `min_gap` above `max_gap`, are caught at run time by a panic. `Bounds(lowest, highest)` fails instead, for numbers that come from outside.
