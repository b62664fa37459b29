# trapwake
A driver for a wildlife camera trap. It reads a two-element heat sensor, tunes its thresholds to the air's temperature and to waving grass, and wakes the camera in stages:

1. **Asleep.** A comparator watches the sensor, and the processor wakes once a second to measure the background.
2. **Hint.** One pulse starts the slow camera and, at night, the flash charger.
3. **Confirmation.** A matching pulse from the other element gives the animal's direction, and trips the shutter as soon as the camera is ready. If the animal has left by then, you get a miss with its reason, and not a picture of its tail.
4. **Write.** The picture goes to the card with its evidence, while the charger waits.

## Using it
Add the package with `stet add PATH/TO/THIS/FOLDER wild/trapwake`. This program runs the driver on the simulated board that comes with it:

```stet
import wild/trapwake { Bounds, Driver, Settings }
import wild/trapwake/board { Board }
import wild/trapwake/scene { Scene, Visit, Weather }
import wild/trapwake/simulator { Simulator }

fn main() {
  night = Scene([Weather { celsius: 8.0, lux: 0.0 }], [Visit { at: 20s }])
  var driver = Driver(Settings { bounds: Bounds(40, 1500) })
  with Board = Simulator(night) {
    while driver.now() < 1h {
      report = driver.step()  // This sleeps until there's something to do.
      match report.trigger {
        some(:shot(shot)) => Console.print("shot at {shot.at}, {shot.evidence.direction}")
        some(:miss(miss)) => Console.print("missed: {miss.reason}")
        none => {}
      }

      if report.picture is some(picture) { Console.print("picture {picture.fate}") }
    }
  }

  Console.print("the camera used {driver.account.millijoules(:camera)} mJ")
}
```

For a board of your own, provide the seven operations in [board.stet](board.stet), and set its times and levels in `Settings` ([core/settings.stet](core/settings.stet)). Above all, `settle` has to be as long as your sensor rings after a flash or the motor, and `picture_timeout` well over your card's slowest write. The simulator panics if a write that hasn't hung loses its power. `Draw` has the power figures that price the energy account. Leave the card to the driver, which can't stop the charger for a write that you start between steps.

## The demo
    stet build demo/main.stet -o tmp/demo
    tmp/demo        # or tmp/demo 60, for 60 days

It prints each trigger in a simulated meadow with its evidence, then the energy account, and then a comparison. This is for 60 days:

    Tuned thresholds: 657 of 720 animals, 0 empty pictures, 475 days on four AA cells
    Fixed thresholds: 684 of 720 animals, 54,357 empty pictures, 21 days on four AA cells

The processor sleeps 99.99% of that time. A step takes 10 to 15 ns on a desktop processor, with a board that does no work. These figures come from the simulation, and the driver hasn't met a real sensor.

## What's proved
These are proved of `Driver.step`, for any settings and whatever the board answers. The numbers are those of the rules in [NOTES.md](NOTES.md).

1. **Confirmation.** The shutter fires only when the board has just said that the camera, and the flash if it's used, is ready. It fires only for two readings that the board really gave, on opposite sides of zero and within the allowed gap. Both are as large as the confirm threshold in the evidence, which is the one that was in force at the second reading. Both come after the last shot or miss, so no reading is used twice.
2. **The trap's own noise.** Both readings come more than `settle` after the end of the last wake that fired the flash, or that ran or stopped the motor. The motor runs for all of `filter_travel`, from the end of the wake that started it, and is stopped at the first wake after that. The driver's clock is the sum of the board's laps. The light is never read between firing the flash and the end of that exposure.
3. **The charger** is on only if the card has just read as not busy and no write has started since. It's switched off before a write starts.
4. **The thresholds** stay within the owner's bounds, and the comparator is only ever set to the hint threshold. More background movement never lowers a threshold, and air that's nearer the coat's temperature never raises one.
5. **No animal is dropped once it's confirmed.**
   - It's shot at the first wake that finds the camera free and ready, and the flash charged if the filter is set for the night. If it has left the frame by then, it's reported as a miss, with the true reason, and is never shot.
   - A quiet driver takes every hint, and never passes over a second pulse that matches the first one's peak. Once it's done with a hint, the sensor has settled and no animal is waiting, half a second of calm makes it quiet again.
   - The camera is on for every hint and waiting animal, except at the one wake that resets it after a hang. At night the flash charges too, whenever no picture is in hand and the card allows.
   - Each picture is written at most once, as soon as the camera has it and the card is free. Its fate is reported once, and is what the board said or the part that timed out.
6. **Nothing stays on.**
   - One hint lasts for at most twice `max_gap`. The camera is never on for more than 17 s, plus the longest step so far, without a shot, a miss or a picture's fate being reported. That's with the default settings, and `longest_silence` in [terms.stet](terms.stet) has the formula. The charger is on only while the camera is.
   - Every step asks to sleep: for 10 ms while there's work in hand, for a second when there's nothing to do, and otherwise for at least 50 ms. It ends if the board's operations do, and no sum or conversion in it can overflow.

### Where the proofs stop
- They're about the driver's calls to the board. They take it that the laps and the status are true, that the pins are obeyed, and that your sensor stops ringing within `settle`.
- A reading and a shot are dated by the start of their wake. "Left the frame" means `gaps_in_frame` gaps after the confirmation, by that clock.
- Rule 6 limits each spell that the camera is on, and not how often a new hint starts another. Pulses that keep beating the upper bound can have it on nearly all the time (see the open questions in NOTES.md). A comparator that keeps tripping can cut every quiet sleep short.
- Which way the thresholds move is proved of the tuner, and that a hint can't renew itself is proved of the detector. That the step doesn't undo those is only tested.
- Rule 5 starts at a confirmation. Whether an animal gets that far is only tested, and one that doesn't makes no miss. A confirmation is any two readings that match, so they may be from two different things, such as a glint and an animal.

## What's only tested
On simulated boards:
- Following a pulse to its peak, telling animals from grass and glints, catching an animal just after a glint, and the direction.
- The thresholds' values, what's learned as background, and how fast that fades. That covers a lone animal leaving the thresholds alone, and waving grass raising them whatever `max_gap` is.
- Which way the filter moves at dusk and dawn, and so whether the flash is used.
- Getting over six kinds of hardware fault, and that a sensor that drifts or crackles stops starting the camera.
- The share of time asleep, and the energy account, against the board's own meter.

A board that answers at random checks the main proved rules a second way, from its own record of what happened.

Settings that contradict each other, such as a `min_gap` above `max_gap`, are caught at run time by a panic. `Bounds(lowest, highest)` fails instead, for numbers that come from outside.
