# trapwake
A driver for a wildlife camera trap. It reads a two-element heat sensor, tunes its thresholds to the air's temperature and to waving grass, and wakes the camera in stages:

1. **Asleep.** A comparator watches the sensor, and the processor wakes once a second to measure the background.
2. **Hint.** One pulse starts the slow camera and, at night, the flash charger.
3. **Confirmation.** A matching pulse from the other element gives the animal's direction, and trips the shutter as soon as the camera is ready. If the animal has left by then, you get a miss with its reason, and not a picture of its tail.
4. **Write.** The picture goes to the card with its evidence, while the charger waits.

## Using it
Add the package with `stet add PATH/TO/THIS/FOLDER wild/trapwake`. This program runs the driver on the simulated board that comes with it:

```stet
import wild/trapwake { Bounds, Driver, Settings }
import wild/trapwake/board { Board }
import wild/trapwake/scene { Scene, Visit, Weather }
import wild/trapwake/simulator { Simulator }

fn main() {
  night = Scene([Weather { celsius: 8.0, lux: 0.0 }], [Visit { at: 20s }])
  var driver = Driver(Settings { bounds: Bounds(40, 1500) })
  with Board = Simulator(night) {
    while driver.now() < 1h {
      report = driver.step()  // This sleeps until there's something to do.
      match report.trigger {
        some(:shot(shot)) => Console.print("shot at {shot.at}, {shot.evidence.direction}")
        some(:miss(miss)) => Console.print("missed: {miss.reason}")
        none => {}
      }

      if report.picture is some(picture) { Console.print("picture {picture.fate}") }
    }
  }

  Console.print("the camera used {driver.account.millijoules(:camera)} mJ")
}
```

For a board of your own, provide the seven operations in [board.stet](board.stet), and set its times and levels in `Settings` ([core/settings.stet](core/settings.stet)). Above all, `settle` has to be as long as your sensor rings after a flash or the motor. `Draw` has the power figures that price the energy account. Leave the card to the driver, which can't stop the charger for a write that you start between steps.

## The demo
    stet build demo/main.stet -o tmp/demo
    tmp/demo        # or tmp/demo 60, for 60 days

It prints each trigger in a simulated meadow with its evidence, then the energy account, and then a comparison. This is for 60 days:

    Tuned thresholds: 658 of 720 animals, 0 empty pictures, 475 days on four AA cells
    Fixed thresholds: 685 of 720 animals, 54,455 empty pictures, 21 days on four AA cells

The processor sleeps 99.99% of that time. A step takes about 7 ns on a desktop processor, apart from the board's own work. These figures come from the simulation, and the driver hasn't met a real sensor.

## What's proved
These hold for any settings, and whatever the board answers:
- The shutter fires only when the board has just said that the camera, and the flash if it's used, is ready. It fires only for two readings that the board really gave, on opposite sides of zero, within the allowed gap, and both as large as the confirm threshold in the shot's evidence, which is within the owner's bounds.
- Both of those readings come more than `settle` after the last wake at which the driver fired the flash or had the motor on. That's by the driver's clock, and that it keeps the board's time is only tested.
- The charger is on only if the card has just read as not busy and no write has started since. It's switched off before a write starts.
- Both thresholds, and the comparator, stay within the owner's bounds. More background movement never lowers a threshold, and air that's nearer the coat's temperature never raises one.
- Every step asks to sleep for at least 10 ms, and for a second when there's nothing to do. It ends if the board's operations do, and no sum or conversion in it can overflow.

These are proved of the parts, and the way that the driver joins them is only tested:
- A quiet detector takes every hint, and never passes over a matching second pulse.
- A hint starts an idle camera, and the charger if the flash needs it.
- A confirmed animal is shot at the first wake that finds the camera free and ready, or is reported as a miss once it has left the frame.

## What's only tested
On the simulated board: telling animals from grass and glints, the direction, the filter at dusk and dawn, getting over six kinds of hardware fault with nothing left on, the share of time asleep, and the energy account, against the board's own meter. On a board that answers at random: that one pair of pulses never makes two pictures, and that each picture's fate is reported once.

Settings that contradict each other, such as a `min_gap` above `max_gap`, are caught at run time by a panic. `Bounds(lowest, highest)` fails instead, for numbers that come from outside.
