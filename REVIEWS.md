# Reviews

## 2027-01-09, of commit 5968a51
I found three bugs, all with herds, and none in the summaries' way to the card.

### What I tried
I called the package from a program of my own, on the simulated board.
- The README's sample, and the demo for 60 days, which gave the README's figures.
- 4,000 drawn runs, with changing faults, spikes, dusk, and drawn settings and hardware. The card always held exactly the pictures and summaries that were reported as saved. No summary had two fates, or none unless the trap was still wary. The account's camera and card times agreed with the meter.
- 20,000 lone animals from -30 to 45 °C, and 20,000 groups of three going one way. None had a wrong direction or an empty picture.
- Thousands of herds, by size, pace, spacing, light and temperature. Also herds behind a glint, a spike or another animal, at dusk, and past the limit.
- A fox at every 50 ms around a summary's write, a loose wire for a day, and a reset.

### Bugs
These have the default settings and hardware, daylight and still air at 10 °C, unless they say otherwise. A deer is the demo's, `size: 90.0`. In a file, each animal arrives one `crossing` after the last. The fox is `Visit { at: 100s, size: 35.0 }`.

1. **One glint of sun reverses the direction of a whole herd.**
   - Input: `Glint { at: 20s }`, and six deer in file from 22 s, with `crossing: 3s, is_from_left: false`.
   - Right answer: none is `left_to_right`, since none went that way. Without the glint, all six are `right_to_left`. The first may be `unknown`, as NOTES.md says.
   - What it did: the first is `unknown`, and the other five are `left_to_right`. The summary on the card has `left_to_right: 5, right_to_left: 0, unknown: 1`, and no trouble is reported. It's the same for a herd that comes from 1.4 to 3.1 s after the glint begins, and from 0.2 to 1.3 s all six are wrong.
   - A spike of 2000 counts does it too, at night. So does one deer from the left at 20 s, just ahead of the six at 23 s: the summary then has six `left_to_right` and no other.
   - With a dimmer glint, `counts: 500.0`, the herd is lost. The first deer gets a picture, the other five make no trigger, and nor does the fox. All six are large, and should each get one.
2. **In a frost, the deer past the herd limit are reported as going the wrong way.**
   - Input: -10 °C, and 40 deer in file from the left from 20 s, with `crossing: 2.5s`. There's no glint, grass or fault.
   - Right answer: none is `right_to_left`. README.md allows the last 20 to make no trigger, but not a false direction.
   - What it did: five of them were shot, the first at 80.2 s, and all five are `right_to_left`. The summary on the card has `left_to_right: 20, right_to_left: 5`. A file of 25 has one wrong, and so does a file of 40 at 0 °C with `crossing: 1.5s`.
3. **At night, a running herd of very large animals can be dropped well under the limit, and leave the trap deaf.**
   - Input: `lux: 0.0`, ten animals in file from 20 s, with `size: 200.0, crossing: 930ms`, and the fox.
   - Right answer: a picture of every other one, as README.md says of a running herd at night, and one of the fox. With `crossing: 920ms`, that's what happens.
   - What it did: it shot the first and the third. The rest made no trigger and were learned as grass, so the confirm threshold went to 2000, and the fox made no trigger either.
   - It depends on the timing. About 25 of 1,000 such herds were dropped, with crossings from 0.5 to 1.5 s and up to 0.5 s between animals. I saw it at `size: 110.0` (`crossing: 512ms`), and never at 90.

### For the owner to decide
These follow from the rules as they're written, but could hurt the survey.
- **A loose wire keeps the last summary off the card** (question 1 in NOTES.md). With a spike every 30 s and a fox at 325 s, the card still had no summary a day later. One second of the camera would have saved it.
- **A summary is never tried again.** A missed fox whose summary met a card that failed for 30 s left no trace on the card, though the card then worked.
- **A reset repeats numbers on the card, and loses the open encounter's summary.** After one, the card had two summaries numbered 1, two pictures with encounter 1 and place 1, and a picture of encounter 2 with no summary. The times start again from zero too, so they don't tell the two apart.
- **One small animal at the head of a herd hides all of it.** A fawn (`size: 25.0`) with six deer in file behind it got one picture and no miss, and the fox got none. The README's limits only mention a fawn between deer.
- **An animal within half a second of a glint can get the wrong direction,** and not `unknown`. A fox from the right at 21 s, after `Glint { at: 20s }`, was `left_to_right`.
- **The README's battery figures for false alarms are for daylight.** In the dark each also charges the flash. One just over every ten minutes then empties the cells in 72 days and not 158, and four at a time in 33 and not 43.

## 2027-01-09, a second review, of commit 70fd11e
I looked where the review above didn't: at wind, the filter's move, a wary trap, several glints in a row and slow animals. I found five more bugs, all in telling an animal from what's around it. The code hasn't changed, so the three above still stand.

### What I tried
I called the package from a program of my own, on the simulated board.
- 30,000 lone animals in wind. None had a wrong direction, two triggers or an empty picture. All whose pulses were three times the confirm threshold made a trigger.
- 40,000 lone animals, with drawn `max_gap`, `settle`, `linger` and `large_factor`, and with instant or very slow cameras, cards, chargers and wakes. Each made exactly one trigger, with no wrong direction or empty picture.
- 8,000 squalls, none of which cost more than the herd limit. Six hours of steady wind at 25 strengths, which made pictures only above the upper bound.
- Glints every 1 to 7 s in still air, which made no picture, and 25,000 herds in wind.
- Five kinds of animal at every 50 ms around a spike, a bright glint, two glints, a wary trap's glint and the filter's move.
- Crossings of up to 30 s, a sensor that sticks briefly, a reset during a write, and the demo with bad arguments and for a year.

### Bugs
The defaults, the deer and the fox are as in the review above. A herd is six deer in file from the left, with `crossing: 3s`.

1. **In the demo's afternoon wind, a deer in a herd is reported as going the wrong way.**
   - Input: `Weather { celsius: 25.0, lux: 20_000.0, grass: 140.0 }`, seed 0, and a herd from 104 s. There's no glint, spike or fault.
   - Right answer: none is `right_to_left`. README.md lets animals that aren't large be undercounted, but doesn't allow a false direction.
   - What it did: two shots, and the one at 110.45 s is `right_to_left`. The summary on the card has `left_to_right: 1, right_to_left: 1`, with no trouble reported.
   - Of herds that began at each second from 100 to 3,099 s, 204 had a wrong direction, and 470 did with `grass: 200.0`.
2. **A herd that arrives as the filter moves leaves no trace, and deafens the trap.**
   - Input: 100 lux until 25 s, falling to 0 at 26 s, a herd from 31 s, and the fox.
   - Right answer: the first deer may be lost, since the sensor is ignored for about a second. The other five are large and come 3 to 15 s later, so each should get a picture, and so should the fox. README.md's limits don't mention the filter.
   - What it did: no trigger, encounter or trouble, and both thresholds went to 2000. It's the same for a herd from 30.5 to 31.9 s, and there's such a window at dawn too.
   - One badger is enough, `Visit { at: 31.2s, crossing: 4s, size: 45.0 }`. It's lost, the confirm threshold goes from 160 to about 1800, and no fox makes a trigger for four minutes. README.md says that a lone animal leaves the thresholds alone.
3. **Two glints hide a deer, or a whole herd, that comes well after them.**
   - Input: `Glint { at: 20s }`, `Glint { at: 22.5s }`, and one deer from the left at 25 s, with `crossing: 3s`. The signal has been calm for 1.5 s by then.
   - Right answer: a picture, as with either glint alone. README.md only allows a faint or very slow animal to be lost after a glint.
   - What it did: no shot and no miss, for a deer at any time from 24.4 to 25.7 s. With a herd from 25 s, none of the six made a trigger, both thresholds went to 2000, and the fox made none either.
4. **One spike hides a deer that comes from the right a second later.**
   - Input: `Spike { at: 20s }`, which is over at 20.1 s, and one deer at 21 s, with `crossing: 3s, is_from_left: false`.
   - Right answer: a picture, as the same deer from the left gets. README.md only allows an animal to be lost if its pulses meet the spike.
   - What it did: no shot and no miss. The deer is lost if it comes up to 1.5 s after the spike begins, and a fox with `crossing: 2s` up to 2.1 s.
   - A bright glint does it too. After `Glint { at: 20s, counts: 2500.0 }`, that fox from the right at 22 s is lost, though it's large enough to lead a herd.
5. **After a glint, a wary trap photographs the place where an animal used to be.**
   - Input: glints at 20, 30, 40, 50, 60 and 100 s, and `Visit { at: 101.1s, crossing: 300ms, size: 35.0 }`.
   - Right answer: a miss, `camera_not_ready`, as it is without the last glint. Rule 5 of NOTES.md rules out a picture of where it used to be, and rule 7 says that this holds while the trap is wary.
   - What it did: it fired at 101.88 s, and saved a picture whose `subject` is none. The summary has 1 shot and no miss. It's the same for an animal from 100.4 to 101.4 s, and with `crossing: 500ms`.

### For the owner to decide
These follow from the rules as they're written, but could hurt the survey.
- **On a warm, windy afternoon a herd of deer counts as small animals.** In bug 1's weather, 2,561 of 3,000 herds of six made one trigger, and none made more than three. In still air all six get a picture. The demo's herds only come on still nights, so its figures don't show this.
- **One grazing deer deafens the trap.** With `crossing: 13s` it makes no trigger, and both thresholds go to 2000, so no fox makes one for seven minutes. Any animal that takes over about 10 s to cross is lost, and README.md's limits don't say so.
- **So does a sensor that sticks for ten seconds.** No trouble is reported, since that takes a minute, and no fox makes a trigger for eight minutes after it recovers.
- **A wary trap loses slow, faint animals, with no miss.** `Visit { at: 100s, crossing: 5s, size: 12.0 }` gets a picture, but not after glints at 20, 30, 40, 50 and 60 s. README.md gives only fast animals and a held summary as the cost of wariness.
- **A new driver cuts the power to a card that's still writing.** With a fox at 20 s (`crossing: 2s`) and a new `Driver` on the same board at 21.3 s, the simulator panics with "a write lost its power". A new driver is also the only way to change a setting, and README.md doesn't say when that's safe.
- **A spike can count one deer twice.** A deer from the right at 19 s, with `Spike { at: 20s }`, is two shots and two animals in its summary.
- **Headlights that last for two light readings end the night.** After 500 lux from 19 to 32 s, a fox at 35 s was shot in the dark without the flash.

## Since those reviews
The second review's five bugs are fixed, and so are the first's bugs 1 and 2, apart from the inputs that README.md now gives as limits. The first review's bug 3 is still open. The owner has settled that a summary never switches a wary trap's camera on.
