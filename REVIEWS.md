# Reviews

## 2027-01-09, of commit 5968a51
I found three bugs, all with herds, and none in the summaries' way to the card.

### What I tried
I called the package from a program of my own, on the simulated board.
- The README's sample, and the demo for 60 days, which gave the README's figures.
- 4,000 drawn runs, with changing faults, spikes, dusk, and drawn settings and hardware. The card always held exactly the pictures and summaries that were reported as saved. No summary had two fates, or none unless the trap was still wary. The account's camera and card times agreed with the meter.
- 20,000 lone animals from -30 to 45 °C, and 20,000 groups of three going one way. None had a wrong direction or an empty picture.
- Thousands of herds, by size, pace, spacing, light and temperature. Also herds behind a glint, a spike or another animal, at dusk, and past the limit.
- A fox at every 50 ms around a summary's write, a loose wire for a day, and a reset.

### Bugs
These have the default settings and hardware, daylight and still air at 10 °C, unless they say otherwise. A deer is the demo's, `size: 90.0`. In a file, each animal arrives one `crossing` after the last. The fox is `Visit { at: 100s, size: 35.0 }`.

1. **One glint of sun reverses the direction of a whole herd.**
   - Input: `Glint { at: 20s }`, and six deer in file from 22 s, with `crossing: 3s, is_from_left: false`.
   - Right answer: none is `left_to_right`, since none went that way. Without the glint, all six are `right_to_left`. The first may be `unknown`, as NOTES.md says.
   - What it did: the first is `unknown`, and the other five are `left_to_right`. The summary on the card has `left_to_right: 5, right_to_left: 0, unknown: 1`, and no trouble is reported. It's the same for a herd that comes from 1.4 to 3.1 s after the glint begins, and from 0.2 to 1.3 s all six are wrong.
   - A spike of 2000 counts does it too, at night. So does one deer from the left at 20 s, just ahead of the six at 23 s: the summary then has six `left_to_right` and no other.
   - With a dimmer glint, `counts: 500.0`, the herd is lost. The first deer gets a picture, the other five make no trigger, and nor does the fox. All six are large, and should each get one.
2. **In a frost, the deer past the herd limit are reported as going the wrong way.**
   - Input: -10 °C, and 40 deer in file from the left from 20 s, with `crossing: 2.5s`. There's no glint, grass or fault.
   - Right answer: none is `right_to_left`. README.md allows the last 20 to make no trigger, but not a false direction.
   - What it did: five of them were shot, the first at 80.2 s, and all five are `right_to_left`. The summary on the card has `left_to_right: 20, right_to_left: 5`. A file of 25 has one wrong, and so does a file of 40 at 0 °C with `crossing: 1.5s`.
3. **At night, a running herd of very large animals can be dropped well under the limit, and leave the trap deaf.**
   - Input: `lux: 0.0`, ten animals in file from 20 s, with `size: 200.0, crossing: 930ms`, and the fox.
   - Right answer: a picture of every other one, as README.md says of a running herd at night, and one of the fox. With `crossing: 920ms`, that's what happens.
   - What it did: it shot the first and the third. The rest made no trigger and were learned as grass, so the confirm threshold went to 2000, and the fox made no trigger either.
   - It depends on the timing. About 25 of 1,000 such herds were dropped, with crossings from 0.5 to 1.5 s and up to 0.5 s between animals. I saw it at `size: 110.0` (`crossing: 512ms`), and never at 90.

### For the owner to decide
These follow from the rules as they're written, but could hurt the survey.
- **A loose wire keeps the last summary off the card** (question 1 in NOTES.md). With a spike every 30 s and a fox at 325 s, the card still had no summary a day later. One second of the camera would have saved it.
- **A summary is never tried again.** A missed fox whose summary met a card that failed for 30 s left no trace on the card, though the card then worked.
- **A reset repeats numbers on the card, and loses the open encounter's summary.** After one, the card had two summaries numbered 1, two pictures with encounter 1 and place 1, and a picture of encounter 2 with no summary. The times start again from zero too, so they don't tell the two apart.
- **One small animal at the head of a herd hides all of it.** A fawn (`size: 25.0`) with six deer in file behind it got one picture and no miss, and the fox got none. The README's limits only mention a fawn between deer.
- **An animal within half a second of a glint can get the wrong direction,** and not `unknown`. A fox from the right at 21 s, after `Glint { at: 20s }`, was `left_to_right`.
- **The README's battery figures for false alarms are for daylight.** In the dark each also charges the flash. One just over every ten minutes then empties the cells in 72 days and not 158, and four at a time in 33 and not 43.
