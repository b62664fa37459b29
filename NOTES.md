# Notes

## Open questions
SPEC.md names no hardware. The driver assumes one signed reading (the left element minus the right), a comparator that can wake the processor, and a card that shares the camera's power. Its default times and levels suit the simulated board, and need measuring on a real one.

1. **Should a hint still start the camera when hint after hint has come to nothing?** It does, as SPEC.md says, which is against the spirit of rule 6. Lone pulses that keep coming are learned as background, but only up to the upper bound, and only if they're within a minute of each other. Spikes above the bound every 1.5 to 4 seconds have the camera on for 67 to 97% of the time, which empties four AA cells in about a day. One glint every 61 seconds empties them in 16 days. Neither makes a report. The cure is to stop starting the camera early after a run of false alarms, and to lose the fast animals until it's over.
2. **Should a faulty sensor make a report?** One that sticks or drifts just leaves the thresholds high, and the trap is blind. A comparator that keeps tripping on something that the readings don't show keeps the processor awake, which empties the cells in about five weeks. A report would be a new field of `Report`. Sleeping without the comparator for a while would save the battery, and make hints late.
3. **Is a herd to be treated as grass?** Eight deer with under half a second between them get one picture, and a fox four minutes later gets none. The signal alone doesn't tell a herd from a sudden wind, so the alternative is more pictures of grass. A lower upper bound makes that trade today.
4. **May the two pulses of a pair have calm between them?** They may, for up to `max_gap`, since a small animal can pass between the elements' views. So a glint pairs with the first pulse of an animal from the other side. The picture is taken, but its direction is wrong, and a slow animal's remaining movement is learned as background. An animal in those three seconds is lost, with no miss, if it's from the other side and under a third of the glint, or too slow to be confirmed before the glint's hint runs out. Ending a hint at half a second of calm would cure all of that, and lose any animal that leaves such a calm.
5. **Should one bright reading end the night?** It does. Headlights at the moment that the light is read set the filter for the day, and for ten seconds an animal is photographed in the dark with no flash. Waiting for a second reading would make dawn ten seconds later.

## Rules that always hold
1. No picture is taken until a pair of pulses has confirmed an animal, and the camera is ready.
2. The trap's own flash or filter motor never causes a picture.
3. The flash never charges while a picture is being written.
4. The thresholds never leave the bounds that I set.
5. A confirmed animal is photographed as soon as that's possible, or I'm told why it wasn't. I don't get a picture of where it used to be.
6. The processor sleeps almost all the time, and nothing that's broken keeps the camera or the charger on.

## Other rules
- A pulse that reaches the hint threshold but not the confirm one is background, and raises both thresholds at once. The background halves in about three minutes.
- Strong movement that goes on after a confirmation or a lone pulse is background too, after `max_gap` or five seconds, whichever is less. If it keeps to one side of zero, as a slow animal's second pulse does, it gets twice `max_gap`. So a herd or a grazing deer gets few pictures, and the trap is less sensitive for some minutes afterward.
- A hint that's given up on, such as a lone pulse, is a false alarm. From the fifth in a run, each within a minute of the last, they're background too. An animal between them doesn't end the run.
- After a strong pulse or the trap's own noise, the signal has to be calm for half a second before another animal counts. If it never calms, the trap listens again after ten seconds, so grass that beats the owner's upper bound does get photographed.
- A lone pulse waits `max_gap` for its pair. After half a second of calm, a strong pulse on the same side takes its place, and it counts as a false alarm.
- The second pulse has to be at least a third of the first, which rules out a glint of sun and its rebound.
- In air that's hotter than the coat, the pulses come in the other order, and the direction allows for that. Within two degrees of the coat, the direction is `unknown`.
- The sensor is ignored while a confirmed animal waits for the camera.
- While the filter is set for the night, an animal is missed if the flash isn't charged in time. It isn't photographed without it.
- A hint lasts for at most twice `max_gap`, even if the signal is still rising. The camera goes off as soon as a hint comes to nothing. It lingers only after a confirmed animal.
- Temperature and light are read every ten seconds. The filter moves at the start, and at dusk and dawn between animals. The flash is used whenever the filter is set for the night.
- An exposure or a write that outlasts `picture_timeout`, counted from the start of the wake that began it, has its power cut, and its picture is reported as lost. A write that fails isn't tried again.
- A sensor that sticks or drifts makes a hint but no report. It shows as thresholds that stay high.
- The account counts a write until the wake that sees its end, which can be up to 10 ms late.
