# Notes

## Open questions
SPEC.md names no hardware. The driver assumes one signed reading (the left element minus the right), a comparator that can wake the processor, and a card that shares the camera's power. Its default times and levels suit the simulated board, and need measuring on a real one.

1. **Should spikes that pair up count toward wariness?** They don't, since a confirmed pair is an animal. So a wire whose spikes strictly alternate sides every 2 s never makes a false alarm. It gets 895 pictures in an hour, with the camera on throughout and no trouble reported, which empties four AA cells in under a day. Counting a pair with calm between its pulses as a false alarm too would cure that, and would let faint, slow animals make the trap wary.
2. **Is 96% asleep enough for rule 6?** A comparator that ends 19 sleeps at once and every twentieth after 50 ms is never chattering. With wakes of 100 µs it has the processor awake for 3.8% of the time, and makes no report. Counting brief sleeps in a second, and not in a row, would catch it.
3. **May the 10 ms sleeps do without the comparator?** They do, since they're all under 50 ms, and 20 of them in a slow write would have a healthy comparator reported as chattering. A hint can be 10 ms later while the trap has work in hand. The alternative is to count only the sleeps that end before their limit.

## Rules that always hold
1. No picture is taken until a pair of pulses has confirmed an animal, and the camera is ready.
2. The trap's own flash or filter motor never causes a picture.
3. The flash never charges while a picture is being written.
4. The thresholds never leave the bounds that I set.
5. A confirmed animal is photographed as soon as that's possible, or I'm told why it wasn't. I don't get a picture of where it used to be.
6. The processor sleeps almost all the time, and nothing that's broken keeps the camera or the charger on. No comparator, however faulty, keeps it awake.
7. While the trap is wary, the camera is never switched on without a confirmed animal. Rule 5 still holds.
8. Each trouble's reports take turns, begun and then ended, and always agree with what the driver says holds now.

## Other rules
- A pulse that reaches the hint threshold but not the confirm one is background, and raises both thresholds at once. The background halves in about three minutes.
- Strong movement that goes on after a confirmation or a lone pulse is background too, after `max_gap` or five seconds, whichever is less. If it keeps to one side of zero, as a slow animal's second pulse does, it gets twice `max_gap`. So a herd or a grazing deer gets few pictures, and the trap is less sensitive for some minutes afterward.
- A hint that's given up on, such as a lone pulse, is a false alarm. It's never learned as background.
- The trap is **wary** from the fifth false alarm in a run, each within ten minutes of the last, until the first wake more than ten minutes after the last. An animal neither ends a run nor adds to it.
- While it's wary, a hint neither starts the camera or the charger nor keeps them on, which is the owner's exception to SPEC.md. Half a second of calm then ends a hint, as a false alarm.
- The comparator is **chattering** after 20 sleeps in a row that were on it, lasted under 50 ms and gave no hint. The driver does without it for a minute, reading the sensor every 50 ms when it's quiet, and then tries it again by the same rule. That's over at the first sleep on it that lasts 50 ms or more.
- The sensor is **off zero** once every reading for a minute has been on the same side of zero, and at least the lower bound from it. That's over at the first reading that isn't. It's only reported.
- After a strong pulse or the trap's own noise, the signal has to be calm for half a second before another animal counts. If it never calms, the trap listens again after ten seconds, so grass that beats the owner's upper bound does get photographed.
- Unless the trap is wary, a lone pulse waits `max_gap` for its pair. After half a second of calm, a strong pulse on the same side takes its place, and it counts as a false alarm.
- The second pulse has to be at least a third of the first, which rules out a glint of sun and its rebound.
- In air that's hotter than the coat, the pulses come in the other order, and the direction allows for that. Within two degrees of the coat, the direction is `unknown`. So it is if there was half a second of calm between the pulses.
- The sensor is ignored while a confirmed animal waits for the camera.
- While the filter is set for the night, an animal is missed if the flash isn't charged in time. It isn't photographed without it.
- A hint lasts for at most twice `max_gap`, even if the signal is still rising. The camera goes off as soon as a hint comes to nothing. It lingers only after a confirmed animal.
- Temperature and light are read every ten seconds. The filter moves at the start, and at dusk and dawn between animals. The flash is used whenever the filter is set for the night.
- Night ends only at the second light reading in a row above `dawn_lux`. One reading under `dusk_lux` begins it.
- An exposure or a write that outlasts `picture_timeout`, counted from the start of the wake that began it, has its power cut, and its picture is reported as lost. A write that fails isn't tried again.
- The account counts a write until the wake that sees its end, which can be up to 10 ms late.
