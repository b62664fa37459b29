# Notes

## Open questions
SPEC.md names no hardware. The driver assumes one signed reading (the left element minus the right), a comparator that can wake the processor, and a card that shares the camera's power. Its default times and levels suit the simulated board, and need measuring on a real one.

Should a hint still start the camera when hint after hint has come to nothing? Lone pulses that keep coming are learned as background, but rule 4 stops the thresholds at the upper bound. Each pulse that beats that bound still starts the camera, as SPEC.md says, for `max_gap`. So a loose wire that spikes to full scale every four seconds has the camera on three quarters of the time, with no report, which is against the spirit of rule 6. The cure would be to stop starting the camera early, and to lose the fast animals. I kept to SPEC.md.

## Rules that always hold
1. No picture is taken until a pair of pulses has confirmed an animal, and the camera is ready.
2. The trap's own flash or filter motor never causes a picture.
3. The flash never charges while a picture is being written.
4. The thresholds never leave the bounds that I set.
5. A confirmed animal is photographed as soon as that's possible, or I'm told why it wasn't. I don't get a picture of where it used to be.
6. The processor sleeps almost all the time, and nothing that's broken keeps the camera or the charger on.

## Other rules
- A pulse that reaches the hint threshold but not the confirm one is background, and raises both thresholds at once. The background halves in about three minutes.
- Strong movement that goes on after a confirmation or a lone pulse is background too, after `max_gap` or five seconds, whichever is less. If it keeps to one side of zero, as a slow animal's second pulse does, it gets twice `max_gap`. So a herd or a grazing deer gets few pictures, and the trap is less sensitive for some minutes afterward.
- A hint that's given up on, such as a lone pulse, is a false alarm. From the fifth in a row, each within a minute of the last, they're background too.
- After a strong pulse or the trap's own noise, the signal has to be calm for half a second before another animal counts. If it never calms, the trap listens again after ten seconds, so grass that beats the owner's upper bound does get photographed.
- The second pulse has to be at least a third of the first, which rules out a glint of sun and its rebound.
- In air that's hotter than the coat, the pulses come in the other order, and the direction allows for that. Within two degrees of the coat, the direction is `unknown`.
- The sensor is ignored while a confirmed animal waits for the camera.
- At night, an animal is missed if the flash isn't charged in time. It isn't photographed in the dark.
- A hint lasts for at most twice `max_gap`, even if the signal is still rising. The camera goes off as soon as a hint comes to nothing. It lingers only after a confirmed animal.
- Temperature and light are read every ten seconds. The filter moves at the start, and at dusk and dawn between animals. The flash is used whenever the filter is set for the night.
- An exposure or a write that outlasts `picture_timeout` has its power cut, and its picture is reported as lost. A write that fails isn't tried again.
- A sensor that sticks or drifts makes a hint but no report. It shows as thresholds that stay high.
- The account counts a write until the wake that sees its end, which can be up to 10 ms late.
