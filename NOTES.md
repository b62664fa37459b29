# Notes

## Open questions
SPEC.md names no hardware. The driver assumes one signed reading (the left element minus the right), a comparator that can wake the processor, and a card that shares the camera's power. Its default times and levels suit the simulated board, and need measuring on a real one.

## Rules that always hold
1. No picture is taken until a pair of pulses has confirmed an animal, and the camera is ready.
2. The trap's own flash or filter motor never causes a picture.
3. The flash never charges while a picture or a summary is being written.
4. The thresholds never leave the bounds that I set.
5. A confirmed animal is photographed as soon as that's possible, or I'm told why it wasn't. I don't get a picture of where it used to be.
6. The processor sleeps almost all the time, and nothing that's broken keeps the camera or the charger on. No comparator, however faulty, keeps it awake.
7. While the trap is wary, the camera is never switched on without a confirmed animal. Rule 5 still holds.
8. Each trouble's reports take turns, begun and then ended, and always agree with what the driver says holds now.
9. Every shot and miss belongs to exactly one encounter. Each encounter that ends is reported once, in order, and its summary agrees exactly with the shots, misses and pictures' fates that were reported for it.
10. A summary on the card is exactly the one that was reported. None is written twice, and they're written in order.
11. No summary is dropped without its fate being reported, and that fate is true.
12. An animal that's close behind another is never reported as going the opposite way to it.

Following a herd weakens none of these. With `saves_summaries` off, no summary is written or has a fate.

## Other rules
- A confirmation begins an **encounter** if none is open, and otherwise joins the open one. Nothing else begins or prolongs one. Encounters are numbered from 1, and so are the places in each. Both numbers go to the card with the picture.
- An encounter ends at the first wake that's more than `encounter_gap` (a minute, and it may be zero) after its last confirmation, and that begins with no animal waiting and no picture in hand. A confirmation at that very wake begins the next. An open encounter keeps nothing switched on, and costs no wake.
- In the open encounter's summary, an animal that's still waiting for the camera gives the time of the last confirmation, but isn't counted until it's shot or missed.
- A summary's write begins at the first wake that finds the camera on and ready and the card not busy, and that leaves no animal waiting and no picture in hand. A hint doesn't put it off. An animal that's confirmed during the write waits for it.
- A summary switches the camera on, unless the trap is wary, and keeps it on until its fate, even if the trap is wary. One that finds a wary trap's camera off is held, with no fate and no timeout, until an animal starts the camera or the wariness ends. It never starts the charger or makes the camera linger.
- `picture_timeout` limits a summary's write, and separately its wait for the camera and the card. That wait starts again at each wake that finds the camera off, a picture in hand, or both of them ready. If it runs out, the fate is `card_stuck` if the card is busy, and otherwise `camera_stuck`. Either timeout cuts the power, even if an animal is waiting, and the summary isn't tried again.
- The trap holds one summary at a time. If an encounter ends at a wake that leaves an earlier summary without a fate, the new one is `skipped` at that wake, so its fate comes before the earlier one's.
- An animal is **large** if its first pulse's peak is at least `large_factor` (a whole number, four by default) times the confirm threshold in its evidence.
- After a large animal whose place is below `herd_limit` (20), shot or missed, the trap **expects a follower**, even if it's wary. That lasts through five seconds from the confirmation, or until it takes a hint or is quiet again. The limit also counts the animals since the signal was last calm for half a second, whatever their encounters.
- While it expects one, nothing is learned as background, and a reading is a hint with no calm before it if it's on the side of that animal's first pulse and reaches what made that animal large. It has to be later than that animal's shot or miss, by the driver's clock. The usual rules take it from there.
- A pulse that reaches the hint threshold but not the confirm one is background, and raises both thresholds at once. The background halves in about three minutes.
- Strong movement that goes on after a confirmation or a lone pulse is background too, after `max_gap` or five seconds, whichever is less. If it keeps to one side of zero, as a slow animal's second pulse does, it gets twice `max_gap`. That's put off while a follower is expected. So a file of small animals, or a herd past its limit, leaves the trap less sensitive for some minutes afterward.
- A hint that's given up on, such as a lone pulse, is a false alarm. It's never learned as background.
- The trap is **wary** from the fifth false alarm in a run, each within ten minutes of the last, until the first wake more than ten minutes after the last. An animal neither ends a run nor adds to it.
- While it's wary, a hint neither starts the camera or the charger nor keeps them on, which is the owner's exception to SPEC.md. Half a second of calm then ends a hint, as a false alarm.
- The comparator is **chattering** after 20 sleeps in a row that were on it, lasted under 50 ms and gave no hint. The driver does without it for a minute, reading the sensor every 50 ms when it's quiet, and then tries it again by the same rule. That's over at the first sleep on it that lasts 50 ms or more.
- The 10 ms sleeps with work in hand do without the comparator, so a hint can be 10 ms later then.
- The sensor is **off zero** once every reading for a minute has been on the same side of zero, and at least the lower bound from it. That's over at the first reading that isn't. It's only reported.
- After a strong pulse or the trap's own noise, the signal has to be calm for half a second before another animal counts, unless that's an expected follower or a large pulse after the motor. If it never calms, the trap listens again after ten seconds, so grass that beats the owner's upper bound does get photographed.
- After the filter has moved at dusk or dawn, and until the trap is quiet again, a reading on either side is a hint at once if it's large enough to make an animal large, unless a follower is expected. It counts as close behind an `unknown` animal. Any other movement then gets four times `max_gap` before it's background, if it crosses zero just once. None of that holds for the move at the start.
- Unless the trap is wary, a lone pulse waits `max_gap` for its pair. After half a second of calm, a strong pulse on the same side takes its place as a new hint, and it counts as a false alarm. So does one on the other side, once that has fallen or the wait is over, unless it has grown into the pair.
- After a pulse's rebound, a strong pulse on its own side takes the place of its peak with no calm needed, wary or not. That's the same hint, and no false alarm.
- A hint that takes another's place only has the rest of that one's twice `max_gap` with the camera. After that the camera waits for a confirmation, and half a second of calm ends the hint, unless its pulse lasted that long too and had no rebound.
- The second pulse has to be at least a third of the first, which rules out a glint of sun and its rebound.
- In air that's hotter than the coat, the pulses come in the other order, and the direction allows for that. Within two degrees of the coat, the direction is `unknown`. So it is if there was half a second of calm between the pulses.
- An animal is **close behind** the last confirmed one, whatever their encounters, unless the signal was calm for two seconds on end between that confirmation and its own hint. It then keeps its direction only if that's the one that was reported for the animal ahead, and is otherwise `unknown`. That changes nothing but directions.
- Those two seconds run from the first reading under the hint threshold to the next that isn't. The trap's own noise ends a calm like any other movement.
- The sensor is ignored while a confirmed animal waits for the camera.
- While the filter is set for the night, an animal is missed if the flash isn't charged in time. It isn't photographed without it.
- A hint lasts for at most twice `max_gap`, even if the signal is still rising. The camera goes off as soon as a hint comes to nothing, unless a summary needs it. It lingers only after a confirmed animal.
- Temperature and light are read every ten seconds. The filter moves at the start, and at dusk and dawn between animals. The flash is used whenever the filter is set for the night.
- Night ends only at the second light reading in a row above `dawn_lux`. One reading under `dusk_lux` begins it.
- An exposure or a write that outlasts `picture_timeout`, counted from the start of the wake that began it, has its power cut, and its picture is reported as lost. A write that fails isn't tried again.
- The account counts a write, of a picture or a summary, as the card's time until the wake that sees its end, which can be up to 10 ms late.
