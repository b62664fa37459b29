# Notes

## Rules that always hold
1. No picture is taken until a pair of pulses has confirmed an animal, and the camera is ready.
2. The trap's own flash or filter motor never causes a picture.
3. The flash never charges while a picture or a summary is being written.
4. The thresholds never leave the bounds that I set.
5. A confirmed animal is photographed as soon as that's possible, or I'm told why it wasn't. I don't get a picture of where it used to be.
6. The processor sleeps almost all the time, and nothing that's broken keeps the camera or the charger on. No comparator, however faulty, keeps it awake.
7. While the trap is wary, the camera is never switched on without a confirmed animal. Rule 5 still holds.
8. Each trouble's reports take turns, begun and then ended, and always agree with what the driver says holds now.
9. Every shot and miss belongs to exactly one encounter. Each encounter that ends is reported once, in order, and its summary agrees exactly with the shots, misses and pictures' fates that were reported for it.
10. A summary on the card is exactly the one that was reported. None is written twice, and they're written in order.
11. No summary is dropped without its fate being reported, and that fate is true.
12. An animal that's close behind another is never reported as going the opposite way to it.

## Other rules
These go beyond SPEC.md and README.md, and use README.md's terms.

### Hints and confirmations
- The second pulse has to be at least a third of the first, which rules out a glint of sun and its rebound.
- A hint waits `max_gap` from its peak for its pair, and lasts for at most twice `max_gap`, even if the signal is still rising. One that's given up on is a **false alarm**, and is never learned as background.
- A strong pulse can take a lone one's place. On the same side, after a rebound, it's just the new peak of the same hint, wary or not. After half a second of calm it's a new hint, and the old one is a false alarm. That's at once on the same side. On the other side it's once the new pulse has fallen or the old one's wait is over, unless it has grown into the pair.
- Hints that take each other's place share twice `max_gap` of the camera. After that the camera waits for a confirmation, and half a second of calm ends the hint, unless its pulse lasted that long too and had no rebound.
- A wary trap's hint neither starts the camera or the charger nor keeps them on, which is the owner's exception to SPEC.md. Half a second of calm always ends it.
- The camera goes off as soon as a hint comes to nothing, unless a summary needs it. It lingers only after a confirmed animal.
- The sensor is ignored while a confirmed animal waits for the camera. After an animal, a strong pulse or the trap's own noise, the signal has to be calm for half a second before another hint counts, except as under Herds. If it never calms, the trap listens again at the first dip after ten seconds, so grass that beats the owner's upper bound does get photographed.

### The background
- A pulse that reaches the hint threshold but not the confirm one is background, and raises both thresholds at once. The background halves in about three minutes.
- Strong movement that goes on while the trap waits for calm is background too, after `max_gap` or five seconds, whichever is less. If it keeps to one side of zero, as a slow animal's second pulse does, it gets twice `max_gap`. After the filter's move at dusk or dawn, it gets four times `max_gap` if it crosses zero just once.

### Herds
- A pulse is **large** if it's at least `large_factor` (four) times the confirm threshold. An animal is large if its first peak is, by the threshold in its evidence.
- After a large animal, shot or missed, the trap **expects a follower**, even if it's wary. That's only if the animal's place is below `herd_limit`, and so is the count of animals since the signal was last calm for half a second, whatever their encounters. It lasts through five seconds from the confirmation, or until the trap takes a hint or stops waiting for calm. Nothing is learned as background meanwhile.
- While a follower is expected, a reading is a hint with no calm before it if it's on the side of the leader's first pulse, and is large by the leader's threshold. It has to be later than the leader's shot or miss, by the driver's clock.
- After the filter's move at dusk or dawn, and until the trap stops waiting for calm, a large reading on either side is a hint at once, unless a follower is expected. It counts as close behind an `unknown` animal. The filter's move at the start doesn't count.

### Directions
- In air that's hotter than the coat, the pulses come in the other order, and the direction allows for that. Within two degrees of the coat, the direction is `unknown`. So it is if there was half a second of calm between the pulses.
- The two seconds of calm that keep an animal from being close behind the last have to come between that one's confirmation and its own hint, whatever their encounters. They run from the first reading under the hint threshold to the next that isn't, and the trap's own noise ends them like any other movement.

### Encounters
- Only a confirmation begins or prolongs an encounter. It ends at the first wake that's more than `encounter_gap` (which may be zero) after its last confirmation, and that begins with no animal waiting and no picture in hand. A confirmation at that very wake begins the next. An open encounter keeps nothing switched on, and costs no wake.
- In the open encounter's summary, an animal that's still waiting for the camera gives the time of the last confirmation, but isn't counted until it's shot or missed.

### The card
- A summary's write begins at the first wake that finds the camera on and ready and the card not busy, and that leaves no animal waiting and no picture in hand. A hint doesn't put it off. An animal that's confirmed during the write waits for it.
- A summary keeps the camera on until its fate, even if the trap is wary. One that finds a wary trap's camera off has no timeout while it's held.
- `picture_timeout` limits each exposure and each write, from the start of the wake that began it. It separately limits a summary's wait, which starts again at each wake that finds the camera off, a picture in hand, or the camera and the card both ready. Any timeout cuts the power, even if an animal is waiting.
- A summary is `skipped` at the wake that ends its encounter, if that wake leaves an earlier one without a fate. So its fate comes before the earlier one's.
- The account counts a write as the card's time until the wake that sees its end, which can be up to 10 ms late.

### Light and the filter
- Temperature and light are read every ten seconds, but never during an exposure with the flash. One reading under `dusk_lux` begins the night, and only the second in a row above `dawn_lux` ends it.
- The filter moves at the start, and at dusk and dawn between animals. The motor gets all of `filter_travel`, from the end of the wake that started it.
- While the filter is set for the night, every picture has the flash. An animal is missed if that isn't charged in time.

### Sleep and troubles
- The processor sleeps for 10 ms while there's work in hand, for a second when there's nothing to do, and otherwise for 50 ms. The 10 ms sleeps do without the comparator, so a hint can be 10 ms later then.
- The trap is **wary** from the fifth false alarm in a run, each within ten minutes of the last, until the first wake more than ten minutes after the last. An animal neither ends a run nor adds to it.
- The comparator is **chattering** after 20 sleeps in a row that were on it, lasted under 50 ms and gave no hint. After its minute's rest it's tried again by the same rule. That's over at the first sleep on it that lasts 50 ms or more.
- The sensor is **off zero** once every reading for a minute has been on the same side of zero, and at least the lower bound from it. That's over at the first reading that isn't.
