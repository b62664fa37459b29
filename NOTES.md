# Notes

## Open questions
SPEC.md names no hardware. The driver assumes one signed reading (the left element minus the right), a comparator that can wake the processor, and a card that shares the camera's power. Its default times and levels suit the simulated board, and need measuring on a real one.

## Rules that always hold
1. No picture is taken until a pair of pulses has confirmed an animal, and the camera is ready.
2. The trap's own flash or filter motor never causes a picture.
3. The flash never charges while a picture is being written.
4. The thresholds never leave the bounds that I set.
5. A confirmed animal is photographed as soon as that's possible, or I'm told why it wasn't. I don't get a picture of where it used to be.
6. The processor sleeps almost all the time, and nothing that's broken keeps the camera or the charger on.
