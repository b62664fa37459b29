expect Bounds(40, 900) == Bounds { lowest: 40, highest: 900 }
expect Bounds(7, 7) succeeds
expect Bounds(0, 900) fails BadBounds { lowest: 0, highest: 900 }
expect Bounds(900, 40) fails BadBounds { .. }
expect Bounds(40, 32_768) fails BadBounds { .. }

expect "{BadBounds { lowest: 9, highest: 4 }}"
  == "the bounds have to be in order and from 1 to 32767, but are 9 and 4"
