# Notes

## Open questions
None.

## Rules that must always hold
1. A descent never climbs, and never loops, even across flat ground.
2. A descent takes the steepest way down, and never stops while it could still get lower without
   climbing.
3. A cell is in a spot's uphill area exactly when its descent passes through that spot.
4. The cell count that's reported for a spot is the number of cells in its area.
5. An outline goes around every cell of its area, and no others.
6. Two descents meet at the first cell that they share, and if they share none, I'm told so.
7. The index stays at a few bits a cell, and a check needs only short descents, whatever the ground.
   Its cells are counted with each side of the map rounded up to a multiple of 32, so a very narrow
   map may take more for each of its own.
8. A separate program that adds the package as README.md says can build, and can make every call
   that README.md lists.
9. README.md's example runs as shown, and prints what it says.

## Other rules
- A descent ends in any hollow, however small, so a noisy survey gives small uphill areas unless its
  pits are filled first.
- Level ground with no way down leads to its first cell in reading order.
- A descent never leaves the map. A cell on the edge only drains to a neighbor that's on it.
- Cells are square, and every number is an elevation, including a marker such as -9999.
- Of equally steep ways down, a cell takes the first of north, east, south, west, northeast,
  southeast, southwest and northwest.
- A descent crosses flat ground in the fewest steps to a cell that has a way down, or to the flat's
  end if there's none. A diagonal counts as one step, and ties go in the same order.
- Cells that only share a corner are inside one ring of an outline, so rings may touch at a corner.
