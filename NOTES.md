# Notes

## Open questions
SPEC.md leaves these open. Each has the answer that the package gives today.

- **Does "a few bits a cell" have to hold on a very narrow map?** It doesn't today, so rule 7's size
  is only met on maps that fill most of their tiles. The index is padded to whole tiles of 32 by 32,
  and takes 262 bits a cell on a map 1 cell wide or high, and 16 on one of 33. Meeting the rule there
  would take a second layout for narrow maps.
- **Should a descent spill out of a hollow?** It doesn't, since it would have to climb. Even a pit
  of one cell ends it, so a noisy survey gives small uphill areas unless its pits are filled first.
- **Where does a descent end on level ground that has no way down?** All of that ground leads to its
  first cell in reading order, so two descents into one hollow always meet. The other choice is to
  stop each where it arrives.
- **Can a descent leave the map?** No, since nothing is known about the ground there. A cell on the
  edge goes to its steepest neighbor on the map.
- **What about gaps in a survey, and cells that aren't square?** Neither is supported. Every number
  is taken as an elevation, including a marker such as -9999.

## Rules that must always hold
1. A descent never climbs, and never loops, even across flat ground.
2. A descent takes the steepest way down, and never stops while it could still get lower without
   climbing.
3. A cell is in a spot's uphill area exactly when its descent passes through that spot.
4. The cell count that's reported for a spot is the number of cells in its area.
5. An outline goes around every cell of its area, and no others.
6. Two descents meet at the first cell that they share, and if they share none, I'm told so.
7. The index stays at a few bits a cell, and a check needs only short descents, whatever the ground.

## Other rules
- Of equally steep ways down, a cell takes the first of north, east, south, west, northeast,
  southeast, southwest and northwest.
- A descent crosses flat ground in the fewest steps to a cell that has a way down, or to the flat's
  end if there's none. A diagonal counts as one step, and ties go in the same order.
- Cells that only share a corner are inside one ring of an outline, so rings may touch at a corner.
