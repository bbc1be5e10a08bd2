# Notes

## Rules that must always hold
1. A descent never climbs, and never loops, even across flat ground.
2. A descent takes the steepest way down, and never stops while it could still get lower without
   climbing.
3. A cell is in the uphill area of a spot, or of a list of spots in any order, exactly when its
   descent passes through at least one of them.
4. The cell count that's reported for a spot, or for several, is the number of cells in the area.
5. An outline goes around every cell of its area, and no others.
6. Two descents meet at the first cell that they share, and if they share none, I'm told so.
7. The index stays at a few bits a cell, and a check needs only short descents, whatever the ground.
   Its cells are counted with each side of the map rounded up to a multiple of 32, so a very narrow
   map may take more for each of its own.
8. A separate program that adds the package as README.md says can build, and can make every call
   that README.md lists.
9. README.md's examples run as shown, and print what they say.
10. Filling never lowers a measured cell, and never raises one by more than the depth.
11. On filled ground, a descent only ends on level ground that holds a bottom, a border cell or an
    outside gap.
12. A bottom still traps what falls in: on filled ground, its own descent gets no lower.
13. Level ground with no way down, which is a *closed flat*, leads to the first of its cells on the
    map's edge, in reading order. If it has none there, it leads to its first cell. That goes for
    outside gaps too.

## Other rules
- Of equally steep ways down, a cell takes the first of north, east, south, west, northeast,
  southeast, southwest and northwest.
- A descent crosses flat ground in the fewest steps to a cell that has a way down, or to the flat's
  end if there's none. A diagonal counts as one step, and ties go in the same order.
- Cells that only share a corner are inside one ring of an outline, so rings may touch at a corner.
- An outline's rings are in reading order, by the west end of each one's northernmost side. So
  `outer` is around the part with the area's first cell.
- Counting several spots stays quick however large their area is. 10,000 spots on a survey of 15,000
  by 15,000 cells take well under a second. A longer list isn't refused.

### Filling
It takes a grid, a depth in the elevations' unit, and optionally a marker.
- A *gap* is a cell that holds the marker, and every other cell is *measured*.
- A gap is *outside* if it's on the map's edge, or joined to one there through other gaps. Neighbors
  are always all eight.
- The *border* is the measured cells on the map's edge or beside an outside gap.
- A *way* goes from neighbor to neighbor, and crosses gaps freely. Its *level* is the elevation of
  its highest measured cell, counting both ends.
- A *bottom* is a measured cell, not on the border, from which no way whose level is at most its own
  elevation plus the depth reaches the border, a lower measured cell, or an equally low one that's
  earlier in reading order. That's judged on the elevations as given.
- Border cells and bottoms keep their elevations, and outside gaps become -2147483648. Every other
  cell gets the lowest level of any way from it to a border cell or a bottom.
- A noisy survey of 15,000 by 15,000 cells fills in about a minute or less, and no ground or depth
  makes that far slower.
