# Notes

## Open questions about the spec
- **Which rule wins when a probe's cell is partly under a rack?** Probes hang on rack faces, so this is the usual case, and the cell can't hold both a reading and no value. A cell that contains a probe never counts as blocked. A probe that touches no open floor, as in the middle of a rack, is refused.
- **Should a row of racks shield one aisle from the probes in the next?** It doesn't. Every probe counts for every cell, by the straight line between them.
- **Is a cell judged against the threshold before or after rounding?** After, so that the list always agrees with the grid file. At room temperature that can move a value by 0.008 degrees: a reading of 27.005 isn't above 27, and one of 27.2 is above 27.2.

## Rules that must always hold
1. No cell is colder than the coldest probe or hotter than the hottest, once those are rounded to half precision.
2. A cell that contains a probe shows exactly that probe's reading, rounded to half precision.
3. A plan that puts two probes in one cell is refused.
4. A blocked cell always holds the one no-value bit pattern, and no other cell does.
5. The alarm list has every cell that's above the threshold, and never a blocked one.
6. A grid file's header always matches the number of cells that follow.
7. A comparison lists just the cells that warmed, and never compares different places.
