# Notes

## Open questions about the spec
None.

## Rules that must always hold
"Rounded" means rounded to half precision.

1. Every cell with a value lies between the lowest and highest rounded readings. An aisle's cells lie between that aisle's own, and no reading from outside it ever changes them.
2. A cell that contains a probe shows exactly that probe's rounded reading. If the probe is dead, it shows a live probe's, and standard error says whose.
3. A blocked cell always holds the one no-value bit pattern, and no other cell does.
4. Aisles never change which cells are blocked, and `--racks` never changes the grid.
5. A grid file's header always matches the number of cells that follow.
6. No grid is made from a plan that stops in the middle of a line, has two probes with one name or in one cell, has no live probe, has an aisle with no live probe, or has two aisles that overlap or have one name. `--racks` is also refused for a plan with no aisles.
7. `fill` refuses a grid of more than 100,000,000 cells, before it takes the memory.
8. The alarm list has every cell whose saved value is above the rounded threshold, once each, and never a blocked one. If no probe reads above the threshold, no cell is listed.
9. The rack list has exactly the racks that have an inlet cell above the rounded threshold in the saved grid, once each, and never a blocked area. So a probe in an aisle that reads above the threshold, once both are rounded, lists every rack within its 0.1 m that the aisle touches, at any accepted cell size.
10. A rack is judged only from aisles that touch or overlap it. One that no aisle touches, or that has no inlet cell for another reason, never passes for cool: `--racks` names it as unchecked on standard error.
11. With `--racks`, standard error names each probe that's on an aisle's edge, corners included, but in no aisle. It also names each probe whose cell's center is on open floor in an aisle that the probe isn't in, and that aisle.
12. A comparison lists just the cells that warmed, once each, and never compares grids that differ in columns, rows or cell size.

## Other rules

### Reading a plan
- A line ends with LF, CR LF or a lone CR. A plan is refused as cut short if it's empty or its last line has no end, even if that line is only spaces or a comment, and whatever else is wrong with its lines.
- A plan that isn't UTF-8, even in a comment, counts as a file that can't be read. That includes one that's cut in the middle of a character.
- A name is one word. Two probes' names, or two aisles', match only if they're the same byte for byte, so `a` and `A` differ. Racks and blocked areas may repeat names, and may share one with a probe.
- A length with a fraction of a millimeter is refused and not rounded, and so is one over 2,147,483.647 m.
- Temperatures have no unit, so the readings and the threshold just have to share one. A reading beyond ±65,504 is refused. Any other is read as a double and then rounded, ties to even, so only about its first 16 digits count.
- A rack, an aisle or a probe past the floor's edge is refused, and so is a probe that has no open floor beside it, as in the middle of a rack. Racks may overlap, and an aisle may overlap racks and blocked areas.
- If a plan's aisles have several faults, a repeated name is reported first, then an overlap, and then the first aisle with no live probe. A plan with aisles and no probes at all is refused for its aisles. One whose probes are all dead is refused as that, whatever is wrong with its aisles.

### Cells and probes
- A cell's center that's exactly on a rack's face, a wall or an aisle's edge goes by what's on its side of higher X and Y.
- A probe on a line between cells, or on an aisle's edge, takes the side of higher X and Y, or the open side if a rack or a wall is there. So a probe on a rack's face is in the aisle that it faces. At a rack's corner, open floor on the side of higher Y is chosen first, even if that means lower X.
- A cell with a probe is in that probe's aisle, or in none if the probe is in none. Any other cell with a value is in the aisle that has its center.
- A dead probe's stand-in is the nearest in a straight line between their positions, and the first in the plan of equally near ones. One that's in no aisle looks everywhere. The dead probe then counts as any other, for its cell, the weighting and the rack list.

### Lists and warnings
- A threshold beyond ±65,504 is accepted, and isn't rounded. So -65,505 lists every cell that has a value.
- The lists of cells go a row at a time. All lists count columns and rows from 0, and always have a heading. Centers are rounded down to a millimeter, and temperatures to the nearest three decimals.
- Of a rack's equally hot inlet cells, its line gives the one in the lowest row, and then the lowest column. Equally hot racks keep the plan's order. Both go by the saved values, and 0 equals -0.
- One probe may count for several racks, and racks that share a name are listed separately. A name with a comma or a double quote goes in double quotes, with its own quotes doubled.
- On standard error, the dead probes come first, then the probes on an aisle's edge, then those that take an aisle's cell, and then the unchecked racks, each with its X and Y. Each kind is in the plan's order and before the list, and one probe may get a line of each of the first three. A refused plan gets none of them.
- Only the dead probes are named without `--racks`. They're named before the grid is saved, so even if saving fails.
- A comparison leaves out cells that only one grid blocks, and counts them on standard error.

### Grid files
- A grid file is little-endian. It has `RIH1`, then the columns, the rows and a cell's side in millimeters as 4 bytes each, and then an IEEE half float for each cell, a row at a time. A blocked cell is `0x7E00`, which is a NaN.
- An `--out` that leads to the plan, or to the file or pipe of standard output or standard error, is refused even if there's nothing to warn of, and nothing is written but the reason. The grid may share a device such as /dev/null with either stream. `--out` can't be a named pipe, or the shell's `>(…)`.
- `compare` opens a grid of up to 2^46 cells, if memory allows. If an allocation fails, the program says so and exits with 102.
