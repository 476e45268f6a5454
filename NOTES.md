# Notes

## Open questions about the spec
None.

## Rules that must always hold
1. No cell is colder than the coldest probe or hotter than the hottest, once those are rounded to half precision.
2. A cell that contains a probe shows exactly that probe's reading, rounded to half precision.
3. A plan that puts two probes in one cell is refused.
4. A blocked cell always holds the one no-value bit pattern, and no other cell does.
5. The alarm list has every cell whose saved value is above the rounded threshold, once each, and never a blocked one. If no probe reads above the threshold, no cell is listed.
6. A grid file's header always matches the number of cells that follow.
7. A comparison lists just the cells that warmed, once each, and never compares grids that differ in columns, rows or cell size.
8. No grid is made from a plan that stops in the middle of a line, or that has two probes with one name.
9. `fill` refuses a grid of more than 100,000,000 cells, before it takes the memory.
10. An aisle's cells lie between that aisle's own lowest and highest rounded readings, and no reading from outside it ever changes them.
11. Aisles never change which cells are blocked, and `--racks` never changes the grid.
12. No grid is made from a plan in which an aisle has no live probe, or two aisles overlap or have one name.
13. The rack list has exactly the racks that have an inlet cell above the rounded threshold in the saved grid, once each, and never a blocked area.
14. A rack with no inlet cell never passes for cool: standard error names it as unchecked. `--racks` is refused for a plan with no aisles.
15. Without `--racks`, a plan with no aisles gives the same grid and list as it did before there were aisles, byte for byte, unless `--out` is refused.
16. A dead probe's cell holds a live probe's rounded reading, and standard error says whose. No grid is made from a plan whose probes are all dead.
17. A plan with no dead probe gives the same grid, list of cells and exit code as it did before probes could be dead, unless `--out` is refused.
18. With `--racks`, standard error names each probe that's on an aisle's edge, corners included, but in no aisle.
19. A probe in an aisle that reads above the threshold, once both are rounded, lists every rack within its 0.1 m that the aisle touches, at any accepted cell size.
20. A rack is judged only from aisles that touch or overlap it, and with `--racks`, one that no aisle touches is always named as unchecked.
21. With `--racks`, standard error names each probe whose cell's center is on open floor in an aisle that the probe isn't in, and that aisle.

## Other rules
- A probe on a line between cells is in the cell with the higher column or row, unless a rack or a wall is on that side. Then it's in the cell on the open side. At a rack's corner, open floor on the side of the higher rows is chosen first, even if that means the lower column.
- A probe on an aisle's edge takes its side in the same way.
- A rack, an aisle or a probe past the floor's edge is refused, and so is a probe that touches no open floor, as in the middle of a rack, and a plan with no probes. Racks may overlap.
- If a plan's aisles have several faults, a repeated name is reported first, then an overlap, and then the first aisle with no live probe. A plan with aisles and no probes at all is refused for its first aisle. One whose probes are all dead is refused as that, whatever is wrong with its aisles.
- An empty plan counts as cut short. A plan that's cut short is refused as that, whatever else is wrong with its lines.
- A plan that isn't UTF-8, even in a comment, counts as a file that can't be read. That includes one that's cut in the middle of a character.
- A name is one word. Two probes' names, or two aisles', match only if they're the same byte for byte, so `a` and `A` differ. Racks and blocked areas may repeat names, and may share one with a probe.
- Temperatures have no unit, so the readings and the threshold just have to share one. A reading beyond ±65,504, the range of a half float, is refused.
- A reading is read as a double and then rounded to half precision, ties to even. So only about its first 16 digits count.
- A threshold beyond ±65,504 is accepted, and isn't rounded. So -65,505 lists every cell that has a value. `--rise` is never rounded.
- A length with a fraction of a millimeter is refused and not rounded, and so is one over 2,147,483.647 m.
- Blocked cells count toward `fill`'s limit. `compare` opens a grid of up to 2^46 cells, if memory allows. If an allocation fails, the program says so and exits with 102.
- A refused plan leaves the old grid file as it was.
- `--out` can't lead to the plan itself, or to the file or pipe that the list or standard error goes to, even without `--racks` or anything to warn of. Each is refused with exit code 1, and nothing is written but the reason. The grid may share a device such as /dev/null with either stream.
- `--out` can't be a named pipe, or the shell's `>(…)`.
- The lists of cells go a row at a time. All lists count columns and rows from 0, and always have a heading. Centers are rounded down to a millimeter, and temperatures to the nearest three decimals.
- Racks and inlet cells are equally hot if their saved values are equal, and 0 equals -0.
- On standard error, the dead probes come first, then the probes on an aisle's edge, then those that take an aisle's cell, and then the unchecked racks. Each kind is in the plan's order, and one probe may get a line of each of the first three. A refused plan gets none of them.
- Dead probes are named before the grid is saved, so they're named even if saving fails.
- Each unchecked rack gets its own line on standard error, in the plan's order and before the list. The line gives the rack's X and Y too, since names may repeat.
- A comparison leaves out cells that only one grid blocks, and counts them on standard error.
- A grid file is refused if a cell holds an infinity, or a NaN other than the no-value pattern.
