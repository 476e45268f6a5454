# Reviews

## 2027-01-07, at 61572cd

"The example" is examples/morning.plan. Each run of `fill` also had an `--out`.

### Bug

**A probe in no aisle can take a hot rack off the rack list.**

- Input: the example with the line `probe row-end 3.0 2.4 35` added, and `--cell 0.35 --threshold 24.2 --racks`.
- Right answer: A4, A3 and `B4,cold1,8,6,2.975,2.275,24.281`, as without that line. README.md says that "a probe that's in no aisle never affects the rack list, even if it's on a rack's edge".
- What it did: it listed just A4 and A3, and exited with 0. So a probe that reads 35 on B4's corner made B4 pass for cool, while standard error said of the probe that "the rack list doesn't use it". With the probe at `3.05 2.3`, B4 goes too, and standard error is empty.

The effect was small where I saw it: a rack's hottest inlet fell by 0.1 to 0.4 degrees. The program does follow README.md's rule that a cell is in no aisle if its probe is in none, so that rule and that promise can't both stand.

### For the owner to decide

These follow the written rules, but could hurt a user. The first three pass a hot rack as cool, with nothing about it on standard error.

1. **Should a probe just off a rack's face count for that rack?** Add `probe B2-inlet 1.5 2.35 35` to the example, which is in the aisle and 5 cm from B2. With `--cell 1 --threshold 27 --racks`, B2 is neither listed nor unchecked. Finer cells can do it too: with `--cell 0.25`, `probe A2-inlet 1.5 1.22 27.5` leaves A2 out, though at `1.5 1.2` it lists A2. Neither probe's cell is an inlet cell, since its center is under the rack.
2. **Should a probe on a rack's face be named if it's in no aisle?** In the example, make the aisle 1.19 deep in place of 1.2, and have B4-inlet read 35. With `--cell 0.3 --threshold 27 --racks`, B4 is neither listed nor unchecked, and the probe isn't named, as it's 1 cm from the aisle's edge.
3. **Is a plan that's cut between two lines still an acceptable risk?** You accepted it before there was a rack list. Cut before A4-inlet, the example gives an empty rack list at a threshold of 27, and exits with 0.
4. **Should the lists mark a borrowed reading?** With A4-inlet dead, the example's rack list at 27 goes from A4 and A3 to empty. When the probe comes back, `compare --rise 2` lists 18 cells and gives no warning. Only `fill`'s standard error tells, and if that can't be written (`2>/dev/full`), the exit code is still 0.
5. **The two open questions in NOTES.md are departures from the ticket.** A dead probe in an aisle took 20 from a probe 3 m away, though one outside the aisle read 30 at 1 m. And an aisle whose only probe is dead still leaves the whole hall with no map, even if another aisle is hot.

The other gaps that you accepted are as README.md says: 27.21 isn't listed at 27.2, two different halls of one shape are compared, and one flipped bit in a grid showed as a rise of 8 degrees.

### What else was tried, with no bug found

- 12,000 random plans (6,239 accepted) against a separate model of the written rules. They had dead probes, ties, probes on edges and corners, touching aisles, mixed line ends, and cells that don't line up with the racks. Every grid, list, warning and exit code agreed, and so did 1,513 comparisons. The 24 given cases pass.
- Odd text: `nan`, `inf`, `27,5`, exponents, a byte-order mark, a probe named `dead`, names with commas, quotes, control characters or 20,000 letters, and a plan given twice over.
- Files: `--out` as a link to the plan, as standard output, as a pipe and on a full device; a plan and grids from pipes; grids cut short or doubled; 40 runs saving to one file at once; and a slow reader of standard error.
- Size: the largest floor, and 100,000,000 cells as one row, one column, and a hall of 6,560 racks. That hall took 3.6 s with 560 probes, and 37 s with one on every rack, about 30% of them dead.
