# Reviews

## 2027-01-07, at 61572cd

"The example" is examples/morning.plan. Each run of `fill` also had an `--out`.

### Bug

**A probe in no aisle can take a hot rack off the rack list.**

- Input: the example with the line `probe row-end 3.0 2.4 35` added, and `--cell 0.35 --threshold 24.2 --racks`.
- Right answer: A4, A3 and `B4,cold1,8,6,2.975,2.275,24.281`, as without that line. README.md says that "a probe that's in no aisle never affects the rack list, even if it's on a rack's edge".
- What it did: it listed just A4 and A3, and exited with 0. So a probe that reads 35 on B4's corner made B4 pass for cool, while standard error said of the probe that "the rack list doesn't use it". With the probe at `3.05 2.3`, B4 goes too, and standard error is empty.

The effect was small where I saw it: a rack's hottest inlet fell by 0.1 to 0.4 degrees. The program does follow README.md's rule that a cell is in no aisle if its probe is in none, so that rule and that promise can't both stand.

### For the owner to decide

These follow the written rules, but could hurt a user. The first three pass a hot rack as cool, with nothing about it on standard error.

1. **Should a probe just off a rack's face count for that rack?** Add `probe B2-inlet 1.5 2.35 35` to the example, which is in the aisle and 5 cm from B2. With `--cell 1 --threshold 27 --racks`, B2 is neither listed nor unchecked. Finer cells can do it too: with `--cell 0.25`, `probe A2-inlet 1.5 1.22 27.5` leaves A2 out, though at `1.5 1.2` it lists A2. Neither probe's cell is an inlet cell, since its center is under the rack.
2. **Should a probe on a rack's face be named if it's in no aisle?** In the example, make the aisle 1.19 deep in place of 1.2, and have B4-inlet read 35. With `--cell 0.3 --threshold 27 --racks`, B4 is neither listed nor unchecked, and the probe isn't named, as it's 1 cm from the aisle's edge.
3. **Is a plan that's cut between two lines still an acceptable risk?** You accepted it before there was a rack list. Cut before A4-inlet, the example gives an empty rack list at a threshold of 27, and exits with 0.
4. **Should the lists mark a borrowed reading?** With A4-inlet dead, the example's rack list at 27 goes from A4 and A3 to empty. When the probe comes back, `compare --rise 2` lists 18 cells and gives no warning. Only `fill`'s standard error tells, and if that can't be written (`2>/dev/full`), the exit code is still 0.
5. **The two open questions in NOTES.md are departures from the ticket.** A dead probe in an aisle took 20 from a probe 3 m away, though one outside the aisle read 30 at 1 m. And an aisle whose only probe is dead still leaves the whole hall with no map, even if another aisle is hot.

The other gaps that you accepted are as README.md says: 27.21 isn't listed at 27.2, two different halls of one shape are compared, and one flipped bit in a grid showed as a rise of 8 degrees.

### What else was tried, with no bug found

- 12,000 random plans (6,239 accepted) against a separate model of the written rules. They had dead probes, ties, probes on edges and corners, touching aisles, mixed line ends, and cells that don't line up with the racks. Every grid, list, warning and exit code agreed, and so did 1,513 comparisons. The 24 given cases pass.
- Odd text: `nan`, `inf`, `27,5`, exponents, a byte-order mark, a probe named `dead`, names with commas, quotes, control characters or 20,000 letters, and a plan given twice over.
- Files: `--out` as a link to the plan, as standard output, as a pipe and on a full device; a plan and grids from pipes; grids cut short or doubled; 40 runs saving to one file at once; and a slow reader of standard error.
- Size: the largest floor, and 100,000,000 cells as one row, one column, and a hall of 6,560 racks. That hall took 3.6 s with 560 probes, and 37 s with one on every rack, about 30% of them dead.

## 2027-01-07, a second look, at 537cc47

The code is the same as above, so that review's bug is still there. Its effect can be larger than was seen then: add `probe e 0.55 1.8 35` to the example, and with `--cell 0.55`, B1's hottest inlet falls from 21.406 to 20.797.

### Bugs

**1. A rack that's walled off from every aisle can pass for cool, on the readings from the wall's other side.**

- Input: the example with `floor 4.8 3.6` and the lines below, and `--cell 0.3 --threshold 27 --racks`. A 10 cm wall runs across the whole hall at the aisle's end, and C1 stands behind it, facing away.

      blocked wall 3.0 0 0.1 3.6
      rack C1 3.1 1.5 1.2 0.6
      probe C1-inlet 4.3 1.8 35

- Right answer: standard error names C1 as unchecked, as it does with `--cell 0.1`. README.md says that a rack has no inlet cell "if it faces no aisle", and the ticket for aisles adds that it "mustn't pass for cool".
- What it did: it listed just A4, left standard error empty, and exited with 0, though C1's own probe reads 35. At a threshold of 0, it gives C1 as `C1,cold1,9,5,2.850,1.650,26.766`, a cell beyond the wall. Cells of 0.25 and 0.5 hide C1 too. It also goes the other way: with that probe at 20 and `--cell 0.6`, C1 is listed at 28.406, which is A4's reading.

The program does follow README.md's first test for an inlet cell, so that test and the promise can't both stand for such a rack.

**2. The grid and the warnings can go to one file, and one spoils the other.** This is minor, as it takes an unlikely command line.

- Input: the example with B4-inlet dead, `--cell 0.3 --threshold 27 --racks`, and either `--out e.grid 2>e.grid` or `--out /dev/stderr 2>e.grid`.
- Right answer: a whole grid and the dead probe's line (rules 6 and 16 in NOTES.md), or a refusal, as when the grid and the list share a file.
- What it did: both exited with 0. The first lost the dead probe's line. The second left 371 bytes in place of 304, of which `compare` says "it isn't a grid file".

### For the owner to decide

1. **Should a reading that no hall could have be refused, or named?** Some sensors report a number such as -127 when they fail. Add `probe B2-inlet 1.5 2.4 -127` to the example, and with `--cell 0.3 --threshold 24 --racks`, A3 (26.813) and B3 leave the list with no warning. NOTES.md allows any reading within ±65,504.
2. **Should README.md warn that a rise equal to `--rise` may be listed?** You left `--rise` unrounded. Of the 171 readings from 18.0 to 35.0 in tenths, 47 are listed when they rise by just 0.3 at `--rise 0.3`, and 4 when they rise by just 2 at `--rise 2`, such as 30.3 to 32.3.
3. **Should `--out` replace a file that isn't a grid?** It protects only the plan that's named. Another plan is replaced without a word, and so is the plan itself in `cat a.plan | heatmap fill /dev/stdin --out a.plan …`.

### What else was tried, with no bug found

- The command line: odd numbers for `--cell`, `--threshold` and `--rise`, options that are repeated, empty or misspelled, and `-` for a file. README.md's examples print what it shows.
- Earlier versions: on 2,500 random plans, the grid, list and exit code matched the build from before dead probes. The 1,250 with no aisles also matched two builds from before aisles. One core gave the same bytes as four.
- Accuracy: sampled cells against exact sums, with 3,840 probes in Celsius, Fahrenheit and kelvins, on the longest floor each way, and in 1 mm cells. None was off by more than 0.52 of a half float's step.
- Interruptions: 120 runs stopped by four kinds of signal each left the old grid or the new, and none exited with 0. `compare` saw only whole grids while one was being replaced.
- Outputs: a list that's closed, full, over the file size limit, non-blocking or unread for 70 s; and `--out` as a hard link, a dangling or looping link, a folder, or a name that isn't UTF-8.
- Size: `compare` on two grids of 1,100,000,000 cells, over 2 GiB each, took 8 s and found the one cell that had warmed.
