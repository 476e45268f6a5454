# Rack inlet heatmap

`heatmap` tells a data center's technicians which racks to walk to. A cold aisle has only a few temperature probes, and hot spots sit between them. The program reads a floor plan with the latest readings, estimates the temperature in every cell of a grid, and lists the racks whose inlets are too hot.

## Finding the racks to walk to

[examples/morning.plan](examples/morning.plan) is a hall with one cold aisle, eight racks and four probes. These commands build the program, map that hall in 0.3 m cells, and list the racks above 24 degrees:

    stet build -o tmp/heatmap
    tmp/heatmap fill examples/morning.plan --cell 0.3 --threshold 24 --out tmp/morning.grid --racks

The grid is saved to `--out`, and the list is printed with the hottest rack first. Each line gives a rack's hottest inlet cell, whose center is at `x` and `y` in meters.

    rack,aisle,column,row,x,y,temperature
    A4,cold1,9,4,2.850,1.350,28.406
    A3,cold1,7,4,2.250,1.350,26.813
    B3,cold1,7,7,2.250,2.250,24.203
    B4,cold1,8,7,2.550,2.250,24.188

**Read standard error too,** since the list doesn't show what it may have missed. Standard error names these four things:

- A dead probe has borrowed a neighbor's reading.
- A probe is on an aisle's edge but in no aisle, as can happen at the end of a row. The list doesn't use it until you move it into the aisle.
- A probe takes a cell from an aisle that it isn't in. Try a smaller cell.
- A rack is unchecked, because no aisle touches it or the cells are too coarse. It isn't known to be cool.

The exit code is 0 whatever is listed or warned of. It's 1 if a plan, a grid or `--out` is refused, and 2 for any other wrong command line or a file that can't be read or written.

## Writing a floor plan

A plan is UTF-8 text in which every line has a line end, even the last, and `#` begins a comment. Lengths are in meters from one corner of the floor, with up to three decimals. An area's X and Y are its corner nearest to that one.

    floor WIDTH DEPTH               # once, before the others
    rack NAME X Y WIDTH DEPTH
    blocked NAME X Y WIDTH DEPTH    # a pillar, a cooler or the like
    aisle NAME X Y WIDTH DEPTH      # a cold aisle; --racks needs at least one
    probe NAME X Y READING          # in the aisle, or on a rack's face
    probe NAME X Y dead             # one that has stopped reporting

Draw each aisle right up to its racks, since one that stops a millimeter short doesn't count for them. End it at a wall, or a rack behind the wall is judged from the wrong side. Aisles may touch but not overlap, and each needs a live probe. Give each probe its own name and its own cell, and hang it within 0.1 m of its rack.

A dead probe takes the reading of the nearest live one, and one in an aisle looks only in that aisle. If all of an aisle's probes are dead, comment out that `aisle` line to get a map meanwhile. Racks that no other aisle touches are then unchecked.

## How a rack is judged

A cell with a probe holds that probe's reading. Any other is blocked if its center is under a rack or a blocked area, or off the floor. The rest hold a mean of readings, each weighted by one over the square of its distance from the cell's center. In an aisle only that aisle's probes count, and elsewhere every probe does, even through racks.

A rack is judged only from the aisles that touch or overlap it, and a corner is enough. Its inlet cells are the cells of those aisles, on any side of it, that meet either test:

1. The cell's center is on open floor, and the cell shares a side with one whose center is under the rack.
2. The cell's probe is at most 0.1 m from the rack in X, and at most 0.1 m in Y.

The rack is listed if its hottest inlet cell is above the threshold. Both are rounded to half precision, so a reading that equals the threshold raises no alarm. [NOTES.md](NOTES.md) has the finer rules, such as ties and the grid file's format.

## Its other jobs

Without `--racks`, `fill` saves the same grid and lists the cells above the threshold. `compare` lists the cells that warmed between two grids by more than `--rise`, which is 0 if you leave it out:

    sed 's/24.1$/26.5/' examples/morning.plan > tmp/noon.plan
    tmp/heatmap fill tmp/noon.plan --cell 0.3 --threshold 27 --out tmp/noon.grid > tmp/noon.csv
    tmp/heatmap compare tmp/morning.grid tmp/noon.grid --rise 2

That prints these lines:

    column,row,x,y,before,after,rise
    8,7,2.550,2.250,24.188,26.422,2.234
    9,7,2.850,2.250,24.094,26.500,2.406
    10,8,3.150,2.550,24.313,26.328,2.016

## Limits

The rack list can miss a hot rack in these ways:

- Any reading within range (±65,504) is believed. A failed sensor's -127 can take hot racks off the list, so write `dead` instead.
- A dead probe's rack may be hotter than its stand-in says. Only standard error shows that a reading was borrowed, so `compare` can also show a rise that's just a probe dying or coming back.
- One cool probe within 0.1 m, even in front of the next rack, makes a rack count as checked. With coarse cells, that may be all that it's judged by.
- A probe more than 0.1 m from a rack is only sure to count in the weighting. The rack may go unlisted though that probe reads too hot, with no warning.
- A probe in no aisle never lists a rack, even from that rack's edge. It's only named if it's on an aisle's edge, or takes an aisle's cell.
- A probe that takes a cell from an aisle that it isn't in can take a hot rack off the list, and only standard error warns of it.
- A reading that's barely above the threshold may round to the same value. At a threshold of 27.2, 27.22 is listed and 27.21 isn't. Half floats are 0.016 apart from 16 to 32, 0.031 up to 64, and 0.063 up to 128.
- A plan that's cut exactly between two lines looks whole. A script can avoid that by writing it under another name, and then renaming it.

The grids have limits too:

- `--out` can replace a file that isn't a grid, even another plan.
- `--rise` isn't rounded but the saved values are, so 30.3 to 32.3 is listed at `--rise 2`.
- A grid file doesn't say which floor it's of, so two halls with the same columns, rows and cell size will be compared. It has no checksum either, so damage that turns one temperature into another goes unnoticed.
- The sums are in single precision, so a mean that's almost halfway between two half floats may round either way. The error grows with the number of probes. With 83,500, a cell was 0.014 degrees off, where rounding alone gives at most 0.008.
- `fill` refuses a grid of more than 100,000,000 cells, blocked ones included. `compare` opens larger ones.

Time grows with the number of open cells times the number of probes. On four cores, the largest grid with 480 probes takes about 3 s and 0.4 GiB. Listing or comparing all of its cells takes up to 5 s and 0.8 GiB. Very crowded plans take longer: 40,000 each of aisles, racks and probes take about 30 s, and 45,000 dead probes among 90,000 take about 25 s.

## What's proved

The compiler proves these for every plan, once its lines have been read as numbers. Readings and thresholds are rounded to half precision, and the rules that compare the two are proved for thresholds within ±65,504.

- **The rack list** has exactly the racks with an inlet cell above the threshold, once each, hottest first, with the hottest inlet cell and its aisle. The unchecked racks are exactly those with no inlet cell. No rack is judged from an aisle that doesn't touch it.
- **A hot probe** in an aisle lists every rack within its 0.1 m that the aisle touches, at any accepted cell size. No rack is listed unless a probe in its aisle is above the threshold, and no cell is unless some probe is.
- **The two warnings about misplaced probes** choose exactly the probes that they describe, and no aisle loses a cell without a warning.
- **A probe's cell** has the probe inside it or on its edge, and holds exactly its reading. A dead probe takes the reading of the nearest live one that may stand in, and its cell holds that.
- **Every cell with a value** lies between the lowest and highest readings, and an aisle's cells lie between that aisle's own, because the code limits each mean to that range. No outside reading changes an aisle's cells, though an outside probe can take a cell away from it. Exactly the blocked cells hold the no-value pattern.
- **No grid is saved** from a plan that stops in the middle of a line, has two probes with one name or in one cell, has no live probe in the hall or in an aisle, has aisles that overlap or share a name, or needs too many cells. With `--racks`, none is saved from a plan with no aisles.
- **The lists of cells** have exactly those above the threshold, or those that have a value in both grids and rose by more than `--rise`, once each and in order. They never have a blocked cell. Grids that differ in columns, rows or cell size are refused, and the count of cells that only one grid blocks is exact.
- **A grid file's header** always matches its cells, and a file where it doesn't is refused. A saved grid reads back bit for bit, and no file can make the decoder panic.
- **`fill` saves** only the grid of the plan that it read, with or without `--racks`, and only to `--out`, after checking that this isn't the plan. Its list comes from that grid. `compare` changes no file, and measures the rise from the first to the second.

Apart from the decoder's, the proofs don't rule out a panic, and none rules out running out of memory. Array bounds, overflow and the conditions on types are checked at run time wherever the compiler can't rule out a failure.

## What's only tested

- The proofs cover what's chosen for a list or a warning. Printing it is only tested, as are the command line, the exit codes and that a run does save its grid.
- Reading the plan's text is only tested, and so is accepting a good plan.
- The values between probes are compared with a plain model on generated plans, and with a Python reference on large halls.
- Random halls check that a probe in no aisle leaves the rack list alone, unless it's named as taking a cell.
- Every half float is tried, to check that rounding keeps temperatures in order, and that a grid file with an infinity or a stray NaN is refused.
- Simulations check that a crash, a failing disk or a second run leaves a whole grid file, either the old or the new.
- Scripts check that the grid never lands in the same file or pipe as the list or the warnings, and that `compare` opens grids past `fill`'s limit.

To check all of this, run `stet prove --thorough`, and then `stet test --thorough --scripts`.
