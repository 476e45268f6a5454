# Rack inlet heatmap

`heatmap` finds the hot spots between a data center's temperature probes. It fills a grid from a floor plan by inverse distance weighting, saves it as half floats, and lists the cells or the racks that are too hot. It can also compare two grids, to show where an aisle warmed.

## Running it

    stet build -o tmp/heatmap
    tmp/heatmap fill examples/morning.plan --cell 0.3 --threshold 27 --out tmp/morning.grid

That saves the grid, and prints the cells above 27 degrees as CSV. `x` and `y` are a cell's center, in meters.

    column,row,x,y,temperature
    10,2,3.150,0.750,27.203
    10,3,3.150,1.050,27.531
    8,4,2.550,1.350,28.047
    9,4,2.850,1.350,28.406
    10,4,3.150,1.350,27.344

The threshold is rounded to half precision just as a reading is, and a cell is listed if its saved value is above that. So a reading that equals the threshold raises no alarm.

To see which racks to walk to, mark each cold aisle in the plan and add `--racks`. The example hall has one aisle, between its two rows of racks:

    floor 3.6 3.6

    rack A1 0.6 0 0.6 1.2
    rack A2 1.2 0 0.6 1.2
    rack A3 1.8 0 0.6 1.2
    rack A4 2.4 0 0.6 1.2
    rack B1 0.6 2.4 0.6 1.2
    rack B2 1.2 2.4 0.6 1.2
    rack B3 1.8 2.4 0.6 1.2
    rack B4 2.4 2.4 0.6 1.2
    blocked pillar 0 0 0.6 0.6
    aisle cold1 0.6 1.2 2.4 1.2

    probe A1-inlet 0.9 1.2 21.5
    probe A4-inlet 2.7 1.2 28.4
    probe B1-inlet 0.9 2.4 20.8
    probe B4-inlet 2.7 2.4 24.1

This saves the same grid as before, and lists the racks above 24 degrees in place of the cells:

    tmp/heatmap fill examples/morning.plan --cell 0.3 --threshold 24 --out tmp/morning.grid --racks

Each line gives a rack's hottest inlet cell, and the hottest rack comes first.

    rack,aisle,column,row,x,y,temperature
    A4,cold1,9,4,2.850,1.350,28.406
    A3,cold1,7,4,2.250,1.350,26.813
    B3,cold1,7,7,2.250,2.250,24.203
    B4,cold1,8,7,2.550,2.250,24.188

If a probe stops reporting, keep its line and write `dead` for its reading:

    sed 's/24.1$/dead/' examples/morning.plan > tmp/dead.plan
    tmp/heatmap fill tmp/dead.plan --cell 0.3 --threshold 27 --out tmp/dead.grid --racks

Its line is now `probe B4-inlet 2.7 2.4 dead`. A neighbor stands in, and standard error says which, before the list:

    heatmap: probe B4-inlet is dead, and takes the reading of A4-inlet
    rack,aisle,column,row,x,y,temperature
    A4,cold1,9,4,2.850,1.350,28.406
    B4,cold1,9,7,2.850,2.250,28.406
    A3,cold1,7,4,2.250,1.350,27.359
    B3,cold1,7,7,2.250,2.250,27.344

To see which cells warmed by more than 2 degrees, once one probe reads higher:

    sed 's/24.1$/26.5/' examples/morning.plan > tmp/noon.plan
    tmp/heatmap fill tmp/noon.plan --cell 0.3 --threshold 27 --out tmp/noon.grid > tmp/noon.csv
    tmp/heatmap compare tmp/morning.grid tmp/noon.grid --rise 2

That prints the lines below. Without `--rise`, it lists every cell that warmed at all.

    column,row,x,y,before,after,rise
    8,7,2.550,2.250,24.188,26.422,2.234
    9,7,2.850,2.250,24.094,26.500,2.406
    10,8,3.150,2.550,24.313,26.328,2.016

`fill` refuses a grid of more than 100,000,000 cells, blocked ones included, so use a larger cell for a larger floor. `compare` still opens larger grids that were saved earlier.

The exit code is 0 whether or not anything is listed, and even if a probe is dead or unused, an aisle loses a cell, or a rack is unchecked. It's 1 if a plan or a grid is refused, if `--racks` is given for a plan with no aisles, or if `--out` leads to the plan, or to the file or pipe of standard output or standard error. It's 2 for any other wrong command line, or a file that can't be read or written.

## The floor plan

A plan is a UTF-8 text file such as [examples/morning.plan](examples/morning.plan), in which `#` begins a comment. Lengths are in meters from one corner of the floor, with up to three decimals. X and Y of a rack or an aisle are its corner nearest to that one.

    floor WIDTH DEPTH               # once, before the others
    rack NAME X Y WIDTH DEPTH
    blocked NAME X Y WIDTH DEPTH    # a pillar, a cooler or the like
    aisle NAME X Y WIDTH DEPTH      # a cold aisle
    probe NAME X Y READING          # in the aisle, or on a rack's face
    probe NAME X Y dead             # one that has stopped reporting

Every line has to end with LF, CR LF or a lone CR. A plan whose last line doesn't is refused as cut short, even if that line is only spaces or a comment. A plan is also refused if two probes have the same name, as when one was moved and its old line was left in.

A cell is blocked if it has no probe, and its center is under a `rack` or `blocked` area or past the floor's edge. A center that's exactly on a rack's face or a wall goes by what's on its side of higher X and Y. Any other cell without a probe gets a mean of readings, each weighted by one over the square of its distance from the cell's center. In an aisle, only that aisle's probes count. Anywhere else every probe does, even through racks.

### Aisles

Draw each aisle right up to its racks. One that stops even a millimeter short of a rack doesn't count for it. One that's drawn across a wall still counts, so end it at the wall, or a rack behind that is judged from the wrong side.

An aisle may overlap racks and blocked areas, and never changes which cells are blocked. Aisles may touch. A plan is refused if two of them overlap or have one name, or if one has no live probe.

A probe belongs to the aisle that it stands in. On an aisle's edge it takes the side of higher X and Y, unless a rack or a wall is there. So a probe on a rack's face is in the aisle that it faces. A cell with a probe is in that probe's aisle, or in none if the probe is in none. Any other cell with a value is in the aisle that has its center, and a center on an edge goes by its side of higher X and Y.

### Dead probes

A dead probe takes the reading of the nearest live probe, in a straight line between their positions. Of equally near ones, it takes the first in the plan. It then counts as any other probe, for its cell, the weighting and the rack list. Standard error names each dead probe and its stand-in, with or without `--racks`.

A dead probe in an aisle looks only in that aisle, even if a probe outside is nearer, since no outside reading may change an aisle's cells. One that's in no aisle looks everywhere. A plan is refused if all of its probes are dead, or all of one aisle's. To get a map meanwhile, comment out that `aisle` line. Its probes then take the nearest live reading anywhere, and racks that no other aisle touches are named as unchecked.

## The rack list

A rack is judged only from the aisles that touch or overlap it, and a corner is enough. Its inlet cells are the cells of those aisles, on any side of it, that meet either test:

1. The cell's center is on open floor, and it shares a side with a cell whose center is under the rack.
2. The cell's probe is at most 0.1 m from the rack in X, and at most 0.1 m in Y. One probe may count for several racks.

A rack is listed if its hottest inlet cell is above the threshold, judged as for the list of cells. Of equally hot cells, the line gives the one in the lowest row, and then the lowest column. Equally hot racks keep the plan's order. Racks that share a name are listed separately, and blocked areas never are. A name with a comma or a double quote goes in double quotes, with its own quotes doubled.

A rack has no inlet cell if no aisle touches it, or if the cells are too coarse. It isn't known to be cool, so standard error names it:

    heatmap: rack spare at 3.000 2.000 is unchecked: it faces no aisle, or the cells are too coarse

A probe can be on an aisle's edge and yet in no aisle, as at the end of a row: 3.0 2.4 in the example hall is one such place. With `--racks`, standard error names each of those. Moving it a millimeter along the rack's face puts that one in the aisle.

    heatmap: probe row-end is on an aisle's edge but in no aisle, so the rack list doesn't use it

A probe's cell always holds that probe's reading, so a probe just outside an aisle can take one of its cells, and with it a rack's only hot inlet cell. With `--racks`, standard error names each probe whose cell's center is on open floor in an aisle that the probe isn't in, even if it's in another aisle:

    heatmap: probe door isn't in aisle cold1 but takes one of its cells, so a rack may be missed; try a smaller cell

## The grid file

Every number is little-endian.

| Bytes | Contents |
|-|-|
| 4 | `RIH1` |
| 4 | the number of columns |
| 4 | the number of rows |
| 4 | the side of a cell, in millimeters |
| 2 for each cell | an IEEE half float, a row at a time. A blocked cell is `0x7E00`, which is a NaN |

## What's proved

These hold for every plan, once its lines have been read as numbers. "Rounded" means rounded to half precision.

The plan and its probes:

- No grid is made from a plan that has two probes with one name, no live probe, an aisle with no live probe, or two aisles that overlap or have one name.
- A plan that puts two probes in one cell is refused, and so is a grid of more than 100,000,000 cells. That a good plan is accepted is proved for those two checks, and only tested for the plan as a whole.
- A live probe keeps its own reading. A dead one takes the reading of the nearest live probe, or the first in the plan if several are as near. One in an aisle looks only in that aisle. The stand-in that's named is the one whose reading it took.

The cells:

- A probe's cell has the probe inside it or on its edge. On a line between cells, it's on a side where open floor touches the probe, chosen as [NOTES.md](NOTES.md) says.
- That cell holds exactly the probe's rounded reading, or its stand-in's if it's dead.
- Every filled cell lies between the lowest and highest rounded readings, and an aisle's cells lie between that aisle's own. The code ensures that by limiting each mean to that range.
- No reading from outside an aisle changes its cells, even by way of a dead probe. But a probe that stands just outside can take a cell out of the aisle, if that cell reaches past the aisle's edge. The proof doesn't cover that cell, and losing it can change the rack list.
- A cell with no probe holds the no-value pattern if its center is under a rack or a blocked area, or on or past the floor's edge. No other cell holds it.
- A grid that `fill` saves can be read back, and comes back unchanged.

The lists and warnings:

- The rack list has exactly the racks with an inlet cell above the threshold. Each comes once, in the order given above, with its hottest inlet cell and that cell's aisle. The unchecked racks are exactly those with no inlet cell.
- A rack that no aisle touches is unchecked, and a listed rack touches the aisle that's listed with it.
- If a probe is in an aisle and reads above the threshold, every rack within its 0.1 m that the aisle touches is listed, at any cell size that's accepted.
- No cell is listed unless some probe reads above the threshold, and no rack is unless a probe does in the aisle that's listed with it.
- The probes that `--racks` names as unused are exactly those on an aisle's edge, corners included, but in no aisle, in the plan's order. Other probes in no aisle get no such warning.
- The probes that `--racks` names as taking a cell are exactly those whose cell's center is on open floor in an aisle that they aren't in. Each comes once, with that aisle, in the plan's order. Every other cell whose center is on an aisle's open floor belongs to that aisle.

The two rules about a probe that reads above the threshold go by rounded values, and are proved for a threshold within ±65,504.

For every grid:

- The cells chosen for the alarm list are exactly those that have a value above the threshold, so never a blocked one. The threshold is first rounded to half precision, unless it's beyond ±65,504.
- The cells chosen by a comparison are exactly those that have a value in both grids and rose by more than `--rise`. Grids that differ in columns, rows or cell size are refused. The count of the cells that only one grid blocks is exact.
- In both, each cell is chosen once, and in order.
- The header that's written has the grid's columns, rows and cell size, and a grid that's read has those of its header.
- The header matches the number of cells that follow, and a file where it doesn't is refused. Cells are written and read bit for bit, and no file can make the decoder panic.

For the commands:

- `fill` saves nothing but the grid of the plan that it read, at the given cell size, so a refused plan leaves the old file alone. It saves only to `--out`, after checking that this isn't the plan. It chooses its alarms or its racks from the grid that it saved, by the given threshold.
- `fill --racks` saves the same grid as `fill`, and none from a plan with no aisles.
- `fill` never saves a grid from a plan that stops in the middle of a line.
- `compare` changes no file, and chooses its cells by the rise from the first file to the second.

The proofs cover which cells, racks and probes are chosen for a list or a warning. Printing them is only tested. Apart from the decoder's, the proofs don't rule out a panic, and none rules out running out of memory.

## What's only tested

- That the values between probes are the weighted means. They're compared with a plain model on generated plans, and with a Python reference on a hall of 3,840 probes and on one with aisles. The sums are in single precision, so a mean that's almost halfway between two half floats may round either way. That error grows with the number of probes: with 83,500 of them, a cell was 0.014 degrees off, where rounding alone gives at most 0.008.
- Reading the plan's text: that each line becomes the right rack, blocked area, aisle or probe, live or dead, and which plans are refused there, as for a probe inside a rack. The plain model gives the program its plans as text, and places the probes by itself.
- That rounding never puts a lower reading above a higher threshold. It's tried on both sides of every step between two half floats.
- That a grid file is refused if a cell holds an infinity or another NaN. All 65,536 patterns are tried.
- The command line and the exit codes, that a run does save and print, the text of the lists, and that standard error names each dead probe and its stand-in, each unused probe, each probe that takes an aisle's cell and each unchecked rack, before the list.
- That a probe in no aisle leaves the rack list as it was, unless it's named as taking a cell. Random halls are listed with and without such probes.
- That a plan with no aisles gives the same grid and list as it did before there were aisles. The earlier tests still pass, and the two versions were compared once, by hand, on random plans.
- That a plan with no dead probe gives the same grid, list of cells and exit code as it did before probes could be dead, unless `--out` is refused. That was checked in the same two ways.
- That `compare` opens grids of more than 100,000,000 cells.
- That the grid never lands in the same file or pipe as the list or the warnings.
- That a crash, a failing disk or a second run leaves a whole grid file, either the old or the new.

Array bounds, overflow and the conditions on types, such as that a rack is within the floor, are checked at run time wherever the compiler can't rule out a failure.

## What it can't see

- A plan that's cut exactly between two lines looks whole, so it's used without the lines that are missing. A script can avoid that by writing the plan under another name, and then renaming it.
- A reading that's barely higher than the threshold may round to the same value, and go unlisted. At a threshold of 27.2, 27.22 is listed and 27.21 isn't. Half floats are 0.016 apart from 16 to 32, 0.031 from there to 64, and 0.063 from there to 128.
- A probe that's more than 0.1 m from a rack, in X or in Y, is only sure to count in the weighting. If its cell fails the first test for an inlet cell, the rack may go unlisted though the probe reads above the threshold, with no warning. So hang each probe within 0.1 m of its rack.
- The reading of a probe that's in no aisle never lists a rack, even if it's on that rack's edge. The probe is only named if it's on an aisle's edge, or takes an aisle's cell.
- A probe that takes a cell from an aisle that it isn't in can take a hot rack off the list. The list doesn't show that, and the exit code is 0: only standard error warns of it.
- A dead probe's rack may be hotter than its stand-in says. Only standard error shows that a reading was borrowed: the grid file and the lists don't, so `compare` can show a rise that's just a probe dying or coming back.
- The grid file doesn't say which floor it's of. So two different halls will be compared, if their grids have the same columns, rows and cell size.
- The grid file has no checksum, so damage that turns one temperature into another goes unnoticed.

## Speed

Time grows with the number of open cells times the number of probes. On four cores, a 100 by 60 m hall with 480 probes takes 0.4 s in 2 cm cells (15 million). The largest grid, a 100 by 100 m hall in 1 cm cells with as many probes, takes 2.4 s and 0.4 GiB, or 4.4 s and 0.6 GiB if every open cell is listed. Comparing two of those takes 3.7 s and 0.8 GiB if every open cell warmed.

Aisles and `--racks` add little in a real hall: the largest grid, with 21 aisles and 6,560 racks, takes about 3 s and 0.4 GiB. But the time also grows with the number of aisles times the number of racks and probes, so 40,000 of each take about 30 s.

Dead probes add little too, but each is compared with every probe, so 45,000 dead among 90,000 take 14 s.
