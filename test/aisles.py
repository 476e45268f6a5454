#!/usr/bin/env python3
"""Lists the hot racks of a large hall with the built program, and checks them against its grid."""
import random

from large_hall import AISLES, CELL, COLUMNS, RACK_COLUMNS, RACK_ROWS, RACKS, THRESHOLD, Probe
from large_hall import cells_of, check_line, check_mean, fill, half

MARKED = dict(list(AISLES.items())[:-1])  # The last two rows of racks are left with no aisle.


def centers_in(start, length):
    nearby = range(start // CELL, (start + length) // CELL + 1)
    return [at for at in nearby if start <= (at + 0.5) * CELL < start + length]


def make_probes(exhaust):
    rng, probes = random.Random(1), []
    for row, top in enumerate(RACK_ROWS):
        faces = [(top, top - 1, -1), (top + 1200, top + 1200, 1)]
        (front, inside, outward), (back, behind, _) = faces if row % 2 else faces[::-1]
        for x in RACK_COLUMNS[::4]:
            # Some hang off the face, and some are near the next rack too.
            along, off = rng.choice([300, 499, 500]), outward * rng.choice([0, 0, 20, 100, 101])
            open_y = front + off if off else inside
            probes.append(Probe(x + along, front + off, rng.randrange(18, 32), open_y))
            probes.append(Probe(x + 300, back, exhaust, behind))
    return probes


probes = make_probes(exhaust=38)
grid, listed, warnings = fill(probes, MARKED, "--racks")
cells = cells_of(grid)
probe_in = {probe.cell: probe for probe in probes}

aisle_of = {}
for name, top in MARKED.items():
    own = {at: probe for at, probe in probe_in.items() if probe.is_in(top)}
    columns = centers_in(2000, 96_000)
    between = {row * COLUMNS + column for row in centers_in(top, 1200) for column in columns}
    between -= probe_in.keys()
    aisle_of.update(dict.fromkeys([*own, *between], name))

    readings = [probe.reading for probe in own.values()]
    assert all(cells[at] == probe.reading for at, probe in own.items())
    assert min(readings) <= min(cells[at] for at in between)
    assert max(readings) >= max(cells[at] for at in between)
    for at in sorted(between)[::97]:
        check_mean(cells, at, own.values())

under = {
    name: {row * COLUMNS + column for row in centers_in(y, 1200) for column in centers_in(x, 600)}
    for name, x, y in RACKS
}
covered = set().union(*under.values())

hot, unchecked = [], []
for name, x, y in RACKS:
    beside = {at + step for at in under[name] for step in (-1, 1, -COLUMNS, COLUMNS)} - covered
    near = {
        at
        for at, (px, py, _, _) in probe_in.items()
        if x - 100 <= px <= x + 700 and y - 100 <= py <= y + 1300
    }
    touching = [aisle for aisle, top in MARKED.items() if y - 1200 <= top <= y + 1200]
    inlets = sorted(at for at in beside | near if aisle_of.get(at) in touching)
    if not inlets:
        unchecked.append(name)
    elif cells[at := max(inlets, key=cells.__getitem__)] > half(THRESHOLD):
        hot.append((name, at))
hot.sort(key=lambda rack: -cells[rack[1]])

heading, *lines = listed
assert heading == "rack,aisle,column,row,x,y,temperature"
assert len(lines) == len(hot) > 0
for line, (name, at) in zip(lines, hot):
    check_line(line, at, [cells[at]], names=[name, aisle_of[at]])

assert len(unchecked) == 2 * len(RACK_COLUMNS)
assert [line.split()[2] for line in warnings] == unchecked

# Hotter exhausts change the grid, but not an aisle or the list.
hotter_grid, hotter_listed, _ = fill(make_probes(exhaust=60_000), MARKED, "--racks")
hotter_cells = cells_of(hotter_grid)
assert hotter_grid != grid and hotter_listed == listed
assert all(hotter_cells[at] == cells[at] for at in aisle_of)
