#!/usr/bin/env python3
"""Maps a large hall twice with the built program, and checks the files and lists."""
import random

from large_hall import DEPTH, RACK_COLUMNS, RACK_ROWS, THRESHOLD, WIDTH, Probe
from large_hall import cells_of, center, check_line, check_mean, fill, half, run

MARGIN, NO_VALUE = 1, 0x7E00

rng = random.Random(1)


def is_open(x, y):
    in_rack_row = any(top <= y < top + 1200 for top in RACK_ROWS)
    return x < WIDTH and y < DEPTH and not (in_rack_row and 2000 <= x < WIDTH - 2000)


def make_probes():
    """Puts a probe on the face of every rack."""
    probes = []
    for row, top in enumerate(RACK_ROWS):
        y, open_y = (top + 1200, top + 1200) if row % 2 else (top, top - 1)
        probes += [Probe(x + 300, y, round(rng.uniform(18, 32), 2), open_y) for x in RACK_COLUMNS]
    return probes


def check_list(listed, expected):
    """`expected` has the number of each cell that should be listed, and its values."""
    assert len(listed) - 1 == len(expected) > 0
    for line, (at, *values) in zip(listed[1:], expected):
        check_line(line, at, values)


def fill_and_check(name):
    probes = make_probes()
    grid, alarms, _ = fill(probes, {}, out=name)
    cells, bits = cells_of(grid), cells_of(grid, "H")

    pinned = {probe.cell: half(probe.reading) for probe in probes}
    assert all(cells[at] == reading for at, reading in pinned.items())
    low, high = min(pinned.values()), max(pinned.values())
    assert all(pattern == NO_VALUE or low <= cell <= high for pattern, cell in zip(bits, cells))

    for at in set(rng.sample(range(len(cells)), 1500)) - set(pinned):
        assert (bits[at] != NO_VALUE) == is_open(*center(at)), at
        if is_open(*center(at)):
            check_mean(cells, at, probes)

    check_list(alarms, [(at, cell) for at, cell in enumerate(cells) if cell > half(THRESHOLD)])
    return cells


before, after = fill_and_check("before"), fill_and_check("after")
warmed, _ = run("compare", "before", "after", "--rise", MARGIN)
check_list(
    warmed,
    [(at, a, b, b - a) for at, (a, b) in enumerate(zip(before, after)) if b - a > MARGIN],
)
