#!/usr/bin/env python3
"""Maps a large hall twice with the built program, and checks the files and lists.

Python's own half floats and doubles are the reference, so this shares no code with it.
"""
import os
import random
import struct
import subprocess

WIDTH, DEPTH, CELL = 100_000, 60_000, 70  # millimeters; the cells don't line up with the racks
COLUMNS, ROWS = -(-WIDTH // CELL), -(-DEPTH // CELL)
RACK_ROWS = range(1200, DEPTH - 1200, 2400)
RACK_COLUMNS = range(2000, WIDTH - 2000, 600)
THRESHOLD, MARGIN, NO_VALUE = 27.2, 1, 0x7E00

rng = random.Random(1)


def half(value):
    return struct.unpack("<e", struct.pack("<e", value))[0]


def run(*arguments):
    output = subprocess.check_output([os.environ["PROGRAM"], *map(str, arguments)], text=True)
    return [line.split(",") for line in output.splitlines()[1:]]


def is_open(x, y):
    in_rack_row = any(top <= y < top + 1200 for top in RACK_ROWS)
    return x < WIDTH and y < DEPTH and not (in_rack_row and 2000 <= x < WIDTH - 2000)


def make_probes():
    """Puts a probe on the face of every rack, with the side that its aisle is on."""
    return [
        (x + 300, y + 1200 * (row % 2), round(rng.uniform(18, 32), 2), row % 2 - 1)
        for row, y in enumerate(RACK_ROWS)
        for x in RACK_COLUMNS
    ]


def check_list(lines, expected):
    """`expected` has the number of each cell that should be listed, and its values."""
    assert len(lines) == len(expected) > 0
    for line, (at, *values) in zip(lines, expected):
        row, column = divmod(at, COLUMNS)
        wanted = [column, row, (column + 0.5) * CELL / 1000, (row + 0.5) * CELL / 1000, *values]
        assert len(line) == len(wanted), line
        assert all(abs(float(a) - b) <= 0.000501 for a, b in zip(line, wanted)), (line, wanted)


def fill_and_check(name):
    probes = make_probes()
    with open(name + ".plan", "w") as plan:
        print("floor", WIDTH / 1000, DEPTH / 1000, file=plan)
        for y in RACK_ROWS:
            for x in RACK_COLUMNS:
                print("rack r", x / 1000, y / 1000, 0.6, 1.2, file=plan)
        for index, (x, y, reading, _) in enumerate(probes):
            print(f"probe p{index}", x / 1000, y / 1000, reading, file=plan)

    alarms = run("fill", name + ".plan", "-c", CELL / 1000, "-t", THRESHOLD, "-o", name)
    with open(name, "rb") as grid:
        assert struct.unpack("<4sIII", grid.read(16)) == (b"RIH1", COLUMNS, ROWS, CELL)
        body = grid.read()
    bits = struct.unpack(f"<{COLUMNS * ROWS}H", body)
    cells = struct.unpack(f"<{COLUMNS * ROWS}e", body)

    pinned = {(y + side) // CELL * COLUMNS + x // CELL: half(t) for x, y, t, side in probes}
    assert all(cells[at] == reading for at, reading in pinned.items())
    low, high = min(pinned.values()), max(pinned.values())
    assert all(pattern == NO_VALUE or low <= cell <= high for pattern, cell in zip(bits, cells))

    for at in set(rng.sample(range(len(cells)), 1500)) - set(pinned):
        row, column = divmod(at, COLUMNS)
        x, y = (column + 0.5) * CELL, (row + 0.5) * CELL
        assert (bits[at] != NO_VALUE) == is_open(x, y), (column, row)
        if is_open(x, y):
            weights = [1 / ((x - px) ** 2 + (y - py) ** 2) for px, py, _, _ in probes]
            mean = sum(weight * probe[2] for weight, probe in zip(weights, probes)) / sum(weights)
            # The sums are in single precision, so a mean this near a tie may round either way.
            assert half(mean - 0.0005) <= cells[at] <= half(mean + 0.0005), (column, row, mean)

    check_list(alarms, [(at, cell) for at, cell in enumerate(cells) if cell > half(THRESHOLD)])
    return cells


before, after = fill_and_check("before"), fill_and_check("after")
check_list(
    run("compare", "before", "after", "--rise", MARGIN),
    [(at, a, b, b - a) for at, (a, b) in enumerate(zip(before, after)) if b - a > MARGIN],
)
