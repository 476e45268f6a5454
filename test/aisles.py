#!/usr/bin/env python3
"""Lists the hot racks of a large hall with the built program, and checks them against its grid."""
import os
import random
import struct
import subprocess
from pathlib import Path

WIDTH, DEPTH, CELL = 100_000, 60_000, 70  # millimeters; the cells don't line up with the racks
COLUMNS, ROWS = -(-WIDTH // CELL), -(-DEPTH // CELL)
RACK_ROWS = range(1200, DEPTH - 1200, 2400)
RACK_COLUMNS = range(2000, WIDTH - 2000, 600)
THRESHOLD = 27.2

# Rows of racks face each other in pairs. The last pair's aisle isn't marked.
AISLES = {f"cold{y}": y + 1200 for y in RACK_ROWS[:-2:2]}
RACKS = [(f"r{x}-{y}", x, y) for y in RACK_ROWS for x in RACK_COLUMNS]


def half(value):
    return struct.unpack("<e", struct.pack("<e", value))[0]


def centers_in(start, length):
    nearby = range(start // CELL, (start + length) // CELL + 1)
    return [at for at in nearby if start <= (at + 0.5) * CELL < start + length]


def make_probes(exhaust):
    """Gives each probe's place, its reading, and the millimeter of Y that it touches."""
    rng, probes = random.Random(1), []
    for row, top in enumerate(RACK_ROWS):
        faces = [(top, top - 1, -1), (top + 1200, top + 1200, 1)]
        (front, inside, outward), (back, behind, _) = faces if row % 2 else faces[::-1]
        for x in RACK_COLUMNS[::4]:
            # Some hang off the face, and some are near the next rack too.
            along, off = rng.choice([300, 499, 500]), outward * rng.choice([0, 0, 20, 100, 101])
            touched = front + off if off else inside
            probes.append((x + along, front + off, rng.randrange(18, 32), touched))
            probes.append((x + 300, back, exhaust, behind))
    return probes


def fill(probes):
    lines = [f"floor {WIDTH / 1000} {DEPTH / 1000}"]
    lines += [f"rack {name} {x / 1000} {y / 1000} 0.6 1.2" for name, x, y in RACKS]
    lines += [f"aisle {name} 2 {y / 1000} 96 1.2" for name, y in AISLES.items()]
    lines += [f"probe p{x}-{y} {x / 1000} {y / 1000} {t}" for x, y, t, _ in probes]
    Path("plan").write_text("\n".join(lines) + "\n")
    options = f"fill plan -c {CELL / 1000} -t {THRESHOLD} -o grid --racks"
    command = [os.environ["PROGRAM"], *options.split()]
    run = subprocess.run(command, capture_output=True, text=True, check=True)
    return run, struct.unpack_from(f"<{COLUMNS * ROWS}e", Path("grid").read_bytes(), 16)


probes = make_probes(exhaust=38)
run, cells = fill(probes)
probe_in = {probe[3] // CELL * COLUMNS + probe[0] // CELL: probe for probe in probes}

aisle_of = {}
for name, top in AISLES.items():
    own = {at: probe for at, probe in probe_in.items() if top <= probe[3] < top + 1200}
    columns = centers_in(2000, 96_000)
    between = {row * COLUMNS + column for row in centers_in(top, 1200) for column in columns}
    between -= probe_in.keys()
    aisle_of.update(dict.fromkeys([*own, *between], name))

    readings = [t for _, _, t, _ in own.values()]
    assert all(cells[at] == t for at, (_, _, t, _) in own.items())
    assert min(readings) <= min(cells[at] for at in between)
    assert max(readings) >= max(cells[at] for at in between)
    for at in sorted(between)[::97]:
        x, y = (at % COLUMNS + 0.5) * CELL, (at // COLUMNS + 0.5) * CELL
        weights = [1 / ((x - px) ** 2 + (y - py) ** 2) for px, py, _, _ in own.values()]
        mean = sum(weight * t for weight, t in zip(weights, readings)) / sum(weights)
        # The sums are in single precision, so a mean this near a tie may round either way.
        assert half(mean - 0.0005) <= cells[at] <= half(mean + 0.0005), (at, mean)

under = {
    name: {row * COLUMNS + column for row in centers_in(y, 1200) for column in centers_in(x, 600)}
    for name, x, y in RACKS
}
covered = set().union(*under.values())

hot, unchecked = [], []
for name, x, y in RACKS:
    beside = {at + step for at in under[name] for step in (-1, 1, -COLUMNS, COLUMNS)} - covered
    near = {
        at
        for at, (px, py, _, _) in probe_in.items()
        if x - 100 <= px <= x + 700 and y - 100 <= py <= y + 1300
    }
    touching = [aisle for aisle, top in AISLES.items() if y - 1200 <= top <= y + 1200]
    inlets = sorted(at for at in beside | near if aisle_of.get(at) in touching)
    if not inlets:
        unchecked.append(name)
    elif cells[at := max(inlets, key=cells.__getitem__)] > half(THRESHOLD):
        hot.append((name, at))
hot.sort(key=lambda rack: -cells[rack[1]])

heading, *lines = [line.split(",") for line in run.stdout.splitlines()]
assert heading == ["rack", "aisle", "column", "row", "x", "y", "temperature"]
assert len(lines) == len(hot) > 0
for line, (name, at) in zip(lines, hot):
    row, column = divmod(at, COLUMNS)
    assert line[:4] == [name, aisle_of[at], str(column), str(row)], (line, name, at)
    wanted = [(column + 0.5) * CELL / 1000, (row + 0.5) * CELL / 1000, cells[at]]
    assert all(abs(float(a) - b) <= 0.000501 for a, b in zip(line[4:], wanted, strict=True)), line

# With this many racks, the development build that `stet test` makes adds a note of its own.
build_note = "note: Testing a `where`"
warnings = [line for line in run.stderr.splitlines() if not line.startswith(build_note)]
assert len(unchecked) == 2 * len(RACK_COLUMNS)
assert [line.split()[2] for line in warnings] == unchecked

# Hotter exhausts change the grid, but not an aisle or the list.
hotter_run, hotter_cells = fill(make_probes(exhaust=60_000))
assert hotter_cells != cells and hotter_run.stdout == run.stdout
assert all(hotter_cells[at] == cells[at] for at in aisle_of)
