"""What the scripts share: a large hall, a way to map it, and a reference for its cells.

Python's own half floats and doubles are the reference, so this shares no code with the program.
Lengths are in millimeters.
"""
import os
import struct
import subprocess
from collections import namedtuple
from pathlib import Path

WIDTH, DEPTH, CELL = 100_000, 60_000, 70  # The cells don't line up with the racks.
COLUMNS, ROWS = -(-WIDTH // CELL), -(-DEPTH // CELL)
RACK_ROWS = range(1200, DEPTH - 1200, 2400)
RACK_COLUMNS = range(2000, WIDTH - 2000, 600)
RACKS = [(f"r{x}-{y}", x, y) for y in RACK_ROWS for x in RACK_COLUMNS]
THRESHOLD = 27.2

# Rows of racks face each other in pairs. This has the Y at which each pair's aisle begins.
AISLES = {f"cold{y}": y + 1200 for y in RACK_ROWS[::2]}

# With this many racks, the development build that `stet test` makes adds a note of its own.
BUILD_NOTE = "note: Testing a `where`"


class Probe(namedtuple("Probe", "x y reading open_y")):
    """`open_y` is the millimeter of open floor beside it, which decides its row and its aisle."""

    @property
    def name(self):
        return f"p{self.x}-{self.y}"

    @property
    def cell(self):
        return self.open_y // CELL * COLUMNS + self.x // CELL

    def is_in(self, aisle_top):
        return 2000 <= self.x < WIDTH - 2000 and aisle_top <= self.open_y < aisle_top + 1200


def run(*arguments, stderr=subprocess.PIPE):
    """Returns the lines of standard output, and those of standard error."""
    command = [os.environ["PROGRAM"], *map(str, arguments)]
    done = subprocess.run(command, stdout=subprocess.PIPE, stderr=stderr, text=True)
    assert done.returncode == 0, (command, done.returncode, done.stderr or done.stdout)
    return [
        [line for line in stream.splitlines() if not line.startswith(BUILD_NOTE)]
        for stream in (done.stdout, done.stderr or "")
    ]


def fill(probes, aisles, *options, cell=CELL, out="grid", stderr=subprocess.PIPE):
    """Maps the hall, and returns the grid file and what `run` does."""
    lines = [f"floor {WIDTH / 1000} {DEPTH / 1000}"]
    lines += [f"rack {name} {x / 1000} {y / 1000} 0.6 1.2" for name, x, y in RACKS]
    lines += [f"aisle {name} 2 {y / 1000} 96 1.2" for name, y in aisles.items()]
    lines += [f"probe {p.name} {p.x / 1000} {p.y / 1000} {p.reading}" for p in probes]
    Path("plan").write_text("\n".join(lines) + "\n")
    arguments = ["fill", "plan", "-c", cell / 1000, "-t", THRESHOLD, "-o", out, *options]
    listed, warnings = run(*arguments, stderr=stderr)
    return Path(out).read_bytes(), listed, warnings


def cells_of(grid, code="e"):
    """Returns a grid file's cells as floats, or with the code H as bit patterns."""
    assert struct.unpack("<4sIII", grid[:16]) == (b"RIH1", COLUMNS, ROWS, CELL)
    return struct.unpack(f"<{COLUMNS * ROWS}{code}", grid[16:])


def half(value):
    return struct.unpack("<e", struct.pack("<e", value))[0]


def center(at):
    row, column = divmod(at, COLUMNS)
    return (column + 0.5) * CELL, (row + 0.5) * CELL


def check_mean(cells, at, probes):
    x, y = center(at)
    weights = [1 / ((x - p.x) ** 2 + (y - p.y) ** 2) for p in probes]
    mean = sum(weight * p.reading for weight, p in zip(weights, probes)) / sum(weights)
    # The sums are in single precision, so a mean this near a tie may round either way.
    assert half(mean - 0.0005) <= cells[at] <= half(mean + 0.0005), (at, mean)


def check_line(line, at, values, names=()):
    """The line of a list has to give these names, that cell's place, and then these values."""
    row, column = divmod(at, COLUMNS)
    exact = [*names, str(column), str(row)]
    rounded = [length / 1000 for length in center(at)] + values
    fields = line.split(",")
    assert fields[: len(exact)] == exact, (line, exact)
    for field, value in zip(fields[len(exact) :], rounded, strict=True):
        assert abs(float(field) - value) <= 0.000501, (line, rounded)
