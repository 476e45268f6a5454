#!/usr/bin/env python3
"""Maps a large hall with dead probes, and again with their stand-ins' readings written in."""
import os
import random
import subprocess
from collections import namedtuple
from pathlib import Path

RACK_ROWS = range(1200, 58_800, 2400)  # millimeters
RACK_COLUMNS = range(2000, 98_000, 600)
AISLES = [y + 1200 for y in RACK_ROWS[::2]]

Probe = namedtuple("Probe", "name x y aisle reading")


def make_probes():
    """Each rack's exhaust probe is nearer to its inlet probe than the next inlet probe is."""
    rng, probes = random.Random(1), []
    for top in AISLES:
        places = [(98_000, top + 600, None)]  # This one is on the aisle's end.
        for x in RACK_COLUMNS[::3]:
            places += [(x + 300, top, top), (x + 300, top - 1200, None)]
        for x, y, aisle in places:
            reading = rng.randrange(18, 32) if aisle else rng.randrange(35, 45)
            probes.append(Probe(f"p{x}-{y}", x, y, aisle, rng.choice([reading, reading, "dead"])))
    rng.shuffle(probes)
    return probes


def fill(probes, *options):
    """Returns the grid, and the lines of standard error and output in the order that they came."""
    lines = ["floor 100 60"]
    lines += [f"rack r {x / 1000} {y / 1000} 0.6 1.2" for y in RACK_ROWS for x in RACK_COLUMNS]
    lines += [f"aisle cold{y} 2 {y / 1000} 96 1.2" for y in AISLES]
    lines += [f"probe {p.name} {p.x / 1000} {p.y / 1000} {p.reading}" for p in probes]
    Path("plan").write_text("\n".join(lines) + "\n")
    command = [os.environ["PROGRAM"], *"fill plan -c 0.1 -t 27.2 -o grid".split(), *options]
    printed = subprocess.check_output(command, stderr=subprocess.STDOUT, text=True).splitlines()

    # With this many racks, the development build that `stet test` makes adds a note of its own.
    build_note = "note: Testing a `where`"
    return Path("grid").read_bytes(), [line for line in printed if not line.startswith(build_note)]


probes = make_probes()
live = [probe for probe in probes if probe.reading != "dead"]
written_in, dead_lines = [], []
for probe in probes:
    if probe.reading == "dead":
        allowed = [other for other in live if probe.aisle in (None, other.aisle)]
        nearest = min(allowed, key=lambda p: (p.x - probe.x) ** 2 + (p.y - probe.y) ** 2)
        dead_lines.append(
            f"heatmap: probe {probe.name} is dead, and takes the reading of {nearest.name}"
        )
        probe = probe._replace(reading=nearest.reading)
    written_in.append(probe)
assert len(dead_lines) > 300

grid, cells = fill(written_in)
assert cells[0] == "column,row,x,y,temperature"
assert fill(probes) == (grid, dead_lines + cells)

stray = "is on an aisle's edge but in no aisle, so the rack list doesn't use it"
stray_lines = [f"heatmap: probe {probe.name} {stray}" for probe in probes if probe.x == 98_000]
_, racks = fill(written_in, "--racks")
assert racks[: len(AISLES) + 1] == stray_lines + ["rack,aisle,column,row,x,y,temperature"]
assert fill(probes, "--racks") == (grid, dead_lines + racks)
