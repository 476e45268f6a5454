#!/usr/bin/env python3
"""Maps a large hall with dead probes, and again with their stand-ins' readings written in."""
import random
import subprocess

from large_hall import AISLES, RACK_COLUMNS, Probe, fill


def make_probes():
    """Each rack's exhaust probe is nearer to its inlet probe than the next inlet probe is."""
    rng, probes = random.Random(1), []
    for top in AISLES.values():
        places = [(98_000, top + 600, top + 600)]  # This one is on the aisle's end.
        for x in RACK_COLUMNS[::3]:
            places += [(x + 300, top, top), (x + 300, top - 1200, top - 1201)]
        for x, y, open_y in places:
            reading = rng.randrange(18, 32) if y == top else rng.randrange(35, 45)
            probes.append(Probe(x, y, rng.choice([reading, reading, "dead"]), open_y))
    rng.shuffle(probes)
    return probes


def grid_and_lines(probes, *options):
    """Returns the grid, and the lines of standard error and output in the order that they came."""
    grid, lines, _ = fill(probes, AISLES, *options, cell=100, stderr=subprocess.STDOUT)
    return grid, lines


probes = make_probes()
live = [probe for probe in probes if probe.reading != "dead"]
written_in, dead_lines = [], []
for probe in probes:
    if probe.reading == "dead":
        home = next((top for top in AISLES.values() if probe.is_in(top)), None)
        allowed = [other for other in live if home is None or other.is_in(home)]
        nearest = min(allowed, key=lambda p: (p.x - probe.x) ** 2 + (p.y - probe.y) ** 2)
        dead_lines.append(
            f"heatmap: probe {probe.name} is dead, and takes the reading of {nearest.name}"
        )
        probe = probe._replace(reading=nearest.reading)
    written_in.append(probe)
assert len(dead_lines) > 300

grid, cells = grid_and_lines(written_in)
assert cells[0] == "column,row,x,y,temperature"
assert grid_and_lines(probes) == (grid, dead_lines + cells)

stray = "is on an aisle's edge but in no aisle, so the rack list doesn't use it"
stray_lines = [f"heatmap: probe {probe.name} {stray}" for probe in probes if probe.x == 98_000]
_, racks = grid_and_lines(written_in, "--racks")
assert racks[: len(AISLES) + 1] == stray_lines + ["rack,aisle,column,row,x,y,temperature"]
assert grid_and_lines(probes, "--racks") == (grid, dead_lines + racks)
