#!/usr/bin/env python3
"""Fills the largest grid that's allowed, and compares two saved grids that are larger still."""
import os
import struct
import subprocess
from pathlib import Path

LIMIT = 100_000_000


def run(command):
    done = subprocess.run([os.environ["PROGRAM"], *command.split()], capture_output=True, text=True)
    return done.returncode, done.stdout, done.stderr


def save_row(name, columns, last_cell):
    """Saves one row of zeros, which take no room on the disk, and then one other cell."""
    with open(name, "wb") as grid:
        grid.write(struct.pack("<4sIII", b"RIH1", columns, 1, 1000))
        grid.seek(16 + 2 * (columns - 1))
        grid.write(struct.pack("<e", last_cell))


Path("plan").write_text("floor 10 10\nprobe a 7 5 80.6\n")
assert run("fill plan -c 0.001 -t 80.6 -o grid") == (0, "column,row,x,y,temperature\n", "")
with open("grid", "rb") as grid:
    assert grid.read(16) == struct.pack("<4sIII", b"RIH1", 10_000, 10_000, 1)
    assert grid.read() == struct.pack("<e", 80.6) * LIMIT

hall = "floor 10 10\naisle cold 0 0 10 5\nrack R 0 5 10 1\nprobe a 7 2 28\nprobe exhaust 7 6 38\n"
Path("plan").write_text(hall)
listed = "rack,aisle,column,row,x,y,temperature\nR,cold,0,4999,0.000,4.999,28.000\n"
assert run("fill plan -c 0.001 -t 27 -o grid --racks") == (0, listed, "")
with open("grid", "rb") as grid:
    grid.seek(16)
    assert grid.read(LIMIT) == struct.pack("<e", 28) * (LIMIT // 2)
os.remove("grid")

save_row("before", LIMIT + 1, 20)
save_row("after", LIMIT + 1, 22)
warmed = "column,row,x,y,before,after,rise\n100000000,0,100000000.500,0.500,20.000,22.000,2.000\n"
assert run("compare before after") == (0, warmed, "")
