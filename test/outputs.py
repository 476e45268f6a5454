#!/usr/bin/env python3
"""Tries each way to name the grid's place, with each place that the shell can send the list.

A run has to deliver both of them whole. If they share a place, it has to refuse and write nothing.
"""
import itertools
import os
import subprocess
import tempfile
from pathlib import Path

PLAN = b"floor 2 1\nprobe a 0.5 0.5 20\nprobe b 1.5 0.5 30\n"
GRID = b"RIH1" + bytes.fromhex("02000000 01000000 e8030000 004d 804f")
LIST = b"column,row,x,y,temperature\n1,0,1.500,0.500,30.000\n"
REFUSAL = b"heatmap: the grid and the list would both go to standard output\n"

# Each redirection and each --out, with the place that it leads to.
REDIRECTIONS = {"": "pipe", "> a": "a", ">> a": "a", "> b": "b", "> /dev/null": "nowhere"}
OUTS = {
    "a": "a",
    "./a": "a",
    "link-to-a": "a",
    "new": "new",
    "/dev/null": "nowhere",
    "/dev/stdout": "the list's",
    "/dev/fd/1": "the list's",
    "/dev/fd/3 3>&1": "the list's",
}


def check(folder, redirection, out):
    (folder / "plan").write_bytes(PLAN)
    (folder / "a").touch()
    (folder / "link-to-a").symlink_to("a")
    command = f'"$PROGRAM" {redirection} fill plan -c 1 -t 27 -o {out}'
    run = subprocess.run(command, shell=True, cwd=folder, capture_output=True)

    written = {path.name: path.read_bytes() for path in folder.iterdir() if not path.is_symlink()}
    written["pipe"] = run.stdout
    written = {place: contents for place, contents in written.items() if contents}

    list_place = REDIRECTIONS[redirection]
    grid_place = list_place if OUTS[out] == "the list's" else OUTS[out]
    if grid_place == list_place != "nowhere":
        expected = (1, REFUSAL, {"plan": PLAN})
    else:
        delivered = {"plan": PLAN, grid_place: GRID, list_place: LIST}
        delivered.pop("nowhere", None)
        expected = (0, b"", delivered)

    actual = (run.returncode, run.stderr, written)
    if actual != expected:
        print(f"{command}\n  gave     {actual}\n  expected {expected}")
    return actual == expected


results = []
for redirection, out in itertools.product(REDIRECTIONS, OUTS):
    with tempfile.TemporaryDirectory(dir=os.getcwd()) as folder:
        results.append(check(Path(folder), redirection, out))
assert all(results), f"{results.count(False)} of {len(results)} runs went wrong"
