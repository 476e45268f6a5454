#!/usr/bin/env python3
"""Tries each way to name the grid's place, with each place for the list and for the warnings.

A run has to deliver all three whole. If the grid shares a place with either of the others, it has
to refuse and write nothing but its reason, even if there's nothing to warn of.
"""
import itertools
import os
import subprocess
import tempfile
from collections import namedtuple
from pathlib import Path

PLAN = b"floor 3 1\nprobe a 0.5 0.5 20\nprobe b 1.5 0.5 30\nprobe c 2.5 0.5 30\n"
DEAD_PLAN = PLAN.replace(b"2.5 0.5 30", b"2.5 0.5 dead")
RACK_PLAN = DEAD_PLAN + b"aisle cold 0 0 3 1\nrack R 2.6 0 0.4 1\n"

GRID = b"RIH1" + bytes.fromhex("03000000 01000000 e8030000 004d 804f 804f")
CELL_LIST = b"column,row,x,y,temperature\n1,0,1.500,0.500,30.000\n2,0,2.500,0.500,30.000\n"
RACK_LIST = b"rack,aisle,column,row,x,y,temperature\nR,cold,2,0,2.500,0.500,30.000\n"
DEAD_WARNING = b"heatmap: probe c is dead, and takes the reading of b\n"

# They all have the same grid.
Job = namedtuple("Job", "plan options listed warnings")
JOBS = [
    Job(PLAN, "", CELL_LIST, b""),
    Job(DEAD_PLAN, "", CELL_LIST, DEAD_WARNING),
    Job(RACK_PLAN, "--racks", RACK_LIST, DEAD_WARNING),
]

# The reason, by whether the grid shares the list's place and whether it shares the warnings'.
REFUSALS = {
    (True, False): b"the grid and the list would both go to standard output",
    (False, True): b"the grid and the warnings would both go to standard error",
    (True, True): (
        b"the grid and the list would both go to standard output, which is also standard error"
    ),
}

# Each redirection and each --out, with the place that it leads to.
LISTS = {"": "pipe", "> a": "a", ">> a": "a", "> b": "b", "> /dev/null": "nowhere"}
WARNINGS = {
    "": "error pipe",
    "2> e": "e",
    "2>> e": "e",
    "2>&1": "the list's",
    "2> /dev/null": "nowhere",
}
OUTS = {
    "a": "a",
    "./a": "a",
    "link-to-a": "a",
    "e": "e",
    "link-to-e": "e",
    "new": "new",
    "/dev/null": "nowhere",
    "/dev/stdout": "the list's",
    "/dev/fd/1": "the list's",
    "/dev/fd/3 3>&1": "the list's",
    "/dev/stderr": "the warnings'",
    "/dev/fd/2": "the warnings'",
    "/dev/fd/3 3>&2": "the warnings'",
}


def expect(job, list_to, warnings_to, out):
    """Returns the exit code, and what each place should hold."""
    list_place = LISTS[list_to]
    aliases = {"the list's": list_place}
    warnings_place = aliases.get(WARNINGS[warnings_to], WARNINGS[warnings_to])
    aliases["the warnings'"] = warnings_place
    grid_place = aliases.get(OUTS[out], OUTS[out])

    shares = tuple(grid_place == place != "nowhere" for place in (list_place, warnings_place))
    if any(shares):
        code, sent = 1, [(warnings_place, b"heatmap: " + REFUSALS[shares] + b"\n")]
    else:
        code = 0
        sent = [(grid_place, GRID), (warnings_place, job.warnings), (list_place, job.listed)]

    delivered = {"plan": job.plan}
    for place, contents in sent:
        if contents and place != "nowhere":
            delivered[place] = delivered.get(place, b"") + contents
    return code, delivered


def check(folder, job, list_to, warnings_to, out):
    (folder / "plan").write_bytes(job.plan)
    for name in "ae":
        (folder / name).touch()
        (folder / f"link-to-{name}").symlink_to(name)
    command = f'"$PROGRAM" {list_to} {warnings_to} fill plan -c 1 -t 27 {job.options} -o {out}'
    run = subprocess.run(command, shell=True, cwd=folder, capture_output=True)

    written = {path.name: path.read_bytes() for path in folder.iterdir() if not path.is_symlink()}
    written.update({"pipe": run.stdout, "error pipe": run.stderr})
    actual = (run.returncode, {place: contents for place, contents in written.items() if contents})

    expected = expect(job, list_to, warnings_to, out)
    if actual != expected:
        print(f"{command}\n  gave     {actual}\n  expected {expected}")
    return actual == expected


results = []
for case in itertools.product(JOBS, LISTS, WARNINGS, OUTS):
    with tempfile.TemporaryDirectory(dir=os.getcwd()) as folder:
        results.append(check(Path(folder), *case))
assert all(results), f"{results.count(False)} of {len(results)} runs went wrong"
