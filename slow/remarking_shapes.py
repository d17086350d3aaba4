#!/usr/bin/env python3
"""Times each command on a million candidates, after one paper is re-marked and after all nine. On
four cores they have to take under 5 s and under 10 s, and to give what the corrected scores do. It
works in the current folder, and needs 2 GB there.

    slow/remarking_shapes.py PROGRAM
"""
import filecmp
import random
import subprocess
import sys
import time
from pathlib import Path

sys.path.append(str(Path(__file__).resolve().parent.parent / "test"))
from exam_files import (
    CANDIDATES, CHOICES_HEADER, FORTY, HUNDREDTHS, PAPERS, PROGRAMMES_HEADER, read_rules,
    write_lines, write_papers, write_rounds,
)

PROGRAM, PROGRAMMES = sys.argv[1], 4000
COMMANDS = {"standings": [], "cutoffs": ["--places=1000"], "admit": ["programmes.csv", "choices.csv"]}
rng = random.Random(1)


def shuffled(items):
    return rng.sample(items, len(items))


def run(command, file, out, *options):
    start = time.perf_counter()
    subprocess.run([PROGRAM, command, file, FORTY, *COMMANDS[command], "--out", out, *options], check=True)
    return time.perf_counter() - start


# The ids have gaps, so that even rising ones have to be searched for.
ids = [f"{3 * at:08}" for at in range(CANDIDATES)]
names = list(read_rules(FORTY))
offers = (f"P{at},{names[at % len(names)]},150,," for at in range(PROGRAMMES))
write_lines("programmes.csv", PROGRAMMES_HEADER, offers)
wishes = (f"{id},{';'.join(f'P{at}' for at in rng.sample(range(PROGRAMMES), 5))}" for id in shuffled(ids))
write_lines("choices.csv", CHOICES_HEADER, wishes)

first, second = ([rng.choices(HUNDREDTHS, k=CANDIDATES) for _ in PAPERS] for _ in range(2))
lines = [
    line
    for paper, marks in zip(PAPERS, second)
    for line in shuffled([f"{id},{paper},{mark}" for id, mark in zip(ids, marks)])
]
one = {"one paper": write_rounds("one", lines[:CANDIDATES], 1)}
nine = {
    "nine, a file each": write_rounds("each", lines, 9),
    "nine in one file": write_rounds("all", shuffled(lines), 1),
    "nine in 450 files": write_rounds("many", lines, 450),
}

for order_name, order in {"rising": range(CANDIDATES), "shuffled": shuffled(range(CANDIDATES))}.items():
    write_papers("scores.csv", ids, first, order)
    for shapes, marks, most in [(one, second[:1] + first[1:], 5), (nine, second, 10)]:
        write_papers("corrected.csv", ids, marks, order)
        for command in COMMANDS:
            usual = run(command, "corrected.csv", "expected.csv")
            for shape, options in shapes.items():
                seconds = run(command, "scores.csv", "results.csv", *options)
                print(f"{order_name:8} scores, {shape:17} {command:9} {seconds:4.1f} s, or {usual:.1f} s with none")
                assert seconds < most and filecmp.cmp("results.csv", "expected.csv", shallow=False)
