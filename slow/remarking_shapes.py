#!/usr/bin/env python3
"""Times each command on a million candidates, after one paper is re-marked and after all nine. On
four cores they have to take under 5 s and under 10 s, and to give what the corrected scores do. It
works in the current folder, and needs 2 GB there.

    slow/remarking_shapes.py PROGRAM
"""
import filecmp
import random
import subprocess
import sys
import time
from pathlib import Path

PROGRAM, COUNT, PROGRAMMES = sys.argv[1], 1_000_000, 4000
FORTY = Path(__file__).resolve().parent.parent / "examples" / "forty.txt"
PAPERS = "math literature english physics chemistry biology history geography civics".split()
HUNDREDTHS = [f"{mark // 100}.{mark % 100:02}" for mark in range(1001)]
COMMANDS = {"standings": [], "cutoffs": ["--places=1000"], "admit": ["programmes.csv", "choices.csv"]}
rng = random.Random(1)


def write(path, header, lines):
    Path(path).write_text("\n".join([header, *lines, ""]))
    return path


def shuffled(items):
    return rng.sample(items, len(items))


def scores(path, marks, order):
    rows = list(map(",".join, zip(*marks)))
    lines = (f"{ids[at]},P{at % 63},{rows[at]}" for at in order)
    return write(path, f"id,province,{','.join(PAPERS)}", lines)


def rounds(name, lines, count):
    size = len(lines) // count
    parts = (lines[at * size:(at + 1) * size] for at in range(count))
    return [f"--appeals={write(f'{name}{at}.csv', 'id,subject,score', part)}" for at, part in enumerate(parts)]


def run(command, file, out, *options):
    start = time.perf_counter()
    subprocess.run([PROGRAM, command, file, FORTY, *COMMANDS[command], "--out", out, *options], check=True)
    return time.perf_counter() - start


# The ids have gaps, so that even rising ones have to be searched for.
ids = [f"{3 * at:08}" for at in range(COUNT)]
names = [line.split()[0] for line in FORTY.read_text().splitlines() if " = " in line]
offers = (f"P{at},{names[at % len(names)]},150,," for at in range(PROGRAMMES))
write("programmes.csv", "programme,combination,places,floor,province", offers)
wishes = (f"{id},{';'.join(f'P{at}' for at in rng.sample(range(PROGRAMMES), 5))}" for id in shuffled(ids))
write("choices.csv", "id,choices", wishes)

first, second = ([rng.choices(HUNDREDTHS, k=COUNT) for _ in PAPERS] for _ in range(2))
lines = [
    line
    for paper, marks in zip(PAPERS, second)
    for line in shuffled([f"{id},{paper},{mark}" for id, mark in zip(ids, marks)])
]
one = {"one paper": rounds("one", lines[:COUNT], 1)}
nine = {
    "nine, a file each": rounds("each", lines, 9),
    "nine in one file": rounds("all", shuffled(lines), 1),
    "nine in 450 files": rounds("many", lines, 450),
}

for order_name, order in {"rising": range(COUNT), "shuffled": shuffled(range(COUNT))}.items():
    scores("scores.csv", first, order)
    for shapes, marks, most in [(one, second[:1] + first[1:], 5), (nine, second, 10)]:
        scores("corrected.csv", marks, order)
        for command in COMMANDS:
            usual = run(command, "corrected.csv", "expected.csv")
            for shape, options in shapes.items():
                seconds = run(command, "scores.csv", "results.csv", *options)
                print(f"{order_name:8} scores, {shape:17} {command:9} {seconds:4.1f} s, or {usual:.1f} s with none")
                assert seconds < most and filecmp.cmp("results.csv", "expected.csv", shallow=False)
