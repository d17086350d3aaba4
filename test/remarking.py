#!/usr/bin/env python3
"""Re-marks a paper for a million candidates, with the lines of each file in several orders, and the
appeals in one round or many. Each rerun has to give what the corrected scores would have, and be
nearly as quick. It's timed on the CPU, since other scripts run beside this one."""
import os
import random
from pathlib import Path

from reference import run

COMBINATIONS = Path(__file__).resolve().parent.parent / "examples" / "forty.txt"
PAPERS = "math literature english physics chemistry biology history geography civics".split()
HUNDREDTHS = [f"{mark // 100}.{mark % 100:02}" for mark in range(1001)]
COUNT = 1_000_000
rng = random.Random(1)

ORDERS = {"rising": range(COUNT), "falling": range(COUNT)[::-1], "shuffled": rng.sample(range(COUNT), COUNT)}


def cutoffs(scores, *options):
    """Returns what's printed, and the seconds of CPU that it took."""
    start = os.times().children_user
    printed = run("cutoffs", scores, COMBINATIONS, "--places=1000", "--places=250000", *options)
    return printed, os.times().children_user - start


def write_scores(path, math, order):
    lines = [f"{at + 1:08},P{at % 63},{math[at]},{others[at]}\n" for at in order]
    Path(path).write_text(f"id,province,{','.join(PAPERS)}\n" + "".join(lines))
    return path


def write_rounds(name, order, count):
    """Returns the options that name the rounds."""
    lines = [f"{at + 1:08},math,{remarked[at]}\n" for at in order]
    for at in range(count):
        Path(f"{name}{at}.csv").write_text("id,subject,score\n" + "".join(lines[at::count]))
    return [f"--appeals={name}{at}.csv" for at in range(count)]


others = list(map(",".join, zip(*(rng.choices(HUNDREDTHS, k=COUNT) for _ in PAPERS[1:]))))
remarked = rng.choices(HUNDREDTHS + [""], k=COUNT)
expected, usual = cutoffs(write_scores("corrected.csv", remarked, ORDERS["rising"]))
appeals = {name: write_rounds(name, order, 1) for name, order in ORDERS.items()}
appeals["500 rounds of"] = write_rounds("round", ORDERS["shuffled"], 500)

slow = []
for marking, marks, order in [
    ("fine", HUNDREDTHS, "rising"),
    ("fine", HUNDREDTHS, "shuffled"),
    ("coarse", HUNDREDTHS[::25], "falling"),
]:
    scores = write_scores("scores.csv", rng.choices(marks, k=COUNT), ORDERS[order])
    for name, options in appeals.items():
        printed, seconds = cutoffs(scores, *options)
        shape = f"{order} scores with {marking} math, and {name} appeals"
        assert printed == expected, shape
        if seconds >= 4 * usual:
            slow.append(f"{shape}: {seconds:.1f} s")

assert not slow, "\n".join([f"With no appeals it takes {usual:.1f} s.", *slow])
