#!/usr/bin/env python3
"""Re-marks a paper for a million candidates, with the lines of each file in several orders, and the
appeals in one round or many. Each rerun has to give what the corrected scores would have, and be
nearly as quick. It's timed on the CPU, since other scripts run beside this one."""
import os
import random

from exam_files import CANDIDATES, FORTY, HUNDREDTHS, PAPERS, write_papers, write_rounds
from reference import run

rng = random.Random(1)

ORDERS = {
    "rising": range(CANDIDATES),
    "falling": range(CANDIDATES)[::-1],
    "shuffled": rng.sample(range(CANDIDATES), CANDIDATES),
}


def cutoffs(scores, *options):
    """Returns what's printed, and the seconds of CPU that it took."""
    start = os.times().children_user
    printed = run("cutoffs", scores, FORTY, "--places=1000", "--places=250000", *options)
    return printed, os.times().children_user - start


def write_scores(path, math, order):
    return write_papers(path, ids, [math, *others], order)


def write_appeals(name, order, rounds):
    return write_rounds(name, [f"{ids[at]},math,{remarked[at]}" for at in order], rounds)


ids = [f"{at + 1:08}" for at in range(CANDIDATES)]
others = [rng.choices(HUNDREDTHS, k=CANDIDATES) for _ in PAPERS[1:]]
remarked = rng.choices(HUNDREDTHS + [""], k=CANDIDATES)
expected, usual = cutoffs(write_scores("corrected.csv", remarked, ORDERS["rising"]))
appeals = {name: write_appeals(name, order, 1) for name, order in ORDERS.items()}
appeals["500 rounds of"] = write_appeals("round", ORDERS["shuffled"], 500)

slow = []
for marking, marks, order in [
    ("fine", HUNDREDTHS, "rising"),
    ("fine", HUNDREDTHS, "shuffled"),
    ("coarse", HUNDREDTHS[::25], "falling"),
]:
    scores = write_scores("scores.csv", rng.choices(marks, k=CANDIDATES), ORDERS[order])
    for name, options in appeals.items():
        printed, seconds = cutoffs(scores, *options)
        shape = f"{order} scores with {marking} math, and {name} appeals"
        assert printed == expected, shape
        if seconds >= 4 * usual:
            slow.append(f"{shape}: {seconds:.1f} s")

assert not slow, "\n".join([f"With no appeals it takes {usual:.1f} s.", *slow])
