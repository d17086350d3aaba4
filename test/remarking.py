#!/usr/bin/env python3
"""Re-marks a paper for a million candidates. The rerun has to give what the corrected scores would
have, and be nearly as quick. It's timed on the CPU, since other scripts run beside this one."""
import os
import random
from pathlib import Path

from reference import run, write_columns

COMBINATIONS = Path(__file__).resolve().parent.parent / "examples" / "forty.txt"
PAPERS = "math literature english physics chemistry biology history geography civics".split()
HUNDREDTHS = [f"{mark // 100}.{mark % 100:02}" for mark in range(1001)]
COUNT = 1_000_000
rng = random.Random(1)


def cutoffs(*arguments):
    """Returns what's printed, and the seconds of CPU that it took."""
    start = os.times().children_user
    printed = run("cutoffs", "--places=1000", "--places=250000", *arguments)
    return printed, os.times().children_user - start


scores = {
    "id": [f"{at + 1:08}" for at in range(COUNT)],
    "province": [f"P{at % 63}" for at in range(COUNT)],
    **{paper: rng.choices(HUNDREDTHS, k=COUNT) for paper in PAPERS},
}
write_columns("scores.csv", scores)
scores["math"] = rng.choices(HUNDREDTHS, k=COUNT)
write_columns("corrected.csv", scores)
lines = [f"{id},math,{mark}\n" for id, mark in zip(scores["id"], scores["math"])]
rng.shuffle(lines)
Path("math.csv").write_text("id,subject,score\n" + "".join(lines))

expected, usual = cutoffs("corrected.csv", COMBINATIONS)
printed, seconds = cutoffs("scores.csv", COMBINATIONS, "--appeals", "math.csv")
assert printed == expected
assert seconds < 4 * usual, f"{seconds:.1f} s, against {usual:.1f} s with no appeals"
