#!/usr/bin/env python3
"""Ranks a million candidates whose scores are too finely marked for a grid, so each is listed."""
import random
from pathlib import Path

from reference import check_exam, write_columns

COUNT = 1_000_000
rng = random.Random(2)


def paper(marks, absences):
    return rng.choices(marks + [""] * absences, k=COUNT)


hundredths = [f"{mark // 100}.{mark % 100:02}" for mark in range(1001)]
scores = {
    "id": [f"c{number}" for number in rng.sample(range(COUNT), COUNT)],
    "province": rng.choices([f"P{at}" for at in range(63)], weights=range(1, 64), k=COUNT),
    "math": paper(hundredths, 10),
    "art": paper(hundredths, 100),
    "wide": paper(["0", "0.001", "500000", "999999.999"], 2),
    "vast": paper(["0", "999999.998", "999999.999"], 2),
}

# LONG's keys take several words, and its first leaves large crowds for the others to divide.
Path("rules.txt").write_text(
    "FINE = math + 1.5*art; art\nLONG = 999.999*wide + vast; vast, wide, math\n"
)
write_columns("scores.csv", scores)
check_exam(scores, "rules.txt", "P7")
