#!/usr/bin/env python3
"""Ranks a million candidates whose scores are too finely marked for a grid, so each is listed."""
import random
from pathlib import Path

from exam_files import CANDIDATES, HUNDREDTHS, write_columns
from reference import check_exam

rng = random.Random(2)


def paper(marks, absences):
    return rng.choices(marks + [""] * absences, k=CANDIDATES)


scores = {
    "id": [f"c{number}" for number in rng.sample(range(CANDIDATES), CANDIDATES)],
    "province": rng.choices([f"P{at}" for at in range(63)], weights=range(1, 64), k=CANDIDATES),
    "math": paper(HUNDREDTHS, 10),
    "art": paper(HUNDREDTHS, 100),
    "wide": paper(["0", "0.001", "500000", "999999.999"], 2),
    "vast": paper(["0", "999999.998", "999999.999"], 2),
}

# LONG's keys take several words, and its first leaves large crowds for the others to divide.
Path("rules.txt").write_text(
    "FINE = math + 1.5*art; art\nLONG = 999.999*wide + vast; vast, wide, math\n"
)
write_columns("scores.csv", scores)
check_exam(scores, "rules.txt", "P7")
