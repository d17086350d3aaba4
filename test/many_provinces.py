#!/usr/bin/env python3
"""Ranks a million candidates in the most provinces that a byte can number, and then in more."""
import random
from pathlib import Path

from reference import check_exam, write_columns

COUNT = 1_000_000
rng = random.Random(3)
quarters = [str(mark / 4) for mark in range(41)] + [""]
Path("rules.txt").write_text("A = math + 2*art; art\n")

for provinces in [254, 1000]:
    scores = {
        "id": [str(number) for number in range(COUNT)],
        "province": rng.choices([f"P{at}" for at in range(provinces - 1)], k=COUNT),
        "math": rng.choices(quarters, k=COUNT),
        "art": rng.choices(quarters, k=COUNT),
    }

    # The reader's sample doesn't have this province, so it gets the highest number.
    scores["province"][-300:] = ["last"] * 300
    write_columns("scores.csv", scores)
    check_exam(scores, "rules.txt", "last")
