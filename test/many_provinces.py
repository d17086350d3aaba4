#!/usr/bin/env python3
"""Ranks a million candidates in the most provinces that a byte can number, and then in more."""
import random

from exam_files import write_exam_in_provinces
from reference import check_exam

rng = random.Random(3)

for provinces in [254, 1000]:
    scores = write_exam_in_provinces(rng, [f"P{at}" for at in range(provinces - 1)])
    check_exam(scores, "rules.txt", "last")
