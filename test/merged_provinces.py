#!/usr/bin/env python3
"""Ranks a million candidates after merges: thirty that leave just as many provinces as a byte can
number, and then hundreds that leave more."""
import random
from pathlib import Path

from reference import check_exam, write_columns

COUNT = 1_000_000
rng = random.Random(4)
quarters = [str(mark / 4) for mark in range(41)] + [""]
Path("rules.txt").write_text("A = math + 2*art; art\n")

for provinces, merged in [(283, 30), (1000, 400)]:
    names = [f"P{at}" for at in range(provinces - 1)]
    scores = {
        "id": [str(number) for number in range(COUNT)],
        "province": rng.choices(names, k=COUNT),
        "math": rng.choices(quarters, k=COUNT),
        "art": rng.choices(quarters, k=COUNT),
    }

    # The reader's sample doesn't have this province.
    scores["province"][-300:] = ["last"] * 300
    write_columns("scores.csv", scores)

    rng.shuffle(names)
    merges = {old: rng.choice(names[merged:]) for old in names[:merged - 1]}
    merges |= {"last": "Miền Trung", names[0]: "Miền Trung"}
    scores["province"] = [merges.get(name, name) for name in scores["province"]]
    assert len(set(scores["province"])) == provinces - merged + 1
    options = [f"--merge-province={old}={new}" for old, new in merges.items()]
    check_exam(scores, "rules.txt", "Miền Trung", options=options)
