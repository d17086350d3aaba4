#!/usr/bin/env python3
"""Ranks a million candidates after merges: thirty that leave just as many provinces as a byte can
number, and then hundreds that leave more."""
import random

from exam_files import write_exam_in_provinces
from reference import check_exam

rng = random.Random(4)

for provinces, merged in [(283, 30), (1000, 400)]:
    names = [f"P{at}" for at in range(provinces - 1)]
    scores = write_exam_in_provinces(rng, names)

    rng.shuffle(names)
    merges = {old: rng.choice(names[merged:]) for old in names[:merged - 1]}
    merges |= {"last": "Miền Trung", names[0]: "Miền Trung"}
    scores["province"] = [merges.get(name, name) for name in scores["province"]]
    assert len(set(scores["province"])) == provinces - merged + 1
    options = [f"--merge-province={old}={new}" for old, new in merges.items()]
    check_exam(scores, "rules.txt", "Miền Trung", options=options)
