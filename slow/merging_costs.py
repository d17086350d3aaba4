#!/usr/bin/env python3
"""Times each command on a million candidates, with no merges and with thirty. It works in the
current folder, and needs 1 GB there.

    slow/merging_costs.py PROGRAM
"""
import random
import subprocess
import sys
import time
from pathlib import Path
from statistics import median

sys.path.append(str(Path(__file__).resolve().parent.parent / "test"))
from exam_files import CANDIDATES, CHOICES_HEADER, FORTY, PROGRAMMES_HEADER, write_lines

PROGRAM, PROGRAMMES, RUNS = sys.argv[1], 4000, 9
MERGES = [f"--merge-province=P{31 + at}=P{1 + at:02}" for at in range(30)]
JOBS = {
    "standings": ["standings"],
    "nation": ["cutoffs", "--places=1000"],
    "province": ["cutoffs", "--places=1000", "--province=P07"],
    "admit": ["admit", "programmes.csv", "choices.csv"],
}
rng = random.Random(1)


def seconds(scores, job, merges):
    command, *rest = JOBS[job]
    start = time.perf_counter()
    subprocess.run([PROGRAM, command, scores, FORTY, *rest, *merges, "--out=out.csv"], check=True)
    return time.perf_counter() - start


subprocess.run([PROGRAM, "generate", "--out", "usual.csv"], check=True)
header, *lines = Path("usual.csv").read_text().splitlines()
rows = (line.split(",", 2) for line in lines)
write_lines("many.csv", header, (f"{id},P{rng.randint(1, 1000):02},{marks}" for id, _, marks in rows))
write_lines("programmes.csv", PROGRAMMES_HEADER, (
    f"N{at},A00,150,,{rng.choice(['', 'P07'])}" for at in range(PROGRAMMES)
))
write_lines("choices.csv", CHOICES_HEADER, (
    f"{at + 1:08},{';'.join(f'N{p}' for p in rng.sample(range(PROGRAMMES), 5))}" for at in range(CANDIDATES)
))

for shape, scores in {"63 provinces": "usual.csv", "1,000 provinces": "many.csv"}.items():
    for job in JOBS:
        pairs = [(seconds(scores, job, []), seconds(scores, job, MERGES)) for _ in range(RUNS)]
        plain, merged = map(median, zip(*pairs))
        print(f"{shape:16} {job:10} {plain:6.3f} s with none {merged:6.3f} s with thirty")
