#!/usr/bin/env python3
"""Times a results morning: five rounds of appeals, each followed by the standings, the nation's
cutoffs and one province's. It works in the current folder, and needs 1 GB there.

    slow/results_morning.py PROGRAM...

Several programs take turns, and have to write the same results.
"""
import hashlib
import os
import random
import subprocess
import sys
import time
from pathlib import Path
from statistics import mean

sys.path.append(str(Path(__file__).resolve().parent.parent / "test"))
from exam_files import APPEALS_HEADER, CANDIDATES, FORTY, PAPERS, write_lines

ROUNDS, APPEALS_A_ROUND = 5, 4000
PLACES = [f"--places={round(10 * 30_000 ** (at / 49))}" for at in range(50)]
JOBS = {
    "standings": ["standings"],
    "nation": ["cutoffs", *PLACES],
    "province": ["cutoffs", *PLACES, "--province", "P07"],
}


def appeals(rng):
    """Corrects scores to quarters of a point, which some papers can't otherwise give."""
    for _ in range(APPEALS_A_ROUND):
        yield f"{rng.randint(1, CANDIDATES):08},{rng.choice(PAPERS)},{rng.randint(0, 40) / 4}\n"


def run(program, job):
    """Returns the seconds that it took, its CPU's seconds, its peak in MB and its results' hash."""
    command, *options = JOBS[job]
    inputs = ["scores.csv", FORTY, "--appeals", "appeals.csv"]
    start = time.perf_counter()
    child = subprocess.Popen([program, command, *inputs, *options, "--out", f"{job}.csv"])
    _, status, usage = os.wait4(child.pid, 0)
    seconds = time.perf_counter() - start
    assert status == 0, (program, job)
    with open(f"{job}.csv", "rb") as file:
        digest = hashlib.file_digest(file, "sha256").digest()
    return seconds, usage.ru_utime + usage.ru_stime, usage.ru_maxrss / 1024, digest


def main(programs):
    subprocess.run([programs[0], "generate", "--out", "scores.csv"], check=True)
    write_lines("appeals.csv", APPEALS_HEADER, [])

    rng, runs = random.Random(1), {(program, job): [] for program in programs for job in JOBS}
    for _ in range(ROUNDS):
        with open("appeals.csv", "a") as file:
            file.writelines(appeals(rng))
        for job in JOBS:
            for program in programs:
                runs[program, job].append(run(program, job))
            assert len({runs[program, job][-1][3] for program in programs}) == 1, job

    for program in programs:
        print(f"{program}: {sum(run[0] for job in JOBS for run in runs[program, job]):.2f} s")
        for job in JOBS:
            seconds, cpu, peaks, _ = zip(*runs[program, job])
            print(f"  {job:10} {mean(seconds):6.3f} s {mean(cpu):6.3f} s of CPU {max(peaks):4.0f} MB")


main(sys.argv[1:])
