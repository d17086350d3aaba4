#!/usr/bin/env python3
"""Ranks a million candidates in forty combinations, after appeals, with the built program.

The results have to be the same at any thread count, and have to match a reference that sorts. That
is slow, so it checks only one of the combinations, unless this script is given --all.
"""
import gc
import hashlib
import os
import random
import subprocess
import sys
from bisect import bisect_right
from collections import defaultdict
from decimal import Decimal
from functools import cache
from pathlib import Path

PROGRAM = os.environ["PROGRAM"]
COMBINATIONS = Path(__file__).resolve().parent.parent / "examples" / "forty.txt"
INPUTS = ["scores.csv", COMBINATIONS, "--appeals", "appeals.csv"]
PLACES = [1, 1000, 250_000, 2_000_000]


def run(*arguments, cores=4):
    environment = dict(os.environ, STET_CORES=str(cores))
    command = [PROGRAM, *map(str, arguments)]
    return subprocess.run(command, env=environment, check=True, stdout=subprocess.PIPE).stdout


@cache
def exact(text, places=3):
    return int(Decimal(text).scaleb(places)) if text else None


def read_columns(path, wanted=lambda name: True):
    with open(path) as file:
        names = next(file).rstrip("\n").split(",")
        columns = {at: [] for at, name in enumerate(names) if wanted(name)}
        for line in file:
            fields = line.rstrip("\n").split(",")
            assert len(fields) == len(names), line
            for at, column in columns.items():
                column.append(sys.intern(fields[at]))
    return {names[at]: column for at, column in columns.items()}


def appeal(scores):
    """Changes the scores, and writes the same changes as appeals."""
    rng = random.Random(1)
    subjects = list(scores)[2:]
    with open("appeals.csv", "w") as file:
        file.write("id,subject,score\n")
        for _ in range(20_000):
            at, subject = rng.randrange(len(scores["id"])), rng.choice(subjects)
            score = rng.choice(["", "0", "10.5", f"{rng.randrange(10)}.{rng.randrange(1000):03}"])
            scores[subject][at] = score
            file.write(f"{scores['id'][at]},{subject},{score}\n")


def merits(rule, scores):
    """Returns each candidate's total and tie-breaking scores, or None if they're excluded."""
    terms, _, ties = rule.replace(" ", "").partition(";")
    terms = [term.rpartition("*") for term in terms.split("+")]
    weights = [exact(weight or "1") for weight, _, _ in terms]
    subjects = [subject for _, _, subject in terms] + (ties.split(",") if ties else [])
    return [
        None if None in row else (sum(w * s for w, s in zip(weights, row)), *row[len(weights):])
        for row in zip(*(map(exact, scores[subject]) for subject in subjects))
    ]


def check(name, rule, scores, standings, cutoffs):
    everyone = merits(rule, scores)
    nation = sorted(merit for merit in everyone if merit)
    provinces = defaultdict(list)
    for merit, province in zip(everyone, scores["province"]):
        if merit:
            provinces[province].append(merit)
    for field in provinces.values():
        field.sort()

    written = zip(*(standings[f"{name}_{part}"] for part in ["total", "national", "provincial"]))
    for merit, province, cells in zip(everyone, scores["province"], written, strict=True):
        if merit is None:
            assert cells == ("", "", ""), (name, cells)
        else:
            ranks = [str(1 + len(f) - bisect_right(f, merit)) for f in (nation, provinces[province])]
            assert (exact(cells[0], 6), *cells[1:]) == (merit[0], *ranks), (name, merit, cells)

    for places in PLACES:
        last = nation[-min(places, len(nation))]
        candidates, admitted, total, ties = cutoffs[name, places]
        assert int(candidates) == len(nation), (name, places)
        assert int(admitted) == sum(merit >= last for merit in nation), (name, places)
        tie_scores = [exact(tie.partition("=")[2]) for tie in ties.split(";") if tie]
        assert (exact(total, 6), *tie_scores) == last, (name, places)


def main():
    gc.disable()  # It would keep visiting millions of live tuples.
    run("generate", "--out", "scores.csv")
    scores = read_columns("scores.csv")
    assert len(scores["id"]) == 1_000_000
    appeal(scores)

    run("standings", *INPUTS, "--out", "standings.csv")
    saved = hashlib.sha256(Path("standings.csv").read_bytes()).digest()
    ask_cutoffs = ["cutoffs", *INPUTS, *(f"--places={places}" for places in PLACES)]
    printed = run(*ask_cutoffs)
    for threads in [1, 7]:
        standings = run("standings", *INPUTS, "--threads", threads, cores=7)
        assert hashlib.sha256(standings).digest() == saved, threads
        assert run(*ask_cutoffs, "--threads", threads, cores=7) == printed, threads

    rows = (line.split(",") for line in printed.decode().splitlines()[1:])
    cutoffs = {(name, int(places)): rest for name, places, *rest in rows}
    lines = COMBINATIONS.read_text().splitlines()
    rules = dict(line.split(" = ") for line in lines if line and not line.startswith("#"))
    names = list(rules) if "--all" in sys.argv else ["SCIENCE"]
    wanted = {"id", "province", *names}
    standings = read_columns("standings.csv", lambda column: column.split("_")[0] in wanted)
    assert standings["id"] == scores["id"] and standings["province"] == scores["province"]
    for name in names:
        check(name, rules[name], scores, standings, cutoffs)


main()
