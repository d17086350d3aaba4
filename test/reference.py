"""Checks the built program against a reference that sorts. The scripts here share it."""
import gc
import hashlib
import os
import random
import subprocess
from bisect import bisect_right
from collections import defaultdict
from decimal import Decimal
from functools import cache
from pathlib import Path

from exam_files import APPEALS_HEADER, read_columns, read_rules, write_lines

PROGRAM = os.environ["PROGRAM"]
PLACES = [1, 1000, 250_000, 2_000_000]

gc.disable()  # It would keep visiting millions of live tuples.


def run(*arguments, cores=4):
    environment = dict(os.environ, STET_CORES=str(cores))
    command = [PROGRAM, *map(str, arguments)]
    return subprocess.run(command, env=environment, check=True, stdout=subprocess.PIPE).stdout


@cache
def exact(text, places=3):
    return int(Decimal(text).scaleb(places)) if text else None


def appeal(scores):
    """Changes the scores, and writes the same changes as appeals."""
    rng = random.Random(1)
    subjects = list(scores)[2:]
    lines = []
    for _ in range(20_000):
        at, subject = rng.randrange(len(scores["id"])), rng.choice(subjects)
        score = rng.choice(["", "0", "10.5", f"{rng.randrange(10)}.{rng.randrange(1000):03}"])
        scores[subject][at] = score
        lines.append(f"{scores['id'][at]},{subject},{score}")
    write_lines("appeals.csv", APPEALS_HEADER, lines)


def merits(rule, scores):
    """Returns each candidate's total and tie-breaking scores, or None if they're excluded."""
    terms, _, ties = rule.replace(" ", "").partition(";")
    terms = [term.rpartition("*") for term in terms.split("+")]
    weights = [exact(weight or "1") for weight, _, _ in terms]
    subjects = [subject for _, _, subject in terms] + (ties.split(",") if ties else [])
    return [
        None if None in row else (sum(w * s for w, s in zip(weights, row)), *row[len(weights):])
        for row in zip(*(map(exact, scores[subject]) for subject in subjects))
    ]


def check_standings(name, everyone, scores, standings):
    nation = sorted(merit for merit in everyone if merit)
    provinces = defaultdict(list)
    for merit, province in zip(everyone, scores["province"]):
        if merit:
            provinces[province].append(merit)
    for field in provinces.values():
        field.sort()

    written = zip(*(standings[f"{name}_{part}"] for part in ["total", "national", "provincial"]))
    for merit, province, cells in zip(everyone, scores["province"], written, strict=True):
        if merit is None:
            assert cells == ("", "", ""), (name, cells)
        else:
            ranks = [str(1 + len(f) - bisect_right(f, merit)) for f in (nation, provinces[province])]
            assert (exact(cells[0], 6), *cells[1:]) == (merit[0], *ranks), (name, merit, cells)


def check_cutoffs(name, competing, cutoffs):
    field = sorted(merit for merit in competing if merit)
    for places in PLACES:
        last = field[-min(places, len(field))]
        candidates, admitted, total, ties = cutoffs[name, places]
        assert int(candidates) == len(field), (name, places)
        assert int(admitted) == sum(merit >= last for merit in field), (name, places)
        tie_scores = [exact(tie.partition("=")[2]) for tie in ties.split(";") if tie]
        assert (exact(total, 6), *tie_scores) == last, (name, places)


def parse_cutoffs(printed):
    rows = (line.split(",") for line in printed.decode().splitlines()[1:])
    return {(name, int(places)): rest for name, places, *rest in rows}


def check_exam(scores, combinations, province, names=None, options=()):
    """Appeals some of the scores, which scores.csv has, and checks the standings, the nation's
    cutoffs and one province's. They have to be the same at any thread count, and those of the
    combinations that are named, or else of all, have to match the reference."""
    appeal(scores)
    inputs = ["scores.csv", combinations, "--appeals", "appeals.csv", *options]
    run("standings", *inputs, "--out", "standings.csv")
    saved = hashlib.sha256(Path("standings.csv").read_bytes()).digest()
    ask_nation = ["cutoffs", *inputs, *(f"--places={places}" for places in PLACES)]
    ask_province = [*ask_nation, "--province", province]
    national, provincial = run(*ask_nation), run(*ask_province)
    for threads in [1, 7]:
        standings = run("standings", *inputs, "--threads", threads, cores=7)
        assert hashlib.sha256(standings).digest() == saved, threads
        assert run(*ask_nation, "--threads", threads, cores=7) == national, threads
        assert run(*ask_province, "--threads", threads, cores=7) == provincial, threads

    rules = read_rules(combinations)
    names = names or list(rules)
    wanted = {"id", "province", *names}
    standings = read_columns("standings.csv", lambda column: column.split("_")[0] in wanted)
    assert standings["id"] == scores["id"] and standings["province"] == scores["province"]
    for name in names:
        everyone = merits(rules[name], scores)
        from_there = [merit for merit, home in zip(everyone, scores["province"]) if home == province]
        check_standings(name, everyone, scores, standings)
        check_cutoffs(name, everyone, parse_cutoffs(national))
        check_cutoffs(name, from_there, parse_cutoffs(provincial))
