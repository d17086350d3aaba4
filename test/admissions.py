#!/usr/bin/env python3
"""Admits a million candidates, who have five choices each on average among 4,000 programmes.

Most of them want the same few. The results have to match a reference, at any thread count and in
any order of the lines, and have to come in seconds.
"""
import random
import time
from collections import defaultdict
from itertools import accumulate
from pathlib import Path

from exam_files import CHOICES_HEADER, FORTY, PROGRAMMES_HEADER, read_columns, read_rules, write_lines
from reference import appeal, exact, merits, run

RULES = read_rules(FORTY)
PROGRAMMES, MOST_SECONDS = 4000, 20
rng = random.Random(1)


def admit(*options, cores=7):
    start = time.perf_counter()
    printed = run("admit", "scores.csv", FORTY, "programmes.csv", "choices.csv", *options, cores=cores)
    assert time.perf_counter() - start < MOST_SECONDS
    return printed.decode().splitlines()[1:]


def hold_rounds(wishes, places):
    """Everyone who was refused asks for their next wish, and each programme keeps those who have
    fewer than its places strictly ahead. Returns each programme's merits, candidates and choices."""
    held, refused = defaultdict(list), range(len(wishes))
    left = [iter(own) for own in wishes]
    while refused:
        asked = set()
        for candidate in refused:
            if wish := next(left[candidate], None):
                programme, number, merit = wish
                held[programme].append((merit, candidate, number))
                asked.add(programme)
        refused = []
        for programme in asked:
            queue = held[programme]
            queue.sort(reverse=True)
            while len(queue) > places[programme] and (
                places[programme] == 0 or queue[-1][0] < queue[places[programme] - 1][0]
            ):
                refused.append(queue.pop()[1])
    return held


def text(millionths):
    return f"{millionths // 10**6}.{f'{millionths % 10**6:06}'.rstrip('0'):0<2}"


run("generate", "--out", "scores.csv")
scores = read_columns("scores.csv")
appeal(scores)

# The reference is slow to work out a combination's merits, so the programmes share four.
fields = {name: merits(RULES[name], scores) for name in ["A00", "C01", "A07", "SCIENCE"]}
programmes = [
    (f"Programme {at}", rng.choice(list(fields)), rng.choice([0, 1, 20, 100, 100, 300]),
     rng.choice(["", "", "15", "20.05"]), rng.choice(["", "", "", "", "P01", "P07"]))
    for at in range(PROGRAMMES)
]
programmes[0] = ("Programme 0", "C01", 50_000, "", "")
popularity = list(accumulate(1 / (1 + at) ** 1.2 for at in range(PROGRAMMES)))
lists = [
    list(dict.fromkeys(rng.choices(range(PROGRAMMES), cum_weights=popularity, k=rng.randrange(13))))
    for _ in scores["id"]
]
lists[-1] = list(range(PROGRAMMES))
assert sum(map(len, lists)) >= 5_000_000

wishes, applicants = [], [0] * PROGRAMMES
for candidate, (own, home) in enumerate(zip(lists, scores["province"])):
    wishes.append([])
    for number, at in enumerate(own, 1):
        _, combination, _, floor, province = programmes[at]
        merit = fields[combination][candidate]
        if merit and merit[0] >= (exact(floor, 6) or 0) and province in ("", home):
            wishes[-1].append((at, number, merit))
            applicants[at] += 1

held = hold_rounds(wishes, [programme[2] for programme in programmes])
cells, by_programme = [",,"] * len(lists), []
for at, (name, combination, places, _, _) in enumerate(programmes):
    marks = ","
    for merit, candidate, number in held[at]:
        cells[candidate] = f"{name},{number},{text(merit[0])}"
    if held[at]:
        total, *ties = held[at][-1][0]
        subjects = RULES[combination].partition("; ")[2].split(", ")
        marks = f"{text(total)}," + ";".join(f"{s}={text(t * 1000)}" for s, t in zip(subjects, ties))
    by_programme.append(f"{name},{places},{applicants[at]},{len(held[at])},{marks}")
by_candidate = [",".join(row) for row in zip(scores["id"], scores["province"], cells)]

programme_lines = [",".join(map(str, programme)) for programme in programmes]
write_lines("programmes.csv", PROGRAMMES_HEADER, programme_lines)
write_lines("choices.csv", CHOICES_HEADER, (
    f"{id},{';'.join(programmes[at][0] for at in own)}" for id, own in zip(scores["id"], lists)
))
for threads in [1, 4, 7]:
    assert admit("--appeals", "appeals.csv", "--threads", threads) == by_candidate, threads
    assert admit("--appeals", "appeals.csv", "--threads", threads, "--by-programme") == by_programme

for path in ["scores.csv", "programmes.csv", "choices.csv"]:
    header, *lines = Path(path).read_text().splitlines()
    rng.shuffle(lines)
    write_lines(path, header, lines)
assert sorted(admit("--appeals", "appeals.csv")) == by_candidate
