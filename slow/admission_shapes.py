#!/usr/bin/env python3
"""Times `admit` on a million candidates and 4,000 programmes, in the shapes that could be slow. It
works in the current folder, and needs 1 GB there.

    slow/admission_shapes.py PROGRAM
"""
import random
import subprocess
import sys
from pathlib import Path

sys.path.append(str(Path(__file__).resolve().parent.parent / "test"))
from exam_files import CANDIDATES, CHOICES_HEADER, FORTY, PROGRAMMES_HEADER, read_rules, write_lines

PROGRAM, PROGRAMMES = sys.argv[1], 4000
rng = random.Random(1)


def scores(path, marks):
    lines = (f"{at + 1:08},P{at % 63},{','.join(marks(at))}" for at in range(CANDIDATES))
    return write_lines(path, "id,province,a,b,c,d,e,f", lines)


def programmes(path, combinations, places):
    names = list(read_rules(combinations))
    lines = (f"Programme {at},{names[at % len(names)]},{places},," for at in range(PROGRAMMES))
    return [combinations, write_lines(path, PROGRAMMES_HEADER, lines)]


def choices(path, chosen, count=CANDIDATES):
    lines = (f"{at + 1:08},{';'.join(f'Programme {p}' for p in chosen())}" for at in range(count))
    return write_lines(path, CHOICES_HEADER, lines)


subprocess.run([PROGRAM, "generate", "--out", "usual.csv"], check=True)
fine = scores("fine.csv", lambda _: [f"{rng.randrange(10_000) / 1000}" for _ in range(6)])
tied = scores("tied.csv", lambda _: ["999999.999", "0.001", "999999.998"] * 2)
rising = scores("rising.csv", lambda at: [str(at)] * 6)
falling = scores("falling.csv", lambda at: [str(CANDIDATES - 1 - at)] * 6)
own = (f"C{at} = a + {1 + at / 1000:.3f}*b + c; d, e, f, a, b" for at in range(PROGRAMMES))
write_lines("c.txt", "# A combination for each programme", own)
shared, separate = programmes("p1.csv", FORTY, 150), programmes("p2.csv", "c.txt", 150)
spread = choices("spread.csv", lambda: rng.sample(range(PROGRAMMES), 5))
crowded = choices("crowded.csv", lambda: range(5))
long = choices("long.csv", lambda: range(PROGRAMMES), count=1250)

for shape, files in {
    "choices that are spread evenly": ["usual.csv", *shared, spread],
    "everyone wants the same five": ["usual.csv", *shared, crowded],
    "fine scores, and a combination each": [fine, *separate, spread],
    "the same, and everyone wants five": [fine, *separate, crowded],
    "everyone is tied": [tied, *separate, crowded],
    "each is ahead of the last": [rising, *separate, crowded],
    "each is behind the last": [falling, *separate, crowded],
    "lists of every programme": [falling, *programmes("p3.csv", "c.txt", 1), long],
}.items():
    command = [PROGRAM, "admit", *files, "--out", "admitted.csv"]
    subprocess.run(["time", "-f", f"{shape:36} %e s %M KB", *command], check=True)
