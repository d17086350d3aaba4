"""Reads and writes the files of a full-size exam, for the scripts here and in slow/."""
import sys
from pathlib import Path

CANDIDATES = 1_000_000
FORTY = Path(__file__).resolve().parent.parent / "examples" / "forty.txt"

# The subjects that FORTY uses, and marks that are too fine for a grid.
PAPERS = "math literature english physics chemistry biology history geography civics".split()
HUNDREDTHS = [f"{mark // 100}.{mark % 100:02}" for mark in range(1001)]

APPEALS_HEADER = "id,subject,score"
PROGRAMMES_HEADER = "programme,combination,places,floor,province"
CHOICES_HEADER = "id,choices"


def write_lines(path, header, lines):
    with open(path, "w") as file:
        file.write(f"{header}\n")
        file.writelines(f"{line}\n" for line in lines)
    return path


def write_columns(path, columns):
    return write_lines(path, ",".join(columns), map(",".join, zip(*columns.values())))


def read_columns(path, wanted=lambda name: True):
    with open(path) as file:
        names = next(file).rstrip("\n").split(",")
        columns = {at: [] for at, name in enumerate(names) if wanted(name)}
        for line in file:
            fields = line.rstrip("\n").split(",")
            assert len(fields) == len(names), line
            for at, column in columns.items():
                column.append(sys.intern(fields[at]))
    return {names[at]: column for at, column in columns.items()}


def read_rules(path):
    """Returns each combination's rule, by its name."""
    lines = Path(path).read_text().splitlines()
    return dict(line.split(" = ") for line in lines if line and not line.startswith("#"))


def write_papers(path, ids, marks, order):
    """Writes the scores of the candidates in that order. `marks` has a column for each of PAPERS."""
    rows = list(map(",".join, zip(*marks)))
    lines = (f"{ids[at]},P{at % 63},{rows[at]}" for at in order)
    return write_lines(path, f"id,province,{','.join(PAPERS)}", lines)


def write_rounds(name, appeals, count):
    """Shares the appeals among that many files, in order, and returns the options that name them."""
    shares = (appeals[at * len(appeals) // count:(at + 1) * len(appeals) // count] for at in range(count))
    paths = (write_lines(f"{name}{at}.csv", APPEALS_HEADER, share) for at, share in enumerate(shares))
    return [f"--appeals={path}" for path in paths]


def write_exam_in_provinces(rng, names):
    """Writes rules.txt and scores.csv, and returns the scores. The last 300 candidates are from one
    more province, `last`, which the reader's sample doesn't have. So it gets the highest number."""
    quarters = [str(mark / 4) for mark in range(41)] + [""]
    scores = {
        "id": [str(number) for number in range(CANDIDATES)],
        "province": rng.choices(names, k=CANDIDATES),
        "math": rng.choices(quarters, k=CANDIDATES),
        "art": rng.choices(quarters, k=CANDIDATES),
    }
    scores["province"][-300:] = ["last"] * 300
    Path("rules.txt").write_text("A = math + 2*art; art\n")
    write_columns("scores.csv", scores)
    return scores
