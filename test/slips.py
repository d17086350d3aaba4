#!/usr/bin/env python3
"""Puts slips far into a million candidates' scores. Each has to be refused, at any thread count."""
import os
import subprocess
from pathlib import Path

from exam_files import FORTY
from reference import PROGRAM, run

CUTOFFS = ["cutoffs", "--places", "1000", "--province", "P07"]

header, *lines = run("generate").decode().splitlines(keepends=True)


def scores_with(*changes):
    """Each change is a candidate's number, a column and its new field."""
    changed = lines.copy()
    for number, column, field in changes:
        fields = changed[number - 1].split(",")
        fields[column] = field
        changed[number - 1] = ",".join(fields)
    return (header + "".join(changed)).encode()


def expect_refusal(scores, message, *options, line=None):
    """The scores are read in pieces from a file, and whole from a pipe."""
    Path("scores.csv").write_bytes(scores)
    for command, file, threads in [
        (["standings"], "scores.csv", "1"),
        (CUTOFFS, "scores.csv", "7"),
        (["standings"], "/dev/stdin", "4"),
    ]:
        ended = subprocess.run(
            [PROGRAM, *command, file, FORTY, "--threads", threads, *options],
            env=dict(os.environ, STET_CORES="7"),
            input=scores,
            capture_output=True,
        )
        place = f"{file}:{line}" if line else file
        expected = (1, b"", f"ranks: {place}: {message}\n")
        assert (ended.returncode, ended.stdout, ended.stderr.decode()) == expected, ended.stderr


expect_refusal(
    scores_with((600_000, 1, "Hu\u1ebf"), (700_000, 1, "hue\u0302\u0301"), (900_000, 1, "p01")),
    'one province is spelled "Hu\u1ebf" for candidate 00600000, '
    'and "hue\u0302\u0301" for candidate 00700000',
)
expect_refusal(
    scores_with()[:-2],
    "the file may have been cut short. If it's whole, add a line break at its end",
)
expect_refusal(
    scores_with((600_000, 0, "id"), (600_000, 1, "province")), "the header is repeated", line=600_001
)
expect_refusal(
    scores_with((600_000, 0, "\ufeff00000004")),
    "the id has white space in it that isn't an ordinary space",
    line=600_001,
)
expect_refusal(
    scores_with((600_000, 4, "10.001"), (600_000, 5, "85"), (900_000, 2, "85")),
    "candidate 00600000 has 10.001 in english, above its top mark of 10.00",
    "--top-mark=10",
)

# Once appeals have put those scores right, the top mark changes nothing.
Path("first.csv").write_text("id,subject,score\n00600000,english,10\n00600000,physics,58\n")
Path("second.csv").write_text("id,subject,score\n00600000,physics,8.5\n00900000,math,\n")
rounds = ["--appeals", "first.csv", "--appeals", "second.csv"]
appealed = run(*CUTOFFS, "scores.csv", FORTY, *rounds, "--top-mark=10")
Path("scores.csv").write_bytes(scores_with((600_000, 4, "10"), (600_000, 5, "8.5"), (900_000, 2, "")))
assert appealed == run(*CUTOFFS, "scores.csv", FORTY)
