#!/usr/bin/env python3
"""Ranks a million candidates in forty combinations, after appeals, with the built program.

The results have to be the same at any thread count, and have to match a reference that sorts. That
is slow, so it checks only one of the combinations, unless this script is given --all.
"""
import sys

from exam_files import FORTY, read_columns
from reference import check_exam, run

run("generate", "--out", "scores.csv")
scores = read_columns("scores.csv")
assert len(scores["id"]) == 1_000_000
check_exam(scores, FORTY, "P07", None if "--all" in sys.argv else ["SCIENCE"])
