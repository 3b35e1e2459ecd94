#!/usr/bin/env python3
"""Runs the built program, $PROGRAM, with a ruling on every score of a paper of 100,000 marks."""
import csv
import json
import os
import subprocess

MARKS = 100_000

# The papers are equally hard, and the board halves B's scores. It lists them from the top down.
rulings = [{"raw": raw, "reported": raw // 2} for raw in range(MARKS, -1, -1)]
plan = {
    "reference": "A",
    "scale": {"min": 0, "max": MARKS, "step": 1},
    "min_candidates": 1,
    "papers": [{"name": "A", "max": MARKS}, {"name": "B", "max": MARKS, "rulings": rulings}],
    "shared": [{"name": "Q", "max": 1, "papers": ["A", "B"]}],
}
with open("plan.json", "w") as file:
    json.dump(plan, file)
with open("scores.csv", "w") as file:
    file.write("paper,total,Q\nA,2,0\nA,3,1\nB,2,0\nB,3,1\n")

command = [os.environ["PROGRAM"], "plan.json", "scores.csv", "--out", "tables.csv"]
report = subprocess.check_output(command, text=True)
with open("tables.csv", encoding="utf-8-sig") as file:
    saved = [(row["paper"], int(row["raw"]), int(row["reported"])) for row in csv.DictReader(file)]

scores = range(MARKS + 1)
assert saved == [("A", raw, raw) for raw in scores] + [("B", raw, raw // 2) for raw in scores]
assert [line for line in report.splitlines() if "Ruling" in line] == [
    f"  Ruling: {raw} reports as {raw // 2} (calculated: {raw})." for raw in scores
]
