#!/usr/bin/env python3
"""Runs the built program, $PROGRAM, on 365 sittings of 100 candidates with 20 shared questions.

The papers are equally hard, and every two of them could make a link.
"""
import csv
import json
import os
import random
import subprocess

PAPERS = [f"P{day}" for day in range(365)]
SHARED = [f"Q{number}" for number in range(20)]

plan = {
    "reference": "P0",
    "scale": {"min": 0, "max": 10, "step": 0.25},
    "papers": [{"name": paper, "max": 100} for paper in PAPERS],
    "shared": [{"name": name, "max": 1, "papers": PAPERS} for name in SHARED],
}
with open("plan.json", "w") as file:
    json.dump(plan, file)

random.seed(1)
with open("scores.csv", "w", newline="") as file:
    sheet = csv.writer(file)
    sheet.writerow(["paper", "total", *SHARED])
    for paper in 100 * PAPERS:
        ability = random.betavariate(4, 4)
        marks = [int(random.random() < ability) for _ in range(100)]
        sheet.writerow([paper, sum(marks), *marks[:20]])

command = [os.environ["PROGRAM"], "plan.json", "scores.csv", "--out", "tables.csv"]
report = subprocess.check_output(command, text=True, timeout=30)
assert report.count("Linked to P0 by the linear method.") == 364, report

with open("tables.csv", encoding="utf-8-sig") as file:
    middles = [float(row["equivalent"]) for row in csv.DictReader(file) if row["raw"] == "50"]
assert len(middles) == 365 and all(45 < middle < 55 for middle in middles), middles
