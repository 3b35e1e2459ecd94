#!/usr/bin/env python3
"""Runs the built program, $PROGRAM, on a million candidates with 20 shared questions.

Papers A and B are equally hard, and B's sitting is stronger. Half of it saw three of the shared
questions beforehand. Only those may be set aside, and the sitting should then gain next to nothing.
"""
import csv
import json
import math
import os
import random
import re
import subprocess

CANDIDATES = 500_000  # on each paper
BATCH = 100  # Candidates share an ability in batches, to save time.
SHARED = [f"Q{number}" for number in range(1, 21)]
LEAKED = {"Q3", "Q11", "Q17"}
DIFFICULTIES = [(at - 9.5) / 10 for at in range(20)]  # of the shared questions, and of 20 others


def write_scores(paper, mean_ability, share_who_saw):
    """Returns how many marks the leak added to the average total."""
    unearned = 0
    with open(f"{paper}.csv", "w", newline="") as file:
        sheet = csv.writer(file)
        sheet.writerow(["paper", "total", *SHARED])
        for _ in range(CANDIDATES // BATCH):
            ability = random.gauss(mean_ability, 1)
            chances = [1 / (1 + math.exp(difficulty - ability)) for difficulty in 2 * DIFFICULTIES]
            if random.random() < share_who_saw:
                for at in map(SHARED.index, LEAKED):
                    unearned += BATCH * (1 - chances[at])
                    chances[at] = 1
            drawn = [[1 if random.random() < chance else 0 for _ in range(BATCH)] for chance in chances]
            sheet.writerows([paper, sum(marks), *marks[:20]] for marks in zip(*drawn))
    return unearned / CANDIDATES


def run(leaked_on=(), **settings):
    """Returns the report, and B's equivalents."""
    shared = [
        {"name": name, "max": 1, "papers": ["A", "B"], "leaked_on": leaked_on if name in LEAKED else []}
        for name in SHARED
    ]
    plan = {
        "reference": "A",
        "scale": {"min": 0, "max": 10, "step": 0.25},
        "papers": [{"name": paper, "max": 40} for paper in "AB"],
        "shared": shared,
        **settings,
    }
    with open("plan.json", "w") as file:
        json.dump(plan, file)
    command = [os.environ["PROGRAM"], "plan.json", "A.csv", "B.csv", "--out", "tables.csv"]
    report = subprocess.check_output(command, text=True, timeout=60)
    with open("tables.csv", encoding="utf-8-sig") as file:
        return report, [float(row["equivalent"]) for row in csv.DictReader(file) if row["paper"] == "B"]


random.seed(1)
write_scores("A", 0, 0)
unearned = write_scores("B", 0.2, 0.5)

report, screened = run()
drifts = re.findall(r"^  (Q\d+): \d+% easier on (\w)\.$", report, re.MULTILINE)
assert sorted(drifts) == sorted((name, "B") for name in LEAKED), report
assert "42% of marks shared" in report, report

# Knowing of the leak gives the same table as finding it.
report, declared = run(leaked_on=["B"])
assert "  Q3: leaked.\n  Q11: leaked.\n  Q17: leaked.\n\n" in report and declared == screened, report

# The papers are equally hard, so a fair table takes back what the leak gave to a middling candidate.
# Shared questions understate the gap between the sittings, which leaves an error of about 0.2.
report, unscreened = run(max_drift=100)
assert "Set aside" not in report, report
error, unscreened_error = (abs(table[22] - (22 - unearned)) for table in [screened, unscreened])
print(f"off by {error:.2f} of 40 marks, and by {unscreened_error:.2f} with nothing set aside")
assert error < 0.25 and unscreened_error > 0.75
