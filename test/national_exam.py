#!/usr/bin/env python3
"""Runs the built program, $PROGRAM, on a simulated exam of a national size.

The sittings differ in ability and the papers in difficulty. Both are known here, so the tables can
be judged by what matters: a candidate should expect the same reported score from any paper.
"""
import csv
import json
import math
import os
import random
import subprocess

QUESTIONS = 16  # in each of a paper's three blocks
BLOCKS = {"AB": 0, "BC": 0.1, "CD": 0, "a1": 0, "a2": 0, "b": 1.5, "c": -1.5, "d1": 0.8, "d2": 0.8}
SHARED = ["AB", "BC", "CD"]

# Each paper's blocks, its number of candidates, and their mean ability.
PAPERS = {
    "A": (["AB", "a1", "a2"], 700_000, 0),
    "B": (["AB", "BC", "b"], 500_000, 0.4),
    "C": (["BC", "CD", "c"], 900, -0.1),
    "D": (["CD", "d1", "d2"], 90, 0.2),
}

# How far off each table may be, on the scale of 0 to 10. Shared questions understate the gap between
# two groups, which costs about 0.15 here. C and D also rest on a straight line between two very
# unlike papers, which costs about 0.25 more.
TOLERANCES = {"B": 0.25, "C": 0.5, "D": 0.5}


def block_chances(ability, block):
    """Returns the chance of each score on a block, whose questions are all as hard as each other."""
    right = 1 / (1 + math.exp(BLOCKS[block] - ability))
    return [math.comb(QUESTIONS, n) * right**n * (1 - right) ** (QUESTIONS - n) for n in range(QUESTIONS + 1)]


def write_scores(paper):
    blocks, candidates, mean_ability = PAPERS[paper]
    batch = max(candidates // 10_000, 1)  # Candidates share an ability in batches, to save time.
    with open(f"{paper}.csv", "w", newline="") as file:
        sheet = csv.writer(file)
        shared = [block for block in blocks if block in SHARED]
        sheet.writerow(["paper", "total", *shared])
        for _ in range(candidates // batch):
            ability = random.gauss(mean_ability, 1)
            drawn = [random.choices(range(QUESTIONS + 1), block_chances(ability, b), k=batch) for b in blocks]
            sheet.writerows([paper, sum(marks), *marks[:len(shared)]] for marks in zip(*drawn))


def expected_score(table, paper, ability):
    first, second, third = (list(enumerate(block_chances(ability, block))) for block in PAPERS[paper][0])
    return sum(p * q * r * table[i + j + k] for i, p in first for j, q in second for k, r in third)


random.seed(1)
for paper in PAPERS:
    write_scores(paper)
plan = {
    "reference": "A",
    "scale": {"min": 0, "max": 10, "step": 0.01},
    "papers": [{"name": paper, "max": 3 * QUESTIONS} for paper in PAPERS],
    "shared": [{"name": block, "max": QUESTIONS, "papers": list(block)} for block in SHARED],
}
with open("plan.json", "w") as file:
    json.dump(plan, file)

command = [os.environ["PROGRAM"], "plan.json", *(f"{paper}.csv" for paper in PAPERS), "--out", "tables.csv"]
report = subprocess.check_output(command, text=True)
for link in ["A by the percentile", "B by the linear", "C by the mean"]:
    assert f"Linked to {link} method" in report, report

tables = {paper: [] for paper in PAPERS}
with open("tables.csv", encoding="utf-8-sig") as file:
    for row in csv.DictReader(file):
        tables[row["paper"]].append(float(row["reported"]))

for paper, tolerance in TOLERANCES.items():
    table = tables[paper]
    assert len(table) == 3 * QUESTIONS + 1 and table == sorted(table) and 0 <= table[0] and table[-1] <= 10
    for ability in [-0.5, 0, 0.5, 1]:
        fair = expected_score(tables["A"], "A", ability)
        unconverted_error = abs(expected_score(tables["A"], paper, ability) - fair)
        error = abs(expected_score(table, paper, ability) - fair)
        print(f"{paper} at ability {ability}: off by {error:.2f}, and by {unconverted_error:.2f} unconverted")
        assert error < tolerance < unconverted_error
