#!/bin/sh
set -eu
# Runs the built program, $PROGRAM, with its real Python. Paper B is one mark harder than paper A.
cat > plan.json <<'END'
{
  "reference": "A",
  "scale": {"min": 0, "max": 10, "step": 0.5},
  "min_candidates": 1,
  "papers": [{"name": "A", "max": 4}, {"name": "B", "max": 4}],
  "shared": [{"name": "Q", "max": 1, "papers": ["A", "B"]}]
}
END
printf 'paper,total,Q\nA,2,0\nA,3,1\nB,1,0\nB,2,1\n' > scores.csv
"$PROGRAM" plan.json scores.csv --out tables.csv
grep -qx 'B,2,7.5,3,2,' tables.csv
