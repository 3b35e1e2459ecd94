#!/bin/sh
set -eu
# Runs the built program, $PROGRAM, with its real Python. Paper B is one mark harder than paper A.
cat > plan.json <<'END'
{
  "reference": "A",
  "scale": {"min": 0, "max": 10, "step": 0.5},
  "min_candidates": 1,
  "papers": [{"name": "A", "max": 4}, {"name": "B", "max": 4}],
  "shared": [{"name": "Q", "max": 1, "papers": ["A", "B"]}]
}
END
printf 'paper,total,Q\nA,2,0\nA,3,1\nB,1,0\nB,2,1\n' > scores.csv
"$PROGRAM" plan.json scores.csv --out tables.csv
grep -qx 'B,2,7.5,3,2,' tables.csv

# Earlier tables are replaced. Devices and pipes are written to, wherever the shell sends them.
run() { "$PROGRAM" plan.json scores.csv --out "$1"; }
run tables.csv > report
run /dev/null | cmp - report
cat tables.csv report > both
run /dev/stdout | cmp - both
mkfifo pipe
run pipe > /dev/null &
cmp pipe tables.csv
wait $!
echo earlier | tee log > errors
run /dev/stdout >> log
(echo earlier; cat both) | cmp - log
run /dev/stderr 2>> errors > /dev/null
(echo earlier; cat tables.csv) | cmp - errors

# Scores aren't replaced through a link, nor if they arrive while the program is reading.
cp scores.csv room.csv
ln -s room.csv link.csv
run link.csv 2> refusal && exit 1
grep -q 'overwrite link.csv' refusal
cmp room.csv scores.csv
(cp scores.csv late.csv; cat plan.json) > pipe &
"$PROGRAM" pipe scores.csv --out late.csv 2> refusal && exit 1
grep -q 'overwrite late.csv' refusal
cmp late.csv scores.csv
