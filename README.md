# equate

When an exam has several sittings, one paper may be harder than another. This command builds a table
for each paper that says what each raw score should be published as, so that nobody loses by sitting
the harder one. It's written in Stet, and calls Python for the statistics.

Every paper is converted to one of them, the **reference**. A **link** converts one paper to another, and
uses the questions that they share to tell a harder paper from a weaker group of candidates. A **chain**
is the series of links from a paper to the reference. A paper with no chain gets no table.

## Running it

Building needs Python 3.11 or later and a C compiler. Keep tmp/main.foreign beside the program.

    stet build
    tmp/main example/plan.json example/scores.csv --out tmp/tables.csv

That saves the tables for a made-up exam, and prints this report:

    Đợt 1: the reference

    Đợt 2 -> Đợt 1
      Linked to Đợt 1 by the linear method.
      Evidence: 110 candidates, 30% of marks shared, correlation 0.75, overlap 100%.
      The percentile method would need 1,000 candidates on each paper.

    Thi bù -> Đợt 2 -> Đợt 1
      Linked to Đợt 2 by the mean method.
      Evidence: 50 candidates, 25% of marks shared, correlation 0.73, overlap 96%.
      The linear method would need 100 candidates on each paper.

    These scores are near a cutoff, and are supported by fewer than 15 candidates:
    cutoff    paper   raw  reported  support
    Đạt (5)   Thi bù   11      4.75       11
    Đạt (5)   Thi bù   12      5.25       10
    Giỏi (8)  Đợt 2    14       7.5       13
    Giỏi (8)  Đợt 2    15         8       11
    Giỏi (8)  Thi bù   17      7.75       13
    Giỏi (8)  Thi bù   18      8.25       11

It exits with 0 if every paper has a table, and with 3 if it saved the tables but left a paper out.
Invalid input exits with 1 and leaves the old tables alone. Other failures exit with 1 too, except that
a wrong command line or a missing main.foreign gives 2, and a Python process that's killed gives 101.

`--out` replaces an ordinary file only if it's empty or holds earlier tables, and otherwise the run fails.
**Any file that begins `paper,raw,reported` counts as earlier tables,** even a list of rulings or tables
with notes added. A byte-order mark may come first. Devices and pipes are simply written to.

### The plan

The plan is a JSON file like [example/plan.json](example/plan.json). It needs the first four of these.

| Setting | What it says |
|-|-|
| `papers` | Each has a `name`, and totals from 0 to `max`. They go up by 1 unless it has a `step`. |
| `reference` | It names the paper whose marks are spread evenly over the scale. |
| `scale` | Published scores go from its `min` to its `max`, by its `step`. |
| `shared` | Each is a question or a block of them, with a `name`, a `max` and its `papers`, and counts toward their totals. No question may be in two entries. `leaked_on` may list those of its papers on which it leaked. |
| `cutoffs` | Each is a `name` and a `score` that matters. Scores within its `margin` (a twentieth of the scale by default) are near it, and so are the two between which a table crosses it. |
| `min_support` | A score with less support than this is thin. It's 30 by default. |
| `min_candidates` | A link needs this many on both papers. It's at least 1, and 10 by default. |
| `max_drift` | A question may drift by this percentage, from 1 to 100. It's 10 by default. |

A paper may also have the exam board's rulings, as in `"rulings": [{"raw": 11, "reported": 5}]`. Each
says which of the scale's steps one of that paper's raw scores is to report as, and is listed in the
report. **If rulings would make a higher raw score report lower, the run fails** and names the two scores.
The board then has to change the ruling, or rule on the scores that it passes too. New score files can
move those, so a ruling that once fitted may be refused.

### The scores

Give one or more UTF-8 CSV files, with a row for each candidate. Leave a question empty, or leave out its
column, if it wasn't on the paper. Semicolons, tabs, bars and decimal commas work too.

    paper,total,Đại số,Hình học
    Đợt 1,10,3,
    Đợt 2,3,1,1

Two files with the same bytes and at least one candidate are refused, since one may be a copy. If two
rooms' files really are equal, join them under one header. **A copy isn't caught** once it's been sorted,
edited or saved with other line endings.

### The tables

    paper,raw,reported,equivalent,support,thin_near
    Thi bù,12,5.25,10.54735,10,Đạt

`reported` is the score to publish, and `equivalent` is what the raw score is worth on the reference.
`support` counts the candidates who scored close to it, on whichever paper of its chain has fewest.
Close is within a fortieth of that paper's marks, or one step if that's more. For a thin score,
`thin_near` names the cutoffs that it's near.

## How it works

1. **Every two papers that share questions and have enough candidates are screened.** Questions that
   leaked on either are set aside. So is a question that has **drifted**, which means that candidates with
   equal shared scores did better on it on one paper, by more than both `max_drift` and luck. The two make
   a link if a question is left, and drift took at most a third of the marks that known leaks left.
2. **Each link uses the first method in the table whose needs both papers meet.** Correlation is between
   totals and shared scores. Overlap is the share of candidates whose shared score the other group has too.
3. **Each paper links to one neighbor, and follows that neighbor's chain.** It prefers richer methods, and
   then fewer links. A chain is **barred** if every link between two of its papers keeps a question that
   has drifted between those two.
4. **The report gives cautions.** A link gets one if it has under 10% of marks shared or a correlation
   under 0.50, or if its groups' average shared scores are over 0.25 standard deviations apart. So does a
   chain whose gaps add up to more than that, and a table that never crosses a cutoff.

| Method | Matches | Candidates | Marks shared | Correlation | Overlap |
|-|-|-:|-:|-:|-:|
| percentile | percentile ranks (frequency estimation) | 1,000 | 20% | 0.70 | 95% |
| linear | means and spreads (Tucker) | 100 | 10% | 0.50 | any |
| mean | means (one slope for both groups) | any | one question | any | any |

NOTES.md has the finer rules. In the code, `build` in src/tables.stet leads to all four steps.

## Before you publish

- **Leave absentees out.** 200 rows of zeros among 5,000 took that paper's 0 from about 0.1 to 0.6 out of 10.
- **The thresholds are rules of thumb,** both for the methods and for thin scores.
- **Setting `min_candidates` to 1 risks tables that mean nothing,** and the exit code is still 0. A lone
  candidate gets the same score whatever their total, and two can make even full marks report as 0. Ten
  make this less likely but can't rule it out, so read the report's evidence and cautions.
- **A small sitting takes a direct link on one mark over a longer chain on 15.** A score worth 5 came to
  4.0, with a caution, where the longer chain gave 4.8.
- **Where shared scores barely vary, one candidate can decide a table** by the mean method, with a caution.
- **Drift can't show a small leak.** Luck allows at least 21% with 100 candidates on each paper.
- **Nor can it show a leak of most of the shared marks.** The sitting then passes for stronger, and the
  sound questions may be the ones set aside. A pair's only question or block never drifts. So list the
  leaks that you know of in `leaked_on`, and give questions their own entries where you can.
- **A leak that's been found can still get through a small sitting.** Say that it drifted between A and B,
  and C is too small to show it. B's link to C still rests on it if B's chain doesn't reach A, or if a
  later link sets it aside or doesn't share it. So it does if screening gave up on A and B before
  reporting it, and nothing else bars the chain. Only `leaked_on` keeps it out of all of B's links.
- **Candidates who never saw a leak lose beside those who did,** since its marks stay in the totals.
- **No marks and full marks needn't report as the scale's ends.**
- **Unlike groups only get a caution,** and the stronger one still loses a little. On a simulated exam, an
  error of about 1.15 out of 10 shrank to 0.17. Those losses add up along a chain: over five links, each a
  little stronger, a score worth 5 reported as 4.25.
- **The mean and linear methods balance groups only roughly.** Where totals don't rise evenly with shared
  scores, the mix of candidates moves scores even between equally hard papers, as from 4 to 3.96.
- **An overlap below 100% can misplace the best and the worst,** since the percentile method ranks those
  beyond the whole other group with its best or worst. In a contrived case, 20 out of 20 on an equally
  hard paper is converted to 10.43.
- **Give `--out` a file of its own.** The report is always on standard output. It follows the tables with
  `--out /dev/stdout`, and is lost if the shell sends standard output to the file that `--out` names.
- **Some exams take minutes.** A million candidates in a chain of 21 papers of 1,200 marks take about two.
  365 sittings of 100, each drawing 20 shared questions from a bank of 60, take about one. The time grows
  with the square of the number of papers that share questions.

## What's proved

`stet prove` proves these for every run that succeeds. The proofs about tables start from the plan and the
counts of candidates, and end before the tables are written out. **No proof says that a conversion is fair.**

- Each raw score has one row, and no paper has two tables, so equal scores on a paper convert alike.
- No table escapes the check, made on every run, that a higher raw score never reports lower.
- Every reported score is one of the scale's steps. It's the board's ruling if there is one, and otherwise
  the step nearest to its equivalent, which is Python's answer for that paper's chain.
- Support is counted as described above, and a row names a cutoff exactly when it's thin and near it.
- Every two papers that need screening are screened, and each question that they share is listed once, as
  leaked, drifted or kept. The leaked ones are those that the plan lists, no drift is listed at `max_drift`
  or less, and the papers make a link exactly when enough is left.
- The reference always has a table. Any other paper with one has a chain of those links that isn't barred.
  A paper is only left out if it's barred from going through each linked neighbor that has a table.
- Each link has `min_candidates` on both papers, is worked out from their totals and just the questions
  that were kept, and uses the method in the table above. Thinner evidence never gets a richer method.
- Once a file has added a candidate, the same bytes are never counted again.
- The command saves no file but `--out`, and only once the tables are built and its check of that file has
  passed. It prints the report, and exits with 3 if a paper was left out and otherwise with 0.

It's also proved that a run exits with 1 if it starts and then fails without crashing. Four more things are
each proved of one function by itself.

- No neighbor offers a paper a better chain than the one that it's given, unless that chain is barred.
- The search that explains a missing table finds just the papers that are connected to the reference.
- No drift is found if two papers' averages agree at each shared score that both have.
- Rulings are refused for their order exactly when they'd make a higher raw score report lower.

## What's only tested

`stet test --scripts` runs the tests. Those of the whole command are in src/main.tests and, by subject, in
src/end_to_end/. The scripts in test/ run the built program.

- **Python's statistics** are compared with cases worked by hand, and with plain models. Every run also
  fails if Python's equivalents fall anywhere, leave the reference's range or are too few or too many.
- **Fairness** to stronger and weaker sittings is tried on generated groups, and on a simulated exam of 1.2
  million candidates whose true abilities are known.
- **Finding a drift and measuring it** are compared with a plain model, and tried on a simulated exam. So
  it's only tested that a question which is set aside has no say in which others are kept.
- **Reading the files, and writing the tables and the report,** are tried on examples and generated exams.
  So are the cautions, the reasons for a missing table, ties between chains, refusing a copied file, and
  that a valid exam's run succeeds and makes the right use of the four functions above.
- **That rulings leave chains, equivalents and other papers' tables alone** is tried on generated exams.
- **Saving** leaves the old tables or the new through a kill, a power loss or a failing disk. Generated
  files show that the check of `--out` refuses the right ones.
- **Speed** is tried on 365 sittings of 100 that all share 20 questions, which must take under 30 seconds.
