# equate

Builds conversion tables between versions of an exam, so that nobody loses by sitting a harder
paper. It balances the groups by the questions that the papers share, uses a simpler method where
the evidence is thin, and points out thinly supported scores near cutoffs. The command is in Stet,
and calls Python (src/equating.py) for the statistics.

## Running it

Building needs Python 3.11 or later and a C compiler. Keep tmp/main.foreign beside the program.

    stet build
    tmp/main example/plan.json example/scores.csv --out tmp/tables.csv

That saves the tables for a made-up exam, and prints this report:

    Đợt 1: the reference

    Đợt 2 -> Đợt 1
      Linked to Đợt 1 by the linear method.
      Evidence: 110 candidates, 30% of marks shared, correlation 0.75, overlap 100%.
      The percentile method would need 1,000 candidates on each paper.

    Thi bù -> Đợt 2 -> Đợt 1
      Linked to Đợt 2 by the mean method.
      Evidence: 50 candidates, 25% of marks shared, correlation 0.73, overlap 96%.
      The linear method would need 100 candidates on each paper.

    These scores are near a cutoff, and are supported by fewer than 15 candidates:
    cutoff    paper   raw  reported  support
    Đạt (5)   Thi bù   11      4.75       11
    Đạt (5)   Thi bù   12      5.25       10
    Giỏi (8)  Đợt 2    14       7.5       13
    Giỏi (8)  Đợt 2    15         8       11
    Giỏi (8)  Thi bù   17      7.75       13
    Giỏi (8)  Thi bù   18         8       11

It exits with 0 if every paper has a table, even a thin one, and with 3 if it saved the tables but
had to leave out a paper that has no chain. Invalid input or any other failure exits with 1, and a
wrong command line with 2. Invalid input leaves the old tables alone.

## The plan

    {
      "reference": "Đợt 1",
      "scale": {"min": 0, "max": 10, "step": 0.25},
      "cutoffs": [
        {"name": "Đạt", "score": 5},
        {"name": "Giỏi", "score": 8, "margin": 0.25}
      ],
      "min_support": 15,
      "papers": [
        {"name": "Đợt 1", "max": 20},
        {"name": "Đợt 2", "max": 20},
        {"name": "Thi bù", "max": 20}
      ],
      "shared": [
        {"name": "Đại số", "max": 6, "papers": ["Đợt 1", "Đợt 2"]},
        {"name": "Hình học", "max": 5, "papers": ["Đợt 2", "Thi bù"]}
      ]
    }

- Every paper is converted to the `reference`, whose marks are spread evenly over the `scale`.
- A paper's totals go from 0 to `max`, by 1 unless it has a `step`, such as 0.25.
- Each entry in `shared` is one question or a block of them, and counts toward its papers' totals.
  No question may be in two entries.
- `cutoffs` are optional, and are on the scale. A score is near one if it reports within `margin` of
  it (a twentieth of the scale by default), or is one of the two between which the table crosses it.
  If a paper's table never crosses a cutoff, the report has a caution for that.
- A score is thin if its support is below `min_support`, which is 30 by default.

## The scores

Give one or more UTF-8 CSV files, with a row for each candidate. Leave a question empty, or leave
out its column, if it wasn't on the paper. Semicolons and decimal commas work too.

    paper,total,Đại số,Hình học
    Đợt 1,10,3,
    Đợt 2,3,1,1
    Thi bù,12,,1

## The tables

There's a row for every raw score of every linked paper.

    paper,raw,reported,equivalent,support,thin_near
    Đợt 2,12,6.5,13.225617,25,
    Thi bù,12,5.25,10.533573,10,Đạt

`reported` is the score to publish, and `equivalent` is what the raw score is worth on the reference.
`support` counts the candidates who scored close to it, on whichever paper of its chain has fewest.
Close is within a fortieth of that paper's marks, or one step if that's more. For a thin score,
`thin_near` names the cutoffs that it's near.

## The methods

Each link uses the first method whose needs both papers meet.

| Method | Matches | Candidates | Marks shared | Correlation | Overlap |
|-|-|-:|-:|-:|-:|
| percentile | percentile ranks (frequency estimation) | 1,000 | 20% | 0.70 | 95% |
| linear | means and spreads (Tucker) | 100 | 10% | 0.50 | any |
| mean | means (Tucker) | 1 | one question | any | any |

Correlation is between totals and shared scores. Overlap is the share of candidates whose shared
score somebody on the other paper also got. The report shows the lower of the two papers' figures.
Each is rounded down, so a correlation of 0.696 is shown as 0.69 and doesn't pass for 0.70.

## What's proved

- In a paper's table, a higher raw score never has a lower reported score, and equal raw scores have
  the same one. This rests on a check of Python's answer in every run: if it falls anywhere or leaves
  the reference's range, the run fails.
- Every reported score is one of the scale's steps, and is the nearest to what Python worked out.
- A paper gets a table only if the plan's shared questions make a chain from it to the reference. In
  a run that succeeds, every such paper gets one.
- The method follows the table above, and thinner evidence never gets a richer one. Measuring the
  evidence is only tested.
- Given the counts of support, every thin score near a cutoff is found. Counting is only tested.

Python's statistics are only tested: against cases worked by hand, a plain model on generated
groups, and a simulated exam of 1.2 million candidates whose true abilities are known. Reading the
files, and writing the tables and the report, are only tested too.
