# equate

Builds conversion tables between versions of an exam, so that nobody loses by sitting a harder
paper. It balances the groups by the questions that the papers share, sets aside those that leaked
or drifted, uses a simpler method where the evidence is thin, and points out thinly supported scores
near cutoffs. The command is in Stet, and calls Python (src/equating.py) for the links' statistics.

## Running it

Building needs Python 3.11 or later and a C compiler. Keep tmp/main.foreign beside the program.

    stet build
    tmp/main example/plan.json example/scores.csv --out tmp/tables.csv

That saves the tables for a made-up exam, and prints this report:

    Đợt 1: the reference

    Đợt 2 -> Đợt 1
      Linked to Đợt 1 by the linear method.
      Evidence: 110 candidates, 30% of marks shared, correlation 0.75, overlap 100%.
      The percentile method would need 1,000 candidates on each paper.

    Thi bù -> Đợt 2 -> Đợt 1
      Linked to Đợt 2 by the mean method.
      Evidence: 50 candidates, 25% of marks shared, correlation 0.73, overlap 96%.
      The linear method would need 100 candidates on each paper.

    These scores are near a cutoff, and are supported by fewer than 15 candidates:
    cutoff    paper   raw  reported  support
    Đạt (5)   Thi bù   11      4.75       11
    Đạt (5)   Thi bù   12      5.25       10
    Giỏi (8)  Đợt 2    14       7.5       13
    Giỏi (8)  Đợt 2    15         8       11
    Giỏi (8)  Thi bù   17      7.75       13
    Giỏi (8)  Thi bù   18      8.25       11

It exits with 0 if every paper has a table, even a thin one, and with 3 if it saved the tables but
had to leave out a paper that has no chain. Invalid input or any other failure exits with 1, and a
wrong command line with 2. Invalid input leaves the old tables alone.

`--out` replaces an ordinary file only if it's empty or begins with `paper,raw,reported`, with or without
a byte-order mark. Otherwise the run exits with 1 and changes nothing, so forgetting the name after
`--out` can't cost a score file. Only the beginning is looked at, so any file that begins that way counts
as earlier tables, even a list of rulings or tables with notes added. Devices and pipes are simply
written to.

## The plan

    {
      "reference": "Đợt 1",
      "scale": {"min": 0, "max": 10, "step": 0.25},
      "cutoffs": [
        {"name": "Đạt", "score": 5},
        {"name": "Giỏi", "score": 8, "margin": 0.25}
      ],
      "min_support": 15,
      "papers": [
        {"name": "Đợt 1", "max": 20},
        {"name": "Đợt 2", "max": 20},
        {"name": "Thi bù", "max": 20}
      ],
      "shared": [
        {"name": "Đại số", "max": 6, "papers": ["Đợt 1", "Đợt 2"]},
        {"name": "Hình học", "max": 5, "papers": ["Đợt 2", "Thi bù"]}
      ]
    }

- Every paper is converted to the `reference`, whose marks are spread evenly over the `scale`.
- A paper's totals go from 0 to `max`, by 1 unless it has a `step`, such as 0.25.
- Each entry in `shared` is one question or a block of them, and counts toward its papers' totals.
  So a row with more on them than its total is refused. No question may be in two entries.
- `cutoffs` are optional, and are on the scale. A score is near one if it reports within `margin` of
  it (a twentieth of the scale by default), or is one of the two between which the table crosses it.
  If a paper's table never crosses a cutoff, the report has a caution for that.
- A score is thin if its support is below `min_support`, which is 30 by default.
- A link needs `min_candidates` on each of its two papers. That's a whole number of at least 1, and
  is 10 by default. No chain starts from, passes through or ends at a smaller group, so a paper takes
  another chain or has no table, and the report says why. The reference always has its own table.
- A question that's known to have leaked takes `leaked_on`, which lists some of its own papers, as in
  `"leaked_on": ["Đợt 2"]`.
- `max_drift` is a whole percentage from 1 to 100, and is 10 by default. At 100, nothing drifts.
- Any paper may have `rulings`, which "The board's rulings" describes.

## The scores

Give one or more UTF-8 CSV files, with a row for each candidate. Leave a question empty, or leave
out its column, if it wasn't on the paper. Semicolons, tabs, bars and decimal commas work too.

    paper,total,Đại số,Hình học
    Đợt 1,10,3,
    Đợt 2,3,1,1
    Thi bù,12,,1

Two files with exactly the same bytes and at least one candidate are refused, since one may be a copy.
If two rooms' files really are equal, join them into one file, under one header. Equal rows within a
file are all counted. So are files that differ at all, which means that a copy isn't caught once it's
been sorted, edited or saved with other line endings.

## The tables

There's a row for every raw score of every linked paper.

    paper,raw,reported,equivalent,support,thin_near
    Đợt 2,12,6.5,13.225617,25,
    Thi bù,12,5.25,10.54735,10,Đạt

`reported` is the score to publish, and `equivalent` is what the raw score is worth on the reference.
`support` counts the candidates who scored close to it, on whichever paper of its chain has fewest.
Close is within a fortieth of that paper's marks, or one step if that's more. For a thin score,
`thin_near` names the cutoffs that it's near.

## Leaks and drift

A question that's posted online between sittings makes the later group pass for stronger. So before
chains are chosen, every two papers that share questions and both have `min_candidates` are screened.
A block counts as one question. First, those with either paper in `leaked_on` are set aside. Then:

1. A candidate's shared score is the sum of the pair's questions that are left. For each shared score
   that both papers have, take the difference between their candidates' average marks on a question.
   Its weight is a × b ÷ (a + b), where a and b count those candidates.
2. The question's drift is the weighted average of those differences, as a percentage of its `max`.
   With no shared score in common, there's none.
3. The question with the largest drift either way, or the plan's first of equals, is set aside if its
   drift is above both `max_drift` and luck, which is 150% ÷ √(the weights' sum). Nothing is rounded.
4. That's repeated until none is set aside.

A pair makes no link if it has no question left, or once drift has taken more than a third of the marks
that known leaks left. Its papers then take other chains, or have no table. Otherwise the link rests
on the questions kept, and for that pair alone the rest count as each paper's own. Totals stay as
given. The report has a section for each pair with anything set aside, even if no chain uses it:

    Set aside between A and B:
      Q4: leaked.
      Q1: 39% easier on B.
      Too little is left to link them.

A small sitting can't show a leak, so it mustn't carry one round a pair that did. A chain is barred if
a question that's reported as drifted between any two of its papers is kept by every link between those
two. If one of those links sets it aside or doesn't share it, that question bars nothing. A paper goes
through one neighbor and along that neighbor's own chain, and takes the best that isn't barred. If none
is left, it has no table, and the report blames leaks or drift.

## The board's rulings

When the exam board rules on what a score should be, put that in its paper's entry in the plan, and
every run will keep it. The reference can have rulings too.

    {"name": "Thi bù", "max": 20, "rulings": [{"raw": 11, "reported": 5}]}

`raw` is one of that paper's raw scores, and is in its list only once. `reported` is one of the scale's
steps. The ruling becomes that row's `reported`, while its `equivalent` and `support` stay as
calculated, so a thin score is still thin. No other paper's table changes, even one that's linked
through this paper. What's near a cutoff, and the cautions about cutoffs, go by the published scores.

The paper's section of the report ends with a line for each ruling, from the lowest raw score up, even
if it agrees with the calculation. A paper with no table has no such lines.

      Ruling: 11 reports as 5 (calculated: 4.75).

**Rulings can't make a higher raw score report lower.** If they would, the run exits with 1, names the
two scores and leaves the old tables alone. The board then has to change the ruling, or rule on the
scores that it passes too. New score files can move those, so a ruling that once fitted may be refused.

## The methods

Each link has at least `min_candidates` on both papers, and uses the first method whose needs both meet.

| Method | Matches | Candidates | Marks shared | Correlation | Overlap |
|-|-|-:|-:|-:|-:|
| percentile | percentile ranks (frequency estimation) | 1,000 | 20% | 0.70 | 95% |
| linear | means and spreads (Tucker) | 100 | 10% | 0.50 | any |
| mean | means (one slope for both groups) | any | one question | any | any |

Correlation is between totals and shared scores. Overlap is the share of candidates whose shared
score somebody on the other paper also got. The report shows the lower of the two papers' figures.
Each is rounded down, so a correlation of 0.696 is shown as 0.69 and doesn't pass for 0.70.

A link with under 10% of marks shared, or a correlation under 0.50, is weak. It still makes a table, and
its own paper's section of the report says:

      Caution: the shared questions say too little to balance these groups.

A link's gap is the distance between its groups' average shared scores, and has a caution above 0.25
standard deviations. For a chain of two or more links, the rounded gaps are also added up. Each is plus
if the group farther from the reference did better, and otherwise minus. Beyond 0.25 either way, it says:

      Caution: over its whole chain, this group is 0.36 standard deviations stronger than the reference's.

For a minus sum it says "weaker". No caution changes a chain, a table or the exit code.

## Before you publish

- **The thresholds are rules of thumb,** both for the methods and for thin scores.
- **Setting `min_candidates` to 1 risks tables that mean nothing.** A sitting's average is placed by
  its shared questions alone, so a lone candidate gets the same score whatever their total. A
  handful's luck moves their whole table, and two candidates can make even full marks report as 0. The
  tables are still saved, and the exit code is 0. Ten candidates make this less likely, but can't rule
  it out, so read the report's evidence and cautions.
- **Drift can't show a small leak.** One that stays within `max_drift` or luck is kept, and luck is
  wide for small groups: at least 21% with 100 candidates on each paper.
- **Nor can it show a leak of most of the shared marks,** since questions are only compared with each
  other. The sitting then passes for stronger, and the sound questions may be the ones set aside, as
  easier on the other paper. A pair's only question or block never drifts. So list the leaks that you
  know of in `leaked_on`, and give questions their own entries where you can.
- **A leak that's been found can still get through a small sitting.** Say that it drifted between A and
  B, and C is too small to show it. B's link to C still rests on it in each of these cases, and only
  `leaked_on` keeps it out of all of B's links.
  - B's chain goes through C and doesn't reach A, as when C is the reference.
  - It reaches A, but a later link sets the question aside or doesn't share it.
  - The question was never reported, because screening stops once too little is left to link a pair, and
    those that were reported don't bar the chain.
- **Candidates who never saw a leak lose beside those who did.** The leaked marks stay in the totals,
  so the paper counts as easier, and its whole sitting gets one table.
- **No marks and full marks needn't report as the scale's ends.** Full marks on an easier paper may
  report as less than the top.
- **Unlike groups only get a caution,** when they're more than 0.25 standard deviations apart. Shared
  questions show only part of a gap in ability, so the stronger group still loses a little. On a
  simulated exam, an error of about 1.15 out of 10 shrinks to 0.17, and not to zero. Those losses add
  up along a chain: over five links, each a little stronger, a score worth 5 reported as 4.25.
- **The mean and linear methods balance groups only roughly.** They assume that totals rise evenly
  with shared scores. Where they don't, the mix of candidates moves scores even between equally hard
  papers, as from 4 to 3.96.
- **An overlap below 100% can misplace the best and the worst.** With the percentile method, up to 5%
  of a sitting may have shared scores beyond everyone at the other, and they're ranked with its best
  or worst. In a contrived case, 20 out of 20 on an equally hard paper is converted to 10.43.
- **The report is always on standard output,** so give `--out` a file of its own. With
  `--out /dev/stdout` the report follows the tables, and it's lost if the shell also sends standard
  output to the file that `--out` names.

## What's proved

The proofs start from the plan and the counts of candidates, once they've been read, and end with the
finished tables, before they're written out. So it's only tested that the saved file and the report
show those tables, with their rulings and what was set aside. Nothing is proved about Python's
statistics, so no proof says that a conversion is fair. Most of these rules are about runs that
succeed, and it's only tested that a valid exam's run does.

**Tables**

- Each raw score has one row, and no paper has two tables, so equal scores on a paper convert alike.
- A higher raw score never reports lower. That's checked on every run, as the next section says, and
  the proof is that no table escapes the check.
- Every reported score is one of the scale's steps. It's the board's ruling, if that paper has one for
  that raw score, and otherwise it's the step nearest to the row's equivalent.
- For each ruling in a table, the "calculated" score is the step nearest to that row's equivalent.
- A paper's equivalents are Python's answer for that paper's chain, given each link's two groups and
  its method. The reference's are its own raw scores.
- A row's support is counted as "The tables" describes, around what Python says that the score is worth
  on each paper of its chain. The row is flagged for a cutoff exactly when it's thin and near that
  cutoff, going by the published scores.

**Leaks and drift**

- Every two papers that share a question and both have `min_candidates` are screened. Each question
  that they share is then listed just once, as leaked, drifted or kept.
- A question counts as leaked exactly when its `leaked_on` has one of the two papers.
- No drift is listed with a figure of `max_drift` or less. It's only tested that the figure is right,
  and that a question which has drifted is found at all.
- The two papers make a link exactly when a question is kept, and drift took no more than a third of
  the marks that known leaks left.

**Links**

- A paper with a table is the reference, or has a chain of those links that leads to the reference.
- No chain keeps a question on every link between two of its papers where it's listed as drifted.
- The reference is never left out. Another paper only is if, for each paper with a table that it links
  to, going along that paper's chain is barred.
- No link rests on fewer than `min_candidates`, on either of its papers.
- A link is worked out from its candidates' totals, and their marks on just the questions that were
  kept. It's only tested that a question which is set aside has no say in which others are kept.
- Each link's method follows the table in "The methods", and thinner evidence never gets a richer one.
  Its candidates, marks shared, overlap and correlation are each the lower of its two papers'. The
  correlations, and the gap for each paper's own link, are Python's. Adding up a chain's gaps is only
  tested.

**The command**

- Once a file has added a candidate, the same bytes are never counted again in that run. It's only
  tested that the run is then refused, and that files which differ are counted.
- It saves nothing until the tables are built, and no file but `--out`. It doesn't succeed without
  saving that file and printing the report.
- It only saves once its check of what `--out` holds has passed. It's only tested that the check refuses
  the right files.
- It then exits with 3 if a paper was left out, and otherwise with 0. Any failure but a wrong command
  line or a crash exits with 1.

**Single steps**

Each of these is proved of one step by itself. It's only tested that the command makes the right use
of that step.

- A paper's chain goes on along its neighbor's own. No other neighbor offers a better one that isn't
  barred, in NOTES.md's order of preference. Breaking a tie is only tested.
- The search that explains why a paper was left out finds just the papers that are connected to the
  reference.
- No drift is found if two papers' averages agree at each shared score that both have, however many
  candidates have each. Adding up the marks for those averages is only tested.
- A paper's rulings are refused for their order exactly when they'd make a higher raw score report lower.

## What's checked on every run

The order of a table rests on a check of Python's answer. If its equivalents fall anywhere, leave the
reference's range or are too few or too many, the run fails and saves nothing. The order is checked
again once the paper's rulings are in place.

## What's only tested

- **Python's statistics,** which are the correlation, the gap between groups and the three methods.
  They're compared with cases worked by hand, and with plain models on generated groups.
- **The size of a drift, and which question is set aside.** They're compared with cases at each limit,
  and with a plain model on generated groups. The built program also has to find three leaked
  questions among 20, on a simulated exam of a million candidates.
- **Fairness to stronger and weaker sittings.** On equally hard papers whose groups both have every
  shared score, no generated mix of candidates changes a score by the percentile method, nor by the
  other two where totals rise evenly with shared scores. Beside a crowd, a small sitting's table moves
  only by its average luck. The built program is also judged on a simulated exam of 1.2 million
  candidates whose true abilities are known. "Before you publish" says where the balance falls short.
- **That rulings leave chains, equivalents and other papers' tables alone.** Generated exams are run
  with and without rulings, and their tables and each paper's section of the report are compared.
- **Reading the files and counting their rows, and writing the CSV and the report,** with its
  cautions. Besides examples, the whole command runs on generated exams, and what it saves and prints
  is checked for order, the scale, chains, evidence, support, thin scores and what's set aside.
- **The cautions about weak links and whole chains.** They're tried on both sides of each limit, on
  generated rows of up to seven sittings, and on generated exams.
- **Speed.** The built program has to finish 365 sittings of 100 candidates, which all share 20
  questions, within 30 seconds. Every two papers that share a question are compared, so the time grows
  with the square of the papers, and is longer where each pair keeps a different set of questions.
- **Saving.** Through a kill, a power loss or a failing disk, the tables are the old ones or the new.
  Of generated files at `--out`, just those that are empty or begin as tables do are replaced.
