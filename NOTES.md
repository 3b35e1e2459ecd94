# Notes

## Open questions
- SPEC.md doesn't say when evidence is thin, or how near a cutoff is near. The numbers that I chose
  are rules of thumb, which the exam's owner should confirm before any scores are published.
- SPEC.md doesn't give the permitted scale. Staff state it, and name one reference paper whose marks
  are spread evenly over it.
- Do the shared questions count toward a paper's total? I assume that they do, so a row with
  more on them than its total is refused.
- Should no marks always report as the bottom of the scale, and full marks as the top? I assume not,
  so full marks on an easier paper may report as less than the top.
- Is it enough to warn when groups differ a lot? Shared questions show only part of a gap in ability,
  so the stronger group still loses a little. In test/national_exam.py, an error of about 1.15 out
  of 10 shrinks to 0.17, and not to zero. The report warns above 0.25 standard deviations.
- Is it acceptable that the mean and linear methods keep rule 5 only roughly? They assume that totals
  rise evenly with shared scores. Where they don't, the mix of candidates moves scores even between
  equally hard papers, as from 4 to 3.96 in src/equating.tests. I assume so, since these two are for
  evidence that's too thin to fit a curve to.
- Is an overlap of 95% enough for the percentile method? Up to 5% of a sitting may then have shared
  scores beyond everyone at the other, and they're ranked with its best or worst. In
  src/equating.tests, 60 of 1,260 candidates get 20 out of 20 on an equally hard paper, and it's
  converted to 10.43. I assume that real groups of that size tail off more gently. Asking for 100%
  would prevent it, but then one stray candidate would mean the linear method.
- Is there evidence too thin for any table? I assume not: one candidate and one shared question get
  the mean method, and the report shows how little it rests on. A handful's luck then moves their
  whole table, by about 1 out of 10 for a lone candidate. If the other group is tiny too, or its
  shared scores don't vary, the table can be absurd: in src/report.tests, two candidates make even
  full marks report as 0. The report has a caution when a whole table is on one side of a cutoff, but
  the table is still saved and the exit code is 0. The alternative is a minimum size.
- Should a chain avoid a tiny sitting? Between chains as rich and as long, the share of marks counts
  before the candidates, and only on the first link. So thousands can be converted through a sitting
  of one while a large one was on offer, as in src/chains.tests. Their support shows it. The
  alternative is to prefer the chain whose smallest group is largest.
- Should a copy of a score file be refused? It's counted again, which can earn a richer method and
  hide thin scores. I assume not, since two small rooms' anonymous files can really be the same.
- Should the report go elsewhere when --out is standard output? Today it follows the tables there,
  and it's lost if the shell also sends standard output to the file that --out names.

## Rules that must always hold
1. A higher raw score never converts to a lower reported score.
2. Equal scores on one paper always convert alike.
3. Every reported score lies on the permitted scale.
4. Papers with no chain of shared questions are never linked.
5. Nobody gains or loses because the others at their sitting were stronger or weaker, as far as the
   shared questions can show it.
6. A method is never used on less evidence than it needs.
7. A thinly supported score near a cutoff is always pointed out.

## Other rules
- A paper is converted through one neighbor, and then along that neighbor's own chain. It takes the
  chain whose simplest method is richest, then the shortest, then the one whose first link has the
  larger share of marks, and then more candidates. The order of the plan's papers breaks a tie.
- A link balances both of its groups to the two together, so the larger group counts for more.
- For percentile ranks, a shared score that only one group has is pooled with the nearest that both
  have. The distributions aren't smoothed. Where nobody scored, a range of scores has one rank, and
  the one with the nearest share of full marks is used.
- The mean method stretches scores by the ratio of the papers' full marks. It learns what a shared
  mark is worth from both groups, so a crowd outweighs a handful. If neither group's shared scores
  vary, a shared mark is worth one mark.
- An equivalent beyond the reference's range becomes the nearer end. It's rounded to six places, and
  then to the scale, where a tie goes up. In the middle of a chain nothing is cut off, so a score
  that's well beyond a middle paper's range has no support.
- The gap between two groups is rounded up to a hundredth of a standard deviation.
- The reference's own scores can be thin too.
- Marks run from 0 to 100,000, with at most two decimals. In a CSV, 1.200 is refused, since it may
  mean 1200.
- Names match whatever their case, the spaces around them or the encoding of their accents.
- One bad row refuses the whole run. That includes a blank for a question that was on the paper, and
  a total that's impossible with its shared scores. An empty line is skipped, and so is a row with a
  blank cell for every column.
- A column that isn't in the plan, a paper with no candidates, a file that's given twice and an
  output that's also an input are refused.
- The tables begin with a byte-order mark, for Excel. A name that a spreadsheet could run as a
  formula gets a ' before it.
