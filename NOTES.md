# Notes

## Open questions
None.

## Rules that must always hold
1. A higher raw score never converts to a lower reported score, and equal scores on one paper always
   convert alike.
2. Every reported score lies on the permitted scale.
3. A paper gets a table exactly when it's the reference, or it links to a neighbor that has one, and
   going on along that neighbor's own chain isn't barred.
   - A link needs shared questions, enough of them left after screening, and the plan's minimum of
     candidates on both papers. So papers with no chain of shared questions are never linked.
   - A chain is barred if it carries a question all the way between two papers where that question is
     reported as drifted.
4. Nobody gains or loses because the others at their sitting were stronger or weaker, as far as the
   shared questions can show it. The mean and linear methods may keep this only roughly. Nor does a
   question drift merely because one sitting has more candidates at high shared scores.
5. A method is never used on less evidence than it needs, and an exact copy of a score file never adds
   to the evidence.
6. A question that's set aside for a pair is reported, and reaches their link only through the totals.
7. A thinly supported score near a cutoff is always pointed out. So is a weak link, and so is a chain
   between unlike groups.
8. A saved table keeps every ruling on its paper, and the report lists each. No ruling changes another
   paper's table.
9. Saving never destroys a file that holds anything but earlier tables, as README.md defines those.

## Other rules

Input
- Marks run from 0 to 100,000, with at most two decimals. In a CSV, 1.200 is refused, since it may
  mean 1200. `min_candidates`, `min_support` and `max_drift` have no decimal point, so 10.0 is refused.
- Names match whatever their case, the spaces around them or the encoding of their accents.
- `leaked_on` may be empty, or name a paper twice. A paper's rulings may name a raw score only once.
- One bad row refuses the whole run. That includes a blank for a question that was on the paper, and
  a total that's impossible with its shared scores. An empty line is skipped, and so is a row with a
  blank cell for every column. Equal rows are all counted.
- A column that isn't in the plan, a paper with no candidates, a file that's given twice and an
  output that's also an input are refused.

Drift
- A candidate's shared score is the sum of the pair's questions that are left, where a block counts as
  one question. A question's drift is the difference between the papers' average marks on it, averaged
  over the shared scores that both have, as a percentage of its `max`. Each score's weight is
  a × b ÷ (a + b), where a and b count its candidates. Luck is 150% ÷ √(the weights' sum).
- The question with the largest drift either way, or the plan's first of equals, is judged with nothing
  rounded. If it's set aside, the rest are measured again, until too little is left for a link.

Links and chains
- Of the chains that rule 3 allows, a paper takes the one whose simplest method is richest, then the
  shortest, then the one whose smallest group is largest, then the one whose first link has the larger
  share of marks, and then more candidates. The order of the plan's papers breaks a tie. The smallest
  group leaves out the paper's own, may be the reference's, and counts as 100 if it's larger. A neighbor
  never changes its own chain to make way for another paper.
- A link's evidence is the lower of its two papers' figures, rounded down. It balances both of its groups
  to the two together, so the larger group counts for more.
- For percentile ranks, a shared score that only one group has is pooled with the nearest that both
  have. The distributions aren't smoothed. Where nobody scored, a range of scores has one rank, and
  the one with the nearest share of full marks is used.
- The mean method stretches scores by the ratio of the papers' full marks. It learns what a shared
  mark is worth from both groups, so a crowd outweighs a handful. If neither group's shared scores
  vary, a shared mark is worth one mark.
- An equivalent beyond the reference's range becomes the nearer end. It's rounded to six places, and
  then to the scale, where a tie goes up. In the middle of a chain nothing is cut off, so a score
  that's well beyond a middle paper's range has no support.

Rulings
- A ruling leaves its row's equivalent and support as calculated. What's near a cutoff, and the cautions
  about cutoffs, go by the published scores. The reference can have rulings and thin scores too.
- A table's order is judged with all of its paper's rulings in place, and a refusal names the lowest
  two scores that are out of order. A paper with no table has no order to break, but each of its
  rulings must still be valid.

Output
- The gap between two groups is rounded up to a hundredth of a standard deviation. A chain of two or more
  links adds up the rounded gaps, each plus if the group farther from the reference did better.
- A paper's section of the report has its link's cautions, its chain's, those about cutoffs, and then its
  rulings from the lowest raw score up, even one that agrees with the calculation. A cutoff at the bottom
  of the scale has no caution. No caution changes a chain, a table or the exit code.
- Each pair with anything set aside has a section, even if no chain uses it. They go by their first paper
  and then their second. Each has the known leaks in the plan's order, and then the drifts in the order
  found, each as it was measured then and rounded up to a whole percent.
- A paper's NOT LINKED line blames leaks or drift exactly when it would have had a chain with nothing
  set aside.
- The report writes counts with commas, as in "fewer than 1,000 candidates".
- `--out` refuses a file that it can't read, and one with a byte-order mark and nothing else. Standard
  output and error count as devices under their names in /dev and /proc/self/fd. Any other link goes by
  the file that it leads to.
- The tables begin with a byte-order mark, for Excel. A name that a spreadsheet could run as a
  formula gets a ' before it.
