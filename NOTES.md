# Notes

## Open questions
- SPEC.md doesn't say when evidence is thin, or how near a cutoff is near. The numbers that I chose
  are rules of thumb, which the exam's owner should confirm before any scores are published.
- SPEC.md doesn't give the permitted scale. Staff state it, and name one reference paper whose marks
  are spread evenly over it.
- Do the shared questions count toward a paper's total? I assume that they do.
- Should no marks always report as the bottom of the scale, and full marks as the top? I assume not,
  so full marks on an easier paper may report as less than the top.

## Rules that must always hold
1. A higher raw score never converts to a lower reported score.
2. Equal scores on one paper always convert alike.
3. Every reported score lies on the permitted scale.
4. Papers with no chain of shared questions are never linked.
5. Nobody gains or loses because the others at their sitting were stronger or weaker, as far as the
   shared questions can show it.
6. A method is never used on less evidence than it needs.
7. A thinly supported score near a cutoff is always pointed out.
