# Reviews

## 2027-01-08, at 151c9ae

One bug was found, and it's about speed. No table broke a rule, and there was no lost data or panic.

### What was tried

All of it was on the built program.

- 800 generated exams against a separate model, with all three methods, chains, leaks, drift, uneven
  steps and groups at each size limit. Each was run with and without rulings. Tables, support, thin
  scores, what's set aside, the ruling lines and 130 refusals for order all agreed. The model took each
  paper's chain and method from the report, since choosing those is proved.
- About 45 odd or invalid rulings. Each refusal named `rulings`, unless the JSON's syntax was broken,
  and left the old tables alone.
- Score files that were cut short, joined, empty or in other encodings, and odd names and numbers.
- Links, pipes, a full disk, an output that's also an input, the tables given back as scores, and four
  runs saving to one file at once.
- Size. A paper of 10 million raw scores took 12 s. A million candidates, with 20 questions that every
  paper shares, took 2 s on 2 papers, 17 s on 24, about 40 s on 48 and 88 s on 96.

### Bug: a long chain of finely marked papers takes minutes

**Input.** 21 sittings of 48,000 candidates, on papers of 1,200 marks. Each shares one block with the
next. Run this script, and then `tmp/main plan.json scores.csv --out tables.csv`.

    import json, random
    random.seed(1)
    papers, each, full, block = 21, 48_000, 1200, 300
    names = [f"P{p}" for p in range(papers)]
    shared = [{"name": f"Q{q}", "max": block, "papers": names[q:q + 2]} for q in range(papers - 1)]
    with open("plan.json", "w") as out:
        json.dump({"reference": "P0", "scale": {"min": 0, "max": 10, "step": 0.25}, "shared": shared,
                   "papers": [{"name": name, "max": full} for name in names]}, out)
    with open("scores.csv", "w") as out:
        print("paper", "total", *(q["name"] for q in shared), sep=",", file=out)
        for name in names * each:
            ability = random.gauss(0.5, 0.17)
            won = lambda marks: round(marks * min(1, max(0, random.gauss(ability, 0.06))))
            row = [won(block) if name in q["papers"] else "" for q in shared]
            sat = [marks for marks in row if marks != ""]
            print(name, sum(sat) + won(full - block * len(sat)), *row, sep=",", file=out)

**Right answer.** The tables, in seconds. The ticket on leaks (384dc8e) says "A million candidates with
20 shared questions should still take seconds", and counts a block as one question. As many candidates
on two such papers take 3 s.

**What it did.** It took 146 s, and then saved the tables and exited with 0. With 11 such sittings it
took 35 s, and with 6 it took 10 s. The 21 took 12 s on papers of 150 marks, and 3 s on papers of 40.

### For the owner to decide

These follow the rules as they're written, but could hurt a candidate.

1. **A small sitting takes the shortest chain, however little that rests on.** On equally hard papers
   of 40 marks, 80 stronger candidates shared 1 mark with the reference, and 15 with a well-linked
   sitting of 3,000. Either chain needs the mean method, so the one mark was used. Over 20 simulated
   exams, a score worth 5 out of 10 came to 4.19 on average, where the other chain gave 4.84. Twelve of
   the 20 reports had no caution. Should a link on very few marks lose to a longer chain?
2. **A shared question that tells nobody apart still makes a link.** Two sittings of 1,800 shared one
   question, which everyone got right. B's totals were 4 higher out of 20, and all of that was put down
   to an easier paper, so B's 13 reported as 4.5 and missed the pass mark. The run exited with 0, with
   no caution and no thin score. The only signs were the mean method, "5% of marks shared" and
   "correlation 0.00". Should such a link get a caution, or be refused?
3. **One ruling that's out of order stops every paper's tables.** In the example, ruling Thi bù's 11 to
   5.5 saves nothing. The message is clear, and this is the open question in NOTES.md.

Three limits that the owner has already accepted are as README.md says:

- A copy of the example's scores with other line endings is counted again, and six thin scores become
  one.
- With an unlisted leak of a block of 9 of the 12 shared marks, the three sound questions are set aside.
  A score that reports as 5 with the leak listed reports as 6.75.
- At an overlap of 95%, full marks on an equally hard paper can report as 5.25 out of 10.
