# Reviews

## 2027-01-08, at 151c9ae

One bug was found, and it's about speed. No table broke a rule, and there was no lost data or panic.

### What was tried

All of it was on the built program.

- 800 generated exams against a separate model, with all three methods, chains, leaks, drift, uneven
  steps and groups at each size limit. Each was run with and without rulings. Tables, support, thin
  scores, what's set aside, the ruling lines and 130 refusals for order all agreed. The model took each
  paper's chain and method from the report, since choosing those is proved.
- About 45 odd or invalid rulings. Each refusal named `rulings`, unless the JSON's syntax was broken,
  and left the old tables alone.
- Score files that were cut short, joined, empty or in other encodings, and odd names and numbers.
- Links, pipes, a full disk, an output that's also an input, the tables given back as scores, and four
  runs saving to one file at once.
- Size. A paper of 10 million raw scores took 12 s. A million candidates, with 20 questions that every
  paper shares, took 2 s on 2 papers, 17 s on 24, about 40 s on 48 and 88 s on 96.

### Bug: a long chain of finely marked papers takes minutes

**Input.** 21 sittings of 48,000 candidates, on papers of 1,200 marks. Each shares one block with the
next. Run this script, and then `tmp/main plan.json scores.csv --out tables.csv`.

    import json, random
    random.seed(1)
    papers, each, full, block = 21, 48_000, 1200, 300
    names = [f"P{p}" for p in range(papers)]
    shared = [{"name": f"Q{q}", "max": block, "papers": names[q:q + 2]} for q in range(papers - 1)]
    with open("plan.json", "w") as out:
        json.dump({"reference": "P0", "scale": {"min": 0, "max": 10, "step": 0.25}, "shared": shared,
                   "papers": [{"name": name, "max": full} for name in names]}, out)
    with open("scores.csv", "w") as out:
        print("paper", "total", *(q["name"] for q in shared), sep=",", file=out)
        for name in names * each:
            ability = random.gauss(0.5, 0.17)
            won = lambda marks: round(marks * min(1, max(0, random.gauss(ability, 0.06))))
            row = [won(block) if name in q["papers"] else "" for q in shared]
            sat = [marks for marks in row if marks != ""]
            print(name, sum(sat) + won(full - block * len(sat)), *row, sep=",", file=out)

**Right answer.** The tables, in seconds. The ticket on leaks (384dc8e) says "A million candidates with
20 shared questions should still take seconds", and counts a block as one question. As many candidates
on two such papers take 3 s.

**What it did.** It took 146 s, and then saved the tables and exited with 0. With 11 such sittings it
took 35 s, and with 6 it took 10 s. The 21 took 12 s on papers of 150 marks, and 3 s on papers of 40.

### For the owner to decide

These follow the rules as they're written, but could hurt a candidate.

1. **A small sitting takes the shortest chain, however little that rests on.** On equally hard papers
   of 40 marks, 80 stronger candidates shared 1 mark with the reference, and 15 with a well-linked
   sitting of 3,000. Either chain needs the mean method, so the one mark was used. Over 20 simulated
   exams, a score worth 5 out of 10 came to 4.19 on average, where the other chain gave 4.84. Twelve of
   the 20 reports had no caution. Should a link on very few marks lose to a longer chain?
2. **A shared question that tells nobody apart still makes a link.** Two sittings of 1,800 shared one
   question, which everyone got right. B's totals were 4 higher out of 20, and all of that was put down
   to an easier paper, so B's 13 reported as 4.5 and missed the pass mark. The run exited with 0, with
   no caution and no thin score. The only signs were the mean method, "5% of marks shared" and
   "correlation 0.00". Should such a link get a caution, or be refused?
3. **One ruling that's out of order stops every paper's tables.** In the example, ruling Thi bù's 11 to
   5.5 saves nothing. The message is clear, and this is the open question in NOTES.md.

Three limits that the owner has already accepted are as README.md says:

- A copy of the example's scores with other line endings is counted again, and six thin scores become
  one.
- With an unlisted leak of a block of 9 of the 12 shared marks, the three sound questions are set aside.
  A score that reports as 5 with the leak listed reports as 6.75.
- At an overlap of 95%, full marks on an equally hard paper can report as 5.25 out of 10.

## 2027-01-08, a second review, at a8a92ea

This one looked where the first didn't. It found two bugs, one about speed and a small one about an exit
code. No table was out of order or off the scale.

### What was tried

All of it was on the built program.

- Fairness, on simulated exams whose right answers are known: sittings that grow stronger along a chain,
  unlisted leaks of questions and blocks, absentees, and a lone outlier. A stronger sitting with no leak
  had nothing set aside, even where some questions told candidates apart far better than others.
- 600 generated exams with extreme marks, steps, scales and lumpy groups, mostly by the mean method. None
  failed, and shuffling the rows and reversing the plan's papers changed no table.
- Python's surroundings: an empty environment, the C locale, a stray statistics.py or PYTHONPATH, and a
  moved or linked program. All gave the same answers. Killing Python or the program in mid-run left the
  old tables alone.
- Spreadsheet habits, such as a `sep=` line, an empty last column, bare CRs and quoted cells. Each file
  was either read rightly or refused with its line.
- Other kinds of size. A million candidates marked to a hundredth out of 100 took 15 s. Finding 30 leaks
  among 100 shared questions, for 200,000 candidates, took 4 s. Long Vietnamese names for 48 papers
  raised a million candidates' time from 28 s to 43 s.

### Bug 1: a year of small daily sittings takes minutes

**Input.** 365 sittings of 100 candidates, all sharing the same 20 questions, in a file of 1.7 MB. Run
this script, and then `tmp/main plan.json scores.csv --out tables.csv`.

    import json, random
    random.seed(1)
    papers, each = 365, 100
    names = [f"P{p}" for p in range(papers)]
    shared = [{"name": f"Q{q}", "max": 1, "papers": names} for q in range(20)]
    with open("plan.json", "w") as out:
        json.dump({"reference": "P0", "scale": {"min": 0, "max": 10, "step": 0.25}, "shared": shared,
                   "papers": [{"name": name, "max": 100} for name in names]}, out)
    with open("scores.csv", "w") as out:
        print("paper", "total", *(q["name"] for q in shared), sep=",", file=out)
        for name in names * each:
            ability = random.betavariate(4, 4)
            marks = [int(random.random() < ability) for _ in range(100)]
            print(name, sum(marks), *marks[:20], sep=",", file=out)

**Right answer.** The tables, in seconds. The ticket on leaks (384dc8e) asks for that with a million
candidates and 20 shared questions, and this has only 36,500. As many on two papers take 0.2 s.

**What it did.** It took 133 s, and 135 s on a second run, and saved the tables and exited with 0. With
200 sittings it took 49 s, and with 100 it took 9 s. Unlike in the first review's bug, every chain here
has just one link.

### Bug 2: a missing main.foreign exits as a wrong command line does

**Input.** Copy tmp/main to another folder without tmp/main.foreign, and run it on the example.

**Right answer.** Exit code 1. README.md says "Invalid input or any other failure exits with 1, and a
wrong command line with 2."

**What it did.** It exited with 2, though its message was clear and the old tables were left alone.
Killing its Python process in mid-run gave 101. Only "What's proved" makes an exception for a crash.

### For the owner to decide

These follow the rules as they're written, but could hurt a candidate or the staff.

1. **A leak that's been found can still link a paper, through a tiny sitting.** A and B had 3,000
   candidates each, on papers of 40 marks. Five of their 12 shared questions leaked on B, and weren't
   listed. B rightly got no table, and the run exited with 3. Adding a sitting C of 15 candidates, with
   the same questions, gave B a table through C in 19 of 20 simulated exams, with exit code 0. B's 22
   reported as 6.54 on average, and as 5 with the leaks listed. Four of the 19 had no caution for B. The
   report still says of A and B that too little is left to link them. Should a question that has drifted
   between two papers be kept out of any chain between them?
2. **Forgetting the name after `--out` destroys a score file.** With the example's scores split into
   two files, `tmp/main plan.json --out rooms/*.csv` replaced the first with tables made from just the
   second, and exited with 0. Should `--out` refuse to replace a file that isn't an earlier run's tables?
3. **Small gaps between groups add up along a chain, with no caution.** Six sittings of 20,000 sat
   equally hard papers of 40 marks. Each shared 8 marks with the one before, and was 0.24 standard
   deviations abler. In all of 10 simulated exams, the last sitting's 20 reported as 4.25 where 5 is
   right, so it needed 23 to pass, and the report had no caution. README.md says that the stronger group
   "loses a little". Should the caution go by the whole chain's gap?
4. **Absentees who are entered as zeros move the low scores, with no caution.** Two like sittings of
   5,000 sat equally hard papers of 40 marks. Adding 200 rows of zeros to the reference took B's 8 from 2
   to 1. Adding them to B instead took its 0 from 0.5 to 1.5. Scores at the pass mark didn't move. Should
   README.md tell staff to leave absentees out, or the report point out a heap of zeros?
5. **One candidate can decide a large sitting's table by the mean method.** In a contrived case, all
   1,000 on A missed the one shared mark, all 1,000 on B won it, and both had totals from 10 to 29 out of
   40. B's 20 reported as 5.25. One more candidate on B who missed that mark made it 10 if their total was
   0, and 0.25 if it was 39. Each report did have a caution. This bears on the first review's question 2.
