// Which shared questions are set aside, and what becomes of the papers that they linked.
import server/scenarios { CommandResult }
import ./exam_files { Cutoff, PlanFile, Scale, papers, question }
import ./machine { expect_refusal, run_exam, saved_papers, with_old_tables }

const quarters = Scale { step: 0.25 }

test "a leak is blamed for just the papers that it cuts off" with scenarios {
  plan = PlanFile {
    scale: quarters,
    papers: papers("ABCDEF", out_of: 10),
    shared: [question("Q1", "ABCE", leaked_on: "C"), question("Q2", "CD")],
  }

  scores = """
    A*12 2:0- 4:0- 3:0- 6:1- 5:1- 7:1-
    B*12 2:0- 4:0- 3:0- 6:1- 5:1- 7:1-
    C*12 2:00 4:00 3:00 6:11 5:11 7:11
    D*12 2:-0 4:-0 3:-0 6:-1 5:-1 7:-1
    E*3  2:0- 6:1- 4:0-
    F*12 2:-- 4:-- 3:-- 6:-- 5:-- 7:--
    """
  stdout = """
    A: the reference

    B -> A
      Linked to A by the mean method.
      Evidence: 12 candidates, 10% of marks shared, correlation 0.87, overlap 100%.
      The linear method would need 100 candidates on each paper.

    C: NOT LINKED. The questions that would link it have leaked or drifted.

    D: NOT LINKED. The questions that would link it have leaked or drifted.

    E: NOT LINKED. Every chain to the reference has a paper with fewer than 10 candidates.

    F: NOT LINKED. No chain of shared questions leads to the reference.

    Set aside between A and C:
      Q1: leaked.
      Too little is left to link them.

    Set aside between B and C:
      Q1: leaked.
      Too little is left to link them.

    The plan has no cutoffs to check.

    """
  with_old_tables(() => {
    expect run_exam(plan, scores)
      == CommandResult { exit_code: 3, stdout, stderr: "equate: 4 papers couldn't be linked\n" }
    expect saved_papers() == ["A", "B"]
  })
}

test "a question can't have leaked on a paper that it isn't on" with scenarios {
  plan = PlanFile {
    scale: quarters,
    papers: papers("ABC", out_of: 10),
    shared: [question("Q1", "AB", leaked_on: "C"), question("Q2", "BC")],
  }

  scores = """
    A*12 2:0- 4:0- 3:0- 6:1- 5:1- 7:1-
    B*12 2:00 4:00 3:00 6:11 5:11 7:11
    C*12 2:-0 4:-0 3:-0 6:-1 5:-1 7:-1
    """
  with_old_tables(() => {
    expect_refusal(run_exam(plan, scores), `plan: leaked_on: "Q1" isn't on "C"`)
  })
}

const two_questions = PlanFile {
  scale: quarters,
  papers: papers("AB", out_of: 10),
  shared: [question("Q1", "AB"), question("Q2", "AB")],
}

const three_questions = PlanFile {
  ..two_questions,
  shared: two_questions.shared + [question("Q3", "AB")],
}

// Every way to answer three questions of one mark.
const three_answers = [
  (0, 0, 0),
  (0, 0, 1),
  (0, 1, 0),
  (0, 1, 1),
  (1, 0, 0),
  (1, 0, 1),
  (1, 1, 0),
  (1, 1, 1),
]

test "a question that the later sitting all knew is set aside" with scenarios {
  cutoffs: List<Cutoff> = [Cutoff { name: "Pass", score: 5 }]
  plan = PlanFile { ..three_questions, cutoffs, min_support: 100 }
  var scores = ""
  for (q1, q2, q3) in three_answers {
    lowest = 1 + q1 + 3 * (q2 + q3)
    alike = "{lowest}:{q1}{q2}{q3} {lowest + 1}:{q1}{q2}{q3}"
    scores += "A*10 {alike} B*{20 * q1} {alike} "
  }

  stdout = """
    A: the reference

    B -> A
      Linked to A by the mean method.
      Evidence: 80 candidates, 20% of marks shared, correlation 0.94, overlap 100%.
      The linear method would need 100 candidates on each paper.

    Set aside between A and B:
      Q1: 39% easier on B.

    These scores are near a cutoff, and are supported by fewer than 100 candidates:
    cutoff    paper  raw  reported  support
    Pass (5)  A        4         4       35
    Pass (5)  A        5         5       40
    Pass (5)  B        5       4.5       30
    Pass (5)  B        6       5.5       30

    """
  with_old_tables(() => { expect run_exam(plan, scores) == CommandResult { stdout } })
}

test "a stronger sitting makes no question drift" with scenarios {
  plan = PlanFile { ..three_questions, max_drift: 1 }
  var scores = ""
  for (q1, q2, q3) in three_answers {
    won = q1 + q2 + q3
    alike = [0, 1, 2].map(extra => "{2 * won + extra}:{q1}{q2}{q3}").join(" ")
    scores += "A*{[40, 12, 4, 4][won]} {alike} B*{[4, 4, 12, 40][won]} {alike} "
  }

  stdout = """
    A: the reference

    B -> A
      Linked to A by the mean method.
      Evidence: 92 candidates, 30% of marks shared, correlation 0.88, overlap 100%.
      The linear method would need 100 candidates on each paper.
      Caution: the groups are 1.31 standard deviations apart on the shared questions,
      so the stronger group's scores may come out too low beside the weaker group's.

    The plan has no cutoffs to check.

    """
  with_old_tables(() => { expect run_exam(plan, scores) == CommandResult { stdout } })
}

test "a drift of exactly max_drift is kept" with scenarios {
  plan = PlanFile { ..two_questions, max_drift: 30 }
  scores = """
    A*25 0:00 1:00 2:00   A*10 3:10 4:10 5:10   A*40 3:01 4:01 5:01   A*25 6:11 7:11 8:11
    B*25 0:00 1:00 2:00   B*40 3:10 4:10 5:10   B*10 3:01 4:01 5:01   B*25 6:11 7:11 8:11
    """
  stdout = """
    A: the reference

    B -> A
      Linked to A by the linear method.
      Evidence: 100 candidates, 20% of marks shared, correlation 0.93, overlap 100%.
      The percentile method would need 1,000 candidates on each paper.

    The plan has no cutoffs to check.

    """
  with_old_tables(() => { expect run_exam(plan, scores) == CommandResult { stdout } })
}

test "a drift that's exactly as large as luck is kept" with scenarios {
  scores = """
    A*12 0:00 1:00 2:00   A*5  3:10 4:10 5:10   A*20 3:01 4:01 5:01   A*13 6:11 7:11 8:11
    B*12 0:00 1:00 2:00   B*20 3:10 4:10 5:10   B*5  3:01 4:01 5:01   B*13 6:11 7:11 8:11
    """
  stdout = """
    A: the reference

    B -> A
      Linked to A by the mean method.
      Evidence: 50 candidates, 20% of marks shared, correlation 0.93, overlap 100%.
      The linear method would need 100 candidates on each paper.

    The plan has no cutoffs to check.

    """
  with_old_tables(() => {
    expect run_exam(two_questions, scores) == CommandResult { stdout }
  })
}

test "a pair that loses too much to drift is reported, and another chain is taken" with scenarios {
  plan = PlanFile {
    scale: quarters,
    papers: papers("ABC", out_of: 10),
    shared: two_questions.shared + [question("X", "AC", marks: 2), question("Y", "BC", marks: 2)],
  }

  scores = """
    A*25 0:000- 1:000- 2:000-   A*10 4:101- 5:101- 6:101-
    A*40 4:011- 5:011- 6:011-   A*25 8:112- 9:112- 10:112-
    B*25 0:00-0 1:00-0 2:00-0   B*40 4:10-1 5:10-1 6:10-1
    B*10 4:01-1 5:01-1 6:01-1   B*25 8:11-2 9:11-2 10:11-2
    C*5 0:--00 1:--00   C*10 4:--11 5:--11   C*5 8:--22 9:--22
    """
  stdout = """
    A: the reference

    B -> C -> A
      Linked to C by the mean method.
      Evidence: 20 candidates, 20% of marks shared, correlation 0.96, overlap 100%.
      The linear method would need 100 candidates on each paper.

    C -> A
      Linked to A by the mean method.
      Evidence: 20 candidates, 20% of marks shared, correlation 0.96, overlap 100%.
      The linear method would need 100 candidates on each paper.

    Set aside between A and B:
      Q1: 30% easier on B.
      Too little is left to link them.

    The plan has no cutoffs to check.

    """
  with_old_tables(() => { expect run_exam(plan, scores) == CommandResult { stdout } })
}

test "known leaks are listed first, and then each drift as it was measured" with scenarios {
  plan = PlanFile {
    scale: quarters,
    papers: papers("AB", out_of: 50),
    shared: two_questions.shared
      + [question("Blk", "AB", marks: 4), question("K", "AB", leaked_on: "B")],
  }

  var scores = ""
  for block in 0..=4 {
    for (q1, q2, k) in three_answers {
      lowest = 10 + q1 + q2 + 7 * block + k
      alike = [0, 1, 2].map(extra => "{lowest + extra}:{q1}{q2}{block}{k}").join(" ")
      scores += "A*3 {alike} "
      if (q1, q2, k) == (0, 1, 1) { scores += "B*24 {alike} " }
    }
  }

  stdout = """
    A: the reference

    B -> A
      Linked to A by the mean method.
      Evidence: 120 candidates, 8% of marks shared, correlation 0.99, overlap 100%.
      The linear method would need 10% of marks shared.
      Caution: the shared questions say too little to balance these groups.

    Set aside between A and B:
      K: leaked.
      Q1: 50% easier on A.
      Q2: 43% easier on B.

    The plan has no cutoffs to check.

    """
  with_old_tables(() => { expect run_exam(plan, scores) == CommandResult { stdout } })
}
