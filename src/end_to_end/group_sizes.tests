// How the sizes of the sittings decide which papers are linked, and by which chains.
import server/scenarios { CommandResult }
import ./exam_files { Cutoff, PlanFile, papers, question }
import ./machine { expect_refusal, run_exam, saved_papers, with_old_tables }

const two_papers = PlanFile {
  papers: papers("AB", out_of: 20),
  shared: [question("Q", "AB", marks: 4)],
}

const pass_mark = Cutoff { name: "Pass", score: 5, margin: 0 }

test "a lone candidate gets no table, unless the plan allows it" with scenarios {
  scores = "A*20 10:2 7:1 13:3 4:0 16:4 B {each(3, 10, 18)}:3"
  with_old_tables(() => {
    plan = PlanFile { ..two_papers, cutoffs: [pass_mark], min_support: 3 }
    expect run_exam(plan, scores).exit_code == 3
    expect saved_papers() == ["A"]
    expect run_exam(PlanFile { ..two_papers, min_candidates: 1 }, scores).exit_code == 0
    expect saved_papers() == ["A", "B"]
  })
}

test "no chain starts from a small group or passes through one" with scenarios {
  plan = PlanFile {
    papers: papers("ABCDE", out_of: 20),
    shared: ["AB", "BD", "AE"].map(on => question(on, on, marks: 4)),
  }

  scores = """
    A*20 10:2-2 7:1-1 13:3-3 4:0-0 16:4-4
    B*9  10:22- 7:11- 13:33- 4:00- 16:44-
    C*1  10:---
    D*20 10:-2- 7:-1- 13:-3- 4:-0- 16:-4-
    E*10 10:--2 7:--1 13:--3 4:--0 16:--4
    """
  stdout = """
    A: the reference

    E -> A
      Linked to A by the mean method.
      Evidence: 10 candidates, 20% of marks shared, correlation 1.00, overlap 100%.
      The linear method would need 100 candidates on each paper.

    B: NOT LINKED. Every chain to the reference has a paper with fewer than 10 candidates.

    C: NOT LINKED. No chain of shared questions leads to the reference.

    D: NOT LINKED. Every chain to the reference has a paper with fewer than 10 candidates.

    The plan has no cutoffs to check.

    """
  with_old_tables(() => {
    expect run_exam(plan, scores)
      == CommandResult { exit_code: 3, stdout, stderr: "equate: 3 papers couldn't be linked\n" }
    expect saved_papers() == ["A", "E"]
  })
}

test "a small reference keeps its own table, but no chain ends there" with scenarios {
  plan = PlanFile { ..two_papers, cutoffs: [pass_mark], min_support: 3, min_candidates: 15 }
  scores = """
    A*10 10:2 7:1 13:3 4:0 16:4
    B*20  8:2 5:1 11:3 2:0 14:4
    """
  stdout = """
    A: the reference

    B: NOT LINKED. Every chain to the reference has a paper with fewer than 15 candidates.

    These scores are near a cutoff, and are supported by fewer than 3 candidates:
    cutoff    paper  raw  reported  support
    Pass (5)  A        9       4.5        2
    Pass (5)  A       10         5        2

    """
  with_old_tables(() => {
    expect run_exam(plan, scores)
      == CommandResult { exit_code: 3, stdout, stderr: "equate: 1 paper couldn't be linked\n" }
    expect saved_papers() == ["A"]
  })
}

test "a minimum of no candidates is refused" with scenarios {
  scores = """
    A*20 10:2 7:1 13:3 4:0 16:4
    B*10  8:2 5:1 11:3 2:0 14:4
    """
  with_old_tables(() => {
    ran = run_exam(PlanFile { ..two_papers, min_candidates: 0 }, scores)
    expect_refusal(ran, `plan: "min_candidates": must be at least 1`)
  })
}

// C can be converted through B or D, and shares one more mark with B.
const two_ways_round = PlanFile {
  papers: papers("ABCD", out_of: 20),
  shared: [
    question("AB", "AB", marks: 4),
    question("AD", "AD", marks: 4),
    question("BC", "BC", marks: 5),
    question("CD", "CD", marks: 4),
  ],
}

test "a chain avoids the smaller sitting, though the paper's own is smaller still" with scenarios {
  scores = """
    A*40 10:22-- 7:11-- 13:33-- 4:00-- 16:44--
    B*10 10:2-2- 7:1-1- 13:3-3- 4:0-0- 16:4-4-
    C*5  10:--22 7:--11 13:--33 4:--00 16:--44
    D*30 10:-2-2 7:-1-1 13:-3-3 4:-0-0 16:-4-4
    """
  stdout = """
    A: the reference

    B -> A
      Linked to A by the mean method.
      Evidence: 10 candidates, 20% of marks shared, correlation 1.00, overlap 100%.
      The linear method would need 100 candidates on each paper.

    C -> D -> A
      Linked to D by the mean method.
      Evidence: 5 candidates, 20% of marks shared, correlation 1.00, overlap 100%.
      The linear method would need 100 candidates on each paper.

    D -> A
      Linked to A by the mean method.
      Evidence: 30 candidates, 20% of marks shared, correlation 1.00, overlap 100%.
      The linear method would need 100 candidates on each paper.

    The plan has no cutoffs to check.

    """
  with_old_tables(() => {
    expect run_exam(PlanFile { ..two_ways_round, min_candidates: 1 }, scores)
      == CommandResult { stdout }
  })
}

test "between sittings of 100 or more, the share of marks decides" with scenarios {
  scores = """
    A*120 10:22-- 7:11-- 13:33-- 4:00-- 16:44--
    B*100 10:2-2- 7:1-1- 13:3-3- 4:0-0- 16:4-4-
    C*20  10:--22 7:--11 13:--33 4:--00 16:--44
    D*120 10:-2-2 7:-1-1 13:-3-3 4:-0-0 16:-4-4
    """
  stdout = """
    A: the reference

    B -> A
      Linked to A by the linear method.
      Evidence: 100 candidates, 20% of marks shared, correlation 1.00, overlap 100%.
      The percentile method would need 1,000 candidates on each paper.

    C -> B -> A
      Linked to B by the mean method.
      Evidence: 20 candidates, 25% of marks shared, correlation 1.00, overlap 100%.
      The linear method would need 100 candidates on each paper.

    D -> A
      Linked to A by the linear method.
      Evidence: 120 candidates, 20% of marks shared, correlation 1.00, overlap 100%.
      The percentile method would need 1,000 candidates on each paper.

    The plan has no cutoffs to check.

    """
  with_old_tables(() => {
    expect run_exam(two_ways_round, scores) == CommandResult { stdout }
  })
}
