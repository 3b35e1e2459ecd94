// No chain carries a question round two papers where it has drifted.
import server/scenarios { CommandResult }
import ./exam_files { PlanFile, papers, question }
import ./machine { run_exam, saved_papers, with_old_tables }
import ./sample_scores

const five_questions = ["Q1", "Q2", "Q3", "Q4", "Q5"].map(name => question(name, "ABC"))

test "a leak that's been found doesn't link its paper through a tiny sitting" with scenarios {
  plan = PlanFile { papers: papers("ABC", out_of: 20), shared: five_questions }
  stdout = """
    A: the reference

    C -> A
      Linked to A by the mean method.
      Evidence: 10 candidates, 25% of marks shared, correlation 0.76, overlap 91%.
      The linear method would need 100 candidates on each paper.

    B: NOT LINKED. The questions that would link it have leaked or drifted.

    Set aside between A and B:
      Q2: 30% easier on B.
      Q1: 33% easier on B.
      Too little is left to link them.

    The plan has no cutoffs to check.

    """
  with_old_tables(() => {
    expect run_exam(plan, sample_scores.tiny_bridge)
      == CommandResult { exit_code: 3, stdout, stderr: "equate: 1 paper couldn't be linked\n" }
    expect saved_papers() == ["A", "C"]
  })
}

test "a paper whose best chain is barred takes the next best" with scenarios {
  plan = PlanFile {
    papers: papers("ABCD", out_of: 20),
    shared: five_questions + [question("R", "BD", marks: 4), question("S", "AD", marks: 4)],
  }

  stdout = """
    A: the reference

    B -> D -> A
      Linked to D by the mean method.
      Evidence: 10 candidates, 20% of marks shared, correlation 0.82, overlap 100%.
      The linear method would need 100 candidates on each paper.

    C -> A
      Linked to A by the mean method.
      Evidence: 12 candidates, 25% of marks shared, correlation 0.85, overlap 80%.
      The linear method would need 100 candidates on each paper.

    D -> A
      Linked to A by the mean method.
      Evidence: 10 candidates, 20% of marks shared, correlation 0.82, overlap 76%.
      The linear method would need 100 candidates on each paper.

    Set aside between A and B:
      Q2: 41% easier on B.
      Q1: 42% easier on B.
      Too little is left to link them.

    The plan has no cutoffs to check.

    """
  with_old_tables(() => {
    expect run_exam(plan, sample_scores.second_bridge) == CommandResult { stdout }
  })
}

test "a drifted question doesn't bar a chain if a link sets it aside" with scenarios {
  plan = PlanFile {
    papers: papers("ABC", out_of: 20),
    shared: five_questions + ["R1", "R2", "R3"].map(name => question(name, "BC")),
  }

  stdout = """
    A: the reference

    B -> C -> A
      Linked to C by the linear method.
      Evidence: 120 candidates, 30% of marks shared, correlation 0.88, overlap 100%.
      The percentile method would need 1,000 candidates on each paper.

    C -> A
      Linked to A by the linear method.
      Evidence: 120 candidates, 25% of marks shared, correlation 0.82, overlap 100%.
      The percentile method would need 1,000 candidates on each paper.

    Set aside between A and B:
      Q1: 31% easier on B.
      Q2: 32% easier on B.
      Too little is left to link them.

    Set aside between B and C:
      Q1: 44% easier on B.
      Q2: 44% easier on B.

    The plan has no cutoffs to check.

    """
  with_old_tables(() => {
    expect run_exam(plan, sample_scores.large_bridge) == CommandResult { stdout }
  })
}
