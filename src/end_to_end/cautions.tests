// Which cautions a paper's section of the report has, and in what order.
import server/scenarios { CommandResult }
import ./exam_files { Cutoff, PlanFile, Scale, papers, question }
import ./machine { run_exam, with_old_tables }
import ./sample_scores
import ./tiny_exam

test "the report warns of groups that are far apart" with scenarios {
  with_old_tables(() => {
    expect run_exam(tiny_exam.plan, "A 2:0 3:1 B 1:1 2:1").stdout
      .contains("Caution: the groups are 1.16 standard")
  })
}

test "a link with too few marks or too low a correlation has a caution" with scenarios {
  plan = PlanFile {
    papers: papers("ABCD", out_of: 40),
    shared: [
      question("Q", "AB", marks: 4),
      question("R", "AC", marks: 4),
      question("S", "AD", marks: 3),
    ],
  }

  stdout = """
    A: the reference

    B -> A
      Linked to A by the mean method.
      Evidence: 12 candidates, 10% of marks shared, correlation 0.00, overlap 100%.
      The linear method would need 100 candidates on each paper and a correlation of 0.50.
      Caution: the shared questions say too little to balance these groups.

    C -> A
      Linked to A by the mean method.
      Evidence: 12 candidates, 10% of marks shared, correlation 0.50, overlap 100%.
      The linear method would need 100 candidates on each paper.

    D -> A
      Linked to A by the mean method.
      Evidence: 12 candidates, 7% of marks shared, correlation 0.79, overlap 100%.
      The linear method would need 100 candidates on each paper and 10% of marks shared.
      Caution: the shared questions say too little to balance these groups.

    The plan has no cutoffs to check.

    """
  with_old_tables(() => {
    expect run_exam(plan, sample_scores.weak_links) == CommandResult { stdout }
  })
}

test "small gaps that add up along a chain have a caution" with scenarios {
  blocks = [("Q", "AB"), ("R", "BC"), ("S", "BD"), ("T", "BE")]
  plan = PlanFile {
    papers: papers("ABCDE", out_of: 30),
    shared: blocks.map(((name, on)) => question(name, on, marks: 6)),
  }

  stdout = """
    A: the reference

    B -> A
      Linked to A by the mean method.
      Evidence: 20 candidates, 20% of marks shared, correlation 0.70, overlap 70%.
      The linear method would need 100 candidates on each paper.

    C -> B -> A
      Linked to B by the mean method.
      Evidence: 20 candidates, 20% of marks shared, correlation 0.84, overlap 75%.
      The linear method would need 100 candidates on each paper.
      Caution: over its whole chain, this group is 0.36 standard deviations stronger than the reference's.

    D -> B -> A
      Linked to B by the mean method.
      Evidence: 20 candidates, 20% of marks shared, correlation 0.81, overlap 85%.
      The linear method would need 100 candidates on each paper.

    E -> B -> A
      Linked to B by the mean method.
      Evidence: 20 candidates, 20% of marks shared, correlation 0.80, overlap 100%.
      The linear method would need 100 candidates on each paper.

    The plan has no cutoffs to check.

    """
  with_old_tables(() => {
    expect run_exam(plan, sample_scores.small_gaps) == CommandResult { stdout }
  })
}

test "a cutoff that even a zero reaches has a caution, unless it's the bottom of the scale"
    with scenarios {
  plan = PlanFile {
    scale: Scale { step: 0.25 },
    papers: papers("AB", out_of: 10),
    shared: [question("Q", "AB", marks: 4)],
    cutoffs: [
      Cutoff { name: "Sat", score: 0 },
      Cutoff { name: "Floor", score: 2 },
      Cutoff { name: "Fair", score: 2.25 },
    ],
    min_support: 0,
  }

  scores = """
    A 3:0 4:1 5:1 5:2 6:2 6:2 7:2 7:3 8:3 9:4
    B 1:0 2:1 3:1 3:2 4:2 4:2 5:2 5:3 6:3 7:4
    """
  stdout = """
    A: the reference

    B -> A
      Linked to A by the mean method.
      Evidence: 10 candidates, 40% of marks shared, correlation 0.94, overlap 100%.
      The linear method would need 100 candidates on each paper.
      Caution: even a zero on this paper reaches Floor (2).

    No score near a cutoff is supported by fewer than 0 candidates.

    """
  with_old_tables(() => { expect run_exam(plan, scores) == CommandResult { stdout } })
}

test "a link's cautions come first, then its chain's, then those about cutoffs" with scenarios {
  plan = PlanFile {
    papers: papers("ABC", out_of: 20),
    shared: [question("Q", "AB", marks: 6), question("R", "BC")],
    cutoffs: [Cutoff { name: "Top", score: 10 }],
    min_support: 0,
  }

  stdout = """
    A: the reference

    B -> A
      Linked to A by the mean method.
      Evidence: 20 candidates, 30% of marks shared, correlation 0.84, overlap 100%.
      The linear method would need 100 candidates on each paper.
      Caution: even full marks on this paper miss Top (10).

    C -> B -> A
      Linked to B by the mean method.
      Evidence: 20 candidates, 5% of marks shared, correlation 0.41, overlap 100%.
      The linear method would need 100 candidates on each paper and 10% of marks shared and a correlation of 0.50.
      Caution: the shared questions say too little to balance these groups.
      Caution: the groups are 0.71 standard deviations apart on the shared questions,
      so the stronger group's scores may come out too low beside the weaker group's.
      Caution: over its whole chain, this group is 0.71 standard deviations weaker than the reference's.
      Caution: even full marks on this paper miss Top (10).
      Ruling: 0 reports as 0 (calculated: 0).

    No score near a cutoff is supported by fewer than 0 candidates.

    """
  with_old_tables(() => {
    expect run_exam(plan.with_rulings("C", [(0, 0)]), sample_scores.weak_chain)
      == CommandResult { stdout }
  })
}
