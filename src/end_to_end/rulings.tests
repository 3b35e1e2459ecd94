// How the board's rulings are saved and reported, and when they're refused.
import server/scenarios { CommandResult, read_file }
import /src/marks { Hundredths }
import ./exam_files { Cutoff, PlanFile, papers, question }
import ./machine { expect_refusal, run_exam, saved_papers, with_old_tables }
import ./tiny_exam { table_of_a, table_of_b }

test "a ruling is saved, beside the equivalent and support that were calculated" with scenarios {
  with_old_tables(() => {
    expect run_exam(tiny_exam.plan.with_rulings("B", [(3, 9.5)]), tiny_exam.scores).exit_code == 0
    expect read_file("out") == table_of_a + table_of_b.replace("B,3,10,4,1,", "B,3,9.5,4,1,")
  })
}

test "a ruling that would make a table fall leaves the old tables alone" with scenarios {
  (paper, next) = each(("B", "7.5"), ("A", "5"))
  falls = "a higher score can't report lower, but 1 would report as 8 and 2 as {next}"
  with_old_tables(() => {
    ran = run_exam(tiny_exam.plan.with_rulings(paper, [(1, 8)]), tiny_exam.scores)
    expect_refusal(ran, "rulings of \"{paper}\": {falls}")
  })
}

test "a paper with no table has no order for its rulings to break" with scenarios {
  plan = PlanFile { ..tiny_exam.plan, shared: [question("Q", "A")] }
  with_old_tables(() => {
    expect run_exam(plan.with_rulings("B", [(1, 8), (2, 3)]), "A 2:0 3:1 B 1:-").exit_code == 3
    expect read_file("out") == table_of_a
  })
}

const two_papers = PlanFile {
  papers: papers("AB", out_of: 10),
  shared: [question("Q", "AB", marks: 4)],
  cutoffs: [Cutoff { name: "Pass", score: 5 }],
}

const scores_of_a = "A 2:0 3:1 4:1 4:2 5:2 5:2 6:2 6:3 7:3 8:4"
const b_is_easier = "{scores_of_a} B 3:0 4:1 5:1 5:2 6:2 6:2 7:2 7:3 8:3 9:4"
const b_is_harder = "{scores_of_a} B 1:0 2:1 3:1 3:2 4:2 4:2 5:2 5:3 6:3 7:4"

const b_linked_to_a = """
  B -> A
    Linked to A by the mean method.
    Evidence: 10 candidates, 40% of marks shared, correlation 0.94, overlap 100%.
    The linear method would need 100 candidates on each paper.
  """

test "a ruling moves the scores that are near a cutoff, and they're still thin" with scenarios {
  plan = PlanFile { ..two_papers, min_support: 6 }.with_rulings("B", [(5, 5)])
  stdout = """
    A: the reference

    {b_linked_to_a}
      Ruling: 5 reports as 5 (calculated: 4).

    These scores are near a cutoff, and are supported by fewer than 6 candidates:
    cutoff    paper  raw  reported  support
    Pass (5)  A        4         4        5
    Pass (5)  B        4         3        4
    Pass (5)  B        5         5        5

    """
  with_old_tables(() => {
    expect run_exam(plan, b_is_easier) == CommandResult { stdout }
  })
}

test "rulings are reported from the lowest raw score up" with scenarios {
  plan = PlanFile {
    ..two_papers,
    cutoffs: [Cutoff { name: "Floor", score: 1 }],
    min_support: 2,
  }.with_rulings("B", [(9, 9.5), (0, 0)])

  stdout = """
    A: the reference

    {b_linked_to_a}
      Ruling: 0 reports as 0 (calculated: 1).
      Ruling: 9 reports as 9.5 (calculated: 10).

    These scores are near a cutoff, and are supported by fewer than 2 candidates:
    cutoff     paper  raw  reported  support
    Floor (1)  A        0         0        0
    Floor (1)  A        1         1        1
    Floor (1)  B        0         0        1

    """
  with_old_tables(() => {
    expect run_exam(plan, b_is_harder) == CommandResult { stdout }
  })
}

test "a ruling doesn't reach a paper that's linked through its own" with scenarios {
  chained = PlanFile {
    ..two_papers,
    papers: papers("ABC", out_of: 10),
    shared: two_papers.shared + [question("R", "BC", marks: 2)],
    min_support: 8,
  }

  plan = chained.with_rulings("A", [(10, 10)]).with_rulings("B", [(6, 4.5)])
  scores = """
    A 2:0- 3:1- 4:1- 4:2- 5:2- 5:2- 6:2- 6:3- 7:3- 8:4-
    B 3:00 4:10 5:11 5:21 6:21 6:21 7:21 7:31 8:32 9:42
    C 3:-0 4:-0 5:-1 5:-1 6:-1 6:-1 7:-1 7:-1 8:-2 9:-2
    """
  stdout = """
    A: the reference
      Ruling: 10 reports as 10 (calculated: 10).

    {b_linked_to_a}
      Ruling: 6 reports as 4.5 (calculated: 5).

    C -> B -> A
      Linked to B by the mean method.
      Evidence: 10 candidates, 20% of marks shared, correlation 0.91, overlap 100%.
      The linear method would need 100 candidates on each paper.

    These scores are near a cutoff, and are supported by fewer than 8 candidates:
    cutoff    paper  raw  reported  support
    Pass (5)  A        4         4        5
    Pass (5)  A        5         5        6
    Pass (5)  B        6       4.5        6
    Pass (5)  B        7         6        5
    Pass (5)  C        5         4        5
    Pass (5)  C        6         5        6

    """
  with_old_tables(() => { expect run_exam(plan, scores) == CommandResult { stdout } })
}

test "rulings don't give a paper a table" with scenarios {
  plan = PlanFile { ..two_papers, papers: papers("ABC", out_of: 10), cutoffs: [] }
    .with_rulings("B", [])
    .with_rulings("C", [(5, 5)])
  stdout = """
    A: the reference

    {b_linked_to_a}

    C: NOT LINKED. No chain of shared questions leads to the reference.

    The plan has no cutoffs to check.

    """
  with_old_tables(() => {
    expect run_exam(plan, "{b_is_easier} C 2:- 3:- 4:- 4:- 5:- 5:- 6:- 6:- 7:- 8:-")
      == CommandResult { exit_code: 3, stdout, stderr: "equate: 1 paper couldn't be linked\n" }
    expect saved_papers() == ["A", "B"]
  })
}

test "a caution goes by the ruled score, and comes before the rulings" with scenarios {
  var plan = PlanFile {
    ..two_papers,
    cutoffs: [Cutoff { name: "Top", score: 9 }],
    min_support: 0,
  }.with_rulings("B", [(10, 8.5), (2.5, 2)])

  plan.papers[1].step = 0.5
  stdout = """
    A: the reference

    {b_linked_to_a}
      Caution: even full marks on this paper miss Top (9).
      Ruling: 2.5 reports as 2 (calculated: 1.5).
      Ruling: 10 reports as 8.5 (calculated: 9).

    No score near a cutoff is supported by fewer than 0 candidates.

    """
  with_old_tables(() => {
    expect run_exam(plan, b_is_easier) == CommandResult { stdout }
  })
}

test "an invalid ruling leaves the old tables alone" with scenarios {
  cases: List<(List<(Hundredths, Hundredths)>, Text)> = [
    ([(5.5, 4.5)], "5.5 isn't one of its raw scores"),
    ([(5, 4.25)], "4.25 isn't one of the scale's steps"),
    ([(5, 5), (5, 5)], "5 is listed twice"),
  ]
  (rulings, problem) = cases[each(0..3)]
  with_old_tables(() => {
    ran = run_exam(two_papers.with_rulings("B", rulings), b_is_easier)
    expect_refusal(ran, "plan: rulings of \"B\": {problem}")
  })
}
