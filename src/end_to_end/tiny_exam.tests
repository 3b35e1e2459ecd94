// An exam that's small enough to work by hand. Paper B is one mark harder than paper A.
import server/scenarios { write_file }
import ./exam_files { Cutoff, PlanFile, papers, question }
import ./machine { with_old_tables }

pub const plan = PlanFile {
  papers: papers("AB", out_of: 4),
  shared: [question("Q", "AB")],
  cutoffs: [Cutoff { name: "Đạt", score: 5 }],
  min_support: 2,
  min_candidates: 1,
}

pub const scores_of_a = "A 2:0 3:1"
pub const scores_of_b = "B 1:0 2:1"
pub const scores = "{scores_of_a} {scores_of_b}"

// The disk has the exam's "plan", its scores in "a" and "b", and old tables in "out".
pub fn with_tiny_exam(scene: fn()) {
  with_old_tables(() => {
    write_file("plan", plan.text())
    write_file("a", plan.score_file(scores_of_a))
    write_file("b", plan.score_file(scores_of_b))
    scene()
  })
}

pub const table_of_a = """
  \u{feff}paper,raw,reported,equivalent,support,thin_near
  A,0,0,0,0,
  A,1,2.5,1,1,Đạt
  A,2,5,2,2,
  A,3,7.5,3,2,
  A,4,10,4,1,

  """

pub const table_of_b = """
  B,0,2.5,1,1,Đạt
  B,1,5,2,2,
  B,2,7.5,3,2,
  B,3,10,4,1,
  B,4,10,4,0,

  """

pub const report = """
  A: the reference

  B -> A
    Linked to A by the mean method.
    Evidence: 2 candidates, 25% of marks shared, correlation 1.00, overlap 100%.
    The linear method would need 100 candidates on each paper.

  These scores are near a cutoff, and are supported by fewer than 2 candidates:
  cutoff   paper  raw  reported  support
  Đạt (5)  A        1       2.5        1
  Đạt (5)  B        0       2.5        1

  """
