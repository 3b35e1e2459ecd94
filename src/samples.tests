// Builds the plans and scores that several modules' tests use.
import ./drift_model { Answers }
import ./linking { Linked }
import ./marks { Hundredths, Marks, PositiveMarks }
import ./plan { Paper, Plan, Question }
import ./scale { Scale }
import ./scores { Candidate, Group, Scores, Tally }
import ./screening

// Papers A to D have ten marks each, and A is the reference. Questions Q1, Q2 and so on are worth
// two marks each, and are on the papers that `sharing` lists. One candidate is enough for a link.
pub fn four_papers(sharing: [List<Size>]) -> Plan {
  Plan {
    papers: ["A", "B", "C", "D"].map(name => Paper { name, max: 10 }),
    reference: 0,
    shared: List.filled_by(sharing.size, at => Question {
      name: "Q{at + 1}",
      max: 2,
      papers: sharing[at],
    }),
    scale: Scale { min: 0, max: 10, step: 0.25 },
    cutoffs: [],
    min_support: 30,
    min_candidates: 1,
    max_drift: 10,
  }
}

// Each row has a total, a score on the shared questions, and how many candidates had them.
pub fn group(
  out_of: PositiveMarks,
  rows: [(Marks, Marks, Size)],
  step: PositiveMarks = 1,
) -> Group {
  Group {
    paper: Paper { name: "P", max: out_of, step },
    tallies: rows.map(((total, shared, candidates)) => Tally { total, shared, candidates }),
  }
}

// Each row has a paper, a total, the marks on each of that paper's shared questions, and how many
// candidates had them.
pub fn scored(exam: Plan, rows: [(Size, Size, Marks, Size)]) -> Scores {
  var made = Scores.new(exam)
  for (paper, total, won, count) in rows {
    answers: List<Marks> = exam.shared.map(question => if question.is_on(paper) { won } else { 0 })
    for _ in 0..count { made.add(Candidate { paper, total, answers }) }
  }

  made
}

// Each row has a paper, a total, and how many candidates had it. They all got one mark on each of
// their shared questions, so the groups are alike.
pub fn like_groups(exam: Plan, rows: [(Size, Size, Size)]) -> Scores {
  one: Marks = 1
  scored(exam, rows.map(((paper, total, count)) => (paper, total, one, count)))
}

pub fn link_exam(exam: Plan, sat: Scores) -> List<Linked?> {
  linking.link_all(exam, sat, screening.screen_all(exam, sat))
}

// Papers A and B consist of shared questions, whose marks are given in hundredths.
pub fn two_papers(out_of: [Int]) -> Plan {
  var exam = four_papers(List.filled(out_of.size, [0, 1]))
  marks = Hundredths.units(out_of.sum())
  exam.papers = ["A", "B"].map(name => Paper { name, max: marks, step: marks })
  for at, units in out_of { exam.shared[at].max = Hundredths.units(units) }
  exam
}

// The marks are in hundredths. The totals are all zero, since drift doesn't depend on them.
pub fn answered(exam: Plan, first: [Answers], second: [Answers]) -> Scores {
  var made = Scores.new(exam)
  for paper, group in [first, second] {
    for alike in group {
      answers: List<Marks> = alike.marks.map(units => Hundredths.units(units))
      for _ in 0..alike.candidates { made.add(Candidate { paper, total: 0, answers }) }
    }
  }

  made
}
