// Builds the plans and scores that several modules' tests use.
import ./linking { Linked }
import ./marks { Marks, PositiveMarks }
import ./plan { Paper, Plan, Question }
import ./scale { Scale }
import ./scores { Candidate, Group, Scores, Tally }
import ./screening

// Papers A to D have ten marks each, and A is the reference. Questions Q1, Q2 and so on are worth
// two marks each, and are on the papers that `sharing` lists. One candidate is enough for a link.
pub fn four_papers(sharing: [List<Size>]) -> Plan {
  Plan {
    papers: ["A", "B", "C", "D"].map(name => Paper { name, max: 10 }),
    reference: 0,
    shared: List.filled_by(sharing.size, at => Question {
      name: "Q{at + 1}",
      max: 2,
      papers: sharing[at],
    }),
    scale: Scale { min: 0, max: 10, step: 0.25 },
    cutoffs: [],
    min_support: 30,
    min_candidates: 1,
    max_drift: 10,
  }
}

// Each row has a total, a score on the shared questions, and how many candidates had them.
pub fn group(
  out_of: PositiveMarks,
  rows: [(Marks, Marks, Size)],
  step: PositiveMarks = 1,
) -> Group {
  Group {
    paper: Paper { name: "P", max: out_of, step },
    tallies: rows.map(((total, shared, candidates)) => Tally { total, shared, candidates }),
  }
}

// Each row has a paper, a total, the marks on each of that paper's shared questions, and how many
// candidates had them.
pub fn scored(exam: Plan, rows: [(Size, Size, Marks, Size)]) -> Scores {
  var made = Scores.new(exam)
  for (paper, total, won, count) in rows {
    answers: List<Marks> = exam.shared.map(question => if question.is_on(paper) { won } else { 0 })
    for _ in 0..count { made.add(Candidate { paper, total, answers }) }
  }

  made
}

// Each row has a paper, a total, and how many candidates had it. They all got one mark on each of
// their shared questions, so the groups are alike.
pub fn like_groups(exam: Plan, rows: [(Size, Size, Size)]) -> Scores {
  one: Marks = 1
  scored(exam, rows.map(((paper, total, count)) => (paper, total, one, count)))
}

pub fn link_exam(exam: Plan, sat: Scores) -> List<Linked?> {
  linking.link_all(exam, sat, screening.screen_all(exam, sat))
}
