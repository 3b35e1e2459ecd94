// Candidates' scores. Only counts are kept, so the order of the rows can't affect a table.
import ./marks { Hundredths, Marks }
import ./plan { Paper, Plan }

// `total` counts the paper's steps. `answers` has the marks for each of the plan's shared
// questions, and zero for those that aren't on this paper.
pub data Candidate { paper: Size, total: Size, answers: List<Marks> }

// How many candidates had this total, and this score on the shared questions.
pub data Tally { total: Marks, shared: Marks, candidates: Size }

// Those who sat one paper, scored on the questions that it shares with one other.
pub data Group { paper: Paper, tallies: List<Tally> }

pub fn Group.size(self) -> Size { @tallies.sum(tally => tally.candidates) }

// The questions that a paper shares with one other, and its candidates by total and shared score.
type Overlap { questions: List<Size>, counts: Map<(Size, Marks), Int> = Map() }

// `by_total` has a count for each raw score, and `overlaps` has an entry for each paper.
type Sitting { paper: Paper, by_total: List<Size>, overlaps: List<Overlap> }

pub type Scores { sittings: List<Sitting> }

pub fn Scores.new(plan: Plan) -> Scores {
  Scores { sittings: List.filled_by(plan.papers.size, paper => empty_sitting(plan, paper)) }
}

fn empty_sitting(plan: Plan, at: Size) -> Sitting {
  var overlaps = List.filled(plan.papers.size, Overlap { questions: [] })
  for position, question in plan.shared {
    if not question.is_on(at) { continue }
    for other in question.papers {
      if other != at { overlaps[other].questions.push(position) }
    }
  }

  paper = plan.papers[at]
  Sitting { paper, by_total: List.filled(paper.score_count(), 0), overlaps }
}

pub fn Scores.add(edit self, candidate: Candidate) {
  edit sitting = @sittings[candidate.paper]
  sitting.by_total[candidate.total] += 1
  for edit overlap in sitting.overlaps {
    if overlap.questions.is_empty() { continue }
    shared: Marks = overlap.questions.sum(question => candidate.answers[question])
    overlap.counts.increment((candidate.total, shared))
  }
}

pub spec fn Scores.has_paper(self, paper: Size) -> Bool { paper < @sittings.size }

// Returns how many candidates had each of the paper's raw scores.
pub fn Scores.by_total(self, paper: Size) -> [Size] { @sittings[paper].by_total }

pub fn Scores.group(self, paper: Size, other: Size) -> Group {
  sitting = @sittings[paper]
  var tallies = List<Tally>()
  for (total, shared), candidates in sitting.overlaps[other].counts {
    tallies.push(Tally { total: sitting.paper.score(total), shared, candidates })
  }

  tallies.sort_by(tally => (tally.total, tally.shared))
  Group { paper: sitting.paper, tallies }
}
