// The ways to link two papers, and the evidence that each needs.
import ./marks { Hundredths }

pub type Percent = Int where 0 <= it <= 100
pub type Correlation = Hundredths where -1 <= it <= 1

// Each figure is the lower of the two papers'.
pub data Evidence {
  candidates: Size,
  shared: Percent,           // of the paper's marks, which come from the shared questions
  correlation: Correlation,  // between totals and shared scores
  overlap: Percent,          // of the candidates, whose shared score the other group has too
}

// From the simplest up, with the least evidence that will do. The mean method is the last resort.
pub table Method | candidates: Size | shared: Percent | correlation: Correlation
    | overlap: Percent {
  mean       | 0    | 0  | -1  | 0
  linear     | 100  | 10 | 0.5 | 0
  percentile | 1000 | 20 | 0.7 | 95
}

pub type Shortfall = few_candidates | few_shared_marks | weak_correlation | little_overlap

pub fn Method.shortfalls(self, evidence: Evidence) -> List<Shortfall> {
  Shortfall.all.filter(shortfall => match shortfall {
    :few_candidates => evidence.candidates < @candidates
    :few_shared_marks => evidence.shared < @shared
    :weak_correlation => evidence.correlation < @correlation
    :little_overlap => evidence.overlap < @overlap
  })
}

pub fn choose(evidence: Evidence) -> Method {
  claim (result is :percentile)
    == (evidence.candidates >= 1000
      and evidence.shared >= 20
      and evidence.correlation >= 0.7
      and evidence.overlap >= 95)
  claim (result is :mean)
    == (evidence.candidates < 100 or evidence.shared < 10 or evidence.correlation < 0.5)

  for method in [Method.percentile, Method.linear] {
    if method.shortfalls(evidence).is_empty() { return method }
  }

  :mean
}

pub proof fn thinner_evidence_never_gets_a_richer_method(thin: Evidence, ample: Evidence) {
  require thin.candidates <= ample.candidates, thin.shared <= ample.shared
  require thin.correlation <= ample.correlation, thin.overlap <= ample.overlap
  claim Int(choose(thin)) <= Int(choose(ample))
}
