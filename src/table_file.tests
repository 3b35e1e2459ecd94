import ./plan { Cutoff, Paper }
import ./samples { four_papers, like_groups }

test "a name can't run as a formula, or spill into the next column" {
  var exam = four_papers([])
  exam.papers[0] = Paper { name: "=A1", max: 10 }
  exam.cutoffs = [Cutoff { name: "Pass, barely", score: 0 }]
  results = tables.build(exam, like_groups(exam, [(0, 5, 1), (1, 5, 1), (2, 5, 1), (3, 5, 1)]))
  expect to_csv(exam, results.tables).lines()[1] == `"'=A1","0","0","0","0","Pass, barely"`
}
