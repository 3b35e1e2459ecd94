import ./plan { Cutoff }
import ./samples { four_papers, like_groups }

test "a thin score names every cutoff that it's near" {
  cutoffs: List<Cutoff> = [
    Cutoff { name: "High", score: 9 },
    Cutoff { name: "Low", score: 2 },
    Cutoff { name: "Pass", score: 3 },
  ]
  exam = Plan { ..four_papers([[0, 2]]), cutoffs }
  results = build(exam, like_groups(exam, [(0, 7, 30), (1, 0, 1), (2, 6, 40), (3, 0, 1)]))
  expect results.unlinked == [1, 3]
  expect to_csv(exam, results.tables[1..]) == """
    \u{feff}paper,raw,reported,equivalent,support,thin_near
    C,0,1,1,0,Low
    C,1,2,2,0,Low / Pass
    C,2,3,3,0,Pass
    C,3,4,4,0,
    C,4,5,5,0,
    C,5,6,6,30,
    C,6,7,7,30,
    C,7,8,8,30,
    C,8,9,9,0,High
    C,9,10,10,0,
    C,10,10,10,0,

    """
}

test "a name can't run as a formula, or spill into the next column" {
  var exam = four_papers([])
  exam.papers[0] = Paper { name: "=A1", max: 10 }
  exam.cutoffs = [Cutoff { name: "Pass, barely", score: 0 }]
  results = build(exam, like_groups(exam, [(0, 5, 1), (1, 5, 1), (2, 5, 1), (3, 5, 1)]))
  expect to_csv(exam, results.tables).lines()[1] == `"'=A1","0","0","0","0","Pass, barely"`
}
