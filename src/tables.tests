import ./plan { Cutoff }
import ./samples { four_papers, like_groups, scored }
import ./table_file { to_csv }

test "a thin score names every cutoff that it's near" {
  cutoffs: List<Cutoff> = [
    Cutoff { name: "High", score: 9 },
    Cutoff { name: "Low", score: 2 },
    Cutoff { name: "Pass", score: 3 },
  ]
  exam = Plan { ..four_papers([[0, 2]]), cutoffs }
  results = build(exam, like_groups(exam, [(0, 7, 30), (1, 0, 1), (2, 6, 40), (3, 0, 1)]))
  expect results.unlinked.map(left_out => left_out.paper) == [1, 3]
  expect to_csv(exam, results.tables[1..]) == """
    \u{feff}paper,raw,reported,equivalent,support,thin_near
    C,0,1,1,0,Low
    C,1,2,2,0,Low / Pass
    C,2,3,3,0,Pass
    C,3,4,4,0,
    C,4,5,5,0,
    C,5,6,6,30,
    C,6,7,7,30,
    C,7,8,8,30,
    C,8,9,9,0,High
    C,9,10,10,0,
    C,10,10,10,0,

    """
}

test "a score that's worth far more than a middle paper's full marks is thin" {
  // B is four marks easier than the others, so C's 8 is worth 12 of its 10 marks.
  exam = Plan { ..four_papers([[0, 1], [1, 2]]), cutoffs: [Cutoff { name: "High", score: 8 }] }
  sat = scored(exam, [
    (0, 4, 2, 40),
    (0, 8, 2, 40),
    (1, 10, 2, 40),
    (2, 4, 2, 40),
    (2, 8, 2, 40),
    (3, 0, 0, 1),
  ])
  expect build(exam, sat).tables[2].rows[8]
    == Row { raw: 8, reported: 8, equivalent: 8, support: 0, thin_near: [0] }
}

test "a ruling changes only its own row's score, and what's near a cutoff on its own paper" {
  exam = Plan { ..four_papers([[0, 1], [1, 2]]), cutoffs: [Cutoff { name: "Pass", score: 5 }] }
  sat = like_groups(exam, [(0, 5, 9), (1, 6, 8), (2, 5, 7), (3, 5, 1)])
  var expected = build(exam, sat).tables.map(table => table.rows)
  expect expected[1][4..7].map(row => row.thin_near) == [[], [0], [0]]

  // B's 5 now passes, so the pass mark falls between its 4 and its 5.
  expected[1][4].thin_near = [0]
  expected[1][5] = Row { ..expected[1][5], reported: 5, calculated: 4 }
  ruled = Plan { ..exam, rulings: Map.of_pairs([((1, 5), 5)]) }
  expect build(ruled, sat).tables.map(table => table.rows) == expected
}
