import ./linking
import ./marks { Millionths }
import ./samples { four_papers, like_groups }

test "support is that of the thinnest paper in the chain, even one in the middle" {
  exam = four_papers([[0, 1], [1, 2]])
  sat = like_groups(exam, [(0, 7, 50), (1, 5, 8), (2, 3, 40), (3, 6, 1)])
  linked = samples.link_exam(exam, sat)[2] else panic("C is linked through B")
  expect along_chain(exam, sat, linked.stages) == [0, 0, 8, 8, 8, 0, 0, 0, 0, 0, 0]
}

type Total = Int where 0 <= it <= 10
type Totals = List<Total> where 1 <= it.size < 100

test "only those close to a score's real worth on each paper support it" (sittings: [Totals; 3]) {
  exam = four_papers([[0, 1], [1, 2]])
  var rows: List<(Size, Size, Size)> = [(3, 0, 1)]
  for paper, totals in sittings {
    for total in totals { rows.push((paper, total, 1)) }
  }

  sat = like_groups(exam, rows)
  linked = samples.link_exam(exam, sat)[2] else panic("C is linked through B")

  // The groups are alike, so the papers differ by their means. Only the reference cuts a score off.
  means = sittings.map(totals => F64(totals.sum()) / F64(totals.size))
  for raw, counted in along_chain(exam, sat, linked.stages) {
    var worths = means.map(mean => F64(raw) + mean - means[2])
    worths[0] = worths[0].clamp(0.0, 10.0)
    close = List.filled_by(3, paper => {
      sittings[paper].count(total => (F64(total) - worths[paper]).abs() < 1.000001)
    })

    expect counted == close.min()
  }
}

test "candidates are counted within a fortieth of the marks, or one step" (is_fine: Bool) {
  paper = Paper { name: "P", max: 20, step: if is_fine { 0.2 } else { 2 } }
  reach = if is_fine { 50 } else { 200 }
  by_total: List<Size> = List.filled_by(paper.score_count(), at => at * at + 1)
  stage = Stage { paper: 0, equivalents: List.filled_by(2001, at => Millionths.units(at * 10_000)) }
  for hundredths, counted in count_close(paper, by_total, stage) {
    var expected = 0
    for at, count in by_total {
      if (at * paper.step.units - hundredths).abs() <= reach { expected += count }
    }

    expect counted == expected
  }
}

fn thin(score: Marks, margin: Marks?, support: [Size]) -> List<Size> {
  cutoff = Cutoff { name: "Pass", score, margin }
  thin_near(four_papers([]), cutoff, [1, 4.25, 4.5, 5, 5.5, 5.75, 9], support)
}

test "a score is pointed out only if it's both thin and near" {
  expect thin(5, none, [0, 0, 29, 30, 29, 0, 0]) == [2, 4]
  expect thin(5, 0.75, [0, 0, 29, 30, 29, 0, 0]) == [1, 2, 4, 5]
}

test "the scores on either side of a cutoff are near it, however far the table jumps" {
  expect thin(7, 0, [0; 7]) == [5, 6]
  expect thin(5, 0, [0; 7]) == [2, 3]
}

test "a cutoff far beyond either end of the table has no score near it" {
  expect thin(0, none, [0; 7]).is_empty() and thin(10, none, [0; 7]).is_empty()
}
