import ./marks { Hundredths, Marks }
import ./methods { Evidence }
import ./plan { Paper }
import ./samples { four_papers, like_groups, link_exam, scored }
import ./scores { Candidate }

fn reported(entry: Linked?) -> List<Marks> { entry?.conversion.reported else panic("it's linked") }

test "the differences along a chain add up, and a paper off the chain gets no table" {
  exam = four_papers([[0, 1], [1, 2]])
  entries = link_exam(exam, like_groups(exam, [(0, 6, 1), (1, 5, 1), (2, 3, 1), (3, 6, 1)]))
  expect reported(entries[0]) == [0, 1, 2, 3, 4, 5, 6, 7, 8, 9, 10]
  expect reported(entries[1]) == [1, 2, 3, 4, 5, 6, 7, 8, 9, 10, 10]
  expect reported(entries[2]) == [3, 4, 5, 6, 7, 8, 9, 10, 10, 10, 10]
  expect entries[3] is none
}

test "a table is made by the method that the evidence allows" {
  // A's totals are 2 and 8, and B's are 4 and 6, which each method converts differently.
  cases: List<(Size, List<Marks>)> = [
    (49, [0, 1, 2, 3, 4, 5, 6, 7, 8, 9, 10]),
    (50, [0, 0, 0, 0, 2, 5, 8, 10, 10, 10, 10]),
    (500, [0, 1, 1.5, 1.5, 2, 5, 8, 8.5, 8.5, 9, 10]),
  ]
  (half, expected) = cases[each(0..3)]
  exam = four_papers([[0, 1]])
  sat = scored(exam, [
    (0, 2, 0, half),
    (0, 8, 2, half),
    (1, 4, 0, half),
    (1, 6, 2, half),
    (2, 0, 0, 1),
    (3, 0, 0, 1),
  ])
  expect reported(link_exam(exam, sat)[1]) == expected
}

test "a tie between chains goes to the earlier paper, whatever the order of the questions" {
  sharing: List<List<Size>> = [[0, 1], [0, 3], [1, 2], [3, 2]]
  exam = four_papers(each(sharing, sharing.reversed()))
  entries = link_exam(exam, like_groups(exam, [(0, 5, 1), (1, 5, 1), (2, 5, 1), (3, 5, 1)]))
  expect entries[2]?.chain[0].target == 1
}

test "a paper takes another chain when one has too small a group" {
  exam = Plan { ..four_papers([[0, 1], [0, 3], [1, 2], [1, 2], [3, 2]]), min_candidates: 150 }
  entries = link_exam(exam, like_groups(exam, [(0, 5, 150), (1, 5, 149), (2, 5, 150), (3, 5, 150)]))
  expect entries[1] is none
  expect entries[2]?.chain[0].target == 3
}

test "a paper takes another chain when its shortest has leaked" {
  var exam = four_papers([[0, 1], [0, 2], [1, 2], [0, 3]])
  exam.shared[0].leaked_on = [each(0, 1)]
  exam.shared[3].leaked_on = [3]
  entries = link_exam(exam, like_groups(exam, [(0, 5, 1), (1, 5, 1), (2, 5, 1), (3, 5, 1)]))
  expect entries[1]?.chain.map(hop => hop.target) == [2, 0]
  expect entries[3] is none
}

table Turnout     | size: Size {
  least           | 10
  middling        | 50
  nearly_ample    | 99
  ample           | 100
  more_than_ample | 101
}

test "the smallest group counts wherever it is on a chain, but for the paper's own" (
  turnouts: [Turnout; 6],
  first_shares_more: Bool,
) {
  // Paper 5 has two chains by the mean method: through 3 and 1, and through 4 and 2.
  sharing_more: Size = if first_shares_more { 3 } else { 4 }
  var exam = four_papers([[0, 1], [1, 3], [3, 5], [0, 2], [2, 4], [4, 5], [sharing_more, 5]])
  for name in ["E", "F"] { exam.papers.push(Paper { name, max: 10 }) }
  rows: List<(Size, Size, Size)> = List.filled_by(6, paper => (paper, 5, turnouts[paper].size))

  first = min(min(turnouts[3].size, turnouts[1].size), min(turnouts[0].size, 100))
  second = min(min(turnouts[4].size, turnouts[2].size), min(turnouts[0].size, 100))
  expected = if first > second { 3 } else if second > first { 4 } else { sharing_more }
  expect link_exam(exam, like_groups(exam, rows))[5]?.chain[0].target == expected
}

test "a paper that nobody sat is refused" {
  exam = Plan { ..four_papers([[0, 1]]), min_candidates: each(1, 10) }
  expect link_exam(exam, like_groups(exam, [(0, 6, 1)])) fails LinkingError.no_candidates("B")
}

test "a wrong answer from Python makes no table" {
  answers: List<List<List<Equivalent>>> = [
    [],
    [[0, 1, 2]],
    [[0, 1, 2, 3, 5, 4, 6, 7, 8, 9, 10]],
    [[0, 1, 2, 3, 4, 5, 6, 7, 8, 9, 11]],
  ]
  Equating.follow.answer_next(answers[each(0..4)])
  exam = four_papers([[0, 1]])
  sat = like_groups(exam, [(0, 6, 1), (1, 5, 1), (2, 3, 1), (3, 6, 1)])
  expect link_exam(exam, sat) fails LinkingError.wrong_answer("B")
}

table Crowd | size: Size {
  one       | 1
  hundred   | 100
  thousand  | 1000
}

type PaperNumber = Int where 0 <= it < 4
type Answer = Int where 0 <= it <= 2
type OtherMarks = Int where 0 <= it <= 4
data Batch { paper: PaperNumber, answers: [Answer; 3], other: OtherMarks, crowd: Crowd }

fn sat_by(exam: Plan, batches: [Batch]) -> Scores {
  var sat = like_groups(exam, [(0, 5, 1), (1, 5, 1), (2, 5, 1), (3, 5, 1)])
  for batch in batches {
    won = List.filled_by(3, at => if exam.shared[at].is_on(batch.paper) {
      batch.answers[at]
    } else {
      0
    })

    answers: List<Marks> = won.map(answer => Hundredths(answer))
    candidate = Candidate { paper: batch.paper, total: won.sum() + batch.other, answers }
    for _ in 0..batch.crowd.size { sat.add(candidate) }
  }

  sat
}

test "however lumpy the scores are, every connected paper gets a table" (batches: List<Batch>) {
  exam = four_papers([[0, 1], [1, 2], [0, 2, 3]])
  expect link_exam(exam, sat_by(exam, batches)).all(entry => entry is not none)
}

fn outcome(exam: Plan, sat: Scores) -> List<(List<Evidence>, Hundredths, List<Stage>)> {
  link_exam(exam, sat).map(entry => {
    linked = entry else return ([], 0, [])
    (linked.chain.map(hop => hop.evidence), linked.gap, linked.stages)
  })
}

test "a leaked question links its paper just as a question of its own would" (
  batches: List<Batch>,
) {
  var leaky = four_papers([[0, 1, 2], [0, 1, 2], [0, 1, 3]])
  leaky.shared[0].leaked_on = [1]
  unshared = four_papers([[0, 2], [0, 1, 2], [0, 1, 3]])
  sat = sat_by(leaky, batches)
  expect outcome(leaky, sat) == outcome(unshared, sat)
}

type PaperCount = Int where 4 <= it <= 12

test "Python's work grows with the papers, and not with the pairs of them" (
  papers: PaperCount,
  sharing: [Set<PaperNumber>; 2],
) {
  // The first four papers share just the drawn questions, and the others have both.
  others = List.filled_by(papers - 4, at => Size(at + 4))
  lists: List<List<Size>> = sharing.map(drawn => drawn.map(paper => Size(paper)) + others)
  var exam = four_papers(lists)
  for at in others { exam.papers.push(Paper { name: "P{at}", max: 10 }) }
  _ = link_exam(exam, like_groups(exam, List.filled_by(papers, paper => (paper, 5, 1))))

  // A paper can be scored on the first question, on the second or on both.
  expect Equating.correlation.calls.size <= 3 * papers
  expect Equating.gap.calls.size < papers and Equating.follow.calls.size < papers
}
