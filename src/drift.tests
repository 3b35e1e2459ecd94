import ./drift_model { Answers }
import ./plan { DriftLimit }
import ./samples { answered, two_papers }

// Returns the question and its drift, which is negative if it's easier on the first paper. Marks
// are in hundredths.
fn found(
  out_of: [Int],
  first: [Answers],
  second: [Answers],
  max_drift: DriftLimit = 10,
) -> (Int, Int)? {
  exam = Plan { ..two_papers(out_of), max_drift }
  (sat, asked) = (answered(exam, first, second), exam.common_questions(0, 1))
  drift = try find(exam, asked, sat.bands(0, asked), sat.bands(1, asked))
  (drift.question, if drift.is_easier_on_second { drift.percent } else { -drift.percent })
}

// Candidates who each got just one of two questions right.
fn split(first_right: Size, second_right: Size) -> List<Answers> {
  [
    Answers { marks: [1, 0], candidates: first_right },
    Answers { marks: [0, 1], candidates: second_right },
  ]
}

test "a drift has to be above max_drift, and is rounded up" {
  expect found([1, 1], split(500, 500), split(600, 400)) is none
  expect found([1, 1], split(500, 500), split(601, 399)) == (0, 11)
  expect found([1, 1], split(500, 500), split(390, 610)) == (0, -11)
  expect found([1, 1], split(1000, 0), split(0, 1000), max_drift: 99) == (0, -100)
  expect found([1, 1], split(1000, 0), split(0, 1000), max_drift: 100) is none
}

test "a drift has to be above luck" {
  // The weight is 25, so luck is 30%.
  expect found([1, 1], split(25, 25), split(40, 10)) is none
  expect found([1, 1], split(25, 25), split(41, 9)) == (0, 32)
}

test "a drift is a share of its own question's marks" {
  expect found([2, 1], split(500, 500), split(800, 200)) == (1, -30)
}

test "groups with no shared score in common show no drift" {
  expect found([1, 1], split(1000, 0), [Answers { marks: [1, 1], candidates: 1000 }]) is none
}

test "the largest marks are compared exactly" {
  half = 5_000_000
  first = [Answers { marks: [0, half], candidates: 2000 }]
  expect found([half, half], first, [Answers { marks: [500_000, 4_500_000], candidates: 2000 }])
    is none
  expect found([half, half], first, [Answers { marks: [500_001, 4_499_999], candidates: 2000 }])
    == (0, 11)
}

type Mark = Int where 0 <= it <= 2
type Headcount = Int where 1 <= it <= 60
data Batch { marks: [Mark; 4], candidates: Headcount }
type Batches = List<Batch> where 1 <= it.size <= 12

const full_marks = [2, 1, 3, 2]

fn Batch.answers(self, copies: Size = 1) -> Answers {
  Answers {
    marks: List.filled_by(4, at => min(@marks[at], full_marks[at])),
    candidates: copies * @candidates,
  }
}

test "the drift is that of a plain model" (a: Batches, b: Batches, max_drift: DriftLimit) {
  (first, second) = (a.map(batch => batch.answers()), b.map(batch => batch.answers()))
  expect found(full_marks, first, second, max_drift)
    == drift_model.next_drift(first, second, [0, 1, 2, 3], full_marks, max_drift)
}

type Copies = Int where 0 <= it <= 20

test "however a sitting is spread over the shared scores, that alone is no drift" (
  batches: Batches,
  spreads: [[Copies; 8]; 2],
) {
  sat = spreads.map(
    copies => batches.map(batch => batch.answers(copies[batch.answers().marks.sum()]))
  )
  expect found(full_marks, sat[0], sat[1], max_drift: 1) is none
}
