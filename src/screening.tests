import ./drift_model { Answers }
import ./samples { answered, four_papers, like_groups, two_papers }

test "a known leak is set aside for just the pairs that include its paper" {
  var exam = four_papers([[0, 1, 2, 3], [2, 1]])
  exam.shared[0].leaked_on = [2]
  pairs = screen_all(exam, like_groups(exam, [(0, 5, 1), (1, 5, 1), (2, 5, 1), (3, 5, 1)]))
  expect pairs == [
    Pair { first: 0, second: 1, kept: [0], makes_link: true },
    Pair { first: 0, second: 2, leaked: [0], makes_link: false },
    Pair { first: 0, second: 3, kept: [0], makes_link: true },
    Pair { first: 1, second: 2, leaked: [0], kept: [1], makes_link: true },
    Pair { first: 1, second: 3, kept: [0], makes_link: true },
    Pair { first: 2, second: 3, leaked: [0], makes_link: false },
  ]
}

test "papers aren't screened unless they share a question, and both have enough candidates" {
  exam = Plan { ..four_papers([[0, 1, 2], [2, 3]]), min_candidates: 10 }
  pairs = screen_all(exam, like_groups(exam, [(0, 5, 10), (1, 5, 9), (2, 5, 10), (3, 5, 11)]))
  expect pairs.map(pair => (pair.first, pair.second)) == [(0, 2), (2, 3)]
}

// The two groups have one shared score, which they got on different questions.
fn swapped(exam: Plan, first: List<Int>, second: List<Int>) -> Pair {
  sat = answered(
    exam,
    [Answers { marks: first, candidates: 100 }],
    [Answers { marks: second, candidates: 100 }],
  )
  screen_all(exam, sat)[0]
}

test "drift may take a third of the marks, and no more" {
  (last, makes_link) = each((100, true), (99, false))
  drifts: List<Drift> = [Drift { question: 0, percent: 100, is_easier_on_second: true }]
  expect swapped(two_papers([100, 100, last]), [0, 100, 0], [100, 0, 0])
    == Pair { first: 0, second: 1, drifts, kept: [1, 2], makes_link }
}

test "a known leak counts neither toward the third nor toward the whole" {
  (third, makes_link) = each((100, true), (99, false))
  var exam = two_papers([100, 100, third, 500])
  exam.shared[3].leaked_on = [1]
  pair = swapped(exam, [0, 100, 0, 0], [100, 0, 0, 500])
  expect pair.leaked == [3] and pair.kept == [1, 2] and pair.makes_link == makes_link
}

test "screening stops once drift has taken too much, though more has drifted" {
  (last, drifted) = each((1, 1), (10, 2))
  exam = two_papers([2, 1, 1, last])
  first = [
    Answers { marks: [0, 1, 0, 0], candidates: 100 },
    Answers { marks: [0, 1, 1, 0], candidates: 200 },
  ]
  second = [
    Answers { marks: [2, 0, 0, 0], candidates: 200 },
    Answers { marks: [2, 0, 1, 0], candidates: 100 },
  ]
  pair = screen_all(exam, answered(exam, first, second))[0]
  expect pair.drifts.map(found => found.question) == [0, 1][..drifted]
}
