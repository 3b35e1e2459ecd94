import ./samples { four_papers, like_groups }

test "a known leak is set aside for just the pairs that include its paper" {
  var exam = four_papers([[0, 1, 2, 3], [2, 1]])
  exam.shared[0].leaked_on = [2]
  pairs = screen_all(exam, like_groups(exam, [(0, 5, 1), (1, 5, 1), (2, 5, 1), (3, 5, 1)]))
  expect pairs == [
    Pair { first: 0, second: 1, leaked: [], kept: [0] },
    Pair { first: 0, second: 2, leaked: [0], kept: [] },
    Pair { first: 0, second: 3, leaked: [], kept: [0] },
    Pair { first: 1, second: 2, leaked: [0], kept: [1] },
    Pair { first: 1, second: 3, leaked: [], kept: [0] },
    Pair { first: 2, second: 3, leaked: [0], kept: [] },
  ]
  expect pairs.map(pair => pair.makes_link()) == [true, false, true, true, true, false]
}

test "papers aren't screened unless they share a question, and both have enough candidates" {
  exam = Plan { ..four_papers([[0, 1, 2], [2, 3]]), min_candidates: 10 }
  pairs = screen_all(exam, like_groups(exam, [(0, 5, 10), (1, 5, 9), (2, 5, 10), (3, 5, 11)]))
  expect pairs.map(pair => (pair.first, pair.second)) == [(0, 2), (2, 3)]
}
