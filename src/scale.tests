const quarters = Scale { min: 0, max: 10, step: 0.25 }

test "the reference paper's marks are spread over the scale" {
  expect quarters.report(0, 40) == 0
  expect quarters.report(21, 40) == 5.25
  expect quarters.report(40, 40) == 10
  expect Scale { min: 200, max: 800, step: 10 }.report(10, 40) == 350
}

test "a score that's halfway between two steps goes up" {
  expect quarters.report(4.874999, 10) == 4.75
  expect quarters.report(4.875, 10) == 5
}

test "the largest marks fit on the finest scale" {
  expect Scale { min: 0, max: 100_000, step: 0.01 }.report(100_000, 100_000) == 100_000
}

test "a scale's steps are counted from its minimum" {
  grades = Scale { min: 3, max: 7, step: 2 }
  expect [1, 2, 3, 4, 5, 6, 7, 9].filter(score => grades.has_step(Hundredths(score))) == [3, 5, 7]
}
