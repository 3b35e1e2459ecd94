import ./samples { group }

fn convert(method: Method, source: Group, target: Group) -> List<Equivalent> {
  Equating.follow([Link { method, source, target }])[0]
}

test "a paper on which like groups score less is harder, so its scores go up" {
  hard = group(6, [(1, 0, 5), (3, 2, 5)])
  easy = group(6, [(3, 0, 5), (5, 2, 5)])
  method = each(Method.mean, Method.linear)
  expect convert(method, hard, easy) == [2, 3, 4, 5, 6, 6, 6]
  expect convert(method, easy, hard) == [0, 0, 0, 1, 2, 3, 4]
}

test "a weaker group doesn't make its paper look harder" {
  weak = group(6, [(1, 0, 70), (3, 1, 20), (5, 2, 10)])
  strong = group(6, [(1, 0, 5), (3, 1, 15), (5, 2, 30)])
  expect convert(each(Method.all), weak, strong) == [0, 1, 2, 3, 4, 5, 6]
}

test "only the linear method stretches the spread" {
  narrow = group(6, [(2, 0, 5), (4, 2, 5)])
  wide = group(6, [(1, 0, 5), (5, 2, 5)])
  expect convert(:linear, wide, narrow) == [1.5, 2, 2.5, 3, 3.5, 4, 4.5]
  expect convert(:mean, wide, narrow) == [0, 1, 2, 3, 4, 5, 6]
}

test "the mean method allows for papers of different lengths" {
  short = group(2, [(0.5, 0, 5), (1.5, 1, 5)], step: 0.5)
  long = group(8, [(2, 0, 5), (6, 1, 5)])
  expect convert(:mean, short, long) == [0, 2, 4, 6, 8]
}

test "where shared scores don't vary, only the other questions are compared" {
  source = group(4, [(1, 0.1, 1), (2, 0.1, 1), (3, 0.1, 1)])
  expect convert(:mean, source, group(4, [(3, 0.6, 1)])) == [0.5, 1.5, 2.5, 3.5, 4]
}

test "a score isn't cut off in the middle of a chain" {
  hard = group(4, [(1, 1, 1)])
  easy = group(4, [(3, 1, 1)])
  there = Link { method: :mean, source: hard, target: easy }
  back = Link { method: :mean, source: easy, target: hard }
  expect Equating.follow([there, back]) == [[2, 3, 4, 4, 4], [0, 1, 2, 3, 4]]
}
