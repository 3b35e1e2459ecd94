import ./cautions { are_unlike }
import ./methods { Method, choose }
import ./samples { group }

fn ample() -> Group { group(10, [(2, 0, 500), (8, 2, 500)]) }

fn between(a: Group, b: Group, shared_marks: Marks) -> Evidence {
  measure(summarize(a), summarize(b), shared_marks)
}

test "each figure is that of the weaker side" {
  small = group(30, [(2, 0, 3), (8, 0, 1), (2, 1, 1), (8, 1, 3)])
  expected = Evidence { candidates: 8, shared: 6, correlation: 0.5, overlap: 50 }
  expect between(small, ample(), 2) == expected and between(ample(), small, 2) == expected
  expect Equating.gap(small, ample()) == -0.51 and Equating.gap(ample(), small) == 0.51
  expect Method.linear.shortfalls(expected) == [:few_candidates, :few_shared_marks]
}

test "groups are unlike when their shared scores are over a quarter of a deviation apart" {
  expect not are_unlike(Equating.gap(group(10, [(2, 0, 380), (8, 2, 620)]), ample()))
  expect are_unlike(Equating.gap(group(10, [(2, 0, 370), (8, 2, 630)]), ample()))
}

test "the method gets simpler as the group shrinks" {
  (size, method) = each((1000, "percentile"), (999, "linear"), (100, "linear"), (99, "mean"))
  shrunk = group(10, [(2, 0, 50), (8, 2, size - 50)])
  expect choose(between(shrunk, ample(), 2)).name == method
}

test "groups with no shared score in common aren't matched by rank" {
  apart = group(10, [(2, 0.5, 500), (8, 1.5, 500)])
  expect Method.percentile.shortfalls(between(apart, ample(), 2)) == [:little_overlap]
}

test "a large group whose scores don't vary, or vary backward, gets the mean method" {
  (odd, correlation) = each(
    (group(10, [(5, 0, 700), (5, 2, 600)]), "0.00"),
    (group(10, [(2, 0.1, 700), (8, 0.1, 600)]), "0.00"),
    (group(10, [(8, 0, 700), (2, 2, 600)]), "-1.00"),
  )
  measured = between(odd, ample(), 2)
  expect measured.correlation.text() == correlation and choose(measured) == :mean
}

// Of each 1,000 who got a shared score, `agreeing` have the total that goes with it and the rest
// have the other. The correlation is exactly (agreeing - 500) / 500.
fn correlated(agreeing: Size) -> Group {
  others = 1000 - agreeing
  group(10, [(2, 0, agreeing), (8, 0, others), (2, 2, others), (8, 2, agreeing)])
}

test "a correlation just below a method's need doesn't pass for it, and one right at it does" {
  (agreeing, correlation, method) = each(
    (850, "0.70", "percentile"),
    (849, "0.69", "linear"),
    (750, "0.50", "linear"),
    (749, "0.49", "mean"),
    (499, "-0.01", "mean"),
  )
  measured = between(correlated(agreeing), ample(), 2)
  expect measured.correlation.text() == correlation and choose(measured).name == method
}

test "two papers with a correlation of 0.696 get the linear method" {
  both = group(10, [(2, 0, 424), (8, 0, 76), (2, 2, 76), (8, 2, 424)])
  expect choose(between(both, both, 2)) == :linear
}

test "a gap just over a quarter of a deviation isn't rounded away" {
  // The gap is 0.252.
  expect are_unlike(Equating.gap(group(10, [(2, 0, 375), (8, 2, 625)]), ample()))

  // It's exactly 0.25.
  (weak, strong) = (group(10, [(2, 0, 9), (8, 2, 7)]), group(10, [(2, 0, 7), (8, 2, 9)]))
  expect not are_unlike(Equating.gap(weak, strong))
}
