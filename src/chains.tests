import ./samples

// Each pair has two papers that share a question, and the size of its smaller group. Returns the
// papers on each one's chain, as in "CBA", or "-" if it has none.
fn routes(pairs: [(Size, Size, Size)]) -> List<Text> {
  exam = samples.four_papers(pairs.map(((a, b, _)) => [a, b]))
  var hops = List<Hop>()
  for (a, b, candidates) in pairs {
    evidence = Evidence { candidates, shared: 20, correlation: 0.8, overlap: 100, gap: 0 }
    hops.push(Hop { source: a, target: b, evidence })
    hops.push(Hop { source: b, target: a, evidence })
  }

  find(exam, hops).map(found => {
    chain = found else return "-"
    chain.map(hop => exam.papers[hop.source].name).join("") + "A"
  })
}

test "a paper reaches the reference through others" {
  expect routes([(2, 3, 50), (1, 2, 50), (0, 1, 50)]) == ["A", "BA", "CBA", "DCBA"]
}

test "papers that only share questions with each other aren't linked" {
  expect routes([(0, 1, 50), (2, 3, 5000)]) == ["A", "BA", "-", "-"]
  expect routes([]) == ["A", "-", "-", "-"]
}

test "a direct link is used, unless a longer chain allows a richer method throughout" {
  expect routes([(0, 1, 5000), (1, 2, 5000), (0, 2, 1000)])[2] == "CA"
  expect routes([(0, 1, 5000), (1, 2, 5000), (0, 2, 999)])[2] == "CBA"
  expect routes([(0, 1, 999), (1, 2, 5000), (0, 2, 999)])[2] == "CA"
}

test "of two like chains, the one with more candidates is used" {
  expect routes([(0, 1, 500), (0, 2, 500), (1, 3, 200), (2, 3, 300)])[3] == "DCA"
}
