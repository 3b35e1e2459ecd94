import ./methods { Percent }
import ./samples

// Each pair has two papers that share a question, and the size of its smaller group. Returns the
// papers on each one's chain, as in "CBA", or "-" if it has none. The last pair shares
// `last_share` of its marks, and the others 20%. Each group is the smallest that its pairs allow.
fn routes(pairs: [(Size, Size, Size)], last_share: Percent = 20) -> List<Text> {
  exam = samples.four_papers(pairs.map(((a, b, _)) => [a, b]))
  var hops = List<Hop>()
  for at, (a, b, candidates) in pairs {
    shared = if at == pairs.size - 1 { last_share } else { 20 }
    evidence = Evidence { candidates, shared, correlation: 0.8, overlap: 100, gap: 0 }
    for (source, target) in [(a, b), (b, a)] {
      target_candidates = group_size(pairs, target)
      hops.push(Hop { source, target, questions: [at], target_candidates, evidence })
    }
  }

  find(exam, hops).map(found => {
    chain = found else return "-"
    chain.map(hop => exam.papers[hop.source].name).join("") + "A"
  })
}

fn group_size(pairs: [(Size, Size, Size)], paper: Size) -> Size {
  own = pairs.filter(((a, b, _)) => a == paper or b == paper)
  own.map(((_, _, candidates)) => candidates).max() else panic("the paper is in a pair")
}

test "a paper reaches the reference through others" {
  expect routes([(2, 3, 50), (1, 2, 50), (0, 1, 50)]) == ["A", "BA", "CBA", "DCBA"]
}

test "papers that only share questions with each other aren't linked" {
  expect routes([(0, 1, 50), (2, 3, 5000)]) == ["A", "BA", "-", "-"]
  expect routes([]) == ["A", "-", "-", "-"]
}

test "a direct link is used, unless a longer chain allows a richer method throughout" {
  expect routes([(0, 1, 5000), (1, 2, 5000), (0, 2, 1000)])[2] == "CA"
  expect routes([(0, 1, 5000), (1, 2, 5000), (0, 2, 999)])[2] == "CBA"
  expect routes([(0, 1, 999), (1, 2, 5000), (0, 2, 999)])[2] == "CA"
}

test "of two like chains, the one with more candidates is used" {
  expect routes([(0, 1, 500), (0, 2, 500), (1, 3, 200), (2, 3, 300)])[3] == "DCA"
}

test "a larger share of marks on the first link counts for more than its candidates" {
  expect routes([(0, 1, 500), (0, 2, 500), (1, 3, 300), (2, 3, 200)], last_share: 21)[3] == "DCA"
  expect routes([(0, 1, 500), (0, 2, 500), (1, 3, 200), (2, 3, 300)], last_share: 19)[3] == "DBA"
}

test "a larger share of marks doesn't make up for a longer chain or a simpler method" {
  expect routes([(0, 1, 500), (0, 2, 200), (1, 2, 500)], last_share: 90)[2] == "CA"
  expect routes([(0, 1, 500), (0, 2, 500), (1, 3, 100), (2, 3, 99)], last_share: 90)[3] == "DBA"
}

test "a larger share of marks doesn't make up for a smaller group of under 100" {
  expect routes([(0, 1, 99), (0, 2, 1), (1, 3, 99), (2, 3, 1)], last_share: 21)[3] == "DBA"
  expect routes([(0, 1, 3000), (0, 2, 10), (1, 3, 80), (2, 3, 10)], last_share: 25)[3] == "DBA"
  expect routes([(0, 1, 100), (0, 2, 99), (1, 3, 80), (2, 3, 80)], last_share: 90)[3] == "DBA"
  expect routes([(0, 1, 101), (0, 2, 100), (1, 3, 80), (2, 3, 80)], last_share: 21)[3] == "DCA"
}
