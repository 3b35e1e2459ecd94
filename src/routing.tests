import ./drift { Drift }
import ./methods { Evidence, Percent }
import ./plan { Paper }
import ./samples

// Each pair has two papers that share a question, and the size of its smaller group. Returns the
// papers on each one's chain, as in "CBA", or "-" if it has none. The last pair shares
// `last_share` of its marks, and the others 20%. Each group is the smallest that its pairs allow.
fn routes(pairs: [(Size, Size, Size)], last_share: Percent = 20) -> List<Text> {
  exam = samples.four_papers(pairs.map(((a, b, _)) => [a, b]))
  var hops = List<Hop>()
  for at, (a, b, candidates) in pairs {
    shared = if at == pairs.size - 1 { last_share } else { 20 }
    evidence = Evidence { candidates, shared, correlation: 0.8, overlap: 100 }
    for (source, target) in [(a, b), (b, a)] {
      target_candidates = group_size(pairs, target)
      hops.push(Hop { source, target, questions: [at], target_candidates, evidence })
    }
  }

  find(exam, [], hops).map(found => {
    chain = found else return "-"
    chain.map(hop => exam.papers[hop.source].name).join("") + "A"
  })
}

fn group_size(pairs: [(Size, Size, Size)], paper: Size) -> Size {
  own = pairs.filter(((a, b, _)) => a == paper or b == paper)
  own.map(((_, _, candidates)) => candidates).max() else panic("the paper is in a pair")
}

test "a paper reaches the reference through others" {
  expect routes([(2, 3, 50), (1, 2, 50), (0, 1, 50)]) == ["A", "BA", "CBA", "DCBA"]
}

test "papers that only share questions with each other aren't linked" {
  expect routes([(0, 1, 50), (2, 3, 5000)]) == ["A", "BA", "-", "-"]
  expect routes([]) == ["A", "-", "-", "-"]
}

test "a direct link is used, unless a longer chain allows a richer method throughout" {
  expect routes([(0, 1, 5000), (1, 2, 5000), (0, 2, 1000)])[2] == "CA"
  expect routes([(0, 1, 5000), (1, 2, 5000), (0, 2, 999)])[2] == "CBA"
  expect routes([(0, 1, 999), (1, 2, 5000), (0, 2, 999)])[2] == "CA"
}

test "of two like chains, the one with more candidates is used" {
  expect routes([(0, 1, 500), (0, 2, 500), (1, 3, 200), (2, 3, 300)])[3] == "DCA"
}

test "a larger share of marks on the first link counts for more than its candidates" {
  expect routes([(0, 1, 500), (0, 2, 500), (1, 3, 300), (2, 3, 200)], last_share: 21)[3] == "DCA"
  expect routes([(0, 1, 500), (0, 2, 500), (1, 3, 200), (2, 3, 300)], last_share: 19)[3] == "DBA"
}

test "a larger share of marks doesn't make up for a longer chain or a simpler method" {
  expect routes([(0, 1, 500), (0, 2, 200), (1, 2, 500)], last_share: 90)[2] == "CA"
  expect routes([(0, 1, 500), (0, 2, 500), (1, 3, 100), (2, 3, 99)], last_share: 90)[3] == "DBA"
}

test "a larger share of marks doesn't make up for a smaller group of under 100" {
  expect routes([(0, 1, 99), (0, 2, 1), (1, 3, 99), (2, 3, 1)], last_share: 21)[3] == "DBA"
  expect routes([(0, 1, 3000), (0, 2, 10), (1, 3, 80), (2, 3, 10)], last_share: 25)[3] == "DBA"
  expect routes([(0, 1, 100), (0, 2, 99), (1, 3, 80), (2, 3, 80)], last_share: 90)[3] == "DBA"
  expect routes([(0, 1, 101), (0, 2, 100), (1, 3, 80), (2, 3, 80)], last_share: 21)[3] == "DCA"
}

// What became of a question between two papers. It's most often kept, so that chains are long.
table Fate  | is_kept: Bool {
  kept      | true
  also_kept | true
  drifted   | false
  unshared  | false
}

// Two papers make a link if they keep a question, and `sitting` is given.
data Tie { fates: [Fate; 2], sitting: Sitting? }

table Sitting | candidates: Size {
  small       | 50
  large       | 500
}

// Only the ties above the diagonal are used.
data Web { ties: [[Tie; 6]; 6] }

fn Web.tie(self, a: Int, b: Int) -> Tie { @ties[min(a, b)][max(a, b)] }

fn Web.hop(self, source: Size, target: Size) -> Hop? {
  tie = @tie(source, target)
  candidates = (try tie.sitting).candidates
  questions: List<Size> =
    [0, 1].filter_map(at => if tie.fates[at].is_kept { Size(at) } else { none })
  if source == target or questions.is_empty() { return none }
  evidence = Evidence { candidates, shared: 20, correlation: 0.8, overlap: 100 }
  Hop { source, target, questions, target_candidates: 500, evidence }
}

// The route lists a chain's papers.
fn Web.bars(self, route: [Size]) -> Bool {
  for to in 1..route.size {
    for from in 0..to {
      for question in 0..2 {
        var is_carried = @tie(route[from], route[to]).fates[question] is :drifted
        for at in from..to {
          if not @tie(route[at], route[at + 1]).fates[question].is_kept { is_carried = false }
        }

        if is_carried { return true }
      }
    }
  }

  false
}

// The simpler method, the longer route and the smaller first link are each worse, in that order.
fn Web.cost(self, route: [Size]) -> (Bool, Int, Bool) {
  is_small = List.filled_by(route.size - 1, at => @tie(route[at], route[at + 1]).sitting == :small)
  (is_small.has(true), route.size, is_small[0])
}

fn Web.routes(self) -> List<List<Size>?> {
  var exam = samples.four_papers([[0, 1, 2, 3, 4, 5], [0, 1, 2, 3, 4, 5]])
  for name in ["E", "F"] { exam.papers.push(Paper { name, max: 10 }) }
  var pairs = List<Pair>(), hops = List<Hop>()
  for first in 0..6 {
    for second in first + 1..6 {
      var pair = Pair { first, second, makes_link: false }
      for question, fate in @tie(first, second).fates {
        if fate is not :drifted { continue }
        pair.drifts.push(Drift { question, percent: 50, is_easier_on_second: true })
      }

      if @hop(first, second) is some(there) {
        (pair.kept, pair.makes_link) = (there.questions, true)
        hops.extend([there, Hop { ..there, source: second, target: first }])
      }

      pairs.push(pair)
    }
  }

  find(exam, pairs, hops).map(found => {
    route: List<Size> = (try found).map(hop => hop.source)
    route + [0]
  })
}

test "each paper takes the best of its neighbors' chains that isn't barred" (web: Web) {
  taken = web.routes()
  for paper in 1..6 {
    var offers = List<List<Size>>()
    for next, found in taken {
      rest = found else continue
      if web.hop(paper, next) is not none and not web.bars([paper] + rest) {
        offers.push([paper] + rest)
      }
    }

    expect taken[paper] == offers.min_by(route => web.cost(route))
  }
}
