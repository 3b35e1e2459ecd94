// A small sitting can't show a leak, so no chain may carry a question round two papers that did.
import ./chains { Hop }
import ./screening { Pair }

// The question is reported as drifted between the two papers, which may be in either order.
spec fn has_drifted(pairs: [Pair], a: Size, b: Size, question: Size) -> Bool {
  any pair in pairs {
    pair.first == min(a, b)
      and pair.second == max(a, b)
      and any found in pair.drifts { found.question == question }
  }
}

// A link from `paper` on these questions, followed by `rest`, keeps a question all the way to a
// paper where it has drifted from `paper`.
pub spec fn carries_drift(pairs: [Pair], paper: Size, questions: [Size], rest: [Hop]) -> Bool {
  opaque

  any question in questions {
    any end, last in rest {
      has_drifted(pairs, paper, last.target, question)
        and every at in 0..=end { rest[at].questions.has(question) }
    }
  }
}

// Some question is kept by every link between two of the chain's papers, and has drifted between
// them. Neighbors need no test, since a link never keeps what has drifted between its own papers.
pub spec fn is_barred(pairs: [Pair], chain: [Hop]) -> Bool {
  any at, hop in chain {
    carries_drift(pairs, hop.source, hop.questions, chain[at + 1..])
  }
}

// The drifts that pairs report, kept for quick lookup. Each is listed both ways round.
pub type Drifted = Set<DriftedQuestion>
pub data DriftedQuestion { question: Size, paper: Size, other: Size }

pub spec fn lists_drifts(listed: Drifted, pairs: [Pair]) -> Bool {
  every entry: DriftedQuestion {
    listed.has(entry) == has_drifted(pairs, entry.paper, entry.other, entry.question)
  }
}

pub fn list_drifts(pairs: [Pair]) -> Drifted {
  claim lists_drifts(result, pairs)

  var listed: Drifted = Set()
  for at, pair in pairs {
    invariant lists_drifts(listed, pairs[..at])

    listed.extend(pair.drifts.map(found => {
      DriftedQuestion { question: found.question, paper: pair.first, other: pair.second }
    }))

    listed.extend(pair.drifts.map(found => {
      DriftedQuestion { question: found.question, paper: pair.second, other: pair.first }
    }))
  }

  listed
}

// Whether taking the hop, and then `rest`, would carry a question that has drifted from its source.
pub fn would_carry(drifted: Drifted, hop: Hop, rest: [Hop]) -> Bool {
  claim every pairs: List<Pair> {
    if lists_drifts(drifted, pairs) {
      result == carries_drift(pairs, hop.source, hop.questions, rest)
    }
  }

  hop.questions.any(question => {
    end = rest.find_where(next => not next.questions.has(question)) else rest.size
    rest[..end].any(next => {
      drifted.has(DriftedQuestion { question, paper: hop.source, other: next.target })
    })
  })
}
