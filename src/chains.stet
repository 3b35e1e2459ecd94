// Finds each paper's way to the reference paper, through papers that share questions.
import ./barring { Drifted, carries_drift, is_barred, lists_drifts, would_carry }
import ./methods { Evidence, Method, choose }
import ./plan { Plan, have_common_question }
import ./preferences {
  Preference, is_better, is_preference, outranks, preference, preference_agrees,
}
import ./screening { Pair }

// One step from a paper to another, with the questions and the evidence for linking them.
pub data Hop {
  source: Size,
  target: Size,
  questions: List<Size>,
  target_candidates: Size,
  evidence: Evidence,
}

pub type Chain = List<Hop>

pub fn Hop.method(self) -> Method { choose(@evidence) }

// The paper that `hops[at..]` starts from. With no hops left, that has to be the reference.
spec fn paper_at(plan: Plan, hops: [Hop], at: Int) -> Size {
  if 0 <= at < hops.size { hops[at].source } else { plan.reference }
}

// The hops lead from the paper to the reference with no gap, and each crosses a shared question.
pub spec fn is_chain(plan: Plan, paper: Size, hops: [Hop]) -> Bool {
  paper_at(plan, hops, 0) == paper and every at, hop in hops {
    hop.target == paper_at(plan, hops, at + 1)
      and have_common_question(plan, hop.source, hop.target)
  }
}

// The hop's source would get a better chain by taking it, and one that isn't barred.
spec fn is_missed(pairs: [Pair], chains: [Chain?], hop: Hop) -> Bool {
  hop.source < chains.size
    and hop.target < chains.size
    and chains[hop.source] is some(taken)
    and chains[hop.target] is some(rest)
    and not carries_drift(pairs, hop.source, hop.questions, rest)
    and is_better([hop] + rest, taken)
}

// Returns each paper's chain, which is empty for the reference and none for a paper that has none.
pub fn find(plan: Plan, pairs: [Pair], hops: [Hop]) -> List<Chain?> {
  proved require every hop in hops { have_common_question(plan, hop.source, hop.target) }
  require hops.all(hop => hop.source < plan.papers.size and hop.target < plan.papers.size)

  claim result.size == plan.papers.size
  claim every paper, found in result {
    if found is some(chain) { is_chain(plan, paper, chain) and not is_barred(pairs, chain) }
  }

  // A paper is only left out if every chain that its neighbors offer is barred.
  claim result[plan.reference] is not none
  claim every hop in hops {
    if result[hop.source] is none and result[hop.target] is some(rest) {
      carries_drift(pairs, hop.source, hop.questions, rest)
    }
  }

  // Chains are made of the given hops, and so keep their evidence.
  claim every found in result {
    if found is some(chain) {
      every hop in chain { hops.has(hop) }
    }
  }

  // Every chain continues along its next paper's own chain, so their tables agree with each other.
  claim every found in result {
    if found is some(chain) and chain.size > 0 {
      result[chain[0].target] is some(rest) and chain == [chain[0]] + rest
    }
  }

  // No paper would have a better chain through another of its neighbors.
  claim every hop in hops { not is_missed(pairs, result, hop) }

  drifted = barring.list_drifts(pairs)
  var chains: List<Chain?> = List.filled(plan.papers.size, none)
  var offers: List<Preference?> = List.filled(hops.size, none)
  chains[plan.reference] = List<Hop>()
  update_offers(edit offers, drifted, chains, hops, plan.reference)
  loop {
    invariant offers.size == hops.size
    invariant every at, hop in hops { is_offer(pairs, chains, hop, offers[at]) }
    invariant every hop in hops { not is_missed(pairs, chains, hop) }

    // As in Dijkstra's algorithm, no chain that's still on offer outranks one that was taken.
    invariant every hop in hops {
      every found in chains {
        if chains[hop.source] is none
            and chains[hop.target] is some(rest)
            and not carries_drift(pairs, hop.source, hop.questions, rest)
            and found is some(taken) {
          not outranks([hop] + rest, taken)
        }
      }
    }

    at = find_best(offers) else return chains
    best = hops[at]
    prove is_offer(pairs, chains, best, offers[at]) and hops.has(best)
    spec winner = [best] + (chains[best.target] else [])
    prove every other, hop in hops {
      if chains[hop.source] is none
          and chains[hop.target] is some(rest)
          and not carries_drift(pairs, hop.source, hop.questions, rest) {
        not is_better([hop] + rest, winner) and not outranks([hop] + rest, winner)
      }
    } by {
      preference_agrees(offers[other], offers[at], [hop] + (chains[hop.target] else []), winner)
    }

    chains[best.source] = extended(chains, best)
    update_offers(edit offers, drifted, chains, hops, best.source)
  }
}

spec fn is_offer(pairs: [Pair], chains: [Chain?], hop: Hop, offered: Preference?) -> Bool {
  hop.source < chains.size
    and hop.target < chains.size
    and if chains[hop.source] is none
        and chains[hop.target] is some(rest)
        and not carries_drift(pairs, hop.source, hop.questions, rest) {
          offered is some(rank) and is_preference(rank, [hop] + rest)
        } else {
          offered is none
        }
}

// How good a chain the hop's source could get by taking it now, if it may.
fn offer(drifted: Drifted, chains: [Chain?], hop: Hop) -> Preference? {
  claim every pairs: List<Pair> {
    if lists_drifts(drifted, pairs) { is_offer(pairs, chains, hop, result) }
  }

  (own, theirs) = (chains[hop.source], chains[hop.target])
  if own is not none { return none }
  rest = try theirs
  if would_carry(drifted, hop, rest) { return none }
  preference(extended(chains, hop))
}

// Giving a paper its chain only changes the offers of the hops to and from it.
fn update_offers(
  edit offers: [Preference?],
  drifted: Drifted,
  chains: [Chain?],
  hops: [Hop],
  paper: Size,
) {
  require offers.size == hops.size
  claim every pairs: List<Pair> {
    every at, hop in hops {
      if hop.source != paper and hop.target != paper {
        offers[at] == (old offers)[at]
      } else {
        not lists_drifts(drifted, pairs) or is_offer(pairs, chains, hop, offers[at])
      }
    }
  }

  for at, hop in hops {
    if hop.source == paper or hop.target == paper { offers[at] = offer(drifted, chains, hop) }
  }
}

// Returns the position of the best offer, or the first of equals.
fn find_best(offers: [Preference?]) -> Size? {
  claim if result is some(at) {
    at < offers.size and offers[at] is some(highest) and every found in offers {
      if found is some(offered) { offered <= highest }
    }
  } else {
    every found in offers { found is none }
  }

  var best: (Size, Preference)? = none
  for at, found in offers {
    invariant if best is some((place, highest)) {
      place < at and offers[place] == highest and every earlier in offers[..at] {
        if earlier is some(offered) { offered <= highest }
      }
    } else {
      every earlier in offers[..at] { earlier is none }
    }

    offered = found else continue
    if best is some((_, highest)) and offered <= highest { continue }
    best = (at, offered)
  }

  best?.0
}

fn extended(chains: [Chain?], hop: Hop) -> Chain {
  claim chains[hop.target] is some(rest) and result == [hop] + rest

  var chain: Chain = [hop]
  chain.extend(chains[hop.target] else panic("the hop leads to a linked paper"))
  chain
}

// No tie holds both one of these papers and one of the rest.
pub spec fn is_cut_off(ties: [List<Size>], side: Set<Size>) -> Bool {
  every tie in ties {
    every a in tie {
      every b in tie { side.has(a) == side.has(b) }
    }
  }
}

// Returns the papers from which ties lead to the reference. Each tie lists some papers that are
// joined to each other, as those of a shared question are.
pub fn connected_papers(reference: Size, ties: [List<Size>]) -> Set<Size> {
  // They're the fewest papers that include the reference and are cut off from the rest.
  claim result.has(reference) and is_cut_off(ties, result)
  claim every side: Set<Size> {
    if side.has(reference) and is_cut_off(ties, side) { side.has_all(result) }
  }

  var reached = Set<Size>()
  reached.add(reference)
  loop {
    bridge = ties.first_where(tie => {
      tie.any(paper => reached.has(paper)) and tie.any(paper => not reached.has(paper))
    }) else return reached

    reached.extend(bridge)
  }
}

// However the papers are split in two, if no question is on both sides then no chain crosses over.
pub proof fn chains_never_cross_a_gap(plan: Plan, side: Set<Size>, paper: Size, hops: [Hop]) {
  require is_chain(plan, paper, hops)
  require is_cut_off(plan.shared.map(question => question.papers), side)
  claim side.has(paper) == side.has(plan.reference)

  if hops.size > 0 {
    chains_never_cross_a_gap(plan, side, hops[0].target, hops[1..])
  }
}
