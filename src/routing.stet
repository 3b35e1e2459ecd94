// Finds each paper's chain. Papers get theirs one at a time, outward from the reference, and the
// best of the hops that are on offer is always taken next.
import ./barring { Drifted, carries_drift, is_barred, lists_drifts, would_carry }
import ./chains { Chain, Hop, is_chain }
import ./plan { Plan, have_common_question }
import ./preferences {
  Preference, is_better, is_preference, outranks, preference, preference_agrees,
}
import ./screening { Pair }

// The paper has no chain, its neighbor has one, and going that way on these questions isn't barred.
spec fn could_join(
  pairs: [Pair],
  chains: [Chain?],
  paper: Size,
  neighbor: Size,
  questions: [Size],
) -> Bool {
  paper < chains.size
    and neighbor < chains.size
    and chains[paper] is none
    and chains[neighbor] is some(rest)
    and not carries_drift(pairs, paper, questions, rest)
}

// The reference has its chain. Any other paper only lacks one if it's barred from going through
// each neighbor that has one.
pub spec fn leaves_out_only_barred(plan: Plan, pairs: [Pair], chains: [Chain?]) -> Bool {
  chains.size == plan.papers.size and chains[plan.reference] is not none and every pair in pairs {
    if pair.makes_link {
      not could_join(pairs, chains, pair.first, pair.second, pair.kept)
        and not could_join(pairs, chains, pair.second, pair.first, pair.kept)
    }
  }
}

spec fn is_on_offer(pairs: [Pair], chains: [Chain?], hop: Hop) -> Bool {
  could_join(pairs, chains, hop.source, hop.target, hop.questions)
}

// The hop, followed by its target's own chain.
spec fn chain_through(chains: [Chain?], hop: Hop) -> [Hop] {
  if chains.get(hop.target) is some(some(rest)) { [hop] + rest } else { [hop] }
}

// The hop's source would get a better chain by taking it, and one that isn't barred.
spec fn would_improve(pairs: [Pair], chains: [Chain?], hop: Hop) -> Bool {
  hop.source < chains.size
    and hop.target < chains.size
    and chains[hop.source] is some(taken)
    and chains[hop.target] is some(rest)
    and not carries_drift(pairs, hop.source, hop.questions, rest)
    and is_better([hop] + rest, taken)
}

// Returns each paper's chain, which is empty for the reference and none for a paper that has none.
pub fn find(plan: Plan, pairs: [Pair], hops: [Hop]) -> List<Chain?> {
  proved require every hop in hops { have_common_question(plan, hop.source, hop.target) }
  require hops.all(hop => hop.source < plan.papers.size and hop.target < plan.papers.size)

  claim result.size == plan.papers.size
  claim every paper, found in result {
    if found is some(chain) { is_chain(plan, paper, chain) and not is_barred(pairs, chain) }
  }

  // Given a hop each way for every link, these two make `leaves_out_only_barred`.
  claim result[plan.reference] is not none
  claim every hop in hops { not is_on_offer(pairs, result, hop) }

  // Chains are made of the given hops, and so keep their evidence.
  claim every found in result {
    if found is some(chain) {
      every hop in chain { hops.has(hop) }
    }
  }

  // Every chain continues along its next paper's own chain, so their tables agree with each other.
  claim every found in result {
    if found is some(chain) and chain.size > 0 {
      result[chain[0].target] is some(rest) and chain == [chain[0]] + rest
    }
  }

  // No paper would have a better chain through another of its neighbors.
  claim every hop in hops { not would_improve(pairs, result, hop) }

  drifted = barring.list_drifts(pairs)
  var chains: List<Chain?> = List.filled(plan.papers.size, none)
  var offers: List<Preference?> = List.filled(hops.size, none)
  chains[plan.reference] = List<Hop>()
  update_offers(edit offers, drifted, chains, hops, plan.reference)
  loop {
    invariant offers.size == hops.size
    invariant every at, hop in hops { rates_offer(pairs, chains, hop, offers[at]) }
    invariant every hop in hops { not would_improve(pairs, chains, hop) }

    // As in Dijkstra's algorithm, no chain that's still on offer outranks one that was taken.
    invariant every hop in hops {
      every found in chains {
        if is_on_offer(pairs, chains, hop) and found is some(taken) {
          not outranks(chain_through(chains, hop), taken)
        }
      }
    }

    at = find_best(offers) else return chains
    best = hops[at]
    prove rates_offer(pairs, chains, best, offers[at]) and hops.has(best)
    spec winner = chain_through(chains, best)
    prove every other, hop in hops {
      rival = chain_through(chains, hop)
      if is_on_offer(pairs, chains, hop) {
        not is_better(rival, winner) and not outranks(rival, winner)
      }
    } by {
      preference_agrees(offers[other], offers[at], chain_through(chains, hop), winner)
    }

    chains[best.source] = extended(chains, best)
    update_offers(edit offers, drifted, chains, hops, best.source)
  }
}

// `rating` is the preference of the hop's chain if the hop is on offer, and otherwise none.
spec fn rates_offer(pairs: [Pair], chains: [Chain?], hop: Hop, rating: Preference?) -> Bool {
  hop.source < chains.size
    and hop.target < chains.size
    and if is_on_offer(pairs, chains, hop) {
      rating is some(rank) and is_preference(rank, chain_through(chains, hop))
    } else {
      rating is none
    }
}

// How good a chain the hop's source could get by taking it now, if it may.
fn offer(drifted: Drifted, chains: [Chain?], hop: Hop) -> Preference? {
  claim every pairs: List<Pair> {
    if lists_drifts(drifted, pairs) { rates_offer(pairs, chains, hop, result) }
  }

  (own, theirs) = (chains[hop.source], chains[hop.target])
  if own is not none { return none }
  rest = try theirs
  if would_carry(drifted, hop, rest) { return none }
  preference(extended(chains, hop))
}

// Giving a paper its chain only changes the offers of the hops to and from it.
fn update_offers(
  edit offers: [Preference?],
  drifted: Drifted,
  chains: [Chain?],
  hops: [Hop],
  paper: Size,
) {
  require offers.size == hops.size
  claim every pairs: List<Pair> {
    every at, hop in hops {
      if hop.source != paper and hop.target != paper {
        offers[at] == (old offers)[at]
      } else {
        not lists_drifts(drifted, pairs) or rates_offer(pairs, chains, hop, offers[at])
      }
    }
  }

  for at, hop in hops {
    if hop.source == paper or hop.target == paper { offers[at] = offer(drifted, chains, hop) }
  }
}

// Returns the position of the best offer, or the first of equals.
fn find_best(offers: [Preference?]) -> Size? {
  claim if result is some(at) {
    at < offers.size and offers[at] is some(highest) and every found in offers {
      if found is some(offered) { offered <= highest }
    }
  } else {
    every found in offers { found is none }
  }

  var best: (Size, Preference)? = none
  for at, found in offers {
    invariant if best is some((place, highest)) {
      place < at and offers[place] == highest and every earlier in offers[..at] {
        if earlier is some(offered) { offered <= highest }
      }
    } else {
      every earlier in offers[..at] { earlier is none }
    }

    offered = found else continue
    if best is some((_, highest)) and offered <= highest { continue }
    best = (at, offered)
  }

  best?.0
}

fn extended(chains: [Chain?], hop: Hop) -> Chain {
  claim chains[hop.target] is some(rest) and result == [hop] + rest

  var chain: Chain = [hop]
  chain.extend(chains[hop.target] else panic("the hop leads to a linked paper"))
  chain
}
