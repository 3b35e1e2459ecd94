// Finds each paper's way to the reference paper, through papers that share questions.
import ./methods { Evidence, Method, choose }
import ./plan { Plan }

// One step from a paper to another, with the evidence for linking them.
pub data Hop { source: Size, target: Size, evidence: Evidence }

pub type Chain = List<Hop>

pub fn Hop.method(self) -> Method { choose(@evidence) }

pub spec fn have_common_question(plan: Plan, a: Size, b: Size) -> Bool {
  any question in plan.shared { question.papers.has(a) and question.papers.has(b) }
}

// The paper that `hops[at..]` starts from. With no hops left, that has to be the reference.
spec fn paper_at(plan: Plan, hops: [Hop], at: Int) -> Size {
  if 0 <= at < hops.size { hops[at].source } else { plan.reference }
}

// The hops lead from the paper to the reference with no gap, and each crosses a shared question.
pub spec fn is_chain(plan: Plan, paper: Size, hops: [Hop]) -> Bool {
  paper_at(plan, hops, 0) == paper and every at, hop in hops {
    hop.target == paper_at(plan, hops, at + 1)
      and have_common_question(plan, hop.source, hop.target)
  }
}

// Returns each paper's chain, which is empty for the reference and none for a paper that has none.
// Every chain continues along its next paper's own chain, so their tables agree with each other.
pub fn find(plan: Plan, hops: [Hop]) -> List<Chain?> {
  proved require every hop in hops { have_common_question(plan, hop.source, hop.target) }
  require hops.all(hop => hop.source < plan.papers.size and hop.target < plan.papers.size)

  claim result.size == plan.papers.size
  claim every paper, found in result {
    if found is some(chain) { is_chain(plan, paper, chain) }
  }

  // No paper that could be linked is left out.
  claim result[plan.reference] is not none
  claim every hop in hops {
    if result[hop.target] is not none { result[hop.source] is not none }
  }

  var chains: List<Chain?> = List.filled(plan.papers.size, none)
  chains[plan.reference] = List<Hop>()
  loop {
    open = hops.filter(hop => chains[hop.source] is none and chains[hop.target] is not none)
    best = open.max_by(hop => preference(extended(chains, hop))) else return chains
    chains[best.source] = extended(chains, best)
  }
}

fn extended(chains: [Chain?], hop: Hop) -> Chain {
  var chain: Chain = [hop]
  chain.extend(chains[hop.target] else panic("the hop leads to a linked paper"))
  chain
}

// A chain is only as good as its simplest method, and each further hop adds error.
fn preference(chain: [Hop]) -> (Int, Int, Int, Int) {
  simplest = chain.map(hop => Int(hop.method())).min() else panic("the chain has a hop")
  (simplest, -chain.size, chain[0].evidence.shared, chain[0].evidence.candidates)
}

// However the papers are split in two, if no question is on both sides then no chain crosses over.
pub proof fn chains_never_cross_a_gap(plan: Plan, side: Set<Size>, paper: Size, hops: [Hop]) {
  require is_chain(plan, paper, hops)
  require every question in plan.shared {
    every a in question.papers {
      every b in question.papers { side.has(a) == side.has(b) }
    }
  }

  claim side.has(paper) == side.has(plan.reference)

  if hops.size > 0 {
    chains_never_cross_a_gap(plan, side, hops[0].target, hops[1..])
  }
}
