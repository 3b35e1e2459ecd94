// A chain is a paper's way to the reference paper, through papers that share questions.
import ./methods { Evidence, Method, choose }
import ./plan { Plan, have_common_question }

// A link taken in one direction, with the questions and the evidence that it rests on.
pub data Hop {
  source: Size,
  target: Size,
  questions: List<Size>,
  target_candidates: Size,
  evidence: Evidence,
}

pub type Chain = List<Hop>

pub fn Hop.method(self) -> Method { choose(@evidence) }

// The paper that `hops[at..]` starts from. With no hops left, that has to be the reference.
spec fn paper_at(plan: Plan, hops: [Hop], at: Int) -> Size {
  if 0 <= at < hops.size { hops[at].source } else { plan.reference }
}

// The hops lead from the paper to the reference unbroken, and each crosses a shared question.
pub spec fn is_chain(plan: Plan, paper: Size, hops: [Hop]) -> Bool {
  paper_at(plan, hops, 0) == paper and every at, hop in hops {
    hop.target == paper_at(plan, hops, at + 1)
      and have_common_question(plan, hop.source, hop.target)
  }
}

// A tie lists some papers that are joined to each other, as those of a shared question are. This
// says that none holds both one of `side` and one of the rest.
pub spec fn is_cut_off(ties: [List<Size>], side: Set<Size>) -> Bool {
  every tie in ties {
    every a in tie {
      every b in tie { side.has(a) == side.has(b) }
    }
  }
}

// However the papers are split in two, if no question is on both sides then no chain crosses over.
pub proof fn chains_never_cross_a_split(plan: Plan, side: Set<Size>, paper: Size, hops: [Hop]) {
  require is_chain(plan, paper, hops)
  require is_cut_off(plan.shared.map(question => question.papers), side)
  claim side.has(paper) == side.has(plan.reference)

  if hops.size > 0 {
    chains_never_cross_a_split(plan, side, hops[0].target, hops[1..])
  }
}
