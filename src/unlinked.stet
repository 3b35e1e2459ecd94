// Works out why a paper has no chain to the reference.
import ./chains { is_cut_off }
import ./plan { Plan }
import ./screening { Pair }

pub data Unlinked { paper: Size, reason: Reason }

pub type Reason =
  | leaks_or_drift  // it would have had a chain with nothing set aside
  | small_groups    // it would have had one with no minimum of candidates either
  | nothing_shared

// `papers` are those that have no chain.
pub fn explain(plan: Plan, pairs: [Pair], papers: [Size]) -> List<Unlinked> {
  claim result.map(left_out => left_out.paper) == papers

  by_pairs = connected_papers(plan.reference, pairs.map(pair => [pair.first, pair.second]))
  by_questions = connected_papers(plan.reference, plan.shared.map(question => question.papers))
  papers.map(paper => {
    reason: Reason = if by_pairs.has(paper) {
      :leaks_or_drift
    } else if by_questions.has(paper) {
      :small_groups
    } else {
      :nothing_shared
    }

    Unlinked { paper, reason }
  })
}

// Returns the papers from which ties lead to the reference.
fn connected_papers(reference: Size, ties: [List<Size>]) -> Set<Size> {
  // They're the fewest papers that include the reference and are cut off from the rest.
  claim result.has(reference) and is_cut_off(ties, result)
  claim every side: Set<Size> {
    if side.has(reference) and is_cut_off(ties, side) { side.has_all(result) }
  }

  var reached = Set<Size>()
  reached.add(reference)
  loop {
    bridge = ties.first_where(tie => {
      tie.any(paper => reached.has(paper)) and tie.any(paper => not reached.has(paper))
    }) else return reached

    reached.extend(bridge)
  }
}
