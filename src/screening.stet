// Decides, for each two papers, which of their shared questions can still be trusted.
import ./chains { have_common_question }
import ./drift { Drift }
import ./plan { Plan }
import ./scores { Scores }

// Two papers in the plan's order, and what became of each question that they share.
pub data Pair {
  first: Size,
  second: Size,
  leaked: List<Size> = [],
  drifts: List<Drift> = [],
  kept: List<Size> = [],
  makes_link: Bool,
}

pub spec fn needs_screening(plan: Plan, scores: Scores, a: Size, b: Size) -> Bool {
  have_common_question(plan, a, b)
    and scores.candidates(a) >= plan.min_candidates
    and scores.candidates(b) >= plan.min_candidates
}

// Each question that's on both papers is in one of the pair's lists, and no other question is.
pub spec fn accounts_for_questions(plan: Plan, pair: Pair) -> Bool {
  every at, question in plan.shared {
    is_common = question.papers.has(pair.first) and question.papers.has(pair.second)
    has_leaked = question.leaked_on.has(pair.first) or question.leaked_on.has(pair.second)
    has_drifted = any found in pair.drifts { found.question == at }
    pair.leaked.has(at) == (is_common and has_leaked)
      and pair.kept.has(at) == (is_common and not has_leaked and not has_drifted)
      and if has_drifted { is_common and not has_leaked }
  }
}

// A question is left, and what's kept is worth at least twice what has drifted.
spec fn has_enough_left(plan: Plan, drifts: [Drift], kept: [Size]) -> Bool {
  kept.size > 0 and plan.units_of(kept) >= 2 * plan.units_of(drifts.map(found => found.question))
}

// These are just the pairs that need screening, once each and in the plan's order.
pub spec fn are_screened(plan: Plan, scores: Scores, pairs: [Pair]) -> Bool {
  (every pair in pairs {
    pair.first < pair.second < plan.papers.size
      and needs_screening(plan, scores, pair.first, pair.second)
      and accounts_for_questions(plan, pair)
      and pair.makes_link == has_enough_left(plan, pair.drifts, pair.kept)
  })
    and (every a in 0..plan.papers.size {
      every b in a + 1..plan.papers.size { covers(plan, scores, pairs, a, b) }
    })
    and every at, later in pairs {
      every earlier in pairs[..at] { comes_before(earlier, later.first, later.second) }
    }
}

spec fn covers(plan: Plan, scores: Scores, pairs: [Pair], a: Size, b: Size) -> Bool {
  not needs_screening(plan, scores, a, b)
    or any pair in pairs { pair.first == a and pair.second == b }
}

spec fn comes_before(pair: Pair, a: Int, b: Int) -> Bool {
  pair.first < a or (pair.first == a and pair.second < b)
}

pub fn screen_all(plan: Plan, scores: Scores) -> List<Pair> {
  claim are_screened(plan, scores, result)

  is_large = List.filled_by(plan.papers.size, at => scores.candidates(at) >= plan.min_candidates)
  var pairs = List<Pair>()
  for first in 0..plan.papers.size {
    for second in first + 1..plan.papers.size {
      common = plan.common_questions(first, second)
      if is_large[first] and is_large[second] and not common.is_empty() {
        pairs.push(screen(plan, scores, first, second, common))
      }
    }
  }

  pairs
}

fn screen(plan: Plan, scores: Scores, first: Size, second: Size, common: [Size]) -> Pair {
  leaked = common.filter(at => plan.shared[at].leaked_on.any(on => on == first or on == second))
  var kept = common.filter(at => not leaked.has(at)), drifts = List<Drift>()
  while is_enough_left(plan, drifts, kept) {
    found = drift.find(plan, kept, scores.bands(first, kept), scores.bands(second, kept))
      else return Pair { first, second, leaked, drifts, kept, makes_link: true }
    kept.retain(at => at != found.question)
    drifts.push(found)
  }

  Pair { first, second, leaked, drifts, kept, makes_link: false }
}

// Drift may take a third of the marks that known leaks left, and no more.
fn is_enough_left(plan: Plan, drifts: [Drift], kept: [Size]) -> Bool {
  drifted = plan.marks_of(drifts.map(found => found.question))
  not kept.is_empty() and drifted * 3 <= drifted + plan.marks_of(kept)
}
