// Decides, for each two papers, which of their shared questions can still be trusted.
import ./chains { have_common_question }
import ./plan { Plan }
import ./scores { Scores }

// Two papers in the plan's order, and what became of each question that they share.
pub data Pair { first: Size, second: Size, leaked: List<Size>, kept: List<Size> }

pub fn Pair.makes_link(self) -> Bool { not @kept.is_empty() }

pub spec fn needs_screening(plan: Plan, scores: Scores, a: Size, b: Size) -> Bool {
  have_common_question(plan, a, b)
    and scores.candidates(a) >= plan.min_candidates
    and scores.candidates(b) >= plan.min_candidates
}

// Each question that's on both papers is in one of the pair's lists, and no other question is.
pub spec fn accounts_for_questions(plan: Plan, pair: Pair) -> Bool {
  every at, question in plan.shared {
    is_common = question.papers.has(pair.first) and question.papers.has(pair.second)
    has_leaked = question.leaked_on.has(pair.first) or question.leaked_on.has(pair.second)
    pair.leaked.has(at) == (is_common and has_leaked)
      and pair.kept.has(at) == (is_common and not has_leaked)
  }
}

// These are just the pairs that need screening, once each and in the plan's order.
pub spec fn are_screened(plan: Plan, scores: Scores, pairs: [Pair]) -> Bool {
  (every pair in pairs {
    pair.first < pair.second < plan.papers.size
      and needs_screening(plan, scores, pair.first, pair.second)
      and accounts_for_questions(plan, pair)
  })
    and (every a in 0..plan.papers.size {
      every b in a + 1..plan.papers.size { covers(plan, scores, pairs, a, b) }
    })
    and every at, later in pairs {
      every earlier in pairs[..at] { comes_before(earlier, later.first, later.second) }
    }
}

spec fn covers(plan: Plan, scores: Scores, pairs: [Pair], a: Size, b: Size) -> Bool {
  not needs_screening(plan, scores, a, b)
    or any pair in pairs { pair.first == a and pair.second == b }
}

spec fn comes_before(pair: Pair, a: Int, b: Int) -> Bool {
  pair.first < a or (pair.first == a and pair.second < b)
}

pub fn screen_all(plan: Plan, scores: Scores) -> List<Pair> {
  claim are_screened(plan, scores, result)

  is_large = List.filled_by(plan.papers.size, at => scores.candidates(at) >= plan.min_candidates)
  var pairs = List<Pair>()
  for first in 0..plan.papers.size {
    for second in first + 1..plan.papers.size {
      common = plan.common_questions(first, second)
      if is_large[first] and is_large[second] and not common.is_empty() {
        pairs.push(screen(plan, first, second, common))
      }
    }
  }

  pairs
}

fn screen(plan: Plan, first: Size, second: Size, common: [Size]) -> Pair {
  leaked = common.filter(at => plan.shared[at].leaked_on.any(on => on == first or on == second))
  Pair { first, second, leaked, kept: common.filter(at => not leaked.has(at)) }
}
