// Decides, for each two papers, which of their shared questions can still be trusted.
import ./drift { Drift }
import ./marks { Marks }
import ./plan { Plan, have_common_question }
import ./scores { Band, Scores }

// Two papers in the plan's order, and what became of each question that they share.
pub data Pair {
  first: Size,
  second: Size,
  leaked: List<Size> = [],
  drifts: List<Drift> = [],
  kept: List<Size> = [],
  makes_link: Bool,
} where first < second

pub spec fn needs_screening(plan: Plan, scores: Scores, a: Size, b: Size) -> Bool {
  a < b < plan.papers.size
    and have_common_question(plan, a, b)
    and scores.turnout(a) >= plan.min_candidates
    and scores.turnout(b) >= plan.min_candidates
}

spec fn has_leaked(plan: Plan, question: Size, a: Size, b: Size) -> Bool {
  plan.is_common(question, a, b)
    and (plan.shared[question].leaked_on.has(a) or plan.shared[question].leaked_on.has(b))
}

// Each question that's on both papers is listed just once, and no other question is listed.
spec fn accounts_for_questions(plan: Plan, pair: Pair) -> Bool {
  every at: Size {
    pair.leaked.has(at) == has_leaked(plan, at, pair.first, pair.second)
      and pair.leaked.count_of(at)
          + pair.drifts.count(found => found.question == at)
          + pair.kept.count_of(at)
        == if plan.is_common(at, pair.first, pair.second) { 1 } else { 0 }
  }
}

// A question is left, and what's kept is worth at least twice what has drifted.
spec fn has_enough_left(plan: Plan, drifts: [Drift], kept: [Size]) -> Bool {
  kept.size > 0 and plan.units_of(kept) >= 2 * plan.units_of(drifts.map(found => found.question))
}

spec fn is_screened(plan: Plan, pair: Pair) -> Bool {
  accounts_for_questions(plan, pair)
    and (every found in pair.drifts { found.percent > plan.max_drift })
    and pair.makes_link == has_enough_left(plan, pair.drifts, pair.kept)
}

// These are just the pairs that need screening, once each and in the plan's order.
pub spec fn are_screened(plan: Plan, scores: Scores, pairs: [Pair]) -> Bool {
  (every pair in pairs {
    needs_screening(plan, scores, pair.first, pair.second) and is_screened(plan, pair)
  })
    and (every a in 0..plan.papers.size {
      every b in a + 1..plan.papers.size { is_listed_if_needed(plan, scores, pairs, a, b) }
    })
    and are_in_order(pairs)
}

spec fn are_in_order(pairs: [Pair]) -> Bool {
  every at, later in pairs {
    every earlier in 0..at { comes_before(pairs[earlier], later.first, later.second) }
  }
}

spec fn is_listed_if_needed(plan: Plan, scores: Scores, pairs: [Pair], a: Size, b: Size) -> Bool {
  not needs_screening(plan, scores, a, b)
    or any pair in pairs { pair.first == a and pair.second == b }
}

spec fn comes_before(pair: Pair, a: Int, b: Int) -> Bool {
  pair.first < a or (pair.first == a and pair.second < b)
}

pub fn screen_all(plan: Plan, scores: Scores) -> List<Pair> {
  claim are_screened(plan, scores, result)

  is_large = List.filled_by(plan.papers.size, at => scores.candidates(at) >= plan.min_candidates)
  var pairs = List<Pair>(), latest = List.filled(plan.papers.size, Banded {})
  for first in 0..plan.papers.size {
    invariant every pair in pairs {
      needs_screening(plan, scores, pair.first, pair.second) and is_screened(plan, pair)
    }

    invariant every a in 0..first {
      every b in a + 1..plan.papers.size { is_listed_if_needed(plan, scores, pairs, a, b) }
    }

    invariant are_in_order(pairs) and every pair in pairs { pair.first < first }

    for second in first + 1..plan.papers.size {
      invariant every pair in pairs {
        needs_screening(plan, scores, pair.first, pair.second) and is_screened(plan, pair)
      }

      invariant every a in 0..first {
        every b in a + 1..plan.papers.size { is_listed_if_needed(plan, scores, pairs, a, b) }
      }

      invariant every b in first + 1..second { is_listed_if_needed(plan, scores, pairs, first, b) }
      invariant are_in_order(pairs) and every pair in pairs { comes_before(pair, first, second) }

      if not plan.shared.any(question => question.is_on(first) and question.is_on(second)) {
        continue
      }

      if is_large[first] and is_large[second] {
        pairs.push(screen(plan, scores, edit latest, first, second))
      }
    }
  }

  pairs
}

// A paper's bands, and the questions that they're on. Its next pair usually needs the same ones.
type Banded { questions: List<Size> = [], bands: Map<Marks, Band> = Map() }

fn Banded.update(edit self, scores: Scores, paper: Size, questions: [Size]) {
  if @questions != questions {
    self = Banded { questions, bands: scores.bands(paper, questions) }
  }
}

// `latest` has the bands that were last used for each paper.
fn screen(plan: Plan, scores: Scores, edit latest: [Banded], first: Size, second: Size) -> Pair {
  claim result.first == first and result.second == second and is_screened(plan, result)

  common = plan.common_questions(first, second)
  leaked = common.filter(at => plan.shared[at].leaked_on.any(on => on == first or on == second))
  var kept = common.filter(at => not leaked.has(at)), drifts = List<Drift>()
  while is_enough_left(plan, drifts, kept) {
    invariant every at: Size {
      leaked.count_of(at) + drifts.count(found => found.question == at) + kept.count_of(at)
        == common.count_of(at)
    }

    invariant every found in drifts { found.percent > plan.max_drift }

    latest[first].update(scores, first, kept)
    latest[second].update(scores, second, kept)
    found = drift.find(plan, kept, latest[first].bands, latest[second].bands)
      else return Pair { first, second, leaked, drifts, kept, makes_link: true }
    kept.retain(at => at != found.question)
    drifts.push(found)
  }

  Pair { first, second, leaked, drifts, kept, makes_link: false }
}

// Drift may take a third of the marks that known leaks left, and no more.
fn is_enough_left(plan: Plan, drifts: [Drift], kept: [Size]) -> Bool {
  claim result == has_enough_left(plan, drifts, kept)

  drifted = plan.marks_of(drifts.map(found => found.question))
  not kept.is_empty() and drifted * 3 <= drifted + plan.marks_of(kept)
}
