// Counts the candidates behind each row of a table, and finds the thin rows near a cutoff.
import ./linking { Stage }
import ./marks { Equivalent, Marks, as_equivalent }
import ./plan { Cutoff, Paper, Plan }
import ./scores { Scores }

// Close is within a fortieth of the paper's marks, or within one step if that's more.
spec fn is_close(paper: Paper, steps: Int, score: Equivalent) -> Bool {
  distance = (steps * paper.step.units * 10_000 - score.units).abs()
  40 * distance <= paper.max.units * 10_000 or distance <= paper.step.units * 10_000
}

spec fn close_count(paper: Paper, by_total: [Size], score: Equivalent) -> Int {
  range_list(0, by_total.size)
    .sum(steps => if is_close(paper, steps, score) { by_total[steps] } else { 0 })
}

spec fn support_on(plan: Plan, scores: Scores, stage: Stage, raw: Int) -> Int {
  close_count(plan.papers[stage.paper], scores.by_total(stage.paper), stage.equivalents[raw])
}

// A raw score's support is the fewest candidates who scored close to it on any paper of its chain.
pub spec fn is_support(plan: Plan, scores: Scores, stages: [Stage], raw: Int, count: Int) -> Bool {
  (every stage in stages {
    stage.paper < plan.papers.size
      and scores.has_paper(stage.paper)
      and 0 <= raw < stage.equivalents.size
  })
    and (every stage in stages { count <= support_on(plan, scores, stage, raw) })
    and any stage in stages { count == support_on(plan, scores, stage, raw) }
}

// Returns the support for each raw score.
pub fn along_chain(plan: Plan, scores: Scores, stages: [Stage]) -> List<Size> {
  claim result.size == stages[0].equivalents.size
  claim every raw, count in result { is_support(plan, scores, stages, raw, count) }

  counts =
    stages.map(stage => count_close(plan.papers[stage.paper], scores.by_total(stage.paper), stage))
  List.filled_by(
    counts[0].size,
    raw => counts.map(on_paper => on_paper[raw]).min() else panic("there's a stage"),
  )
}

fn count_close(paper: Paper, by_total: [Size], stage: Stage) -> List<Size> {
  claim result.size == stage.equivalents.size
  claim every at, score in stage.equivalents { result[at] == close_count(paper, by_total, score) }

  var below: List<Size> = [0]
  for at, count in by_total {
    invariant below.size == at + 1 and every end, sum in below { sum == by_total[..end].sum() }

    below.push(below[at] + count)
  }

  step = as_equivalent(paper.step).units
  reach = max(as_equivalent(paper.max).units / 40, step)
  stage.equivalents.map(score => {
    first = (score.units - reach).ceil_div(step).clamp(0, by_total.size)
    end = ((score.units + reach).floor_div(step) + 1).clamp(0, by_total.size)
    proof close_scores_are_a_run(paper, by_total, score, first, end, by_total.size)
    below[end] - below[first]
  })
}

// If the close scores are `first..end`, two running totals count them. The induction is on `size`.
proof fn close_scores_are_a_run(
  paper: Paper,
  by_total: [Size],
  score: Equivalent,
  first: Int,
  end: Int,
  size: Int,
) {
  require 0 <= size <= by_total.size, 0 <= min(first, size) <= end
  require every steps in 0..size { is_close(paper, steps, score) == (first <= steps < end) }
  claim range_list(0, size)
      .sum(steps => if is_close(paper, steps, score) { by_total[steps] } else { 0 })
    == by_total[..min(end, size)].sum() - by_total[..min(first, size)].sum()

  if size > 0 {
    close_scores_are_a_run(paper, by_total, score, first, end, size - 1)
  }
}

// The score reports within the cutoff's margin, or is the last to miss it or the first to reach it.
pub spec fn lies_near(plan: Plan, cutoff: Cutoff, reported: [Marks], raw: Int) -> Bool {
  distance = (reported[raw].units - cutoff.score.units).abs()
  (cutoff.margin is some(given) and distance <= given.units)
    or (cutoff.margin is none and 20 * distance <= plan.scale.max.units - plan.scale.min.units)
    or (raw + 1 < reported.size and reported[raw] < cutoff.score <= reported[raw + 1])
    or (raw > 0 and reported[raw - 1] < cutoff.score <= reported[raw])
}

// Returns the raw scores, counted in steps, that are near the cutoff and have too little support.
pub fn thin_near(plan: Plan, cutoff: Cutoff, reported: [Marks], support: [Size]) -> List<Size> {
  require support.size == reported.size
  claim every raw in 0..reported.size {
    result.has(raw) == (support[raw] < plan.min_support and lies_near(plan, cutoff, reported, raw))
  }

  // The line between reaching a cutoff and missing it never rests on thin support unannounced.
  claim every raw in 1..reported.size {
    if reported[raw - 1] < cutoff.score <= reported[raw] {
      (support[raw - 1] >= plan.min_support or result.has(raw - 1))
        and (support[raw] >= plan.min_support or result.has(raw))
    }
  }

  var thin = List<Size>()
  for raw in 0..reported.size {
    if support[raw] < plan.min_support and is_near(plan, cutoff, reported, raw) { thin.push(raw) }
  }

  thin
}

// The scores on either side of a cutoff are near it, even where the table jumps over its margin.
fn is_near(plan: Plan, cutoff: Cutoff, reported: [Marks], raw: Size) -> Bool {
  require raw < reported.size
  claim result == lies_near(plan, cutoff, reported, raw)

  margin = cutoff.margin else (plan.scale.max - plan.scale.min).div(20, :down)
  if (reported[raw] - cutoff.score).abs() <= margin { return true }

  reaches = reported[raw] >= cutoff.score
  neighbor = reported.get(if reaches { raw - 1 } else { raw + 1 }) else return false
  reaches != (neighbor >= cutoff.score)
}
