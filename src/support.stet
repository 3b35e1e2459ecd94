// Counts the candidates behind each row of a table, and finds the thin rows near a cutoff.
import ./linking { Stage }
import ./marks { Marks, as_equivalent }
import ./plan { Cutoff, Paper, Plan }
import ./scores { Scores }

// Returns the support for each raw score, which is the fewest candidates who scored close to it on
// any paper of its chain.
pub fn along_chain(plan: Plan, scores: Scores, stages: [Stage]) -> List<Size> {
  counts =
    stages.map(stage => count_close(plan.papers[stage.paper], scores.by_total(stage.paper), stage))
  List.filled_by(
    counts[0].size,
    raw => counts.map(on_paper => on_paper[raw]).min() else panic("there's a stage"),
  )
}

// Close is within a fortieth of the paper's marks, or within one step if that's more.
fn count_close(paper: Paper, by_total: [Size], stage: Stage) -> List<Size> {
  var below: List<Size> = [0]
  for at, count in by_total { below.push(below[at] + count) }

  step = as_equivalent(paper.step).units
  reach = max(as_equivalent(paper.max).units / 40, step)
  stage.equivalents.map(score => {
    first = max(score.units - reach, 0).ceil_div(step)
    end = min((score.units + reach) / step + 1, by_total.size)
    below[end] - below[first]
  })
}

// Returns the raw scores, counted in steps, that are near the cutoff and have too little support.
pub fn thin_near(plan: Plan, cutoff: Cutoff, reported: [Marks], support: [Size]) -> List<Size> {
  require support.size == reported.size
  claim every raw in 0..reported.size {
    result.has(raw) == (support[raw] < plan.min_support and is_near(plan, cutoff, reported, raw))
  }

  // The line between reaching a cutoff and missing it never rests on thin support unannounced.
  claim every raw in 1..reported.size {
    if reported[raw - 1] < cutoff.score <= reported[raw] {
      (support[raw - 1] >= plan.min_support or result.has(raw - 1))
        and (support[raw] >= plan.min_support or result.has(raw))
    }
  }

  var thin = List<Size>()
  for raw in 0..reported.size {
    if support[raw] < plan.min_support and is_near(plan, cutoff, reported, raw) { thin.push(raw) }
  }

  thin
}

// The scores on either side of a cutoff are near it, even where the table jumps over its margin.
fn is_near(plan: Plan, cutoff: Cutoff, reported: [Marks], raw: Size) -> Bool {
  require raw < reported.size

  spec gap = (reported[raw].units - cutoff.score.units).abs()
  claim if cutoff.margin is some(given) and gap <= given.units { result }
  claim if cutoff.margin is none and 20 * gap <= plan.scale.max.units - plan.scale.min.units {
    result
  }

  margin = cutoff.margin else (plan.scale.max - plan.scale.min).div(20, :down)
  if (reported[raw] - cutoff.score).abs() <= margin { return true }

  reaches = reported[raw] >= cutoff.score
  neighbor = reported.get(if reaches { raw - 1 } else { raw + 1 }) else return false
  reaches != (neighbor >= cutoff.score)
}
