// The scale on which scores are published.
import json { Json }
import ./marks { Equivalent, Hundredths, Marks, PositiveMarks, as_equivalent }

pub data Scale { min: Marks, max: Marks, step: PositiveMarks }
  where min < max, "min must be below max",
    (max.units - min.units) % step.units == 0, "max must be a whole number of steps above min"

pub Scale is Json

pub spec fn Scale.permits(self, score: Marks) -> Bool {
  @min <= score <= @max and (score.units - @min.units) % @step.units == 0
}

pub fn Scale.has_step(self, score: Marks) -> Bool {
  claim result == @permits(score)

  @min <= score <= @max and (score - @min) % @step == 0
}

// The error is at most half a step. Both sides are multiplied by `whole`, to stay exact.
pub spec fn Scale.is_nearest(self, reported: Marks, score: Equivalent, out_of: Marks) -> Bool {
  whole = out_of.units * 10_000
  exact = @min.units * whole + score.units * (@max.units - @min.units)
  -@step.units * whole < 2 * (reported.units * whole - exact) <= @step.units * whole
}

// Spreads the reference paper's marks evenly over the scale, and returns the permitted score that's
// nearest to `score`. A tie goes to the candidate.
pub fn Scale.report(self, score: Equivalent, out_of: PositiveMarks) -> Marks {
  require 0 <= score <= as_equivalent(out_of)
  claim @permits(result)
  claim @is_nearest(result, score, out_of)

  full = as_equivalent(out_of).units
  steps = (@max.units - @min.units) / @step.units
  nearest = (2 * score.units * steps + full) / (2 * full)
  Hundredths.units(@min.units + nearest * @step.units)
}

pub proof fn reporting_keeps_order(
  scale: Scale,
  low: Equivalent,
  high: Equivalent,
  out_of: PositiveMarks,
) {
  require 0 <= low <= high <= as_equivalent(out_of)
  claim scale.report(low, out_of) <= scale.report(high, out_of)
}
