// One paper's conversion table. Only this module can make one, so every table keeps its claims.
import ./marks { Equivalent, Marks, PositiveMarks, as_equivalent }
import ./plan { Plan }
import ./scale { Scale, reporting_keeps_order }

// `reported` has one score for each of the paper's raw scores, from zero up.
pub type Conversion { pub readonly scale: Scale, pub readonly reported: List<Marks> }
  // A higher raw score never converts to a lower reported score.
  claim every high in 0..@reported.size {
    every low in 0..high { @reported[low] <= @reported[high] }
  }
  // Every result lies on the permitted scale.
  claim every score in @reported { @scale.permits(score) }

// Makes the table from what each raw score is worth on the reference paper. Returns none if those
// fall anywhere or leave the reference's range, since mending them would hide a fault.
pub fn Conversion.of(
  equivalents: [Equivalent],
  out_of: PositiveMarks,
  scale: Scale,
) -> Conversion? {
  claim (result is not none)
    == (equivalents.is_sorted()
      and every score in equivalents { 0 <= score <= as_equivalent(out_of) })
  claim if result is some(made) {
    made.scale == scale
      and made.reported.size == equivalents.size
      and every at, score in equivalents { made.reported[at] == scale.report(score, out_of) }
  }

  if not equivalents.is_sorted() { return none }
  if equivalents.any(score => score < 0 or score > as_equivalent(out_of)) { return none }

  reported = equivalents.map(score => scale.report(score, out_of))
  prove every high in 0..reported.size {
    every low in 0..high { reported[low] <= reported[high] }
  } by {
    reporting_keeps_order(scale, equivalents[low], equivalents[high], out_of)
  }

  Conversion { scale, reported }
}

// With its rulings, the paper would report a raw score lower than the one just below it.
pub data OutOfOrder { paper: Text, below: Converted, above: Converted }
pub data Converted { raw: Marks, reported: Marks }

// Puts the paper's rulings in place of their calculated scores. Fails if the table would then fall,
// since only the board can say which score should give way.
pub fn Conversion.with_rulings(self, plan: Plan, paper: Size) -> Conversion {
  require @scale == plan.scale
  claim succeeds == every at in 1..@reported.size {
    @published(plan, paper, at - 1) <= @published(plan, paper, at)
  }

  claim if succeeds {
    result.reported.size == @reported.size
      and every at, score in result.reported { score == @published(plan, paper, at) }
  }

  own = plan.papers[paper]
  reported =
    List.filled_by(@reported.size, at => plan.ruling(paper, own.score(at)) else @reported[at])
  for at in 1..reported.size {
    if reported[at] < reported[at - 1] {
      fail OutOfOrder {
        paper: own.name,
        below: Converted { raw: own.score(at - 1), reported: reported[at - 1] },
        above: Converted { raw: own.score(at), reported: reported[at] },
      }
    }
  }

  Conversion { scale: @scale, reported }
}

pub spec fn Conversion.published(self, plan: Plan, paper: Size, at: Size) -> Marks {
  plan.rulings.get((paper, plan.papers[paper].step * at)) else @reported[at]
}
