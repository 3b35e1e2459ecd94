// One paper's conversion table. Only this module can make one, so every table keeps its claims.
import ./marks { Equivalent, Marks, PositiveMarks, as_equivalent }
import ./scale { Scale, reporting_keeps_order }

// `reported` has one score for each of the paper's raw scores, from zero up.
pub type Conversion { pub readonly scale: Scale, pub readonly reported: List<Marks> }
  // A higher raw score never converts to a lower reported score.
  claim every high in 0..@reported.size {
    every low in 0..high { @reported[low] <= @reported[high] }
  }
  // Every result lies on the permitted scale.
  claim every score in @reported { @scale.permits(score) }

// Makes the table from what each raw score is worth on the reference paper. Returns none if those
// fall anywhere or leave the reference's range, since mending them would hide a fault.
pub fn Conversion.of(
  equivalents: [Equivalent],
  out_of: PositiveMarks,
  scale: Scale,
) -> Conversion? {
  claim (result is not none)
    == (equivalents.is_sorted()
      and every score in equivalents { 0 <= score <= as_equivalent(out_of) })
  claim if result is some(made) {
    made.scale == scale
      and made.reported.size == equivalents.size
      and every at, score in equivalents { made.reported[at] == scale.report(score, out_of) }
  }

  if not equivalents.is_sorted() { return none }
  if equivalents.any(score => score < 0 or score > as_equivalent(out_of)) { return none }

  reported = equivalents.map(score => scale.report(score, out_of))
  prove every high in 0..reported.size {
    every low in 0..high { reported[low] <= reported[high] }
  } by {
    reporting_keeps_order(scale, equivalents[low], equivalents[high], out_of)
  }

  Conversion { scale, reported }
}
