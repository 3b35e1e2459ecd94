// Measures how much two groups can tell us about the link between their papers.
import ./equating { Equating }
import ./marks { Marks }
import ./methods { Evidence, Percent }
import ./scores { Group }

// Percentages are rounded down, so that 19.9% doesn't pass for 20%.
pub fn measure(a: Group, b: Group, shared_marks: Marks) -> Evidence {
  require a.size() > 0, b.size() > 0

  Evidence {
    candidates: min(a.size(), b.size()),
    shared: 100 * shared_marks.units / max(a.paper.max, b.paper.max).units,
    correlation: min(Equating.correlation(a), Equating.correlation(b)),
    overlap: min(overlap(a, b), overlap(b, a)),
    gap: Equating.gap(a, b),
  }
}

fn overlap(group: Group, other: Group) -> Percent {
  seen = Set.of(other.tallies.map(tally => tally.shared))
  matched = group.tallies.sum(tally => if seen.has(tally.shared) { tally.candidates } else { 0 })
  100 * matched / group.size()
}
