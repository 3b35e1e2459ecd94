// Measures how much two groups can tell us about the link between their papers.
import ./equating { Equating }
import ./marks { Marks }
import ./methods { Correlation, Evidence, Percent }
import ./scores { Group }

pub spec fn head_count(group: Group) -> Int { group.tallies.sum(tally => tally.candidates) }

// How many of the group have a shared score that somebody in the other has too.
spec fn matched_count(group: Group, other: Group) -> Int {
  group.tallies.sum(tally => if other.tallies.any(theirs => theirs.shared == tally.shared) {
    tally.candidates
  } else {
    0
  })
}

// Rounds down, so that 19.9% doesn't pass for 20%.
spec fn percent(part: Int, whole: Int) -> Int {
  if whole > 0 { 100 * part / whole } else { 0 }
}

// The figures that don't come from Python are each the lower of the two groups'.
pub spec fn describes(evidence: Evidence, a: Group, b: Group, shared_units: Int) -> Bool {
  evidence.candidates == min(head_count(a), head_count(b))
    and evidence.shared
      == min(percent(shared_units, a.paper.max.units), percent(shared_units, b.paper.max.units))
    and evidence.overlap == min(
      percent(matched_count(a, b), head_count(a)),
      percent(matched_count(b, a), head_count(b)),
    )
}

// Python has given this group at least that correlation.
spec fn is_correlated(group: Group, least: Correlation) -> Bool {
  any Equating.correlation(asked) returned found { asked == group and found >= least }
}

// The correlation is the lower of Python's two, and the gap is Python's for these groups.
pub spec fn has_pythons_figures(evidence: Evidence, a: Group, b: Group) -> Bool {
  is_correlated(a, evidence.correlation)
    and is_correlated(b, evidence.correlation)
    and (any Equating.correlation(asked) returned found {
      (asked == a or asked == b) and found == evidence.correlation
    })
    and any Equating.gap(first, second) returned found {
      ((first == a and second == b) or (first == b and second == a)) and found == evidence.gap
    }
}

pub fn measure(a: Group, b: Group, shared_marks: Marks) -> Evidence {
  require a.size() > 0, b.size() > 0
  claim if succeeds { describes(result, a, b, shared_marks.units) }
  claim if succeeds { has_pythons_figures(result, a, b) }

  Evidence {
    candidates: min(a.size(), b.size()),
    shared: 100 * shared_marks.units / max(a.paper.max, b.paper.max).units,
    correlation: min(Equating.correlation(a), Equating.correlation(b)),
    overlap: min(overlap(a, b), overlap(b, a)),
    gap: Equating.gap(a, b),
  }
}

fn overlap(group: Group, other: Group) -> Percent {
  claim result == percent(matched_count(group, other), head_count(group))

  seen = Set.of(other.tallies.map(tally => tally.shared))
  matched = group.tallies.sum(tally => if seen.has(tally.shared) { tally.candidates } else { 0 })
  100 * matched / group.size()
}
