// Measures how much two groups can tell us about the link between their papers.
import ./equating { Equating }
import ./marks { Marks, PositiveMarks }
import ./methods { Correlation, Evidence, Percent }
import ./scores { Group, Tally }

pub spec fn head_count(group: Group) -> Int { group.tallies.sum(tally => tally.candidates) }

// How many of the group have a shared score that somebody in the other has too.
spec fn matched_count(group: Group, other: Group) -> Int {
  group.tallies.sum(tally => if other.tallies.any(theirs => theirs.shared == tally.shared) {
    tally.candidates
  } else {
    0
  })
}

// Rounds down, so that 19.9% doesn't pass for 20%.
spec fn percent(part: Int, whole: Int) -> Int {
  if whole > 0 { 100 * part / whole } else { 0 }
}

// The figures that don't come from Python are each the lower of the two groups'.
pub spec fn describes(evidence: Evidence, a: Group, b: Group, shared_units: Int) -> Bool {
  evidence.candidates == min(head_count(a), head_count(b))
    and evidence.shared
      == min(percent(shared_units, a.paper.max.units), percent(shared_units, b.paper.max.units))
    and evidence.overlap == min(
      percent(matched_count(a, b), head_count(a)),
      percent(matched_count(b, a), head_count(b)),
    )
}

// Python has given this group at least that correlation.
spec fn is_correlated(group: Group, least: Correlation) -> Bool {
  any Equating.correlation(asked) returned found { asked == group and found >= least }
}

// The correlation is the lower of Python's two for these groups.
pub spec fn has_pythons_correlation(evidence: Evidence, a: Group, b: Group) -> Bool {
  is_correlated(a, evidence.correlation)
    and is_correlated(b, evidence.correlation)
    and any Equating.correlation(asked) returned found {
      (asked == a or asked == b) and found == evidence.correlation
    }
}

// All that the evidence needs to know of a group. One summary serves for every link that's on the
// same questions, and is far smaller than the group.
pub type Summary {
  pub readonly group: ProofOnly<Group>,
  pub readonly correlation: Correlation,
  pub readonly size: Size,
  out_of: PositiveMarks,
  by_shared: Map<Marks, Int>,  // how many candidates had each shared score
}
  claim @out_of == @group.paper.max and @size == head_count(@group)
  claim counts_shared_scores(@by_shared, @group.tallies)

spec fn counts_shared_scores(by_shared: Map<Marks, Int>, tallies: [Tally]) -> Bool {
  (every score: Marks {
    by_shared.has(score) == tallies.any(tally => tally.shared == score)
  })
    and every chosen: Map<Marks, Int> {
      by_shared.entry_list().sum(entry => if chosen.has(entry.key) { entry.value } else { 0 })
        == tallies.sum(tally => if chosen.has(tally.shared) { tally.candidates } else { 0 })
    }
}

pub spec fn summarizes(summary: Summary, group: Group) -> Bool {
  summary.group == group
    and any Equating.correlation(asked) returned found {
      asked == group and found == summary.correlation
    }
}

pub fn summarize(group: Group) -> Summary {
  require group.size() > 0
  claim if succeeds { summarizes(result, group) }

  var by_shared = Map<Marks, Int>()
  for at, tally in group.tallies {
    invariant counts_shared_scores(by_shared, group.tallies[..at])

    by_shared.get_or_insert(tally.shared, 0) += tally.candidates
  }

  Summary {
    group: proof_only(group),
    correlation: Equating.correlation(group),
    out_of: group.paper.max,
    size: group.size(),
    by_shared,
  }
}

pub fn measure(a: Summary, b: Summary, shared_marks: Marks) -> Evidence {
  claim describes(result, a.group, b.group, shared_marks.units)
  claim result.correlation == min(a.correlation, b.correlation)

  Evidence {
    candidates: min(a.size, b.size),
    shared: 100 * shared_marks.units / max(a.out_of, b.out_of).units,
    correlation: min(a.correlation, b.correlation),
    overlap: min(overlap(a, b), overlap(b, a)),
  }
}

fn overlap(own: Summary, other: Summary) -> Percent {
  claim result == percent(matched_count(own.group, other.group), head_count(own.group))

  entries = own.by_shared.entry_list()
  100 * entries.sum(entry => if other.by_shared.has(entry.key) { entry.value } else { 0 })
    / own.size
}
