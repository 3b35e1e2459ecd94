// Decides what the staff are warned of about a table. No caution changes a chain or a score.
import ./chains { Hop }
import ./linking { Linked }
import ./marks { Hundredths, Marks }
import ./methods { Correlation, Evidence, Percent }
import ./plan { Cutoff, Plan }

// They're found, and reported, in this order. Those about cutoffs go in the plan's order.
pub type Caution =
  | weak_link
  | unlike_groups(gap: Hundredths)  // the paper's group, and the next on its chain
  | unlike_chain(gap: Hundredths)   // the paper's group, and the reference's
  | always_missed(Cutoff)
  | always_reached(Cutoff)

// These happen to equal what the linear method needs. But they say when to warn, and not which
// method to use, so they needn't change with the table in methods.stet.
const least_shared: Percent = 10
const least_correlation: Correlation = 0.5

// The shared questions are too few, or tell too little about the totals, to show who's stronger.
fn is_weak(evidence: Evidence) -> Bool {
  evidence.shared < least_shared or evidence.correlation < least_correlation
}

// Shared questions show only part of a gap in ability, so no method can fully balance such groups.
// The gap is between their mean shared scores, in standard deviations.
pub fn are_unlike(gap: Hundredths) -> Bool { gap.abs() > 0.25 }

// Returns the cautions about each paper's chain, given what `linking.link_all` returned.
pub fn about_chains(entries: [Linked?]) -> List<List<Caution>> {
  entries.map(entry => {
    linked = entry else return []
    first = linked.chain.first() else return []

    // Only the first link is judged by itself, since the rest are under their own papers.
    var found = List<Caution>()
    if is_weak(first.evidence) { found.push(:weak_link) }
    if are_unlike(linked.gap) { found.push(:unlike_groups(linked.gap)) }

    // Each link leaves part of its gap unbalanced, so gaps too small for a caution can add up.
    whole = whole_gap(entries, linked.chain)
    if linked.chain.size > 1 and are_unlike(whole) { found.push(:unlike_chain(whole)) }
    found
  })
}

// A chain goes on along its neighbor's own, so each hop is its source's first, and has that gap.
fn whole_gap(entries: [Linked?], chain: [Hop]) -> Hundredths {
  chain.sum(hop => entries[hop.source]?.gap else panic("a chain's papers are linked"))
}

// A table that lies wholly on one side of a cutoff may have no score near it. It decides that
// cutoff for the whole sitting, however thin its support, so it mustn't pass in silence. `lowest`
// and `highest` are the table's published scores for no marks and for full marks.
pub fn about_cutoffs(plan: Plan, lowest: Marks, highest: Marks) -> List<Caution> {
  var found = List<Caution>()
  for cutoff in plan.cutoffs {
    if highest < cutoff.score {
      found.push(:always_missed(cutoff))
    } else if plan.scale.min < cutoff.score <= lowest {
      found.push(:always_reached(cutoff))
    }
  }

  found
}
