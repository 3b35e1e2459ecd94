// What the staff read before they publish: how each paper was linked, and what to look at. This
// module only words the results, and decides nothing.
import printf
import unicode
import ./cautions { Caution }
import ./chains { Hop }
import ./marks { show }
import ./methods { Method, Shortfall }
import ./plan { Cutoff, Plan }
import ./screening { Pair }
import ./tables { Results, Table }
import ./unlinked { Unlinked }

pub fn write(plan: Plan, results: Results) -> Text {
  var sections = results.tables.map(table => describe_table(plan, table))
  for left_out in results.unlinked { sections.push(describe_unlinked(plan, left_out)) }
  for pair in results.pairs {
    if pair.leaked.is_empty() and pair.drifts.is_empty() { continue }
    sections.push(describe_set_aside(plan, pair))
  }

  sections.push(describe_thin_scores(plan, results.tables))
  sections.join("\n")
}

fn line(text: Str) -> Text { printf.replace_control_chars(text) + "\n" }

fn describe_table(plan: Plan, table: Table) -> Text {
  describe_chain(plan, table)
    + table.cautions.map(caution => describe_caution(caution)).join("")
    + describe_rulings(table)
}

// Only the first hop is described, since the rest are under their own papers.
fn describe_chain(plan: Plan, table: Table) -> Text {
  name = plan.papers[table.paper].name
  first = table.linked.chain.first() else return line("{name}: the reference")
  route = table.linked.chain.map(hop => plan.papers[hop.target].name).join(" -> ")
  line("{name} -> {route}") + describe_hop(plan, first)
}

fn describe_hop(plan: Plan, hop: Hop) -> Text {
  evidence = hop.evidence
  figures = [
    evidence.candidates.with_noun("candidate"),
    "{evidence.shared}% of marks shared",
    "correlation {evidence.correlation}",
    "overlap {evidence.overlap}%",
  ]

  var text = line("  Linked to {plan.papers[hop.target].name} by the {hop.method().name} method.")
  text += line("  Evidence: {figures.join(", ")}.")
  if Method.all.get(Int(hop.method()) + 1) is some(richer) {
    needs = richer.shortfalls(evidence).map(shortfall => describe_need(richer, shortfall))
    text += line("  The {richer.name} method would need {needs.join(" and ")}.")
  }

  text
}

fn describe_need(method: Method, shortfall: Shortfall) -> Text {
  match shortfall {
    :few_candidates => "{method.candidates.with_commas()} candidates on each paper"
    :few_shared_marks => "{method.shared}% of marks shared"
    :weak_correlation => "a correlation of {method.correlation}"
    :little_overlap => "an overlap of {method.overlap}%"
  }
}

fn describe_caution(caution: Caution) -> Text {
  match caution {
    :weak_link => line("  Caution: the shared questions say too little to balance these groups.")
    :unlike_groups(gap) => {
      apart = "{gap.abs()} standard deviations apart"
      line("  Caution: the groups are {apart} on the shared questions,")
        + line("  so the stronger group's scores may come out too low beside the weaker group's.")
    }
    :unlike_chain(gap) => {
      difference = "{gap.abs()} standard deviations {if gap > 0 { "stronger" } else { "weaker" }}"
      line("  Caution: over its whole chain, this group is {difference} than the reference's.")
    }
    :always_missed(cutoff) => line("  Caution: even full marks on this paper miss {title(cutoff)}.")
    :always_reached(cutoff) => line("  Caution: even a zero on this paper reaches {title(cutoff)}.")
  }
}

fn describe_rulings(table: Table) -> Text {
  var text = ""
  for row in table.rows {
    calculated = row.calculated else continue
    ruling = "{show(row.raw)} reports as {show(row.reported)}"
    text += line("  Ruling: {ruling} (calculated: {show(calculated)}).")
  }

  text
}

fn title(cutoff: Cutoff) -> Text { "{cutoff.name} ({show(cutoff.score)})" }

fn describe_unlinked(plan: Plan, left_out: Unlinked) -> Text {
  minimum = plan.min_candidates.with_noun("candidate")
  reason: Text = match left_out.reason {
    :leaks_or_drift => "The questions that would link it have leaked or drifted."
    :small_groups => "Every chain to the reference has a paper with fewer than {minimum}."
    :nothing_shared => "No chain of shared questions leads to the reference."
  }

  line("{plan.papers[left_out.paper].name}: NOT LINKED. {reason}")
}

fn describe_set_aside(plan: Plan, pair: Pair) -> Text {
  (first, second) = (plan.papers[pair.first].name, plan.papers[pair.second].name)
  var text = line("Set aside between {first} and {second}:")
  for question in pair.leaked { text += line("  {plan.shared[question].name}: leaked.") }
  for found in pair.drifts {
    easier = if found.is_easier_on_second { second } else { first }
    text += line("  {plan.shared[found.question].name}: {found.percent}% easier on {easier}.")
  }

  if not pair.makes_link { text += line("  Too little is left to link them.") }
  text
}

fn describe_thin_scores(plan: Plan, tables: [Table]) -> Text {
  if plan.cutoffs.is_empty() { return line("The plan has no cutoffs to check.") }

  var cells: List<List<Text>> = [["cutoff", "paper", "raw", "reported", "support"]]
  for position, cutoff in plan.cutoffs {
    for table in tables {
      name = plan.papers[table.paper].name
      for row in table.rows {
        if not row.thin_near.has(position) { continue }
        cells.push([title(cutoff), name, show(row.raw), show(row.reported), "{row.support}"])
      }
    }
  }

  fewer = "fewer than {plan.min_support.with_noun("candidate")}"
  if cells.size == 1 {
    return line("No score near a cutoff is supported by {fewer}.")
  }

  line("These scores are near a cutoff, and are supported by {fewer}:")
    + unicode.format_table(cells, [:left, :left, :right, :right, :right])
}
