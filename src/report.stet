// What the staff read before they publish: how each paper was linked, and what to look at.
import printf
import unicode
import ./chains { Hop }
import ./marks { Hundredths, show }
import ./methods { Method, Shortfall, are_unlike }
import ./plan { Cutoff, Plan }
import ./screening { Pair }
import ./tables { Results, Table }
import ./unlinked { Unlinked }

pub fn write(plan: Plan, results: Results) -> Text {
  gaps = Map.of(results.tables, table => (table.paper, table.linked.gap))
  var sections = results.tables.map(table => describe_table(plan, table, gaps))
  for left_out in results.unlinked { sections.push(describe_unlinked(plan, left_out)) }
  for pair in results.pairs {
    if pair.leaked.is_empty() and pair.drifts.is_empty() { continue }
    sections.push(describe_set_aside(plan, pair))
  }

  sections.push(describe_thin_scores(plan, results.tables))
  sections.join("\n")
}

fn line(text: Str) -> Text { printf.replace_control_chars(text) + "\n" }

// `gaps` has the gap of each linked paper's own link.
fn describe_table(plan: Plan, table: Table, gaps: Map<Size, Hundredths>) -> Text {
  describe_chain(plan, table)
    + describe_whole_gap(table.linked.chain, gaps)
    + describe_uncrossed(plan, table)
    + describe_rulings(table)
}

// Only the first hop is described, since the rest are under their own papers.
fn describe_chain(plan: Plan, table: Table) -> Text {
  name = plan.papers[table.paper].name
  first = table.linked.chain.first() else return line("{name}: the reference")
  route = table.linked.chain.map(hop => plan.papers[hop.target].name).join(" -> ")
  line("{name} -> {route}") + describe_hop(plan, first, table.linked.gap)
}

// Each link leaves part of its gap unbalanced, so gaps that are too small for a caution can add up.
fn describe_whole_gap(chain: [Hop], gaps: Map<Size, Hundredths>) -> Text {
  whole = chain.sum(hop => gaps.get(hop.source) else panic("a chain's papers have tables"))
  if chain.size < 2 or not are_unlike(whole) { return "" }
  difference = "{whole.abs()} standard deviations {if whole > 0 { "stronger" } else { "weaker" }}"
  line("  Caution: over its whole chain, this group is {difference} than the reference's.")
}

// A table that lies wholly on one side of a cutoff may have no score near it. It decides that
// cutoff for the whole sitting, however thin its support, so it mustn't pass in silence.
fn describe_uncrossed(plan: Plan, table: Table) -> Text {
  var text = ""
  for cutoff in plan.cutoffs {
    reaching = table.rows.count(row => row.reported >= cutoff.score)
    if reaching == 0 {
      text += line("  Caution: even full marks on this paper miss {title(cutoff)}.")
    } else if reaching == table.rows.size and cutoff.score > plan.scale.min {
      text += line("  Caution: even a zero on this paper reaches {title(cutoff)}.")
    }
  }

  text
}

fn describe_rulings(table: Table) -> Text {
  var text = ""
  for row in table.rows {
    calculated = row.calculated else continue
    ruling = "{show(row.raw)} reports as {show(row.reported)}"
    text += line("  Ruling: {ruling} (calculated: {show(calculated)}).")
  }

  text
}

fn title(cutoff: Cutoff) -> Text { "{cutoff.name} ({show(cutoff.score)})" }

fn describe_hop(plan: Plan, hop: Hop, gap: Hundredths) -> Text {
  evidence = hop.evidence
  figures = [
    evidence.candidates.with_noun("candidate"),
    "{evidence.shared}% of marks shared",
    "correlation {evidence.correlation}",
    "overlap {evidence.overlap}%",
  ]

  var text = line("  Linked to {plan.papers[hop.target].name} by the {hop.method().name} method.")
  text += line("  Evidence: {figures.join(", ")}.")
  if Method.all.get(Int(hop.method()) + 1) is some(richer) {
    needs = richer.shortfalls(evidence).map(shortfall => describe_need(richer, shortfall))
    text += line("  The {richer.name} method would need {needs.join(" and ")}.")
  }

  if evidence.is_weak() {
    text += line("  Caution: the shared questions say too little to balance these groups.")
  }

  if are_unlike(gap) {
    text += line(
      "  Caution: the groups are {gap.abs()} standard deviations apart on the shared questions,"
    )
    text += line("  so the stronger group's scores may come out too low beside the weaker group's.")
  }

  text
}

fn describe_need(method: Method, shortfall: Shortfall) -> Text {
  match shortfall {
    :few_candidates => "{method.candidates.with_commas()} candidates on each paper"
    :few_shared_marks => "{method.shared}% of marks shared"
    :weak_correlation => "a correlation of {method.correlation}"
    :little_overlap => "an overlap of {method.overlap}%"
  }
}

fn describe_unlinked(plan: Plan, left_out: Unlinked) -> Text {
  minimum = plan.min_candidates.with_noun("candidate")
  reason: Text = match left_out.reason {
    :leaks_or_drift => "The questions that would link it have leaked or drifted."
    :small_groups => "Every chain to the reference has a paper with fewer than {minimum}."
    :nothing_shared => "No chain of shared questions leads to the reference."
  }

  line("{plan.papers[left_out.paper].name}: NOT LINKED. {reason}")
}

fn describe_set_aside(plan: Plan, pair: Pair) -> Text {
  (first, second) = (plan.papers[pair.first].name, plan.papers[pair.second].name)
  var text = line("Set aside between {first} and {second}:")
  for question in pair.leaked { text += line("  {plan.shared[question].name}: leaked.") }
  for found in pair.drifts {
    easier = if found.is_easier_on_second { second } else { first }
    text += line("  {plan.shared[found.question].name}: {found.percent}% easier on {easier}.")
  }

  if not pair.makes_link { text += line("  Too little is left to link them.") }
  text
}

fn describe_thin_scores(plan: Plan, tables: [Table]) -> Text {
  if plan.cutoffs.is_empty() { return line("The plan has no cutoffs to check.") }

  var cells: List<List<Text>> = [["cutoff", "paper", "raw", "reported", "support"]]
  for position, cutoff in plan.cutoffs {
    for table in tables {
      name = plan.papers[table.paper].name
      for row in table.rows {
        if not row.thin_near.has(position) { continue }
        cells.push([title(cutoff), name, show(row.raw), show(row.reported), "{row.support}"])
      }
    }
  }

  fewer = "fewer than {plan.min_support.with_noun("candidate")}"
  if cells.size == 1 {
    return line("No score near a cutoff is supported by {fewer}.")
  }

  line("These scores are near a cutoff, and are supported by {fewer}:")
    + unicode.format_table(cells, [:left, :left, :right, :right, :right])
}
