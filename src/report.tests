import ./conversion { Conversion }
import ./drift { Drift }
import ./linking { Linked }
import ./marks { Hundredths, Marks }
import ./methods { Evidence }
import ./plan { Paper }
import ./samples { four_papers, like_groups, scored }
import ./scores { Candidate, Scores }
import ./unlinked { Reason }

test "thin scores are listed for every cutoff and every paper" {
  cutoffs: List<Cutoff> = [Cutoff { name: "High", score: 8.5 }, Cutoff { name: "Pass", score: 5 }]
  exam = Plan { ..four_papers([[0, 2]]), cutoffs, min_support: 31 }
  sat = like_groups(exam, [(0, 5, 30), (0, 8, 7), (1, 0, 1), (2, 4, 30), (2, 7, 7), (3, 0, 1)])
  expect describe_thin_scores(exam, tables.build(exam, sat).tables) == """
    These scores are near a cutoff, and are supported by fewer than 31 candidates:
    cutoff      paper  raw  reported  support
    High (8.5)  A        8         8        7
    High (8.5)  A        9         9        7
    High (8.5)  C        7         8        7
    High (8.5)  C        8         9        7
    Pass (5)    A        4         4       30
    Pass (5)    A        5         5       30
    Pass (5)    C        3         4       30
    Pass (5)    C        4         5       30

    """
}

test "a paper's section has its whole route, and describes its own link" {
  exam = four_papers([[0, 1], [1, 2]])
  results = tables.build(exam, like_groups(exam, [(0, 5, 9), (1, 5, 8), (2, 5, 7), (3, 5, 1)]))
  expect write(exam, results).split_text("\n\n")[2] + "\n" == """
    C -> B -> A
      Linked to B by the mean method.
      Evidence: 7 candidates, 20% of marks shared, correlation 0.00, overlap 100%.
      The linear method would need 100 candidates on each paper and a correlation of 0.50.
      Caution: the shared questions say too little to balance these groups.

    """
}

// Returns the lines below the route, in paper B's section, if its chain is just this hop.
fn lines_about(hop: Hop, gap: Hundredths) -> List<Text> {
  exam = four_papers([])
  conversion = Conversion.of([], 10, exam.scale) else panic("no scores are out of order")
  linked = Linked { chain: [hop], gap, stages: [], conversion }
  table = Table { paper: 1, linked, rows: [], cautions: cautions.about_chains([none, linked])[1] }
  describe_table(exam, table).lines()[1..].map(shown => "{shown}")
}

test "a link says all that the next method would need" {
  evidence = Evidence { candidates: 1200, shared: 19, correlation: 0.69, overlap: 94 }
  hop = Hop { source: 1, target: 3, questions: [], target_candidates: 1200, evidence }
  expect lines_about(hop, 0.25) == [
    "  Linked to D by the linear method.",
    "  Evidence: 1,200 candidates, 19% of marks shared, correlation 0.69, overlap 94%.",
    "  The percentile method would need 20% of marks shared and a correlation of 0.70 and an overlap of 95%.",
  ]
}

test "a link has a caution exactly when it's weak, however large or alike its groups are" {
  evidence = Evidence {
    candidates: each(1, 100, 1_000_000),
    shared: each(0, 9, 10, 100),
    correlation: each(-1, 0, 0.49, 0.5, 1),
    overlap: each(0, 100),
  }

  hop = Hop { source: 1, target: 0, questions: [], target_candidates: 1_000_000, evidence }
  caution = "  Caution: the shared questions say too little to balance these groups."
  expect lines_about(hop, each(0, 3)).find(caution)
    == if evidence.shared < 10 or evidence.correlation < 0.5 { 3 } else { none }
}

type Lead = Int where -20 <= it <= 20
type Leads = List<Lead> where 1 <= it.size <= 6

// Each paper shares a question with the next, and has 400 candidates. Of each two groups, the later
// has `200 + lead` with full marks on that question and the earlier has `200 - lead`. The rest have
// none, so the groups are `lead` hundredths of a standard deviation apart.
fn in_a_row(leads: [Lead]) -> (Plan, Scores) {
  var exam = four_papers(List.filled_by(leads.size, at => [at, at + 1]))
  exam.papers = List.filled_by(leads.size + 1, at => Paper { name: "P{at}", max: 10 })
  var sat = Scores.new(exam)
  for paper in 0..=leads.size {
    for seat in 0..400 {
      answers: List<Marks> = List.filled_by(leads.size, at => {
        has_won =
          (paper == at and seat < 200 - leads[at]) or (paper == at + 1 and seat < 200 + leads[at])
        if has_won { 2 } else { 0 }
      })

      sat.add(Candidate { paper, total: 5, answers })
    }
  }

  (exam, sat)
}

test "a chain has a caution exactly when its gaps add up to over a quarter" (leads: Leads) {
  (exam, sat) = in_a_row(leads)
  sections = write(exam, tables.build(exam, sat)).split_text("\n\n")
  for links in 0..=leads.size {
    sum = leads[..links].sum()
    way = if sum > 0 { "stronger" } else { "weaker" }
    caution = "  Caution: over its whole chain, this group is {Hundredths.units(sum.abs())} "
      + "standard deviations {way} than the reference's."
    expect sections[links].lines().first_where(line => line.contains("standard deviations"))
      == if sum.abs() > 25 { caution } else { none }
  }
}

test "a paper's name can't forge a line of the report" {
  var exam = four_papers([])
  exam.papers[1] = Paper { name: "B\nC", max: 10 }
  results = Results { unlinked: [Unlinked { paper: 1, reason: each(Reason.all) }] }
  expect write(exam, results).lines()[0].contains("NOT LINKED")
}

test "a question's name can't forge a line of the report" {
  var exam = four_papers([[0, 1], [0, 1]])
  for edit question in exam.shared { question.name += "\nR" }
  drifted = Drift { question: 1, percent: 50, is_easier_on_second: true }
  pair = Pair { first: 0, second: 1, leaked: [0], drifts: [drifted], makes_link: false }
  expect describe_set_aside(exam, pair).lines().size == 4
}

test "a cutoff that two candidates put out of everyone's reach is pointed out" {
  exam = Plan { ..four_papers([[0, 1]]), cutoffs: [Cutoff { name: "Pass", score: 5 }] }
  sat = scored(exam, [(0, 5, 2, 100), (1, 1, 0, 1), (1, 8, 0.5, 1), (2, 0, 0, 1), (3, 0, 0, 1)])
  results = tables.build(exam, sat)
  expect results.tables[1].rows.all(row => row.reported == 0 and row.thin_near.is_empty())
  expect write(exam, results).contains("  Caution: even full marks on this paper miss Pass (5).\n")
}

test "a cutoff that nobody can miss is pointed out, unless it's the bottom of the scale" {
  cutoffs: List<Cutoff> = [
    Cutoff { name: "Sat", score: 0 },
    Cutoff { name: "Pass", score: 5 },
    Cutoff { name: "Fair", score: 5.25 },
    Cutoff { name: "Top", score: 10 },
  ]
  exam = Plan { ..four_papers([[0, 1]]), cutoffs }
  results = tables.build(exam, like_groups(exam, [(0, 7, 1), (1, 2, 1), (2, 0, 1), (3, 0, 1)]))
  expect describe_table(exam, results.tables[1]).lines().filter(shown => shown.contains("even"))
    == ["  Caution: even a zero on this paper reaches Pass (5)."]
}

test "the reference's rulings can put a cutoff beyond either end of its table" {
  cutoffs: List<Cutoff> = [Cutoff { name: "Floor", score: 0.5 }, Cutoff { name: "Top", score: 10 }]
  exam = Plan {
    ..four_papers([]),
    cutoffs,
    rulings: Map.of_pairs([((0, 10), 9.75), ((0, 0), 0.5)]),
  }

  results = tables.build(exam, like_groups(exam, [(0, 5, 1), (1, 5, 1), (2, 5, 1), (3, 5, 1)]))
  expect describe_table(exam, results.tables[0]) == """
    A: the reference
      Caution: even a zero on this paper reaches Floor (0.5).
      Caution: even full marks on this paper miss Top (10).
      Ruling: 0 reports as 0.5 (calculated: 0).
      Ruling: 10 reports as 9.75 (calculated: 10).

    """
}

test "a ruling that brings a cutoff within reach takes its caution away" {
  exam = Plan { ..four_papers([[0, 1]]), cutoffs: [Cutoff { name: "Top", score: 10 }] }
  sat = like_groups(exam, [(0, 5, 1), (1, 6, 1), (2, 5, 1), (3, 5, 1)])
  expect write(exam, tables.build(exam, sat)).contains("Caution: even")
  ruled = Plan { ..exam, rulings: Map.of_pairs([((1, 10), 10)]) }
  expect not write(ruled, tables.build(ruled, sat)).contains("Caution: even")
}
