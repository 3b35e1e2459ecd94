// The proofs begin once the files are read, and end before anything is written. These tests check
// the rules from one end to the other, on generated exams.
import server/scenarios { CommandResult, read_file, run_command, write_file }
import /src/marks { Hundredths, show }
import ./exam_files { PlanFile }
import ./exam_model { Exam }
import ./machine { SavedRow, saved_rows, with_old_tables }

fn run_generated(exam: Exam, plan: PlanFile) -> CommandResult {
  write_file("plan", plan.text())
  write_file("a", exam.score_file(0))
  write_file("b", exam.score_file(1))
  run_command("plan a b --out out")
}

fn section_of(paper: Int, printed: Str) -> Text {
  section = printed.split_text("\n\n").first_where(part => part.starts_with("P{paper}"))
  (section else panic("each paper is reported")) + "\n"
}

// Returns the papers of the chain that the report gives this paper, beginning with itself.
fn reported_route(paper: Int, printed: Str) -> List<Int> {
  section_of(paper, printed).lines()[0].split_text(" -> ").map(name => Int(name[1] - '0'))
}

fn expect_conversion(exam: Exam, paper: Int, rows: [SavedRow]) {
  (length, scale) = (exam.sittings[paper].length, exam.scale)
  expect rows.map(row => row.raw)
    == List.filled_by(100 * length.max / length.step.units + 1, steps => length.step * steps)
  expect rows.map(row => row.reported).is_sorted()
  for row in rows {
    expect scale.min <= row.reported <= scale.max and (row.reported - scale.min) % scale.step == 0
    share = F64(row.equivalent) / F64(exam.sittings[exam.reference].length.max)
    exact = F64(scale.min) + share * F64(scale.max - scale.min)
    expect (F64(row.reported) - exact).abs() <= F64(scale.step) / 2.0 + 0.000000001
  }
}

// The file doesn't show the middle of a chain, so a longer one's support only has a bound here.
fn expect_support(exam: Exam, route: [Int], rows: [SavedRow]) {
  for row in rows {
    at_ends = min(
      exam.close_to(route[0], row.raw.units * 10_000),
      exam.close_to(exam.reference, row.equivalent.units),
    )
    expect row.support == at_ends or (route.size > 2 and row.support < at_ends)
  }
}

fn expect_thin_scores(exam: Exam, rows: [SavedRow], printed: Str) {
  reported = rows.map(row => row.reported)
  listed = printed.lines().filter(line => line.starts_with("C")).map(line => line.words().list())
  for at, row in rows {
    near = [0, 1, 2].filter(cutoff => row.support < 30 and exam.is_near(cutoff, reported, at))
    names = near.map(cutoff => "C{cutoff}").join(" / ")
    lines = listed.filter(cells => cells[2] == row.paper and Hundredths.read(cells[3]) == row.raw)
    expect row.thin_near == names and lines.map(cells => cells[0]).join(" / ") == names
  }
}

fn expect_evidence(exam: Exam, route: [Int], section: Str) {
  next = route.get(1) else return
  (ours, theirs) = (exam.evidence(route[0], next), exam.evidence(next, route[0]))
  shown = section.lines()[2]
  expect ours.shared > 0
  expect shown.starts_with("  Evidence: {min(ours.candidates, theirs.candidates)} candidate")
  expect shown.contains(", {min(ours.shared, theirs.shared)}% of marks shared")
  expect shown.ends_with("overlap {min(ours.overlap, theirs.overlap)}%.")
}

// The model has no correlation, so this goes by the one that the report shows.
fn expect_weak_link_caution(exam: Exam, route: [Int], section: Str) {
  next = route.get(1) else return
  shared = min(exam.evidence(route[0], next).shared, exam.evidence(next, route[0]).shared)
  shown = section.lines()[2].split_text("correlation ")[1].cut(',').0
  correlation = Hundredths.read(shown) else panic("the correlation is a number")
  caution = "  Caution: the shared questions say too little to balance these groups."
  expect section.lines().find(caution) == if shared < 10 or correlation < 0.5 { 4 } else { none }
}

fn expect_chain_caution(exam: Exam, route: [Int], section: Str) {
  expect section.lines().first_where(line => line.contains("whole chain"))
    == exam.chain_caution(route)
}

fn expect_the_rules(exam: Exam, minimum: Int) {
  ran = run_generated(exam, exam.plan(minimum))
  saved = saved_rows()
  linked = exam_model.papers.filter(paper => saved.any(row => row.paper == "P{paper}"))
  expect ran.exit_code == if linked == exam_model.papers { 0 } else { 3 }

  routes = linked.map(paper => reported_route(paper, ran.stdout))
  var left_out = List<Text>()
  for paper in exam_model.papers {
    rows = saved.filter(row => row.paper == "P{paper}")
    if routes.first_where(listed => listed[0] == paper) is some(route) {
      expect route.last() == exam.reference
      expect exam.allows(route, minimum) and (route.size == 1 or routes.has(copy route[1..]))
      section = section_of(paper, ran.stdout)
      expect_evidence(exam, route, section)
      expect_weak_link_caution(exam, route, section)
      expect_chain_caution(exam, route, section)
      expect_conversion(exam, paper, rows)
      expect_support(exam, route, rows)
      expect_thin_scores(exam, rows, ran.stdout)
    } else {
      expect paper != exam.reference
        and not routes.any(rest => exam.allows([paper] + rest, minimum))
      reason = if exam.is_connected(paper, minimum) {
        "The questions that would link it have leaked or drifted."
      } else if exam.is_connected(paper, 0) {
        "Every chain to the reference has a paper with fewer than {minimum} candidates."
      } else {
        "No chain of shared questions leads to the reference."
      }

      left_out.push("P{paper}: NOT LINKED. {reason}\n")
    }
  }

  set_aside = exam.set_aside_sections(minimum)
  sections = (left_out + set_aside).map(section => "{section}\n").join("")
  expect ["These scores", "No score"].any(thin => ran.stdout.contains("\n\n{sections}{thin}"))
  expect ran.stdout.count("Set aside") == set_aside.size
  expect ran.stdout.count("NOT LINKED") == left_out.size
}

test "the saved tables and the report keep the rules for any exam" (exam: Exam) with scenarios {
  with_old_tables(() => expect_the_rules(exam, 1))
}

test "the rules hold when a group only just meets the minimum, or only just misses it" (
  exam: Exam,
  paper: exam_model.PaperNumber,
  is_short: Bool,
) with scenarios {
  with_old_tables(
    () => expect_the_rules(exam, exam.candidates(paper) + if is_short { 1 } else { 0 })
  )
}

// Returns the rows with their rulings in place, and the lines that report those.
fn overrule(rows: [SavedRow], ruled: Map<Hundredths, Hundredths>) -> (List<SavedRow>, Text) {
  var published = copy rows, lines = ""
  for edit row in published {
    score = ruled.get(row.raw) else continue
    lines += "  Ruling: {show(row.raw)} reports as {show(score)} "
    lines += "(calculated: {show(row.reported)}).\n"
    row.reported = score
  }

  (published, lines)
}

fn expect_rulings(exam: Exam, rulings: [exam_model.Ruling]) {
  var plan = exam.plan(1)
  before = run_generated(exam, plan)
  (old_file, old_rows) = (read_file("out"), saved_rows())
  expected = exam_model.papers.map(paper => {
    rows = old_rows.filter(row => row.paper == "P{paper}")
    ruled = exam.ruled_scores(paper, rulings, rows.map(row => row.reported))
    plan = plan.with_rulings("P{paper}", ruled.map((raw, score) => (raw, score)))
    overrule(rows, ruled)
  })

  ran = run_generated(exam, plan)
  if expected.find_where(((rows, _)) => not rows.map(row => row.reported).is_sorted())
      is some(paper) {
    expect ran.exit_code == 1 and ran.stdout == "" and read_file("out") == old_file
    expect ran.stderr.starts_with("equate: rulings of \"P{paper}\": a higher score")
    return
  }

  expect ran.exit_code == before.exit_code
  saved = saved_rows()
  for paper, (published, lines) in expected {
    rows = saved.filter(row => row.paper == "P{paper}")
    expect rows.map(row => SavedRow { ..row, thin_near: "" })
      == published.map(row => SavedRow { ..row, thin_near: "" })
    expect_thin_scores(exam, rows, ran.stdout)

    link =
      section_of(paper, before.stdout).lines().filter(line => not line.contains("on this paper"))
    cautions = if rows.is_empty() { "" } else { exam.cautions(rows.map(row => row.reported)) }
    expect section_of(paper, ran.stdout) == link.join("\n") + "\n" + cautions + lines
  }
}

test "rulings are saved and reported for any exam, unless a table would fall" (
  exam: Exam,
  rulings: exam_model.Rulings,
) with scenarios {
  with_old_tables(() => expect_rulings(exam, rulings))
}
