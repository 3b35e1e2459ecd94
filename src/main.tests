// These tests run the real main on a simulated machine.
import csv
import file_details
import server/scenarios {
  CommandResult, check_all_or_nothing, check_concurrent, read_file, read_file_bytes, run_command,
  write_file,
}
import ./end_to_end/exam_files { PlanFile, papers, question }
import ./end_to_end/machine { expect_refusal, old_tables, run_exam, with_old_tables }
import ./end_to_end/tiny_exam { table_of_a, table_of_b, with_tiny_exam }
import ./equating { Equating }
import ./exam_model { Exam }
import ./marks { Hundredths, Millionths, show }
import ./end_to_end/sample_scores

// Runs the scene on a simulated machine that has the command and these files. It's here because
// only this file can name `main`.
pub fn with_files(files: [(Str, [u8])], scene: fn()) {
  scenarios.run(main, autostart: false, files: files, scene)
}

test "the tables are saved, whatever the order of the files" with scenarios {
  files = each("a b", "b a")
  with_tiny_exam(() => {
    expect run_command("plan {files} --out out").exit_code == 0
    expect read_file("out") == table_of_a + table_of_b
  })
}

test "the report explains each method, and lists the thin scores" with scenarios {
  with_tiny_exam(() => {
    expect run_command("plan a b --out out") == CommandResult { stdout: tiny_exam.report }
    write_file("plan", PlanFile { ..tiny_exam.plan, min_support: 1 }.text())
    expect run_command("plan a b --out out").stdout
      .ends_with("No score near a cutoff is supported by fewer than 1 candidate.\n")
    write_file("plan", PlanFile { ..tiny_exam.plan, cutoffs: [] }.text())
    expect run_command("plan a b --out out").stdout.ends_with("no cutoffs to check.\n")
  })
}

test "a paper with no shared question is left out, and the exit code says so" with scenarios {
  with_tiny_exam(() => {
    write_file("plan", PlanFile { ..tiny_exam.plan, shared: [question("Q", "A")] }.text())
    write_file("b", "paper,total\nB,1\n")
    ran = run_command("plan a b --out out")
    expect ran.exit_code == 3 and ran.stderr == "equate: 1 paper couldn't be linked\n"
    expect ran.stdout.contains("B: NOT LINKED.")
    expect read_file("out") == table_of_a
  })
}

test "a mistake is explained, and leaves the old tables alone" with scenarios {
  with_tiny_exam(() => {
    expect_refusal(run_command("plan a x --out out"), `"x": no such file or folder`)
    expect_refusal(run_command("plan a --out out"), `there are no scores for "B"`)
    expect_refusal(run_command("plan a b ./a --out out"), "./a is given twice")
    expect_refusal(run_command("plan a b --out b"), "--out would overwrite b, which is an input")
    expect_refusal(
      run_command("plan a b --out plan"),
      "--out would overwrite plan, which is an input",
    )
    write_file("b", "paper,total,Q\nB,1,0\nB,2,\n")
    expect_refusal(run_command("plan a b --out out"), "b: line 3: Q is missing")
    write_file("plan", PlanFile { ..tiny_exam.plan, reference: "C" }.text())
    expect_refusal(run_command("plan a b --out out"), `plan: no paper is named "C"`)
    expect run_command("plan a b").exit_code == 2
  })
}

test "a table from Python that falls leaves the old tables alone" with scenarios {
  Equating.follow.answer_next([[0, 2, 1, 3, 4]])
  with_tiny_exam(
    () => expect_refusal(
      run_command("plan a b --out out"),
      `Python's table for "B" failed its check`,
    )
  )
}

test "whatever fails, the tables are the old ones or the new ones" with scenarios {
  with_tiny_exam(() => check_all_or_nothing("plan a b --out out"))
}

test "two runs that save to one file act as if one ran after the other" with scenarios {
  with_tiny_exam(() => {
    write_file("late", "paper,total,Q\nB,4,1\n")
    check_concurrent("plan a b --out out", "plan a b late --out out")
  })
}

test "forgetting the name after --out destroys no scores" with scenarios {
  plan = PlanFile { papers: papers("AB", out_of: 20), shared: [question("Q", "AB", marks: 4)] }
  (room_1, room_2) = (plan.score_file(sample_scores.room_1), plan.score_file(sample_scores.room_2))
  stdout = """
    A: the reference

    B -> A
      Linked to A by the mean method.
      Evidence: 20 candidates, 20% of marks shared, correlation 0.75, overlap 100%.
      The linear method would need 100 candidates on each paper.

    The plan has no cutoffs to check.

    """
  with_old_tables(() => {
    write_file("plan", plan.text())
    write_file("room1.csv", room_1)
    write_file("room2.csv", room_2)
    write_file("out", table_of_a.replace("\n", "\r\n"))
    stderr = "equate: --out would overwrite room1.csv, which doesn't hold earlier tables\n"
    expect run_command("plan --out room1.csv room2.csv") == CommandResult { exit_code: 1, stderr }
    expect read_file("room1.csv") == room_1
    expect run_command("plan room1.csv room2.csv --out out") == CommandResult { stdout }
  })
}

test "the file that --out would destroy is named, though its scores are also missing"
    with scenarios {
  with_tiny_exam(() => {
    expect_refusal(
      run_command("plan --out a b"),
      "--out would overwrite a, which doesn't hold earlier tables",
    )
  })
}

test "a file that can't be read isn't replaced" with scenarios {
  with_tiny_exam(() => {
    scenarios.main_host().edit_disk(disk => {
      with Fs, Disk, FileInfo, FileControl = edit disk {
        file_details.chmod("out", 0o200) catch _ { panic("the file is ours") }
      }
    })

    ran = run_command("plan a b --out out")
    expect ran.exit_code == 1 and ran.stdout == "" and ran.stderr.contains("overwrite out")
    expect read_file("out") == old_tables
  })
}

// A file that may begin as tables do, or nearly.
data Contents { before: Lead, header: Header, rest: List<u8> }
type Header = whole | first_bytes(HeaderBytes) | all_but(HeaderBytes)
type HeaderBytes = Int where 0 <= it < 18

table Lead        | text: Str {
  nothing         | ""
  byte_order_mark | "\u{feff}"
  two_marks       | "\u{feff}\u{feff}"
  empty_line      | "\n"
}

fn Contents.bytes(self) -> List<u8> {
  whole = "paper,raw,reported"
  header: Text = match @header {
    :whole => whole
    :first_bytes(size) => whole[..size]
    :all_but(at) => whole[..at] + whole[at + 1..]
  }

  concat([@before.text, header, @rest])
}

test "a run replaces just the files that are empty or hold tables" (contents: Contents)
    with scenarios {
  held = contents.bytes()
  is_spare = held.is_empty()
    or held.starts_with("paper,raw,reported")
    or held.starts_with("\u{feff}paper,raw,reported")
  with_tiny_exam(() => {
    write_file("out", held)
    ran = run_command("plan a b --out out")
    if is_spare {
      expect ran == CommandResult { stdout: tiny_exam.report }
      expect read_file("out") == table_of_a + table_of_b
    } else {
      expect read_file_bytes("out") == held
      expect ran.exit_code == 1 and ran.stdout == "" and ran.stderr.contains("overwrite out")
    }
  })
}

// Gives rulings to a paper in a plan, where they're written as in `5: 4.5, 6: 5`.
fn with_rulings(written: Str, paper: Str, rulings: Str) -> Text {
  listed = rulings.split(',').filter_map(ruling => {
    (raw, reported) = ruling.cut(':')
    "\{\"raw\": {raw}, \"reported\": {try reported}}"
  })

  name = "\"name\": \"{paper}\""
  written.replace(name, "{name}, \"rulings\": [{listed.join(", ")}]")
}

// The proofs begin once the files are read, and end before anything is written. The rest of this
// file checks the rules from one end to the other, on generated exams.
data SavedRow {
  paper: Text,
  raw: Hundredths,
  reported: Hundredths,
  equivalent: Millionths,
  support: Int,
  thin_near: Text,
}

SavedRow is csv.Csv

fn saved_rows() -> List<SavedRow> {
  csv.decode<SavedRow>(read_file("out") else panic("the tables are saved"), ',')
}

fn expect_conversion(exam: Exam, paper: Int, rows: [SavedRow]) {
  (length, scale) = (exam.sittings[paper].length, exam.scale)
  expect rows.map(row => row.raw)
    == List.filled_by(100 * length.max / length.step.units + 1, steps => length.step * steps)
  expect rows.map(row => row.reported).is_sorted()
  for row in rows {
    expect scale.min <= row.reported <= scale.max and (row.reported - scale.min) % scale.step == 0
    share = F64(row.equivalent) / F64(exam.sittings[exam.reference].length.max)
    exact = F64(scale.min) + share * F64(scale.max - scale.min)
    expect (F64(row.reported) - exact).abs() <= F64(scale.step) / 2.0 + 0.000000001
  }
}

// The file doesn't show the middle of a chain, so a longer one's support only has a bound here.
fn expect_support(exam: Exam, route: [Int], rows: [SavedRow]) {
  for row in rows {
    at_ends = min(
      exam.close_to(route[0], row.raw.units * 10_000),
      exam.close_to(exam.reference, row.equivalent.units),
    )
    expect row.support == at_ends or (route.size > 2 and row.support < at_ends)
  }
}

fn expect_thin_scores(exam: Exam, rows: [SavedRow], printed: Str) {
  reported = rows.map(row => row.reported)
  listed = printed.lines().filter(line => line.starts_with("C")).map(line => line.words().list())
  for at, row in rows {
    near = [0, 1, 2].filter(cutoff => row.support < 30 and exam.is_near(cutoff, reported, at))
    names = near.map(cutoff => "C{cutoff}").join(" / ")
    lines = listed.filter(cells => cells[2] == row.paper and Hundredths.read(cells[3]) == row.raw)
    expect row.thin_near == names and lines.map(cells => cells[0]).join(" / ") == names
  }
}

// Checks the paper's section of the report, and returns the papers of its chain.
fn reported_route(exam: Exam, paper: Int, printed: Str) -> List<Int> {
  lines = printed.lines()
  at = lines.find_where(line => line.starts_with("P{paper}")) else panic("each paper is reported")
  route = lines[at].split_text(" -> ").map(name => Int(name[1] - '0'))
  expect route.last() == exam.reference
  expect section_of(paper, printed).lines().first_where(line => line.contains("whole chain"))
    == exam.chain_caution(route)
  if route.get(1) is some(next) {
    (ours, theirs) = (exam.evidence(paper, next), exam.evidence(next, paper))
    expect ours.1 > 0
    expect lines[at + 2].starts_with("  Evidence: {min(ours.0, theirs.0)} candidate")
    expect lines[at + 2].contains(", {min(ours.1, theirs.1)}% of marks shared")
    expect lines[at + 2].ends_with("overlap {min(ours.2, theirs.2)}%.")

    shown = lines[at + 2].split_text("correlation ")[1].cut(',').0
    correlation = Hundredths.read(shown) else panic("the correlation is a number")
    is_weak = min(ours.1, theirs.1) < 10 or correlation < 0.5
    caution = "  Caution: the shared questions say too little to balance these groups."
    expect section_of(paper, printed).lines().find(caution) == if is_weak { 4 } else { none }
  }

  route
}

fn expect_the_rules(exam: Exam, minimum: Int) {
  write_file("plan", exam.plan_file(minimum))
  write_file("a", exam.score_file(0))
  write_file("b", exam.score_file(1))
  ran = run_command("plan a b --out out")
  saved = saved_rows()
  linked = exam_model.papers.filter(paper => saved.any(row => row.paper == "P{paper}"))
  expect ran.exit_code == if linked == exam_model.papers { 0 } else { 3 }

  routes = linked.map(paper => reported_route(exam, paper, ran.stdout))
  var left_out = List<Text>()
  for paper in exam_model.papers {
    rows = saved.filter(row => row.paper == "P{paper}")
    if routes.first_where(listed => listed[0] == paper) is some(route) {
      expect exam.allows(route, minimum) and (route.size == 1 or routes.has(copy route[1..]))
      expect_conversion(exam, paper, rows)
      expect_support(exam, route, rows)
      expect_thin_scores(exam, rows, ran.stdout)
    } else {
      expect paper != exam.reference
        and not routes.any(rest => exam.allows([paper] + rest, minimum))
      reason = if exam.is_connected(paper, minimum) {
        "The questions that would link it have leaked or drifted."
      } else if exam.is_connected(paper, 0) {
        "Every chain to the reference has a paper with fewer than {minimum} candidates."
      } else {
        "No chain of shared questions leads to the reference."
      }

      left_out.push("P{paper}: NOT LINKED. {reason}\n")
    }
  }

  set_aside = exam.set_aside_sections(minimum)
  sections = (left_out + set_aside).map(section => "{section}\n").join("")
  expect ["These scores", "No score"].any(thin => ran.stdout.contains("\n\n{sections}{thin}"))
  expect ran.stdout.count("Set aside") == set_aside.size
  expect ran.stdout.count("NOT LINKED") == left_out.size
}

test "the saved tables and the report keep the rules for any exam" (exam: Exam) with scenarios {
  with_old_tables(() => expect_the_rules(exam, 1))
}

test "the rules hold when a group only just meets the minimum, or only just misses it" (
  exam: Exam,
  paper: exam_model.PaperNumber,
  is_short: Bool,
) with scenarios {
  with_old_tables(
    () => expect_the_rules(exam, exam.candidates(paper) + if is_short { 1 } else { 0 })
  )
}

// Returns the rows with their rulings in place, and the lines that report those.
fn overrule(rows: [SavedRow], ruled: Map<Hundredths, Hundredths>) -> (List<SavedRow>, Text) {
  var published = copy rows, lines = ""
  for edit row in published {
    score = ruled.get(row.raw) else continue
    lines += "  Ruling: {show(row.raw)} reports as {show(score)} "
    lines += "(calculated: {show(row.reported)}).\n"
    row.reported = score
  }

  (published, lines)
}

fn section_of(paper: Int, printed: Str) -> Text {
  section = printed.split_text("\n\n").first_where(part => part.starts_with("P{paper}"))
  (section else panic("each paper is reported")) + "\n"
}

fn expect_rulings(exam: Exam, rulings: [exam_model.Ruling]) {
  var written = exam.plan_file(1)
  write_file("plan", written)
  write_file("a", exam.score_file(0))
  write_file("b", exam.score_file(1))
  before = run_command("plan a b --out out")
  (old_file, old_rows) = (read_file("out"), saved_rows())
  expected = exam_model.papers.map(paper => {
    rows = old_rows.filter(row => row.paper == "P{paper}")
    ruled = exam.ruled_scores(paper, rulings, rows.map(row => row.reported))
    listed = ruled.map((raw, score) => "{raw}: {score}")
    written = with_rulings(written, "P{paper}", listed.join(", "))
    overrule(rows, ruled)
  })

  write_file("plan", written)
  ran = run_command("plan a b --out out")
  if expected.find_where(((rows, _)) => not rows.map(row => row.reported).is_sorted())
      is some(paper) {
    expect ran.exit_code == 1 and ran.stdout == "" and read_file("out") == old_file
    expect ran.stderr.starts_with("equate: rulings of \"P{paper}\": a higher score")
    return
  }

  expect ran.exit_code == before.exit_code
  saved = saved_rows()
  for paper, (published, lines) in expected {
    rows = saved.filter(row => row.paper == "P{paper}")
    expect rows.map(row => SavedRow { ..row, thin_near: "" })
      == published.map(row => SavedRow { ..row, thin_near: "" })
    expect_thin_scores(exam, rows, ran.stdout)

    link =
      section_of(paper, before.stdout).lines().filter(line => not line.contains("on this paper"))
    cautions = if rows.is_empty() { "" } else { exam.cautions(rows.map(row => row.reported)) }
    expect section_of(paper, ran.stdout) == link.join("\n") + "\n" + cautions + lines
  }
}

test "rulings are saved and reported for any exam, unless a table would fall" (
  exam: Exam,
  rulings: exam_model.Rulings,
) with scenarios {
  with_old_tables(() => expect_rulings(exam, rulings))
}
